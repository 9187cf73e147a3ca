// The project that's open, and all that follows from it.
import widgets/toasts
import ./rules/dips
import ./rules/filter { Filter }
import ./rules/headroom
import ./rules/project { Project }

pub var project = Project()

// The index of the filter that's being worked on.
pub var selected: Int? = none

pub live fit = @project.fit()
pub live bank = @project.bank
pub live correction = @bank.curve()
pub live volume_cut = headroom.volume_cut(@bank)
pub live narrow_dips = dips.narrow_dips(@fit.excess(), @project.limits().dip_width)

tested claim if @selected is some(index) { 0 <= index < @bank.filters.size }

pub fn change(make_change: fn(edit Project)) {
  var next = @project
  make_change(edit next)
  @project = next
}

pub fn select(index: Int?) { @selected = index }

pub fn add_filter(filter: Filter) {
  if @bank.is_full() {
    toasts.show(
      "Your equipment allows {@bank.capacity.with_noun("filter", "filters")}. Delete one to make room."
    )
    return
  }

  change(it => _ = it.bank.add(filter))
  @selected = @bank.filters.size - 1
}

pub fn change_filter(index: Int, make_change: fn(edit Filter)) {
  var filter = copy @bank.filters[index]
  make_change(edit filter)
  change(it => it.bank.set(index, filter))
}

pub fn switch_filter(index: Int, is_on: Bool) { change(it => it.bank.switch(index, is_on)) }

pub fn delete_filter(index: Int) {
  @selected = none
  change(it => it.bank.delete(index))
}

pub fn delete_all_filters() {
  @selected = none
  change(it => it.bank.clear())
}
