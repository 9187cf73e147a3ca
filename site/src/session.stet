// The project that's open, and all that follows from it.
import storage
import extra/undo
import widgets/toasts
import ./rules/bank { Bank, Capacity }
import ./rules/boost_warning { most_boosted }
import ./rules/filter { Filter }
import ./rules/headroom
import ./rules/measurement { Measurement }
import ./rules/project { Project }
import ./rules/vetting { Suggestion }

live saved = storage.slot("project", Project(), on.outside_change: forget_history())
pub live settled = @saved.value

// The example stands in for saved work that can't be read, until there's a change, even one that
// fails to save.
pub live is_saved_work_unreadable = @saved.is_unreadable and not @saved.has_failed

pub var history = undo.History<Project>.new(max_steps: 200)

// During a drag, or a burst of small adjustments, the page shows this in place of `settled`.
var draft: Project? = none

// The index of the filter that's being worked on.
pub var selected: Int? = none

pub live project = @draft else @settled
pub live is_adjusting = @draft is not none

pub live selected_filter: Filter? = if @selected is some(index) {
  @bank.filters.get(index)
} else {
  none
}

// This comes out the same while a filter is dragged, so what follows from it isn't worked out
// again.
live unfiltered = Project { ..@project, bank: Bank(1) }

pub live seats = @unfiltered.seats
pub live is_example = @unfiltered.is_example()
pub live sofa = @unfiltered.sofa()
pub live fit = @sofa.average
pub live narrow_dips = @unfiltered.narrow_dips()
live dip_bottoms = @unfiltered.dip_bottoms()

pub live bank = @project.bank
pub live correction = @bank.curve()
pub live volume_cut = headroom.volume_cut(@bank)
pub live boosted_dip = most_boosted(@dip_bottoms, @correction)

// The search is too slow to run on every frame, so it waits until an adjustment has settled.
pub live advice = @settled.advice()

pub live suggestion: Suggestion? = if @advice is :add(next) and not @is_adjusting {
  next
} else {
  none
}

tested claim if @selected is some(index) { 0 <= index < @bank.filters.size }

pub fn change(make_change: fn(edit Project)) {
  settle()
  preview(make_change)
  settle()
}

// A change that's likely to be followed at once by others like it.
pub fn adjust(make_change: fn(edit Project)) {
  preview(make_change)
  settle_soon()
}

// Shows a change, which waits for `settle` or `abandon`.
fn preview(make_change: fn(edit Project)) {
  var next = copy @project
  make_change(edit next)
  @draft = next
}

pub fn settle() {
  next = @draft.take() else return
  settle_soon.stop()
  if next == @settled { return }
  @history.record(@settled)
  @saved.set(next)
}

// Keys, the wheel and sliders don't say when they've finished, so a pause has to.
pub action settle_soon() {
  restart if running

  await sleep(300ms)
  settle()
}

// A page that's closed or hidden may never reach the end of that pause.
task settle_on_leaving {
  loop {
    await Window.wait_for(["pagehide", "visibilitychange"])
    settle()
  }
}

pub fn abandon() {
  @draft = none
  settle_soon.stop()
}

pub type Direction = back | forward

// Undoes or redoes one step.
pub fn travel(direction: Direction) {
  settle()
  var next = copy @settled
  has_moved = if direction == :back { @history.undo(edit next) } else { @history.redo(edit next) }
  if not has_moved { return }
  @selected = none
  @saved.set(next)
}

// Once another tab has changed the project, Undo here would erase its work.
fn forget_history() {
  abandon()
  @selected = none
  @history.clear()
}

pub fn select(index: Int?) { @selected = index }

pub fn add_filter(filter: Filter) {
  if @bank.is_full() {
    toasts.show(
      "Your equipment allows {@bank.capacity.with_noun("filter", "filters")}. Delete one to make room."
    )
    return
  }

  change(it => _ = it.bank.add(filter))
  @selected = @bank.filters.size - 1
}

pub fn change_filter(index: Int, make_change: fn(edit Filter)) {
  settle()
  preview_filter(index, make_change)
  settle()
}

pub fn preview_filter(index: Int, make_change: fn(edit Filter)) {
  var filter = copy @bank.filters[index]
  make_change(edit filter)
  preview(it => it.bank.set(index, filter))
}

pub fn switch_filter(index: Int, is_on: Bool) { change(it => it.bank.switch(index, is_on)) }

pub fn delete_filter(index: Int) {
  @selected = none
  change(it => it.bank.delete(index))
}

pub fn delete_all_filters() {
  @selected = none
  change(it => it.bank.clear())
}

pub fn load(measurement: Measurement, keeps_filters: Bool) {
  @selected = none
  change(it => {
    it.load(measurement)
    if not keeps_filters { it.bank.clear() }
  })
}

pub fn add_seat(measurement: Measurement) { change(it => _ = it.seats.add(measurement)) }

pub fn switch_seat(index: Int, is_on: Bool) { change(it => it.seats.switch(index, is_on)) }

pub fn delete_seat(index: Int) { change(it => it.seats.delete(index)) }

pub fn set_capacity(capacity: Capacity) {
  change(it => _ = it.bank.resize(capacity))
  surplus = @bank.filters.size - capacity
  if surplus > 0 {
    toasts.show("To allow only {capacity}, first delete {surplus.with_noun("filter", "filters")}.")
  }
}

pub fn take_suggestion() {
  if @suggestion is some(offer) { accept(offer) }
}

fn accept(offer: Suggestion) {
  // A proof can't follow the vars, so this is tested at each click that a test makes.
  tested claim @settled.bank == offer.bank and @selected_filter == offer.filter

  change(it => it.take_suggestion(offer.filter))
  @selected = @bank.filters.find_last_where(it => it == offer.filter)
}

pub fn take_all_suggestions() {
  @selected = none
  change(it => it.take_all_suggestions())
}
