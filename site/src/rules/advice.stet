// What the page advises, and what its two buttons add. The claims give each rule in the owner's own
// settings.
part of project

// `unfair_to` names the seats for whose sake a filter was turned down.
pub type Advice = add(Suggestion) | no_room | unfair_to(List<Text>) | nothing_helps

pub fn Project.advice(self) -> Advice {
  // Whatever the smoothing, it lifts no narrow dip of the average or of a seat by more than 0.1 dB.
  claim if result is :add(next)
      and @bank.curve() returns before
      and next.bank.curve() returns after {
    every table in dip_curves(@sofa()) {
      every point in 0..point_count {
        if table.has_narrow_dip(point, @dip_widths()) { after[point] - before[point] <= 100 }
      }
    }
  }

  // It reduces the error that the page shows, which does follow the smoothing.
  claim if result is :add(next) {
    @fit().error(next.bank.curve()) < @fit().error(@bank.curve())
  }

  // It takes no seat's error above what that has with no filters, or any further above it.
  claim if result is :add(next) {
    every seat in @sofa().seats {
      seat.error(next.bank.curve()) <= max(seat.error(grid.flat), seat.error(@bank.curve()))
    }
  }

  // It adds the one filter that it names, and leaves the rest of the list alone.
  claim if result is :add(next) {
    next.bank.filters == @bank.filters + [next.filter]
      and next.bank.capacity == @bank.capacity
      and next.bank.rate == @bank.rate
      and next.bank.step == @bank.step
  }

  // Its gain is one that the equipment takes.
  claim if result is :add(next) { @bank.step.divides(next.filter.gain) }

  // It keeps within "Most boost", or no further past it than the owner has gone himself.
  claim if result is :add(next) {
    volume_cut(next.bank) <= max(@max_boost.units * 100, volume_cut(@bank))
  }

  // A boost is centered in a dip that was measured to be wider than the chosen width.
  claim if result is :add(next) and next.filter.gain > 0.0 {
    is_wide_dip(
      @fit().residual(@bank.curve()),
      @measurement().span,
      next.filter.center(),
      @dip_width.points,
    )
  }

  // There's a suggestion unless the list is full, or `vet` finds no proposal worth adding.
  claim (result is :no_room) == (@bank.filters.size == @bank.capacity)
  claim if result is :nothing_helps | :unfair_to(_) {
    every filter in proposals(@sofa(), @bank, @limits()) {
      vet(@sofa(), @bank, @limits(), filter) is none
    }
  }

  // Seats are named just when a proposal is turned down only for their sake.
  claim if result is :nothing_helps {
    every filter in proposals(@sofa(), @bank, @limits()) {
      vet_for_average(@sofa(), @bank, @limits(), filter) is none
    }
  }

  claim if result is :unfair_to(names) {
    not names.is_empty() and any filter in proposals(@sofa(), @bank, @limits()) {
      vet_for_average(@sofa(), @bank, @limits(), filter) is some(next)
        and names == @sofa().worse_off(@bank.curve(), next.bank.curve())
    }
  }

  (sofa, limits) = (@sofa(), @limits())
  match suggest(sofa, @bank, limits) {
    :add(next) => :add(next)
    :no_room => :no_room
    :refused(filters) => {
      names = spared_seats(sofa, @bank, limits, filters)
      if names.is_empty() { :nothing_helps } else { :unfair_to(names) }
    }
  }
}

// Adds the filter that the page is offering. It's checked again, which costs far less than a
// search, so that no rule depends on the offer being up to date.
pub fn Project.take_suggestion(edit self, filter: Filter) {
  spec start = old self
  claim identical(self, Project { ..start, bank: @bank })

  // The advice is never refused, and gives just the list that it promised.
  claim if start.advice() returns :add(next) and next.filter == filter { @bank == next.bank }

  // Nothing is added unless it passes the check that proves each rule.
  claim @bank == (vet(start.sofa(), start.bank, start.limits(), filter)?.bank else start.bank)

  if vet(@sofa(), @bank, @limits(), filter) is some(next) { @bank = next.bank }
}

pub fn Project.take_all_suggestions(edit self) {
  spec start = old self

  // It only adds filters to the end of the list.
  claim identical(self, Project { ..start, bank: @bank })
  claim @bank.extends(start.bank)

  // Together they lift no narrow dip by more than 0.1 dB, be it the average's or a seat's.
  claim if start.bank.curve() returns before and @bank.curve() returns after {
    every table in dip_curves(start.sofa()) {
      every point in 0..point_count {
        if table.has_narrow_dip(point, start.dip_widths()) { after[point] - before[point] <= 100 }
      }
    }
  }

  // If there are any, they reduce the error, and they keep within "Most boost".
  claim @bank == start.bank
    or start.fit().error(@bank.curve()) < start.fit().error(start.bank.curve())
  claim volume_cut(@bank) <= max(@max_boost.units * 100, volume_cut(start.bank))

  // Together they take no seat's error above what that has with no filters, or any further above
  // it.
  claim every seat in start.sofa().seats {
    seat.error(@bank.curve()) <= max(seat.error(grid.flat), seat.error(start.bank.curve()))
  }

  // It doesn't stop while there's still one to take.
  claim suggest(start.sofa(), @bank, start.limits()) is not :add(_)

  @bank = with_all_suggestions(@sofa(), @bank, @limits())
}
