// The seats, each with its switch and with what the filters do for it.
import icons { Icon }
import ../rules/fit { Fit }
import ../rules/grid
import ../session
import ../steady

pub view SeatList() {
  <section class="panel" id="seats" aria-label="Seats" tabindex="-1">
    <header>
      <h2>"Seats"</h2>
      <p class="hint">
        if session.seats.all.size == 1 {
          "To fit several seats at once, paste another table and add it."
        } else {
          "Each one's error with your filters, and without."
        }
      </p>
    </header>
    <ul>
      for index, seat in session.seats.all key index {
        <Row index={index} name={seat.measurement.name} is_on={seat.is_on}/>
      }
    </ul>
  </section>
}

view Row(index: Int, name: Str, is_on: Bool) {
  live is_needed = session.seats.is_last_on(index)

  <li class="seat">
    <steady.Switch
      id="seat-switch-{index}"
      name={name}
      is_on={is_on}
      disabled={@is_needed}
      on.switch={session.switch_seat(index, value)}
    />
    <div>
      <strong>{name}</strong>
      if session.seats.place_among_on(index) is some(place)
          and session.sofa.seats.get(place) is some(fit) {
        <Errors fit={fit}/>
      } else {
        <small>"Switched off"</small>
      }
    </div>
    // The rest of a double click would delete the next seat, which moves up under the pointer.
    <button
      class="icon ghost small"
      data-once
      aria-label="Delete {name}"
      disabled={@is_needed}
      on.click={delete(index)}
    >
      <Icon name={icons.trash_2}/>
    </button>
  </li>
}

view Errors(fit: Fit) {
  live unfiltered = fit.rms(grid.flat)
  live filtered = fit.rms(session.correction)

  <small>"{@filtered.to_fixed(2)} dB, from {@unfiltered.to_fixed(2)}"</small>
  if @filtered > @unfiltered { <span class="badge warning">"Worse"</span> }
}

// The next seat would move up under the focus, where a held key would delete it too.
fn delete(index: Int) {
  Window.focus("seats")
  session.delete_seat(index)
}
