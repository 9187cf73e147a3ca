// The suggested next filter, or why there's none.
import icons { Icon }
import ../rules/suggest { Suggestion }
import ../session
import ../wording

pub view Advice() {
  <section class="panel advice" aria-label="Next filter">
    <h2><Icon name={icons.sparkles}/>"Next filter"</h2>
    <div id="advice" role="status" class.waiting={session.is_adjusting}>
      match session.advice {
        :add(next) => <Proposal next={next}/>
        :no_room => {
          <strong>"Your equipment is full"</strong>
          <p>"Delete a filter to make room for another suggestion."</p>
        }
        :nothing_helps => {
          <strong>"Nothing more to suggest"</strong>
          <p>"No other filter was found that helps enough within your limits."</p>
        }
      }
    </div>
    <div class="two-buttons">
      <button
        class="primary"
        disabled={session.suggestion is none}
        on.click={session.take_suggestion()}
      >
        "Add this filter"
      </button>
      <button disabled={session.suggestion is none} on.click={session.take_all_suggestions()}>
        "Add all that help"
      </button>
    </div>
  </section>
}

view Proposal(next: Suggestion) {
  <strong>{wording.effect(next.filter)}</strong>
  <p>
    if next.filter.shape == :peak {
      "A peak {next.filter.octaves().to_fixed(2)} octaves wide. "
    } else {
      "A shelf. "
    }
    if not session.is_adjusting {
      "It brings the error from {session.fit.rms(session.correction).to_fixed(2)} "
      "down to {session.fit.rms(next.bank.curve()).to_fixed(2)} dB."
    }
  </p>
}
