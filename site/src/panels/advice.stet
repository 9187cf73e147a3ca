// The suggested next filter, or why there's none.
import icons { Icon }
import ../rules/bank { Bank }
import ../rules/headroom { boost_left }
import ../rules/project { Project }
import ../rules/search { least_gain }
import ../rules/vetting { Suggestion }
import ../session
import ../wording

// A measurement with more narrow dips than this is ragged, and leaves little room to boost.
const many_dips = 6

// This is the limit that the advice was worked out for, even while its slider is moving.
live max_boost = session.settled.max_boost
live unused_boost = boost_left(session.settled.bank, session.settled.limits().max_boost)

live why_nothing_helps = if @unused_boost <= least_gain {
  "“Most boost” is {@max_boost} dB, and no filter was found that helps much within that limit."
} else if session.narrow_dips.size > many_dips {
  "Many narrow dips are in the way of any boost, and no cut was found that helps much."
} else if not session.narrow_dips.is_empty() {
  "The hatched dips are too narrow to boost, and nothing else was found that helps much within your limits."
} else {
  "No other filter was found that helps much within your limits."
}

pub view Advice() {
  // Neither button adds a filter except through the functions whose rules are proved.
  claim never uses Bank.add except [
    Project.advice,
    Project.take_suggestion,
    Project.take_all_suggestions,
  ]

  <section class="panel advice" aria-label="Next filter">
    <h2><Icon name={icons.sparkles}/>"Next filter"</h2>
    <div id="advice" role="status" class.waiting={session.is_adjusting}>
      match session.advice {
        :add(next) => <Proposal next={next}/>
        :no_room => {
          <strong>"Your equipment is full"</strong>
          <p>"Delete a filter to make room for another suggestion."</p>
        }
        :unfair_to(names) => {
          <strong>"Nothing more to suggest"</strong>
          <p>
            "A filter would help the average, but it would leave {wording.names(names)} worse off than with no filters."
          </p>
        }
        :nothing_helps => {
          <strong>"Nothing more to suggest"</strong>
          <p>{@why_nothing_helps}</p>
        }
      }
    </div>
    <div class="two-buttons">
      // The rest of a double click would add the next suggestion, before it could be read.
      <button
        class="primary"
        data-once
        disabled={session.suggestion is none}
        on.click={session.take_suggestion()}
      >
        "Add this filter"
      </button>
      <button disabled={session.suggestion is none} on.click={session.take_all_suggestions()}>
        "Add all that help"
      </button>
    </div>
  </section>
}

view Proposal(next: Suggestion) {
  <strong>{wording.effect(next.filter)}</strong>
  <p>
    if next.filter.shape == :peak {
      "A peak {next.filter.octaves().to_fixed(2)} octaves wide. "
    } else {
      "A shelf. "
    }
    if not session.is_adjusting {
      "It brings the error from {session.fit.rms(session.correction).to_fixed(2)} "
      "down to {session.fit.rms(next.bank.curve()).to_fixed(2)} dB."
    }
  </p>
}
