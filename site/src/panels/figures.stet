// The four numbers that say how the fit is going.
import ../rules/grid
import ../session
import ../wording

pub view Figures() {
  live miss = session.fit.worst_miss(session.correction)
  live off_count = session.bank.filters.count(it => not it.is_on)

  <dl class="figures">
    <Figure
      id="error"
      title="Remaining error"
      value="{session.fit.rms(session.correction).to_fixed(2)} dB"
    >
      "RMS, from {session.fit.rms(grid.flat).to_fixed(2)} dB unfiltered"
    </Figure>
    <Figure id="miss" title="Worst miss" value={wording.change(@miss.level)}>
      "at {wording.point(@miss.point)}"
    </Figure>
    <Figure id="cut" title="Volume cut" value={wording.change(-session.volume_cut)}>
      if session.volume_cut == 0 { "nothing is boosted" } else { "offsets the highest boost" }
    </Figure>
    <Figure
      id="used"
      title="Filters used"
      value="{session.bank.filters.size} of {session.bank.capacity}"
    >
      if @off_count > 0 {
        "{@off_count} switched off"
      } else {
        "{session.bank.capacity - session.bank.filters.size} free"
      }
    </Figure>
  </dl>
}

view Figure(title: Str, value: Str, children: view(), ...div) {
  <div class="panel" ...>
    <dt>{title}</dt>
    <dd><strong>{value}</strong>" "<small>children()</small></dd>
  </div>
}
