import icons { Icon }
import uploads
import ../player

pub view Listen() {
  <section class="panel" aria-label="Listen">
    <header>
      <h2>"Listen"</h2>
      <label>
        <input
          type="checkbox"
          role="switch"
          checked={player.is_filtered}
          on.change={player.set_filtered(checked)}
        />
        "With filters"
      </label>
    </header>
    <div class="two-buttons">
      <button on.click={if player.playing is none { player.play_noise() } else { player.stop() }}>
        if player.playing is none {
          <Icon name={icons.play}/>"Pink noise"
        } else {
          <Icon name={icons.square}/>"Stop"
        }
      </button>
      <uploads.FileButton
        accept="audio/*"
        multiple={false}
        on.files={for file in value { player.play_file(file) }}
      >
        <Icon name={icons.music}/>"A song"
      </uploads.FileButton>
    </div>
    <p class="hint" role="status">
      if player.playing is some(name) {
        "Playing {name}."
      } else {
        "Hear the correction on your speakers. Start with the volume low."
      }
    </p>
  </section>
}
