// The finished settings, to copy or download.
import browser
import icons { Icon }
import extra/code_view { Code }
import widgets/tabs
import ../rules/output { Format }
import ../session

pub view Settings() {
  var format = Format.plain
  live text = output.write(session.bank, @format)

  <section class="panel" id="settings" aria-label="Settings">
    <header>
      <h2>"Settings for your equalizer"</h2>
      <button class="small" on.click={Files.download(File([@text], @format.file_name))}>
        <Icon name={icons.download}/>"Download"
      </button>
    </header>
    <tabs.Tabs
      id="formats"
      aria-label="Format"
      items={Format.all}
      selected={@format}
      on.select={@format = value}
    >
      view label(item) { {item.label} }
    </tabs.Tabs>
    <tabs.Panel id="formats">
      <Code text={@text} title={@format.file_name} line_numbers={false} wrap={true}/>
    </tabs.Panel>
    if session.volume_cut > 0 {
      <p class="hint">"Set the overall volume first, or the boosts may distort loud music."</p>
    }
  </section>
}
