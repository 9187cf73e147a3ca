import icons { Icon }
import widgets/toasts
import ./graph/gestures
import ./graph/graph { Graph }
import ./panels/advice { Advice }
import ./panels/figures { Figures }
import ./panels/filter_list { FilterList }

view Page() {
  <div class="app dark" on.keydown.escape={gestures.cancel()}>
    <header class="top">
      <Icon name={icons.audio_waveform}/>
      <hgroup>
        <h1>"Equalizer Curve Fitter"</h1>
        <p>"Paste a measurement, drag filters until it meets the target, and copy the settings."</p>
      </hgroup>
    </header>
    <main>
      <div class="work">
        <Figures/>
        <Graph/>
        <FilterList/>
      </div>
      <div class="controls">
        <Advice/>
      </div>
    </main>
    <toasts.ToastList/>
  </div>
}
