import widgets/toasts
import widgets/tooltips
import ./clicks
import ./graph/gestures
import ./graph/graph { Graph }
import ./panels/advice { Advice }
import ./panels/controls { EquipmentControls, LimitControls, TargetControls }
import ./panels/figures { Figures }
import ./panels/filter_list { FilterList }
import ./panels/importer { Importer }
import ./panels/listen { Listen }
import ./panels/seat_list { SeatList }
import ./panels/settings { Settings }
import ./session
import ./steady
import ./toolbar { Toolbar }

view Page() {
  <div
    class="app dark"
    style.min-height="{steady.slack.least_height}px"
    on.mount={clicks.guard()}
    on.keydown={toolbar.press(event)}
    on.keydown.escape={gestures.cancel()}
    on.paste={importer.offer(event)}
  >
    <Toolbar/>
    if session.is_saved_work_unreadable {
      <p class="alert warning" role="alert">
        "Your saved work couldn't be opened, so this is the example. Your next change will replace the saved work."
      </p>
    }
    <main style.padding-top="{steady.slack.above}px">
      <div class="work">
        <Figures/>
        <Graph/>
        if not session.is_example { <SeatList/> }
        <FilterList/>
        <Settings/>
      </div>
      <div class="controls">
        <Advice/>
        <LimitControls/>
        <TargetControls/>
        <EquipmentControls/>
        <Listen/>
      </div>
    </main>
    <Importer/>
    <toasts.ToastList/>
    <tooltips.Tooltips/>
  </div>
}
