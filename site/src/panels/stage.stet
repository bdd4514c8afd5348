// The floor plan as it's worked on, with the controls round it.
import icons { Icon }
import widgets/tabs
import ../state/document
import ../state/drill
import ../state/review
import ./canvas { Canvas }
import ./readout { Readout }
import ./run_tabs { RunTabs, Tally }
import ./toolbar { Toolbar, UsePicker }
import ./tracing

pub view Stage() {
  <section class="stage" aria-label="Floor plan">
    <div class="palette-bar"><Toolbar/><tracing.Controls/><UsePicker/></div>
    <div class="runs" id="drawing-top"><RunTabs/><DrillButton/></div>
    <tabs.Panel id="runs" class="easel"><Canvas/></tabs.Panel>
    <footer>
      <Readout/>
      <Tally report={document.report} blocked={review.blocked}/>
    </footer>
  </section>
}

view DrillButton() {
  <button
    class="small"
    disabled={not drill.is_playing and drill.still_walking == 0}
    on.click={drill.toggle()}
  >
    <Icon name={if drill.is_playing { icons.square } else { icons.play }}/>
    <span class="action-name">
      if drill.is_playing { "Stop" } else { "Walk them out" }
    </span>
  </button>
}
