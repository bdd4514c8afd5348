// The floor plan as it's worked on, with the controls round it.
import widgets/tabs
import ../state/document
import ../state/review
import ./canvas { Canvas }
import ./readout { Readout }
import ./run_tabs { RunTabs, Tally }
import ./toolbar { Toolbar, UsePicker }

pub view Stage() {
  <section class="stage" aria-label="Floor plan">
    <div class="palette-bar"><Toolbar/><UsePicker/></div>
    <div class="runs"><RunTabs/></div>
    <tabs.Panel id="runs" class="easel"><Canvas/></tabs.Panel>
    <footer>
      <Readout/>
      <Tally report={document.report} blocked={review.blocked}/>
    </footer>
  </section>
}
