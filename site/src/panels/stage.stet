// The floor plan as it's worked on, with the controls round it.
import widgets/tabs
import ../drawing/attention
import ../drawing/floor_plan { FloorPlan }
import ../drawing/layers
import ../state/document
import ../state/review
import ./run_tabs { RunTabs, Tally }

pub view Stage() {
  <section class="stage" aria-label="Floor plan">
    <div class="runs"><RunTabs/></div>
    <tabs.Panel id="runs" class="easel">
      <FloorPlan
        report={document.report}
        blocked={review.blocked}
        role="img"
        aria-label="The floor"
      >
        <layers.People site={document.report.site} run={document.report.run(review.blocked)}/>
        if review.picked is some(finding) {
          <attention.Spotlight report={document.report} place={finding.place}/>
        }
      </FloorPlan>
    </tabs.Panel>
    <footer><Tally report={document.report} blocked={review.blocked}/></footer>
  </section>
}
