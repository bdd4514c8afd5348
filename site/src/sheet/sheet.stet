// The sheet that's taken on the visit. It's always drawn, and hidden on screen unless it's being
// previewed, so that the browser's own Print command gives it too.
import ../drawing/floor_plan { FloorPlan }
import ../drawing/layers
import ../drawing/legend { Legend }
import ../panels/capacity_panel { CapacitySummary, Shares }
import ../panels/findings { FindingTitle, TrappedList, Verdict, WarningText }
import ../panels/run_tabs { Tally }
import ../rules/capacity { Capacity }
import ../rules/inspection { Inspection }
import ../rules/plan { Plan }
import ../rules/wording
import ./appendix

pub view Sheet(source: Plan, report: Inspection, found: Capacity?) {
  <article class="report light" aria-label="Printed sheet">
    <header>
      <hgroup>
        <p>"Floor Exit Check"</p>
        <h2>{wording.floor_name(source)}</h2>
      </hgroup>
      <div class="blanks"><span>"Inspector"</span><span>"Date of visit"</span></div>
    </header>
    <Verdict report={report}/>
    <figure>
      <Run report={report} blocked={none}/>
      <figcaption><Tally report={report} blocked={none}/><Legend/></figcaption>
    </figure>
    <TrappedList report={report}/>
    <Findings report={report}/>
    <section class="capacity-section">
      <CapacitySummary report={report} found={found}/>
      if found is some(known) {
        <Shares report={report} found={known} is_printed/>
      }
    </section>
    <BlockedRuns report={report}/>
    <appendix.Doors report={report}/>
    <appendix.Rooms report={report}/>
    <appendix.LimitsAndAreas source={source}/>
  </article>
}

view Run(report: Inspection, blocked: Size?) {
  <FloorPlan
    report={report}
    blocked={blocked}
    purpose={if blocked is none { :summary } else { :thumbnail }}
    role="img"
    aria-label={wording.run_name(report, blocked)}
  >
    <layers.People site={report.site} run={report.run(blocked)}/>
  </FloorPlan>
}

view Findings(report: Inspection) {
  <ol class="findings">
    for finding in report.findings() {
      <li>
        <FindingTitle report={report} finding={finding}/>
        for index, warning in finding.warnings key index {
          <p class="warning-line"><WarningText report={report} warning={warning}/></p>
        }
      </li>
    }
  </ol>
}

view BlockedRuns(report: Inspection) {
  if not report.blocked.is_empty() {
    <section>
      <h3>"With each exit blocked in turn"</h3>
      <div class="pairs">
        for index, run in report.blocked key index {
          <figure>
            <figcaption>
              <b>{wording.run_name(report, run.blocked)}</b>
              <Tally report={report} blocked={run.blocked}/>
            </figcaption>
            <Run report={report} blocked={run.blocked}/>
          </figure>
        }
      </div>
    </section>
  }
}
