// The choice of which exit is blocked, and where everyone goes then.
import widgets/tabs
import ../drawing/layers
import ../rules/inspection { Inspection }
import ../state/document
import ../state/review

pub view RunTabs() {
  live runs: List<Size?> = [none] + document.report.blocked.map(run => run.blocked)

  <tabs.Tabs
    id="runs"
    aria-label="Blocked exit"
    items={@runs}
    selected={review.blocked}
    on.select={review.block(value)}
  >
    view label(blocked) { <RunLabel report={document.report} blocked={blocked}/> }
  </tabs.Tabs>
}

view RunLabel(report: Inspection, blocked: Size?) {
  live warnings = report.warnings_in(blocked).size
  live trapped = report.run(blocked).headcount.trapped.size

  <span>
    if blocked is some(exit) { "{report.site.exits[exit].tag} blocked" } else { "All exits open" }
  </span>
  if @warnings > 0 {
    <span class="badge danger">"{@warnings}"<span class="sr-only">" over limit"</span></span>
  }
  if @trapped > 0 {
    <span class="badge danger">"{@trapped.with_commas()} trapped"</span>
  }
}

pub view Tally(report: Inspection, blocked: Size?) {
  live headcount = report.run(blocked).headcount

  <ul class="tally" aria-label="Where everyone goes">
    for index, exit in report.site.exits key index {
      if blocked == index { continue }
      <li class={layers.color_of(index)}>
        "{exit.name} " <b>{@headcount.at_exits[index].with_commas()}</b>
      </li>
    }
    <li class="trapped" class.danger={@headcount.trapped.size > 0}>
      "Trapped " <b>{@headcount.trapped.size.with_commas()}</b>
    </li>
    <li class="total">"Total " <b>{report.site.occupants.size.with_commas()}</b></li>
  </ul>
}
