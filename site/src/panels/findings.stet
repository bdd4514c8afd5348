// The verdict, the places that need attention, and the people who are trapped.
import icons { Icon }
import ../drawing/legend { Legend }
import ../rules/inspection { Finding, Inspection }
import ../rules/limits { Warning }
import ../rules/trapped
import ../rules/verdict
import ../rules/wording
import ../state/document
import ../state/review

pub view Verdict(report: Inspection) {
  live decided = verdict.decide(report)

  <div
    class="verdict"
    role="status"
    class.clear={@decided == :clear}
    class.idle={@decided == :nobody_inside}
  >
    <Icon
      name={match @decided {
        :clear => icons.circle_check
        :nobody_inside => icons.pencil_ruler
        else => icons.triangle_alert
      }}
    />
    <div>
      <h2>{wording.headline(@decided)}</h2>
      <p>{wording.summary(report)}</p>
    </div>
  </div>
}

pub view FindingsPanel() {
  <Verdict report={document.report}/>
  <TrappedList report={document.report}/>
  <ol class="findings">
    for finding in review.findings {
      <li class.picked={review.picked?.number == finding.number}>
        <FindingTitle report={document.report} finding={finding}/>
        for index, warning in finding.warnings key index {
          <button class="plain warning-line" on.click={show(warning)}>
            <WarningText report={document.report} warning={warning}/>
          </button>
        }
      </li>
    }
  </ol>
  <Legend/>
}

// On a phone the drawing is above the list, and may be out of sight.
fn show(warning: Warning) {
  review.show(warning)
  Window.scroll_into_view("drawing-top")
}

pub view FindingTitle(report: Inspection, finding: Finding) {
  <h3>
    <span class="finding-number">"{finding.number}"</span>
    " {wording.place_name(report, finding.place)} "
    <small>{wording.place_detail(report, finding.place)}</small>
  </h3>
}

pub view WarningText(report: Inspection, warning: Warning) {
  <strong>{wording.heading(report, warning)}</strong>
  <span class="measure">{warning.text(report.limits.walks_in)}</span>
  <small>{wording.explanation(report, warning)}</small>
}

pub view TrappedList(report: Inspection) {
  live list = trapped.find(report)

  if not @list.is_empty() {
    <section class="trapped-list">
      <h3>"Trapped"</h3>
      <ul>
        for entry in @list key (entry.blocked, entry.room) {
          <li>
            "{wording.people(entry.people)} in {report.site.rooms[entry.room].name}"
            if entry.blocked is some(exit) { ", if exit {report.site.exits[exit].tag} is blocked" }
          </li>
        }
      </ul>
    </section>
  }
}
