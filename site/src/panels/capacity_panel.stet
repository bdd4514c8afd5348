// How many people the floor may hold, and what holds back each room that's cut.
import extra/data_table { column }
import ../rules/capacity { Capacity }
import ../rules/inspection { Inspection }
import ../rules/schedule { ShareRow }
import ../rules/wording
import ../state/capacity_worker
import ../state/counts
import ../state/document
import ../state/review
import ./schedule_table { ScheduleTable }
import ./tables { People }

pub view CapacityPanel() {
  <CapacitySummary report={document.report} found={capacity_worker.current}/>
  <div class="use-figures">
    <button class="primary" disabled={not counts.can_use_figures} on.click={counts.use_figures()}>
      "Use these figures"
    </button>
    <small class="muted">"Enters them as counts in the rooms that a limit holds back."</small>
  </div>
  if capacity_worker.current is some(found) {
    <Shares report={document.report} found={found}/>
  }
}

pub view CapacitySummary(report: Inspection, found: Capacity?) {
  <div class="capacity" role="status">
    if found is some(known) {
      <h2>{wording.capacity_headline(report, known)}</h2>
      if wording.long_walks_left(report, known) is some(text) { <p>{text}</p> }
    } else {
      <h2 class="muted">"Working out how many it may hold…"</h2>
    }
  </div>
}

// On screen, a room that's cut can be chosen. The sheet has the same table without that.
pub view Shares(report: Inspection, found: Capacity, is_printed: Bool = false) {
  live rows = schedule.shares(report, found)
  live columns = [
    column("name", "Room", cell_class: if is_printed { none } else { "wrap" }),
    column("people", "People"),
    column("may_hold", "May hold"),
  ]

  <ScheduleTable
    rows={@rows}
    columns={@columns}
    label={if is_printed { "Capacity of all rooms" } else { "Capacity of each room" }}
    empty={if is_printed { "None." } else { "No rooms are painted yet." }}
    class="shares"
  >
    view cell(row, field) {
      match field {
        "people" => <People count={row.people} is_counted={row.is_counted}/>
        "may_hold" => <span class.over={row.held_by is not none}>{row.may_hold.with_commas()}</span>
        _ if row.held_by is not none and not is_printed => <CutRoomButton row={row}/>
        else => <ShareName row={row}/>
      }
    }
  </ScheduleTable>
}

view ShareName(row: ShareRow) {
  <span class="share-name">{row.name}</span>
  if row.held_by is some(reason) { " " <small class="held-by">{reason}</small> }
}

view CutRoomButton(row: ShareRow) {
  live is_shown = review.cut_room == row.index and review.holding_place is not none

  <button
    class="plain row-link cut-room"
    aria-current={if @is_shown { "true" } else { none }}
    on.click={show(Size(row.index))}
  >
    <ShareName row={row}/>
  </button>
}

// On a phone the drawing is above the table, and may be out of sight.
fn show(room: Size) {
  review.show_cut_room(room)
  Window.scroll_into_view("drawing-top")
}
