// How many people the floor may hold, and what holds back each room that's cut.
import extra/data_table { column }
import ../rules/capacity { Capacity }
import ../rules/inspection { Inspection }
import ../rules/schedule { ShareRow }
import ../rules/wording
import ../state/capacity_worker
import ../state/counts
import ../state/document
import ../state/review
import ./tables { People }

pub view CapacityPanel() {
  <CapacitySummary report={document.report} found={capacity_worker.current}/>
  <div class="use-figures">
    <button class="primary" disabled={not counts.can_use_figures} on.click={counts.use_figures()}>
      "Use these figures"
    </button>
    <small class="muted">"Enters them as counts in the rooms that a limit holds back."</small>
  </div>
  if capacity_worker.current is some(found) { <Shares found={found}/> }
}

pub view CapacitySummary(report: Inspection, found: Capacity?) {
  <div class="capacity" role="status">
    if found is some(known) {
      <h2>{wording.capacity_headline(report, known)}</h2>
      if wording.long_walks_left(report, known) is some(text) { <p>{text}</p> }
    } else {
      <h2 class="muted">"Working out how many it may hold…"</h2>
    }
  </div>
}

view Shares(found: Capacity) {
  live columns = [
    column("name", "Room", sortable: false, cell_class: "wrap"),
    column("people", "People", sortable: false),
    column("may_hold", "May hold", sortable: false),
  ]
  live rows = schedule.shares(document.report, found)
  live table = data_table.table(@rows, row => "{row.index}", @columns, tables.one_page)

  <data_table.Table
    table={@table}
    label="Capacity of each room"
    empty="No rooms are painted yet."
    cards={false}
    class="schedule shares"
  >
    view cell(row, field) {
      if field == "name" and row.held_by is not none {
        <button
          class="plain row-link cut-room"
          aria-current={
            if review.cut_room == row.index and review.holding_place is not none {
              "true"
            } else {
              none
            }
          }
          on.click={show(Size(row.index))}
        >
          <ShareCell row={row} field={field}/>
        </button>
      } else {
        <ShareCell row={row} field={field}/>
      }
    }
  </data_table.Table>
}

// On a phone the drawing is above the table, and may be out of sight.
fn show(room: Size) {
  review.show_cut_room(room)
  Window.scroll_into_view("drawing-top")
}

pub view ShareCell(row: ShareRow, field: Str) {
  match field {
    "people" => <People count={row.people} is_counted={row.is_counted}/>
    "may_hold" => <span class.over={row.held_by is not none}>{row.may_hold.with_commas()}</span>
    else => {
      <span class="share-name">{row.name}</span>
      if row.held_by is some(reason) { " " <small class="held-by">{reason}</small> }
    }
  }
}
