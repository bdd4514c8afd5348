// The sheet's tables, and the limits and areas that the check was made with.
import extra/data_table { column }
import ../panels/capacity_panel { ShareCell }
import ../panels/tables { DoorCell, RoomCell }
import ../rules/capacity { Capacity }
import ../rules/floor { Use }
import ../rules/inspection { Inspection }
import ../rules/limits
import ../rules/plan { Plan }
import ../rules/schedule
import ../rules/wording

fn fixed(field: Str, label: Str) -> data_table.Column { column(field, label, sortable: false) }

pub view Doors(report: Inspection) {
  live columns = [
    fixed("name", "Door"),
    fixed("width", "Width, mm"),
    fixed("people", "People"),
    fixed("per_meter", "Per meter"),
    fixed("dependents", "Only way out for"),
  ]
  live rows = schedule.doors(report, report.open)
  live table = data_table.table(@rows, row => "{row.index}", @columns, tables.one_page)

  <section>
    <h3>"Doors, with all exits open"</h3>
    <data_table.Table table={@table} label="All doors" empty="None." cards={false} class="schedule">
      view cell(row, field) { <DoorCell row={row} field={field}/> }
    </data_table.Table>
  </section>
}

pub view Rooms(report: Inspection) {
  live columns = [
    fixed("name", "Room"),
    fixed("use", "Use"),
    fixed("area", "Area, m²"),
    fixed("people", "People"),
    fixed("walk", "Longest walk"),
  ]
  live rows = schedule.rooms(report, report.open)
  live table = data_table.table(@rows, row => "{row.index}", @columns, tables.one_page)

  <section>
    <h3>"Rooms, with all exits open"</h3>
    <data_table.Table table={@table} label="All rooms" empty="None." cards={false} class="schedule">
      view cell(row, field) { <RoomCell row={row} field={field}/> }
    </data_table.Table>
  </section>
}

pub view Shares(report: Inspection, found: Capacity) {
  live columns = [fixed("name", "Room"), fixed("people", "People"), fixed("may_hold", "May hold")]
  live rows = schedule.shares(report, found)
  live table = data_table.table(@rows, row => "{row.index}", @columns, tables.one_page)

  <data_table.Table
    table={@table}
    label="Capacity of all rooms"
    empty="None."
    cards={false}
    class="schedule shares"
  >
    view cell(row, field) { <ShareCell row={row} field={field}/> }
  </data_table.Table>
}

pub view LimitsAndAreas(source: Plan) {
  <section class="pairs limits-and-areas">
    <div>
      <h3>"Your limits"</h3>
      <dl>
        for index, rule in limits.floor_rules key index {
          <div><dt>{limits.label(rule)}</dt><dd>{source.limits.text_of(rule)}</dd></div>
        }
      </dl>
    </div>
    <div>
      <h3>"Floor area for each person"</h3>
      <dl>
        for use in Use.all {
          allowance = source.allowance(use) else continue
          if not source.floor.tiles.has(:room(use)) { continue }
          <div><dt>{use.label}</dt><dd>"{allowance} m²"</dd></div>
        }
      </dl>
    </div>
  </section>
  <p class="method">
    "Everyone takes the shortest walk to an open exit, on squares of {wording.meters(source.scale.millimeters)}. "
    "Furniture, queues and smoke are left out. This sheet shows where to look, and doesn't certify a building."
  </p>
}
