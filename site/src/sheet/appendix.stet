// The sheet's tables of doors and rooms, and the limits and areas that the check was made with.
import extra/data_table { column }
import ../panels/schedule_table { ScheduleTable }
import ../panels/tables { DoorCell, RoomCell }
import ../rules/floor { Use }
import ../rules/inspection { Inspection }
import ../rules/limits
import ../rules/plan { Plan }
import ../rules/schedule
import ../rules/wording

pub view Doors(report: Inspection) {
  live columns = [
    column("name", "Door"),
    column("width", "Width, mm"),
    column("people", "People"),
    column("per_meter", "Per meter"),
    column("dependents", "Only way out for"),
  ]
  live rows = schedule.doors(report, report.open)

  <section>
    <h3>"Doors, with all exits open"</h3>
    <ScheduleTable rows={@rows} columns={@columns} label="All doors" empty="None.">
      view cell(row, field) { <DoorCell row={row} field={field}/> }
    </ScheduleTable>
  </section>
}

pub view Rooms(report: Inspection) {
  live columns = [
    column("name", "Room"),
    column("use", "Use"),
    column("area", "Area, m²"),
    column("people", "People"),
    column("walk", "Longest walk"),
  ]
  live rows = schedule.rooms(report, report.open)

  <section>
    <h3>"Rooms, with all exits open"</h3>
    <ScheduleTable rows={@rows} columns={@columns} label="All rooms" empty="None.">
      view cell(row, field) { <RoomCell row={row} field={field}/> }
    </ScheduleTable>
  </section>
}

pub view LimitsAndAreas(source: Plan) {
  <section class="pairs limits-and-areas">
    <div>
      <h3>"Your limits"</h3>
      <dl>
        for index, rule in limits.floor_rules key index {
          <div><dt>{limits.label(rule)}</dt><dd>{source.limits.text_of(rule)}</dd></div>
        }
      </dl>
    </div>
    <div>
      <h3>"Floor area for each person"</h3>
      <dl>
        for use in Use.all {
          allowance = source.allowance(use) else continue
          if not source.floor.tiles.has(:room(use)) { continue }
          <div><dt>{use.label}</dt><dd>"{allowance} m²"</dd></div>
        }
      </dl>
    </div>
  </section>
  <p class="method">
    "Everyone takes the shortest walk to an open exit, on squares of {wording.meters(source.scale.millimeters)}. "
    "Furniture, queues and smoke are left out. This sheet shows where to look, and doesn't certify a building."
  </p>
}
