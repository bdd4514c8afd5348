// The tables of rooms and doors, in which names, counts and measured widths are entered.
import extra/data_table { column }
import ../rules/plan
import ../rules/schedule { DoorRow, RoomRow }
import ../rules/wording
import ../state/counts
import ../state/document
import ../state/review
import ./number_field { NumberField }
import ./schedule_table { ScheduleTable }
import ./toolbar { Swatch }

pub view RoomsPanel() {
  live rows = schedule.rooms(document.report, document.report.run(review.blocked))
  live columns = [
    column("name", "Room"),
    column("area", "m²"),
    column("people", "People"),
    column("walk", "Walk"),
  ]

  <p class="muted">
    <b>"{wording.run_name(document.report, review.blocked)}. "</b>
    "The walk is from a room's farthest spot. Type over a name to change it, or over the people to enter a count."
  </p>
  <ScheduleTable
    rows={@rows}
    columns={@columns}
    is_sortable
    label="Rooms"
    empty="No rooms are painted yet."
  >
    view cell(row, field) {
      match field {
        "name" => <NameField row={row}/>
        "people" if row.use != :corridor => <CountField row={row}/>
        else => <RoomCell row={row} field={field}/>
      }
    }
  </ScheduleTable>
}

view NameField(row: RoomRow) {
  squares = document.report.site.rooms.get(row.index)?.squares else return

  <span class="room-name-field">
    <Swatch use={row.use}/>
    <input
      key={squares[0]}
      aria-label="Name of {row.name}"
      maxlength="40"
      value={row.name}
      on.change={document.change(it => it.name_room(squares, value))}
    />
  </span>
}

view CountField(row: RoomRow) {
  room = document.report.site.rooms.get(row.index) else return

  <NumberField
    key={room.squares[0]}
    class="count-field"
    label="Count of {row.name}"
    inputmode="numeric"
    placeholder="{room.area_holds}"
    shown={if room.is_counted { "{room.people}" } else { "" }}
    keeps_spelling={false}
    read={counts.plan_with(room.squares, _)}
    allowed={plan.allowed_counts}
    on.enter={document.change(it => it = copy value)}
  />
  if room.is_counted { <EnteredMark/> }
}

pub view People(count: Int, is_counted: Bool) {
  "{count.with_commas()}"
  if is_counted { " " <EnteredMark/> }
}

view EnteredMark() { <small class="entered">"entered"</small> }

pub view RoomCell(row: RoomRow, field: Str) {
  match field {
    "area" => "{row.area.to_fixed(1)}"
    "people" => <People count={row.people} is_counted={row.is_counted}/>
    "walk" if row.people == 0 => "–"
    "walk" => <span class.over={row.is_over}>{row.walk_text}</span>
    "use" => "{row.use.label}"
    else => "{row.name}"
  }
}

pub view DoorsPanel() {
  live rows = schedule.doors(document.report, document.report.run(review.blocked))
  live columns = [
    column("name", "Door", cell_class: "wrap"),
    column("width", "Width, mm"),
    column("people", "People"),
    column("per_meter", "Per m"),
  ]

  <p class="muted">
    <b>"{wording.run_name(document.report, review.blocked)}. "</b>
    "A door is as wide as it's painted, until you type in the width that you measured."
  </p>
  <ScheduleTable
    rows={@rows}
    columns={@columns}
    is_sortable
    label="Doors"
    empty="No doors or exits are painted yet."
  >
    view cell(row, field) {
      if field == "width" { <WidthField row={row}/> } else { <DoorCell row={row} field={field}/> }
    }
  </ScheduleTable>
}

view WidthField(row: DoorRow) {
  opening = schedule.opening_at(document.report, row.index)

  <NumberField
    key={opening.squares}
    class="width-field"
    label="Width of {row.name}"
    inputmode="numeric"
    placeholder="{opening.painted_width}"
    shown={if opening.measured_width is some(width) { "{width}" } else { "" }}
    read={plan.read_width}
    allowed={plan.allowed_widths}
    on.enter={document.change(it => it.set_width(opening.squares, value))}
  />
}

pub view DoorCell(row: DoorRow, field: Str) {
  match field {
    "width" => "{row.width.with_commas()}"
    "people" => if row.is_blocked { "Blocked" } else { {row.people.with_commas()} }
    "per_meter" => <span class.over={row.is_over}>{row.per_meter.with_commas()}</span>
    "dependents" => "{row.dependents.with_commas()}"
    else => { "{row.name} " <small>{row.rooms}</small> }
  }
}
