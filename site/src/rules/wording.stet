// Puts an inspection into words, for the page and for the printed sheet.
import ./building { Opening, Room }
import ./capacity { Capacity, Hold }
import ./evacuation { Evacuation }
import ./inspection { Inspection }
import ./limits { Place, Warning }
import ./plan { Plan }
import ./verdict { Verdict }

pub fn people(count: Int) -> Text { count.with_noun("person", "people") }

pub fn width(millimeters: Int) -> Text { "{millimeters.with_commas()} mm" }

pub fn meters(millimeters: Int) -> Text { "{F64(millimeters) / 1000.0} m" }

// A walk from this place, in that run. Only one from a room with people in it is judged.
pub fn walk(report: Inspection, run: Evacuation, from: Place, micrometers: Size) -> Text {
  unit = report.limits.walks_in
  if from is :room(index) and report.site.rooms[index].people > 0 {
    unit.judged(micrometers, Size(report.limits.of(run.walk_rule()))).text()
  } else {
    unit.walk(micrometers).text()
  }
}

pub fn floor_name(source: Plan) -> Text {
  if source.name.is_blank() { "Unnamed floor" } else { source.name }
}

pub fn place_name(report: Inspection, place: Place) -> Text {
  match place {
    :room(index) => report.site.rooms[index].name
    :door(index) => report.site.doors[index].name
    :exit(index) => report.site.exits[index].name
    :gap(room, _, _) => "Passage in {report.site.rooms[room].name}"
  }
}

// Helps someone to find the place on site.
pub fn place_detail(report: Inspection, place: Place) -> Text {
  site = report.site
  match place {
    :room(index) => people(site.rooms[index].people)
    :door(index) => site.rooms_beside(site.doors[index]).join(" / ")
    :exit(index) => site.rooms_beside(site.exits[index]).join(" / ")
    :gap(_, _, millimeters) => "{meters(millimeters)} wide"
  }
}

pub fn run_name(report: Inspection, blocked: Size?) -> Text {
  if blocked is some(exit) { "{report.site.exits[exit].name} blocked" } else { "All exits open" }
}

pub fn heading(report: Inspection, warning: Warning) -> Text {
  problem = match warning.reading.rule {
    :walk | :blocked_walk => "Long walk"
    :crowding | :blocked_crowding => "Overloaded"
    :dependence => "Only way out"
    :area(_) => "Too many for its area"
  }

  exit = warning.reading.blocked else return problem
  "{problem} with exit {report.site.exits[exit].tag} blocked"
}

// Says what the measurement is made of.
pub fn explanation(report: Inspection, warning: Warning) -> Text {
  run = report.run(warning.reading.blocked)
  match warning.reading.place {
    _ if warning.reading.rule == :dependence => "They have no route that avoids it."
    _ if warning.reading.rule is :area(_) =>
      "Its count is more than it holds at your floor area for each person."
    :door(index) =>
      crowding(run.through_doors[index], report.site.doors[index].width(), warning.limit)
    :exit(index) =>
      crowding(run.headcount.at_exits[index], report.site.exits[index].width(), warning.limit)
    :gap(_, _, millimeters) => {
      load =
        run.overloaded_gaps.get(warning.reading.place) else panic("it's overloaded in that run")
      crowding(load, millimeters, warning.limit)
    }
    :room(_) => "From the farthest spot to the nearest open exit."
  }
}

fn crowding(load: Int, millimeters: Int, limit: Int) -> Text {
  passing = "{people(load)} through {width(millimeters)}."
  if limit == 0 { return passing }
  "{passing} It needs {width(limits.width_needed(load, limit))}."
}

pub fn dropped_width(opening: Opening) -> Text {
  "{opening.name} was repainted, so its measured width of {width(opening.width())} no longer applies."
}

pub fn dropped_count(room: Room) -> Text {
  "{room.name} was repainted, so its count of {people(room.people)} no longer applies."
}

pub fn refused_figures() -> Text {
  "These figures can't be entered. {plan.all_counts_rule} Lower the count of a room with no way out."
}

pub fn capacity_headline(report: Inspection, found: Capacity) -> Text {
  "This floor may hold {found.total().with_commas()} of its {people(report.site.occupants.size)}"
}

pub fn long_walks_left(report: Inspection, found: Capacity) -> Text? {
  names = found.long_walks(report).map(room => report.site.rooms[room].name)
  if names.is_empty() { return none }
  "{names.size.with_noun("long walk", "long walks")} would remain, from {names.join(", ")}."
}

pub fn held_by(report: Inspection, hold: Hold) -> Text {
  :limit(warning) = hold else return "No way out"
  reading = warning.reading
  var cause = match reading.place {
    :room(_) => "its area"
    :gap(_, _, _) => "{place_name(report, reading.place)} ({place_detail(report, reading.place)})"
    else => place_name(report, reading.place)
  }

  if reading.rule == :dependence { cause.add(" as the only way out") }
  if reading.blocked is some(exit) {
    cause.add(" with exit {report.site.exits[exit].tag} blocked")
  }

  "Held back by {cause}. One more makes {warning.text(report.limits.walks_in)}."
}

pub fn headline(found: Verdict) -> Text {
  match found {
    :nobody_inside => "Nobody is on this floor yet"
    :no_exit => "This floor has no exit"
    :trapped(count) => "{count.with_noun("person has", "people have")} no way out"
    :needs_attention(count) => "{count.with_noun("place needs", "places need")} attention"
    :clear => "Nothing is over your limits"
  }
}

pub fn summary(report: Inspection) -> Text {
  site = report.site
  if site.occupants.is_empty() and site.rooms.any(room => room.is_counted) {
    return "Every count is 0. Change or clear one under Rooms."
  }

  if site.occupants.is_empty() { return "Draw a room, and then put an exit in its wall." }
  if site.exits.is_empty() {
    return "Paint an exit on an outside wall, or where a stair begins."
  }

  "Checked {people(site.occupants.size)} and {site.exits.size.with_noun("exit", "exits")}, with each exit blocked in turn."
}
