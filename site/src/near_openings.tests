// Floors whose narrowest place is right beside a door or an exit.
import test_tabs { BrowserTab, css, wait }
import ./page_helpers { enter, open_plan, paint }
import ./rules/floor { Tile }
import ./rules/helpers/drafting { Patch, walled_plan }
import ./rules/plan { Plan }

with test_tabs

// The findings, the drawing's numbers and the capacity, which the page and the sheet both have.
// `finding` is the one place's title and then its warning's lines, and is empty on a clear floor.
fn expect_shown(tab: BrowserTab, finding: [Str], may_hold: Str) {
  verdict = if finding.is_empty() {
    "Nothing is over your limits"
  } else {
    "1 place needs attention"
  }

  numbers: List<Text> = if finding.is_empty() { [] } else { ["1"] }
  for (part, drawing) in [(".side-panel", ".stage"), (".report", ".report > figure")] {
    tab.click(if part == ".report" { "Printed sheet" } else { "Findings" })
    expect tab.texts(css("{part} .verdict h2")) == [verdict]
    expect tab.texts(css("{part} .findings h3, {part} .warning-line > *"))
      == finding.map(it => Text(it))
    expect tab.texts(css("{drawing} .mark text")) == numbers
    if part == ".side-panel" { tab.click("Capacity") }
    wait(1s)
    expect tab.texts(css("{part} .capacity h2")) == ["This floor may hold {may_hold} people"]
  }
}

fn measure(tab: BrowserTab, opening: Str, millimeters: Str) {
  tab.click("Doors")
  enter(tab, "Width of {opening}", millimeters)
}

const crowd = Patch { tile: :room(:standing), from: (4, 4), to: (23, 23) }

test "a wall across a measured exit leaves a gap that's judged, on either side of the hall" {
  set_time_limit(2m)
  (exit, column, other) = each(("Exit B", 23, "A"), ("Exit A", 4, "B"))
  tab = open_plan(walled_plan([
    crowd,
    Patch { tile: :exit, from: (3, 12), to: (3, 15) },
    Patch { tile: :exit, from: (24, 12), to: (24, 15) },
  ]))

  measure(tab, exit, "1,900")
  paint(tab, "Wall", (column, 12), (column, 14))
  expect_shown(
    tab,
    [
      "1 Passage in Standing crowd 0.5 m wide",
      "Overloaded with exit {other} blocked",
      "398 people per meter, over your limit of 250 people per meter",
      "199 people through 500 mm. It needs 796 mm.",
    ],
    "125 of its 199",
  )
}

test "so does a wall across a measured door" {
  set_time_limit(2m)
  var source = walled_plan([
    crowd,
    Patch { tile: :room(:corridor), from: (25, 4), to: (34, 23) },
    Patch { tile: :door, from: (24, 12), to: (24, 15) },
    Patch { tile: :exit, from: (35, 4), to: (35, 9) },
    Patch { tile: :exit, from: (35, 18), to: (35, 23) },
  ])

  source.limits.dependence = 300
  tab = open_plan(source)
  measure(tab, "Door 1", "1,900")
  paint(tab, "Wall", (23, 12), (23, 14))
  expect_shown(
    tab,
    [
      "1 Passage in Standing crowd 0.5 m wide",
      "Overloaded",
      "398 people per meter, over your limit of 200 people per meter",
      "199 people through 500 mm. It needs 995 mm.",
    ],
    "100 of its 199",
  )
}

test "exits that no wall narrows are as wide as they were measured" {
  set_time_limit(2m)
  tab = open_plan(walled_plan([
    crowd,
    Patch { tile: :exit, from: (3, 13), to: (3, 13) },
    Patch { tile: :exit, from: (24, 13), to: (24, 13) },
  ]))

  for exit in ["Exit A", "Exit B"] { measure(tab, exit, "900") }
  expect_shown(tab, [], "200 of its 200")
}

// Half of the exit in the hall's corner is behind a recess. `wide` adds a square to each end of
// both exits.
fn hall_with_recess(is_upside_down: Bool, wide: Int) -> Plan {
  (recess, exit) = if is_upside_down { (4, 3) } else { (33, 34) }
  walled_plan([
    Patch { tile: :room(:standing), from: (4, 4), to: (33, 33) },
    Patch { tile: :room(:corridor), from: (34, recess), to: (36 + wide, recess) },
    Patch { tile: :exit, from: (3, 16 - wide), to: (3, 21 + wide) },
    Patch { tile: :exit, from: (31 - wide, exit), to: (36 + wide, exit) },
  ])
}

test "a slanting gap in front of an exit is judged, either way up" {
  set_time_limit(2m)
  (is_upside_down, other) = each((false, "A"), (true, "B"))
  expect_shown(
    open_plan(hall_with_recess(is_upside_down, 0)),
    [
      "1 Passage in Standing crowd 1.6 m wide",
      "Overloaded with exit {other} blocked",
      "282 people per meter, over your limit of 250 people per meter",
      "450 people through 1,600 mm. It needs 1,800 mm.",
    ],
    "400 of its 450",
  )
}

test "so is a shallower one" {
  set_time_limit(2m)
  (is_upside_down, other) = each((false, "A"), (true, "B"))
  var source = hall_with_recess(is_upside_down, 1)
  source.allowances[:standing] = 0.4
  expect_shown(
    open_plan(source),
    [
      "1 Passage in Standing crowd 2.1 m wide",
      "Overloaded with exit {other} blocked",
      "269 people per meter, over your limit of 250 people per meter",
      "563 people through 2,100 mm. It needs 2,252 mm.",
    ],
    "525 of its 563",
  )
}

test "a slanting gap with both exits beyond it is the only way out, even right beside one" {
  set_time_limit(2m)
  (column, width) = each((14, "2.25"), (15, "1.85"))
  tab = open_plan(walled_plan([
    Patch { tile: :room(:standing), from: (4, 4), to: (17, 21) },
    Patch { tile: :room(:corridor), from: (18, 4), to: (30, 5) },
    Patch { tile: :exit, from: (31, 4), to: (31, 5) },
    Patch { tile: :exit, from: (column, 3), to: (17, 3) },
  ]))

  expect_shown(
    tab,
    [
      "1 Passage in Standing crowd {width} m wide",
      "Only way out",
      "124 people, over your limit of 60 people",
      "They have no route that avoids it.",
    ],
    "61 of its 126",
  )
}

// Two classrooms of 40 open on a corridor that has an exit at its west end. The upper door is in
// column 14.
fn school(lower_door: Int, east_end: Tile) -> Plan {
  source = walled_plan([
    Patch { tile: :room(:classroom), from: (10, 4), to: (19, 11) },
    Patch { tile: :room(:classroom), from: (10, 16), to: (19, 23) },
    Patch { tile: :room(:corridor), from: (4, 13), to: (25, 14) },
    Patch { tile: :exit, from: (3, 13), to: (3, 14) },
    Patch { tile: east_end, from: (26, 13), to: (26, 14) },
    Patch { tile: :door, from: (14, 12), to: (14, 12) },
    Patch { tile: :door, from: (lower_door, 15), to: (lower_door, 15) },
  ])

  Plan { ..source, scale: :one_meter }
}

test "nobody depends on the floor between two doors that face each other, or nearly do" {
  set_time_limit(2m)
  expect_shown(open_plan(school(each(14, 15, 16), :exit)), [], "80 of its 80")
}

test "with one end of that corridor walled up, its exit alone is the only way out" {
  set_time_limit(2m)
  expect_shown(
    open_plan(school(14, :wall)),
    [
      "1 Exit A Corridor",
      "Only way out",
      "80 people, over your limit of 60 people",
      "They have no route that avoids it.",
    ],
    "60 of its 80",
  )
}

test "nobody depends on the floor between two exits that face each other" {
  set_time_limit(2m)
  source = walled_plan([
    Patch { tile: :room(:standing), from: (4, 4), to: (18, 6) },
    Patch { tile: :exit, from: (11, 3), to: (11, 3) },
    Patch { tile: :exit, from: (11, 7), to: (11, 7) },
  ])

  expect_shown(open_plan(Plan { ..source, scale: :one_meter }), [], "90 of its 90")
}
