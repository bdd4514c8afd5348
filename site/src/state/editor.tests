import json
import random
import test_tabs { BrowserTab, css, open_tab, wait }
import ../page_helpers {
  annex_warning, enter, measures, notices, open_annex, open_plan, paint, tally, width_of_exit_a,
}
import ../rules/building
import ../rules/helpers/drafting { counted }
import ../rules/helpers/fixed_floors { annex, annex_exit_a, rooms_in_a_row }
import ../rules/helpers/generators { generated_plan }
import ../rules/plan { Millimeters, Plan }

with test_tabs

test "repainting an exit says that its measured width is gone, and Undo brings it back" {
  (brush, row) = each(("Exit", 15), ("Wall", 14))
  tab = open_annex()
  expect measures(tab) == [annex_warning]
  paint(tab, brush, (3, row), (3, row))
  expect notices(tab)
    == ["Exit A was repainted, so its measured width of 600 mm no longer applies."]
  expect width_of_exit_a(tab) == ""

  tab.click("Undo")
  expect width_of_exit_a(tab) == "600" and measures(tab) == [annex_warning]
}

test "painting an exit over itself keeps its measured width, and says nothing" {
  tab = open_annex()
  paint(tab, "Exit", (3, 13), (3, 14))
  expect notices(tab) == [] and width_of_exit_a(tab) == "600"
}

// What should be said of a stroke: each measured opening that's no longer there with that width.
fn expected_notices(before: Plan, after: Plan) -> List<Text> {
  (was, now) = (building.survey(before), building.survey(after))
  (was.exits + was.doors).filter_map(opening => {
    measured = try opening.measured_width
    is_kept = (now.exits + now.doors).any(it => {
      it.squares == opening.squares and it.measured_width == measured
    })

    if is_kept { return none }
    "{opening.name} was repainted, so its measured width of {measured.with_commas()} mm no longer applies."
  })
}

fn saved_plan(tab: BrowserTab) -> Plan {
  json.try_decode<Plan>(tab.stored(:local, "plan") else "") else panic("the plan is saved")
}

test "any stroke names just the openings whose widths it drops, as they were called" {
  set_time_limit(2m)
  seed = u64(each(0..4))
  var source = generated_plan(seed), dice = random.new(seed)
  site = building.survey(source)
  for opening in site.exits + site.doors {
    source.set_width(opening.squares, Millimeters(dice.between(600, 1800)))
  }

  tab = open_plan(source)
  for brush in ["Exit", "Door", "Wall", "Fill", "Floor", "Room", "Erase"] {
    before = saved_plan(tab)
    paint(tab, brush, (dice.below(14), dice.below(9)), (dice.below(14), dice.below(9)))
    said = notices(tab).filter(notice => not notice.starts_with("Fill works"))
    expect said == expected_notices(before, saved_plan(tab))
    wait(2m)
  }
}

test "erasing the whole floor names every measured opening, however many there are" {
  tab = open_tab("/")
  tab.click("Doors")
  for door in 1..=6 { enter(tab, "Width of Door {door}", "900") }
  paint(tab, "Erase", (0, 0), (71, 47))
  expect notices(tab).map(notice => Text(notice[..6])) == List.filled_by(6, at => "Door {at + 1}")
}

const annex_notice = "Standing crowd was repainted, so its count of 120 people no longer applies."

test "a count outlasts a wall in a corner but not one that splits its room, until Undo" {
  set_time_limit(2m)
  tab = open_plan(counted(annex(), [("Standing crowd", 120)]))
  paint(tab, "Wall", (4, 4), (4, 4))
  expect notices(tab) == [] and tally(tab).last() == "Total 120"

  paint(tab, "Wall", (13, 4), (13, 23))
  expect notices(tab) == [annex_notice]
  expect tab.texts(css(".stage .room-label text"))
    == ["Standing crowd 1", "90 people", "Standing crowd 2", "100 people"]
  tab.click("Undo")
  expect tally(tab).last() == "Total 120"
}

test "filling a room with another use drops its count" {
  set_time_limit(2m)
  tab = open_plan(counted(annex(), [("Standing crowd", 120)]))
  tab.click("Tables")
  paint(tab, "Fill", (10, 10), (10, 10))
  expect notices(tab) == [annex_notice] and tally(tab).last() == "Total 72"
}

test "joining two rooms gives a notice for each count" {
  set_time_limit(2m)
  tab = open_plan(counted(rooms_in_a_row(), [("Standing crowd 1", 150), ("Standing crowd 2", 0)]))
  paint(tab, "Floor", (19, 13), (19, 13))
  expect notices(tab) == [
    "Standing crowd 1 was repainted, so its count of 150 people no longer applies.",
    "Standing crowd 2 was repainted, so its count of 0 people no longer applies.",
  ]
  expect tally(tab).last() == "Total 351"
}

test "a stroke that drops a width and a count names both" {
  set_time_limit(2m)
  var source = counted(annex(), [("Standing crowd", 120)])
  source.set_width(annex_exit_a, 600)
  tab = open_plan(source)
  paint(tab, "Erase", (0, 0), (30, 30))
  expect notices(tab)
    == ["Exit A was repainted, so its measured width of 600 mm no longer applies.", annex_notice]
}
