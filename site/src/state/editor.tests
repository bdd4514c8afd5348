import json
import random
import test_tabs { BrowserTab, open_tab, wait }
import ../page_helpers {
  annex_warning, enter, measures, notices, open_annex, paint, width_of_exit_a,
}
import ../rules/building
import ../rules/helpers { generated_plan }
import ../rules/plan { Millimeters, Plan }

with test_tabs

test "repainting an exit says that its measured width is gone, and Undo brings it back" {
  (brush, row) = each(("Exit", 15), ("Wall", 14))
  tab = open_annex()
  expect measures(tab) == [annex_warning]
  paint(tab, brush, (3, row), (3, row))
  expect notices(tab)
    == ["Exit A was repainted, so its measured width of 600 mm no longer applies."]
  expect width_of_exit_a(tab) == ""

  tab.click("Undo")
  expect width_of_exit_a(tab) == "600" and measures(tab) == [annex_warning]
}

test "painting an exit over itself keeps its measured width, and says nothing" {
  tab = open_annex()
  paint(tab, "Exit", (3, 13), (3, 14))
  expect notices(tab) == [] and width_of_exit_a(tab) == "600"
}

// What should be said of a stroke: each measured opening that's no longer there with that width.
fn expected_notices(before: Plan, after: Plan) -> List<Text> {
  (was, now) = (building.survey(before), building.survey(after))
  (was.exits + was.doors).filter_map(opening => {
    measured = try opening.measured_width
    is_kept = (now.exits + now.doors).any(it => {
      it.squares == opening.squares and it.measured_width == measured
    })

    if is_kept { return none }
    "{opening.name} was repainted, so its measured width of {measured.with_commas()} mm no longer applies."
  })
}

fn saved_plan(tab: BrowserTab) -> Plan {
  json.try_decode<Plan>(tab.stored(:local, "plan") else "") else panic("the plan is saved")
}

test "any stroke names just the openings whose widths it drops, as they were called" {
  set_time_limit(2m)
  seed = u64(each(0..4))
  var source = generated_plan(seed), dice = random.new(seed)
  site = building.survey(source)
  for opening in site.exits + site.doors {
    source.set_width(opening.squares, Millimeters(dice.between(600, 1800)))
  }

  tab = open_tab("/")
  tab.store(:local, "plan", json.encode(source))
  tab.reload()
  for brush in ["Exit", "Door", "Wall", "Fill", "Floor", "Room", "Erase"] {
    before = saved_plan(tab)
    paint(tab, brush, (dice.below(14), dice.below(9)), (dice.below(14), dice.below(9)))
    said = notices(tab).filter(notice => not notice.starts_with("Fill works"))
    expect said == expected_notices(before, saved_plan(tab))
    wait(2m)
  }
}

test "erasing the whole floor names every measured opening, however many there are" {
  tab = open_tab("/")
  tab.click("Doors")
  for door in 1..=6 { enter(tab, "Width of Door {door}", "900") }
  paint(tab, "Erase", (0, 0), (71, 47))
  expect notices(tab).map(notice => Text(notice[..6])) == List.filled_by(6, at => "Door {at + 1}")
}
