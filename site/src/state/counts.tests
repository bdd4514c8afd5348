import test_tabs { css, open_tab }
import ../page_helpers { enter_count, measures, notices, open_plan, tally, verdict }
import ../rules/helpers/drafting { counted }
import ../rules/helpers/fixed_floors { annex }
import ../rules/samples

with test_tabs

test "a count replaces the area's figure until it's blanked" {
  tab = open_plan(annex())
  enter_count(tab, "Standing crowd", "260")
  expect tally(tab) == ["Exit A 131", "Exit B 129", "Trapped 0", "Total 260"]
  expect tab.texts(css(".stage .room-label text")) == ["Standing crowd", "260 people"]
  exit_warning = "260 people per meter, over your limit of 250 people per meter"
  expect measures(tab) == ["260 people, over your limit of 200 people", exit_warning, exit_warning]
  expect verdict(tab) == "3 places need attention"

  enter_count(tab, "Standing crowd", "200")
  expect measures(tab) == [] and verdict(tab) == "Nothing is over your limits"

  enter_count(tab, "Standing crowd", "0")
  expect measures(tab) == [] and verdict(tab) == "Nobody is on this floor yet"
  expect tab.is_visible("Every count is 0. Change or clear one under Rooms.")

  enter_count(tab, "Standing crowd", "")
  expect tally(tab).last() == "Total 200"
  tab.click("Undo")
  expect tally(tab).last() == "Total 0" and tab.value("Count of Standing crowd") == "0"
}

const allowed =
  "Enter a whole number from 0, or leave it blank. All counts together may be at most 50,000."

test "a count that isn't allowed changes nothing, and the notice says what is" {
  tab = open_plan(annex())
  enter_count(tab, "Standing crowd", each("12.5", "-1", "50001", "lots"))
  expect notices(tab) == ["Count of Standing crowd: {allowed}"]
  expect tab.value("Count of Standing crowd") == "" and tab.is_disabled("Undo")
}

test "a count takes plain digits and commas, and no other way of writing a number" {
  tab = open_tab("/")
  for entry in ["+180", "180.", "١٨٠"] {
    enter_count(tab, "Main hall", entry)
    expect notices(tab) == ["Count of Main hall: {allowed}"] and tab.is_disabled("Undo")
    tab.click("Dismiss")
  }

  enter_count(tab, "Main hall", "1,200")
  expect notices(tab) == [] and tally(tab).last() == "Total 1,401"
  expect tab.value("Count of Main hall") == "1200"
}

test "typing the count that a room already shows leaves nothing to undo" {
  set_time_limit(2m)
  tab = open_plan(counted(samples.community_hall(), [("Main hall", 180), ("Office", 3)]))

  // Asking for a size moves the test to Chromium, which decides when a field has changed.
  _ = tab.bounding_box(css(".canvas"))
  enter_count(tab, "Main hall", "180")
  tab.press("tab")
  expect tab.value("Count of Main hall") == "180" and tab.is_disabled("Undo")
}

test "a count is refused if it would take them all past 50,000" {
  tab = open_tab("/")
  enter_count(tab, "Stage", "10")
  enter_count(tab, "Office", "5")
  enter_count(tab, "Office", "49,991")
  expect notices(tab) == ["Count of Office: {allowed}"] and tab.value("Count of Office") == "5"
}

test "the table and the sheet mark entered counts, and a corridor takes none" {
  tab = open_tab("/")
  enter_count(tab, "Main hall", "180")
  expect tab.count("Count of Foyer") == 0 and tab.count("Count of Stage") == 1
  expect tab.texts(css(".side-panel tr:has(.entered) > :nth-child(2)")) == ["166.8"]
  tab.click("Printed sheet")
  expect tab.texts(css("[aria-label='All rooms'] tbody tr > :nth-child(4)"))[..3]
    == ["27", "180 entered", "0"]
}
