import test_tabs { css, open_tab }
import ../page_helpers { enter, measures, notices, tally, verdict }
import ../rules/limits { Rule }

with test_tabs

// The choice of unit comes before the first.
fn limit_field(position: Int) -> Text {
  css(".settings:first-of-type label:nth-of-type({position + 1}) input")
}

test "the warnings quote the limits that were entered" {
  tab = open_tab("/")
  tab.click("Limits")
  for index, limit in ["27.5", "27", "265", "398", "114"] {
    enter(tab, limit_field(index + 1), limit)
  }

  expect tab.is_visible("People per meter, or 3.8 mm each")
  found = measures(tab)
  expect found[..2] == [
    "266 people per meter, over your limit of 265 people per meter",
    "399 people per meter, over your limit of 398 people per meter",
  ]
  expect found.has("27.6 m, over your limit of 27.5 m")
  expect found.has("115 people, over your limit of 114 people")
  expect found.any(text => text.ends_with("m, over your limit of 27.0 m"))
}

test "a measurement that equals its limit passes" {
  tab = open_tab("/")
  tab.click("Limits")
  for index, limit in ["27.6", "45", "266", "399", "115"] {
    enter(tab, limit_field(index + 1), limit)
  }

  expect measures(tab) == [] and verdict(tab) == "Nothing is over your limits"
}

test "an entry that isn't a usable number changes nothing" {
  tab = open_tab("/")
  tab.click("Limits")
  for field in [limit_field(1), limit_field(3), "Area for each person: Office"] {
    before = tab.value(field)
    for text in ["", "-1", "lots", "1000000"] { enter(tab, field, text) }
    tab.click("Findings")
    tab.click("Limits")
    expect tab.value(field) == before and tab.is_disabled("Undo")
  }
}

test "a refused entry's notice names its limit" {
  (index, rule) = each(
    (1, Rule.walk),
    (2, :blocked_walk),
    (3, :crowding),
    (4, :blocked_crowding),
    (5, :dependence),
  )
  tab = open_tab("/")
  tab.click("Limits")
  tab.type(limit_field(index), "15.24")
  tab.press("tab")
  expect tab.has_text(css("body"), "{limits.label(rule)}: ")
}

test "an area that's out of range is refused, and the notice says what's allowed" {
  tab = open_tab("/")
  tab.click("Limits")
  enter(tab, "Area for each person: Office", each("0", "0.09", "-1", "1000.01"))
  expect notices(tab) == [
    "Area for each person: Office: Enter an area from 0.1 to 1,000 m², with at most two decimals.",
  ]
  expect tab.value("Area for each person: Office") == "10.00" and tab.is_disabled("Undo")
}

test "each kind of limit, width and area says what's allowed when it's refused" {
  set_time_limit(2m)
  (section, field, entries, allowed) = each(
    (
      "Limits",
      "Longest walk",
      ["0", "9999.1", "15.24", ""],
      "a distance from 0.1 to 9,999 m, with at most one decimal",
    ),
    ("Limits", "Door load", ["-1", "1000000", "1.5", ""], "a whole number from 0 to 999,999"),
    (
      "Doors",
      "Width of Exit A",
      ["50", "100000", "850.5", "wide"],
      "a whole number from 100 to 99,999 mm, or leave it blank",
    ),
    (
      "Limits",
      "Area for each person: Office",
      ["lots", "0.125", "1 2", ""],
      "an area from 0.1 to 1,000 m², with at most two decimals",
    ),
  )
  tab = open_tab("/")
  tab.click(section)
  before = tab.value(field)
  for entry in entries {
    enter(tab, field, entry)
    expect notices(tab) == ["{field}: Enter {allowed}."]
    expect tab.value(field) == before and tab.is_disabled("Undo")
    tab.click("Dismiss")
  }

  expect not tab.has_text(css("body"), "isn't valid")
}

test "an entry stays as it was spelled, until Undo takes it back" {
  tab = open_tab("/")
  tab.click("Limits")
  enter(tab, "Longest walk", "27,5")
  expect tab.value("Longest walk") == "27,5"
  tab.click("Undo")
  expect tab.value("Longest walk") == "25.0"
  tab.click("Redo")
  expect measures(tab).has("27.6 m, over your limit of 27.5 m")
}

test "the area for each person and the scale set how many there are" {
  tab = open_tab("/")
  tab.click("Limits")

  // The studio's 47.5 m² held 95.
  enter(tab, "Area for each person: Standing crowd", "2")
  expect tally(tab).last() == "Total 387"

  // At four times the area: 108 + 1,027 + 195 + 15 + 2 + 95 + 80 + 17.
  tab.type("Size of a square", "one_meter")
  expect tally(tab).last() == "Total 1,539"
}
