import test_tabs { BrowserTab, css, open_tab }
import ../page_helpers { enter, measures, notices, tally, verdict }
import ../rules/limits { Rule }

with test_tabs

// Types into the five limits, in the order in which the form has them.
fn enter_limits(tab: BrowserTab, entries: [Str]) {
  tab.click("Limits")
  for index, entry in entries { enter(tab, limit_field(index), entry) }
}

// The choice of unit comes before the first.
fn limit_field(index: Int) -> Text {
  css(".settings:first-of-type label:nth-of-type({index + 2}) input")
}

test "each limit's field has that limit's name" {
  tab = open_tab("/")
  tab.click("Limits")
  for index, rule in [Rule.walk, :blocked_walk, :crowding, :blocked_crowding, :dependence] {
    expect tab.attribute(limit_field(index), "aria-label") == limits.label(rule)
  }
}

test "the warnings quote the limits that were entered" {
  tab = open_tab("/")
  enter_limits(tab, ["27.5", "27", "265", "398", "114"])
  expect tab.is_visible("People per meter, or 3.8 mm each")
  found = measures(tab)
  expect found[..2] == [
    "266 people per meter, over your limit of 265 people per meter",
    "399 people per meter, over your limit of 398 people per meter",
  ]
  expect found.has("27.6 m, over your limit of 27.5 m")
  expect found.has("115 people, over your limit of 114 people")
  expect found.any(text => text.ends_with("m, over your limit of 27.0 m"))
}

test "a measurement that equals its limit passes" {
  tab = open_tab("/")
  enter_limits(tab, ["27.6", "45", "266", "399", "115"])
  expect measures(tab) == [] and verdict(tab) == "Nothing is over your limits"
}

// A field, what it has at first, and entries that it refuses.
data Refusals {
  section: Text = "Limits",
  field: Text,
  shown: Text,
  entries: List<Text>,
  allowed: Text,
}

fn walk_refusals(field: Str, shown: Str) -> Refusals {
  entries: List<Text> = ["", "-1", "0", "15.24", "9999.1", "1000000", "lots"]
  Refusals {
    field,
    shown,
    entries,
    allowed: "a distance from 0.1 to 9,999 m, with at most one decimal",
  }
}

fn people_refusals(field: Str, shown: Str) -> Refusals {
  entries: List<Text> = ["", "-1", "1.5", "15.24", "1000000", "lots"]
  Refusals { field, shown, entries, allowed: "a whole number from 0 to 999,999" }
}

const area_refusals = Refusals {
  field: "Area for each person: Office",
  shown: "10.00",
  entries: ["", "-1", "0", "0.09", "0.125", "1000.01", "1000000", "1 2", "lots"],
  allowed: "an area from 0.1 to 1,000 m², with at most two decimals",
}

const width_refusals = Refusals {
  section: "Doors",
  field: "Width of Exit A",
  shown: "",
  entries: ["50", "850.5", "100000", "wide"],
  allowed: "a whole number from 100 to 99,999 mm, or leave it blank",
}

test "a refused limit, area or width changes nothing, and its notice says what's allowed" {
  set_time_limit(2m)
  Refusals { section, field, shown, entries, allowed } = each(
    walk_refusals("Longest walk", "25.0"),
    walk_refusals("Longest walk with an exit blocked", "45.0"),
    people_refusals("Door load", "200"),
    people_refusals("Door load with an exit blocked", "250"),
    people_refusals("People who depend on one passage", "60"),
    area_refusals,
    width_refusals,
  )
  key = each("enter", "tab")
  tab = open_tab("/")
  tab.click(section)
  for entry in entries {
    tab.type(field, entry)
    tab.press(key)
    expect notices(tab) == ["{field}: Enter {allowed}."]
    expect tab.value(field) == shown and tab.is_disabled("Undo")
    tab.click("Dismiss")
  }

  expect not tab.has_text(css("body"), "isn't valid")
  for away_and_back in ["Findings", section] { tab.click(away_and_back) }
  expect tab.value(field) == shown and tab.is_disabled("Undo")
}

test "an entry stays as it was spelled, until Undo takes it back" {
  tab = open_tab("/")
  tab.click("Limits")
  enter(tab, "Longest walk", "27,5")
  expect tab.value("Longest walk") == "27,5"
  tab.click("Undo")
  expect tab.value("Longest walk") == "25.0"
  tab.click("Redo")
  expect measures(tab).has("27.6 m, over your limit of 27.5 m")
}

test "the area for each person and the scale set how many there are" {
  tab = open_tab("/")
  tab.click("Limits")

  // The studio's 47.5 m² held 95.
  enter(tab, "Area for each person: Standing crowd", "2")
  expect tally(tab).last() == "Total 387"

  // At four times the area: 108 + 1,027 + 195 + 15 + 2 + 95 + 80 + 17.
  tab.type("Size of a square", "one_meter")
  expect tally(tab).last() == "Total 1,539"
}
