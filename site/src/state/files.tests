import json
import test_tabs { BrowserTab, css, open_tab }
import ../page_helpers {
  annex_warning, enter, measures, open_annex, paint, tally, verdict, width_of_exit_a,
}
import ../rules/helpers { hall_with_holes }

with test_tabs

fn start(tab: BrowserTab, choice: Str) {
  tab.click("New")
  tab.click(choice)
}

fn open_file(tab: BrowserTab, contents: [u8]) {
  tab.add_file("plan.json", "application/json", contents)
  tab.type(css(".top-bar input[type=file]"), "plan.json")
}

test "a hall is painted from a blank floor, checked, and still there after a reload" {
  tab = open_tab("/")
  start(tab, "Blank floor")
  expect verdict(tab) == "Nobody is on this floor yet"

  // It's 10 m by 5 m inside, at 0.5 m² a person.
  paint(tab, "Room", (10, 10), (31, 21))
  expect verdict(tab) == "This floor has no exit" and tally(tab) == ["Trapped 100", "Total 100"]

  paint(tab, "Exit", (10, 15), (10, 16))
  tab.reload()
  expect tally(tab) == ["Exit A 100", "Trapped 0", "Total 100"]
  expect measures(tab) == ["100 people, over your limit of 60 people"]
  expect tab.texts(css(".side-panel .trapped-list li"))
    == ["100 people in Standing crowd, if exit A is blocked"]

  paint(tab, "Exit", (31, 15), (31, 16))
  expect verdict(tab) == "Nothing is over your limits"
}

test "a new floor keeps the local figures, and Undo brings back the old floor" {
  tab = open_tab("/")
  tab.click("Limits")
  enter(tab, "Area for each person: Office", "5")
  start(tab, "Sample: cellar club")
  expect tab.value("Name of this floor") == "The Vault, cellar level"
  expect tab.value("Area for each person: Office") == "5"
  tab.click("Undo")
  expect tab.value("Name of this floor") == "Alder Street Community Hall"
}

// What New offers, apart from a blank floor and the samples.
fn offered(tab: BrowserTab) -> List<Text> {
  tab.click("New")
  items = tab.texts(css("[role=menuitem]"))
  tab.press("escape")
  items.filter(item => item != "Blank floor" and not item.starts_with("Sample: "))
}

test "a floor that New replaced is offered after a reload, past a blank floor and a sample" {
  tab = open_annex()
  start(tab, "Blank floor")
  start(tab, "Sample: cellar club")
  tab.click("Limits")
  enter(tab, "Door load with an exit blocked", "400")
  tab.reload()
  expect offered(tab) == ["Previous floor: Annex"]

  start(tab, "Previous floor: Annex")
  expect tab.value("Name of this floor") == "Annex"
  expect width_of_exit_a(tab) == "600" and measures(tab) == [annex_warning]
  expect offered(tab) == []
}

test "going from the first sample to a blank floor leaves no previous floor" {
  tab = open_tab("/")
  expect offered(tab) == []
  start(tab, "Blank floor")
  expect offered(tab) == []
}

test "a floor that Open replaced is offered after a reload, and swaps with the one in hand" {
  tab = open_annex()
  open_file(tab, json.encode(Plan { ..hall_with_holes(), name: "Depot" }))
  tab.reload()
  start(tab, "Previous floor: Annex")
  expect width_of_exit_a(tab) == "600" and offered(tab) == ["Previous floor: Depot"]
}

test "a saved copy opens as it was in another browser" {
  tab = open_tab("/")
  enter(tab, "Name of this floor", "Annex")
  tab.click("Doors")
  enter(tab, "Width of Exit A", "850")
  tab.click("Save a copy")
  [file] = tab.downloads() else panic("there should be one download")
  expect file.name == "Annex.json"

  other = open_tab("/", browser: "laptop")
  open_file(other, file.body)
  expect other.value("Name of this floor") == "Annex"
  expect measures(other)[0] == "313 people per meter, over your limit of 200 people per meter"
}

test "a file that isn't a plan changes nothing" {
  tab = open_tab("/")
  open_file(tab, each("", "\{}", `{"floor":["?"]}`, `{"floor":[],"allowances":[["office",0]]}`))
  expect tab.is_visible("plan.json isn't a plan that this page can read.")
  expect tab.is_disabled("Undo")
}

test "two tabs share the plan, and neither undoes the other's work" {
  (first, second) = (open_tab("/"), open_tab("/"))
  enter(first, "Name of this floor", "Annex")
  second.click("Limits")
  enter(second, "Area for each person: Standing crowd", "2")
  expect tally(first).last() == "Total 387" and second.value("Name of this floor") == "Annex"
  expect first.is_disabled("Undo")
}

test "work goes on when the browser can't save it" {
  tab = open_tab("/")
  tab.set_storage_full(true)
  start(tab, "Blank floor")
  expect verdict(tab) == "Nobody is on this floor yet"
}

test "a damaged save is reported" {
  tab = open_tab("/")
  tab.store(:local, "plan", "\{")
  tab.reload()
  expect tab.has_text(css(".alert"), "couldn't be read")
}
