import json
import test_tabs { BrowserTab, css, open_tab, wait }
import ./rules/helpers/fixed_floors { annex }
import ./rules/plan { Plan }

pub fn point_at_square(tab: BrowserTab, square: (Int, Int)) {
  side = tab.bounding_box(css(".canvas")).width / 72.0
  tab.point_at(css(".canvas"), (F64(square.0) + 0.5) * side, (F64(square.1) + 0.5) * side)
}

// Picks a tool, and drags from one column and row to another.
pub fn paint(tab: BrowserTab, tool: Str, from: (Int, Int), to: (Int, Int)) {
  tab.click(css(".tools button", text: tool))
  point_at_square(tab, from)
  tab.pointer_down()
  point_at_square(tab, to)
  tab.pointer_up()
}

pub fn tally(tab: BrowserTab) -> List<Text> { tab.texts(css(".stage .tally li")) }

pub fn verdict(tab: BrowserTab) -> Text { tab.texts(css(".side-panel .verdict h2")).join("") }

pub fn enter(tab: BrowserTab, field: Str, text: Str) {
  tab.type(field, text)
  tab.press("enter")
}

pub fn measures(tab: BrowserTab) -> List<Text> {
  tab.click("Findings")
  tab.texts(css(".side-panel .measure"))
}

// The unit is "meters" or "feet".
pub fn choose_walks_in(tab: BrowserTab, unit: Str) {
  tab.click("Limits")
  tab.type("Walks in", unit)
}

// The unit that's chosen, and what's in the fields of the two walk limits.
pub fn walk_limits(tab: BrowserTab) -> List<Text> {
  tab.click("Limits")
  ["Walks in", "Longest walk", "Longest walk with an exit blocked"].map(field => tab.value(field))
}

pub fn enter_count(tab: BrowserTab, room: Str, count: Str) {
  tab.click("Rooms")
  enter(tab, "Count of {room}", count)
}

// Goes to Capacity, and waits for its figures.
pub fn capacity_headline(tab: BrowserTab) -> Text {
  tab.click("Capacity")
  wait(1s)
  tab.texts(css(".side-panel .capacity h2")).join("")
}

// The rows of the table of capacity, in the side panel or on the sheet.
pub fn shares(tab: BrowserTab, part: Str) -> List<Text> {
  names = tab.texts(css("{part} .shares .share-name"))
  people = tab.texts(css("{part} .shares tbody tr > :nth-child(2)"))
  figures = tab.texts(css("{part} .shares tbody tr > :nth-child(3)"))
  List.filled_by(names.size, row => "{names[row]}: {figures[row]} of {people[row]}")
}

pub fn held_by(tab: BrowserTab, part: Str) -> List<Text> { tab.texts(css("{part} .held-by")) }

pub fn notices(tab: BrowserTab) -> List<Text> { tab.texts(css(".toast > span")) }

// Opens the page in a browser that has kept this text as its plan.
pub fn open_saved(text: Str) -> BrowserTab {
  tab = open_tab("/")
  tab.store(:local, "plan", text)
  tab.reload()
  tab
}

pub fn open_plan(source: Plan) -> BrowserTab { open_saved(json.encode(source)) }

// Opens the page on the annex, and enters its name and 600 mm for its exit A.
pub fn open_annex() -> BrowserTab {
  tab = open_plan(annex())
  enter(tab, "Name of this floor", "Annex")
  tab.click("Doors")
  enter(tab, "Width of Exit A", "600")
  tab
}

pub const annex_warning = "334 people per meter, over your limit of 250 people per meter"

pub fn width_of_exit_a(tab: BrowserTab) -> Text {
  tab.click("Doors")
  tab.value("Width of Exit A")
}
