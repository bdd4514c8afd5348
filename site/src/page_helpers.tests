import test_tabs { BrowserTab, css }

pub fn point_at_square(tab: BrowserTab, square: (Int, Int)) {
  side = tab.bounding_box(css(".canvas")).width / 72.0
  tab.point_at(css(".canvas"), (F64(square.0) + 0.5) * side, (F64(square.1) + 0.5) * side)
}

// Picks a tool, and drags from one column and row to another.
pub fn paint(tab: BrowserTab, tool: Str, from: (Int, Int), to: (Int, Int)) {
  tab.click(css(".tools button", text: tool))
  point_at_square(tab, from)
  tab.pointer_down()
  point_at_square(tab, to)
  tab.pointer_up()
}

pub fn tally(tab: BrowserTab) -> List<Text> { tab.texts(css(".stage .tally li")) }

pub fn verdict(tab: BrowserTab) -> Text { tab.texts(css(".side-panel .verdict h2")).join("") }

pub fn enter(tab: BrowserTab, field: Str, text: Str) {
  tab.type(field, text)
  tab.press("enter")
}

pub fn measures(tab: BrowserTab) -> List<Text> {
  tab.click("Findings")
  tab.texts(css(".side-panel .measure"))
}
