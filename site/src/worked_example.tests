// The example in README.md, step by step and in its words.
import test_tabs { BrowserTab, css, open_tab }
import ./page_helpers { capacity_headline, measures, point_at_square, tally, verdict }

with test_tabs

// Returns what the line under the drawing read just before the drag ended.
fn drag(tab: BrowserTab, from: (Int, Int), to: (Int, Int)) -> Text {
  point_at_square(tab, from)
  tab.pointer_down()
  point_at_square(tab, to)
  size = tab.texts(css(".readout")).join("")
  tab.pointer_up()
  size
}

test "the example in README.md runs as shown, wherever on the paper it's drawn" {
  set_time_limit(2m)
  (left, top, exit_row) = each((10, 10, 15), (37, 23, 27), (2, 3, 9))
  tab = open_tab("/")
  for button in ["New", "Blank floor"] { tab.click(button) }
  expect drag(tab, (left, top), (left + 21, top + 11)) == "Room: 10 m × 5 m. Escape cancels."
  expect verdict(tab) == "This floor has no exit" and tally(tab).last() == "Total 100"

  tab.click(css(".tools button", text: "Exit"))
  expect drag(tab, (left, exit_row), (left, exit_row + 1)) == "Exit: 1,000 mm wide. Escape cancels."
  expect verdict(tab) == "1 place needs attention"
  expect tab.texts(css(".side-panel .findings :is(h3, strong)"))
    == ["1 Exit A Standing crowd", "Only way out"]
  expect measures(tab) == ["100 people, over your limit of 60 people"]
  expect capacity_headline(tab) == "This floor may hold 60 of its 100 people"

  _ = drag(tab, (left + 21, exit_row), (left + 21, exit_row + 1))
  expect capacity_headline(tab) == "This floor may hold 100 of its 100 people"
  expect measures(tab) == [] and verdict(tab) == "Nothing is over your limits"
}
