import test_tabs { BrowserTab, css, open_tab, wait }
import ../page_helpers { tally }

with test_tabs

// How many pixels it is from the paper's edge to the middle of a column or a row.
fn pixels(tab: BrowserTab, squares: Int) -> F64 {
  (F64(squares) + 0.5) * tab.bounding_box(css(".canvas")).width / 72.0
}

fn put(tab: BrowserTab, finger: Int, column: Int, row: Int) {
  tab.finger_down(css(".canvas"), pixels(tab, column), pixels(tab, row), finger: finger)
}

fn slide(tab: BrowserTab, finger: Int, column: Int, row: Int) {
  tab.finger_move(css(".canvas"), pixels(tab, column), pixels(tab, row), finger: finger)
}

test "a broken pinch and a swipe with three fingers erase nothing, and then one finger does" {
  set_time_limit(2m)
  tab = open_tab("/")
  tab.click("Erase")
  put(tab, 1, 15, 12)
  put(tab, 2, 30, 20)
  tab.finger_up(finger: 2)
  put(tab, 2, 30, 20)
  slide(tab, 1, 12, 10)
  for finger in [1, 2] { tab.finger_up(finger: finger) }
  expect tally(tab).last() == "Total 458" and tab.is_disabled("Undo")

  for finger in 1..=3 { put(tab, finger, 10 + 5 * finger, 12) }
  for finger in 1..=3 { slide(tab, finger, 10 + 5 * finger, 18) }
  for finger in 1..=3 { tab.finger_up(finger: finger) }
  expect tally(tab).last() == "Total 458" and tab.is_disabled("Undo")

  wait(1s)
  put(tab, 1, 30, 20)
  slide(tab, 1, 12, 10)
  tab.finger_up()
  expect tally(tab).last() == "Total 378"
}
