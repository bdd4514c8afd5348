import random
import test_tabs { BoundingBox, BrowserTab, css, open_tab, wait }
import ../page_helpers { tally }

with test_tabs

// How many pixels it is from the paper's edge to the middle of a column or a row.
fn pixels(tab: BrowserTab, squares: Int) -> F64 {
  (F64(squares) + 0.5) * tab.bounding_box(css(".canvas")).width / 72.0
}

fn put(tab: BrowserTab, finger: Int, column: Int, row: Int) {
  tab.finger_down(css(".canvas"), pixels(tab, column), pixels(tab, row), finger: finger)
}

fn slide(tab: BrowserTab, finger: Int, column: Int, row: Int) {
  tab.finger_move(css(".canvas"), pixels(tab, column), pixels(tab, row), finger: finger)
}

test "a broken pinch and a swipe with three fingers erase nothing, and then one finger does" {
  set_time_limit(2m)
  tab = open_tab("/")
  tab.click("Erase")
  put(tab, 1, 15, 12)
  put(tab, 2, 30, 20)
  tab.finger_up(finger: 2)
  put(tab, 2, 30, 20)
  slide(tab, 1, 12, 10)
  for finger in [1, 2] { tab.finger_up(finger: finger) }
  expect tally(tab).last() == "Total 458" and tab.is_disabled("Undo")

  for finger in 1..=3 { put(tab, finger, 10 + 5 * finger, 12) }
  for finger in 1..=3 { slide(tab, finger, 10 + 5 * finger, 18) }
  for finger in 1..=3 { tab.finger_up(finger: finger) }
  expect tally(tab).last() == "Total 458" and tab.is_disabled("Undo")

  wait(1s)
  put(tab, 1, 30, 20)
  slide(tab, 1, 12, 10)
  tab.finger_up()
  expect tally(tab).last() == "Total 378"
}

// A finger may land on the paper, on the zoom's buttons or on another part of the page.
fn land(tab: BrowserTab, finger: Int, edit dice: random.Rng) {
  match dice.below(6) {
    0 => tab.finger_down(css(".readout"), 5.0, 5.0, finger: finger)
    1 => tab.finger_down(css(".zoomable-buttons"), 10.0, 10.0, finger: finger)
    else =>
      tab.finger_down(css(".easel"), somewhere(edit dice), somewhere(edit dice), finger: finger)
  }
}

fn somewhere(edit dice: random.Rng) -> F64 { F64(dice.between(150, 400)) }

test "a touch with more than one finger never changes the floor, whatever the fingers do" {
  set_time_limit(5m)
  tab = open_tab("/")
  var dice = random.new(1)
  for tool in ["Room", "Wall", "Door", "Exit", "Floor", "Fill", "Erase"] {
    tab.click(css(".tools button", text: tool))
    for _ in 0..4 {
      var down: List<Int> = [1, 2]
      for finger in down { land(tab, finger, edit dice) }
      for _ in 0..dice.below(6) {
        finger = dice.between(1, 4)
        if not down.has(finger) {
          land(tab, finger, edit dice)
          down.push(finger)
        } else if down.size > 1 and dice.chance(0.6) {
          tab.finger_up(finger: finger)
          down.retain(other => other != finger)
        } else {
          tab.finger_move(css(".easel"), somewhere(edit dice), somewhere(edit dice), finger: finger)
        }
      }

      dice.shuffle(edit down)
      for finger in down { tab.finger_up(finger: finger) }
      expect tab.is_disabled("Undo")
    }
  }
}

test "a finger that lands off the paper counts too, before the other or after it" {
  set_time_limit(2m)
  tab = open_tab("/")
  tab.click("Erase")
  for is_first in [true, false] {
    if is_first { tab.finger_down(css(".readout"), 5.0, 5.0, finger: 2) }
    put(tab, 1, 15, 12)
    if not is_first { tab.finger_down(css(".readout"), 5.0, 5.0, finger: 2) }
    tab.finger_up(finger: 2)
    tab.finger_up()
    expect tab.is_disabled("Undo")
  }
}

test "a pinch zooms alike with any tool in hand, and one finger moves nothing while it paints" {
  set_time_limit(2m)
  tab = open_tab("/")
  whole = tab.bounding_box(css(".canvas"))
  var views = List<BoundingBox>()
  for tool in ["Inspect", "Erase"] {
    tab.click(tool)
    tab.finger_down(css(".easel"), 200.0, 200.0)
    tab.finger_down(css(".easel"), 300.0, 200.0, finger: 2)
    for x in [350.0, 400.0] { tab.finger_move(css(".easel"), x, 200.0, finger: 2) }
    for finger in [2, 1] { tab.finger_up(finger: finger) }
    wait(1s)
    views.push(tab.bounding_box(css(".canvas")))
    if tool == "Inspect" { tab.click("Show all") }
    wait(1s)
  }

  expect (views[0].width - 2.0 * whole.width).abs() < 1.0 and tab.is_disabled("Undo")
  expect (views[1].width - views[0].width).abs() < 1.0
  expect (views[1].x - views[0].x).abs() < 1.0 and (views[1].y - views[0].y).abs() < 1.0

  put(tab, 1, 30, 20)
  slide(tab, 1, 12, 10)
  tab.finger_up()
  wait(1s)
  expect tally(tab).last() == "Total 378" and tab.bounding_box(css(".canvas")) == views[1]
}

test "one finger moves the zoomed paper with Inspect, and two do with a painting tool" {
  set_time_limit(2m)
  (tool, fingers) = each(("Inspect", 1), ("Erase", 2))
  tab = open_tab("/")
  tab.click("Zoom in")
  wait(1s)
  tab.click(tool)
  before = tab.bounding_box(css(".canvas"))
  for finger in 1..=fingers {
    tab.finger_down(css(".easel"), 200.0 + 100.0 * F64(finger), 200.0, finger: finger)
  }

  for moved in [20.0, 40.0, 60.0] {
    for finger in 1..=fingers {
      tab.finger_move(css(".easel"), 200.0 + 100.0 * F64(finger) - moved, 200.0, finger: finger)
    }
  }

  // A finger that's lifted while it's moving would flick the paper on.
  wait(1s)
  for finger in 1..=fingers { tab.finger_up(finger: finger) }
  wait(1s)
  after = tab.bounding_box(css(".canvas"))
  expect (after.x - (before.x - 60.0)).abs() < 1.0 and (after.y - before.y).abs() < 1.0
  expect (after.width - before.width).abs() < 1.0 and tab.is_disabled("Undo")
}

test "a finger drops a stroke that the keys began, and paints nothing itself" {
  set_time_limit(2m)
  tab = open_tab("/")
  tab.click("Erase")
  tab.focus(css(".canvas"))
  for key in ["right", "space"] { tab.press(key) }
  expect tab.has_text(css(".readout"), "Escape cancels.")
  put(tab, 1, 15, 12)
  tab.finger_up()
  expect not tab.has_text(css(".readout"), "Escape cancels.") and tab.is_disabled("Undo")
}
