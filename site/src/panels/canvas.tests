import test_tabs { BoundingBox, BrowserTab, css, open_tab }
import ../page_helpers { open_plan, paint, point_at_square, tally, verdict }
import ../rules/samples

with test_tabs

fn readout(tab: BrowserTab) -> Text { tab.texts(css(".readout")).join("") }

test "an exit at the corridor's dead end mends two findings, and Undo brings them back" {
  tab = open_tab("/")
  paint(tab, "Exit", (4, 29), (4, 31))
  expect verdict(tab) == "1 place needs attention"
  tab.click("Undo")
  expect verdict(tab) == "3 places need attention" and tab.is_disabled("Undo")
  tab.click("Redo")
  expect verdict(tab) == "1 place needs attention"
}

test "walling up the office's door traps its five people" {
  tab = open_tab("/")
  paint(tab, "Wall", (49, 36), (49, 37))
  expect verdict(tab) == "5 people have no way out"
  expect tab.texts(css(".trapped-list li")) == ["5 people in Office"]
  expect tally(tab)[2..] == ["Exit C 133", "Trapped 5", "Total 458"]
  expect tab.attribute(css(".stage .people.trapped"), "d")?.bytes.count(byte => byte == 'M') == 5
}

test "pointing at the floor shows the walk from there" {
  tab = open_tab("/")
  point_at_square(tab, (17, 7))
  expect readout(tab) == "Main hall: 1.5 m to exit A"
  expect tab.attribute(css(".trail"), "d") == "M175 75L175 65L175 55L175 45"

  // With the café's exit blocked, it's 4 diagonal steps and 44 straight ones from beside it.
  tab.click(css("[role=tab] span", text: "B blocked"))
  point_at_square(tab, (66, 11))
  expect readout(tab) == "Café: 24.9 m to exit C"
  expect tab.attribute(css(".trail"), "d") is some(trail) and trail.ends_with("L465 435")
}

test "a stroke shows its size, and Escape or another tool drops it" {
  key = each("escape", "w")
  tab = open_tab("/")
  tab.click("Room")
  point_at_square(tab, (10, 10))
  tab.pointer_down()
  point_at_square(tab, (21, 16))
  expect readout(tab) == "Room: 5 m × 2.5 m. Escape cancels."
  tab.press(key)
  tab.pointer_up()
  expect tab.is_disabled("Undo")
}

test "a door's stroke shows its width, along the longer side of the drag" {
  tab = open_tab("/")
  tab.click(css(".tools button", text: "Door"))
  point_at_square(tab, (10, 10))
  tab.pointer_down()
  point_at_square(tab, (13, 11))
  expect readout(tab) == "Door: 2,000 mm wide. Escape cancels."
}

test "pointing at a room with no way out says so" {
  tab = open_plan(samples.cellar_club())
  point_at_square(tab, (56, 9))
  expect readout(tab) == "Keg store: no way out"
}

test "a touch that's canceled, or joined by a second finger, paints nothing" {
  tab = open_tab("/")
  tab.click("Erase")
  tab.finger_down(css(".canvas"), 100.0, 100.0)
  tab.finger_move(css(".canvas"), 200.0, 200.0)
  tab.cancel_touch()
  tab.finger_down(css(".canvas"), 100.0, 100.0)
  tab.finger_down(css(".canvas"), 200.0, 200.0, finger: 2)
  tab.finger_up(finger: 2)
  tab.finger_up()
  expect tab.is_disabled("Undo")
  tab.tap(css(".canvas"))
  expect tab.is_enabled("Undo")
}

test "picking a use and clicking a room changes how many it holds" {
  tab = open_tab("/")
  tab.click("Standing crowd")
  point_at_square(tab, (55, 38))
  tab.pointer_down()
  tab.pointer_up()

  // The office's 42.5 m² held 5 people, and now hold 85.
  expect tally(tab).last() == "Total 538"
}

test "filling open paper explains itself, and leaves nothing to undo" {
  tab = open_tab("/")
  paint(tab, "Fill", (1, 1), (1, 1))
  expect tab.is_visible("Fill works inside a room, or in a space that walls close in.")
  expect tab.is_disabled("Undo")
}

test "the keys paint too" {
  tab = open_tab("/")
  tab.press("e")
  tab.focus(css(".canvas"))
  for key in ["right", "space", "right", "space"] { tab.press(key) }
  expect tab.texts(css(".stage .exit text")) == ["A", "B", "C", "D"]
  expect tab.attribute(css(".stage .exit-color-2.exit > path"), "d") == "M360 240h20v10h-20z"
}

test "painting lands on the right square when zoomed in" {
  tab = open_tab("/")
  tab.click("Zoom in")
  test_tabs.wait(1s)
  paint(tab, "Exit", (36, 24), (37, 24))
  expect tab.attribute(css(".stage .exit-color-2.exit > path"), "d") == "M360 240h20v10h-20z"
}

test "the blocked exit stays blocked when a new one takes its letter" {
  tab = open_tab("/")
  tab.click(css("[role=tab] span", text: "A blocked"))
  paint(tab, "Exit", (8, 4), (9, 4))
  expect tab.texts(css(".stage .exit.blocked text")) == ["B"]
  paint(tab, "Wall", (17, 4), (18, 4))
  expect tab.count(css(".stage .exit.blocked")) == 0
}

fn is_cursor_in_view(tab: BrowserTab) -> Bool {
  (frame, cursor) = (tab.bounding_box(css(".easel")), tab.bounding_box(css(".stage .cursor")))
  slack = 0.5  // Layout is rounded to part of a pixel.
  frame.x - slack <= cursor.x
    and cursor.x + cursor.width <= frame.x + frame.width + slack
    and frame.y - slack <= cursor.y
    and cursor.y + cursor.height <= frame.y + frame.height + slack
}

test "the view follows the arrow keys when zoomed in, and only when it has to" {
  tab = open_tab("/")
  tab.click("Zoom in")
  test_tabs.wait(1s)
  point_at_square(tab, (36, 24))
  tab.pointer_down()
  tab.pointer_up()
  width = tab.bounding_box(css(".canvas")).width
  for _ in 0..30 {
    tab.press("right")
    expect is_cursor_in_view(tab)
  }

  paper = tab.bounding_box(css(".canvas"))
  expect (paper.width - width).abs() < 0.01
  expect tab.attribute(css(".stage .cursor"), "d") is some(path) and path.starts_with("M660 240")
  tab.press("left")
  expect tab.bounding_box(css(".canvas")) == paper
}

test "at any zoom and in any window, the view moves just when the cursor would be hidden" {
  set_time_limit(5m)
  (window, zooms) = each(((1280, 800), 2), ((1600, 600), 1), ((390, 800), 1), ((1000, 900), 0))
  tab = open_tab("/")
  tab.resize(window.0, window.1)
  tab.press("w")
  for _ in 0..zooms { tab.click("Zoom in") }
  test_tabs.wait(1s)
  tab.focus(css(".canvas"))
  tab.press("up")
  frame = tab.bounding_box(css(".easel"))
  for (key, presses) in [("down", 14), ("right", 37), ("up", 32), ("left", 45), ("down", 3)] {
    for _ in 0..presses {
      before = tab.bounding_box(css(".canvas"))
      tab.press(key)
      (after, cursor) = (tab.bounding_box(css(".canvas")), tab.bounding_box(css(".stage .cursor")))
      expect is_cursor_in_view(tab) and (after.width - before.width).abs() < 0.01

      // Where the cursor would be if the view hadn't moved.
      unmoved = BoundingBox {
        ..cursor,
        x: cursor.x + before.x - after.x,
        y: cursor.y + before.y - after.y,
      }

      is_inside = frame.x + 1.0 < unmoved.x
        and unmoved.x + unmoved.width < frame.x + frame.width - 1.0
        and frame.y + 1.0 < unmoved.y
        and unmoved.y + unmoved.height < frame.y + frame.height - 1.0
      expect not is_under_buttons(tab, cursor)
      if is_inside and not is_under_buttons(tab, unmoved) { expect after == before }
    }
  }
}

test "the whole paper stays put while it isn't zoomed in, even in the buttons' corner" {
  tab = open_tab("/")
  paper = tab.bounding_box(css(".canvas"))
  tab.focus(css(".canvas"))
  point_at_square(tab, (68, 42))
  for _ in 0..5 { tab.press("down") }
  expect tab.attribute(css(".stage .cursor"), "d") is some(path) and path.starts_with("M680 470")
  expect tab.bounding_box(css(".canvas")) == paper
}

fn is_under_buttons(tab: BrowserTab, box: BoundingBox) -> Bool {
  first = tab.bounding_box("Zoom in")
  box.x + box.width > first.x + 0.5 and box.y + box.height > first.y + 0.5
}
