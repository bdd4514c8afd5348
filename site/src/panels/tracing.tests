import codec
import test_tabs { BrowserTab, becomes_true, css, open_tab }
import ../page_helpers { enter, notices, paint, verdict }

with test_tabs

const one_pixel =
  "iVBORw0KGgoAAAANSUhEUgAAAAEAAAABCAYAAAAfFcSJAAAADUlEQVR42mNk+M9QDwADhgGAWjR9awAAAABJRU5ErkJggg=="

fn choose(tab: BrowserTab, contents: [u8]) {
  tab.click("Trace")
  tab.add_file("scan.png", "image/png", contents)
  tab.type(css(".tracing-controls input[type=file]"), "scan.png")
}

test "a picture is drawn to scale, and can be painted through" {
  tab = open_tab("/")
  choose(tab, codec.from_base64(one_pixel) else panic("unreadable"))
  tab.type("Width that it spans, in meters", "18")
  tab.press("escape")

  // The paper is 36 m wide.
  share = tab.bounding_box(css(".tracing")).width / tab.bounding_box(css(".canvas")).width
  expect (share - 0.5).abs() < 0.01
  paint(tab, "Exit", (4, 29), (4, 31))
  expect verdict(tab) == "1 place needs attention"

  tab.click("Trace")
  tab.click("Remove the picture")
  expect tab.count(css(".tracing")) == 0
}

test "a picture's width that's refused says what's allowed" {
  tab = open_tab("/")
  choose(tab, codec.from_base64(one_pixel) else panic("unreadable"))
  enter(tab, width_label, each("0.9", "501", "wide"))
  expect notices(tab) == [
    "Width that it spans, in meters: Enter a width from 1 to 500 m, with at most one decimal, or leave it blank.",
  ]
  expect tab.value(width_label) == ""
}

fn share_of_paper(tab: BrowserTab) -> Text {
  (tab.bounding_box(css(".tracing")).width / tab.bounding_box(css(".canvas")).width).to_fixed(2)
}

test "the picture follows each key, and a refused width leaves it spanning the paper" {
  set_time_limit(2m)
  tab = open_tab("/")
  choose(tab, codec.from_base64(one_pixel) else panic("unreadable"))
  tab.type(width_label, "+18,0")
  expect share_of_paper(tab) == "0.50"
  tab.press("escape")
  tab.click("Trace")
  expect tab.value(width_label) == "+18,0" and share_of_paper(tab) == "0.50"

  tab.type(width_label, "0.9")
  expect notices(tab) == [] and share_of_paper(tab) == "1.00"
  tab.press(each("enter", "tab"))
  expect notices(tab).size == 1 and share_of_paper(tab) == "1.00"
}

test "Escape leaves a picture's width unfinished, so it isn't refused" {
  set_time_limit(2m)
  tab = open_tab("/")
  choose(tab, codec.from_base64(one_pixel) else panic("unreadable"))
  expect share_of_paper(tab) == "1.00"
  tab.type(width_label, "0.9")
  tab.press("escape")
  tab.click("Trace")
  expect notices(tab) == [] and tab.value(width_label) == "0.9"
}

test "a file that isn't a picture is refused" {
  tab = open_tab("/")

  // Asking for a size moves the test to Chromium, which really decodes pictures.
  _ = tab.bounding_box(css(".canvas"))
  choose(tab, "not a picture")
  expect becomes_true(5s, () => tab.has_text(css(".toasts"), "couldn't be shown"))
  expect tab.count(css(".tracing")) == 0
}
