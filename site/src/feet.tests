// Walks in feet, all over the page.
import test_tabs { BrowserTab, css, open_tab, wait }
import ./page_helpers {
  choose_walks_in, enter, measures, notices, open_plan, point_at_square, verdict, walk_limits,
}
import ./rules/helpers/fixed_floors { annex }

with test_tabs

fn open_in_feet() -> BrowserTab {
  tab = open_tab("/")
  choose_walks_in(tab, "feet")
  tab
}

fn long_walks(tab: BrowserTab) -> List<Text> {
  measures(tab).filter(text => not text.contains("people"))
}

fn walks_of_rooms(tab: BrowserTab) -> List<Text> {
  tab.click("Rooms")
  tab.texts(css(".side-panel tbody tr > :nth-child(4)"))
}

fn capacity(tab: BrowserTab) -> List<Text> {
  tab.click("Capacity")
  wait(1s)
  tab.texts(css(".side-panel .capacity > *"))
}

test "choosing Feet changes how walks read, and nothing else" {
  set_time_limit(2m)
  tab = open_tab("/")
  expect walk_limits(tab) == ["meters", "25.0", "45.0"]
  in_meters = measures(tab)
  expect in_meters[2] == "27.6 m, over your limit of 25.0 m"

  choose_walks_in(tab, "feet")
  expect walk_limits(tab) == ["feet", "82", "148"]
  var in_feet = copy in_meters
  in_feet[2] = "90 ft, over your limit of 82 ft"
  expect measures(tab) == in_feet
  expect verdict(tab) == "3 places need attention"
  expect in_meters[0] == "266 people per meter, over your limit of 200 people per meter"
  expect tab.has_text(css(".side-panel .findings"), "266 people through 1,000 mm.")
  expect capacity(tab)[0] == "This floor may hold 309 of its 458 people"

  choose_walks_in(tab, "meters")
  expect walk_limits(tab) == ["meters", "25.0", "45.0"] and measures(tab) == in_meters
}

test "Rooms and the sheet give the walks and their limits in feet" {
  set_time_limit(2m)
  tab = open_in_feet()

  // The foyer is third, and has nobody in it.
  expected: List<Text> = [
    "46 ft", "48 ft", "–", "33 ft", "48 ft", "56 ft", "90 ft", "58 ft", "44 ft",
  ]
  expect walks_of_rooms(tab) == expected
  tab.click("Printed sheet")
  expect tab.texts(css(".report [aria-label='All rooms'] tbody tr > :nth-child(5)")) == expected
  expect tab.texts(css(".report .measure")).has("90 ft, over your limit of 82 ft")
  expect tab.texts(css(".report .limits-and-areas dd"))[..6]
    == ["82 ft", "200 people per meter", "148 ft", "250 people per meter", "60 people", "0.50 m²"]
  expect tab.has_text(css(".report .method"), "on squares of 0.5 m.")
}

test "limits that were typed in feet keep their lengths, through a switch and a reload" {
  set_time_limit(2m)
  tab = open_in_feet()
  enter(tab, "Longest walk", "75")
  enter(tab, "Longest walk with an exit blocked", "120")
  expect long_walks(tab) == ["90 ft, over your limit of 75 ft", "134 ft, over your limit of 120 ft"]
  expect tab.texts(css(".side-panel .findings li:nth-child(2) :is(h3, strong)"))
    == ["2 Dance studio 95 people", "Long walk", "Long walk with exit C blocked"]

  choose_walks_in(tab, "meters")
  expect walk_limits(tab) == ["meters", "22.9", "36.6"]
  expect long_walks(tab)
    == ["27.6 m, over your limit of 22.9 m", "40.8 m, over your limit of 36.6 m"]
  tab.reload()
  choose_walks_in(tab, "feet")
  expect walk_limits(tab) == ["feet", "75", "120"]
}

test "Undo takes back a limit in feet, and then the choice" {
  set_time_limit(2m)
  tab = open_in_feet()
  enter(tab, "Longest walk", "100")
  expect long_walks(tab) == [] and verdict(tab) == "2 places need attention"
  expect capacity(tab) == ["This floor may hold 309 of its 458 people"]
  tab.click("Undo")
  expect walk_limits(tab) == ["feet", "82", "148"]
  expect long_walks(tab).size == 1 and verdict(tab) == "3 places need attention"
  tab.click("Undo")
  expect walk_limits(tab) == ["meters", "25.0", "45.0"] and tab.is_disabled("Undo")
}

test "the line under the drawing gives walks in feet" {
  set_time_limit(2m)
  tab = open_plan(annex())
  choose_walks_in(tab, "feet")
  expect walks_of_rooms(tab) == ["23 ft"]
  point_at_square(tab, (9, 13))
  expect tab.texts(css(".readout")) == ["Standing crowd: 10 ft to exit A"]
  tab.click(css("[role=tab] span", text: "A blocked"))
  expect walks_of_rooms(tab) == ["39 ft"]
}

test "Walk them out counts in feet" {
  tab = open_plan(annex())
  choose_walks_in(tab, "feet")
  tab.set_frame_rate(10)
  tab.click("Walk them out")
  expect tab.texts(css(".readout")) == ["After 0 ft, 200 people are still walking."]

  // A second takes them 4,545 mm, which is just under 15 ft.
  wait(1s)
  expect tab.texts(css(".readout")) == ["After 15 ft, 87 people are still walking."]
}

test "with Feet, an entry that's refused says what's allowed, and changes nothing" {
  set_time_limit(2m)
  tab = open_in_feet()
  for field in ["Longest walk", "Longest walk with an exit blocked"] {
    for entry in ["0", "82.5", "32806", "far"] {
      enter(tab, field, entry)
      expect notices(tab) == ["{field}: Enter a whole number from 1 to 32,805 ft."]
      tab.click("Dismiss")
    }
  }

  enter(tab, "Door load", "-1")
  enter(tab, "Area for each person: Office", "lots")
  tab.click("Doors")
  enter(tab, "Width of Exit A", "50")
  expect notices(tab).sorted() == [
    "Area for each person: Office: Enter an area from 0.1 to 1,000 m², with at most two decimals.",
    "Door load: Enter a whole number from 0 to 999,999.",
    "Width of Exit A: Enter a whole number from 100 to 99,999 mm, or leave it blank.",
  ]
  expect walk_limits(tab) == ["feet", "82", "148"]
  tab.click("Undo")
  expect tab.is_disabled("Undo")
}

test "a walk that's over by less than half a foot still reads as over" {
  set_time_limit(2m)
  tab = open_in_feet()
  enter(tab, "Longest walk", "90")
  expect long_walks(tab) == ["90.5 ft, over your limit of 90 ft"]
  expect walks_of_rooms(tab)[6] == "90.5 ft"
  point_at_square(tab, (5, 42))
  expect tab.texts(css(".readout")) == ["Dance studio: 90.5 ft to exit C"]
  choose_walks_in(tab, "meters")
  expect long_walks(tab) == ["27.6 m, over your limit of 27.4 m"]
}

test "typing the figure that a limit shows makes that its length, and passing through doesn't" {
  set_time_limit(2m)
  tab = open_in_feet()

  // Asking for a size moves the test to Chromium, which decides when a field has changed.
  _ = tab.bounding_box(css(".canvas"))
  field = "Longest walk with an exit blocked"
  key = each("enter", "tab")
  tab.focus(field)
  tab.press(key)
  choose_walks_in(tab, "meters")
  expect tab.value(field) == "45.0"

  choose_walks_in(tab, "feet")
  tab.type(field, "148")
  tab.press(key)
  choose_walks_in(tab, "meters")
  expect tab.value(field) == "45.1"
}
