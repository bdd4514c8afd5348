import test_tabs { BrowserTab, css, open_tab, wait }
import ../page_helpers { enter, measures, notices, open_plan }
import ../rules/building
import ../rules/helpers/drafting { counted }
import ../rules/samples

with test_tabs

fn cells(tab: BrowserTab, position: Int) -> List<Text> {
  tab.texts(css(".side-panel tbody tr > :nth-child({position})"))
}

// A room's area's figure is in its blank field, and a corridor has no field.
fn people_shown(tab: BrowserTab) -> List<Text> {
  texts = cells(tab, 3)
  List.filled_by(texts.size, row => {
    field = css(".side-panel tbody tr:nth-child({row + 1}) .count-field")
    if tab.count(field) == 0 { texts[row] } else { tab.attribute(field, "placeholder") else "" }
  })
}

test "the rooms' areas and people are those worked out by hand" {
  tab = open_tab("/")
  tab.click("Rooms")
  expect cells(tab, 2) == ["40.3", "166.8", "94.3", "68.0", "25.0", "15.0", "47.5", "40.0", "42.5"]
  expect people_shown(tab) == ["27", "257", "0", "49", "4", "1", "95", "20", "5"]

  // The stage's far corner is 12 diagonal steps and 11 straight ones from exit A.
  expect cells(tab, 4)[0] == "14.0 m"
  expect tab.texts(css(".side-panel .over")) == ["27.6 m"]
}

test "the doors' loads follow the blocked exit" {
  tab = open_tab("/")
  tab.click("Doors")
  expect cells(tab, 1)[5] == "Door 3 Café / Kitchen"
  expect cells(tab, 3) == ["266", "54", "138", "0", "0", "5", "18", "1", "0", "95", "20", "5"]
  expect cells(tab, 4)[..3] == ["266", "54", "69"]

  // With the café's exit blocked, its 49 people and the 5 behind it all leave by door 2.
  tab.click(css("[role=tab] span", text: "B blocked"))
  expect cells(tab, 3)[1] == "Blocked" and cells(tab, 3)[4] == "54" and cells(tab, 4)[4] == "36"
}

test "a measured width is used until it's cleared" {
  tab = open_tab("/")
  tab.click("Doors")
  enter(tab, "Width of Door 7", "400")
  enter(tab, "Width of Door 8", "0")
  expect measures(tab).has("238 people per meter, over your limit of 200 people per meter")
  tab.click("Doors")
  expect tab.value("Width of Door 8") == ""
  enter(tab, "Width of Door 7", "")
  expect cells(tab, 4)[9] == "95"
}

test "a width may have a plus, a point or another script's digits, and stays as it was spelled" {
  tab = open_tab("/")
  tab.click("Doors")
  for (entry, per_meter) in [("+850", "313"), ("800.", "333"), ("٩٠٠", "296")] {
    enter(tab, "Width of Exit A", entry)
    expect notices(tab) == [] and cells(tab, 4)[0] == per_meter
    expect tab.value("Width of Exit A") == entry
  }
}

test "a sorted table keeps its order when a width is entered, and that goes to its own door" {
  tab = open_tab("/")
  tab.click(css("[role=tab] span", text: "B blocked"))
  tab.click("Doors")
  tab.click(css(".side-panel th button", text: "People"))
  enter(tab, "Width of Door 2", "200")
  (names, people, per_meter) = (cells(tab, 1), cells(tab, 3), cells(tab, 4))
  rows = List.filled_by(names.size, row => "{names[row][..6]}: {people[row]}, {per_meter[row]}")
  expect rows.has("Door 2: 54, 270") and rows.has("Exit B: Blocked, 0")
  expect rows.last() == "Exit A: 266, 266"
  counts = people.filter_map(text => text.to_int())
  expect counts == counts.sorted()
}

test "only the tables of rooms and doors in the side panel can be sorted" {
  set_time_limit(2m)
  tab = open_tab("/")
  wait(1s)
  for (section, sortable) in [("Rooms", 4), ("Doors", 4), ("Capacity", 0)] {
    tab.click(section)
    expect tab.count(css(".side-panel thead button")) == sortable
  }

  tab.click("Printed sheet")
  expect tab.count(css(".report table")) == 3 and tab.count(css(".report table button")) == 0
}

test "a room's new name shows on the drawing and in its finding" {
  tab = open_tab("/")
  tab.click("Rooms")
  enter(tab, "Name of Dance studio", "Gym")
  tab.click("Findings")
  expect tab.texts(css(".stage .room-name")).has("Gym")
  expect tab.texts(css(".side-panel .findings h3"))[1] == "2 Gym 95 people"
}

test "with an exit blocked, the tables go by the limits for that" {
  tab = open_tab("/")
  tab.click("Doors")
  enter(tab, "Width of Door 2", "250")
  tab.click(css("[role=tab] span", text: "B blocked"))
  expect cells(tab, 4)[4] == "216" and tab.texts(css(".side-panel .over")) == ["266"]
  tab.click("Rooms")
  expect cells(tab, 4)[6] == "27.6 m" and tab.texts(css(".side-panel .over")) == []
}

// At 1,280 px the panel is 380 px wide. The narrower window leaves it less than a scroll bar would.
test "every table fits the side panel, even with long names and large figures" {
  set_time_limit(2m)
  var source = counted(samples.cellar_club(), [("Dance floor", 10_000)])
  source.scale = :one_meter
  site = building.survey(source)
  source.name_room(site.rooms[1].squares, "W".repeat(40))
  source.set_width(site.doors[0].squares, 100)
  tab = open_plan(each(samples.community_hall(), source))
  tab.click(css("[role=tab] span", text: "A blocked"))
  wait(1s)
  for width in [1280, 360] {
    tab.resize(width, 800)
    for section in ["Rooms", "Doors", "Capacity"] {
      tab.click(section)
      (panel, drawn) =
        (tab.bounding_box(css(".side-body")), tab.bounding_box(css(".side-body table")))
      expect drawn.x + drawn.width <= panel.x + panel.width
      expect not tab.overflows_horizontally(css(".side-panel .schedule"))
      expect not tab.overflows_horizontally(css(".side-body"))
    }

    expect not tab.overflows_horizontally(css(".side-panel > [role=tablist]"))
  }
}
