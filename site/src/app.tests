import test_tabs { css, open_tab }
import ./page_helpers { open_plan, paint, tally }
import ./rules/floor { Floor }
import ./rules/helpers/drafting { stroke }
import ./rules/painting
import ./rules/plan { Plan }

test "the page opens on a sample hall, with its rooms filled" with test_tabs {
  tab = open_tab("/")
  expect tab.texts(css(".exit text")) == ["A", "B", "C"]

  // The main hall is 29 by 23 squares of 0.25 m², at 0.65 m² a person.
  expect tab.texts(css(".room-label text"))[2..4] == ["Main hall", "257 people"]
}

test "blocking an exit moves its people, and the total stays the same" with test_tabs {
  tab = open_tab("/")
  expect tab.texts(css(".tally li"))
    == ["Exit A 266", "Exit B 54", "Exit C 138", "Trapped 0", "Total 458"]
  expect tab.texts(css(".mark:not(.faint) text")) == ["1", "2", "3"]

  tab.click(css("[role=tab] span", text: "C blocked"))
  expect tab.texts(css(".tally li"))[2..] == ["Trapped 0", "Total 458"]
  expect tab.texts(css(".exit.blocked text")) == ["C"]
}

// The whole paper at a meter a square: 24 crowded rooms off two corridors, with ten exits.
fn largest_plan() -> Plan {
  var large = Plan { floor: Floor(), scale: :one_meter }
  for room in 0..24 {
    (left, top) = (2 + room % 6 * 11, [0, 12, 23, 35][room / 6])
    painting.apply(edit large, stroke(:room, (left, top), (left + 11, top + 10)))
    door_row = if room / 6 % 2 == 0 { top + 10 } else { top }
    painting.apply(edit large, stroke(:door, (left + 3, door_row), (left + 4, door_row)))
    if room < 6 {
      painting.apply(edit large, stroke(:exit, (left + 5, 0), (left + 6, 0)))
    }
  }

  for row in [11, 34] {
    painting.apply(edit large, stroke(:exit, (1, row), (69, row)))
    painting.apply(edit large, stroke(:area, (2, row), (68, row), use: :corridor))
  }

  large
}

test "a floor that fills the paper is checked in full" with test_tabs {
  set_time_limit(2m)
  tab = open_plan(largest_plan())

  // Each room is 10 m by 9 m inside, and holds 180 people.
  expect tally(tab)[10..] == ["Trapped 0", "Total 4,320"]
  paint(tab, "Wall", (5, 12), (6, 12))
  expect tally(tab)[10..] == ["Trapped 180", "Total 4,320"]
  tab.click("Undo")
  expect tally(tab)[10] == "Trapped 0"
}

test "help opens from its key, and closes again" with test_tabs {
  tab = open_tab("/")
  tab.press("?")
  expect tab.is_visible("How it works")
  expect tab.texts(css(".help li b"))[2..5]
    == ["Enter any head counts", "Read the findings.", "See how many it may hold"]
  expect tab.has_text(css(".help"), "choose Feet for “Walks in”")
  tab.click("Close")
  expect not tab.is_visible("How it works")
}

test "every screen fits a phone" with test_tabs {
  tab = open_tab("/")
  tab.resize(390, 800)
  for screen in ["Rooms", "Doors", "Capacity", "Limits", "Findings", "Printed sheet"] {
    tab.click(screen)
    expect not tab.overflows_horizontally(css("html"))
  }
}

test "random use doesn't break the page" with test_tabs {
  set_time_limit(2m)
  open_tab("/").run_random_steps(80)
}
