import test_tabs { BrowserTab, css, open_tab, wait }
import ../page_helpers {
  capacity_headline, enter, enter_count, held_by, measures, notices, open_annex, open_plan, shares,
  tally, verdict, width_of_exit_a,
}
import ../rules/helpers/drafting { counted }
import ../rules/helpers/fixed_floors { annex, rooms_in_a_row }
import ../rules/samples

with test_tabs

const by_exit_a = "Held back by Exit A with exit C blocked. One more makes 251 people per meter, over your limit of 250 people per meter."

test "the community hall's figures are given room by room, with what holds each back" {
  set_time_limit(2m)
  tab = open_tab("/")
  expect capacity_headline(tab) == "This floor may hold 309 of its 458 people"
  expect tab.texts(css(".side-panel .capacity p"))
    == ["1 long walk would remain, from Dance studio."]
  expect shares(tab, ".side-panel") == [
    "Stage: 18 of 27",
    "Main hall: 172 of 257",
    "Foyer: 0 of 0",
    "Café: 49 of 49",
    "Kitchen: 4 of 4",
    "Storage: 1 of 1",
    "Dance studio: 49 of 95",
    "Classroom: 11 of 20",
    "Office: 5 of 5",
  ]

  by_passage = "Held back by Passage in Foyer (1.5 m wide) as the only way out. One more makes 61 people, over your limit of 60 people."
  expect held_by(tab, ".side-panel") == [by_exit_a, by_exit_a, by_passage, by_passage]
}

test "counts are let in first, and are marked" {
  set_time_limit(2m)
  tab = open_tab("/")
  enter_count(tab, "Main hall", "180")
  expect capacity_headline(tab) == "This floor may hold 309 of its 381 people"
  expect shares(tab, ".side-panel")[..2] == ["Stage: 14 of 27", "Main hall: 180 of 180 entered"]

  enter_count(tab, "Main hall", "")
  for (room, count) in [("Stage", "10"), ("Dance studio", "30"), ("Classroom", "20")] {
    enter_count(tab, room, count)
  }

  expect capacity_headline(tab) == "This floor may hold 309 of its 376 people"
  expect shares(tab, ".side-panel")[1] == "Main hall: 190 of 257"
}

test "a room may be held back by a narrow exit, or by its area" {
  set_time_limit(2m)
  expect capacity_headline(open_annex()) == "This floor may hold 150 of its 200 people"

  tab = open_plan(annex())
  expect capacity_headline(tab) == "This floor may hold 200 of its 200 people"
  expect held_by(tab, ".side-panel") == [] and tab.count(css(".side-panel .capacity p")) == 0
  enter_count(tab, "Standing crowd", "260")
  expect capacity_headline(tab) == "This floor may hold 200 of its 260 people"
  expect held_by(tab, ".side-panel")
    == ["Held back by its area. One more makes 201 people, over your limit of 200 people."]
}

test "a room may be held back by its only door, or have no way out" {
  set_time_limit(2m)
  tab = open_plan(samples.cellar_club())
  expect capacity_headline(tab) == "This floor may hold 117 of its 378 people"
  by_door = "Held back by Door 1 as the only way out. One more makes 61 people, over your limit of 60 people."
  expect held_by(tab, ".side-panel") == [by_door, by_door, "No way out"]
  expect shares(tab, ".side-panel")[3] == "Keg store: 0 of 1"
}

test "a room may be held back by a gap that the findings leave out" {
  set_time_limit(2m)
  tab = open_plan(rooms_in_a_row())
  enter_count(tab, "Standing crowd 1", "150")
  enter_count(tab, "Standing crowd 2", "0")
  expect capacity_headline(tab) == "This floor may hold 100 of its 150 people"
  expect held_by(tab, ".side-panel") == [
    "Held back by Passage in Corridor (0.5 m wide). One more makes 202 people per meter, over your limit of 200 people per meter.",
  ]
}

test "the last plan's figures are never shown, whether this tab or another changes it" {
  set_time_limit(2m)
  tab = open_annex()
  expect capacity_headline(tab) == "This floor may hold 150 of its 200 people"
  tab.click("Undo")
  expect tab.is_visible("Working out how many it may hold…") and shares(tab, ".side-panel") == []
  expect capacity_headline(tab) == "This floor may hold 200 of its 200 people"

  other = open_tab("/")
  other.click("Doors")
  enter(other, "Width of Exit B", "400")
  expect tab.is_visible("Working out how many it may hold…")
  expect capacity_headline(tab) == "This floor may hold 100 of its 200 people"
}

test "an answer that's overtaken by a change isn't shown" {
  set_time_limit(2m)
  tab = open_annex()
  tab.click("Capacity")
  wait(Duration.from_ms(each(50, 100, 105, 110)))
  tab.click("Undo")
  for _ in 0..30 {
    expect shares(tab, ".side-panel").all(row => row == "Standing crowd: 200 of 200")
    wait(5ms)
  }

  expect shares(tab, ".side-panel").size == 1
}

test "a blank floor has nobody to let in" {
  set_time_limit(2m)
  tab = open_tab("/")
  expect capacity_headline(tab) == "This floor may hold 309 of its 458 people"
  for button in ["New", "Blank floor"] { tab.click(button) }
  expect capacity_headline(tab) == "This floor may hold 0 of its 0 people"
  expect tab.is_visible("No rooms are painted yet.")
}

fn use_figures(tab: BrowserTab) {
  _ = capacity_headline(tab)
  tab.click("Use these figures")
}

test "the figures are entered as counts, and one Undo takes back just those" {
  set_time_limit(2m)
  tab = open_annex()
  use_figures(tab)
  expect tally(tab) == ["Exit A 77", "Exit B 73", "Trapped 0", "Total 150"]
  expect capacity_headline(tab) == "This floor may hold 150 of its 150 people"
  expect tab.is_disabled("Use these figures")
  expect measures(tab) == [] and verdict(tab) == "Nothing is over your limits"

  tab.click("Undo")
  expect tally(tab).last() == "Total 200" and width_of_exit_a(tab) == "600"
}

test "the figures can't be used if no room is cut, or while they're out of date" {
  set_time_limit(2m)
  tab = open_annex()
  _ = capacity_headline(tab)
  expect not tab.is_disabled("Use these figures")
  tab.click("Undo")
  expect tab.is_disabled("Use these figures")
  expect capacity_headline(tab) == "This floor may hold 200 of its 200 people"
  expect tab.is_disabled("Use these figures")
}

test "with its figures, the community hall has only a long walk" {
  set_time_limit(2m)
  tab = open_tab("/")
  use_figures(tab)
  expect tally(tab) == ["Exit A 177", "Exit B 54", "Exit C 78", "Trapped 0", "Total 309"]
  expect measures(tab) == ["27.6 m, over your limit of 25.0 m"]
  expect tab.texts(css(".side-panel .findings h3")) == ["1 Dance studio 49 people"]
  tab.click("Undo")
  expect tally(tab).last() == "Total 458" and tab.is_disabled("Undo")
}

test "a room with no way out is left alone, and its people stay listed" {
  set_time_limit(2m)
  tab = open_plan(samples.cellar_club())
  use_figures(tab)
  expect tally(tab) == ["Exit A 112", "Exit B 5", "Trapped 1", "Total 118"]
  expect capacity_headline(tab) == "This floor may hold 117 of its 118 people"
  expect tab.is_disabled("Use these figures") and measures(tab) == []
  expect tab.texts(css(".side-panel .trapped-list li")).has("1 person in Keg store")
}

test "figures that would take the counts past 50,000 are refused" {
  set_time_limit(2m)
  tab = open_plan(counted(samples.cellar_club(), [("Keg store", 49_941)]))
  use_figures(tab)
  expect notices(tab) == [
    "These figures can't be entered. All counts together may be at most 50,000. Lower the count of a room with no way out.",
  ]
  expect tab.is_disabled("Undo")
}

fn spotlight(tab: BrowserTab) -> Text { tab.attribute(css(".stage .spotlight"), "d") else "" }

test "choosing a cut room shows what holds it back, in that run" {
  set_time_limit(2m)
  tab = open_tab("/")
  _ = capacity_headline(tab)
  tab.click(css(".cut-room .share-name", text: "Main hall"))
  expect tab.texts(css(".stage .exit.blocked text")) == ["C"]
  expect spotlight(tab).starts_with("M170 40h10")
  expect tab.texts(css(".cut-room[aria-current] .share-name")) == ["Main hall"]

  tab.click(css(".cut-room .share-name", text: "Classroom"))
  expect tab.count(css(".stage .exit.blocked")) == 0 and spotlight(tab).starts_with("M410 290h10")
  tab.press("escape")
  expect tab.count(css(".spotlight")) == 0 and tab.count(css(".cut-room[aria-current]")) == 0
}

test "a gap with no finding is shown too, and so is a room with no way out" {
  set_time_limit(2m)
  tab = open_plan(counted(rooms_in_a_row(), [("Standing crowd 1", 150)]))
  _ = capacity_headline(tab)
  tab.click(css(".cut-room .share-name", text: "Standing crowd 1"))
  expect spotlight(tab).starts_with("M190 130h10")

  for button in ["New", "Sample: cellar club"] { tab.click(button) }
  _ = capacity_headline(tab)
  expect tab.count(css(".spotlight")) == 0
  tab.click(css(".cut-room .share-name", text: "Keg store"))
  expect spotlight(tab).starts_with("M560 90h10")
}
