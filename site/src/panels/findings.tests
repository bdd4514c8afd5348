import test_tabs { css, open_tab }
import ../page_helpers { open_plan }
import ../rules/helpers/drafting { counted }
import ../rules/helpers/fixed_floors { annex, hall_with_slanting_hole }
import ../rules/samples

with test_tabs

test "each of the sample's warnings names its measurement and its limit" {
  tab = open_tab("/")
  expect tab.texts(css(".verdict h2")) == ["3 places need attention"]
  expect tab.texts(css(".findings h3"))
    == ["1 Exit A Main hall", "2 Dance studio 95 people", "3 Passage in Foyer 1.5 m wide"]

  // The studio's far corner is 10 diagonal steps and 41 straight ones from exit C, at 0.5 m a
  // square. The corridor serves 95 dancers and 20 pupils.
  expect tab.texts(css(".measure")) == [
    "266 people per meter, over your limit of 200 people per meter",
    "399 people per meter, over your limit of 250 people per meter",
    "27.6 m, over your limit of 25.0 m",
    "115 people, over your limit of 60 people",
  ]
}

test "choosing a warning shows the run that raised it, and what depends on a passage" {
  tab = open_tab("/")
  tab.click(css(".warning-line strong", text: "Overloaded with exit C blocked"))
  expect tab.texts(css(".exit.blocked text")) == ["C"]
  expect tab.texts(css(".picked h3")) == ["1 Exit A Main hall"]

  tab.click(css(".warning-line strong", text: "Only way out"))
  expect tab.count(css(".stage .exit.blocked")) == 0
  expect tab.attribute(css(".dependent"), "d") is some(path) and path.contains("M50 330h190")

  tab.press("escape")
  expect tab.count(css(".dependent")) == 0 and tab.count(css(".picked")) == 0
}

test "a gap's overload and the Only way out across it are picked and ringed as one place" {
  tab = open_plan(hall_with_slanting_hole())
  tab.click(css(".side-panel .warning-line strong", text: "Overloaded"))
  expect tab.texts(css(".picked .warning-line strong")) == ["Overloaded", "Only way out"]
  ring = tab.attribute(css(".stage .ring"), "d") else panic("there should be one ring")
  expect ring.contains("M140 120h10") and ring.contains("M150 130h10")
}

test "a room with too many for its area is numbered and ringed, and has no long walk drawn" {
  tab = open_plan(counted(annex(), [("Standing crowd", 201)]))
  expect tab.texts(css(".side-panel .findings h3")) == ["1 Standing crowd 201 people"]
  expect tab.texts(css(".side-panel .warning-line strong")) == ["Too many for its area"]
  expect tab.texts(css(".stage .mark:not(.faint) text")) == ["1"]
  expect tab.count(css(".stage .ring[d^='M40 40']")) == 1
  expect tab.count(css(".mark .long-walk")) == 0
}

test "a room with too many is numbered even if it has no way out" {
  tab = open_plan(counted(samples.cellar_club(), [("Keg store", 2)]))
  number = tab.texts(css(".side-panel .findings h3")).first_where(it => it.contains("Keg store"))
  expect number is some(title) and tab.texts(css(".stage .mark text")).has(title[..1])
}

test "a room that has too many and a long walk has one number for both" {
  tab = open_plan(counted(samples.community_hall(), [("Dance studio", 96)]))
  tab.click(css(".side-panel .warning-line strong", text: "Too many for its area"))
  expect tab.texts(css(".picked .warning-line strong")) == ["Long walk", "Too many for its area"]
  expect tab.texts(css(".stage .mark text")) == ["1", "2", "3"]
  expect tab.count(css(".stage .mark .long-walk")) == 1
}
