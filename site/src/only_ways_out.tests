// Which passages are listed as an only way out, where several speak for the same people.
import test_tabs { BrowserTab, css }
import ./page_helpers { capacity_headline, measures, open_plan, paint, verdict }
import ./rules/helpers/drafting { Patch, walled_plan }

with test_tabs

// It has 70 people.
const crowd = Patch { tile: :room(:standing), from: (4, 4), to: (17, 13) }

const corridor_and_lobby: List<Patch> = [
  Patch { tile: :room(:corridor), from: (18, 8), to: (29, 10) },
  Patch { tile: :room(:corridor), from: (30, 4), to: (39, 13) },
]

fn exits_in(column: Int) -> List<Patch> {
  [
    Patch { tile: :exit, from: (column, 4), to: (column, 6) },
    Patch { tile: :exit, from: (column, 11), to: (column, 13) },
  ]
}

// The findings are just these places, and each is the only way out for that many people.
fn expect_only_ways_out(tab: BrowserTab, titles: [Str], people: Int) {
  expect measures(tab) == titles.map(_ => "{people} people, over your limit of 60 people")
  expect tab.texts(css(".side-panel .findings h3")) == titles.map(title => Text(title))
  expect tab.texts(css(".side-panel .warning-line strong")) == titles.map(_ => Text("Only way out"))
}

test "a corridor is listed once, though it goes past two doors that face each other" {
  set_time_limit(2m)
  storage: List<Patch> = [
    Patch { tile: :room(:storage), from: (21, 3), to: (26, 6) },
    Patch { tile: :room(:storage), from: (21, 12), to: (26, 15) },
    Patch { tile: :door, from: (23, 7), to: (24, 7) },
    Patch { tile: :door, from: (23, 11), to: (24, 11) },
  ]
  tab = open_plan(walled_plan([crowd] + corridor_and_lobby + exits_in(40) + storage))
  expect verdict(tab) == "1 place needs attention"
  expect_only_ways_out(tab, ["1 Passage in Corridor 1.5 m wide"], 72)
  expect capacity_headline(tab) == "This floor may hold 60 of its 72 people"
}

test "two corridors with a lobby between them are each listed, for the same people" {
  set_time_limit(2m)
  second: List<Patch> = [
    Patch { tile: :room(:corridor), from: (40, 8), to: (45, 10) },
    Patch { tile: :room(:corridor), from: (46, 4), to: (53, 13) },
  ]
  var source = walled_plan([crowd] + corridor_and_lobby + second + exits_in(54))
  source.limits.walk = 30
  tab = open_plan(source)
  expect verdict(tab) == "2 places need attention"
  titles = ["1 Passage in Corridor 1.5 m wide", "2 Passage in Corridor 1.5 m wide"]
  expect_only_ways_out(tab, titles, 70)
  for mouth in ["M290 80", "M450 80"] { expect tab.count(css(".stage .ring[d^='{mouth}']")) == 1 }
}

test "a hole is listed beside a distant exit for the same people, unless it's partly a door" {
  set_time_limit(2m)
  tab = open_plan(walled_plan([
    crowd,
    Patch { tile: :room(:corridor), from: (18, 8), to: (18, 9) },
    Patch { tile: :room(:corridor), from: (19, 4), to: (28, 13) },
    Patch { tile: :exit, from: (29, 7), to: (29, 10) },
  ]))

  expect verdict(tab) == "2 places need attention"
  expect_only_ways_out(tab, ["1 Exit A Corridor", "2 Passage in Corridor 1 m wide"], 70)
  expect capacity_headline(tab) == "This floor may hold 60 of its 70 people"

  paint(tab, "Door", (18, 8), (18, 8))
  expect_only_ways_out(tab, ["1 Exit A Corridor"], 70)
  expect capacity_headline(tab) == "This floor may hold 60 of its 70 people"
}
