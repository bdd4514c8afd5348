import json
import random
import test_tabs { BrowserTab, css, open_tab }
import ../page_helpers {
  annex_warning, choose_walks_in, enter, enter_count, measures, open_annex, open_saved, paint,
  tally, verdict, walk_limits, width_of_exit_a,
}
import ../rules/helpers/fixed_floors { hall_with_holes }
import ../rules/samples

with test_tabs

fn start(tab: BrowserTab, choice: Str) {
  tab.click("New")
  tab.click(choice)
}

fn open_file(tab: BrowserTab, contents: [u8]) {
  tab.add_file("plan.json", "application/json", contents)
  tab.type(css(".top-bar input[type=file]"), "plan.json")
}

test "a hall is painted from a blank floor, checked, and still there after a reload" {
  tab = open_tab("/")
  start(tab, "Blank floor")
  expect verdict(tab) == "Nobody is on this floor yet"

  // It's 10 m by 5 m inside, at 0.5 m² a person.
  paint(tab, "Room", (10, 10), (31, 21))
  expect verdict(tab) == "This floor has no exit" and tally(tab) == ["Trapped 100", "Total 100"]

  paint(tab, "Exit", (10, 15), (10, 16))
  tab.reload()
  expect tally(tab) == ["Exit A 100", "Trapped 0", "Total 100"]
  expect measures(tab) == ["100 people, over your limit of 60 people"]
  expect tab.texts(css(".side-panel .trapped-list li"))
    == ["100 people in Standing crowd, if exit A is blocked"]

  paint(tab, "Exit", (31, 15), (31, 16))
  expect verdict(tab) == "Nothing is over your limits"
}

test "a new floor keeps the limits and areas, and Undo brings back the old floor" {
  tab = open_tab("/")
  tab.click("Limits")
  enter(tab, "Area for each person: Office", "5")
  start(tab, "Sample: cellar club")
  expect tab.value("Name of this floor") == "The Vault, cellar level"
  expect tab.value("Area for each person: Office") == "5"
  tab.click("Undo")
  expect tab.value("Name of this floor") == "Alder Street Community Hall"
}

// What New offers, apart from a blank floor and the samples.
fn offered(tab: BrowserTab) -> List<Text> {
  tab.click("New")
  items = tab.texts(css("[role=menuitem]"))
  tab.press("escape")
  items.filter(item => item != "Blank floor" and not item.starts_with("Sample: "))
}

test "a floor that New replaced is offered after a reload, past a blank floor and a sample" {
  tab = open_annex()
  start(tab, "Blank floor")
  start(tab, "Sample: cellar club")
  tab.click("Limits")
  enter(tab, "Door load with an exit blocked", "400")
  tab.reload()
  expect offered(tab) == ["Previous floor: Annex"]

  start(tab, "Previous floor: Annex")
  expect tab.value("Name of this floor") == "Annex"
  expect width_of_exit_a(tab) == "600" and measures(tab) == [annex_warning]
  expect offered(tab) == []
}

test "going from the first sample to a blank floor leaves no previous floor" {
  tab = open_tab("/")
  expect offered(tab) == []
  start(tab, "Blank floor")
  expect offered(tab) == []
}

test "a floor that Open replaced is offered after a reload, and swaps with the one in hand" {
  tab = open_annex()
  open_file(tab, json.encode(Plan { ..hall_with_holes(), name: "Depot" }))
  tab.reload()
  start(tab, "Previous floor: Annex")
  expect width_of_exit_a(tab) == "600" and offered(tab) == ["Previous floor: Depot"]
}

test "a saved copy opens as it was in another browser" {
  tab = open_tab("/")
  enter(tab, "Name of this floor", "Annex")
  tab.click("Doors")
  enter(tab, "Width of Exit A", "850")
  tab.click("Save a copy")
  [file] = tab.downloads() else panic("there should be one download")
  expect file.name == "Annex.json"

  other = open_tab("/", browser: "laptop")
  open_file(other, file.body)
  expect other.value("Name of this floor") == "Annex"
  expect measures(other)[0] == "313 people per meter, over your limit of 200 people per meter"
}

test "a floor with no name is saved as Floor.json, and its sheet calls it unnamed" {
  tab = open_tab("/")
  start(tab, "Blank floor")
  tab.click("Save a copy")
  expect tab.downloads().map(file => file.name) == ["Floor.json"]
  tab.click("Printed sheet")
  expect tab.texts(css(".report hgroup h2")) == ["Unnamed floor"]
}

fn count_of_main_hall(tab: BrowserTab) -> Text {
  tab.click("Rooms")
  tab.value("Count of Main hall")
}

test "a count comes back with the previous floor, and goes with a saved copy" {
  set_time_limit(2m)
  tab = open_tab("/")
  enter_count(tab, "Main hall", "180")
  start(tab, "Blank floor")
  tab.reload()
  start(tab, "Previous floor: Alder Street Community Hall")
  expect count_of_main_hall(tab) == "180" and tally(tab).last() == "Total 381"

  tab.click("Save a copy")
  other = open_tab("/", browser: "laptop")
  open_file(other, tab.downloads()[0].body)
  expect count_of_main_hall(other) == "180" and tally(other).last() == "Total 381"
}

test "a copy that was saved before there were counts opens with none" {
  tab = open_tab("/")
  enter_count(tab, "Main hall", "180")
  older = json.encode(samples.community_hall()).replace(`,"counts":[]`, "")
  expect not older.contains("counts")
  open_file(tab, older)
  expect count_of_main_hall(tab) == "" and tally(tab).last() == "Total 458"
}

test "Feet and a limit in them go with New and with a saved copy" {
  set_time_limit(2m)
  tab = open_tab("/")
  choose_walks_in(tab, "feet")
  enter(tab, "Longest walk", "75")
  tab.click("Save a copy")
  start(tab, "Sample: cellar club")
  expect walk_limits(tab) == ["feet", "75", "148"] and offered(tab) == []

  other = open_tab("/", browser: "laptop")
  open_file(other, tab.downloads()[0].body)
  expect walk_limits(other) == ["feet", "75", "148"]
}

test "the previous floor comes back in its own unit" {
  set_time_limit(2m)
  tab = open_annex()
  choose_walks_in(tab, "feet")
  enter(tab, "Longest walk", "75")
  start(tab, "Blank floor")
  choose_walks_in(tab, "meters")
  tab.reload()
  start(tab, "Previous floor: Annex")
  expect walk_limits(tab) == ["feet", "75", "148"]
}

test "a plan that was saved before there were feet opens in meters, with its limits" {
  set_time_limit(2m)
  older = `{"name":"Shed","floor":["ssE"],"scale":"half_meter","limits":{"walk":27.5,"blocked_walk":40.0,"crowding":200,"blocked_crowding":250,"dependence":60},"allowances":[],"room_names":[],"widths":[],"counts":[]}`
  tab = open_tab("/")
  choose_walks_in(tab, "feet")
  match each("file", "plan", "previous_plan") {
    "file" => open_file(tab, older)
    key => {
      tab.store(:local, key, older)
      tab.reload()
      if key == "previous_plan" { start(tab, "Previous floor: Shed") }
    }
  }

  expect walk_limits(tab) == ["meters", "27.5", "40.0"]
}

test "a file that isn't a plan changes nothing" {
  tab = open_tab("/")
  open_file(tab, each("", "\{}", `{"floor":["?"]}`, `{"floor":[],"allowances":[["office",0]]}`))
  expect tab.is_visible("plan.json isn't a plan that this page can read.")
  expect tab.is_disabled("Undo")
}

test "two tabs share the plan, and neither undoes the other's work" {
  (first, second) = (open_tab("/"), open_tab("/"))
  enter(first, "Name of this floor", "Annex")
  second.click("Limits")
  enter(second, "Area for each person: Standing crowd", "2")
  expect tally(first).last() == "Total 387" and second.value("Name of this floor") == "Annex"
  expect first.is_disabled("Undo")
}

test "undoing a swap puts both floors back, so a reload loses neither" {
  tab = open_annex()
  open_file(tab, json.encode(hall_with_holes()))
  start(tab, "Previous floor: Annex")
  expect offered(tab) == ["Previous floor: Unnamed floor"]
  tab.click("Undo")
  tab.reload()
  expect tally(tab).last() == "Total 400" and offered(tab) == ["Previous floor: Annex"]
}

test "two tabs share the previous floor" {
  (first, second) = (open_annex(), open_tab("/"))
  start(second, "Sample: cellar club")
  expect first.is_disabled("Undo")
  enter(first, "Name of this floor", "Club")
  start(first, "Previous floor: Annex")
  expect second.value("Name of this floor") == "Annex" and second.is_disabled("Undo")
  expect offered(second) == ["Previous floor: Club"]
}

test "work goes on when the browser can't save it" {
  tab = open_tab("/")
  tab.set_storage_full(true)
  start(tab, "Blank floor")
  expect verdict(tab) == "Nobody is on this floor yet"
}

test "a damaged save is reported" {
  tab = open_saved("\{")
  expect tab.has_text(css(".alert"), "couldn't be read")
}

type Move = blank | sample | open | previous | work | set_limit | undo | redo | reload

// A floor as the page shows it. `is_work` says whether it's been painted, and isn't just a sample.
data Known { name: Text, limit: Text, is_painted: Bool, is_work: Bool }
data Floors { in_hand: Known, kept: Known? }

fn Floors.replaced_by(self, next: Known) -> Floors {
  Floors { in_hand: next, kept: if @in_hand.is_work { @in_hand } else { @kept } }
}

// Makes a move that changes the floors, and returns what they should be then.
fn make(move: Move, tab: BrowserTab, label: Text, before: Floors) -> Floors {
  in_hand = before.in_hand
  match move {
    :blank => {
      start(tab, "Blank floor")
      before.replaced_by(Known { ..in_hand, name: "", is_painted: false, is_work: false })
    }
    :sample => {
      start(tab, "Sample: cellar club")
      name = "The Vault, cellar level"
      before.replaced_by(Known { ..in_hand, name, is_painted: true, is_work: false })
    }
    :open => {
      open_file(tab, `{"floor": ["ssE"], "name": "` + label + `"}`)
      before.replaced_by(Known { name: label, limit: "200", is_painted: true, is_work: true })
    }
    :previous if before.kept is some(kept) => {
      start(tab, "Previous floor: {kept.name}")
      Floors { ..before, kept: none }.replaced_by(kept)
    }
    :work => {
      enter(tab, "Name of this floor", label)
      Floors { ..before, in_hand: Known { ..in_hand, name: label, is_work: in_hand.is_painted } }
    }
    :set_limit => {
      enter(tab, "Door load", label)
      Floors { ..before, in_hand: Known { ..in_hand, limit: label } }
    }
    else => before
  }
}

test "the last floor that was worked on is kept, through any moves, undos and reloads" {
  set_time_limit(5m)
  var dice = random.new(u64(each(0..6)))
  tab = open_tab("/")
  first = Known {
    name: "Alder Street Community Hall",
    limit: "200",
    is_painted: true,
    is_work: false,
  }

  var floors = Floors { in_hand: first, kept: none }, past = List<Floors>(), future = List<Floors>()
  for step in 0..30 {
    tab.click("Limits")
    match Move.all[dice.below(Move.all.size)] {
      :undo => if past.pop() is some(earlier) {
        tab.click("Undo")
        future.push(replace(edit floors, earlier))
      }
      :redo => if future.pop() is some(later) {
        tab.click("Redo")
        past.push(replace(edit floors, later))
      }
      :reload => {
        tab.reload()
        tab.click("Limits")
        (past, future) = ([], [])
      }
      move => {
        next = make(move, tab, "{300 + step}", floors)
        if next != floors {
          past.push(replace(edit floors, next))
          future.clear()
        }
      }
    }

    expect tab.value("Name of this floor") == floors.in_hand.name
    expect tab.value("Door load") == floors.in_hand.limit
    expect offered(tab).first() == floors.kept.map(kept => "Previous floor: {kept.name}")
  }
}
