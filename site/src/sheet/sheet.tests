import test_tabs { css, open_tab, wait }
import ../page_helpers { enter, enter_count, held_by, measures, open_plan, open_saved, shares }
import ../rules/helpers/fixed_floors { hall_with_holes }
import ../rules/helpers/generators { generated_plan }
import ../rules/inspection
import ../rules/trapped

with test_tabs

test "the sheet has the same warnings as the page, with a mark for each place" {
  tab = open_tab("/")
  tab.click("Doors")
  enter(tab, "Width of Door 2", "200")
  on_screen = measures(tab)
  expect not tab.is_visible(css(".report"))

  tab.click("Printed sheet")
  expect not tab.is_visible(css(".stage"))
  expect tab.texts(css(".report .measure")) == on_screen

  // Door 2 is only overloaded when exit B is blocked, and is marked on the main drawing anyway.
  expect on_screen.last() == "270 people per meter, over your limit of 250 people per meter"
  expect tab.texts(css(".report > figure .mark:not(.faint) text")) == ["1", "2", "3", "4"]
  expect tab.texts(css(".report .pairs figure:nth-child(2) .mark:not(.faint) text")) == ["1", "4"]

  tab.click("Back to the plan")
  expect tab.is_visible(css(".stage"))
}

test "overloaded holes are numbered on the page and on the sheet" {
  tab = open_plan(hall_with_holes())
  for part in [".workbench", ".report"] {
    expect tab.texts(css("{part} .verdict h2")) == ["2 places need attention"]
    expect tab.texts(css("{part} .findings h3"))
      == ["1 Passage in Corridor 0.5 m wide", "2 Passage in Corridor 0.5 m wide"]
    expect tab.texts(css("{part} .measure")) == [
      "402 people per meter, over your limit of 200 people per meter",
      "742 people per meter, over your limit of 250 people per meter",
      "398 people per meter, over your limit of 200 people per meter",
      "742 people per meter, over your limit of 250 people per meter",
    ]
    tab.click(if part == ".report" { "Back to the plan" } else { "Printed sheet" })
  }

  expect tab.texts(css(".stage .mark:not(.faint) text")) == ["1", "2"]
  expect tab.count(css(".stage .ring[d^='M440 80']")) == 1
  tab.click("Printed sheet")
  expect tab.texts(css(".report > figure .mark:not(.faint) text")) == ["1", "2"]
  expect tab.texts(css(".report .pairs figure:nth-child(1) .mark:not(.faint) text")) == ["2"]
}

test "the sheet counts everyone in each run, and gives the limits that were used" {
  tab = open_tab("/")
  tab.click("Printed sheet")
  expect tab.texts(css(".report .exit.blocked text")) == ["A", "B", "C"]
  expect tab.texts(css(".report .tally .total")) == List.filled(4, Text("Total 458"))
  expect tab.texts(css(".report .pairs figure:nth-child(2) .tally li"))[..2]
    == ["Exit A 266", "Exit C 192"]
  expect tab.texts(css(".report .limits-and-areas dd"))[..6]
    == ["25.0 m", "200 people per meter", "45.0 m", "250 people per meter", "60 people", "0.50 m²"]

  // Only the store, the classroom and the office have a door that's their one way out, along with
  // the kitchen, which the store is behind.
  expect tab.texts(css(".report [aria-label='All doors'] tbody tr > :nth-child(5)"))
    == ["0", "0", "0", "0", "0", "5", "0", "1", "0", "0", "20", "5"]
}

test "the browser's Print command gives the sheet, without a preview" {
  tab = open_tab("/")
  tab.resize(703, 1000)  // The width of A4, less its margins.
  tab.set_printing(true)
  expect not tab.overflows_horizontally(css("html"))
  expect tab.is_visible(css(".report")) and not tab.is_visible(css(".stage"))
  expect not tab.is_visible(css(".top-bar"))
}

test "Escape leaves the preview, and so does starting a blank floor" {
  tab = open_tab("/")
  tab.click("Printed sheet")
  tab.press("escape")
  expect tab.is_visible(css(".stage"))
  for button in ["Printed sheet", "New", "Blank floor"] { tab.click(button) }
  expect tab.is_visible(css(".stage"))
}

test "a walk that's only too long with an exit blocked is drawn as it is then" {
  tab = open_saved(`{"floor": ["Es.....E"], "limits": {"blocked_walk": 2}}`)
  tab.click("Printed sheet")
  expect tab.texts(css(".report .measure")) == ["3.0 m, over your limit of 2.0 m"]
  expect tab.attribute(css(".report > figure .mark .long-walk"), "d")
    == "M15 5L25 5L35 5L45 5L55 5L65 5L75 5"
}

test "the page and the sheet show every warning, count and trapped room of a generated plan" {
  source = generated_plan(u64(each(0..8)))
  report = inspection.inspect(source)
  tab = open_plan(source)
  texts = report.warnings.map(warning => warning.text(source.limits.walks_in)).sorted()
  expect measures(tab).sorted() == texts
  expect tab.count(css(".side-panel .trapped-list li")) == trapped.find(report).size

  tab.click("Printed sheet")
  expect tab.texts(css(".report .measure")).sorted() == texts
  expect tab.count(css(".report .trapped-list li")) == trapped.find(report).size
  expect tab.count(css(".report > figure .mark:not(.faint) .pin")) == report.findings().size

  var tallies = List<Text>()
  for run in [report.open] + report.blocked {
    for index, exit in report.site.exits {
      if run.blocked != index { tallies.push("{exit.name} {run.headcount.at_exits[index]}") }
    }

    tallies.extend(["Trapped {run.headcount.trapped.size}", "Total {report.site.occupants.size}"])
  }

  expect tab.texts(css(".report .tally li")) == tallies
}

test "the sheet has the same capacity as the page" {
  set_time_limit(2m)
  tab = open_tab("/")
  tab.click("Capacity")
  wait(1s)
  on_screen = (shares(tab, ".side-panel"), held_by(tab, ".side-panel"))
  tab.click("Printed sheet")
  expect tab.texts(css(".report .capacity > *"))
    == ["This floor may hold 309 of its 458 people", "1 long walk would remain, from Dance studio."]
  expect (shares(tab, ".report"), held_by(tab, ".report")) == on_screen
  expect on_screen.0[1] == "Main hall: 172 of 257"
}

test "a sheet that's printed just after a change has the new capacity" {
  set_time_limit(2m)
  tab = open_tab("/")
  wait(1s)
  enter_count(tab, "Main hall", "180")
  tab.click("Printed sheet")
  expect tab.texts(css(".report .capacity h2")) == ["Working out how many it may hold…"]
  expect shares(tab, ".report") == []

  each(tab.click("Print"), tab.set_printing(true))
  expect tab.texts(css(".report .capacity h2")) == ["This floor may hold 309 of its 381 people"]
  expect shares(tab, ".report")[1] == "Main hall: 180 of 180 entered"
}
