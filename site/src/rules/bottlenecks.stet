// The places that can't take everyone, and which of them each person would add to.
import ./crossings
import ./dependence { must_cross }
import ./evacuation { Evacuation }
import ./fitting { is_way_into, is_within, load_limit, width_at }
import ./gaps { Gap }
import ./grid { Square, square_count }
import ./headcount
import ./inspection { Inspection }
import ./limits { Place, Reading, Rule }
import ./occupants { Occupant }
import ./overloads
import ./passages { Passage, is_closed_in, is_stranded }
import ./routes { Routes }
import ./straight_gaps

part proofs/bottlenecks

// A place that's judged by one rule in one run, and takes `most` people within its limit. For a
// load, whoever passes any of `squares` adds to it. For dependence, whoever stands on one does, and
// there's no `width`.
pub data Bottleneck {
  place: Place,
  rule: Rule,
  blocked: Size?,
  squares: List<Square>,
  width: Int?,
  most: Int,
}

pub spec fn routes_of(blocked: Size?, report: Inspection) -> Routes? {
  if blocked is some(exit) { report.blocked.get(exit)?.routes } else { report.open.routes }
}

pub spec fn Bottleneck.is_met_from(self, start: Square, report: Inspection) -> Bool {
  if @rule == :dependence { return @squares.has(start) }
  routes_of(@blocked, report) is some(found)
    and any square in @squares { found.passes(start, square) }
}

pub spec fn Bottleneck.load(self, crowd: [Occupant], report: Inspection) -> Int {
  crowd.count(person => @is_met_from(person.square, report))
}

// It has its place's own squares and width, and takes as many as the limit for its run allows.
pub spec fn Bottleneck.is_true_to(self, report: Inspection) -> Bool {
  width = @width
    else return @rule == :dependence
      and @blocked is none
      and @most == report.limits.dependence
      and any passage: Passage {
        passage.place == @place
          and passage.cut_off == @squares
          and passage.is_true_to(report.site, report.open.routes)
      }

  found = routes_of(@blocked, report) else return false
  @rule == (if @blocked is none { Rule.crowding } else { Rule.blocked_crowding })
    and width > 0
    and width_at(@place, report) == width
    and @most == load_limit(@blocked, report.limits) * width / 1000
    and every square: Square {
      @squares.has(square) == is_way_into(square, @place, report.site, found)
    }
}

// The reading is the place's own, with that many people.
pub spec fn Bottleneck.gives(self, reading: Reading, people: Int) -> Bool {
  reading.place == @place
    and reading.rule == @rule
    and reading.blocked == @blocked
    and reading.measured
      == if @width is some(width) and width > 0 {
        overloads.per_meter(people, width)
      } else {
        people
      }
}

pub fn Bottleneck.reading(self, people: Int) -> Reading {
  claim @gives(result, people)

  measured = if @width is some(width) { limits.people_per_meter(people, width) } else { people }
  Reading { place: @place, rule: @rule, measured, blocked: @blocked }
}

// Doors and exits come before gaps, so the first that's full is the easiest to find on site.
// `behind` has the passages that each square depends on, and `on_the_way` has, for each run, the
// places that are met on each square. Both give positions in `all`.
pub type Bottlenecks {
  pub readonly all: List<Bottleneck>,
  behind: List<List<Size>>,
  on_the_way: List<List<List<Size>>>,
}
  claim is_index(@behind, @all, none)
  claim every run, by_square in @on_the_way { is_index(by_square, @all, run) }

// Which index has the bottleneck: that of a run, or none if it's about dependence.
spec fn layer_of(bottleneck: Bottleneck) -> Int? {
  if bottleneck.rule == :dependence { none } else { run_number(bottleneck.blocked) }
}

spec fn is_index(by_square: [List<Size>], all: [Bottleneck], layer: Int?) -> Bool {
  by_square.size == square_count and every square: Square {
    every at: Size {
      by_square[square].has(at)
        == (at < all.size and layer_of(all[at]) == layer and all[at].squares.has(square))
    }
  }
}

pub spec fn Bottlenecks.has_every_run(self, report: Inspection) -> Bool {
  @on_the_way.size == report.blocked.size + 1
}

// Leaves out places that are within their limits with everyone in. Unlike the findings, it keeps a
// gap that another place speaks for, since that may not hold with fewer people.
pub fn find(report: Inspection) -> Bottlenecks {
  claim are_all_of(result.all, report) and result.has_every_run(report)

  var all = depended_on_anywhere(report) + loaded_in(report.open, report)
  spec first = all
  for at, run in report.blocked {
    invariant first.is_prefix_of(all) and every it in all { it.is_true_to(report) }
    invariant every done in report.blocked[..at] { watches_run(all, done, report) }

    all.append(loaded_in(run, report))
  }

  prove are_all_of(all, report)
  indexed(gaps_last(all), report.blocked.size + 1)
}

fn gaps_last(all: [Bottleneck]) -> List<Bottleneck> {
  claim (every it in all { result.has(it) }) and every it in result { all.has(it) }

  all.sorted_by(it => it.place is :gap(_, _, _))
}

// The findings' own passages come first, so that a corridor is named at the same spot.
fn depended_on_anywhere(report: Inspection) -> List<Bottleneck> {
  claim watches_every_passage(result, report) and every it in result { it.is_true_to(report) }

  narrow = passages.all_gaps_over(report.limits.dependence, report.site, report.open.routes)
  found = report.passages + narrow
  all = depended_on(found, report)
  prove every gap: Gap {
    every passage in found {
      if passage.speaks_for(gap, report.site, report.open.routes) {
        watches_those_who(square => must_cross(square, gap, report.open.routes), all, report)
      }
    }
  }

  prove every passage in found {
    every after: Routes {
      if passage.place is :exit(_) | :door(_)
          and is_closed_in(passage.squares, report.site, after) {
        watches_those_who(square => is_stranded(square, report.open.routes, after), all, report)
      }
    }
  }

  all
}

fn depended_on(found: [Passage], report: Inspection) -> List<Bottleneck> {
  proved require every passage in found { passage.is_true_to(report.site, report.open.routes) }
  claim every it in result { it.is_true_to(report) }
  claim every passage in found {
    passage.dependents <= report.limits.dependence
      or any it in result { it.rule == :dependence and it.squares == passage.cut_off }
  }

  most = report.limits.dependence
  found.filter(passage => passage.dependents > most).map(passage => Bottleneck {
    place: passage.place,
    rule: :dependence,
    blocked: none,
    squares: passage.cut_off,
    width: none,
    most,
  })
}

spec fn is_run_of(run: Evacuation, report: Inspection) -> Bool {
  routes_of(run.blocked, report) == run.routes
    and headcount.is_traffic_of(run.traffic, report.site.occupants, run.routes)
}

fn loaded_in(run: Evacuation, report: Inspection) -> List<Bottleneck> {
  proved require is_run_of(run, report)
  claim watches_run(result, run, report) and every it in result { it.is_true_to(report) }

  places = judged_places(report)
  var found = List<Bottleneck>()
  for at, (place, width) in places {
    invariant every (done, _) in places[..at] { watches(found, done, run, report) }

    if loaded(place, width, report, run) is some(it) { found.push(it) }
  }

  found
}

// Every exit, door and gap, with its width.
fn judged_places(report: Inspection) -> List<(Place, Int)> {
  claim every (place, width) in result { width_at(place, report) == width and width > 0 }
  claim every place: Place {
    width_at(place, report) is none or any (listed, _) in result { listed == place }
  }

  (exits, doors) = (report.site.exits, report.site.doors)
  at_exits = List.filled_by(exits.size, exit => (Place.exit(exit), exits[exit].width()))
  at_doors = List.filled_by(doors.size, door => (Place.door(door), doors[door].width()))
  at_gaps = report.gaps.map(gap => (gap.place(), gap.width))
  at_exits + at_doors + at_gaps
}

// It's none if the place takes everyone, even when they're counted on each square that they pass.
fn loaded(place: Place, width: Int, report: Inspection, run: Evacuation) -> Bottleneck? {
  proved require is_run_of(run, report) and width_at(place, report) == width and width > 0
  claim match result {
    some(it) => it.is_true_to(report) and it.is_at(place, run)
    none => is_within(report.site.occupants, place, run, report)
  }

  squares = match place {
    :gap(_, line, _) => crossings.ways_through(line, run.routes)
    else => report.squares_of(place)
  }

  prove every square: Square {
    squares.has(square) == is_way_into(square, place, report.site, run.routes)
  }

  prove report.site.occupants.count(it => fitting.loads(it, place, report.site, run.routes))
    == report.site.occupants.count(it => headcount.goes_through(it, squares, run.routes))
  proof headcount.crossings_add_up(report.site.occupants, run.routes, squares, run.traffic)
  rule = run.crowding_rule()
  most = report.limits.of(rule) * width / 1000
  if squares.sum(square => run.traffic[square]) <= most { return none }
  Bottleneck { place, rule, blocked: run.blocked, squares, width, most }
}

// The run with all exits open comes first.
fn run_number(blocked: Size?) -> Int {
  if blocked is some(exit) { exit + 1 } else { 0 }
}

fn indexed(take all: List<Bottleneck>, runs: Size) -> Bottlenecks {
  claim result.all == all and result.on_the_way.size == runs

  var behind = List.filled(square_count, List<Size>()), on_the_way = List.filled(runs, behind)
  for at, bottleneck in all {
    // Each index has just its own share of the bottlenecks so far.
    invariant is_index(behind, all[..at], none) and on_the_way.size == runs
    invariant every run, by_square in on_the_way { is_index(by_square, all[..at], run) }

    if bottleneck.rule == :dependence {
      note(at, bottleneck.squares, edit behind)
    } else {
      note(at, bottleneck.squares, edit on_the_way[run_number(bottleneck.blocked)])
    }
  }

  Bottlenecks { all, behind, on_the_way }
}

fn note(at: Size, squares: [Square], edit by_square: List<List<Size>>) {
  proved require by_square.size == square_count
  claim by_square.size == square_count
  claim every square: Square {
    every other: Size {
      by_square[square].has(other)
        == ((old by_square)[square].has(other) or other == at and squares.has(square))
    }
  }

  for square in squares { by_square[square].push(at) }
}

// The positions in `all` of those that someone on this square adds to.
pub fn Bottlenecks.met_from(self, start: Square, report: Inspection) -> Set<Size> {
  proved require @has_every_run(report)
  claim every at: Size {
    result.has(at) == (at < @all.size and @all[at].is_met_from(start, report))
  }

  var met = Set<Size>()
  add_those_on([start], @behind, edit met)
  for number, by_square in @on_the_way {
    invariant every at: Size {
      met.has(at) == (at < @all.size and is_met_before(number, @all[at], start, report))
    }

    run: read Evacuation = if number == 0 { report.open } else { report.blocked[number - 1] }
    walk = run.routes.walk(start)
    prove every at: Size {
      (any square in walk { by_square[square].has(at) })
        == (at < @all.size and layer_of(@all[at]) == number and @all[at].is_met_from(start, report))
    } by {
      a_walk_meets(at, @all, number, by_square, start, walk, run.routes, report)
    }

    add_those_on(walk, by_square, edit met)
  }

  met
}

fn add_those_on(walk: [Square], by_square: [List<Size>], edit met: Set<Size>) {
  proved require by_square.size == square_count
  claim every at: Size {
    met.has(at) == ((old met).has(at) or any square in walk { by_square[square].has(at) })
  }

  for square in walk {
    for at in by_square[square] { met.add(at) }
  }
}
