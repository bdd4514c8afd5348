// The places that can't take everyone, and which of them each person would add to.
import ./evacuation { Evacuation }
import ./grid { Square, square_count }
import ./crossings
import ./inspection { Inspection }
import ./limits { Place, Reading, Rule }
import ./passages { Passage }

// A place that's judged by one rule in one run, and takes `most` people within its limit. For a
// load, whoever passes any of `squares` adds to it. For dependence, whoever stands on one does, and
// there's no `width`.
pub data Bottleneck {
  place: Place,
  rule: Rule,
  blocked: Size?,
  squares: List<Square>,
  width: Int?,
  most: Int,
}

pub fn Bottleneck.reading(self, people: Int) -> Reading {
  measured = if @width is some(width) { limits.people_per_meter(people, width) } else { people }
  Reading { place: @place, rule: @rule, measured, blocked: @blocked }
}

// Doors and exits come before gaps, so the first that's full is the easiest to find on site.
// `behind` has those that depend on standing on each square, and `on_the_way` those that are met
// there in each run. Both are positions in `all`.
pub type Bottlenecks {
  pub readonly all: List<Bottleneck>,
  behind: List<List<Size>>,
  on_the_way: List<List<List<Size>>>,
}

// Leaves out places that are within their limits with everyone in. Unlike the findings, it keeps a
// gap that another place speaks for, since that may not hold with fewer people.
pub fn find(report: Inspection) -> Bottlenecks {
  var all = List<Bottleneck>()
  all.append(loaded_openings(report, report.open))
  all.append(depended_on(report.passages, report))
  for run in report.blocked { all.append(loaded_openings(report, run)) }
  all.append(loaded_gaps(report, report.open))
  narrow = passages.all_gaps_over(report.limits.dependence, report.site, report.open.routes)
  all.append(depended_on(narrow, report))
  for run in report.blocked { all.append(loaded_gaps(report, run)) }

  indexed(all, report.blocked.size + 1)
}

fn depended_on(found: [Passage], report: Inspection) -> List<Bottleneck> {
  most = report.limits.dependence
  found.filter(passage => passage.dependents > most).map(passage => Bottleneck {
    place: passage.place,
    rule: :dependence,
    blocked: none,
    squares: passage.cut_off,
    width: none,
    most,
  })
}

fn loaded_openings(report: Inspection, run: Evacuation) -> List<Bottleneck> {
  var found = List<Bottleneck>()
  for index, exit in report.site.exits {
    if loaded(:exit(index), exit.squares, exit.width(), report, run) is some(it) { found.push(it) }
  }

  for index, door in report.site.doors {
    if loaded(:door(index), door.squares, door.width(), report, run) is some(it) { found.push(it) }
  }

  found
}

fn loaded_gaps(report: Inspection, run: Evacuation) -> List<Bottleneck> {
  report.gaps.filter_map(gap => {
    loaded(gap.place(), crossings.ways_through(gap.squares, run.routes), gap.width, report, run)
  })
}

// It's none if the place takes everyone, even when they're counted on each square that they pass.
fn loaded(
  place: Place,
  squares: [Square],
  width: Int,
  report: Inspection,
  run: Evacuation,
) -> Bottleneck? {
  rule = run.crowding_rule()
  most = report.limits.of(rule) * width / 1000
  if squares.sum(square => run.traffic[square]) <= most { return none }
  Bottleneck { place, rule, blocked: run.blocked, squares, width, most }
}

// The run with all exits open comes first.
fn run_number(blocked: Size?) -> Int {
  if blocked is some(exit) { exit + 1 } else { 0 }
}

fn indexed(take all: List<Bottleneck>, runs: Size) -> Bottlenecks {
  var behind = List.filled(square_count, List<Size>()), on_the_way = List.filled(runs, behind)
  for at, bottleneck in all {
    if bottleneck.rule == :dependence {
      note(at, bottleneck.squares, edit behind)
    } else {
      note(at, bottleneck.squares, edit on_the_way[run_number(bottleneck.blocked)])
    }
  }

  Bottlenecks { all, behind, on_the_way }
}

fn note(at: Size, squares: [Square], edit by_square: List<List<Size>>) {
  for square in squares { by_square[square].push(at) }
}

// The positions in `all` of those that someone on this square adds to.
pub fn Bottlenecks.met_from(self, start: Square, report: Inspection) -> Set<Size> {
  var met = Set.of(@behind[start])
  add_those_on(report.open.routes.walk(start), @on_the_way[0], edit met)
  for exit, run in report.blocked {
    add_those_on(run.routes.walk(start), @on_the_way[exit + 1], edit met)
  }

  met
}

fn add_those_on(walk: [Square], by_square: [List<Size>], edit met: Set<Size>) {
  for square in walk {
    for at in by_square[square] { met.add(at) }
  }
}
