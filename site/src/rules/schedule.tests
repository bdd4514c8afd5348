import ./helpers/generators { generated_plan, in_feet }
import ./limits { Warning }

fn warning_at(place: Place, warnings: [Warning]) -> Int? {
  warnings.first_where(
    it => it.reading.place == place and it.reading.rule != :dependence
  )?.reading.measured
}

test "a table marks a figure just when its run warns of it, and shows the same one" (seed: u64) {
  report = inspection.inspect(generated_plan(seed))
  for run in [report.open] + report.blocked {
    warnings = report.warnings_in(run.blocked)
    listed = doors(report, run)
    expect listed.size == report.site.exits.size + report.site.doors.size
    for index, exit in report.site.exits {
      expect_row(
        listed[index],
        exit,
        run.headcount.at_exits[index],
        warning_at(:exit(index), warnings),
      )
      expect listed[index].is_blocked == (run.blocked == index)
    }

    for index, door in report.site.doors {
      row = listed[report.site.exits.size + index]
      expect_row(row, door, run.through_doors[index], warning_at(:door(index), warnings))
      expect not row.is_blocked
    }

    expect listed.map(row => row.dependents)
      == report.passages[..listed.size].map(it => it.dependents)
    for row in rooms(report, run) {
      warned = warning_at(:room(Size(row.index)), warnings)
      is_sealed = run.headcount.trapped.any(person => person.room == row.index)
      expect row.is_over == (warned is not none or is_sealed)
      if row.is_over { expect row.walk == warned }
    }
  }
}

fn number_in(figure: Str) -> F64 { figure.cut(' ').0.to_float() else panic("it isn't a figure") }

test "in either unit, a room's walk reads as its warning does, and as over just when it is" (
  seed: u64,
) {
  var source = in_feet(generated_plan(seed), seed)
  source.limits.walks_in = each(:meters, :feet)
  report = inspection.inspect(source)
  for run in [report.open] + report.blocked {
    warnings = report.warnings_in(run.blocked)
    for row in rooms(report, run).filter(it => it.people > 0 and it.walk is not none) {
      if warnings.first_where(it => it.is_long_walk_from(Size(row.index))) is some(warning) {
        text = warning.text(source.limits.walks_in)
        (walk, limit) = text.cut_text(", over your limit of ")
        expect row.walk_text == walk and number_in(walk) > number_in(limit else "")
      } else {
        expect number_in(row.walk_text) <= number_in(source.limits.text_of(run.walk_rule()))
      }
    }
  }
}

fn expect_row(row: DoorRow, opening: Opening, people: Int, warned: Int?) {
  expect (row.name, row.width, row.people) == (opening.name, opening.width(), people)
  expect warned == if row.is_over { some(row.per_meter) } else { none }
}
