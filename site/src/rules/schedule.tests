import ./helpers { generated_plan }
import ./limits { Warning }

fn warning_at(place: Place, warnings: [Warning]) -> Int? {
  warnings.first_where(
    it => it.reading.place == place and it.reading.rule != :dependence
  )?.reading.measured
}

test "a table marks a figure just when its run warns of it, and shows the same one" (seed: u64) {
  report = inspection.inspect(generated_plan(seed))
  for run in [report.open] + report.blocked {
    warnings = report.warnings_in(run.blocked)
    listed = doors(report, run)
    expect listed.size == report.site.exits.size + report.site.doors.size
    for index, exit in report.site.exits {
      expect_row(
        listed[index],
        exit,
        run.headcount.at_exits[index],
        warning_at(:exit(index), warnings),
      )
      expect listed[index].is_blocked == (run.blocked == index)
    }

    for index, door in report.site.doors {
      row = listed[report.site.exits.size + index]
      expect_row(row, door, run.through_doors[index], warning_at(:door(index), warnings))
      expect not row.is_blocked
    }

    expect listed.map(row => row.dependents)
      == report.passages[..listed.size].map(it => it.dependents)
    for row in rooms(report, run) {
      warned = warning_at(:room(Size(row.index)), warnings)
      is_sealed = run.headcount.trapped.any(person => person.room == row.index)
      expect row.is_over == (warned is not none or is_sealed)
      if row.is_over { expect row.walk == warned }
    }
  }
}

fn expect_row(row: DoorRow, opening: Opening, people: Int, warned: Int?) {
  expect (row.name, row.width, row.people) == (opening.name, opening.width(), people)
  expect warned == if row.is_over { some(row.per_meter) } else { none }
}
