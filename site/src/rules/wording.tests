import ./helpers/drafting { drawn, plan_of, report_on }
import ./limits { Limits }

test "an overloaded door says how wide it would have to be" {
  report = report_on("ssssE", Limits { crowding: 3 })
  expect explanation(report, report.warnings[0]) == "4 people through 1,000 mm. It needs 1,334 mm."

  strictest = report_on("sE", Limits { crowding: 0 })
  expect explanation(strictest, strictest.warnings[0]) == "1 person through 1,000 mm."
}

expect [250, 1500, 3000].map(meters) == ["0.25 m", "1.5 m", "3 m"]

// The heading, the place and the explanation of each warning.
fn spoken(report: Inspection) -> List<Text> {
  report.warnings.map(warning => {
    place = place_name(report, warning.reading.place)
    "{place}. {heading(report, warning)}. {explanation(report, warning)}"
  })
}

test "a warning names its own place and blocked exit, and explains that run's load" {
  var source = plan_of(drawn("EsssDss..E"))
  source.limits = Limits { walk: 3, blocked_walk: 7, crowding: 4, blocked_crowding: 5 }
  source.set_width([4], 500)
  source.set_width([9], 800)
  expect spoken(inspection.inspect(source)) == [
    "Standing crowd 2. Long walk. From the farthest spot to the nearest open exit.",
    "Exit B. Overloaded with exit A blocked. 5 people through 800 mm. It needs 1,000 mm.",
    "Door 1. Overloaded with exit A blocked. 3 people through 500 mm. It needs 600 mm.",
    "Standing crowd 1. Long walk with exit A blocked. From the farthest spot to the nearest open exit.",
  ]
}

test "a gap is named for the room that it's in" {
  report = report_on("ssss#....E\nssss.....#\nssss#....#\nssss#....E", Limits { dependence: 15 })
  expect spoken(report) == ["Passage in Corridor. Only way out. They have no route that avoids it."]
  expect place_detail(report, report.warnings[0].reading.place) == "1 m wide"
}
