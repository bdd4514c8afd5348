import ./helpers/drafting { report_on }
import ./limits { Limits }
import ./wording { headline }

test "the verdict gives the worst news first" {
  expect headline(decide(report_on("..E"))) == "Nobody is on this floor yet"
  expect headline(decide(report_on("ss"))) == "This floor has no exit"
  expect headline(decide(report_on("s#ssE", Limits { walk: 1 }))) == "1 person has no way out"
  expect headline(decide(report_on("ssE", Limits { walk: 1 }))) == "1 place needs attention"
  expect headline(decide(report_on("ssE"))) == "Nothing is over your limits"
}

test "the verdict counts places, and not warnings" {
  report = report_on("Esss", Limits { walk: 2, crowding: 2, dependence: 2 })
  expect report.warnings.size == 3 and decide(report) == :needs_attention(2)
}

test "the verdict counts trapped people, and not their rooms" {
  expect decide(report_on("sss#ss#sE")) == :trapped(5)
}
