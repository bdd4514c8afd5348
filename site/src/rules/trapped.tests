import ./helpers/drafting { report_on }

test "people who are always trapped are listed once, and others for the exit that traps them" {
  expect find(report_on("s#ssE#EsssE"))
    == [Trapped { blocked: none, room: 0, people: 1 }, Trapped { blocked: 0, room: 1, people: 2 }]
}
