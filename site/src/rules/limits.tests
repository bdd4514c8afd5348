const limits = Limits {
  walk: 10,
  blocked_walk: 20.5,
  crowding: 3,
  blocked_crowding: 4,
  dependence: 1,
}

fn texts(rule: Rule, measured: Int) -> List<Text> {
  judge([Reading { place: :room(0), rule, measured }], limits).map(warning => warning.text(:meters))
}

test "each rule warns just above its own limit, and names both numbers" {
  cases: List<(Rule, Int, Text)> = [
    (:walk, 10_000_000, "10.1 m, over your limit of 10.0 m"),
    (:blocked_walk, 20_500_000, "20.6 m, over your limit of 20.5 m"),
    (:crowding, 3, "4 people per meter, over your limit of 3 people per meter"),
    (:blocked_crowding, 4, "5 people per meter, over your limit of 4 people per meter"),
    (:dependence, 1, "2 people, over your limit of 1 person"),
    (:area(200), 200, "201 people, over your limit of 200 people"),
  ]
  for (rule, limit, text) in cases {
    expect texts(rule, limit) == []
    expect texts(rule, limit + 1) == [text]
  }
}

test "large amounts are written in full" {
  expect texts(:walk, 1_234_500_000) == ["1234.5 m, over your limit of 10.0 m"]
  expect texts(:dependence, 12_345) == ["12,345 people, over your limit of 1 person"]
}

expect people_per_meter(170, 850) == 200
expect people_per_meter(171, 850) == 202
