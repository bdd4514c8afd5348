test "a number reads with or without its decimals, its commas and a plus" {
  for typed in ["1200.5", "1,200.50", "1200,5", " +01200.5 ", "١٢٠٠.٥", "１２００.5"] {
    expect read(typed, places: 2) == 120_050
  }

  expect ["7", "7.", ".7", "0,07", "7,000"].map(typed => read(typed, places: 2))
    == [700, 700, 70, 7, 700_000]
}

test "anything else is refused, and nothing is rounded" {
  for typed in [
    "", " ", ".", ",", "-1", "++1", "lots", "1 2", "1e2", "1.25", "1.000", "0,650", "12,34,567",
    "1.2.3", "1,2.3", "1.2,3", "9".repeat(30),
  ] {
    expect read(typed, places: 1) is none
  }

  expect read("82.5") is none and read("82,5") is none
}

test "a number reads back from how it's written" (number: u32) {
  expect read("{number}") == Int(number) and read(Int(number).with_commas()) == Int(number)
  expect read("{number / 100}.{Int(number % 100).zero_pad(2)}", places: 2) == Int(number)
}
