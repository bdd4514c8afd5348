import ./helpers/drafting { drawn }
import ./helpers/generators { jumbled }

test "nobody steps between walls that touch at a corner, or clips one wall's corner" {
  (top_left, bottom_right) = (square_at(0, 0), square_at(1, 1))
  expect drawn("..\n..").allows_step(top_left, bottom_right)
  for picture in [".#\n#.", ".#\n..", "..\n#.", ". \n .", ".D\nD."] {
    expect not drawn(picture).allows_step(top_left, bottom_right)
  }
}

test "a step is to the next square, and not into a wall or off the floor" {
  floor = drawn("#.DE ")
  expect floor.allows_step(1, 2) and floor.allows_step(2, 3)
  expect not floor.allows_step(1, 0) and not floor.allows_step(3, 4)
  expect not floor.allows_step(1, 3) and not floor.allows_step(1, 1)
}

test "a floor reads back from its lines" (dice: [u8; 63], use: Use, square: Square) {
  var floor = jumbled(dice)
  floor.paint(square, :room(use))
  expect Floor.from_lines(floor.to_lines()) == floor
}

test "a picture that's too large or has an unknown symbol is refused" {
  expect Floor.from_lines(["#".repeat(72)]) is not none
  expect Floor.from_lines(["#".repeat(73)]) is none
  expect Floor.from_lines(List.filled(49, Text("#"))) is none
  expect Floor.from_lines(["#?#"]) is none
}
