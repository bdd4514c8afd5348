import ./helpers { drawn, jumbled }

fn sizes(picture: Str, kind: Kind) -> List<Int> {
  find(drawn(picture), kind).all.map(squares => Int(squares.size))
}

fn width(picture: Str, kind: Kind) -> Int {
  floor = drawn(picture)
  squares_across(floor, find(floor, kind).all[0])
}

test "a room ends at a wall, a door or another use" {
  expect sizes("ss#sDss\nss#s#tt\n###s#tt", :room) == [4, 3, 2, 4]
  expect sizes("s#\n#s", :room) == [1, 1]
}

test "exits join at a corner, and doors don't" {
  expect sizes("E.\n.E", :exit) == [2]
  expect sizes("D.\n.D", :door) == [1, 1]
}

test "an opening is measured across, however thick its wall is" {
  expect width("#EEE#\n.....", :exit) == 3
  expect width("#E#\n#E#\n#E#\n...", :exit) == 1
  expect width(".####.\n.DDDD.\n.DDDD.\n.####.", :door) == 2
}

test "the part of an opening that faces a wall isn't counted" {
  expect width("EEEE\n.###", :exit) == 1
  expect width("....\nDDDD\n..##", :door) == 2
}

test "each square is in just one region, which knows it" (dice: [u8; 63], kind: Kind) {
  floor = jumbled(dice)
  regions = find(floor, kind)
  expect regions.all.sum(squares => squares.size)
    == floor.tiles.count(tile => kind_of(tile) == kind)
  for index, squares in regions.all {
    expect squares.all(square => regions.index_at(square) == index)
  }
}
