import ./helpers/drafting { drawn }
import ./helpers/generators { jumbled }

fn sizes(picture: Str, kind: Kind) -> List<Int> {
  find(drawn(picture), kind).all.map(squares => Int(squares.size))
}

fn width(picture: Str, kind: Kind) -> Int {
  floor = drawn(picture)
  squares_across(floor, find(floor, kind).all[0])
}

test "a room ends at a wall, a door or another use" {
  expect sizes("ss#sDss\nss#s#tt\n###s#tt", :room) == [4, 3, 2, 4]
  expect sizes("s#\n#s", :room) == [1, 1]
}

test "exits join at a corner, and so do doors unless a wall meets them there" {
  expect sizes("E.\n.E", :exit) == [2] and sizes("E#\n.E", :exit) == [2]
  expect sizes("D.\n.D", :door) == [2] and sizes("D#\n.D", :door) == [1, 1]
  expect sizes("s.\n.s", :room) == [1, 1, 1, 1]
}

test "an opening is measured across, however thick its wall is" {
  expect width("#EEE#\n.....", :exit) == 3
  expect width("#E#\n#E#\n#E#\n...", :exit) == 1
  expect width(".####.\n.DDDD.\n.DDDD.\n.####.", :door) == 2
}

test "the part of an opening that faces a wall isn't counted" {
  expect width("EEEE\n.###", :exit) == 1
  expect width("....\nDDDD\n..##", :door) == 2
}

test "an opening that juts into a room is only as wide as its hole" {
  expect width(".D.\n#D#\n.D.", :door) == 1
  expect width(" E \n#E#\n.E.\n.E.\n.E.", :exit) == 1
}

test "a stair is as wide as it's painted, in the open or against a wall" {
  expect width(".....\n.EEE.\n.....", :exit) == 3 and width("#####\n#EEE.\n.....", :exit) == 3
}

test "an opening that's dragged on past the corner of its room keeps its width" {
  expect width("#sss#\n#EEEEE", :exit) == 3 and width("#sss#\n#DDDDD\n#...#", :door) == 3
}

test "an opening that two rooms share is only as wide as the narrower share" {
  expect width("ss#ooo\nDDDDDD\n......", :door) == 2
  expect width("#ss#ooo#\n#EEEEEE#", :exit) == 2
}

test "each square is in just one region, which knows it" (dice: [u8; 63], kind: Kind) {
  floor = jumbled(dice)
  regions = find(floor, kind)
  expect regions.all.sum(squares => squares.size)
    == floor.tiles.count(tile => kind_of(tile) == kind)
  for index, squares in regions.all {
    expect squares.all(square => regions.index_at(square) == index)
  }
}

// An opening through a wall, with floor above it, and for a door below it too. `behind` of its
// squares have wall in front of them.
fn opening_in_wall(symbol: Str, wide: Int, thick: Int, behind: Int) -> List<Text> {
  front = "#{"#".repeat(behind)}{".".repeat(wide - behind)}#"
  back = (if symbol == "D" { "." } else { " " }).repeat(wide + 2)
  [front] + List.filled(thick, "#{symbol.repeat(wide)}#") + [back]
}

fn turned(lines: [Text]) -> List<Text> {
  List.filled_by(lines[0].size, column => lines.reversed().map(line => line[column]).utf8_lossy())
}

test "an opening in a wall is as wide as its clear part, whichever way it faces" {
  (wide, thick, behind) = (each(1..=4), each(1..=3), each(0..=2))
  if behind >= wide { return }
  for (symbol, kind) in [("D", Kind.door), ("E", :exit)] {
    var lines = opening_in_wall(symbol, wide, thick, behind)
    for _ in 0..4 {
      expect width(lines.join("\n"), kind) == wide - behind
      lines = turned(lines)
    }
  }
}

test "no room is given more of an opening's width than opens on it, whichever way it faces" {
  shares = [each(1..=4), each(1..=4), each(2, 5)]
  front = "#{shares.map(share => "s".repeat(share)).join("#")}#"
  for (symbol, behind, kind) in [("D", ".", Kind.door), ("E", " ", :exit)] {
    var lines: List<Text> = [front, "#{symbol.repeat(front.size - 2)}#", behind.repeat(front.size)]
    for _ in 0..4 {
      expect width(lines.join("\n"), kind) == shares.min()
      lines = turned(lines)
    }
  }
}

test "a door that opens straight onto an exit is as wide as they both are" {
  expect width("#EEE#\n#DDD#\n.....", :door) == 3 and width("#EEE#\n#DDD#\n.....", :exit) == 3
}
