import ./helpers/drafting { drawn, plan_of }
import ./helpers/generators { generated_plan, pillared_plan }
import ./helpers/geometry { numbers }
import ./model
import ./overloads { gaps_to_judge }
import ./plan
import ./building

// The widths of the gaps that have the first standing square.
fn widths_at(picture: Str) -> List<Int> {
  site = building.survey(plan_of(drawn(picture)))
  marked = site.floor.tiles.find(:room(:standing)) else panic("no square is marked")
  gaps_to_judge(site).filter(gap => gap.squares.has(marked)).map(gap => gap.width)
}

test "a gap is up to 3 m from wall to wall, and a door may fill part of it" {
  expect widths_at("#.s.#\n#...#\n#...#\n#...#") == [3000]
  expect widths_at("#.s..#\n#....#\n#....#\n#....#") == []
  expect widths_at("....#....\n....D....\n....s....\n....#....") == [2000]
}

test "a line that ends at a door or an exit isn't a gap" {
  for end in ["D.....", "E"] {
    beside = "#.{end}\n".repeat(4)
    expect widths_at("{beside}#s{end}\n{beside}") == []
  }
}

test "there's a gap between an exit's jamb and a partition that stops short of that exit" {
  picture = """

    #EEEEEE#####
    #..........#
    #..#.......#
    #..#.......#
    """
  site = building.survey(plan.Plan { floor: drawn(picture) })
  expect gaps_to_judge(site)
    .any(gap => numbers(gap.squares) == [150, 149, 148, 220] and gap.width == 1600)
}

test "there's a gap between two pillars, at any angle" {
  open = ".........\n".repeat(3)
  expect widths_at("{open}...#.....\n....s....\n.....#...\n{open}") == [1450]
}

test "the gaps are just those of a slow model" (seed: u64) {
  for source in [generated_plan(seed), pillared_plan(seed)] {
    found = gaps_to_judge(building.survey(source)).map(gap => (numbers(gap.squares), gap.width))
    expected = model.wall_to_wall(model.tiles_of(source.floor), source.scale.millimeters)
    expect found.sorted() == expected.map(span => (span.squares, span.width)).sorted()
  }
}
