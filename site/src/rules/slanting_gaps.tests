import ./building
import ./grid { Scale }
import ./helpers/drafting { Patch, drawn, plan_of, walled_plan }
import ./helpers/generators {
  Few, HoleSize, divided, generated_plan, hall_with_nook, pillared_plan,
}
import ./helpers/geometry { Turn, as_it_is, turned, width_across }
import ./inspection
import ./limits { Limits, PeopleLimit }
import ./overloads
import ./plan { Plan }

// Each gap's squares once they're turned, and its width.
fn judged(found: [Gap], turn: Turn) -> List<(List<Square>, Int)> {
  found.map(gap => (gap.squares.map(square => turn.of(square)).sorted(), gap.width)).sorted()
}

test "the same gaps are judged, at the same widths, however the floor is flipped or turned" (
  seed: u64,
  turn: Turn,
) {
  for source in [generated_plan(seed), pillared_plan(seed)] {
    (before, after) = (building.survey(source), building.survey(turned(source, turn)))
    expect judged(overloads.gaps_to_judge(after), as_it_is)
      == judged(overloads.gaps_to_judge(before), turn)
    expect judged(for_only_ways_out(after), as_it_is) == judged(for_only_ways_out(before), turn)
  }
}

// The widths of the gaps that are overloaded with all exits open, if the limit is one less than the
// whole crowd would make through `width`.
fn overloaded_widths(take source: Plan, width: Int) -> List<Int> {
  load = (building.survey(source).occupants.size * 1000).ceil_div(width)
  source.limits = Limits { crowding: PeopleLimit(load - 1) }
  inspection.inspect(source).warnings.filter_map(warning => {
    :gap(_, _, found) = warning.reading.place else return none
    if warning.reading.rule == :crowding { found } else { none }
  })
}

fn with_measured_openings(take source: Plan) -> Plan {
  site = building.survey(source)
  for opening in site.exits + site.doors { source.set_width(opening.squares, 9000) }

  source
}

type Across = exit | near_side_of_door | far_side_of_door

test "what a wall leaves of a measured opening is judged as a gap, wherever that wall is" (
  across: Across,
  covered: Few,
  clear: Few,
  scale: Scale,
  turn: Turn,
) {
  width = clear * scale.millimeters
  if width > 3000 { return }
  last = 11 + covered + clear
  var patches: List<Patch> = [Patch { tile: :room(:standing), from: (4, 4), to: (19, 40) }]
  if across != :exit {
    patches.push(Patch { tile: :room(:corridor), from: (21, 4), to: (36, 40) })
    patches.push(Patch { tile: :exit, from: (37, 4), to: (37, 40) })
  }

  column = if across == :far_side_of_door { 21 } else { 19 }
  patches.push(Patch {
    tile: if across == :exit { :exit } else { :door },
    from: (20, 12),
    to: (20, last),
  })

  patches.push(Patch { tile: :wall, from: (column, 12), to: (column, 11 + covered) })
  source = with_measured_openings(Plan { ..walled_plan(patches), scale })
  expect overloaded_widths(turned(source, turn), width) == [width]
}

test "an opening that no wall narrows is judged by its measured width alone, at any angle" (
  seed: u64,
  size: HoleSize,
  is_exit: Bool,
) {
  // On smaller squares, the hall or the lobby may itself be a gap.
  scale = each(Scale.half_meter, :one_meter)
  var hall = divided(seed)
  for square in hall.middle[..size] {
    hall.plan.floor.paint(square, if is_exit { :exit } else { :door })
  }

  expect overloaded_widths(with_measured_openings(Plan { ..hall.plan, scale }), 3000) == []
}

test "a measured door of one square, at a step in a slanting wall, keeps its width" (turn: Turn) {
  picture = """
    ssssssssss
    ssssssssss
    ####Dsssss
    .....#####
    ..........
    EEEEEEEEEE
    """
  source = with_measured_openings(plan_of(drawn(picture)))
  expect overloaded_widths(turned(source, turn), 1000) == []
}

test "a slanting gap in front of an exit is judged by its width, at any angle" (
  early: Few,
  deep: Few,
  scale: Scale,
  turn: Turn,
) {
  width = width_across(early, deep, scale)
  if width > 3000 { return }
  source = Plan { ..walled_plan(hall_with_nook(early, deep, early + 16)), scale }
  expect overloaded_widths(turned(source, turn), width) == [width]
}

test "a slanting gap beside an exit is an only way out, whatever is behind that exit" (
  early: Few,
  deep: Few,
  long: Few,
  has_room_behind: Bool,
  scale: Scale,
  turn: Turn,
) {
  width = width_across(early, deep, scale)
  if width > 3000 { return }
  var patches = hall_with_nook(early, deep, long)
  patches.push(Patch { tile: :exit, from: (45, 4), to: (45, 3 + deep) })
  if has_room_behind {
    patches.push(Patch { tile: :room(:corridor), from: (4, 1), to: (44, 1) })
  }

  var source = turned(Plan { ..walled_plan(patches), scale }, turn)
  source.limits = Limits { dependence: PeopleLimit(building.survey(source).occupants.size - 1) }
  warned = inspection.inspect(source).warnings.filter(it => it.reading.rule == :dependence)
  [:gap(_, _, found)] = warned.map(it => it.reading.place) else panic("there should be one gap")
  expect found == width
}

test "the same gaps are judged when a floor is moved away from the paper's edge" (seed: u64) {
  shift = grid.square_at(5, 5)
  for source in [generated_plan(seed), pillared_plan(seed)] {
    var moved = Plan { floor: Floor(), scale: source.scale }
    for square, tile in source.floor.tiles {
      if tile != :outside { moved.floor.paint(Square(square + shift), tile) }
    }

    (before, after) = (
      overloads.gaps_to_judge(building.survey(source)),
      overloads.gaps_to_judge(building.survey(moved)),
    )
    expect after.map(gap => (gap.squares, gap.width))
      == before.map(gap => (gap.squares.map(square => Square(square + shift)), gap.width))
  }
}
