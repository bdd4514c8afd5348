// The proof that to find every straight gap is to miss no narrow line from wall to wall. The
// verdict's claim is worded by those lines, so that it doesn't rest on how a Gap is filled in.
part of straight_gaps

pub spec fn has_every_straight_one(found: [Gap], site: Building) -> Bool {
  every line: List<Square> {
    if is_straight(site, line) {
      any gap in found {
        gap.squares == line and gap.width == line.size * site.scale.millimeters
      }
    }
  }
}

pub proof fn no_line_is_missed(found: [Gap], site: Building) {
  require every gap: Gap {
    if is_straight_gap(gap, site) { found.has(gap) }
  }

  claim has_every_straight_one(found, site)

  prove every line: List<Square> {
    if is_straight(site, line) {
      any gap in found {
        gap.squares == line and gap.width == line.size * site.scale.millimeters
      }
    }
  } by {
    if is_narrow(site, line) and is_wall_to_wall(site.floor, line, :east, :west) {
      a_line_has_a_gap(line, :east, :west, site)
    }

    if is_narrow(site, line) and is_wall_to_wall(site.floor, line, :south, :north) {
      a_line_has_a_gap(line, :south, :north, site)
    }
  }
}

proof fn a_line_has_a_gap(line: List<Square>, ahead: Direction, back: Direction, site: Building) {
  require is_narrow(site, line) and is_wall_to_wall(site.floor, line, ahead, back)
  claim any gap: Gap { gap.squares == line and is_along(gap, ahead, back, site) }

  spec room = line.filter_map(square => site.room_regions.index_at(square)).first()
  prove room is not none
  if room is some(first) {
    spec gap = Gap {
      room: first,
      squares: line,
      width: line.size * site.scale.millimeters,
      from: spot_of(line[0]).toward(back),
      to: spot_of(line[line.size - 1]).toward(ahead),
    }

    prove is_along(gap, ahead, back, site)
  }
}
