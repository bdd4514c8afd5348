// Tells how far a corridor runs, so that it's listed once as an only way out. Here a corridor is
// any narrow floor, whatever its use.
import ./building { Building }
import ./flooding { flood }
import ./floor { Floor }
import ./gaps { widest_gap }
import ./grid { Direction, Square, marked, square_count }

// A cross section is the floor along a row or a column from one wall, door or exit to the next, if
// that's at most 3 m. It needn't be a gap, so a corridor goes on past a door in its side.
pub type Corridors { cross_sections: Set<List<Square>>, is_narrow: List<Bool> }

// `in_gaps` has the squares of gaps that are narrow floor too, as a slanting one is.
pub fn find(site: Building, in_gaps: [Square]) -> Corridors {
  sections = cross_sections(site, :east) + cross_sections(site, :south)
  is_narrow = marked(sections.flat_map(squares => squares) + in_gaps)
  Corridors { cross_sections: Set.of(sections), is_narrow }
}

pub fn Corridors.has_cross_section(self, squares: [Square]) -> Bool { @cross_sections.has(squares) }

// The whole corridor that has these squares, with its doors and exits. It goes on through those.
pub fn Corridors.around(self, squares: [Square], floor: Floor) -> List<Square> {
  flood(squares, grid.sides, (_, to) => @is_narrow[to] or floor.at(to) is :door | :exit)
}

fn cross_sections(site: Building, direction: Direction) -> List<List<Square>> {
  var found = List<List<Square>>(), is_seen = List.filled(square_count, false)
  for start in 0..square_count {
    var section = List<Square>(), next: Square? = start
    while next is some(square) and not is_seen[square] and site.floor.at(square) is :room(_) {
      is_seen[square] = true
      section.push(square)
      next = grid.neighbor(square, direction)
    }

    if 0 < section.size * site.scale.millimeters <= widest_gap { found.push(section) }
  }

  found
}
