// Which run of the check is shown, and which finding is picked out.
import ../rules/grid { Square }
import ../rules/limits { Warning }
import ./document

// Both are remembered by their squares, since painting changes the numbers of exits and findings.
var blocked_square: Square? = none
var picked_squares: List<Square> = []

pub live blocked = exit_at(@blocked_square)
pub live findings = document.report.findings()

pub live picked =
  @findings.first_where(it => document.report.squares_of(it.place) == @picked_squares)

fn exit_at(square: Square?) -> Size? { document.report.site.exit_regions.index_at(try square) }

pub fn block(exit: Size?) {
  @blocked_square = exit.map(index => document.report.site.exits[index].squares[0])
  clear_pick()
}

pub fn clear_pick() { @picked_squares = [] }

// Goes to the run in which the warning arose.
pub fn show(warning: Warning) {
  block(warning.reading.blocked)
  @picked_squares = document.report.squares_of(document.report.spot_of(warning.reading.place))
}
