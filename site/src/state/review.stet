// Which run of the check is shown, and which finding or cut room is picked out.
import ../rules/grid { Square }
import ../rules/limits { Place, Warning }
import ./capacity_worker
import ./document

// All are remembered by their squares, since painting changes the numbers of places and findings.
var blocked_square: Square? = none
var picked_squares: List<Square> = []
var cut_room_square: Square? = none

pub live blocked = exit_at(@blocked_square)
pub live findings = document.report.findings()

pub live picked =
  @findings.first_where(it => document.report.squares_of(it.place) == @picked_squares)

pub live cut_room = room_at(@cut_room_square)

// What holds that room back, as long as it does so in the run that's shown.
pub live holding_place = place_holding(@cut_room)

fn room_at(square: Square?) -> Size? { document.report.site.room_regions.index_at(try square) }

fn place_holding(room: Size?) -> Place? {
  index = try room
  match try (try capacity_worker.current).shares[index].held_by {
    :no_way_out => :room(index)
    :limit(warning) => if warning.reading.blocked == @blocked {
      warning.reading.place
    } else {
      none
    }
  }
}

fn exit_at(square: Square?) -> Size? { document.report.site.exit_regions.index_at(try square) }

pub fn block(exit: Size?) {
  @blocked_square = exit.map(index => document.report.site.exits[index].squares[0])
  clear_pick()
}

pub fn clear_pick() { (@picked_squares, @cut_room_square) = ([], none) }

// Goes to the run in which the warning arose.
pub fn show(warning: Warning) {
  block(warning.reading.blocked)
  @picked_squares = document.report.squares_of(document.report.spot_of(warning.reading.place))
}

// Goes to the run in which the room is held back.
pub fn show_cut_room(room: Size) {
  hold = (capacity_worker.current else return).shares[room].held_by else return
  block(if hold is :limit(warning) { warning.reading.blocked } else { none })
  @cut_room_square = document.report.site.rooms[room].squares[0]
}
