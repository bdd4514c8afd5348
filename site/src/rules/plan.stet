// Everything that the inspector has painted or entered.
import json { Json }
import ./floor { Floor, Use }
import ./grid { Scale, Square }
import ./limits { Limits }
import ./numbers
import ./occupants { Allowance }

pub type Millimeters = Int where 100 <= it <= 99_999

pub const allowed_widths = "Enter a whole number from 100 to 99,999 mm, or leave it blank."

// A blank is allowed, and means that no width was measured.
pub fn read_width(typed: Str) -> Millimeters?? {
  if typed.is_blank() { return some(none) }
  some(some(try Millimeters.of(try numbers.read(typed))))
}

// A name belongs to whichever room has its square.
pub data RoomName { square: Square, name: Text }

// A width from a tape measure, for the door or exit that's painted on exactly these squares.
pub data MeasuredWidth { squares: List<Square>, millimeters: Millimeters }

// The most people that all of a floor's counts may come to.
pub const most_counted = 50_000

pub type Count = Int where 0 <= it <= most_counted

pub const all_counts_rule = "All counts together may be at most {most_counted.with_commas()}."
pub const allowed_counts = "Enter a whole number from 0, or leave it blank. {all_counts_rule}"

// A blank is allowed, and brings back the area's figure. This doesn't use `numbers.read`, since a
// count's field, unlike the others, refuses a plus, a decimal mark and other scripts' digits.
pub fn read_count(typed: Str) -> Count?? {
  if typed.is_blank() { return some(none) }
  some(some(try Count.of(try numbers.read_digits(typed.trim()))))
}

// A number of people that was entered. It belongs to whichever room has its square.
pub data RoomCount { square: Square, people: Count }

pub type Counts = List<RoomCount> where it.sum(count => Int(count.people)) <= most_counted

pub data Plan {
  name: Text = "",
  floor: Floor,
  scale: Scale = :half_meter,
  limits: Limits = Limits {},
  allowances: Map<Use, Allowance> = Map(),
  room_names: List<RoomName> = [],
  widths: List<MeasuredWidth> = [],
  counts: Counts = [],
}

pub Plan is Json { is_saved = true }

// The local limits and areas stay the same from one building to the next, so a new floor keeps
// them.
pub fn Plan.with_limits_and_areas_of(self, other: Plan) -> Plan {
  Plan { ..self, limits: other.limits, allowances: other.allowances }
}

// These are examples, for use until the inspector enters the local ones.
table usual_allowance(use: Use) -> Allowance? {
  :corridor  => none
  :standing  => 0.5
  :seating   => 0.65
  :dining    => 1.4
  :stage     => 1.5
  :classroom => 2
  :office    => 10
  :kitchen   => 7
  :storage   => 30
}

// It's none for a corridor, which people only pass through.
pub fn Plan.allowance(self, use: Use) -> Allowance? {
  claim (result is none) == (use == :corridor)
  claim if use != :corridor and @allowances.get(use) is some(entered) { result == entered }

  usual = try usual_allowance(use)
  @allowances.get(use) else usual
}

pub fn Plan.name_of(self, room: [Square]) -> Text? {
  @room_names.first_where(it => room.has(it.square))?.name
}

// A blank name gives the room its usual one again.
pub fn Plan.name_room(edit self, room: [Square], name: Str) {
  @room_names.retain(it => not room.has(it.square))
  if not name.is_blank() {
    @room_names.push(RoomName { square: room[0], name: name.trim() })
  }
}

pub fn Plan.count_of(self, room: [Square]) -> Count? {
  claim match result {
    some(people) => any it in @counts { room.has(it.square) and it.people == people }
    none => every it in @counts { not room.has(it.square) }
  }

  @counts.first_where(it => room.has(it.square))?.people
}

// Returns false, and changes nothing, if the floor's counts would come to too many.
pub fn Plan.set_count(edit self, room: [Square], count: Count?) -> Bool {
  require room.size > 0
  spec others = (old @counts).filter(it => not room.has(it.square))
  claim result == (others.sum(it => Int(it.people)) + (count else 0) <= 50_000)
  claim if result { @count_of(room) == count } else { identical(self, old self) }
  claim every other: List<Square> {
    (any square in other { room.has(square) }) or @count_of(other) == (old self).count_of(other)
  }

  claim identical(self, Plan { ..old self, counts: @counts })

  var counts = @counts.filter(it => not room.has(it.square))
  if count is some(people) { counts.push(RoomCount { square: room[0], people }) }
  @counts = Counts.of(counts) else return false
  true
}

pub fn Plan.measured_width(self, opening: [Square]) -> Millimeters? {
  claim match result {
    some(width) => any it in @widths { it.squares == opening and it.millimeters == width }
    none => every it in @widths { it.squares != opening }
  }

  @widths.first_where(it => it.squares == opening)?.millimeters
}

pub fn Plan.set_width(edit self, opening: [Square], width: Millimeters?) {
  claim @measured_width(opening) == width
  claim every other: List<Square> {
    other == opening or @measured_width(other) == (old self).measured_width(other)
  }

  @widths.retain(it => it.squares != opening)
  if width is some(millimeters) {
    @widths.push(MeasuredWidth { squares: opening, millimeters })
  }
}
