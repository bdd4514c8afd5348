// The layers of the floor plan, from the paper up. Their colors are in site/styles/drawing.css.
import ../rules/building { Building }
import ../rules/evacuation { Evacuation }
import ../rules/floor { Floor, Tile, Use }
import ../rules/grid { Scale, Square }
import ./paths { Point }
import ./placement
import ./streams
import ./walkers

const exit_colors = 6

pub fn color_of(exit: Size) -> HtmlName { "exit-color-{exit % exit_colors}" }

pub view Paper() {
  live lines = List
      .filled_by(grid.columns / 2, i => "M{i * 2 * paths.side} 0V{paths.height}")
      .join("")
    + List.filled_by(grid.rows / 2, i => "M0 {i * 2 * paths.side}H{paths.width}").join("")

  <rect class="paper" width={paths.width} height={paths.height}/>
  <path class="grid-lines" d={@lines}/>
}

fn path_of(tile: Tile, painted: Floor) -> Text {
  var squares = List<Square>()
  for square, found in painted.tiles {
    if found == tile { squares.push(square) }
  }

  paths.fill(squares)
}

pub view Structure(painted: Floor) {
  for use in Use.all {
    <path class="use use-{use.name}" d={path_of(:room(use), painted)}/>
  }
  <path class="walls" d={path_of(:wall, painted)}/>
  <path class="doors" d={path_of(:door, painted)}/>
}

pub view Routes(site: Building, run: Evacuation) {
  for index, stream in streams.streams(site, run) key index {
    <path class="stream {color_of(stream.exit)}" stroke-width={stream.thickness} d={stream.path}/>
  }
}

// Draws everyone as they are after walking this many millimeters.
pub view People(site: Building, run: Evacuation, walked: Int = 0) {
  live trapped = run.headcount.trapped.map(person => paths.middle(person.square))

  for exit, points in walkers.after(walked, site, run) key exit {
    <path class="people {color_of(exit)}" d={paths.dots(points)}/>
  }
  <path class="people trapped" d={paths.dots(@trapped)}/>
}

pub view Exits(site: Building, blocked: Size?) {
  for index, exit in site.exits key index {
    at = placement.outside(exit.squares, site.floor)
    <g class="exit {color_of(index)}" class.blocked={blocked == index}>
      <path d={paths.fill(exit.squares)}/>
      <g transform={moved_to(at)}>
        <rect x="-9" y="-9" width="18" height="18" rx="4"/>
        <text>{exit.tag}</text>
        if blocked == index { <path class="strike" d="M-11 11L11 -11"/> }
      </g>
    </g>
  }
}

// A room of fewer squares than this has no space for its label.
const smallest_labeled_room = 12

pub view Labels(site: Building) {
  for index, door in site.doors key index {
    <text class="door-tag" transform={moved_to(placement.along(door.squares, -14))}>
      {door.tag}
    </text>
  }
  for index, room in site.rooms key index {
    if room.squares.size < smallest_labeled_room { continue }
    <g class="room-label" transform={moved_to(placement.inside(room.squares, site.floor))}>
      <text class="room-name" y={if room.people > 0 { -5 } else { 0 }}>
        {room.name}
      </text>
      if room.people > 0 {
        <text y="6">{room.people.with_noun("person", "people")}</text>
      }
    </g>
  }
}

pub view ScaleBar(scale: Scale) {
  live length = 5000 * paths.side / scale.millimeters

  <g class="scale-bar" transform={moved_to(Point { x: 10, y: paths.height - 9 })}>
    <path d="M0 -4V0H{@length}V-4"/>
    <text x={@length + 14} y="-2">"5 m"</text>
  </g>
}

pub fn moved_to(point: Point) -> Text { "translate({point.x} {point.y})" }
