// The red marks on the floor plan.
import ../rules/inspection { Finding, Inspection }
import ../rules/limits { Place }
import ./layers
import ./paths { Point }
import ./placement

// Shades the floor that's too far from an exit, and the rooms that have no way out.
pub view Shading(report: Inspection, blocked: Size?) {
  live too_far = report.too_far(blocked)
  live sealed =
    report.run(blocked).trapped_by_room().keys().flat_map(room => report.site.rooms[room].squares)

  <path class="too-far" d={paths.hatch(@too_far)}/>
  <path class="sealed" d={paths.fill(@sealed)}/>
}

// Numbers each finding. Those that only arise in another run are faint, unless `is_summary`.
pub view Marks(report: Inspection, blocked: Size?, is_summary: Bool) {
  live current = report.warnings_in(blocked).map(warning => report.spot_of(warning.reading.place))

  for finding in report.findings() {
    is_current = @current.has(finding.place)
    <g class="mark" class.faint={not is_current and not is_summary}>
      match finding.place {
        :room(room) => {
          run = report.run(if is_current { blocked } else { finding.warnings[0].reading.blocked })
          if run.longest_walks[room] is some(walk) {
            if is_current or is_summary {
              <path class="long-walk" d={paths.line(run.routes.walk(walk.start))}/>
            }
            <Number number={finding.number} at={paths.middle(walk.start)}/>
          }
        }
        else => {
          squares = finding.warnings.flat_map(warning => report.squares_of(warning.reading.place))
          <path class="ring" d={paths.outline(squares)}/>
          <Number number={finding.number} at={placement.along(squares, 16)}/>
        }
      }
    </g>
  }
}

view Number(number: Int, at: Point) {
  <g class="pin" transform={layers.moved_to(at)}>
    <circle r="8.5"/>
    <text>"{number}"</text>
  </g>
}

// Picks out one place, and the floor that depends on it.
pub view Spotlight(report: Inspection, place: Place) {
  if report.passage_at(place) is some(passage) {
    <path class="dependent" d={paths.fill(passage.cut_off)}/>
  }
  <path class="spotlight" d={paths.outline(report.squares_of(place))}/>
}
