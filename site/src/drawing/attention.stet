// The red marks on the floor plan.
import ../rules/inspection { Finding, Inspection }
import ../rules/limits { Place }
import ./layers
import ./paths { Point }
import ./placement

// Shades the floor that's too far from an exit, and the rooms that have no way out.
pub view Shading(report: Inspection, blocked: Size?) {
  live too_far = report.too_far(blocked)
  live sealed =
    report.run(blocked).trapped_by_room().keys().flat_map(room => report.site.rooms[room].squares)

  <path class="too-far" d={paths.hatch(@too_far)}/>
  <path class="sealed" d={paths.fill(@sealed)}/>
}

// Numbers each finding. Those that only arise in another run are faint, unless `is_summary`.
pub view Marks(report: Inspection, blocked: Size?, is_summary: Bool) {
  live in_run = report.warnings_in(blocked)
  live current = @in_run.map(warning => report.spot_of(warning.reading.place))

  for finding in report.findings() {
    is_current = @current.has(finding.place)
    <g class="mark" class.faint={not is_current and not is_summary}>
      match finding.place {
        :room(room) => {
          squares = report.squares_of(finding.place)
          if finding.warnings.any(warning => warning.reading.rule is :area(_)) {
            <path class="ring" d={paths.outline(squares)}/>
          }

          // A long walk is drawn as it is in this run, or else in the first that has one.
          long = (@in_run + finding.warnings).filter(warning => warning.is_long_walk_from(room))
          run = report.run(long.first()?.reading.blocked)
          if not long.is_empty() and run.longest_walks[room] is some(walk) {
            if run.blocked == blocked or is_summary {
              <path class="long-walk" d={paths.line(run.routes.walk(walk.start))}/>
            }
            <Number number={finding.number} at={paths.middle(walk.start)}/>
          } else {
            <Number number={finding.number} at={paths.middle(squares[0])}/>
          }
        }
        else => {
          squares = finding.warnings.flat_map(warning => report.squares_of(warning.reading.place))
          <path class="ring" d={paths.outline(squares)}/>
          <Number number={finding.number} at={placement.along(squares, 16)}/>
        }
      }
    </g>
  }
}

view Number(number: Int, at: Point) {
  <g class="pin" transform={layers.moved_to(at)}>
    <circle r="8.5"/>
    <text>"{number}"</text>
  </g>
}

// Picks out one place, and the floor that depends on it.
pub view Spotlight(report: Inspection, place: Place) {
  if report.passage_at(place) is some(passage) {
    <path class="dependent" d={paths.fill(passage.cut_off)}/>
  }
  <path class="spotlight" d={paths.outline(report.squares_of(place))}/>
}
