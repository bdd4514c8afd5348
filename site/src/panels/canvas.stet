// The drawing as something to paint on, with a pointer or the keys. fingers.stet says what a touch
// does.
import extra/zoomable { Zoom, Zoomable }
import ../drawing/attention
import ../drawing/floor_plan { FloorPlan }
import ../drawing/layers
import ../drawing/paths
import ../rules/grid { Column, Direction, Row, Square }
import ../rules/painting { Stroke }
import ../state/document
import ../state/drill
import ../state/editor
import ../state/review
import ./fingers
import ./following
import ./frame
import ./tracing

var zoom = Zoom()

// A pointer that's dragged off the paper stays on its nearest square.
fn square_under(event: PointerEvent) -> Square {
  column = (event.x / event.width * F64(grid.columns)).floor().to_int_clamped(0, grid.columns - 1)
  row = (event.y / event.height * F64(grid.rows)).floor().to_int_clamped(0, grid.rows - 1)
  grid.square_at(Column(column), Row(row))
}

// While a painting tool is in hand, presses are kept from the frame, which would pan or zoom.
fn press(event: PointerEvent) {
  if event.button != 0 { return editor.cancel() }
  editor.point_at(square_under(event))
  if editor.tool == :inspect { return }
  event.stop_propagation()
  if event.touch { fingers.press(event) } else { editor.begin() }
}

fn move(event: PointerEvent) {
  editor.point_at(square_under(event))
  if event.touch and fingers.move(event, @zoom) is some(pinched) { @zoom = pinched }
}

fn step(direction: Direction) {
  editor.step(direction)
  square = editor.cursor else return
  box = frame.box() else return
  buttons = frame.buttons() else return
  @zoom = following.showing(square, @zoom, box, buttons)
}

fn press_key(event: KeyEvent) {
  match event.key {
    "ArrowUp" => step(:north)
    "ArrowRight" => step(:east)
    "ArrowDown" => step(:south)
    "ArrowLeft" => step(:west)
    " " | "Enter" if event.repeat => {}
    " " | "Enter" => if editor.is_painting { editor.finish() } else { editor.begin() }
    else => return
  }

  event.prevent_default()
  event.stop_propagation()
}

pub view Canvas() {
  <Zoomable label="Zoomable floor plan" zoom={edit @zoom} fills most={frame.most_zoom}>
    <div
      class="canvas"
      class.painting={editor.tool != :inspect}
      role="application"
      aria-label="Floor. Arrow keys move, and Space starts and ends a stroke."
      tabindex="0"
      on.mount={fingers.watch()}
      on.pointerdown={press(event)}
      on.pointermove={move(event)}
      on.pointerup={
        fingers.lift(event)
        editor.finish()
      }
      on.pointercancel={
        fingers.cancel(event)
        editor.cancel()
      }
      on.pointerleave={if not editor.is_painting and not event.touch { editor.point_at(none) }}
      on.keydown={press_key(event)}
      on.blur={editor.cancel()}
    >
      <FloorPlan report={document.report} blocked={review.blocked} aria-hidden="true">
        <layers.People
          site={document.report.site}
          run={document.report.run(review.blocked)}
          walked={drill.millimeters}
        />
        if review.picked is some(finding) {
          <attention.Spotlight report={document.report} place={finding.place}/>
        }
        if review.holding_place is some(place) {
          <attention.Spotlight report={document.report} place={place}/>
        }
        if editor.stroke is some(stroke) {
          if stroke.tool == :inspect {
            <Trail from={stroke.to}/>
          } else {
            <Preview stroke={stroke}/>
          }
        }
      </FloorPlan>
      <tracing.Overlay/>
    </div>
  </Zoomable>
}

view Trail(from: Square) {
  live walk = document.report.run(review.blocked).routes.walk(from)

  <path class="cursor" d={paths.outline([from])}/>
  if not @walk.is_empty() { <path class="trail" d={paths.line(@walk)}/> }
}

view Preview(stroke: Stroke) {
  live tiles = stroke.tiles(document.current.floor)
  live walls = @tiles.filter((_, tile) => tile == :wall).keys()

  <g class="preview preview-{stroke.tool.name} use use-{stroke.use.name}">
    <path d={paths.fill(@tiles.keys())}/>
    <path class="walls" d={paths.fill(@walls)}/>
    <path
      class="cursor"
      d={paths.outline(if @tiles.is_empty() { [stroke.to] } else { @tiles.keys() })}
    />
  </g>
}
