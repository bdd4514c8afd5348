// The tool in hand, and the stroke that's being made with it.
import widgets/toasts
import ../rules/floor { Use }
import ../rules/grid { Direction, Square }
import ../rules/painting { Stroke, Tool }
import ../rules/wording
import ./document

pub var tool = Tool.inspect
pub var use = Use.standing

// The square under the pointer, or the one that the arrow keys have reached.
pub var cursor: Square? = none

// Where the stroke began. Nothing is painted until it's finished.
var anchor: Square? = none

pub live is_painting = @anchor is not none
pub live stroke = @cursor.map(to => Stroke { tool: @tool, use: @use, from: @anchor else to, to })

pub fn pick_tool(chosen: Tool) {
  cancel()
  @tool = chosen
}

pub fn pick_use(chosen: Use) { @use = chosen }

pub fn point_at(square: Square?) { @cursor = square }

// The first press of an arrow key only brings the cursor up, in the middle of the paper.
pub fn step(direction: Direction) {
  if @cursor is some(square) {
    @cursor = grid.neighbor(square, direction) else square
  } else {
    @cursor = grid.square_at(grid.columns / 2, grid.rows / 2)
  }
}

pub fn begin() {
  if @tool != :inspect { @anchor = @cursor }
}

pub fn cancel() { @anchor = none }

pub fn finish() {
  if not @is_painting { return }
  finished = copy @stroke else return
  cancel()
  if finished.tool == :fill and finished.tiles(document.current.floor).is_empty() {
    toasts.show("Fill works inside a room, or in a space that walls close in.")
  }

  before = copy document.report.site
  document.change(it => painting.apply(edit it, finished))

  // The newest notice goes on top. They're warnings, since only three plain ones show at once.
  dropped = before.widths_dropped_by(document.current).map(wording.dropped_width)
    + before.counts_dropped_by(document.current).map(wording.dropped_count)
  for notice in dropped.reversed() {
    toasts.show(notice, kind: :warning, duration: 5s * dropped.size)
  }
}
