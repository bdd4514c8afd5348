// A line that says what the tool does, how large the stroke is, or what's under the cursor.
import ../rules/evacuation
import ../rules/grid { Square }
import ../rules/headcount
import ../rules/painting { Stroke }
import ../rules/walks
import ../rules/wording
import ../state/document
import ../state/drill
import ../state/editor
import ../state/review
import ./toolbar

pub view Readout() {
  <p class="readout" aria-live={if drill.is_playing { "off" } else { "polite" }}>
    {describe() else toolbar.guide_to(editor.tool).hint}
  </p>
}

fn describe() -> Text? {
  if drill.is_playing { return describe_drill() }
  stroke = try editor.stroke
  if stroke.tool == :inspect { return describe_walk(stroke.to) }
  if editor.is_painting and stroke.tool != :fill { describe_size(stroke) } else { none }
}

fn describe_size(stroke: Stroke) -> Text {
  (across, down) = stroke.extent()
  side = document.current.scale.millimeters
  size = if stroke.tool is :door | :exit {
    "{wording.width(max(across, down) * side)} wide"
  } else {
    "{wording.meters(across * side)} × {wording.meters(down * side)}"
  }

  "{toolbar.guide_to(stroke.tool).label}: {size}. Escape cancels."
}

fn describe_walk(square: Square) -> Text? {
  (site, run) = (document.report.site, document.report.run(review.blocked))
  place = try document.report.place_at(square)
  name = wording.place_name(document.report, place)
  walk = evacuation.walk_from(square, run.routes, site.scale) else return "{name}: no way out"
  exit = try headcount.exit_from(square, run.routes, site.exit_regions)
  length = wording.walk(document.report, run, place, Size(walk.length))
  "{name}: {length} to exit {site.exits[exit].tag}"
}

fn describe_drill() -> Text {
  micrometers = Size(drill.millimeters * 1000)
  walked = match document.current.limits.walks_in {
    :meters => walks.rounded_down(micrometers, :decimeter)
    :feet => walks.nearest(micrometers, :foot)
  }

  walking = drill.still_walking.with_noun("person is", "people are")
  "After {walked.text()}, {walking} still walking."
}
