// The painting tools, and the uses that a room can have.
import icons { Icon }
import ../rules/floor { Use }
import ../rules/painting { Tool }
import ../state/editor

pub data ToolGuide { label: Text, key: Text, hint: Text }

pub fn guide_to(tool: Tool) -> ToolGuide {
  (label, key, hint) = match tool {
    :inspect =>
      ("Inspect", "i", "Point at the floor to see the walk from there. Pick a tool to paint.")
    :room => ("Room", "r", "Drag a box to make a walled room. Start on a wall to share it.")
    :wall => ("Wall", "w", "Drag a line, at any angle.")
    :door => ("Door", "d", "Drag along a wall between two rooms.")
    :exit => ("Exit", "e", "Drag along an outside wall, or where a protected stair begins.")
    :area => ("Floor", "a", "Drag a box of floor. It paints over walls too, to open them up.")
    :fill => ("Fill", "f", "Click a room to change its use, or a walled space to give it one.")
    :erase => ("Erase", "x", "Drag a box to clear it. Nobody walks on bare paper.")
  }

  ToolGuide { label, key, hint }
}

fn icon_of(tool: Tool) -> icons.Drawing {
  match tool {
    :inspect => icons.footprints
    :room => icons.square
    :wall => icons.brick_wall
    :door => icons.door_closed
    :exit => icons.log_out
    :area => icons.paint_roller
    :fill => icons.paint_bucket
    :erase => icons.eraser
  }
}

pub view Toolbar() {
  <div class="tools" role="group" aria-label="Tools">
    for tool in Tool.all {
      guide = guide_to(tool)
      <button
        class="ghost"
        aria-pressed={editor.tool == tool}
        data-tip={guide.label}
        data-tip-keys={guide.key.upper_ascii()}
        on.click={editor.pick_tool(tool)}
      >
        <Icon name={icon_of(tool)}/>
        {guide.label}
      </button>
    }
  </div>
}

// This is the drawing's legend too, so it stays in sight whichever tool is in hand.
pub view UsePicker() {
  live takes_use = editor.tool is :room | :area | :fill

  <div class="uses" role="group" aria-label="Room use">
    for use in Use.all {
      <button
        class="plain"
        aria-pressed={@takes_use and editor.use == use}
        on.click={
          editor.pick_use(use)
          if not @takes_use { editor.pick_tool(:fill) }
        }
      >
        <Swatch use={use}/>
        {use.label}
      </button>
    }
  </div>
}

pub view Swatch(use: Use) {
  <span class="swatch use use-{use.name}"></span>
}
