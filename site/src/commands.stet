// The keyboard shortcuts.
import widgets/shortcuts { Command }
import ./panels/help
import ./panels/toolbar
import ./rules/painting { Tool }
import ./sheet/preview
import ./state/document
import ./state/editor
import ./state/review

pub type Action = pick(Tool) | cancel | undo | redo | help

pub fn all() -> List<Command<Action>> {
  tools = Tool.all.map(tool => {
    guide = toolbar.guide_to(tool)
    Command { id: Action.pick(tool), label: guide.label, keys: shortcuts.Keys(guide.key) }
  })

  tools + [
    Command { id: Action.cancel, label: "Cancel, or go back", keys: "escape" },
    Command { id: Action.undo, label: "Undo", keys: "mod+z" },
    Command { id: Action.redo, label: "Redo", keys: "mod+shift+z" },
    Command { id: Action.help, label: "Help", keys: "?" },
  ]
}

// Every command drops a stroke that's half made.
pub fn run(command: Action) {
  editor.cancel()
  match command {
    :pick(tool) => editor.pick_tool(tool)
    :cancel => {
      review.clear_pick()
      preview.close()
    }
    :undo => document.go_back()
    :redo => document.go_forward()
    :help => help.open()
  }
}
