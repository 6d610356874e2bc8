// The keyboard's shortcuts.
import widgets/shortcuts { Command, Keys }
import ./studio
import ./toolbox { Tool }

pub type Id = choose(Tool) | resize(Int) | undo | redo | cancel

pub const all: List<Command<Id>> = Tool.all.map(choosing) + [
  Command { id: Id.resize(-8), label: "Smaller brush", keys: "[" },
  Command { id: Id.resize(8), label: "Larger brush", keys: "]" },
  Command { id: Id.undo, label: "Undo", keys: "mod+z" },
  Command { id: Id.redo, label: "Redo", keys: "mod+shift+z" },
  Command { id: Id.cancel, label: "Take back this stroke", keys: "escape" },
]

fn choosing(tool: Tool) -> Command<Id> {
  Command { id: :choose(tool), label: tool.label, keys: Keys(tool.key) }
}

pub fn run(id: Id) {
  match id {
    :choose(tool) => toolbox.choose(tool)
    :resize(change) => toolbox.set_radius(toolbox.radius + change)
    :undo => studio.undo()
    :redo => studio.redo()
    :cancel => studio.cancel_gesture()
  }
}
