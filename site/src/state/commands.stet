// The keyboard's shortcuts. The same list feeds the buttons' tooltips and the help sheet.
import widgets/shortcuts { Command }
import ../editing/tools { Tool }
import ../model/geometry { Point }
import ./editor
import ./store

pub type Action = use(Tool) | escape | delete | undo | redo | zoom_in | zoom_out | show_all

pub const commands: List<Command<Action>> = [
  Command { id: :use(:select), label: "Select", keys: "v" },
  Command { id: :use(:wet_floor), label: "Wet floor", keys: "f" },
  Command { id: :use(:wet_wall), label: "Wet wall", keys: "w" },
  Command { id: :use(:room), label: "Room", keys: "r" },
  Command { id: :use(:opening), label: "Opening", keys: "o" },
  Command { id: :use(:cabinet), label: "Cabinet", keys: "c" },
  Command { id: :escape, label: "Cancel, or select nothing", keys: "escape" },
  Command { id: :delete, label: "Delete what's selected", keys: "delete" },
  Command { id: :delete, label: "Delete what's selected", keys: "backspace" },
  Command { id: :undo, label: "Undo", keys: "mod+z" },
  Command { id: :redo, label: "Redo", keys: "mod+shift+z" },
  Command { id: :zoom_in, label: "Zoom in", keys: "plus" },
  Command { id: :zoom_out, label: "Zoom out", keys: "-" },
  Command { id: :show_all, label: "Show the whole plan", keys: "0" },
]

pub fn command_for(wanted: Action) -> Command<Action> {
  commands.first_where(it => it.id == wanted) else panic("each action has a command")
}

pub fn run(chosen: Action) {
  if editor.is_reporting {
    if chosen == :escape { editor.show_report(false) }
    return
  }

  // Any other command would change the plan under the pointer.
  if editor.drag is not none {
    if chosen is :escape | :undo { editor.cancel_drag() }
    return
  }

  match chosen {
    :use(tool) => editor.choose_tool(tool)
    :escape => {
      editor.choose_tool(:select)
      editor.select(none)
    }
    :delete => editor.delete_selected()
    :undo => store.undo()
    :redo => store.redo()
    :zoom_in => editor.zoom(1.25)
    :zoom_out => editor.zoom(0.8)
    :show_all => editor.show_whole_plan()
  }
}

// The arrows aren't commands of the whole page, since tabs and dividers use them too.
pub fn nudge_by_key(event: KeyEvent) {
  step = if event.shift { 12 } else { 1 }
  match event.key {
    "ArrowLeft" => editor.nudge(Point { x: -step, y: 0 })
    "ArrowRight" => editor.nudge(Point { x: step, y: 0 })
    "ArrowUp" => editor.nudge(Point { x: 0, y: -step })
    "ArrowDown" => editor.nudge(Point { x: 0, y: step })
    else => return
  }

  event.prevent_default()
}
