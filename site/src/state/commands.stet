// The keyboard's shortcuts.
import widgets/shortcuts { Command }
import ../rules/plan { Day, day_count }
import ./hand
import ./studio
import ./tools { Tool }
import ./viewpoint

pub type Order = pick(Tool) | show(Day) | switch_view | back_out | remove | undo | redo

const everywhere: List<Command<Order>> = [
  Command { id: :undo, label: "Undo", keys: "mod+z" },
  Command { id: :redo, label: "Redo", keys: "mod+shift+z" },
]

const days: List<Command<Order>> = List.filled_by(day_count, day => Command {
  id: :show(day),
  label: "Day {day + 1}",
  keys: "{day + 1}",
})

const on_the_stage: List<Command<Order>> = [
  Command { id: :pick(:select), label: "Select", keys: "v" },
  Command { id: :pick(:pole), label: "Place poles", keys: "p" },
  Command { id: :pick(:hook), label: "Place hooks", keys: "h" },
  Command { id: :pick(:string), label: "String between anchors", keys: "s" },
  Command { id: :pick(:route), label: "Draw a route", keys: "r" },
  Command { id: :switch_view, label: "Switch between 3D and above", keys: "t" },
  Command { id: :back_out, label: "Cancel a drag, or finish", keys: "escape" },
  Command { id: :remove, label: "Remove the selection", keys: "delete" },
  Command { id: :remove, label: "The same, on a Mac", keys: "backspace" },
]

pub const all_commands: List<Command<Order>> = on_the_stage + days + everywhere

var listener = shortcuts.Listener()

// Nothing on the stage is changed by a key while the stage is out of sight.
pub fn press(event: KeyEvent, is_stage_showing: Bool) {
  commands = if is_stage_showing { all_commands } else { days + everywhere }
  order = @listener.press(event, commands) else return

  // Any shortcut cancels a drag that's under way, and then does nothing else.
  was_pressing = hand.is_pressing
  hand.abandon()
  if not was_pressing { run(order) }
}

fn run(order: Order) {
  match order {
    :pick(tool) => tools.pick(tool)
    :show(day) => studio.show_day(day)
    :switch_view => viewpoint.look_from_above(not viewpoint.is_from_above)
    :back_out => tools.finish()
    :remove => if not is_a_menu_open() { studio.remove_selection() }
    :undo => studio.step_back()
    :redo => studio.step_forward()
  }
}

// Each menu keeps its own state, so the page is asked.
fn is_a_menu_open() -> Bool { not Window.find("[role=menu]", "role").is_empty() }
