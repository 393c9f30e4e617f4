// What the keys do, and the buttons that need more than one call.
import widgets/shortcuts { Command }
import ./circus
import ./hand { Tool }
import ./rules/designs { Design }

// A key turns the ring as far as a drag of this many pixels.
const turning_stride = 20.0

pub type Action = winch | press | choose(Tool) | aim(step: Int) | use_tool | turn(F64) | drop | undo

pub const keys: List<Command<Action>> = [
  Command { id: :winch, label: "Wind up, or let down", keys: "w" },
  Command { id: :press, label: "Squash, or let go", keys: "s" },
  Command { id: :turn(-turning_stride), label: "Turn the ring left", keys: "a" },
  Command { id: :turn(turning_stride), label: "Turn the ring right", keys: "d" },
  Command { id: :choose(:pull), label: "Pull", keys: "1" },
  Command { id: :choose(:strum), label: "Strum", keys: "2" },
  Command { id: :choose(:tie), label: "Tie", keys: "3" },
  Command { id: :choose(:snip), label: "Snip", keys: "4" },
  Command { id: :aim(1), label: "Aim at the next thing", keys: "n" },
  Command { id: :aim(-1), label: "Aim at the one before", keys: "b" },
  Command { id: :use_tool, label: "Use the tool on it", keys: "x" },
  Command { id: :drop, label: "Drop what's in hand", keys: "escape" },
  Command { id: :undo, label: "Undo", keys: "mod+z" },
]

// A key that's held down goes on with these. Anything else happens once for each press.
fn is_a_step(chosen: Action) -> Bool { chosen is :aim(_) | :turn(_) | :undo }

pub fn run(chosen: Action, is_repeat: Bool) {
  if is_repeat and not is_a_step(chosen) { return }
  match chosen {
    :winch => circus.toggle_winch()
    :press => circus.toggle_press()
    :choose(tool) => hand.choose(tool)
    :aim(step) => hand.aim_by_key(step)
    :use_tool => hand.use_by_key()
    :turn(pixels) => circus.move_camera(pixels, 0.0, 1.0)
    :drop => hand.drop_everything()
    :undo => undo()
  }
}

// This and `undo` replace the show, and the hand mustn't keep hold of the old one.
pub fn start(design: Design) {
  hand.drop_everything()
  circus.start(design)
}

pub fn undo() {
  hand.drop_everything()
  circus.go_back()
}
