// What the keys do, and the buttons that need more than one call.
import widgets/shortcuts { Command }
import ./circus
import ./cutting_list
import ./hand { Tool }
import ./rules/designs { Design }
import ./tuner

// A key turns the ring as far as a drag of this many pixels.
const turning_stride = 20.0
const zooming_stride = 1.1

// In meters.
const hauling_stride = 0.25

pub type Action =
  | winch
  | press
  | turn(dx: F64, dy: F64)
  | zoom(factor: F64)
  | choose(Tool)
  | aim(step: Int)
  | use_tool
  | haul(dx: F64, dy: F64)
  | type_length
  | step_length(centimeters: Int)
  | restore_length
  | toggle_matches
  | toggle_list
  | drop
  | undo
  | redo

pub const keys: List<Command<Action>> = [
  Command { id: :winch, label: "Wind up, or let down", keys: "w" },
  Command { id: :press, label: "Squash, or let go", keys: "s" },
  Command { id: :turn(-turning_stride, 0.0), label: "Turn the ring left", keys: "a" },
  Command { id: :turn(turning_stride, 0.0), label: "Turn the ring right", keys: "d" },
  Command { id: :turn(0.0, turning_stride), label: "Look from higher up", keys: "r" },
  Command { id: :turn(0.0, -turning_stride), label: "Look from lower down", keys: "f" },
  Command { id: :zoom(zooming_stride), label: "Zoom in", keys: "e" },
  Command { id: :zoom(1.0 / zooming_stride), label: "Zoom out", keys: "q" },
  Command { id: :choose(:pull), label: "Pull", keys: "1" },
  Command { id: :choose(:strum), label: "Strum", keys: "2" },
  Command { id: :choose(:tie), label: "Tie", keys: "3" },
  Command { id: :choose(:snip), label: "Snip", keys: "4" },
  Command { id: :choose(:tune), label: "Tune", keys: "5" },
  Command { id: :aim(1), label: "Aim at the next knob, stake or cable", keys: "n" },
  Command { id: :aim(-1), label: "Aim at the one before", keys: "b" },
  Command { id: :use_tool, label: "Use the tool on it", keys: "x" },
  Command { id: :haul(-hauling_stride, 0.0), label: "Haul a knob or a stake left", keys: "j" },
  Command { id: :haul(hauling_stride, 0.0), label: "Haul it right", keys: "l" },
  Command { id: :haul(0.0, -hauling_stride), label: "Haul it up, or a stake away", keys: "i" },
  Command { id: :haul(0.0, hauling_stride), label: "Haul it down, or a stake nearer", keys: "k" },
  Command { id: :type_length, label: "Type the cable's length", keys: "t" },
  Command { id: :step_length(-1), label: "Make it 1 cm shorter", keys: "," },
  Command { id: :step_length(1), label: "Make it 1 cm longer", keys: "." },
  Command { id: :step_length(-10), label: "Make it 10 cm shorter", keys: "[" },
  Command { id: :step_length(10), label: "Make it 10 cm longer", keys: "]" },
  Command { id: :restore_length, label: "Make it as it came", keys: "o" },
  Command { id: :toggle_matches, label: "Tune all that match, or one", keys: "m" },
  Command { id: :toggle_list, label: "Open or close the cutting list", keys: "c" },
  Command { id: :drop, label: "Drop what's in hand", keys: "escape" },
  Command { id: :undo, label: "Undo", keys: "mod+z" },
  Command { id: :redo, label: "Redo", keys: "mod+shift+z" },
]

// A key that's held down goes on with these. Anything else happens once for each press.
fn is_a_step(chosen: Action) -> Bool {
  chosen is :turn(_, _) | :zoom(_) | :aim(_) | :haul(_, _) | :step_length(_) | :undo | :redo
}

pub fn run(chosen: Action, is_repeat: Bool) {
  if is_repeat and not is_a_step(chosen) { return }
  match chosen {
    :winch => circus.toggle_winch()
    :press => circus.toggle_press()
    :choose(tool) => hand.choose(tool)
    :aim(step) => hand.aim_by_key(step)
    :use_tool => hand.use_by_key()
    :haul(dx, dy) => hand.haul_by_key(dx, dy)
    :turn(dx, dy) => circus.move_camera(dx, dy, 1.0)
    :zoom(factor) => circus.move_camera(0.0, 0.0, factor)
    :type_length => if tuner.chosen is not none { Window.focus("length") }
    :step_length(centimeters) => tuner.step(centimeters)
    :restore_length => tuner.restore()
    :toggle_matches => if hand.tool == :tune { tuner.toggle_matches() }
    :toggle_list => cutting_list.toggle()
    :drop => drop_hold_and_choices()
    :undo => undo()
    :redo => redo()
  }
}

fn drop_hold_and_choices() {
  hand.drop_everything()
  tuner.drop_choice()
  cutting_list.drop_choice()
}

// This, `undo` and `redo` replace the show, and the hand mustn't keep hold of the old one.
pub fn start(design: Design) {
  drop_hold_and_choices()
  circus.start(design)
}

pub fn undo() {
  hand.drop_everything()
  circus.go_back()
}

pub fn redo() {
  hand.drop_everything()
  circus.go_forward()
}
