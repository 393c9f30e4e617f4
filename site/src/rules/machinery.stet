// The winch and the press can't jump. Each travels toward wherever its control has been set.
import ./kit { Kit }
import ./model { Fraction, Model, rafters_height, step_seconds }
import ./rig { Rig }

const seconds_to_wind = 5.0

// The press stops high enough to leave room for poles that lie across each other.
const lowest_press = 0.45
const headroom = 0.15

// In meters a second. The press hurries unless it's bearing down on the frame.
const pressing_speed = 3.0
const hurrying_speed = 14.0

pub data Controls { winch: Fraction = 0.0, press: Fraction = 0.0 }

pub type Machinery {
  pub readonly controls: Controls = Controls {},
  // The height of frame that the press is set for, since it last left 0%.
  pub readonly top: F64,
}

pub fn Machinery.new(kit: Kit) -> Machinery { Machinery { top: kit.full_height } }

pub fn Machinery.set(edit self, controls: Controls, kit: Kit, rig: Rig) {
  claim identical(@controls, controls)
  claim if old @controls.press > 0.0 { identical(@top, old @top) }

  if @controls.press == 0.0 and controls.press > 0.0 { @top = top_of(kit, rig) }
  @controls = controls
}

// An unchanged frame may sway a little above its height, but that doesn't make it taller.
fn top_of(kit: Kit, rig: Rig) -> F64 {
  if kit.shape_of(rig) == :in_shape { kit.full_height } else { max(rig.height(), kit.full_height) }
}

// Moves the winch's control toward `goal`, as far as the winch itself can go in this time.
pub fn Machinery.wind_toward(edit self, goal: Fraction, seconds: F64) {
  claim if goal >= old @controls.winch { @controls.winch >= old @controls.winch }

  @controls.winch = toward(@controls.winch, goal, seconds / seconds_to_wind)
}

// The same machinery, set to keep the winch where it is and the press up.
pub fn Machinery.held_back(self, model: Model) -> Machinery {
  Machinery { ..self, controls: Controls { winch: model.winch, press: 0.0 } }
}

// Runs it for one step.
pub fn Machinery.drive(self, edit model: Model) {
  claim identical(model.rig, old model.rig)

  model.winch = toward(model.winch, @controls.winch, step_seconds / seconds_to_wind)
  goal = @press_height()
  is_bearing_down = goal < model.press_height < @top + headroom
  speed = if is_bearing_down { pressing_speed } else { hurrying_speed }
  model.press_height = toward(model.press_height, goal, speed * step_seconds)
}

pub fn Machinery.has_arrived(self, model: Model) -> Bool {
  model.winch == @controls.winch and model.press_height == @press_height()
}

fn Machinery.press_height(self) -> F64 {
  if @controls.press == 0.0 { return rafters_height }
  lowest_press + (@top + headroom - lowest_press) * (1.0 - @controls.press)
}

fn toward(value: F64, goal: F64, stride: F64) -> F64 { goal.clamp(value - stride, value + stride) }

expect toward(1.0, 5.0, 0.5) == 1.5
expect toward(1.0, 0.75, 0.5) == 0.75
