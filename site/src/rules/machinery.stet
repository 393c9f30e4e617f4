// The winch and the press can't jump. Each travels toward wherever its control has been set.
import ./model { Fraction, Model, rafters_height, step_seconds }

const seconds_to_wind = 5.0

// The press stops high enough to leave room for poles that lie across each other.
const lowest_press = 0.45
const headroom = 0.15

// In meters a second. The press hurries unless it's bearing down on the frame.
const pressing_speed = 3.0
const hurrying_speed = 14.0

pub data Controls { winch: Fraction = 0.0, press: Fraction = 0.0 }

// Runs the machinery for one step, with the press set for a frame whose top is this high.
pub fn Controls.drive(self, edit model: Model, top: F64) {
  claim identical(model.rig, old model.rig)

  model.winch = toward(model.winch, @winch, step_seconds / seconds_to_wind)
  goal = @press_height(top)
  is_bearing_down = goal < model.press_height < top + headroom
  speed = if is_bearing_down { pressing_speed } else { hurrying_speed }
  model.press_height = toward(model.press_height, goal, speed * step_seconds)
}

// Moves the winch's control toward `goal`, as far as the winch itself can go in this time.
pub fn Controls.wind_toward(edit self, goal: Fraction, seconds: F64) {
  claim if goal >= old @winch { @winch >= old @winch }

  @winch = toward(@winch, goal, seconds / seconds_to_wind)
}

pub fn Controls.are_met_by(self, model: Model, top: F64) -> Bool {
  model.winch == @winch and model.press_height == @press_height(top)
}

fn Controls.press_height(self, top: F64) -> F64 {
  if @press == 0.0 { return rafters_height }
  lowest_press + (top + headroom - lowest_press) * (1.0 - @press)
}

fn toward(value: F64, goal: F64, stride: F64) -> F64 { goal.clamp(value - stride, value + stride) }

expect toward(1.0, 5.0, 0.5) == 1.5
expect toward(1.0, 0.75, 0.5) == 0.75
