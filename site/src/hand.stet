// The tool that's in hand, and what the pointer and the keys do with it.
import vectors { vec2 }
import extra/gestures
import widgets/toasts
import ./circus
import ./mouse { is_main_button_up }
import ./rules/cable { Joint }
import ./rules/model { Grip }
import ./rules/space { Vector, up, zero }
import ./rules/stake { knot_height }
import ./scene/camera { Pixel }
import ./scene/picking { cable_at, cables_crossed, joint_at }
import ./tuner

pub table Tool | title: Str | hint: Str {
  pull         | "Pull"     | "Drag a knob to haul on it, or a stake to move it. Drag elsewhere to walk round the ring."
  strum        | "Strum"    | "Sweep across the cables, or click one. Tighter ones sing higher."
  tie          | "Tie"      | "Drag from one knob or stake to another to tie a new cable."
  snip         | "Snip"     | "Click a cable to cut it. How many can go before the frame flops?"
  tune         | "Tune"     | "Click a cable to choose it. Then type its length, or step it by the centimeter."
}

// A finger may slip by this many pixels in a tap or at the start of a pinch.
const finger_slip = 10.0

type Drag = turning | pulling | sliding | strumming | tying

// A pointer's hold on a stake. The offset leads to its foot, so one held by its head doesn't jump.
// A finger has a `landing` until it has gone too far from there to be slipping.
data Grab { pointer: Int, offset: Pixel, landing: Pixel? }

pub var tool = Tool.pull
pub var pointer: Pixel? = none

// The first joint of a cable that's being tied. There's no cable until it has a second.
pub var loose_end: Joint? = none

var pointers = gestures.Pointers.new()
var drag = Drag.turning
var grab: Grab? = none

// The pointer whose press was made with the main button, until that's let go.
var main_press: Int? = none

// How far the keyboard has stepped through the joints or the cables. It wraps round.
var key_position: Int? = none

pub live aimed_joint = find_aimed_joint()
pub live aimed_cable = find_aimed_cable()

// A button that's let go in another window is never reported.
task let_go_on_leaving {
  loop {
    await Window.wait_for(["blur"])
    drop_everything()
  }
}

fn find_aimed_joint() -> Joint? {
  model = circus.show.model
  if model.grip is some(grip) { return grip.joint }
  if @tool is not (:pull | :tie) { return none }
  joints = model.rig.joints()
  if @key_position is some(position) { return joints[position.floor_mod(joints.size)] }
  joint_at(circus.camera.lens(), model.rig, joints, try @pointer)
}

fn find_aimed_cable() -> Int? {
  count = circus.show.model.rig.cables.size
  if @tool is not (:strum | :snip | :tune) or count == 0 { return none }
  if @key_position is some(position) { return position.floor_mod(count) }
  cable_at(circus.camera.lens(), circus.show.model, try @pointer)
}

pub fn choose(next: Tool) {
  drop_everything()
  if next != :tune { tuner.drop_choice() }
  @tool = next
}

pub fn aim_by_key(step: Int) {
  @key_position = @key_position.map(position => position + step) else min(step, 0)
}

// A key can't drag, so one press takes hold of a joint and the next finishes the job.
pub fn use_by_key() {
  if @drag is :pulling | :sliding { return end_drag() }
  if @aimed_joint is not none { circus.call_off_rescue() }
  if @aimed_joint is some(joint) and @loose_end is none { take_hold(joint, up) } else { use_tool() }
}

// Moves the hand this many meters across the screen and down it. For a stake, down is nearer.
pub fn haul_by_key(dx: F64, dy: F64) {
  target = circus.show.model.grip?.target else return
  lens = circus.camera.lens()
  if @drag == :sliding { return circus.slide_stake(target + lens.level_shift(dx, dy)) }
  pull_toward(lens.project(target) + vec2(dx, dy) * lens.scale_at(target))
}

pub fn press(event: PointerEvent) {
  @pointers.press(event)
  pixel = track(event)

  // The first finger of a pinch didn't mean to start a tie.
  if @pointers.count() > 1 and @drag == :tying { @loose_end = none }
  end_drag()

  // A second finger or another button always turns the ring.
  if @pointers.count() > 1 or event.button != 0 { return }
  @main_press = event.id
  if @tool == :strum { @drag = :strumming }
  if @aimed_joint is some(joint) and @loose_end is none { take_hold(joint, zero) }
  if @drag == :sliding and circus.show.model.grip is some(grip) {
    offset = circus.camera.lens().project(grip.target) - pixel
    @grab = Grab { pointer: event.id, offset, landing: if event.touch { pixel } else { none } }
  }
}

pub fn move(event: PointerEvent) {
  pixel = track(event)
  if @main_press == event.id and is_main_button_up(event) { return lift(event) }
  if @grab?.pointer == event.id { slide_toward(pixel) }
  motion = @pointers.move(event) else return
  match @drag {
    :turning => circus.move_camera(motion.dx, motion.dy, motion.scale)
    :pulling => pull_toward(pixel)
    :strumming => strum(pixel - vec2(motion.dx, motion.dy), pixel)
    :sliding | :tying => {}
  }
}

pub fn lift(event: PointerEvent) {
  is_click = @pointers.lift(event)
  if @drag != :tying and is_click and event.button == 0 { use_tool() }

  if @drag == :tying {
    circus.call_off_rescue()

    // Letting go on the first joint leaves the end loose, for a second click to place.
    if @aimed_joint != @loose_end { use_tool() }
  }

  end_drag()
}

pub fn leave() { @pointer = none }

pub fn scroll(event: PointerEvent) {
  event.prevent_default()
  circus.move_camera(0.0, 0.0, gestures.wheel(event, always_zooms: true).scale)
}

// Abandons whatever gesture is under way.
pub fn drop_everything() {
  @pointers = gestures.Pointers.new()
  @loose_end = none
  end_drag()
}

fn track(event: PointerEvent) -> Pixel {
  pixel = vec2(event.x, event.y)
  @pointer = pixel
  @key_position = none
  pixel
}

fn take_hold(joint: Joint, first_tug: Vector) {
  if @tool == :tie {
    @loose_end = joint
    @drag = :tying
  } else if joint is :stake(index) {
    circus.hold_stake(index)
    @drag = :sliding
  } else {
    circus.hold(Grip { joint, target: circus.show.model.rig.place(joint) + first_tug })
    @drag = :pulling
  }
}

fn use_tool() {
  match @tool {
    :pull => {}
    :strum => circus.pluck(@aimed_cable else return)
    :tie => finish_tying()
    :snip => circus.snip(@aimed_cable else return)
    :tune => tuner.choose(@aimed_cable else return)
  }
}

fn finish_tying() {
  from = @loose_end.take() else return
  circus.tie(from, @aimed_joint else return) catch refusal {
    if refusal == :already_joined { toasts.show("Those two are already joined.") }
  }
}

fn end_drag() {
  if @drag is :pulling | :sliding { circus.let_go() }
  (@drag, @grab, @main_press) = (:turning, none, none)
}

fn pull_toward(pixel: Pixel) {
  grip = circus.show.model.grip else return
  circus.hold(Grip { ..grip, target: circus.camera.lens().place_at(pixel, grip.target) })
}

// A few pixels can be a long way over the ground, so only a finger waits to rule out a tap.
fn slide_toward(pixel: Pixel) {
  held = @grab else return
  if held.landing is some(landing) and (pixel - landing).length() <= finger_slip { return }
  @grab = Grab { ..held, landing: none }
  circus.slide_stake(circus.camera.lens().level_place_at(pixel + held.offset, knot_height))
}

fn strum(from: Pixel, to: Pixel) {
  for index in cables_crossed(circus.camera.lens(), circus.show.model, from, to) {
    circus.pluck(index)
  }
}
