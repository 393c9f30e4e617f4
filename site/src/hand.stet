// The tool that's in hand, and what the pointer and the keys do with it.
import vectors { vec2 }
import extra/gestures
import widgets/toasts
import ./circus
import ./mouse { is_main_button_up }
import ./rules/cable { Joint }
import ./rules/model { Grip }
import ./rules/space { Vector, up, zero }
import ./rules/stake { knot_height }
import ./scene/camera { Pixel }
import ./scene/picking { cable_at, cables_crossed, joint_at }
import ./tuner

pub table Tool | title: Str | hint: Str {
  pull         | "Pull"     | "Drag a knob to haul on it, or a stake to move it. Drag elsewhere to walk round the ring."
  strum        | "Strum"    | "Sweep across the cables, or click one. Tighter ones sing higher."
  tie          | "Tie"      | "Drag from one knob or stake to another to tie a new cable."
  snip         | "Snip"     | "Click a cable to cut it. How many can go before the frame flops?"
  tune         | "Tune"     | "Click a cable to choose it. Then type its length, or step it by the centimeter."
}

// A finger may slip by this many pixels in a tap or at the start of a pinch.
const finger_slip = 10.0

// What the tool is in the middle of. A stake that the keys took hold of has no grab.
type Stroke = pulling | sliding(Grab?) | strumming | tying

// A pointer's hold on a stake. The offset leads to its foot, so one held by its head doesn't jump.
// A finger has a `landing` until it has gone too far from there to be slipping.
data Grab { offset: Pixel, landing: Pixel? }

// All that's under way. `main_press` is the pointer that was pressed with the main button, until
// that's let go. A grab or a strum belongs to that pointer.
data Gesture { main_press: Int? = none, stroke: Stroke? = none }
  where main_press is not none or stroke is not some(:sliding(some(_)) | :strumming)

// A pointer is lifted after a click or a drag. Anything else but a pinch cuts a gesture short.
type Ending = click | drag | pinch | cut_short

// What a press of X, a click or a drag comes to, when it has something to act on.
type Use = take_hold(Joint) | leave_end_loose | finish_tie | on_cable(Int)

pub var tool = Tool.pull
pub var pointer: Pixel? = none

// The first joint of a cable that's being tied. There's no cable until it has a second.
pub var loose_end: Joint? = none

var pointers = gestures.Pointers.new()
var gesture = Gesture {}

// How far the keyboard has stepped through the joints or the cables. It wraps round.
var key_position: Int? = none

pub live aimed_joint = find_aimed_joint()
pub live aimed_cable = find_aimed_cable()

// The joint that she'd take hold of now. She takes no other while an end is loose.
live free_joint = if @loose_end is none { @aimed_joint } else { none }

// A button that's let go in another window is never reported.
task let_go_on_leaving {
  loop {
    await Window.wait_for(["blur"])
    drop_everything()
  }
}

fn find_aimed_joint() -> Joint? {
  model = circus.show.model
  if model.grip is some(grip) { return grip.joint }
  if @tool is not (:pull | :tie) { return none }
  joints = model.rig.joints()
  if @key_position is some(position) { return joints[position.floor_mod(joints.size)] }
  joint_at(circus.camera.lens(), model.rig, joints, try @pointer)
}

fn find_aimed_cable() -> Int? {
  count = circus.show.model.rig.cables.size
  if @tool is not (:strum | :snip | :tune) or count == 0 { return none }
  if @key_position is some(position) { return position.floor_mod(count) }
  cable_at(circus.camera.lens(), circus.show.model, try @pointer)
}

pub fn choose(next: Tool) {
  drop_everything()
  if next != :tune { tuner.drop_choice() }
  @tool = next
}

pub fn aim_by_key(step: Int) {
  @key_position = @key_position.map(position => position + step) else min(step, 0)
}

// A key can't drag, so one press takes hold of a joint and the next finishes the job.
pub fn use_by_key() {
  if @gesture.stroke is some(:pulling | :sliding(_)) { return end_gesture(:cut_short) }
  if @free_joint is some(joint) { use_tool(:take_hold(joint)) } else { click() }
}

// Moves the hand this many meters across the screen and down it. For a stake, down is nearer.
pub fn haul_by_key(dx: F64, dy: F64) {
  target = circus.show.model.grip?.target else return
  lens = circus.camera.lens()
  if @gesture.stroke is some(:sliding(_)) {
    return circus.slide_stake(target + lens.level_shift(dx, dy))
  }

  pull_toward(lens.project(target) + vec2(dx, dy) * lens.scale_at(target))
}

pub fn press(event: PointerEvent) {
  @pointers.press(event)
  pixel = track(event)
  if @pointers.count() > 1 { return end_gesture(:pinch) }
  end_gesture(:cut_short)
  if event.button != 0 { return }
  @gesture = Gesture { main_press: event.id, stroke: begin_stroke(pixel, event.touch) }
}

pub fn move(event: PointerEvent) {
  pixel = track(event)
  if @gesture.main_press == event.id {
    if is_main_button_up(event) { return end_gesture(take_off(event)) }
    if @gesture.stroke is some(:sliding(some(grab))) { slide_toward(pixel, grab) }
  }

  motion = @pointers.move(event) else return

  // A pinch, another button or any other drag that the tool has no use for turns the ring.
  match @gesture.stroke {
    none => circus.move_camera(motion.dx, motion.dy, motion.scale)
    some(:pulling) => pull_toward(pixel)
    some(:strumming) => strum(pixel - vec2(motion.dx, motion.dy), pixel)
    some(:sliding(_) | :tying) => {}
  }
}

pub fn lift(event: PointerEvent) { end_gesture(take_off(event)) }

pub fn leave() { @pointer = none }

pub fn scroll(event: PointerEvent) {
  event.prevent_default()
  circus.move_camera(0.0, 0.0, gestures.wheel(event, always_zooms: true).scale)
}

// Abandons whatever gesture is under way.
pub fn drop_everything() {
  @pointers = gestures.Pointers.new()
  @loose_end = none
  end_gesture(:cut_short)
}

fn track(event: PointerEvent) -> Pixel {
  pixel = vec2(event.x, event.y)
  @pointer = pixel
  @key_position = none
  pixel
}

// Takes a pointer off the stage, and says how that ends the gesture.
fn take_off(event: PointerEvent) -> Ending {
  if @pointers.lift(event) and event.button == 0 { :click } else { :drag }
}

fn begin_stroke(pixel: Pixel, is_finger: Bool) -> Stroke? {
  if @tool == :strum { return :strumming }
  joint = try @free_joint
  offset = circus.camera.lens().project(circus.show.model.rig.place(joint)) - pixel
  take_hold(joint, zero, Grab { offset, landing: if is_finger { pixel } else { none } })
}

fn take_hold(joint: Joint, first_tug: Vector, grab: Grab?) -> Stroke {
  if @tool == :tie {
    @loose_end = joint
    :tying
  } else if joint is :stake(index) {
    circus.hold_stake(index)
    :sliding(grab)
  } else {
    circus.hold(Grip { joint, target: circus.show.model.rig.place(joint) + first_tug })
    :pulling
  }
}

// Every gesture ends here.
fn end_gesture(ending: Ending) {
  match (replace(edit @gesture, Gesture {}).stroke, ending) {
    (some(:pulling | :sliding(_)), _) => circus.let_go()

    // Letting go on the first joint leaves the end loose, for a second click to place.
    (some(:tying), :click | :drag) =>
      use_tool(if @aimed_joint == @loose_end { :leave_end_loose } else { :finish_tie })
    (some(:tying), :pinch) => @loose_end = none
    (none | some(:strumming), :click) => click()
    else => {}
  }
}

// A click on nothing only drops a loose end.
fn click() {
  if @aimed_cable is some(index) {
    use_tool(:on_cable(index))
  } else if @aimed_joint is not none and @loose_end is not none {
    use_tool(:finish_tie)
  } else {
    @loose_end = none
  }
}

// Some uses leave the show as it was, such as choosing a cable, so it's told of each one here.
fn use_tool(use: Use) {
  circus.note_use()
  match use {
    :take_hold(joint) => @gesture.stroke = take_hold(joint, up, none)
    :leave_end_loose => {}
    :finish_tie => finish_tying()
    :on_cable(index) => match @tool {
      :strum => circus.pluck(index)
      :snip => circus.snip(index)
      :tune => tuner.choose(index)
      :pull | :tie => panic("those only aim at joints")
    }
  }
}

fn finish_tying() {
  from = @loose_end.take() else return
  circus.tie(from, @aimed_joint else return) catch refusal {
    if refusal == :already_joined { toasts.show("Those two are already joined.") }
  }
}

fn pull_toward(pixel: Pixel) {
  grip = circus.show.model.grip else return
  circus.hold(Grip { ..grip, target: circus.camera.lens().place_at(pixel, grip.target) })
}

// A few pixels can be a long way over the ground, so only a finger waits to rule out a tap.
fn slide_toward(pixel: Pixel, grab: Grab) {
  if grab.landing is some(landing) and (pixel - landing).length() <= finger_slip { return }
  @gesture.stroke = :sliding(Grab { ..grab, landing: none })
  circus.slide_stake(circus.camera.lens().level_place_at(pixel + grab.offset, knot_height))
}

fn strum(from: Pixel, to: Pixel) {
  for index in cables_crossed(circus.camera.lens(), circus.show.model, from, to) {
    use_tool(:on_cable(index))
  }
}
