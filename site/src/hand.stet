// What the pointer does on the stage.
import vectors { vec2 }
import extra/gestures
import ./circus
import ./rules/cable { Joint }
import ./rules/model { Grip }
import ./scene/camera { Pixel }
import ./scene/picking { joint_at }

type Drag = turning | pulling

var pointers = gestures.Pointers.new()
var drag = Drag.turning
pub var pointer: Pixel? = none

pub live aimed_joint = find_aimed_joint()

// A button that's let go in another window is never reported.
task let_go_on_leaving {
  loop {
    await Window.wait_for(["blur"])
    drop_everything()
  }
}

fn find_aimed_joint() -> Joint? {
  model = circus.show.model
  if model.grip is some(grip) { return grip.joint }
  usable = model.rig.joints().filter(joint => joint is :tip(_, _))
  joint_at(circus.camera.lens(), model.rig, usable, try @pointer)
}

pub fn press(event: PointerEvent) {
  @pointers.press(event)
  @pointer = vec2(event.x, event.y)
  end_drag()

  // A second finger or another button always turns the ring.
  if @pointers.count() > 1 or event.button != 0 { return }
  joint = @aimed_joint else return
  circus.hold(Grip { joint, target: circus.show.model.rig.place(joint) })
  @drag = :pulling
}

pub fn move(event: PointerEvent) {
  pixel = vec2(event.x, event.y)
  @pointer = pixel
  motion = @pointers.move(event) else return
  match @drag {
    :turning => circus.move_camera(motion.dx, motion.dy, motion.scale)
    :pulling => pull_toward(pixel)
  }
}

pub fn lift(event: PointerEvent) {
  @pointers.lift(event)
  end_drag()
}

pub fn leave() { @pointer = none }

pub fn scroll(event: PointerEvent) {
  event.prevent_default()
  circus.move_camera(0.0, 0.0, gestures.wheel(event, always_zooms: true).scale)
}

// Abandons whatever gesture is under way.
pub fn drop_everything() {
  @pointers = gestures.Pointers.new()
  end_drag()
}

fn end_drag() {
  if @drag == :pulling { circus.hold(none) }
  @drag = :turning
}

fn pull_toward(pixel: Pixel) {
  grip = circus.show.model.grip else return
  circus.hold(Grip { ..grip, target: circus.camera.lens().place_at(pixel, grip.target) })
}
