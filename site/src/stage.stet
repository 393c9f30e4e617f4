// Three canvases lie on top of each other: the scenery, the glow of the cables, and the frame.
import browser
import ./circus
import ./cutting_list
import ./hand
import ./paint/marks {
  label_cable, light_cable, light_pole, mark_cable, mark_hole, mark_joint, mark_reach,
}
import ./paint/brush { Brush }
import ./paint/cables { paint_glow }
import ./paint/dressing { paint_dressing }
import ./paint/flops { paint_all_flops, paint_one_flop }
import ./paint/frame { paint_frame, repaint_knobs }
import ./paint/press { paint_press }
import ./paint/scenery { paint_scenery }
import ./rules/model { Model }
import ./rules/tuning { tuned_with }
import ./scene/camera { Camera }
import ./tuner

pub view Stage() {
  <canvas
    class="scenery"
    aria-hidden="true"
    on.mount={await keep_scenery_painted(element)}
  ></canvas>
  <canvas id="glow" aria-hidden="true" on.mount={await keep_glow_painted(element)}></canvas>
  <canvas
    id="ring"
    role="img"
    aria-label="The {circus.show.kit.design.title}, in a circus ring"
    aria-describedby="patter"
    class.aiming={hand.aimed_joint is not none or hand.aimed_cable is not none}
    on.pointerdown={hand.press(event)}
    on.pointermove={hand.move(event)}
    on.pointerup={hand.lift(event)}
    on.pointercancel={hand.drop_everything()}
    on.pointerleave={hand.leave()}
    on.wheel={hand.scroll(event)}
    on.contextmenu={event.prevent_default()}
    on.mount={await keep_frame_painted(element)}
  ></canvas>
}

fn keep_scenery_painted(canvas: HTMLCanvasElement) {
  var painted: Camera? = none
  loop {
    _ = await Window.next_frame()
    circus.resize(F64(canvas.client_width), F64(canvas.client_height))
    if painted == circus.camera { continue }
    paint_scenery(fresh_brush(canvas) else return, circus.camera)
    painted = circus.camera
  }
}

fn keep_glow_painted(canvas: HTMLCanvasElement) {
  loop {
    _ = await Window.next_frame()
    paint_glow(fresh_brush(canvas, finest: 0.25) else return, circus.show.model, circus.shimmers)
  }
}

fn keep_frame_painted(canvas: HTMLCanvasElement) {
  loop {
    now = await Window.next_frame()
    paint_show(fresh_brush(canvas) else return, now / 1000.0)
  }
}

fn paint_show(brush: Brush, seconds: F64) {
  show = circus.show
  for index, hole in show.kit.heap.stakes {
    if show.model.rig.stakes[index] != hole { mark_hole(brush, hole) }
  }

  paint_dressing(brush, show, seconds)
  paint_frame(brush, show.model, circus.shimmers)
  paint_press(brush, show.model.press_height)
  if circus.singled_flop is some(index) {
    paint_one_flop(brush, show.model, show.watch.flops[index], (seconds * 3.0).sin())
  } else {
    paint_all_flops(brush, show.model, show.watch.flops)
  }

  if not show.watch.flops.is_empty() { repaint_knobs(brush, show.model) }
  paint_listed(brush, show.model)
  if tuner.chosen is some(index) { paint_chosen(brush, index) }
  paint_hand(brush)
}

fn paint_listed(brush: Brush, model: Model) {
  for pole in model.rig.poles {
    if cutting_list.is_lit(:pole, pole.length) { light_pole(brush, pole) }
  }

  for cable in model.rig.cables {
    if cutting_list.is_lit(:cable, cable.wound_length) { light_cable(brush, model, cable) }
  }
}

fn paint_chosen(brush: Brush, chosen: Int) {
  model = circus.show.model
  for index, is_included in tuned_with(circus.show.kit, model.rig, chosen, tuner.with_matches) {
    if is_included { light_cable(brush, model, model.rig.cables[index]) }
  }

  label_cable(brush, model, model.rig.cables[chosen])
}

fn paint_hand(brush: Brush) {
  model = circus.show.model
  if model.grip is some(grip) { mark_reach(brush, model.rig.place(grip.joint), grip.target) }
  if hand.aimed_joint is some(joint) { mark_joint(brush, model.rig.place(joint)) }
  if hand.aimed_cable is some(index) and tuner.chosen != index {
    mark_cable(brush, model, model.rig.cables[index])
  }

  tied = model.rig.place(hand.loose_end else return)
  held = hand.pointer.map(pixel => brush.lens.place_at(pixel, tied)) else tied
  mark_reach(brush, tied, hand.aimed_joint.map(joint => model.rig.place(joint)) else held)
}

// Wipes the canvas, and gives it a pixel for each of the screen's, up to `finest` to a CSS pixel.
fn fresh_brush(canvas: HTMLCanvasElement, finest: F64 = 2.0) -> Brush? {
  pen = try canvas.get_context("2d")
  camera = circus.camera
  ratio = min(window.device_pixel_ratio, finest)
  (width, height) =
    ((camera.width * ratio).to_int_clamped(), (camera.height * ratio).to_int_clamped())
  if canvas.width != width { canvas.width = width }
  if canvas.height != height { canvas.height = height }
  pen.set_transform(ratio, 0, 0, ratio, 0, 0)
  pen.clear_rect(0, 0, camera.width, camera.height)
  pen.line_cap = :round
  pen.line_join = :round
  Brush { pen, lens: camera.lens() }
}
