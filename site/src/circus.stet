// The state of the page: the show that's on, and the camera that watches it.
import ./history
import ./rules/designs { Design }
import ./rules/machinery { Controls }
import ./rules/model { Grip }
import ./rules/show { Show }
import ./rules/space { Vector }
import ./rules/stake { nearest_allowed, resting_place }
import ./rules/tuning { Tuning }
import ./scene/camera { Camera }
import ./scene/pitch { pitch }
import ./sound
import ./scene/shimmer { Shimmers }
import ./rules/cable { Joint }

// A hidden tab gets no frames, so a long gap counts as this many milliseconds.
const longest_frame = 100.0

const slow_pace = 0.2

pub var show = Show(:dome)
pub var camera = Camera {}
pub var shimmers = Shimmers {}
pub var is_slow = false

// The show as it was when she took hold of the stake that's in her hand.
var before_move: Show? = none

// A choice lapses once the frame no longer has that flop.
var chosen_flop: Int? = none

pub live singled_flop = if (@chosen_flop else 0) < @show.watch.flops.size {
  @chosen_flop
} else {
  none
}

task run_show {
  var last_frame = await Window.next_frame()
  loop {
    now = await Window.next_frame()
    pace = if @is_slow { slow_pace } else { 1.0 }
    seconds = pace * min(now - last_frame, longest_frame) / 1000.0
    @show.advance(seconds)
    bring_stake_to_hand()
    @shimmers.advance(@show.model, seconds)
    @chosen_flop = @singled_flop
    last_frame = now
  }
}

pub fn start(design: Design) {
  history.record(@show)
  @show = Show(design)
}

pub fn tie(from: Joint, to: Joint) {
  before = copy @show
  @show.tie(from, to)
  history.record_handiwork(before)
}

pub fn snip(index: Int) {
  history.record_handiwork(@show)
  @show.snip(index)
}

pub fn tune(index: Int, tuning: Tuning, with_matches: Bool, is_step: Bool = false) {
  before = copy @show
  if not @show.tune(index, tuning, with_matches) { return }
  history.record_handiwork(before, stepped_cable: if is_step { index } else { none })
}

pub fn pluck(index: Int) {
  cable = @show.model.rig.cables[index]
  if not @show.model.is_tight(cable) { return }
  sound.play_note(pitch(@show.model.tension(cable), @show.model.rig.span(cable)))
  @shimmers.twang(cable)
  @show.pluck(index)
}

pub fn go_back() { history.go_back(edit @show) }

pub fn go_forward() { history.go_forward(edit @show) }

pub fn note_use() { @show.note_use() }

pub fn set_winch(to: F64) {
  @show.set_controls(Controls { ..@show.machinery.controls, winch: to.clamp(0.0, 1.0) })
}

pub fn set_press(to: F64) {
  @show.set_controls(Controls { ..@show.machinery.controls, press: to.clamp(0.0, 1.0) })
}

pub fn toggle_winch() {
  set_winch(if @show.machinery.controls.winch < 1.0 { 1.0 } else { 0.0 })
}

pub fn toggle_press() {
  set_press(if @show.machinery.controls.press > 0.0 { 0.0 } else { 1.0 })
}

pub fn single_out_next_flop() {
  next = (@singled_flop else -1) + 1
  @chosen_flop = if next < @show.watch.flops.size { next } else { 0 }
}

pub fn show_all_flops() { @chosen_flop = none }

pub fn nudge() { @show.nudge(@singled_flop else return) }

pub fn hold(grip: Grip) { @show.hold(grip) }

pub fn hold_stake(index: Int) {
  @before_move = @show
  @show.hold(Grip { joint: :stake(index), target: @show.model.rig.stakes[index] })
}

pub fn slide_stake(to: Vector) {
  (index, _) = held_stake() else return
  @show.hold(Grip { joint: :stake(index), target: nearest_allowed(to) })
  bring_stake_to_hand()
}

// A stake's whole move is one step to undo, unless it ends where it began.
pub fn let_go() {
  held = held_stake()
  @show.hold(none)
  (index, place) = held else return
  before = @before_move.take() else panic("it's kept while a stake is held")
  start = before.model.rig.stakes[index]
  @show.move_stake(index, resting_place(place, start, @show.kit.heap.stakes[index]))
  if @show.model.rig.stakes[index] != start { history.record_handiwork(before) }
}

// Which stake she holds, and where her hand wants it.
fn held_stake() -> (Int, Vector)? {
  grip = try @show.model.grip
  if grip.joint is :stake(index) { (index, grip.target) } else { none }
}

// A stake waits for a laying out, as a knob does.
fn bring_stake_to_hand() {
  (index, place) = held_stake() else return
  if not @show.is_being_laid_out() { @show.move_stake(index, place) }
}

pub fn toggle_slow_motion() { @is_slow = not @is_slow }

pub fn move_camera(dx: F64, dy: F64, zoom: F64) {
  @camera.turn(dx, dy)
  @camera.zoom_by(zoom)
}

pub fn resize(width: F64, height: F64) {
  if width > 0.0 and height > 0.0 { @camera = Camera { ..@camera, width, height } }
}
