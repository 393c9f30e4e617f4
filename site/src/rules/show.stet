// One frame in the ring, and what each tool and the passing of time do to it. Each of its fields
// has a file of its own, which spells out the claims that are only named here.
import ./cable { Cable, Joint, differs_only_in_excess }
import ./cutting { pieces_to_cut }
import ./designs { Design }
import ./flop_watch { FlopWatch, Verdict }
import ./kit { Kit }
import ./layout { Layout }
import ./length { centimeters_in }
import ./machinery { Controls, Machinery }
import ./model { Grip, Model, step_seconds }
import ./motion { reach }
import ./pole { EndVectors }
import ./rescue { Rescue }
import ./rig {
  Refusal, cables_differ_only_in_excess, cables_differ_only_in_let_out, only_poles_have_moved,
  has_same_pole_lengths, has_same_stakes_and_pole_lengths,
}
import ./space { Vector }
import ./stake { nearest_allowed }
import ./tuning { Tuning, is_tuned_as_asked, tuned, tuned_with }

// These are in meters a second.
const pluck_speed = 5.0
const nudge_speed = 4.0

// A cable goes to a new length at this many meters a second.
const reeling_speed = 0.5

pub type Show {
  pub readonly kit: Kit,
  pub readonly model: Model,
  pub readonly machinery: Machinery,
  pub readonly watch: FlopWatch = FlopWatch(),
  pub readonly rescue: Rescue = Rescue(),
  layout: Layout = Layout(),
  // Time that has passed, but that's too short for a step.
  spare_seconds: F64 = 0.0,
}
  claim @kit.fits(@model.rig)
  claim @watch.is_true_of(@model)
  claim @rescue.is_allowed_for(@kit, @model, @machinery.controls)

pub fn Show.new(design: Design) -> Show {
  claim result.kit.design == design and result.verdict() == :moving
  claim identical(result.model.rig.stakes, result.kit.heap.stakes)

  kit = Kit(design)
  Show { kit, model: Model { rig: kit.heap }, machinery: Machinery(kit) }
}

// Whatever she has tied, tuned or moved, no cable pulls in a heap that lies as a fresh one does.
pub proof fn laid_out_heap_is_slack(show: Show, index: Int) {
  require identical(show.model.rig.poles, show.kit.heap.poles), show.model.is_let_down()
  require 0 <= index < show.model.rig.cables.size

  spec cable = show.model.rig.cables[index]

  require cable.is_of_sane_size(), 0.0 <= show.model.rig.span(cable) <= 20.0

  claim show.model.tension(cable) == 0.0

  spec lying = show.kit.heap.span_with(cable, show.model.rig.stakes)
  prove identical(show.model.rig.span(cable), lying)
  prove cable.let_out_length >= lying + 0.2
}

pub fn Show.is_being_laid_out(self) -> Bool { @layout.is_under_way(@model, @machinery.controls) }

pub fn Show.is_being_rescued(self) -> Bool {
  @rescue.is_under_way(() => @is_resting_out_of_shape())
}

pub fn Show.verdict(self) -> Verdict {
  claim result == @watch.verdict()

  @watch.verdict()
}

pub fn Show.is_resting_out_of_shape(self) -> Bool {
  @verdict() != :moving and @kit.shape_of(@model.rig) == :out_of_shape
}

// Notes that she has used a control, a tool or Undo, whether or not that changed anything.
pub fn Show.note_use(edit self) {
  claim not @rescue.is_armed() and identical(self, Show { ..old self, rescue: @rescue })

  @rescue.note_other_use()
}

pub fn Show.set_controls(edit self, controls: Controls) {
  claim identical(self, Show { ..old self, machinery: @machinery, rescue: @rescue })
  claim identical(@machinery.controls, controls) and not @rescue.is_armed()
  claim if old @machinery.controls.press > 0.0 { identical(@machinery.top, old @machinery.top) }

  @note_use()
  @machinery.set(controls, @kit, @model.rig)
}

pub fn Show.advance(edit self, seconds: F64) {
  // Time changes no part, and keeps to the rules of the rescue and of the search.
  claim cables_differ_only_in_excess(@model.rig, old @model.rig)
  claim has_same_stakes_and_pole_lengths(@model.rig, old @model.rig)
  claim if @model.rig.is_reeling() { @verdict() == :moving }
  claim @rescue.has_kept_course(old @rescue, @machinery, old @machinery)
  claim @watch.has_kept_timetable(old @watch, @model, @is_working_on(@model), seconds)

  if @is_being_rescued() { @rescue.carry_on(edit @machinery, @model, seconds) }
  var model = copy @model
  @spare_seconds += seconds
  while @spare_seconds >= step_seconds {
    if model.rig.is_reeling() { model.rig.reel(@reeling_stride(model)) }
    @layout.step(edit model, @machinery, @kit.heap)
    @spare_seconds -= step_seconds
  }

  @watch.follow(model, @is_working_on(model), seconds)
  @model = model
}

// Whether her hand, or anything that the page works, is still acting on the frame.
fn Show.is_working_on(self, model: Model) -> Bool {
  model.grip is not none
    or model.rig.is_reeling()
    or @layout.is_under_way(model, @machinery.controls)
    or @rescue.has_winch()
    or not @machinery.has_arrived(model)
}

// A cable can take half a minute to reach its length, but a frame that's as it came has to stand
// within 15 s. So laying that one out finishes its cables at once.
fn Show.reeling_stride(self, model: Model) -> F64 {
  is_hurried = @layout.is_under_way(model, @machinery.controls) and @kit.is_unchanged(@model.rig)
  if is_hurried { F64.infinity() } else { reeling_speed * step_seconds }
}

pub fn Show.hold(edit self, grip: Grip?) {
  claim identical(@model, Model { ..old @model, grip })
  claim @verdict() == :moving

  @note_use()
  @watch = FlopWatch()
  @model.grip = grip
}

// Puts a stake as near to `wanted` as it can stand.
pub fn Show.move_stake(edit self, index: Int, wanted: Vector) {
  require 0 <= index < @model.rig.stakes.size
  spec before = old @model.rig
  claim @model.rig.stakes[index] == nearest_allowed(wanted)
  claim every i, stake in before.stakes { i == index or identical(@model.rig.stakes[i], stake) }
  claim identical(@model.rig.poles, before.poles)
    and cables_differ_only_in_let_out(@model.rig, before)
  claim if pieces_to_cut(before) returns rows {
    if pieces_to_cut(@model.rig) returns rows_now { rows_now == rows }
  }

  claim identical(self, old self) or (@verdict() == :moving and @layout.is_needed)

  place = nearest_allowed(wanted)
  if place == @model.rig.stakes[index] { return }
  @disturb()
  @model.rig.move_stake(index, place, @kit.heap)
  prove identical(
    @model.rig.cables.map(cable => centimeters_in(cable.wound_length)),
    before.cables.map(cable => centimeters_in(cable.wound_length)),
  )
}

// Tying two joints that came joined mends that cable.
pub fn Show.tie(edit self, from: Joint, to: Joint) {
  spec before = old @model.rig
  spec kit = old @kit
  spec is_new = not before.cables.any(cable => cable.joins(from, to))
  claim succeeds == (before.has(from) and before.has(to) and from != to and is_new)
  claim if fails { identical(self, old self) }
  claim if succeeds {
    @model.rig.cables.last() is some(added)
      and added.joins(from, to)
      and identical(@model.rig.cables, before.cables + [added])
  }

  claim if succeeds and kit.first_cable(from, to) is some(own) {
    differs_only_in_excess(@model.rig.cables[before.cables.size], kit.with_slack(own, before))
      and (if identical(before.stakes, @kit.heap.stakes) {
        identical(kit.with_slack(own, before), own)
      })
  }

  claim identical(@model.rig.poles, before.poles) and identical(@model.rig.stakes, before.stakes)
  claim if succeeds { @verdict() == :moving }

  if not @model.rig.has(from) or not @model.rig.has(to) { fail Refusal.no_such_joint }

  // It's tried on a copy, so that a refusal leaves the flops marked.
  var rig = copy @model.rig
  rig.tie(@kit.cut_cable(rig, from, to))
  @unsettle()
  @model.rig = rig
  @rescue.note_tie(@kit, @model, @machinery.controls)
}

// Returns whether any cable changed.
pub fn Show.tune(edit self, chosen: Int, tuning: Tuning, with_matches: Bool) -> ignorable Bool {
  require 0 <= chosen < @model.rig.cables.size
  spec before = old @model.rig
  spec included = tuned_with(old @kit, before, chosen, with_matches)
  claim is_tuned_as_asked(old @kit, before, @model.rig, included, tuning)
  claim if result { @verdict() == :moving and @layout.is_needed } else { identical(self, old self) }

  rig = tuned(@kit, @model.rig, tuned_with(@kit, @model.rig, chosen, with_matches), tuning)
  if rig.cables == @model.rig.cables { return false }
  @disturb()
  @model.rig = rig
  true
}

pub fn Show.snip(edit self, index: Int) {
  require 0 <= index < @model.rig.cables.size
  spec before = old @model.rig
  claim identical(@model.rig.cables, before.cables[..index] + before.cables[index + 1..])
  claim identical(@model.rig.poles, before.poles) and identical(@model.rig.stakes, before.stakes)
  claim @verdict() == :moving

  @unsettle()
  @rescue.note_snip(@kit, @model.rig)
  @model.rig.snip(index)
}

// Plucking a cable jerks its ends toward each other, unless it's slack.
pub fn Show.pluck(edit self, index: Int) {
  claim only_poles_have_moved(@model.rig, old @model.rig)

  cable = @model.rig.cables[index]
  if not @model.is_tight(cable) { return }
  line = @model.rig.place(cable.to) - @model.rig.place(cable.from)
  jerk = line.normalize_or_zero() * pluck_speed
  @disturb()
  kick_joint(edit @model, cable.from, jerk)
  kick_joint(edit @model, cable.to, -jerk)
}

// Sets the frame moving along one of its flops.
pub fn Show.nudge(edit self, index: Int) {
  claim only_poles_have_moved(@model.rig, old @model.rig)

  push = copy @watch.flops[index].motion
  @disturb()
  for pole, shift in push {
    @model.rig.kick(pole, shift.times(nudge_speed / reach(push)))
  }
}

fn kick_joint(edit model: Model, joint: Joint, velocity: Vector) {
  :tip(pole, end) = joint else return
  var change = EndVectors {}
  change.add(end, velocity)
  model.rig.kick(pole, change)
}

// Any tool but Tie and Snip calls this as it changes the frame. The rescue has rules for those two.
fn Show.disturb(edit self) {
  @note_use()
  @unsettle()
}

// What was known of its flops no longer holds, and it has to be laid out before it next rises.
fn Show.unsettle(edit self) {
  @watch = FlopWatch()
  @layout.disturb()
}
