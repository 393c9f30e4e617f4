// The rescue after a quick mend. A cable that's mended while its frame is falling can lock it in a
// tangle. If the frame was standing until that snip, the page then lets it down and winds it again.
// The whole rule is here, and other code only says what she has done.
import ./kit { Kit }
import ./machinery { Controls, Machinery }
import ./model { Model }
import ./rig { Rig }

// These come in order, and the last leads back to the first.
type Stage = off | awaiting_mend | awaiting_tangle | letting_down | winding

pub type Rescue { stage: Stage = :off }

pub fn Rescue.new() -> Rescue { Rescue {} }

// `rig` is the frame just before the snip.
pub fn Rescue.note_snip(edit self, kit: Kit, rig: Rig) {
  @stage = if kit.shape_of(rig) == :in_shape { :awaiting_mend } else { :off }
}

// `model` is the frame just after the tie, which was the mend if that's unchanged again.
pub fn Rescue.note_tie(edit self, kit: Kit, model: Model, controls: Controls) {
  is_left_wound = controls == Controls { winch: 1.0 } and model.grip is none
  is_mend = @stage == :awaiting_mend and is_left_wound and kit.is_unchanged(model.rig)
  @stage = if is_mend { :awaiting_tangle } else { :off }
}

// After the mend, any other use of the winch, the press, a tool or Undo calls the rescue off, and
// the winch's control stays wherever it has got to. Before the mend, it makes no difference.
pub fn Rescue.note_other_use(edit self) {
  if @stage != :awaiting_mend { @stage = :off }
}

// It begins when the mended frame comes to rest out of shape.
pub fn Rescue.is_under_way(self, is_resting_out_of_shape: fn() -> Bool) -> Bool {
  @has_winch() or (@stage == :awaiting_tangle and is_resting_out_of_shape())
}

pub fn Rescue.has_winch(self) -> Bool { @stage is :letting_down | :winding }

// Works the winch for this many seconds, in a rescue that's under way.
pub fn Rescue.carry_on(edit self, edit machinery: Machinery, model: Model, seconds: F64) {
  proved require @is_armed()
  claim @has_kept_course(old self, machinery, old machinery)

  @stage = match @stage {
    :awaiting_tangle => :letting_down
    :letting_down if model.winch == 0.0 => :winding
    :winding if model.winch == 1.0 => :off
    stage => stage
  }

  machinery.wind_toward(if @stage == :letting_down { 0.0 } else { 1.0 }, seconds)
}

// Whether the page is working the winch, or may start to without anything more being done.
pub spec fn Rescue.is_armed(self) -> Bool { @stage is not (:off | :awaiting_mend) }

// The page never works the winch for a frame that she has changed, or is holding or pressing.
pub spec fn Rescue.is_allowed_for(self, kit: Kit, model: Model, controls: Controls) -> Bool {
  if @is_armed() {
    kit.is_unchanged(model.rig) and model.grip is none and controls.press == 0.0
  }
}

// As time passes, only a rescue moves a control, and that's the winch's. It never starts over.
pub spec fn Rescue.has_kept_course(
  self,
  before: Rescue,
  machinery: Machinery,
  was: Machinery,
) -> Bool {
  (now, then) = (machinery.controls, was.controls)
  identical(now.press, then.press)
    and identical(machinery.top, was.top)
    and (if not before.is_armed() { identical(now, then) and self == before })
    and (if before.stage == :letting_down { @stage is :letting_down | :winding })
    and (if before.stage == :winding { @stage is :winding | :off and now.winch >= then.winch })
}
