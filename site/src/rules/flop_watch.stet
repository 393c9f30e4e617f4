// Keeps a frame's flops marked as time passes. It decides when the frame is calm, and when to
// search it again.
import ./blends { is_shown_by, new_ways }
import ./flop { Flop }
import ./glide { can_glide, can_glide_every_way }
import ./model { Model }
import ./motion { reach }
import ./survey { find_flops, gliding_flops, soft_flops, with_plain_ways }

// These are in meters a second. A frame counts as calm below the first, until it passes the second.
const calm_speed = 0.25
const lively_speed = 0.6

const seconds_between_surveys = 0.4

pub type Verdict = moving | firm | floppy(ways: Int)

pub type FlopWatch {
  pub readonly flops: List<Flop> = [],
  is_surveyed: Bool = false,
  calm_seconds: F64 = 0.0,
}
  claim @is_surveyed or @flops.is_empty()

// A new watch knows nothing of the frame, so it also suits one that has just been disturbed.
pub fn FlopWatch.new() -> FlopWatch { FlopWatch {} }

pub fn FlopWatch.verdict(self) -> Verdict {
  claim match result {
    :floppy(ways) => ways == @flops.size and ways > 0
    :moving | :firm => @flops.is_empty()
  }

  if not @is_surveyed { return :moving }
  if @flops.is_empty() { :firm } else { :floppy(@flops.size) }
}

// Each flop that's marked gives way in the model as it is now, and a frame that can slide or turn
// as a whole is never called firm.
pub spec fn FlopWatch.is_true_of(self, model: Model) -> Bool {
  (every flop in @flops { flop.holds_in(model) })
    and (if @is_surveyed and can_glide(model) { not @flops.is_empty() })
    and (if @is_surveyed and can_glide_every_way(model) { @flops.size >= 3 })
    and (if @is_surveyed and @flops.is_empty() { gliding_flops(model).is_empty() })
}

// Catches up with a frame that has moved on by this many seconds. One that's being worked on isn't
// calm, however still it is.
pub fn FlopWatch.follow(edit self, model: Model, is_worked_on: Bool, seconds: F64) {
  claim @is_true_of(model)
  claim @has_kept_timetable(old self, model, is_worked_on, seconds)

  if is_worked_on or not @is_calm(model) {
    self = FlopWatch()
    return
  }

  still_floppy = @flops.filter(flop => flop.holds_in(model))
  has_lost_flops = still_floppy.size < @flops.size
  @calm_seconds += seconds
  is_due = @calm_seconds >= seconds_between_surveys

  // A frame that has just become free to glide doesn't wait for the next search.
  has_come_loose = @is_surveyed and @flops.size < 3 and gliding_flops(model).size > @flops.size
  if is_due or has_lost_flops or has_come_loose { return @survey(model, still_floppy) }
  @flops = still_floppy
}

// A frame only comes to be called firm when a search of it, as it is now, finds nothing. A calm
// frame is searched every 0.4 s.
pub spec fn FlopWatch.has_kept_timetable(
  self,
  before: FlopWatch,
  model: Model,
  is_worked_on: Bool,
  seconds: F64,
) -> Bool {
  is_calm = not is_worked_on and @is_calm(model)
  waited = before.calm_seconds + seconds
  (if @verdict() == :firm and before.verdict() != :firm { find_flops(model).is_empty() })
    and (if is_calm and waited >= 0.4 { @has_just_surveyed(model) })
    and (if is_calm {
      @has_just_surveyed(model) or identical(@calm_seconds, waited)
    })
}

// After a search, at least as many flops are marked as were found. The glides are among them, and
// each is marked both ways just if it gives both ways. Each other way that gave, even one that the
// search left out, is marked or is a blend of them.
spec fn FlopWatch.has_just_surveyed(self, model: Model) -> Bool {
  @calm_seconds == 0.0
    and @verdict() != :moving
    and @flops.size >= find_flops(model).size
    and (every flop in find_flops(model) + soft_flops(model) { is_shown_by(flop, @flops) })
    and (every flop in @flops { flop.is_fully_marked_in(model) })
    and (every glide in gliding_flops(model) {
      any flop in @flops { identical(flop.motion, glide.motion) }
    })
}

fn FlopWatch.is_calm(self, model: Model) -> Bool {
  top_speed = reach(model.rig.poles.map(pole => pole.velocity))
  top_speed < (if @is_surveyed { lively_speed } else { calm_speed })
}

// Flops that still hold are kept unless something new is found, so that arrows don't jump about.
fn FlopWatch.survey(edit self, model: Model, still_floppy: [Flop]) {
  proved require every flop in still_floppy { flop.holds_in(model) }
  claim @is_true_of(model) and @has_just_surveyed(model)

  soft = soft_flops(model)
  (found, kept) = (with_plain_ways(soft, model), with_plain_ways(still_floppy, model))

  // A soft flop that's a blend of those that were found needn't be a blend of those that are kept.
  is_anything_new = found.size > kept.size or not new_ways(found + soft, kept).is_empty()
  flops = if is_anything_new { found } else { kept }
  prove every flop in find_flops(model) + soft_flops(model) { is_shown_by(flop, flops) }
  @flops = flops.map(flop => flop.retried(model))
  @is_surveyed = true
  @calm_seconds = 0.0
}
