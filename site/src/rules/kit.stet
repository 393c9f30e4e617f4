// A frame as it came: what any frame in the ring is compared with, and new cables are cut from.
import ./cable { Cable, Joint, cable_stiffness }
import ./designs { Design }
import ./rig { Rig, has_same_pole_lengths }
import ./space { distance }
import ./stake { is_allowed }

// A new cable is tied with this tension, in newtons.
const snug_tension = 60.0

pub type Kit {
  pub readonly design: Design,
  pub readonly full_height: F64,
  // Its parts, as they lie in a fresh heap.
  pub readonly heap: Frozen<Rig>,
}
  claim identical(@heap, @design.blueprint().heap().rig)
  claim @heap.is_let_out_for_itself()

// A frame is unchanged if it has all the cables that it came with, at their first lengths, and no
// others, and every stake is in its first hole. Only such a frame has a shape that it ought to
// have.
pub type Shape = changed | in_shape | out_of_shape

pub fn Kit.new(design: Design) -> Kit {
  claim result.design == design and result.fits(result.heap)

  blueprint = design.blueprint()
  Kit { design, full_height: blueprint.height(), heap: Frozen.of(blueprint.heap().rig) }
}

// This holds of a rig whatever has been done to it.
pub spec fn Kit.fits(self, rig: Rig) -> Bool {
  // Its poles are as long as they were cut.
  has_same_pole_lengths(rig, @heap)
    // It has all its stakes, and each is on the ground, within 5.8 m of the middle.
    and rig.stakes.size == @heap.stakes.size
    and (every stake in rig.stakes { is_allowed(stake) })
    // The winch lets every cable out far enough for a fresh heap, wherever the stakes are.
    and @heap.has_slack_in(rig.cables, rig.stakes)
}

pub fn Kit.has_moved_stake(self, rig: Rig) -> Bool { rig.stakes != @heap.stakes }

pub fn Kit.is_unchanged(self, rig: Rig) -> Bool {
  rig.is_strung_like(@heap) and not @has_moved_stake(rig)
}

pub fn Kit.shape_of(self, rig: Rig) -> Shape {
  if not @is_unchanged(rig) { return :changed }
  if @design.blueprint().is_in_shape(rig) { :in_shape } else { :out_of_shape }
}

// The cable that the frame came with between these joints.
pub fn Kit.first_cable(self, a: Joint, b: Joint) -> Cable? {
  claim (result is none) == not @heap.cables.any(cable => cable.joins(a, b))
  claim if result is some(own) {
    own.joins(a, b) and (any cable in @heap.cables { identical(cable, own) })
  }

  @heap.cables[try @heap.cable_between(a, b)]
}

// A new cable starts as long as would be snug where it's tied, if the winch were fully wound. One
// that mends the frame then goes to the length that it came with.
pub fn Kit.cut_cable(self, rig: Rig, from: Joint, to: Joint) -> Cable {
  span = distance(rig.place(from), rig.place(to))
  snug_length = max(span - snug_tension / cable_stiffness, span / 2.0)
  if @first_cable(from, to) is some(own) {
    return Cable { ..@with_slack(own, rig), excess: snug_length - own.wound_length }
  }

  @with_slack(Cable { from, to, wound_length: snug_length, cut_span: span }, rig)
}

// The same cable, let out far enough for a fresh heap that has this rig's stakes.
pub fn Kit.with_slack(self, cable: Cable, rig: Rig) -> Cable {
  cable.let_out_for(@heap.span_with(cable, rig.stakes))
}
