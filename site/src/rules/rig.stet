// The poles, the stakes and the cables between them. Only this file can change which there are.
import ./cable { Cable, Joint, differs_only_in_excess, leaves_slack }
import ./pole { EndVectors, Pole }
import ./space { Vector, distance, zero }

pub type Refusal = no_such_joint | same_joint | already_joined

pub type Rig {
  pub readonly poles: List<Pole>,
  pub readonly stakes: List<Vector>,
  pub readonly cables: List<Cable> = [],
}
  // Every cable joins exactly two joints, and both exist.
  claim every cable in @cables {
    cable.from != cable.to
      and is_among(cable.from, @poles.size, @stakes.size)
      and is_among(cable.to, @poles.size, @stakes.size)
  }
  // Two joints share at most one cable.
  claim every later, cable in @cables {
    every earlier in 0..later { not @cables[earlier].joins(cable.from, cable.to) }
  }

fn is_among(joint: Joint, pole_count: Int, stake_count: Int) -> Bool {
  match joint {
    :tip(pole, _) => 0 <= pole < pole_count
    :stake(stake) => 0 <= stake < stake_count
  }
}

pub fn Rig.new(take poles: List<Pole>, take stakes: List<Vector>) -> Rig { Rig { poles, stakes } }

pub fn Rig.has(self, joint: Joint) -> Bool { is_among(joint, @poles.size, @stakes.size) }

pub fn Rig.joints(self) -> List<Joint> {
  var joints = List<Joint>()
  for pole in 0..@poles.size { joints.extend([:tip(pole, :foot), :tip(pole, :head)]) }
  for stake in 0..@stakes.size { joints.push(:stake(stake)) }
  joints
}

pub fn Rig.place(self, joint: Joint) -> Vector {
  match joint {
    :tip(pole, end) => @poles[pole].place(end)
    :stake(stake) => @stakes[stake]
  }
}

pub fn Rig.velocity(self, joint: Joint) -> Vector {
  match joint {
    :tip(pole, end) => @poles[pole].velocity.at(end)
    :stake(_) => zero
  }
}

pub fn Rig.span(self, cable: Cable) -> F64 { distance(@place(cable.from), @place(cable.to)) }

// How far apart a cable's joints would be in this rig, if it had these stakes.
pub fn Rig.span_with(self, cable: Cable, stakes: [Vector]) -> F64 {
  distance(@place_with(cable.from, stakes), @place_with(cable.to, stakes))
}

fn Rig.place_with(self, joint: Joint, stakes: [Vector]) -> Vector {
  if joint is :stake(stake) { stakes[stake] } else { @place(joint) }
}

pub fn Rig.cable_between(self, a: Joint, b: Joint) -> Int? {
  @cables.find_where(cable => cable.joins(a, b))
}

pub fn Rig.tie(edit self, cable: Cable) {
  spec is_new = not (old @cables).any(other => other.joins(cable.from, cable.to))
  claim succeeds == (@has(cable.from) and @has(cable.to) and cable.from != cable.to and is_new)
  claim if fails { identical(self, old self) } else { identical(@cables, old @cables + [cable]) }
  claim identical(@poles, old @poles) and identical(@stakes, old @stakes)

  if not @has(cable.from) or not @has(cable.to) { fail Refusal.no_such_joint }
  if cable.from == cable.to { fail Refusal.same_joint }
  if @cables.any(other => other.joins(cable.from, cable.to)) { fail Refusal.already_joined }
  @cables.push(cable)
}

pub fn Rig.snip(edit self, index: Int) {
  require 0 <= index < @cables.size
  claim identical(@cables, old @cables[..index] + old @cables[index + 1..])
  claim identical(@poles, old @poles) and identical(@stakes, old @stakes)

  _ = @cables.remove(index)
}

// The cable stays as long as it is for now, and is left to be reeled to its new length.
pub fn Rig.set_length(edit self, index: Int, wound_length: F64, is_tuned: Bool) {
  require 0 <= index < @cables.size
  spec changed = Cable { ..old @cables[index], wound_length, is_tuned }
  claim @cables.size == old @cables.size and differs_only_in_excess(@cables[index], changed)
  claim every i in 0..@cables.size { i == index or identical(@cables[i], old @cables[i]) }
  claim identical(@poles, old @poles) and identical(@stakes, old @stakes)

  excess = @cables[index].excess + (@cables[index].wound_length - wound_length)
  @cables[index] = Cable { ..@cables[index], wound_length, excess, is_tuned }
}

// Its cables keep their lengths, but are let out as far as they now need to lie slack in `heap`.
pub fn Rig.move_stake(edit self, index: Int, place: Vector, heap: Rig) {
  require 0 <= index < @stakes.size
  claim @stakes.size == old @stakes.size and identical(@stakes[index], place)
  claim every i in 0..@stakes.size { i == index or identical(@stakes[i], old @stakes[i]) }
  claim identical(@poles, old @poles) and cables_differ_only_in_let_out(self, old self)
  claim heap.has_slack_in(@cables, @stakes)

  @stakes[index] = place
  @cables = @cables.map(cable => cable.let_out_for(heap.span_with(cable, @stakes)))
}

pub fn Rig.is_reeling(self) -> Bool { @cables.any(cable => cable.excess != 0.0) }

pub fn Rig.reel(edit self, stride: F64) {
  claim cables_differ_only_in_excess(self, old self)
  claim identical(@poles, old @poles) and identical(@stakes, old @stakes)

  @cables = @cables.map(cable => cable.reeled(stride))
}

// Whether their cables are the same, but for how much is still to be taken in or let out.
pub spec fn cables_differ_only_in_excess(a: Rig, b: Rig) -> Bool {
  a.cables.size == b.cables.size
    and (every i in 0..a.cables.size { differs_only_in_excess(a.cables[i], b.cables[i]) })
}

// Whether their cables are the same, but for how far the winch lets them out.
pub spec fn cables_differ_only_in_let_out(a: Rig, b: Rig) -> Bool {
  a.cables.size == b.cables.size
    and (every i, cable in a.cables {
      identical(cable, Cable { ..b.cables[i], let_out_length: cable.let_out_length })
    })
}

// Whether the winch lets each of these cables out further than its joints would be apart in this
// rig, if it had these stakes.
pub spec fn Rig.has_slack_in(self, cables: [Cable], stakes: [Vector]) -> Bool {
  every cable in cables {
    leaves_slack(cable.let_out_length, @span_with(cable, stakes))
  }
}

// Whether each cable is let out just as far as it needs for the way that this rig lies.
pub spec fn Rig.is_let_out_for_itself(self) -> Bool {
  every cable in @cables {
    identical(cable, cable.let_out_for(@span_with(cable, @stakes)))
  }
}

// Whether two rigs are the same, but for where their poles are and how fast they go.
pub spec fn only_poles_have_moved(a: Rig, b: Rig) -> Bool {
  identical(a.cables, b.cables) and has_same_stakes_and_pole_lengths(a, b)
}

pub spec fn has_same_stakes_and_pole_lengths(a: Rig, b: Rig) -> Bool {
  identical(a.stakes, b.stakes) and has_same_pole_lengths(a, b)
}

pub spec fn has_same_pole_lengths(a: Rig, b: Rig) -> Bool {
  a.poles.size == b.poles.size
    and (every i in 0..a.poles.size { identical(a.poles[i].length, b.poles[i].length) })
}

pub fn Rig.move(edit self, pole: Int, shift: EndVectors) {
  claim only_poles_have_moved(self, old self)

  @poles[pole].move(shift)
}

pub fn Rig.kick(edit self, pole: Int, change: EndVectors) {
  claim only_poles_have_moved(self, old self)

  @poles[pole].kick(change)
}

// Puts each pole just where it is in `other`.
pub fn Rig.match_poles(edit self, other: Rig) {
  proved require has_same_pole_lengths(self, other)
  claim only_poles_have_moved(self, old self) and identical(@poles, other.poles)

  @poles = other.poles
}

// Whether the same joints are joined as in `other`, by cables of the same lengths.
pub fn Rig.is_strung_like(self, other: Rig) -> Bool {
  @cables.size == other.cables.size and @cables.all(cable => other.cables.any(twin => {
    twin.joins(cable.from, cable.to) and twin.wound_length == cable.wound_length
  }))
}

// How high the highest pole end is.
pub fn Rig.height(self) -> F64 {
  @poles.map(pole => max(pole.place(:foot).y, pole.place(:head).y)).max() else 0.0
}
