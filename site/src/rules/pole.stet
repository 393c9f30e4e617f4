// A pole is kept as a middle, a direction and a length, and its ends are worked out from those.
// So no force can stretch it, and no error can build up in its length.
import ./space { Direction, Vector, direction_of, distance, zero }

// In kilograms. Half of it is at each end.
pub const pole_mass = 1.0
pub const pole_radius = 0.055

pub type End = foot | head

// A vector at each end of a pole, such as the forces on it or how far it's moved.
pub data EndVectors { foot: Vector = zero, head: Vector = zero }

pub fn EndVectors.at(self, end: End) -> Vector {
  if end == :foot { @foot } else { @head }
}

pub fn EndVectors.add(edit self, end: End, more: Vector) {
  if end == :foot { @foot += more } else { @head += more }
}

pub fn EndVectors.times(self, factor: F64) -> EndVectors {
  EndVectors { foot: @foot * factor, head: @head * factor }
}

pub type Pole {
  pub readonly length: F64,
  pub readonly middle: Vector,
  // This points from the foot to the head.
  pub readonly axis: Direction,
  pub readonly velocity: EndVectors = EndVectors {},
}

pub fn Pole.between(foot: Vector, head: Vector) -> Pole? {
  axis = try direction_of(head - foot)
  Pole { length: distance(foot, head), middle: (foot + head) * 0.5, axis }
}

pub fn Pole.place(self, end: End) -> Vector {
  half = @axis.times(@length * 0.5)
  if end == :foot { @middle - half } else { @middle + half }
}

// Moves the ends as nearly by `shift` as a rigid pole can.
pub fn Pole.move(edit self, shift: EndVectors) {
  claim identical(@length, old @length)

  @middle += (shift.foot + shift.head) * 0.5
  @axis = direction_of(@axis.times(@length) + shift.head - shift.foot) else @axis
}

pub fn Pole.kick(edit self, change: EndVectors) {
  claim identical(self, Pole { ..old self, velocity: @velocity })

  sum = EndVectors { foot: @velocity.foot + change.foot, head: @velocity.head + change.head }
  @velocity = @without_stretch(sum)
}

// Takes out the part of some forces or velocities that would bring the ends together or apart.
pub fn Pole.without_stretch(self, pair: EndVectors) -> EndVectors {
  stretch = @axis.times((pair.head - pair.foot).dot(@axis.unit()) * 0.5)
  EndVectors { foot: pair.foot + stretch, head: pair.head - stretch }
}

// The ends that cables are tied to, and that are drawn, really are a pole's length apart.
pub proof fn ends_are_a_length_apart(pole: Pole) {
  require 0.0 <= pole.length <= 10.0
  require pole.middle.x.abs() <= 100.0, pole.middle.y.abs() <= 100.0, pole.middle.z.abs() <= 100.0

  spec span = pole.place(:head) - pole.place(:foot)
  claim (span.length_squared() - pole.length * pole.length).abs() <= 1e-9
}
