// A blueprint is a sketch of a standing frame that repeats around an upright axis. It's only used
// to cut the parts, lay them in a heap and judge how they stand. Nothing guides them back up but
// their cables.
import ./cable { Cable, Joint, cable_stiffness }
import ./model { Model }
import ./pole { Pole, pole_radius }
import ./rig { Rig }
import ./space { Vector, around, distance, up, vector }
import ./stake { is_allowed, knot_height }

// The heap starts at this much of the sketch's height, and drops from there.
const flatness = 0.15

// A frame that's in shape stands and sways well within this many meters of its sketch. Every tangle
// that's been seen had a joint 3 m out.
const shape_tolerance = 0.5

// Evenly spaced joints, of which the first is `degrees` around from the x axis.
pub data Circle { radius: F64, degrees: F64, height: F64 = knot_height }

// A pole runs from each of the feet to the head that has the same number.
pub data Tier { feet: Circle, heads: Circle }

pub type Group = feet(tier: Int) | heads(tier: Int) | stakes

// A cable from each joint of one group to the one that's `step` further around in another. It's
// cut to have this tension in the sketch.
pub data Lacing { from: Group, to: Group, step: Int, tension: F64, gear: F64 }

pub data Blueprint { sides: Int, tiers: List<Tier>, stakes: Circle, lacings: List<Lacing> }

// Its cables come a lacing at a time.
pub fn Blueprint.heap(self) -> Model {
  claim result.rig.has_slack_in(result.rig.cables, result.rig.stakes)
  claim result.rig.is_let_out_for_itself()
  claim every stake in result.rig.stakes { is_allowed(stake) }

  sketch = @sketch()
  if not sketch.stakes.all(is_allowed) { panic("a stake is sketched where it can't stand") }
  var rig = Rig(sketch.poles.map(laid_down), sketch.stakes)
  for lacing in @lacings {
    for side in 0..@sides {
      (from, to) = (@joint(lacing.from, side), @joint(lacing.to, side + lacing.step))
      standing = distance(sketch.place(from), sketch.place(to))
      lying = distance(rig.place(from), rig.place(to))
      wound_length = standing - lacing.tension / cable_stiffness
      cable = Cable { from, to, wound_length, cut_span: standing, gear: lacing.gear }
      rig.tie(cable.let_out_for(lying)) catch _ { panic("a lacing is wrong") }
    }
  }

  Model { rig }
}

pub fn Blueprint.height(self) -> F64 { @tiers.map(tier => tier.heads.height).max() else 0.0 }

pub fn Blueprint.is_in_shape(self, rig: Rig) -> Bool {
  sketch = @sketch()
  rig.joints().all(joint => distance(rig.place(joint), sketch.place(joint)) <= shape_tolerance)
}

fn Blueprint.sketch(self) -> Rig {
  var poles = List<Pole>()
  for tier in @tiers {
    for side in 0..@sides {
      pole = Pole.between(@place(tier.feet, side), @place(tier.heads, side))
      poles.push(pole else panic("a tier's poles have no length"))
    }
  }

  Rig(poles, List.filled_by(@sides, side => @place(@stakes, side)))
}

fn Blueprint.place(self, circle: Circle, side: Int) -> Vector {
  around(circle.radius, circle.degrees + 360.0 * F64(side) / F64(@sides), circle.height)
}

pub fn Blueprint.joint(self, group: Group, side: Int) -> Joint {
  around = side.floor_mod(@sides)
  match group {
    :feet(tier) => :tip(tier * @sides + around, :foot)
    :heads(tier) => :tip(tier * @sides + around, :head)
    :stakes => :stake(around)
  }
}

// Tips a pole over the way that it leans, until it's nearly flat. What's left of its slope keeps it
// on the right side of the poles that it crosses.
fn laid_down(pole: Pole) -> Pole {
  middle = vector(pole.middle.x, pole_radius + pole.middle.y * flatness, pole.middle.z)
  rise = pole.axis.y * flatness
  level =
    vector(pole.axis.x, 0.0, pole.axis.z).normalize() else panic("a sketched pole has to lean")
  half = (level * (1.0 - rise * rise).sqrt() + up * rise) * (pole.length / 2.0)
  Pole.between(middle - half, middle + half) else panic("a pole has a length")
}
