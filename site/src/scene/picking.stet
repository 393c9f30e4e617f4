// Finds what's under the pointer.
import ../rules/cable { Cable, Joint }
import ./droop { path_of }
import ../rules/model { Model }
import ../rules/rig { Rig }
import ./camera { Lens, Pixel }
import ./fittings { knob_radius, stake_head, stake_head_radius }

// In pixels.
const joint_reach = 20.0
const cable_reach = 12.0

pub fn joint_at(lens: Lens, rig: Rig, among: [Joint], pixel: Pixel) -> Joint? {
  misses = among.map(joint => joint_miss(lens, rig, joint, pixel))
  among[try nearest(misses, joint_reach)]
}

// How far a pixel is from the edge of a joint, as that's painted. It's negative inside.
fn joint_miss(lens: Lens, rig: Rig, joint: Joint, pixel: Pixel) -> F64 {
  place = rig.place(joint)
  (top, radius) = match joint {
    :tip(_, _) => (place, knob_radius)
    :stake(_) => (stake_head(place), stake_head_radius)
  }

  distance_to_line(pixel, lens.project(place), lens.project(top)) - radius * lens.scale_at(top)
}

pub fn cable_at(lens: Lens, model: Model, pixel: Pixel) -> Int? {
  misses = model.rig.cables.map(cable => {
    lines_of(lens, model, cable).map(((a, b)) => distance_to_line(pixel, a, b)).min()
      else panic("a path has two ends")
  })

  nearest(misses, cable_reach)
}

// The cables that a stroke of the pointer passes over.
pub fn cables_crossed(lens: Lens, model: Model, from: Pixel, to: Pixel) -> List<Int> {
  var crossed = List<Int>()
  for index, cable in model.rig.cables {
    if lines_of(lens, model, cable)
        .any(((a, b)) => parts(a, b, from, to) and parts(from, to, a, b)) {
      crossed.push(index)
    }
  }

  crossed
}

// Whether the line through `a` and `b` has the other two on opposite sides.
fn parts(a: Pixel, b: Pixel, one: Pixel, other: Pixel) -> Bool {
  ((b - a).cross(one - a) > 0.0) != ((b - a).cross(other - a) > 0.0)
}

// The straight lines on the screen that a cable is drawn with.
fn lines_of(lens: Lens, model: Model, cable: Cable) -> List<(Pixel, Pixel)> {
  path = path_of(model, cable).map(place => lens.project(place))
  List.filled_by(path.size - 1, i => (path[i], path[i + 1]))
}

fn distance_to_line(pixel: Pixel, a: Pixel, b: Pixel) -> F64 {
  along = (pixel - a).dot(b - a) / max((b - a).length_squared(), 1e-9)
  (pixel - a.mix(b, along.clamp(0.0, 1.0))).length()
}

fn nearest(misses: [F64], reach: F64) -> Int? {
  least = try misses.min()
  if least <= reach { misses.find(least) } else { none }
}

expect nearest([9.0, 3.0, 5.0], 10.0) == 1
expect nearest([11.0], 10.0) is none
expect nearest([], 10.0) is none
