// Works out which glides are left to a frame that's at the end of a tether, or against the curb.
//
// Each such stop rules out the glides beyond a plane, so the rest fill a solid with flat faces. The
// outermost ways in which the frame can go for a whole trial push lie on that solid's edges.
import ./contact { curb_dent }
import ./flop { push_distance }
import ./glide { Glide, gliding, middle_of, plain_glides }
import ./model { Model }
import ./motion { Motion, reach }
import ./pole { End }
import ./rig { Rig }
import ./space { Vector, direction_of, up, vector, zero }

// No trial push passes if it goes this many meters beyond a stop.
const most_give = 0.002

// It holds an end near an anchor, which is a stake or the ring's center. Both are measured from the
// frame's middle. A glide reaches it once its dot product with `facing` comes to `room` meters.
data Stop { end: Vector, anchor: Vector, facing: Vector, room: F64 }

// This stops nothing, but the edge where it meets a real stop is made of pure slides.
const without_turning = Stop { end: zero, anchor: zero, facing: up, room: 0.0 }

// The glides that are worth a trial push, in one direction or the other.
pub fn open_glides(model: Model) -> List<Glide> {
  (stops, radius) = (nearby_stops(model), reach(gliding(model.rig, up)))
  var glides = copy plain_glides
  for index, stop in stops {
    glides.extend(stop.grazing_turns())
    for other in [without_turning] + stops[..index] {
      glides.extend(glides_by_edge(model.rig, stop, other))
    }

    glides.retain(glide => may_fit(glide, radius, stops[..=index]))
    if glides.is_empty() { break }
  }

  glides
}

fn nearby_stops(model: Model) -> List<Stop> {
  (rig, middle) = (model.rig, middle_of(model.rig))
  var stops = List<Stop>()
  for cable in rig.cables {
    (tip, stake) = match (cable.from, cable.to) {
      (:tip(_, _), :stake(_)) => (rig.place(cable.from), rig.place(cable.to))
      (:stake(_), :tip(_, _)) => (rig.place(cable.to), rig.place(cable.from))
      else => continue
    }

    slack = cable.rest_length(model.winch) - rig.span(cable)
    stops.push(Stop(tip - middle, stake - middle, slack))
  }

  for pole in rig.poles {
    for end in End.all {
      tip = pole.place(end)
      stops.push(Stop(tip - middle, -middle, -curb_dent(tip).depth))
    }
  }

  stops.filter(stop => stop.room < push_distance)
}

// The end can go `gap` meters further out. That's negative if it's already pressing on the stop.
fn Stop.new(end: Vector, anchor: Vector, gap: F64) -> Stop {
  out = (end - anchor).normalize_or_zero()
  Stop { end, anchor, facing: vector(out.x, up.cross(end).dot(out), out.z), room: max(gap, 0.0) }
}

// A turn about the end itself can be much like a slide past the stop, so the second has none of
// that.
fn Stop.grazing_turns(self) -> List<Glide> { [turn_about(@end), @facing.cross(up).cross(@facing)] }

fn turn_about(pivot: Vector) -> Glide { up - up.cross(pivot) }

// One of these glides runs alongside the edge where two stops meet. The others lead to the places
// on it that are a whole trial push away.
fn glides_by_edge(rig: Rig, a: Stop, b: Stop) -> List<Glide> {
  edge = a.facing.cross(b.facing)
  along = direction_of(edge)?.unit() else {
    // They're in line, and have no edge. But a frame can still spin on an anchor that they share.
    return if a.anchor == b.anchor { [turn_about(a.anchor)] } else { [] }
  }

  nearest = (b.facing * a.room - a.facing * b.room).cross(edge) / edge.length_squared()
  if nearest == zero { return [along] }
  (least, most) = within_a_push(gliding(rig, nearest), gliding(rig, along)) else return [along]
  [along, nearest + along * least, nearest + along * most]
}

// The least and the most of `step` that can be added to `start`, if no end is to go further than a
// trial push. For each end, those are the roots of a quadratic.
fn within_a_push(start: Motion, step: Motion) -> (F64, F64)? {
  var lows = List<F64>(), highs = List<F64>()
  for pole in 0..start.size {
    for end in End.all {
      (from, way) = (start[pole].at(end), step[pole].at(end))
      (a, b) = (way.length_squared(), from.dot(way))
      square = b * b - a * (from.length_squared() - push_distance * push_distance)
      if square < 0.0 { return none }
      if a == 0.0 { continue }
      lows.push((-b - square.sqrt()) / a)
      highs.push((-b + square.sqrt()) / a)
    }
  }

  (least, most) = (try lows.max(), try highs.min())
  if least <= most { (least, most) } else { none }
}

// No end is more than `radius` from the middle, so this never goes further than the trial push.
fn may_fit(glide: Glide, radius: F64, stops: [Stop]) -> Bool {
  push = glide * (push_distance / (glide.xz().length() + glide.y.abs() * radius))
  stops.all(stop => stop.lets_by(push)) or stops.all(stop => stop.lets_by(-push))
}

fn Stop.lets_by(self, push: Glide) -> Bool { push.dot(@facing) <= @room + most_give }
