// Turns flops into arrows.
import ../rules/flop { Flop }
import ../rules/motion { reach }
import ../rules/pole { End }
import ../rules/rig { Rig }
import ../rules/space { Vector }

const shortest_arrow = 0.3
const longest_arrow = 0.62

pub data Arrow { tail: Vector, point: Vector }

// There's an arrow for each end that moves at least `least_share` as far as the one that moves
// most.
pub fn arrows_of(rig: Rig, flop: Flop, least_share: F64) -> List<Arrow> {
  var arrows = List<Arrow>()
  furthest = reach(flop.motion)
  for pole, shift in flop.motion {
    for end in End.all {
      share = shift.at(end).length() / furthest
      if share < least_share { continue }
      tail = rig.place(:tip(pole, end))
      length = shortest_arrow + (longest_arrow - shortest_arrow) * share
      shaft = shift.at(end).normalize_or_zero() * length
      arrows.push(Arrow { tail, point: tail + shaft })
      if flop.is_two_way { arrows.push(Arrow { tail, point: tail - shaft }) }
    }
  }

  arrows
}
