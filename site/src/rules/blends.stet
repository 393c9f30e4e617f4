// Keeps a way to flop from being counted twice.
import ./flop { Flop, is_among }
import ./motion { Motion, apart_from, overlap, scaled }

// A motion is a blend of others if less than this share of it is left once they're taken out.
const least_new_share = 0.25

// Any less of a way than this is only rounding, and points nowhere in particular.
const least_real_share = 1e-9

// Whether `flop` is marked, or under a quarter of it is left once some marked ways are taken out.
pub spec fn is_shown_by(flop: Flop, marked: [Flop]) -> Bool {
  is_marked(flop, marked)
    or (any ways: List<Flop> {
      (every way in ways { is_marked(way, marked) }) and size_of(new_part(flop, ways)) < 0.25
    })
}

spec fn is_marked(flop: Flop, marked: [Flop]) -> Bool {
  any other in marked { identical(other.motion, flop.motion) }
}

// The part of the flop's motion that no blend of `ways` can make, as a share of the whole.
spec fn new_part(flop: Flop, ways: [Flop]) -> Motion {
  claim result.size == flop.motion.size

  last = ways.last() else return unit(flop.motion)
  earlier = ways[..ways.size - 1]
  rest = new_part(flop, earlier)
  take_out(rest, new_part(last, earlier)) else rest
}

// Picks from `flops` until those that are left are all blends of the picked and the `known` ones.
// They stay in their order.
pub fn new_ways(flops: [Flop], known: [Flop]) -> List<Flop> {
  claim every way in result { is_among(way, flops) }
  claim if known.is_empty() and not flops.is_empty() { not result.is_empty() }
  claim every flop in flops { is_shown_by(flop, known + result) }

  all = known + flops
  var rests = all.map(flop => unit(flop.motion))
  var is_picked = List.filled(rests.size, false)
  spec var taken = List<Flop>()
  for round in 0..rests.size {
    invariant round == 0 or is_picked[0]
    invariant rests.size == all.size
    invariant every index in 0..all.size {
      if is_picked[index] {
        rests[index].is_empty()
      } else {
        identical(rests[index], new_part(all[index], taken))
      }
    }

    invariant every way in taken {
      any index in 0..all.size { is_picked[index] and identical(all[index], way) }
    }

    // The very first has nothing to be a blend of.
    next = if round < max(known.size, 1) { round } else { newest(rests) else break }
    spec taken = if is_picked[next] { taken } else { taken + [all[next]] }
    is_picked[next] = true
    picked = replace(edit rests[next], [])
    rests = rests.map(rest => take_out(rest, picked) else rest)
  }

  var ways = List<Flop>()
  for index, flop in flops {
    invariant every earlier in 0..index {
      is_among(flops[earlier], ways)
        or (not is_picked[known.size + earlier] and size_of(rests[known.size + earlier]) < 0.25)
    }

    at = known.size + index
    is_blend = not is_picked[at] and size_of(rests[at]) < least_new_share
    if not is_blend { ways.push(flop) }
  }

  prove every way in taken { is_marked(way, known + ways) }
  prove every flop in flops {
    is_marked(flop, known + ways) or size_of(new_part(flop, taken)) < 0.25
  }

  ways
}

// Picking one that has little left could make another nearly a blend. This takes the first that
// comes close to having the most, so that a near tie doesn't make the arrows flicker.
fn newest(rests: [Motion]) -> Int? {
  shares = rests.map(rest => size_of(rest))
  enough = max(0.8 * (try shares.max()), least_new_share)
  shares.find_where(share => share >= enough)
}

// Returns none if there's nothing to take out.
fn take_out(rest: Motion, way: Motion) -> Motion? {
  claim if result is some(smaller) { smaller.size == rest.size }

  if size_of(way) >= least_real_share { apart_from(rest, way) } else { none }
}

fn unit(motion: Motion) -> Motion { scaled(motion, 1.0 / size_of(motion)) }

fn size_of(motion: Motion) -> F64 { overlap(motion, motion).sqrt() }
