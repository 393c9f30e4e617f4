// Keeps a way to flop from being counted twice.
import ./flop { Flop, is_among }
import ./motion { Motion, apart_from, overlap, scaled }

// A motion is a blend of others if less than this share of it is left once they're taken out.
const least_new_share = 0.25

// Picks from `flops` until those that are left are all blends of the picked and the `known` ones.
// They stay in their order.
pub fn new_ways(flops: [Flop], known: [Flop]) -> List<Flop> {
  claim every way in result { is_among(way, flops) }
  claim if known.is_empty() and not flops.is_empty() { not result.is_empty() }

  var rests = (known + flops).map(flop => scaled(flop.motion, 1.0 / size_of(flop.motion)))
  var is_picked = List.filled(rests.size, false)
  for round in 0..rests.size {
    invariant round == 0 or is_picked[0]

    // The very first has nothing to be a blend of.
    next = if round < max(known.size, 1) { round } else { newest(rests) else break }
    is_picked[next] = true
    picked = replace(edit rests[next], [])
    for index in 0..rests.size {
      if not is_picked[index] { rests[index] = apart_from(rests[index], picked) }
    }
  }

  var ways = List<Flop>()
  for index, flop in flops {
    if is_picked[known.size + index] { ways.push(flop) }
  }

  ways
}

// Picking one that has little left could make another nearly a blend. This takes the first that
// comes close to having the most, so that a near tie doesn't make the arrows flicker.
fn newest(rests: [Motion]) -> Int? {
  shares = rests.map(rest => size_of(rest))
  enough = max(0.8 * (try shares.max()), least_new_share)
  shares.find_where(share => share >= enough)
}

fn size_of(motion: Motion) -> F64 { overlap(motion, motion).sqrt() }
