// Giving a cable a new length, with or without those that match it.
import ./cable { Cable }
import ./kit { Kit }
import ./length { Centimeters, meters_in }
import ./rig { Rig }

// An extra cable has no length that it came with.
pub type Tuning = to(Centimeters) | as_it_came

// For each cable, whether it's tuned along with the chosen one.
pub fn tuned_with(kit: Kit, rig: Rig, chosen: Int, with_matches: Bool) -> List<Bool> {
  require 0 <= chosen < rig.cables.size
  spec cable = rig.cables[chosen]
  claim result.size == rig.cables.size and result[chosen]
  claim if not with_matches or kit.first_cable(cable.from, cable.to) is none {
    every i in 0..result.size { result[i] == (i == chosen) }
  }

  sides = kit.design.blueprint().sides
  lacings = rig.cables.map(cable => {
    kit.heap.cable_between(cable.from, cable.to).map(index => index / sides)
  })

  List.filled_by(lacings.size, index => {
    index == chosen
      or (with_matches and lacings[index] is not none and lacings[index] == lacings[chosen])
  })
}

// The same rig, with the cables that are `included` tuned.
pub fn tuned(kit: Kit, rig: Rig, included: [Bool], tuning: Tuning) -> Rig {
  require included.size == rig.cables.size
  claim is_tuned_as_asked(kit, rig, result, included, tuning)
  claim if kit.fits(rig) { kit.fits(result) }

  var after = copy rig
  for index, cable in rig.cables {
    if not included[index] { continue }
    match tuning {
      :to(length) => after.set_length(index, meters_in(length), true)
      :as_it_came => if kit.first_cable(cable.from, cable.to) is some(own) {
        after.set_length(index, own.wound_length, false)
      }
    }
  }

  after
}

// Whether the cables that are `included` were tuned, and nothing else has changed.
pub spec fn is_tuned_as_asked(
  kit: Kit,
  before: Rig,
  after: Rig,
  included: [Bool],
  tuning: Tuning,
) -> Bool {
  identical(after.poles, before.poles)
    and identical(after.stakes, before.stakes)
    and after.cables.size == before.cables.size
    and included.size == before.cables.size
    and (every i, is_included in included {
      is_tuning_of(
        kit,
        before.cables[i],
        after.cables[i],
        if is_included { some(tuning) } else { none },
      )
    })
}

// Tuning keeps a cable's joints, and gives it just the length that's asked for, if any.
spec fn is_tuning_of(kit: Kit, before: Cable, after: Cable, tuning: Tuning?) -> Bool {
  (after.from, after.to) == (before.from, before.to)
    and match (tuning, kit.first_cable(before.from, before.to)) {
      (some(:to(length)), _) => after.wound_length == F64(length) / 100.0
      (some(:as_it_came), some(own)) =>
        own.wound_length.is_nan() or after.wound_length == own.wound_length
      else => identical(after, before)
    }
}
