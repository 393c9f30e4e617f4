// Finds what's under the pointer.
import ../rules/cable { Joint }
import ../rules/rig { Rig }
import ./camera { Lens, Pixel }

// In pixels.
const joint_reach = 22.0

pub fn joint_at(lens: Lens, rig: Rig, among: [Joint], pixel: Pixel) -> Joint? {
  misses = among.map(joint => (lens.project(rig.place(joint)) - pixel).length())
  among[try nearest(misses, joint_reach)]
}

fn nearest(misses: [F64], reach: F64) -> Int? {
  least = try misses.min()
  if least <= reach { misses.find(least) } else { none }
}

expect nearest([9.0, 3.0, 5.0], 10.0) == 1
expect nearest([11.0], 10.0) is none
expect nearest([], 10.0) is none
