// The shapes of the knobs and the stakes, so that they're picked just where they're painted.
import ../rules/space { Vector, up }

pub const knob_radius = 0.105
pub const stake_head_radius = 0.075

// A stake leans out from the place where its cables are tied.
pub fn stake_head(place: Vector) -> Vector { place * 1.02 + up * 0.3 }
