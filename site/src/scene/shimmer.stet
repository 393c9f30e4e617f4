// The passing effects on the cables: the blur of a plucked one, and the spark that runs down one
// whose tension has just jumped.
import ../rules/cable { Cable, Joint }
import ../rules/model { Model }

// A rise of this many newtons over the recent tension sends a spark, and of the second a full one.
const least_jump = 6.0
const full_jump = 60.0

const spark_seconds = 0.28
const memory_seconds = 0.15
const twang_seconds = 0.45

// `progress` and `strength` go from 0 to 1.
pub data Spark { progress: F64 = 0.0, strength: F64 = 0.0, is_backward: Bool }

pub data Shimmer { recent_tension: F64 = 0.0, twang: F64 = 0.0, spark: Spark? = none }

// These are kept by a cable's joints, since its index changes when another is snipped.
pub data Shimmers { by_cable: Map<(Joint, Joint), Shimmer> = Map() }

pub fn Shimmers.of(self, cable: Cable) -> Shimmer {
  @by_cable.get((cable.from, cable.to)) else Shimmer {}
}

pub fn Shimmers.twang(edit self, cable: Cable) {
  @by_cable.get_or_insert((cable.from, cable.to), Shimmer {}).twang = 1.0
}

pub fn Shimmers.advance(edit self, model: Model, seconds: F64) {
  for cable in model.rig.cables {
    fresh = Shimmer { recent_tension: model.tension(cable) }
    @by_cable.get_or_insert((cable.from, cable.to), fresh).advance(model, cable, seconds)
  }
}

fn Shimmer.advance(edit self, model: Model, cable: Cable, seconds: F64) {
  jump = model.tension(cable) - @recent_tension
  @recent_tension += jump * (1.0 - (-seconds / memory_seconds).exp())
  @twang *= (-seconds / twang_seconds).exp()
  if @spark is none and jump >= least_jump {
    // A spark starts from the end that's moving faster, since that's where the tug came from.
    is_backward = model.rig.velocity(cable.to).length() > model.rig.velocity(cable.from).length()
    @spark = Spark { is_backward }
  }

  if edit @spark is some(spark) {
    spark.strength = max(spark.strength, min(jump / full_jump, 1.0))
    spark.progress += seconds / spark_seconds
    if spark.progress >= 1.0 { @spark = none }
  }
}
