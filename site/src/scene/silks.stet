// The Big Top's striped silks. They carry no load, and only show where tight cables spread them.
import ../rules/blueprint { Group }
import ../rules/cable { Joint }
import ../rules/designs { Design }
import ../rules/model { Model }
import ../rules/space { Vector }

// A silk is fully spread once both its cables have this tension, in newtons.
const spreading_tension = 40.0

// A row of triangles, each from a joint of `apex` to two neighbors in `hem`.
data Row { apex: Group, hem: Group, step: Int, is_striped: Bool }

const dome_rows = [
  Row { apex: :heads(1), hem: :heads(0), step: 2, is_striped: true },
  Row { apex: :heads(0), hem: :heads(1), step: -3, is_striped: false },
]

// `spread` goes from 0 to 1.
pub data Silk { apex: Vector, left: Vector, right: Vector, is_striped: Bool, spread: F64 }

pub fn silks_of(design: Design, model: Model) -> List<Silk> {
  if design != :dome { return [] }
  (blueprint, rig) = (design.blueprint(), model.rig)
  var silks = List<Silk>()
  for row in dome_rows {
    for side in 0..blueprint.sides {
      apex = blueprint.joint(row.apex, side)
      left = blueprint.joint(row.hem, side + row.step)
      right = blueprint.joint(row.hem, side + row.step + 1)
      spread = min(spread_by(model, apex, left), spread_by(model, apex, right))
      if spread == 0.0 { continue }
      silks.push(Silk {
        apex: rig.place(apex),
        left: rig.place(left),
        right: rig.place(right),
        is_striped: row.is_striped,
        spread,
      })
    }
  }

  silks
}

fn spread_by(model: Model, a: Joint, b: Joint) -> F64 {
  cable = model.rig.cables.first_where(cable => cable.joins(a, b)) else return 0.0
  if model.is_tight(cable) { min(model.tension(cable) / spreading_tension, 1.0) } else { 0.0 }
}
