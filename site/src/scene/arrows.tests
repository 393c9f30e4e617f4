import ../rules/flop { try_pushing }
import ../rules/pole { EndVectors }
import ../rules/samples { Tether, level_pole, tethered_pole }
import ../rules/space { vector }

test "a swinging end has an arrow each way, and the end that stays has none" {
  (model, south) = (level_pole(0.0), vector(0.0, 0.0, 1.0))
  flop = try_pushing(model, [EndVectors { head: south * 7.0 }]) else panic("it swings")
  tail = vector(1.0, 0.055, 0.0)
  expect arrows_of(model.rig, flop, 0.1)
    == [Arrow { tail, point: tail + south * 0.62 }, Arrow { tail, point: tail - south * 0.62 }]
}

test "no arrow points the way that a tether forbids" {
  model = tethered_pole([Tether { end: :head, degrees: 0.0 }])
  away = vector(-1.0, 0.0, 0.0)
  flop = try_pushing(model, [EndVectors { foot: away, head: away }]) else panic("it slides")
  expect arrows_of(model.rig, flop, 0.1).map(arrow => arrow.point.x > arrow.tail.x) == [true, true]
}
