import ./designs { Design }
import ./forces { loads }
import ./pole { EndVectors }
import ./space { vector }

type Nudge = Int where -9 <= it <= 9

// A fresh heap is still, and with the winch in and the press down it has every kind of strain.
test "the forces are the slope of the energy" (design: Design, which: u8, x: Nudge, y: Nudge) {
  model = Model { ..design.blueprint().heap(), winch: 0.6, press_height: 0.4 }
  index = Int(which) % model.rig.poles.size
  slide = vector(F64(x), -20.0, F64(y)) * 1e-9
  swing = model.rig.poles[index].axis.unit().cross(vector(F64(y), F64(x), 1.0)) * 1e-9
  var moved = copy model
  moved.rig.move(index, EndVectors { foot: slide, head: slide + swing })
  load = loads(model)[index]
  work = load.foot.dot(slide) + load.head.dot(slide + swing)
  expect (energy(model) - energy(moved)).is_near(work, 1e-9)
}
