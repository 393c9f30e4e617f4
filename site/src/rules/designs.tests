import ./contact { narrowest_gap }
import ./samples { heap_of, standing }

expect Design.all.map(design => design.blueprint().heap().rig.poles.size) == [12, 9, 6, 3]
expect Design.all.map(design => design.blueprint().heap().rig.cables.size) == [72, 45, 30, 15]

test "every cable that a frame comes with is on the winch" {
  cables = each(Design.all).blueprint().heap().rig.cables
  expect cables.all(cable => cable.rest_length(0.0) > cable.rest_length(1.0) + 0.2)
}

// The proof that a pole's ends are its length apart only covers these lengths.
test "every pole is under 10 m long" {
  expect each(Design.all).blueprint().heap().rig.poles.all(pole => 0.0 < pole.length < 10.0)
}

test "each design starts as a low heap in which nothing is pulled tight" {
  model = heap_of(each(Design.all))
  expect model.rig.height() < 0.5
  expect model.rig.cables.all(cable => model.tension(cable) < 10.0)
}

test "each design winds up to its sketch, with every cable tight and no poles touching" {
  design = each(Design.all)
  model = standing(design)
  expect model.rig.height().is_near(design.blueprint().height(), 0.05)
  expect model.rig.cables.all(cable => model.tension(cable) > 30.0)
  expect (narrowest_gap(model.rig.poles) else 0.0) > 0.2
}
