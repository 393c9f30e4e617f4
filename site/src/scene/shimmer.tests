import ../rules/samples { hanging_pole, run }

test "a jump in tension sends a spark from the moving end, and steady tension sends none" {
  var model = hanging_pole(1.0), shimmers = Shimmers {}
  cable = model.rig.cables[0]
  shimmers.advance(model, 0.01)
  expect shimmers.of(cable).spark is none

  // The pole drops onto its cable.
  run(edit model, 0.07)
  shimmers.advance(model, 0.07)
  expect shimmers.of(cable).spark is some(spark) and spark.is_backward and spark.progress == 0.25
  for _ in 0..20 { shimmers.advance(model, 0.07) }
  expect shimmers.of(cable).spark is none
}
