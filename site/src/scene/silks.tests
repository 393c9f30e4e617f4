import ../rules/samples { heap_of, standing }

test "silks spread as the Big Top rises, and a snip drops the two that its cable held" {
  expect silks_of(:dome, heap_of(:dome)).is_empty()
  var model = standing(:dome)
  expect silks_of(:dome, model).count(silk => silk.spread == 1.0) == 12
  ridge = model.rig.cables.find_where(cable => cable.joins(:tip(6, :head), :tip(2, :head)))
  model.rig.snip(ridge else panic("the crown is laced to the masts"))
  expect silks_of(:dome, model).size == 10
}
