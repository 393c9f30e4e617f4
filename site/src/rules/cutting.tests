import ./cable { Cable }
import ./designs { Design }

fn lines(rig: Rig) -> List<Text> {
  pieces_to_cut(rig).map(row => "{row.part.name} {row.centimeters} x{row.count}")
}

test "cables that are equal to the centimeter share a row, but never with a pole" {
  fresh = Design.tripod.blueprint().heap().rig
  var rig = Rig(fresh.poles, fresh.stakes)
  expect lines(rig) == ["pole 498 x3"]
  for index, wound_length in [2.996, 4.98, 3.006, 12.0, 3.004] {
    rig.tie(Cable { ..fresh.cables[index], wound_length })
  }

  expect lines(rig)
    == ["pole 498 x3", "cable 1200 x1", "cable 498 x1", "cable 301 x1", "cable 300 x2"]
}

test "a frame's list counts each of its pieces once" {
  rig = each(Design.all).blueprint().heap().rig
  rows = pieces_to_cut(rig)
  expect rows.filter(row => row.part == :pole).sum(row => row.count) == rig.poles.size
  expect rows.filter(row => row.part == :cable).sum(row => row.count) == rig.cables.size
}
