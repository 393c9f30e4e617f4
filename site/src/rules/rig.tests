import ./space { up, vector }

fn mast_and_stake() -> Rig {
  Rig([Pole.between(zero, up * 4.0) else panic("it has a length")], [vector(3.0, 0.0, 0.0)])
}

fn cord(from: Joint, to: Joint) -> Cable { Cable { from, to, wound_length: 1.0 } }

expect mast_and_stake().joints() == [:tip(0, :foot), :tip(0, :head), :stake(0)]
expect mast_and_stake().span(cord(:tip(0, :head), :stake(0))) == 5.0

test "a cable needs two different joints that exist and aren't joined yet" {
  var rig = mast_and_stake()
  rig.tie(cord(:tip(0, :head), :stake(0)))
  expect rig.tie(cord(:stake(0), :tip(0, :head))) fails Refusal.already_joined
  expect rig.tie(cord(:stake(0), :stake(0))) fails Refusal.same_joint
  expect rig.tie(cord(:stake(1), :tip(0, :head))) fails Refusal.no_such_joint
  expect rig.tie(cord(:stake(0), :tip(-1, :head))) fails Refusal.no_such_joint
  expect rig.cables.size == 1
}

test "a snip takes just the one cable, which can be tied again" {
  var rig = mast_and_stake()
  (guy, tether) = (cord(:tip(0, :head), :stake(0)), cord(:tip(0, :foot), :stake(0)))
  rig.tie(guy)
  rig.tie(tether)
  rig.snip(0)
  expect rig.cables == [tether]
  rig.tie(guy)
  expect rig.cables == [tether, guy]
}
