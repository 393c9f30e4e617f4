import ./playing { expect_standing, play, raised, work }
import ./pole { End }
import ./space { up, vector }

test "a frame rises however long its heap has lain, and again after it's let down" {
  var show = Show(each(Design.all))
  play(edit show, each(0, 3, 60))
  for _ in 0..3 {
    work(edit show, 1.0, 0.0, 12)
    expect_standing(show)
    show.pluck(7)
    work(edit show, 0.0, 0.0, 15)
    expect show.model.rig.height() < 0.8
    expect show.verdict() is :floppy(_)
  }
}

test "a pluck at the top of the tower is felt at the bottom, a moment later" {
  var plucked = raised(:tower)
  var quiet = copy plucked
  plucked.pluck(44)
  low = plucked.model.rig.cables[9]
  var differences = List<F64>()
  for _ in 0..40 {
    plucked.advance(0.005)
    quiet.advance(0.005)
    differences.push((plucked.model.tension(low) - quiet.model.tension(low)).abs())
  }

  expect differences[0] < 0.01 and differences.any(difference => difference > 3.0)
}

test "a pluck jerks a cable's ends toward each other" {
  var show = raised(:tripod)
  cable = show.model.rig.cables[12]
  show.pluck(12)
  rig = show.model.rig
  along = (rig.place(cable.to) - rig.place(cable.from)).normalize_or_zero()
  expect rig.velocity(cable.from).dot(along) > 2.5 and rig.velocity(cable.to).dot(along) < -2.5
}

test "plucking a slack cable does nothing" {
  var show = Show(:ball)
  show.pluck(9)
  expect show == Show(:ball)
}

test "a nudge sends the frame along the flop that was chosen" {
  var show = Show(:dome)
  play(edit show, 10)
  before = copy show

  // The first three flops are the first mast's. This one slides the second mast along its length.
  show.nudge(3)
  play(edit show, 1)
  moved = List.filled_by(2, i => show.model.rig.poles[i].middle - before.model.rig.poles[i].middle)
  expect moved[0].length() < 1e-6 and moved[1].dot(before.watch.flops[3].motion[1].head) > 0.1
}

test "a nudge slides or turns the whole of the tower's heap" {
  var show = Show(:tower)
  play(edit show, 30)
  (way, before) = (each(0, 1, 2), copy show.model.rig)
  show.nudge(show.watch.flops.size - 3 + way)
  show.advance(0.1)
  for index, pole in before.poles {
    for end in End.all {
      moved = show.model.rig.poles[index].place(end) - pole.place(end)
      round_the_ring = up.cross(pole.place(end)).normalize_or_zero()
      expected = [vector(1.0, 0.0, 0.0), vector(0.0, 0.0, 1.0), round_the_ring][way]
      expect moved.dot(expected) > max(0.1, 0.9 * moved.length())
    }
  }
}
