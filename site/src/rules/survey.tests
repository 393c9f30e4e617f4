import ./designs { Design }
import ./modes { modes_of }
import ./motion { overlap, scaled }
import ./pole { End }
import ./samples { hanging_pole, heap_of, level_pole, resistance, run, standing, without }
import ./sweep { share_outside }

test "a pole on the ground can slide, and swing either end" {
  var model = level_pole(0.0)
  run(edit model, 2.0)
  flops = find_flops(model)
  expect flops.size == 3
  expect flops.all(flop => flop.is_two_way and flop.motion[0].head.y.abs() < 1e-6)
}

test "a hanging pole can swing in four ways" {
  var model = hanging_pole(2.0)
  run(edit model, 9.0)
  expect find_flops(model).size == 4
}

test "every heap can flop, and no standing design can" {
  design = each(Design.all)
  heap = heap_of(design)
  expect find_flops(heap).size >= heap.rig.poles.size
  expect find_flops(standing(design)).is_empty()
}

test "a frame that's cut from its stakes can only slide two ways and turn" {
  var model = standing(:ball)
  for _ in 0..6 { model.rig.snip(0) }
  run(edit model, 8.0)
  expect find_flops(model).size == 3
}

test "a heap's glides only take the place of flops that are blends of those that are left" {
  var model = each(Design.all).blueprint().heap()
  for _ in 0..30 {
    run(edit model, 1.0)
    found = find_flops(model).map(flop => flop.motion)
    soft = soft_motions(held_still(model)).filter(way => try_pushing(model, way) is not none)
    expect found.size >= soft.size and soft.all(way => share_outside(way, found) < 0.25)
  }
}

test "a wound frame that can slide still has its changes of shape marked" {
  set_time_limit(120s)
  design = each(Design.tower, Design.ball, Design.tripod)
  whole = standing(design)
  for cable in 6..whole.rig.cables.size by design.blueprint().sides {
    model = without(whole, [0, 1, 2, 3, 4, 5, cable])
    found = find_flops(model).map(flop => flop.motion)
    soft = soft_motions(held_still(model)).filter(way => try_pushing(model, way) is not none)
    expect gliding_flops(model).size == 3 and soft.all(way => share_outside(way, found) < 0.25)
  }
}

fn expect_only_the_softest_mode_flops(model: Model) {
  flops = find_flops(model)
  expect flops.size == 1
  (found, softest) = (flops[0].motion, modes_of(model)[0])
  cosine = overlap(found, softest) / (overlap(found, found) * overlap(softest, softest)).sqrt()
  expect cosine.abs() > 0.95
}

test "a tower that has lost a cable can stand with one flop" {
  model = without(standing(:tower), [each(9, 15)])
  expect model.rig.height() > 5.0
  expect_only_the_softest_mode_flops(model)
}

// The first takes 0.09 N, but is too stiff at the end that leads the search. In the second, a stiff
// motion has enough of the flop in it to pass for another.
test "a flop is found, just once, when its followers move further than its leader" {
  expect_only_the_softest_mode_flops(without(standing(:ball), [3, 22, 27]))
  expect_only_the_softest_mode_flops(without(standing(:ball), [22, 27]))
}

// The search may miss a flop that's one-way or within 0.01 N of the limit, as README.md says.
fn expect_no_clear_flop_missed(model: Model) {
  clear = modes_of(model).count(mode => {
    max(resistance(model, mode), resistance(model, scaled(mode, -1.0))) <= 0.11
  })

  expect find_flops(model).size >= clear
}

// A frame is the same all round, so the first cable of each lacing stands for the rest.
test "whichever cable is snipped, the search finds as many flops as a slow one does" {
  set_time_limit(240s)
  design = each(Design.all)
  whole = standing(design)
  for cable in 0..whole.rig.cables.size by design.blueprint().sides {
    expect_no_clear_flop_missed(without(whole, [cable]))
  }
}

test "whichever two cables a small frame loses, the search finds as many flops as a slow one does" {
  set_time_limit(240s)
  design = each(Design.tripod, Design.ball)
  whole = standing(design)
  for first in 0..whole.rig.cables.size by design.blueprint().sides {
    for second in first + 1..whole.rig.cables.size {
      expect_no_clear_flop_missed(without(whole, [first, second]))
    }
  }
}

// This feels for resistance with the forces that move the model, and not with its energy.
test "whatever is snipped, the forces along a flop are faint" (design: Design, snips: List<u8>) {
  set_time_limit(120s)
  var model = standing(design)
  for snip in snips[..min(snips.size, 12)] { model.rig.snip(Int(snip) % model.rig.cables.size) }
  run(edit model, 5.0)
  for pole in 0..model.rig.poles.size {
    model.rig.kick(pole, model.rig.poles[pole].velocity.times(-1.0))
  }

  for flop in find_flops(model) {
    expect felt_resistance(model, flop.motion) < 0.15
    expect not flop.is_two_way or felt_resistance(model, scaled(flop.motion, -1.0)) < 0.15
  }
}

fn felt_resistance(model: Model, push: Motion) -> F64 {
  var work = 0.0
  for slice in 0..20 {
    [from, midway, to] = [0.0, 0.5, 1.0].map(part => {
      motion.displaced(model, push, 0.001 * (F64(slice) + part))
    }) else panic("there are three")

    for pole, load in forces.loads(midway) {
      for end in End.all {
        work -= load.at(end).dot(to.rig.place(:tip(pole, end)) - from.rig.place(:tip(pole, end)))
      }
    }
  }

  work / 0.02
}
