import ./samples { pole_between }
import ./space { distance, zero }

test "the gap between crossed poles is measured between their surfaces" {
  low = pole_between(vector(-1.0, 0.0, 0.0), vector(3.0, 0.0, 0.0))
  high = pole_between(vector(0.0, 1.0, -1.0), vector(0.0, 1.0, 1.0))
  far = pole_between(vector(0.0, 3.0, -1.0), vector(0.0, 3.0, 1.0))
  expect approach(low, high) == Approach { first: 0.25, second: 0.5, line: up }
  expect narrowest_gap([far, low, high]) == 0.89
  expect narrowest_gap([low]) is none
}

type Step = Int where -2 <= it <= 2

fn on_grid(steps: (Step, Step, Step)) -> Vector { vector(F64(steps.0), F64(steps.1), F64(steps.2)) }

// A coarse grid gives many parallel, touching and end-to-end pairs.
test "the approach matches a search along both poles" (
  a_head: (Step, Step, Step),
  b_foot: (Step, Step, Step),
  b_head: (Step, Step, Step),
) {
  a = Pole.between(zero, on_grid(a_head)) else return
  b = Pole.between(on_grid(b_foot), on_grid(b_head)) else return
  var nearest = F64.infinity()
  for i in 0..=40 {
    for j in 0..=40 {
      on_a = a.place(:foot).mix(a.place(:head), F64(i) / 40.0)
      nearest = min(nearest, distance(on_a, b.place(:foot).mix(b.place(:head), F64(j) / 40.0)))
    }
  }

  coarseness = (a.length + b.length) / 80.0
  expect nearest - coarseness <= approach(a, b).line.length() <= nearest + 1e-9
}
