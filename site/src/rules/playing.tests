// Ways to play with a show and to judge how it stands, for the other tests to share.
import random
import ./contact { narrowest_gap, ring_radius }
import ./designs { Design }
import ./machinery { Controls }
import ./model { Fraction, Grip, Model }
import ./show { Show }
import ./space { around, distance, up }

pub fn play(edit show: Show, seconds: Int) {
  for _ in 0..seconds * 10 { show.advance(0.1) }
}

// Sets the controls, and lets time pass.
pub fn work(edit show: Show, winch: Fraction, press: Fraction, seconds: Int) {
  show.set_controls(Controls { winch, press })
  play(edit show, seconds)
}

pub fn raised(design: Design) -> Show {
  var show = Show(design)
  work(edit show, 1.0, 0.0, 12)
  show
}

// This is what the keys do: it raises a knob by a meter for a second, and lets it fall.
pub fn lift(edit show: Show, knob: Int) {
  joint = show.model.rig.joints()[knob]
  show.hold(Grip { joint, target: show.model.rig.place(joint) + up })
  play(edit show, 1)
  show.hold(none)
  play(edit show, 3)
}

// Hauls four knobs in turn to places all over the ring.
pub fn tangle(edit show: Show, seed: u8) {
  var dice = random.new(seed)
  for _ in 0..4 {
    joint = show.model.rig.joints()[dice.below(2 * show.model.rig.poles.size)]
    show.hold(Grip { joint, target: around(7.0 * dice.float(), 360.0 * dice.float(), 2.0) })
    for _ in 0..10 { show.advance(0.1) }
  }

  show.hold(none)
}

// Moves stake 0 to this many meters from the middle, along the line through its first hole.
pub fn stake_at(edit show: Show, radius: F64) {
  hole = show.kit.heap.stakes[0]
  show.move_stake(0, hole * (radius / hole.xz().length()))
}

pub fn tight_count(show: Show) -> Int {
  show.model.rig.cables.count(cable => show.model.is_tight(cable))
}

pub fn hardest_pull(show: Show) -> F64 {
  show.model.rig.cables.map(cable => show.model.tension(cable)).max() else 0.0
}

pub fn lengths(show: Show) -> List<F64> { show.model.rig.cables.map(cable => cable.wound_length) }

// Whether each joint is within this many meters of where it is in `proper`.
pub fn has_shape_of(show: Show, proper: Model, within: F64) -> Bool {
  proper.rig.joints().all(joint => {
    distance(show.model.rig.place(joint), proper.rig.place(joint)) < within
  })
}

pub fn expect_standing(show: Show) {
  expect show.model.rig.height().is_near(show.kit.full_height, 0.05)
  expect show.model.rig.cables.all(cable => show.model.is_tight(cable))
  expect (narrowest_gap(show.model.rig.poles) else 0.0) > 0.2
  expect show.verdict() == :firm
}

pub fn expect_in_one_piece(show: Show) {
  fresh = Show(show.kit.design).model.rig
  for index, pole in show.model.rig.poles {
    expect distance(pole.place(:foot), pole.place(:head)).is_near(fresh.poles[index].length, 1e-9)
    expect pole.middle.xz().length() < ring_radius + 0.1 and -0.2 < pole.middle.y < 12.0
  }

  // The proof that a laid-out heap is slack only covers these sizes.
  for cable in show.model.rig.cables {
    sizes = [
      cable.rest_length(1.0),
      cable.let_out_length,
      fresh.span_with(cable, show.model.rig.stakes),
    ]
    expect sizes.all(size => 0.0 <= size <= 20.0) and 0.0 <= cable.gear <= 1.8
  }
}
