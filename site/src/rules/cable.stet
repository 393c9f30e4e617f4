// A cable is an elastic cord between two joints. It pulls when it's stretched, and never pushes.
import ./pole { End }

// In newtons for each meter of stretch.
pub const cable_stiffness = 1500.0

// In newtons for each meter a second at which a taut cable lengthens.
const cable_damping = 3.0

// What a cable has to spare when the winch has let it out, in meters.
const spare_length = 0.2

// A place that a cable can be tied to.
pub type Joint = tip(pole: Int, end: End) | stake(Int)

pub data Cable {
  from: Joint,
  to: Joint,
  // Its unstretched length when the winch is fully wound.
  wound_length: F64,
  // How much longer than that it still is, while it's being taken in. It's negative while it's
  // being let out.
  excess: F64 = 0.0,
  // How far apart its joints were where it was cut.
  cut_span: F64 = 0.0,
  // The winch lets it out to this length, unless it's longer already.
  let_out_length: F64 = 0.0,
  // With a gear of 2, it's fully wound when the winch is halfway.
  gear: F64 = 1.0,
  // Whether its length is one that she set.
  is_tuned: Bool = false,
}

pub fn Cable.joins(self, a: Joint, b: Joint) -> Bool {
  (@from == a and @to == b) or (@from == b and @to == a)
}

// `winch` goes from 0, let out, to 1, wound.
pub fn Cable.rest_length(self, winch: F64) -> F64 {
  // While the gauge reads 0%, it's let out nearly all the way, however short it has been tuned.
  claim if @is_of_sane_size() and 0.0 <= winch <= 0.005 { result >= @let_out_length - 0.19 }

  so_far = @wound_length + @excess
  so_far + max(@let_out_length - so_far, 0.0) * max(1.0 - winch * @gear, 0.0)
}

// Takes in or lets out up to `stride` meters, toward its length.
pub fn Cable.reeled(self, stride: F64) -> Cable {
  claim differs_only_in_excess(result, self)

  Cable { ..self, excess: @excess - @excess.clamp(-stride, stride) }
}

// Whether they differ only in how much is still to be taken in or let out.
pub spec fn differs_only_in_excess(a: Cable, b: Cable) -> Bool {
  identical(a, Cable { ..b, excess: a.excess })
}

// The same cable, with the winch set to leave it slack in a heap where its joints are `lying`
// apart.
pub fn Cable.let_out_for(self, lying: F64) -> Cable {
  claim leaves_slack(result.let_out_length, lying)
  claim identical(result, Cable { ..self, let_out_length: result.let_out_length })

  Cable { ..self, let_out_length: max(@cut_span, lying) + spare_length }
}

pub spec fn leaves_slack(let_out_length: F64, span: F64) -> Bool {
  not (let_out_length < span + 0.2)
}

// No cable in the ring comes near these bounds, within which rounding can be followed.
pub spec fn Cable.is_of_sane_size(self) -> Bool {
  0.0 <= @wound_length + @excess <= 20.0 and 0.0 <= @let_out_length <= 20.0 and 0.0 <= @gear <= 1.8
}

// How hard a cable pulls its ends together, in newtons, when they're `span` apart and are parting
// at `parting_speed`.
pub fn tension(span: F64, rest_length: F64, parting_speed: F64) -> F64 {
  claim result >= 0.0
  claim if span <= rest_length { result == 0.0 }
  claim if 0.0 <= rest_length <= 100.0 and rest_length + 0.01 <= span <= 100.0 {
    if 0.0 <= parting_speed <= 1000.0 { result >= 14.0 }
  }

  if span <= rest_length { return 0.0 }
  pull = cable_stiffness * (span - rest_length) + cable_damping * parting_speed
  if pull > 0.0 { pull } else { 0.0 }
}

expect tension(2.5, 2.0, 0.0) == 750.0
expect tension(2.5, 2.0, 1.0) == 753.0
expect tension(1.5, 2.0, 900.0) == 0.0

// Damping alone would make this one push.
expect tension(2.001, 2.0, -10.0) == 0.0
