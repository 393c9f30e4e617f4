// Lengths as she reads and sets them, which is to the centimeter.

// These are in centimeters.
const shortest = 10
const longest = 1500

// A length that she can tune a cable to.
pub type Centimeters = Int where shortest <= it <= longest

type Meters = Decimal(2)

pub type TypingError = not_a_number | out_of_range

pub fn centimeters_in(meters: F64) -> Int {
  (meters * 100.0).round().to_int() else panic("a length is finite")
}

pub fn meters_in(centimeters: Int) -> F64 { F64(centimeters) / 100.0 }

// The figure alone, as in "3.52".
pub fn figure_of(meters: F64) -> Text { meters_in(centimeters_in(meters)).to_fixed(2) }

// Some phones' number pads have only a comma. The limits apply before the rounding does.
pub fn read_length(typed: Str) -> Centimeters {
  meters = typed.trim().replace(",", ".").to_float() else fail TypingError.not_a_number
  if not (meters_in(shortest) <= meters <= meters_in(longest)) { fail TypingError.out_of_range }
  rounded = Meters.from_float(meters, :half_up) else panic("it's within the limits")
  rounded.units
}

// An extra cable can be tied outside the limits. It gets none for a step that leads further out.
pub fn stepped(shown: Int, step: Int) -> Centimeters? {
  claim if shortest <= shown + step <= longest { result == shown + step }
  claim if shortest <= shown <= longest and shown + step < shortest { result == shortest }
  claim if shortest <= shown <= longest and shown + step > longest { result == longest }

  // A step never goes the wrong way.
  claim if result is some(length) {
    (step > 0 or length <= shown) and (step < 0 or length >= shown)
  }

  if (shown < shortest and step <= 0) or (shown > longest and step >= 0) { return none }
  (shown + step).clamp(shortest, longest)
}

expect centimeters_in(3.5158) == 352 and centimeters_in(3.9137) == 391
expect figure_of(0.1) == "0.10" and figure_of(14.996) == "15.00"
