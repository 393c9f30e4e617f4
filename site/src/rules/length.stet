// Lengths as she reads them, which is to the centimeter.

pub fn centimeters_in(meters: F64) -> Int {
  (meters * 100.0).round().to_int() else panic("a length is finite")
}

pub fn meters_in(centimeters: Int) -> F64 { F64(centimeters) / 100.0 }

// The figure alone, as in "3.52".
pub fn figure_of(meters: F64) -> Text { meters_in(centimeters_in(meters)).to_fixed(2) }

expect centimeters_in(3.5158) == 352 and centimeters_in(3.9137) == 391
expect figure_of(0.1) == "0.10" and figure_of(14.996) == "15.00"
