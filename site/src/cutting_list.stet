// Whether the cutting list is open, and which of its rows is lit in the ring.
import ./rules/cutting { Part, Row }
import ./rules/length { centimeters_in }

pub var is_open = false

// A row is kept by its part and its length, so it stays chosen as its count changes.
var chosen: (Part, Int)? = none

pub fn toggle() { (@is_open, @chosen) = (not @is_open, none) }

// Choosing it again puts its pieces out.
pub fn choose(row: Row) {
  @chosen = if is_chosen(row) { none } else { (row.part, row.centimeters) }
}

pub fn drop_choice() { @chosen = none }

pub fn is_chosen(row: Row) -> Bool { @chosen == (row.part, row.centimeters) }

pub fn is_lit(part: Part, meters: F64) -> Bool { @chosen == (part, centimeters_in(meters)) }
