// The cutting list: what she'd have to cut to build the frame as she has it.
import fields
import ./length { centimeters_in }
import ./rig { Rig }

pub table Part | title: Str {
  pole         | "Pole"
  cable        | "Cable"
}

pub data Row { part: Part, centimeters: Int, count: Int }

pub Row is fields.Fields

pub fn pieces_to_cut(rig: Rig) -> List<Row> {
  rows_of(:pole, rig.poles.map(pole => centimeters_in(pole.length)))
    + rows_of(:cable, rig.cables.map(cable => centimeters_in(cable.wound_length)))
}

fn rows_of(part: Part, lengths: [Int]) -> List<Row> {
  // Each length has just one row, which counts it, and the longest comes first.
  claim every length in lengths {
    any row in result { row.centimeters == length }
  }

  claim every i in 1..result.size { result[i - 1].centimeters > result[i].centimeters }
  claim every row in result {
    row.part == part and row.count == lengths.count(it => it == row.centimeters) and row.count > 0
  }

  var rows = List<Row>()
  longest_first = lengths.sorted().reversed()
  for at, centimeters in longest_first {
    invariant if at > 0 { rows[rows.size - 1].centimeters == longest_first[at - 1] }
    invariant every length in longest_first[..at] {
      any row in rows { row.centimeters == length }
    }

    if rows.last()?.centimeters == centimeters { continue }
    rows.push(Row { part, centimeters, count: lengths.count(it => it == centimeters) })
  }

  rows
}
