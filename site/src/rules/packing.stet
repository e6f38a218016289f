// Lays out a product's units in their cases, for the picture of them.
import ./club { Club }
import ./lines { Line }
import ./status { status_of }

// `offered` is a unit that a household would take if one more case were ordered, and `open` is one
// in that case that nobody would. Households are given by their positions.
pub type Filler = share(Size) | offered(Size) | surplus | open | missing

pub data Run { filler: Filler, units: Int }

pub fn runs_of(ours: Club, line: Line) -> List<Run> {
  var runs =
    List.filled_by(ours.households.size, h => Run { filler: :share(h), units: line.units[h] })
  runs.push(Run { filler: :surplus, units: line.surplus() })
  runs.push(Run { filler: :missing, units: line.missing() })
  if status_of(ours, line) is :needs_taker(needed) {
    for h, household in ours.households {
      room = household.ask_for(line.product.id).most - line.units[h]
      runs.push(Run { filler: :offered(h), units: room })
    }

    runs.push(Run { filler: :open, units: needed })
  }

  runs.filter(run => run.units > 0)
}

pub fn pack(runs: [Run], case_size: Size) -> List<List<Filler>> {
  var packed = List<List<Filler>>()
  units = runs.flat_map(run => List.filled(run.units, run.filler))
  for contents in units.chunks(case_size) { packed.push(contents) }

  packed
}

// A case is drawn as a full rectangle if one is near enough to square, such as 4 by 3 for a dozen.
pub fn columns_for(case_size: Int) -> Int {
  var square = 1
  while square * square < case_size { square += 1 }
  for columns in square..=min(2 * square - 1, 10) {
    if case_size % columns == 0 { return columns }
  }

  square
}

expect [1, 6, 7, 10, 12, 24, 25, 50].map(columns_for) == [1, 3, 3, 5, 4, 6, 5, 10]
