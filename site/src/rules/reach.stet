// Works out which totals a list of households can take exactly, and how many of them each total
// can satisfy. Each takes nothing or an amount in its range, so this is a kind of knapsack problem.
import ./ask { Ask }

// A row has an entry for each total. That's the most households that can be within their ranges
// when just that many units are handed out, or `unreachable`.
pub const unreachable = -1

// Returns a row for the first 0 households, one for the first 1, and so on up to all of them.
pub fn reach(asks: [Ask], max_total: Size) -> List<List<Int>> {
  var rows = List<List<Int>>()
  rows.push(List.filled_by(max_total + 1, total => if total == 0 { 0 } else { unreachable }))
  for i, ask in asks { rows.push(with_household(rows[i], ask)) }

  rows
}

fn with_household(row: [Int], ask: Ask) -> List<Int> {
  nearby = trailing_max(row, ask.most - ask.least)
  List.filled_by(row.size, total => {
    if total < ask.least or nearby[total - ask.least] == unreachable { return row[total] }
    max(row[total], nearby[total - ask.least] + 1)
  })
}

// Each entry becomes the largest of itself and the `width` entries before it. The distance that's
// covered doubles with each pass, so a wide range costs little more than a narrow one.
fn trailing_max(row: [Int], width: Size) -> List<Int> {
  var best: List<Int> = row, covered = 0
  while covered < width {
    shift = min(covered + 1, width - covered)
    best = List.filled_by(row.size, at => if at < shift {
      best[at]
    } else {
      max(best[at], best[at - shift])
    })

    covered += shift
  }

  best
}

// Walks back through the rows to find shares that come to `total`. It starts from the end, and
// gives a household nothing whenever that satisfies as many, so ties go to the earlier ones.
pub fn trace_back(asks: [Ask], rows: [List<Int>], total: Size) -> List<Int> {
  var shares = List.filled(asks.size, 0), left = total
  for i, ask in reverse asks {
    if rows[i][left] == rows[i + 1][left] { continue }
    var share = ask.least
    while rows[i][left - share] == unreachable or rows[i][left - share] + 1 != rows[i + 1][left] {
      share += 1
    }

    shares[i] = share
    left -= share
  }

  shares
}
