// Works out which totals a list of households can take exactly, and how many of them each total
// can satisfy. Each takes nothing or an amount in its range, so this is a kind of knapsack problem.
import ./ask { Ask, are_acceptable, satisfied }

// A row has an entry for each total. That's the most households that can be within their ranges
// when just that many units are handed out, or `unreachable`.
const unreachable = -1

// `next` is at least as good as anything that one more household could add to `row`.
spec fn improves(row: [Int], ask: Ask, next: [Int]) -> Bool {
  next.size == row.size and every total in 0..row.size {
    next[total] >= row[total] and every from in 0..=total {
      if row[from] >= 0 and ask.least <= total - from <= ask.most { next[total] > row[from] }
    }
  }
}

// Nothing in `next` is made up. The household takes either nothing or a share that's in its range.
spec fn follows(row: [Int], ask: Ask, next: [Int]) -> Bool {
  next.size == row.size and every total in 0..row.size {
    next[total] == row[total] or any from in 0..=total {
      row[from] >= 0 and ask.least <= total - from <= ask.most and next[total] == row[from] + 1
    }
  }
}

pub spec fn is_table(asks: [Ask], rows: [List<Int>], max_total: Int) -> Bool {
  rows.size == asks.size + 1
    and (every row in rows { row.size == max_total + 1 })
    and (every total in 0..=max_total {
      rows[0][total] == (if total == 0 { 0 } else { unreachable })
    })
    and (every i in 0..asks.size { improves(rows[i], asks[i], rows[i + 1]) })
    and (every i in 0..asks.size { follows(rows[i], asks[i], rows[i + 1]) })
}

// Returns a row for the first 0 households, one for the first 1, and so on up to all of them.
pub fn reach(asks: [Ask], max_total: Size) -> List<List<Int>> {
  claim is_table(asks, result, max_total)

  var rows = List<List<Int>>()
  rows.push(List.filled_by(max_total + 1, total => if total == 0 { 0 } else { unreachable }))
  for i, ask in asks { rows.push(with_household(rows[i], ask)) }

  rows
}

fn with_household(row: [Int], ask: Ask) -> List<Int> {
  claim improves(row, ask, result)
  claim follows(row, ask, result)

  nearby = trailing_max(row, ask.most - ask.least)
  List.filled_by(row.size, total => {
    if total < ask.least or nearby[total - ask.least] < 0 { return row[total] }
    max(row[total], nearby[total - ask.least] + 1)
  })
}

// Each entry becomes the largest of itself and the `width` entries before it. The distance that's
// covered doubles with each pass, so a wide range costs little more than a narrow one.
fn trailing_max(row: [Int], width: Size) -> List<Int> {
  claim result.size == row.size
  claim every at in 0..row.size {
    any from in max(at - width, 0)..=at { result[at] == row[from] }
  }

  claim every at in 0..row.size {
    every from in max(at - width, 0)..=at { result[at] >= row[from] }
  }

  var best: List<Int> = row, covered = 0
  while covered < width {
    // Each entry of `best` is the largest of a window that reaches `covered` entries back.
    invariant best.size == row.size and 0 <= covered <= width
    invariant every at in 0..row.size {
      (any from in max(at - covered, 0)..=at { best[at] == row[from] })
        and (every from in max(at - covered, 0)..=at { best[at] >= row[from] })
    }

    shift = min(covered + 1, width - covered)
    best = List.filled_by(row.size, at => max(best[at], best[max(at - shift, 0)]))
    covered += shift
  }

  best
}

// No way of sharing is better than what the table says of its total.
pub proof fn table_misses_nothing(
  asks: [Ask],
  rows: [List<Int>],
  max_total: Int,
  shares: [Int],
  count: Int,
) {
  require is_table(asks, rows, max_total) and are_acceptable(asks, shares)
  require 0 <= count <= asks.size and shares[..count].sum() <= max_total
  claim shares[..count].sum() >= 0
  claim rows[count][shares[..count].sum()] >= satisfied(asks, shares, count)

  if count > 0 {
    table_misses_nothing(asks, rows, max_total, shares, count - 1)
  }
}

// Each total that the table says can be reached really can be.
pub proof fn table_invents_nothing(
  asks: [Ask],
  rows: [List<Int>],
  max_total: Int,
  count: Int,
  total: Int,
) {
  require is_table(asks, rows, max_total) and 0 <= count <= asks.size
  require 0 <= total <= max_total and rows[count][total] >= 0
  claim any shares: List<Int> {
    are_acceptable(asks[..count], shares) and shares.sum() == total
  }

  if count == 0 { return }

  // The earlier households can reach their totals, and the last one's share can be added on.
  prove every from in 0..=total {
    if rows[count - 1][from] >= 0 {
      any shares: List<Int> {
        are_acceptable(asks[..count - 1], shares) and shares.sum() == from
      }
    }
  } by {
    table_invents_nothing(asks, rows, max_total, count - 1, from)
  }

  prove every shares: List<Int> {
    share = total - shares.sum()
    if are_acceptable(asks[..count - 1], shares)
        and (share == 0 or asks[count - 1].least <= share <= asks[count - 1].most) {
      are_acceptable(asks[..count], shares + [share]) and (shares + [share]).sum() == total
    }
  }
}

// Walks back through the rows to find shares for the first `count` households that come to `total`.
// The last of them gets nothing whenever that satisfies as many, so ties go to the earlier ones.
pub fn trace_back(asks: [Ask], rows: [List<Int>], count: Size, total: Size) -> List<Int> {
  decreases count
  proved require count <= asks.size and rows.size > 0 and is_table(asks, rows, rows[0].size - 1)
  proved require total < rows[0].size and rows[count][total] >= 0
  claim result.size == count and result.sum() == total
  claim every i in 0..count { result[i] == 0 or asks[i].allows(result[i]) }
  claim satisfied(asks, result, count) >= rows[count][total]

  if count == 0 { return [] }
  share = last_share(rows[count - 1], asks[count - 1], total, rows[count][total])
  var shares = trace_back(asks, rows, count - 1, total - share)
  shares.push(share)
  shares
}

// What a household has to take for `goal` to be satisfied, given the `row` of those before it.
fn last_share(row: [Int], ask: Ask, total: Size, goal: Int) -> Size {
  if row[total] == goal { return 0 }
  for share in ask.least..=min(ask.most, total) {
    others = row[total - share]
    if others >= 0 and others + 1 == goal { return share }
  }

  panic("each entry comes from the row before")
}
