// Works out which totals a list of households can take exactly, and how many of them each total
// can satisfy. Each takes nothing or an amount in its range, so this is a kind of knapsack problem.
import ./ask { Ask, are_acceptable, max_amount, passes_nobody_over, satisfied }

// A row has an entry for each total. That's the most households that can be within their ranges
// when just that many units are handed out, or `unreachable`.
const unreachable = -1

// `next` is at least as good as anything that one more household could add to `row`.
spec fn improves(row: [Int], ask: Ask, next: [Int]) -> Bool {
  next.size == row.size and every total in 0..row.size {
    next[total] >= row[total] and every from in 0..=total {
      if row[from] >= 0 and ask.least <= total - from <= ask.most { next[total] > row[from] }
    }
  }
}

// Nothing in `next` is made up. The household takes either nothing or a share that's in its range.
spec fn follows(row: [Int], ask: Ask, next: [Int]) -> Bool {
  next.size == row.size and every total in 0..row.size {
    next[total] == row[total] or any from in 0..=total {
      row[from] >= 0 and ask.least <= total - from <= ask.most and next[total] == row[from] + 1
    }
  }
}

pub spec fn is_table(asks: [Ask], rows: [List<Int>], max_total: Int) -> Bool {
  rows.size == asks.size + 1
    and (every row in rows { row.size == max_total + 1 })
    and (every total in 0..=max_total {
      rows[asks.size][total] == (if total == 0 { 0 } else { unreachable })
    })
    and (every i in 0..asks.size { improves(rows[i + 1], asks[i], rows[i]) })
    and (every i in 0..asks.size { follows(rows[i + 1], asks[i], rows[i]) })
}

// Row `i` is for the households from `i` down, so the first is for all of them and the last for
// none.
pub fn reach(asks: [Ask], max_total: Size) -> List<List<Int>> {
  claim is_table(asks, result, max_total)

  var rows = List<List<Int>>()
  rows.push(List.filled_by(max_total + 1, total => if total == 0 { 0 } else { unreachable }))
  for h, ask in reverse asks {
    invariant is_table(asks[h..], rows, max_total)
    invariant every served in rows[0] { served <= asks.size - h }

    rows.insert(0, with_household(rows[0], ask))
  }

  rows
}

fn with_household(row: [Int], ask: Ask) -> List<Int> {
  proved require every served in row { served < Int.max_value() }
  claim improves(row, ask, result)
  claim follows(row, ask, result)

  nearby = trailing_max(row, ask.most - ask.least)
  List.filled_by(row.size, total => {
    if total < ask.least or nearby[total - ask.least] < 0 { return row[total] }
    max(row[total], nearby[total - ask.least] + 1)
  })
}

// Each entry becomes the largest of itself and the `width` entries before it. The distance that's
// covered doubles with each pass, so a wide range costs little more than a narrow one.
fn trailing_max(row: [Int], width: Size) -> List<Int> {
  claim result.size == row.size
  claim every at in 0..row.size {
    any from in max(at - width, 0)..=at { result[at] == row[from] }
  }

  claim every at in 0..row.size {
    every from in max(at - width, 0)..=at { result[at] >= row[from] }
  }

  var best: List<Int> = row, covered = 0
  while covered < width {
    // Each entry of `best` is the largest of a window that reaches `covered` entries back.
    invariant best.size == row.size and 0 <= covered <= width

    // Each entry is one from that window, and none there is larger.
    invariant every at in 0..row.size {
      (any from in max(at - covered, 0)..=at { best[at] == row[from] })
        and (every from in max(at - covered, 0)..=at { best[at] >= row[from] })
    }

    shift = min(covered + 1, width - covered)
    best = List.filled_by(row.size, at => max(best[at], best[max(at - shift, 0)]))
    covered += shift
  }

  best
}

// No way of sharing is better than what the table says of its total.
pub proof fn table_misses_nothing(asks: [Ask], rows: [List<Int>], max_total: Int, shares: [Int]) {
  require is_table(asks, rows, max_total) and are_acceptable(asks, shares)
  require shares.sum() <= max_total
  claim shares.sum() >= 0
  claim rows[0][shares.sum()] >= satisfied(asks, shares)

  if asks.size > 0 {
    table_misses_nothing(asks[1..], rows[1..], max_total, shares[1..])
  }
}

// Some way of sharing `total` units satisfies at least `goal` households.
pub spec fn can_be_shared(asks: [Ask], total: Int, goal: Int) -> Bool {
  any shares: List<Int> {
    are_acceptable(asks, shares) and shares.sum() == total and satisfied(asks, shares) >= goal
  }
}

// Each total that the table says can be reached really can be, with as many households satisfied.
pub proof fn table_invents_nothing(asks: [Ask], rows: [List<Int>], max_total: Int, total: Int) {
  require is_table(asks, rows, max_total) and 0 <= total <= max_total and rows[0][total] >= 0
  claim can_be_shared(asks, total, rows[0][total])

  if asks.size == 0 { return }

  // The lower households can reach their totals, and the top one's share can be added on.
  if rows[0][total] == rows[1][total] {
    table_invents_nothing(asks[1..], rows[1..], max_total, total)
    add_top_share(asks, 0, total, rows[1][total])
    return
  }

  prove every from in 0..=total {
    if rows[1][from] >= 0 and asks[0].allows(total - from) {
      can_be_shared(asks, total, rows[1][from] + 1)
    }
  } by {
    table_invents_nothing(asks[1..], rows[1..], max_total, from)
    add_top_share(asks, total - from, from, rows[1][from])
  }
}

proof fn add_top_share(asks: [Ask], share: Int, rest: Int, goal: Int) {
  require asks.size > 0 and can_be_shared(asks[1..], rest, goal)
  require share == 0 or asks[0].least <= share <= asks[0].most

  spec gain = if asks[0].least <= share { 1 } else { 0 }
  claim can_be_shared(asks, share + rest, goal + gain)

  prove every below: List<Int> {
    if are_acceptable(asks[1..], below) {
      are_acceptable(asks, [share] + below)
        and ([share] + below).sum() == share + below.sum()
        and satisfied(asks, [share] + below) == gain + satisfied(asks[1..], below)
    }
  }
}

// Finds shares that satisfy `goal` households, and come to between `low` and `high`. It goes down
// the list, and serves each household if those below can still make up the rest. A share is only
// fixed once theirs are, since fixing it sooner could shut out the next household.
pub fn serve_in_order(asks: [Ask], rows: [List<Int>], low: Int, high: Int, goal: Int) -> List<Int> {
  decreases asks.size
  proved require rows.size > 0 and is_table(asks, rows, rows[0].size - 1)
  proved require high < rows[0].size and can_satisfy(rows[0], low, high, goal)

  // This leaves room to subtract each household's ask without overflowing.
  proved require min(low, goal) >= (asks.size - Size.max_items()) * max_amount
  claim are_acceptable(asks, result) and low <= result.sum() <= high
  claim satisfied(asks, result) >= goal
  claim every other: List<Int> {
    if are_acceptable(asks, other)
        and low <= other.sum() <= high
        and satisfied(asks, other) >= goal {
      passes_nobody_over(asks, result, other)
    }
  }

  ask = asks.first() else return []
  (below, their_rows) = (asks[1..], rows[1..])
  if not can_satisfy(rows[1], low - ask.most, high - ask.least, goal - 1) {
    prove every other: List<Int> {
      if are_acceptable(asks, other)
          and low <= other.sum() <= high
          and satisfied(asks, other) >= goal {
        other[0] < ask.least
      }
    } by {
      table_misses_nothing(below, their_rows, rows[0].size - 1, other[1..])
    }

    return [0] + serve_in_order(below, their_rows, low, high, goal)
  }

  rest = serve_in_order(below, their_rows, low - ask.most, high - ask.least, goal - 1)
  [max(ask.least, low - rest.sum())] + rest
}

// Whether some total from `low` to `high` can be reached with at least `goal` households satisfied.
fn can_satisfy(row: [Int], low: Int, high: Int, goal: Int) -> Bool {
  require high < row.size
  claim result == any total in max(low, 0)..=high { row[total] >= max(goal, 0) }

  for total in max(low, 0)..=high {
    if row[total] >= 0 and row[total] >= goal { return true }
  }

  false
}
