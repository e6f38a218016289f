// Sums of money, which are exact to the cent.
pub type Money = Decimal(2)

// The limit keeps the largest possible invoice far from overflowing.
pub type Price = Money where 0 <= it <= 1_000_000

pub spec fn cents_in(amounts: [Money]) -> Int { amounts.sum(it => it.units) }

// `part` is less than a cent away from `weight / whole` of `amount`.
pub spec fn is_in_proportion(part: Money, amount: Money, weight: Int, whole: Int) -> Bool {
  -whole < part.units * whole - amount.units * weight < whole
}

// Splits an amount in proportion to the weights. If they're all zero, it goes to the last of them.
pub fn split(amount: Money, weights: [Int]) -> List<Money> {
  require weights.size > 0 and weights.all(weight => weight >= 0)
  claim result.size == weights.size and cents_in(result) == amount.units
  claim if weights.sum() > 0 {
    every i, weight in weights { is_in_proportion(result[i], amount, weight, weights.sum()) }
  }

  claim every i in 0..weights.size - 1 {
    if weights[i] == 0 { result[i] == 0 }
  }

  if amount.split_by_weights(weights) is some(parts) { return parts }
  List.filled(weights.size - 1, Money.units(0)) + [amount]
}
