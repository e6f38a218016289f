import ./helpers { between, exactly }

fn read(want: Str, least: Str, most: Str) -> Ask { TypedAsk { want, least, most }.to_ask() }

test "a blank limit is what's wanted" {
  expect read(" 4 ", "", "") == exactly(4)
  expect read("4", "2", "") == between(2, 4, 4)
  expect read("0", "", "3") == between(0, 0, 3)
  expect read("", " ", "") == no_ask
}

test "a least of 0 is 1, for a household that wants some" {
  expect read("4", "0", "5") == between(1, 4, 5)
}

test "each mistake is named" {
  expect read(each("2.5", "-1", "1000", "lots"), "", "") fails Problem.not_an_amount
  expect read("", "1", "3") fails Problem.no_want
  expect read("4", "5", "6") fails Problem.least_too_high
  expect read("4", "1", "3") fails Problem.most_too_low
}

test "an ask that was entered reads back from its boxes" (a: Amount, b: Amount, c: Amount) {
  amounts = [a, b, c].sorted()
  asked = read("{amounts[1]}", "{amounts[0]}", "{amounts[2]}")
  expect as_typed(asked).says(asked)
}
