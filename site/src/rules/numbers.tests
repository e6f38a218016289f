test "a price can have a sign, a decimal comma or commas between its thousands" {
  expect read_price(each("$33.50", "33,50", "33,5", " 33.5 $", "$ 33,50", "+33.50", "٣٣.٥"), :usd)
    == 33.50
  expect read_price(each("1,250", "1250", "1,250.", "1,250.00", "1250,0"), :usd) == 1250.00
  expect read_price(each(".5", ",5", "0,50"), :usd) == 0.50
  expect read_price(each("1,000,000", "10,00,000"), :inr) == 1_000_000.00
}

test "a price that's unclear, out of range or not a number is refused" {
  unclear: List<Text> = [
    "1.250", "1,250,50", "1.250,50", "1,25.0", "0,250", "1250,000", ",250", "33,", "1 250",
  ]
  out_of_range: List<Text> = [
    "-1", "-0.50", "1000000.01", "92233720368547758.08", "99999999999999999999",
  ]
  not_numbers: List<Text> = ["", "$", ".", ",", "33..00", "3.-5", "$33$", "3$3", "1e3", "lots"]
  for text in unclear + out_of_range + not_numbers {
    expect (text, read_price(text, :usd)) == (text, none)
  }
}

test "a currency takes its own sign, and no other's" {
  (sign, owners) = each<(Text, List<Currency>)>(
    ("$", [:usd, :cad, :aud, :nzd, :mxn]),
    ("US$", [:usd]),
    ("CA$", [:cad]),
    ("A$", [:aud]),
    ("NZ$", [:nzd]),
    ("MX$", [:mxn]),
    ("€", [:eur]),
    ("£", [:gbp]),
    ("CHF", [:chf]),
    ("₹", [:inr]),
    ("R", [:zar]),
    ("ZAR", [:zar]),
  )
  text = each("{sign}33.50", "{sign}\u{a0}33.50", "33,50{sign}", "33,50 {sign}")
  expect Currency.all.filter(it => read_price(text, it) is not none) == owners
  expect owners.all(it => read_price(text, it) == 33.50)
}

test "any price reads back, however it's written" (price: Price) {
  (whole, cents) = (price.units / 100, (price.units % 100).zero_pad(2))
  for text in ["{price}", "{whole},{cents}", "{whole.with_commas()}.{cents}"] {
    expect read_price(text, :eur) == price and read_price("€{text}", :eur) == price
  }
}

// This tries every text of up to six keys. Three digits after the last mark are thousands.
test "whatever is accepted is the number that was typed" {
  set_time_limit(120s)
  var texts: List<Text> = [""]
  for _ in 0..6 {
    texts = texts.flat_map(text => ["0", "7", ",", ".", "$", "-"].map(key => "{text}{key}"))
    for text in texts {
      price = read_price(text, :usd) else continue
      number = text.replace("$", "").replace(",", ".")
      digits = number.replace(".", "").to_int() else panic("not a number")
      places = number.cut_last('.').1.map(it => it.size) else 0
      expect (text, price.units) == (text, digits * [100, 10, 1, 100][places])
      if places == 3 { expect not text.has('.') }
    }
  }
}

test "a count is a whole number, which may have commas between its thousands" (count: u32) {
  expect read_count(" {count} ") == Int(count)
    and read_count(Int(count).with_commas()) == Int(count)
  expect ["", "-1", "2.5", "2,5", "1.250", "$2", "2 bottles"].all(it => read_count(it) is none)
}
