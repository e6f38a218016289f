import ./ask { Amount, Ask }

pub type Small = Int where 0 <= it <= 6

// Generated asks are made from these, so that their ranges are narrow enough to clash.
pub data Sketch { least: Small, below: Small, above: Small }

pub fn between(least: Amount, want: Amount, most: Amount) -> Ask { Ask { least, want, most } }

pub fn exactly(amount: Amount) -> Ask { between(amount, amount, amount) }

pub fn Sketch.to_ask(self) -> Ask {
  want = @least + @below / 3
  between(@least, want, want + @above / 3)
}

// A slow and obvious model. It tries every group of households, and returns how many are in the
// largest that can take just `total` units between them.
pub fn largest_group(asks: [Ask], total: Int) -> Int? {
  var sizes = List<Int>()
  for members in 0..(1 << asks.size) {
    var least = 0, most = 0, size = 0
    for i, ask in asks {
      if ((members >> i) & 1) == 0 { continue }
      (least, most, size) = (least + ask.least, most + ask.most, size + 1)
    }

    if least <= total <= most { sizes.push(size) }
  }

  sizes.max()
}

pub type Sketches = List<Sketch> where it.size <= 7
