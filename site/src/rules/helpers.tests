import ./ask { Amount, Ask }

pub type Small = Int where 0 <= it <= 6

// Generated asks are made from these, so that their ranges are narrow enough to clash.
pub data Sketch { least: Small, below: Small, above: Small }

pub fn between(least: Amount, want: Amount, most: Amount) -> Ask { Ask { least, want, most } }

pub fn exactly(amount: Amount) -> Ask { between(amount, amount, amount) }

pub fn Sketch.to_ask(self) -> Ask {
  want = @least + @below / 3
  between(@least, want, want + @above / 3)
}
