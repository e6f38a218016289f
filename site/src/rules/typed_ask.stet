// Reads the three boxes in which a household says what it would take.
import ./ask { Amount, Ask, StatedAsk, no_ask }

pub data TypedAsk { want: Text = "", least: Text = "", most: Text = "" }

pub table Problem | message: Str {
  not_an_amount   | "Use whole numbers from 0 to 999."
  no_want         | "Say how much you want."
  least_too_high  | "The least can't be more than you want."
  most_too_low    | "The most can't be less than you want."
}

pub fn as_typed(asked: Ask) -> TypedAsk {
  if asked == no_ask { return TypedAsk {} }
  if asked.least == asked.most { return TypedAsk { want: "{asked.want}" } }
  TypedAsk { want: "{asked.want}", least: "{asked.least}", most: "{asked.most}" }
}

// A limit that's left blank is the amount that's wanted, so nobody is moved without saying so.
pub fn TypedAsk.to_ask(self) -> Ask {
  // The range that's saved is the one that was typed.
  claim if succeeds and not @want.is_blank() {
    @want.trim().to_int() == Int(result.want)
      and (if @most.is_blank() {
        result.most == result.want
      } else {
        @most.trim().to_int() == Int(result.most)
      })
      and if @least.is_blank() {
        result.least == result.want
      } else {
        @least.trim().to_int() is some(least) and result.least == max(least, min(result.want, 1))
      }
  }

  claim if succeeds and @want.is_blank() { result.most == 0 }

  if @want.is_blank() {
    if @least.is_blank() and @most.is_blank() { return no_ask }
    fail Problem.no_want
  }

  want = read_amount(@want)
  least = if @least.is_blank() { want } else { read_amount(@least) }
  most = if @most.is_blank() { want } else { read_amount(@most) }
  if least > want { fail Problem.least_too_high }
  if most < want { fail Problem.most_too_low }

  StatedAsk { least, want, most }.to_ask()
}

pub fn TypedAsk.problem(self) -> Problem? {
  _ = @to_ask() catch problem { return problem }
  none
}

pub fn TypedAsk.says(self, asked: Ask) -> Bool {
  (@to_ask() == asked) catch _ { false }
}

fn read_amount(text: Str) -> Amount {
  number = text.trim().to_int() else fail Problem.not_an_amount
  Amount.of(number) else fail Problem.not_an_amount
}
