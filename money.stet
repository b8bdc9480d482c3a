// Exact amounts of money, and arithmetic that fails where a result wouldn't fit.

pub type Amount = Decimal(2)
pub type Money = Amount where it >= 0, "can't be negative"

pub type Rate = Decimal(4)
pub type Percent = Rate where 0 <= it <= 100, "must be from 0 to 100"

pub type Count = Int where it >= 1, "must be at least 1"

pub data TooLarge {}

pub TooLarge is Shown {
  fn text(self) -> Text { "an amount is too large to work out exactly" }
}

pub fn add(a: Money, b: Money) -> Money {
  claim fails == (a.units + b.units > Int.max_value())
  claim if succeeds { result.units == a.units + b.units }

  Amount.units(a.units.checked_add(b.units) else fail TooLarge {})
}

pub fn times(amount: Money, count: Int) -> Money {
  require count >= 0
  claim fails == (amount.units * count > Int.max_value())
  claim if succeeds { result.units == amount.units * count }

  Amount.units(amount.units.checked_mul(count) else fail TooLarge {})
}

// What happens to a fraction of a cent. With `nearest`, half a cent goes up.
pub table Rounding | mode: Round {
  nearest          | :half_up
  down             | :floor
  up               | :ceiling
}

// Says that `rounded` is `cents / divisor`, rounded to a whole number.
pub spec fn is_rounded(rounded: Int, cents: Int, divisor: Int, rounding: Rounding) -> Bool {
  error = rounded * divisor - cents
  match rounding {
    :nearest => -divisor < 2 * error <= divisor
    :down => -divisor < error <= 0
    :up => 0 <= error < divisor
  }
}

// The one number that `is_rounded` allows. It may be too large to be Money.
pub spec fn rounded_cents(cents: Int, divisor: Int, rounding: Rounding) -> Int {
  require divisor >= 1
  claim is_rounded(result, cents, divisor, rounding)

  match rounding {
    :nearest => (2 * cents + divisor).floor_div(2 * divisor)
    :down => cents.floor_div(divisor)
    :up => (cents + divisor - 1).floor_div(divisor)
  }
}

// Returns `amount * numerator / denominator`, which is rounded only once.
pub fn fraction(amount: Money, numerator: Int, denominator: Int, rounding: Rounding) -> Money {
  require numerator >= 0, denominator >= 1
  claim if succeeds {
    is_rounded(result.units, amount.units * numerator, denominator, rounding)
  }

  claim if amount.units * numerator <= Int.max_value() * denominator { succeeds }
  claim fails == (rounded_cents(amount.units * numerator, denominator, rounding) > Int.max_value())

  Amount.units(amount.units.mul_div(numerator, denominator, rounding.mode) else fail TooLarge {})
}

pub fn percent_of(amount: Money, percent: Percent, rounding: Rounding) -> Money {
  claim is_percent_of(result, amount, percent, rounding)
  claim result <= amount
  claim if percent == 0 { result == 0 }
  claim if percent == 100 { result == amount }

  Amount.units(amount.units.mul_div(percent.units, 1_000_000, rounding.mode) else never)
}

// A Percent's units are ten-thousandths of a percent, and so millionths of the whole.
pub spec fn is_percent_of(part: Money, whole: Money, percent: Percent, rounding: Rounding) -> Bool {
  is_rounded(part.units, whole.units * percent.units, 1_000_000, rounding)
}
