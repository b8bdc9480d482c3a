// Exact amounts of money, and arithmetic that fails where a result wouldn't fit.

pub type Amount = Decimal(2)
pub type Money = Amount where it >= 0, "can't be negative"

pub data TooLarge {}

pub TooLarge is Shown {
  fn text(self) -> Text { "an amount is too large to work out exactly" }
}

pub fn add(a: Money, b: Money) -> Money {
  claim fails == (a.units + b.units > Int.max_value())
  claim if succeeds { result.units == a.units + b.units }

  Amount.units(a.units.checked_add(b.units) else fail TooLarge {})
}
