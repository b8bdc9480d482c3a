// Converts recurring payments into a single value.
import ./money { Count, Money, Rounding, is_rounded, rounded_cents }

pub table Frequency | per_year: Count {
  daily             | 365
  weekly            | 52
  fortnightly       | 26
  monthly           | 12
  quarterly         | 4
  half_yearly       | 2
  yearly            | 1
}

pub data Recurrence {
  frequency: Frequency,
  payments: Count? = none,  // This is none if the payments have no fixed end.
}

// How many months of payments a court counts.
pub data RecurringRule {
  open_ended_months: Count,
  fixed_term_max_months: Count? = none,  // If this is none, a fixed term counts in full.
}

// How much of a recurring claim counts: all of its payments, or those of some months.
pub type Span = payments(Count) | months(Count)

internal fn Recurrence.counted_span(self, rule: RecurringRule) -> Span {
  payments = @payments else return :months(rule.open_ended_months)
  months = rule.fixed_term_max_months else return :payments(payments)
  fits = i128(payments) * 12 <= i128(months) * @frequency.per_year
  if fits { :payments(payments) } else { :months(months) }
}

// The number of payments that count, in twelfths, since a month may hold part of a payment.
spec fn counted_twelfths(recurrence: Recurrence, rule: RecurringRule) -> Int {
  per_year = recurrence.frequency.per_year
  payments = recurrence.payments else return rule.open_ended_months * per_year
  months = rule.fixed_term_max_months else return payments * 12
  min(payments * 12, months * per_year)
}

internal spec fn Recurrence.is_worth(
  self,
  value: Money,
  payment: Money,
  rule: RecurringRule,
  rounding: Rounding,
) -> Bool {
  is_rounded(value.units, payment.units * counted_twelfths(self, rule), 12, rounding)
}

internal spec fn Recurrence.worth_cents(
  self,
  payment: Money,
  rule: RecurringRule,
  rounding: Rounding,
) -> Int {
  rounded_cents(payment.units * counted_twelfths(self, rule), 12, rounding)
}

internal fn Recurrence.value(
  self,
  payment: Money,
  rule: RecurringRule,
  rounding: Rounding,
) -> Money {
  claim if succeeds { @is_worth(result, payment, rule, rounding) }
  claim if succeeds { result.units == @worth_cents(payment, rule, rounding) }
  claim fails == (@worth_cents(payment, rule, rounding) > Int.max_value())

  // A fixed term is never valued above all that would be paid.
  claim if succeeds and @payments is some(payments) { result.units <= payment.units * payments }

  match @counted_span(rule) {
    :payments(payments) => money.times(payment, payments)
    :months(months) => {
      // Whole years are taken apart, so that no step overflows unless the value does.
      per_year = @frequency.per_year
      in_years = money.times(money.times(payment, months / 12), per_year)
      money.add(in_years, money.fraction(payment, months % 12 * per_year, 12, rounding))
    }
  }
}
