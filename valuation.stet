// Works out a lawsuit's value from its claims.
import ./money { Money, Rounding }
import ./names { Name }
import ./recurring { Recurrence, RecurringRule }

pub type Kind = cumulative | alternative

pub data Claim {
  name: Name,
  amount: Money,  // For a recurring claim, this is one payment.
  recurring: Recurrence? = none,
  kind: Kind = :cumulative,
  // Alternatives compete within their group. Those that name no group form one of their own.
  group: Name? = none,
} where group is none or kind == :alternative, "only an alternative claim can have a group"

// A claim, with what it's worth on its own and whether that counts toward the lawsuit's value.
pub data ValuedClaim { entered: Claim, value: Money, is_counted: Bool }

pub data Valuation { claims: List<ValuedClaim>, value: Money }

spec fn are_rivals(a: Claim, b: Claim) -> Bool {
  a.kind == :alternative and b.kind == :alternative and a.group == b.group
}

// A claim counts unless a rival is worth more, or is worth the same and is listed before it.
spec fn should_count(claims: [ValuedClaim], at: Int) -> Bool {
  0 <= at < claims.size and every other, rival in claims {
    if are_rivals(rival.entered, claims[at].entered) {
      rival.value < claims[at].value or (rival.value == claims[at].value and at <= other)
    }
  }
}

spec fn counted_cents(valued: ValuedClaim) -> Int {
  if valued.is_counted { valued.value.units } else { 0 }
}

spec fn is_value_of(value: Money, entered: Claim, rule: RecurringRule, rounding: Rounding) -> Bool {
  recurrence = entered.recurring else return value == entered.amount
  recurrence.is_worth(value, entered.amount, rule, rounding)
}

pub spec fn is_valuation_of(
  valuation: Valuation,
  claims: [Claim],
  rule: RecurringRule,
  rounding: Rounding,
) -> Bool {
  valuation.claims.size == claims.size
    and valuation.value.units == valuation.claims.sum(counted_cents)
    and every at, valued in valuation.claims {
      valued.entered == claims[at]
        and is_value_of(valued.value, claims[at], rule, rounding)
        and valued.is_counted == should_count(valuation.claims, at)
    }
}

// What a claim is worth on its own. Like `value_cents`, this has no limit, so it can say when an
// amount is too large.
spec fn worth_cents(entered: Claim, rule: RecurringRule, rounding: Rounding) -> Int {
  recurrence = entered.recurring else return entered.amount.units
  recurrence.worth_cents(entered.amount, rule, rounding)
}

// What the claim at this position adds to the value, which is nothing if a rival beats it.
spec fn added_cents(claims: [Claim], at: Int, rule: RecurringRule, rounding: Rounding) -> Int {
  entered = claims.get(at) else return 0
  worth = worth_cents(entered, rule, rounding)
  is_beaten = any other, rival in claims {
    rival_worth = worth_cents(rival, rule, rounding)
    are_rivals(rival, entered) and (rival_worth > worth or (rival_worth == worth and other < at))
  }

  if is_beaten { 0 } else { worth }
}

pub spec fn value_cents(claims: [Claim], rule: RecurringRule, rounding: Rounding) -> Int {
  range_list(0, claims.size).sum(at => added_cents(claims, at, rule, rounding))
}

// Says that a claim, or the value of the whole lawsuit, is more than Money can hold.
pub spec fn is_value_too_large(claims: [Claim], rule: RecurringRule, rounding: Rounding) -> Bool {
  value_cents(claims, rule, rounding) > Int.max_value()
    or any entered in claims { worth_cents(entered, rule, rounding) > Int.max_value() }
}

pub fn value_claims(claims: [Claim], rule: RecurringRule, rounding: Rounding) -> Valuation {
  claim if succeeds { is_valuation_of(result, claims, rule, rounding) }
  claim if succeeds { result.value.units == value_cents(claims, rule, rounding) }
  claim fails == is_value_too_large(claims, rule, rounding)

  // However the claims are marked, the lawsuit is never valued below any one of them.
  claim if succeeds {
    every valued in result.claims { valued.value <= result.value }
  }

  values = claims.map(entered => entered.value(rule, rounding))
  largest = largest_alternatives(claims, values)
  valued = List.filled_by(claims.size, at => ValuedClaim {
    entered: claims[at],
    value: values[at],
    is_counted: claims[at].kind == :cumulative or largest.get(claims[at].group) == at,
  })

  prove every at, each_claim in valued {
    counted_cents(each_claim) == added_cents(claims, at, rule, rounding)
  }

  Valuation { value: counted_total(valued), claims: valued }
}

fn Claim.value(self, rule: RecurringRule, rounding: Rounding) -> Money {
  claim if succeeds { is_value_of(result, self, rule, rounding) }
  claim if succeeds { result.units == worth_cents(self, rule, rounding) }
  claim fails == (worth_cents(self, rule, rounding) > Int.max_value())

  recurrence = @recurring else return @amount
  recurrence.value(@amount, rule, rounding)
}

// Returns the position of the largest alternative in each group, or of the first if there's a tie.
fn largest_alternatives(claims: [Claim], values: [Money]) -> Map<Name?, Size> {
  require values.size == claims.size
  claim has_leaders(result, claims, values, claims.size)

  var largest = Map<Name?, Size>()
  for at, entered in claims {
    invariant has_leaders(largest, claims, values, at)

    if entered.kind == :cumulative { continue }
    if largest.get(entered.group) is some(leader) and values[leader] >= values[at] { continue }
    largest[entered.group] = at
  }

  largest
}

// Says that `leaders` has the first of the largest in each group, among the first `count` claims.
spec fn has_leaders(
  leaders: Map<Name?, Size>,
  claims: [Claim],
  values: [Money],
  count: Int,
) -> Bool {
  count <= claims.size == values.size
    and every group, at in leaders {
      at < count and claims[at].kind == :alternative and claims[at].group == group
    }
    and every at in 0..count {
      if claims[at].kind == :alternative {
        leaders.get(claims[at].group) is some(leader)
          and (values[at] < values[leader] or (values[at] == values[leader] and leader <= at))
      }
    }
}

fn counted_total(claims: [ValuedClaim]) -> Money {
  claim if succeeds { result.units == claims.sum(counted_cents) }
  claim if succeeds {
    every valued in claims {
      if valued.is_counted { valued.value <= result }
    }
  }

  claim fails == (claims.sum(counted_cents) > Int.max_value())

  var total: Money = 0
  for valued in claims {
    if valued.is_counted { total = money.add(total, valued.value) }
  }

  total
}
