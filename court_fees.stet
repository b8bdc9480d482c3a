// The library's entry point. `assess` takes a lawsuit and a court's schedule, and returns what's
// payable to each office. It uses no ports.

pub module

import json { Json }
import ./charges {
  cents_asked_by, is_all_charged, is_divided, is_liable_for, owed_cents, price_cents,
}
import ./lawsuit
import ./money
import ./names
import ./recurring
import ./scale
import ./schedule
import ./valuation { is_valuation_of, is_value_too_large, value_cents }
import ./waivers { is_line_for }

// Names and numbers.
pub type Name = names.Name
pub type Amount = money.Amount
pub type Money = money.Money
pub type Rate = money.Rate
pub type Percent = money.Percent
pub type Count = money.Count

// A lawsuit and its parts.
pub type Lawsuit = lawsuit.Lawsuit
pub type Plaintiffs = lawsuit.Plaintiffs
pub type Plaintiff = lawsuit.Plaintiff
pub type Share = lawsuit.Share
pub type Service = lawsuit.Service
pub type Claims = lawsuit.Claims
pub type Claim = valuation.Claim
pub type Kind = valuation.Kind
pub type Recurrence = recurring.Recurrence
pub type Frequency = recurring.Frequency

// A schedule and its parts.
pub type Schedule = schedule.Schedule
pub type ServiceMethod = schedule.ServiceMethod
pub type Waiver = schedule.Waiver
pub type Rounding = money.Rounding
pub type RecurringRule = recurring.RecurringRule
pub type Scale = scale.Scale
pub type Side = scale.Side
pub type Step = scale.Step
pub type Increment = scale.Increment
pub type Width = scale.Width

// The parts of an assessment.
pub type Valuation = valuation.Valuation
pub type ValuedClaim = valuation.ValuedClaim
pub type Climb = scale.Climb
pub type Line = waivers.Line
pub type Charge = charges.Charge
pub type Purpose = charges.Purpose

// The reasons for a refusal.
pub type NameError = lawsuit.NameError
pub type TooLarge = money.TooLarge

pub data Assessment is Json {
  valuation: Valuation,
  filing: Climb,
  lines: List<Line>,
  payable_to: Map<Name, Money>,  // This has each office that has a charge, even if it's all waived.
  payable_by: Map<Name, Money>,  // And this has each such party.
  total: Money,
}

pub fn assess(lawsuit: Lawsuit, schedule: Schedule) -> Assessment fails NameError | TooLarge
    uses nothing {
  claim never panics
  claim terminates

  // A lawsuit is refused if a name is mistaken, and otherwise only if an amount is too large.
  claim if succeeds { has_right_names(lawsuit, schedule) }
  claim if has_right_names(lawsuit, schedule) and not is_too_large(lawsuit, schedule) { succeeds }

  // The reason that's given is true.
  claim if fails NameError(error) { has_name_error(lawsuit, schedule, error) }
  claim if fails TooLarge(_) { is_too_large(lawsuit, schedule) }

  claim if succeeds {
    is_valuation_of(result.valuation, lawsuit.claims, schedule.recurring, schedule.rounding)
      and schedule.scale.gives(result.filing, result.valuation.value, schedule.rounding)
  }

  claim if succeeds {
    is_divided(
      result.lines.map(line => line.charge).first_items(lawsuit.plaintiffs.size),
      result.filing.fee.units,
      lawsuit.plaintiffs,
    )
  }

  // The waivers have no say in the filing fee or in who owes what. `is_unaffected` rests on this.
  claim if succeeds {
    result.valuation.value.units
        == value_cents(lawsuit.claims, schedule.recurring, schedule.rounding)
      and result.filing.fee.units
        == schedule.scale.fee_cents(result.valuation.value.units, schedule.rounding)
      and result.lines.map(line => line.charge)
        == charges.list(result.filing.fee, lawsuit.plaintiffs, lawsuit.services, schedule)
  }

  // Charges and waivers are matched by name, so a name has to stand for one party.
  claim if succeeds { lawsuit.has_clear_parties() }
  claim if succeeds {
    every line in result.lines { lawsuit.count_parties_named(line.charge.party) == 1 }
  }

  // Each charge says what it's really for, which decides how much a waiver takes off, and who owes
  // it.
  claim if succeeds {
    is_all_charged(
      result.lines.map(line => line.charge),
      result.filing.fee,
      lawsuit.plaintiffs,
      lawsuit.services,
      schedule,
    )
  }

  // Nobody is billed for a fee that they have no part in.
  claim if succeeds {
    every line in result.lines {
      is_liable_for(line.charge, lawsuit.plaintiffs, lawsuit.services)
    }
  }

  claim if succeeds {
    every line in result.lines {
      is_line_for(line, line.charge, lawsuit.waivers.get(line.charge.party), schedule)
    }
  }

  claim if succeeds {
    is_total_by(result.payable_to, result.lines, :office)
      and is_total_by(result.payable_by, result.lines, :party)
      and result.total.units == result.lines.sum(line => line.payable.units)
  }

  // An office or a party is listed exactly if it has a charge, even one that's all waived.
  claim if succeeds {
    lists_names_in(result.payable_to, result.lines, :office)
      and lists_names_in(result.payable_by, result.lines, :party)
  }

  // Every cent that the schedule asks for an office is either sent there or shown as waived.
  claim if succeeds {
    every office: Name {
      cents_in(result.payable_to, office) + cents_waived_at(office, result.lines)
        == cents_asked_by(office, result.filing.fee, lawsuit.services, schedule)
    }
  }

  // A party who has no waiver pays all that they owe.
  claim if succeeds {
    every line in result.lines {
      if not lawsuit.waivers.has(line.charge.party) { line.payable == line.charge.owed }
    }
  }

  lawsuit.check_party_names()
  valued = valuation.value_claims(lawsuit.claims, schedule.recurring, schedule.rounding)
  filing = schedule.scale.climb(valued.value, schedule.rounding)
  owed = charges.list(filing.fee, lawsuit.plaintiffs, lawsuit.services, schedule)
  prove every charge in owed { lawsuit.count_parties_named(charge.party) == 1 } by {
    names_one_party(charge, lawsuit)
  }

  lines = waivers.apply(owed, lawsuit.waivers, schedule)
  prove lines.map(line => line.charge) == owed
  prove lines.sum(line => line.payable.units) <= owed.sum(owed_cents)
  proof nothing_is_lost(lines, owed)
  Assessment {
    valuation: valued,
    filing,
    payable_to: totals_by(lines, :office),
    payable_by: totals_by(lines, :party),
    total: total_payable(lines),
    lines,
  }
}

// This is here for its claim, which compares two calls: however the other parties' waivers are
// changed, this party pays the same.
internal fn is_unaffected(
  party: Name,
  changed: Map<Name, Name>,
  lawsuit: Lawsuit,
  schedule: Schedule,
) -> ProofOnly<Bool> {
  require changed.get(party) == lawsuit.waivers.get(party)
  claim if succeeds { result }

  before = assess(lawsuit, schedule)
  after = assess(Lawsuit { ..lawsuit, waivers: changed }, schedule)
  prove before.filing.fee == after.filing.fee
  prove before.lines.map(line => line.charge) == after.lines.map(line => line.charge)
  prove before.lines.size == after.lines.size
  prove every at, line in before.lines { line.charge == after.lines[at].charge }
  prove every at, line in before.lines {
    if line.charge.party == party { line.payable == after.lines[at].payable }
  }

  proof_only(cents_in(before.payable_by, party) == cents_in(after.payable_by, party))
}

spec fn has_right_names(lawsuit: Lawsuit, schedule: Schedule) -> Bool {
  lawsuit.has_clear_parties()
    and every service in lawsuit.services { schedule.service_methods.has(service.method) }
    and every _, name in lawsuit.waivers { schedule.waivers.has(name) }
}

spec fn has_name_error(lawsuit: Lawsuit, schedule: Schedule, error: NameError) -> Bool {
  match error {
    :repeated_party(_) | :unknown_party(_) => lawsuit.has_party_error(error)
    :unknown_method(name) => not schedule.service_methods.has(name)
      and lawsuit.services.any(service => service.method == name)
    :unknown_waiver(name) => not schedule.waivers.has(name)
      and any _, held in lawsuit.waivers { held == name }
  }
}

// Says that a claim, the value, the count of increments or all the fees together, before any
// waiver, are more than can be held.
spec fn is_too_large(lawsuit: Lawsuit, schedule: Schedule) -> Bool {
  value = value_cents(lawsuit.claims, schedule.recurring, schedule.rounding)
  fees = schedule.scale.fee_cents(value, schedule.rounding)
    + lawsuit.services.sum(service => price_cents(service, schedule))
  is_value_too_large(lawsuit.claims, schedule.recurring, schedule.rounding)
    or schedule.scale.is_fee_too_large(value, schedule.rounding)
    or fees > Int.max_value()
}

proof fn nothing_is_lost(lines: [Line], owed: [Charge]) {
  require lines.size == owed.size
  require every at, line in lines {
    line.charge == owed[at] and line.waived.units + line.payable.units == owed[at].owed.units
  }

  claim every office: Name {
    cents_under(office, lines, :office) + cents_waived_at(office, lines)
      == charges.cents_owed_to(office, owed)
  }
}

proof fn names_one_party(charge: Charge, lawsuit: Lawsuit) {
  require lawsuit.has_clear_parties(), is_liable_for(charge, lawsuit.plaintiffs, lawsuit.services)
  claim lawsuit.count_parties_named(charge.party) == 1
}

type Grouping = office | party

fn Grouping.key(self, line: Line) -> Name {
  match self {
    :office => line.charge.office
    :party => line.charge.party
  }
}

// This doesn't call `key`, so that a slip there can't change the claims too.
spec fn is_under(name: Name, line: Line, grouping: Grouping) -> Bool {
  if grouping == :office { line.charge.office == name } else { line.charge.party == name }
}

spec fn lists_names_in(totals: Map<Name, Money>, lines: [Line], grouping: Grouping) -> Bool {
  every name: Name {
    totals.has(name) == lines.any(line => is_under(name, line, grouping))
  }
}

spec fn cents_in(totals: Map<Name, Money>, name: Name) -> Int { totals.get(name)?.units else 0 }

spec fn cents_waived_at(office: Name, lines: [Line]) -> Int {
  lines.sum(line => if line.charge.office == office { line.waived.units } else { 0 })
}

spec fn cents_under(name: Name, lines: [Line], grouping: Grouping) -> Int {
  lines.sum(line => if is_under(name, line, grouping) { line.payable.units } else { 0 })
}

spec fn is_total_by(totals: Map<Name, Money>, lines: [Line], grouping: Grouping) -> Bool {
  every name: Name { cents_in(totals, name) == cents_under(name, lines, grouping) }
}

fn totals_by(lines: [Line], grouping: Grouping) -> Map<Name, Money> {
  claim if succeeds { is_total_by(result, lines, grouping) }
  claim if succeeds { lists_names_in(result, lines, grouping) }
  claim if fails { lines.sum(line => line.payable.units) > Int.max_value() }

  var totals = Map<Name, Money>()
  for at, line in lines {
    invariant is_total_by(totals, lines[..at], grouping)
    invariant lists_names_in(totals, lines[..at], grouping)

    edit total = totals.get_or_insert(grouping.key(line), 0)
    total = money.add(total, line.payable)
  }

  totals
}

fn total_payable(lines: [Line]) -> Money {
  claim if succeeds { result.units == lines.sum(line => line.payable.units) }
  claim fails == (lines.sum(line => line.payable.units) > Int.max_value())

  var total: Money = 0
  for line in lines { total = money.add(total, line.payable) }
  total
}
