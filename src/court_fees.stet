// The library's entry point. `assess` takes a lawsuit and a court's schedule, and returns what's
// payable to each office. It uses no ports.
import json { Json }
import ./charges { Charge, cents_asked_by, is_all_charged, is_divided, is_liable_for }
import ./lawsuit { Lawsuit }
import ./money { Money }
import ./names { Name }
import ./scale { Climb }
import ./schedule { Schedule }
import ./valuation { Valuation, is_valuation_of }
import ./waivers { Line, is_line_for }

pub data Assessment is Json {
  valuation: Valuation,
  filing: Climb,
  lines: List<Line>,
  payable_to: Map<Name, Money>,  // This has each office that has a charge, even if it's all waived.
  payable_by: Map<Name, Money>,  // And this has each such party.
  total: Money,
}

pub fn assess(lawsuit: Lawsuit, schedule: Schedule) -> Assessment uses nothing {
  claim if succeeds {
    is_valuation_of(result.valuation, lawsuit.claims, schedule.recurring, schedule.rounding)
      and schedule.scale.gives(result.filing, result.valuation.value, schedule.rounding)
  }

  claim if succeeds {
    is_divided(
      result.lines.map(line => line.charge).first_items(lawsuit.plaintiffs.size),
      result.filing.fee.units,
      lawsuit.plaintiffs,
    )
  }

  // Charges and waivers are matched by name, so a name has to stand for one party.
  claim if succeeds { lawsuit.has_clear_parties() }
  claim if succeeds {
    every line in result.lines { lawsuit.count_parties_named(line.charge.party) == 1 }
  }

  // Each charge says what it's really for, which decides how much a waiver takes off, and who owes
  // it.
  claim if succeeds {
    is_all_charged(
      result.lines.map(line => line.charge),
      result.filing.fee,
      lawsuit.plaintiffs,
      lawsuit.services,
      schedule,
    )
  }

  // Nobody is billed for a fee that they have no part in.
  claim if succeeds {
    every line in result.lines {
      is_liable_for(line.charge, lawsuit.plaintiffs, lawsuit.services)
    }
  }

  claim if succeeds {
    every line in result.lines {
      is_line_for(line, line.charge, lawsuit.waivers.get(line.charge.party), schedule)
    }
  }

  claim if succeeds {
    is_total_by(result.payable_to, result.lines, :office)
      and is_total_by(result.payable_by, result.lines, :party)
      and result.total.units == result.lines.sum(line => line.payable.units)
  }

  // An office or a party is listed exactly if it has a charge, even one that's all waived.
  claim if succeeds {
    lists_names_in(result.payable_to, result.lines, :office)
      and lists_names_in(result.payable_by, result.lines, :party)
  }

  // Every cent that the schedule asks for an office is either sent there or shown as waived.
  claim if succeeds {
    every office: Name {
      cents_in(result.payable_to, office) + cents_waived_at(office, result.lines)
        == cents_asked_by(office, result.filing.fee, lawsuit.services, schedule)
    }
  }

  // A party who has no waiver pays all that they owe.
  claim if succeeds {
    every line in result.lines {
      if not lawsuit.waivers.has(line.charge.party) { line.payable == line.charge.owed }
    }
  }

  lawsuit.check_party_names()
  valued = valuation.value_claims(lawsuit.claims, schedule.recurring, schedule.rounding)
  filing = schedule.scale.climb(valued.value, schedule.rounding)
  owed = charges.list(filing.fee, lawsuit.plaintiffs, lawsuit.services, schedule)
  prove every charge in owed { lawsuit.count_parties_named(charge.party) == 1 } by {
    names_one_party(charge, lawsuit)
  }

  lines = waivers.apply(owed, lawsuit.waivers, schedule)
  prove lines.map(line => line.charge) == owed
  Assessment {
    valuation: valued,
    filing,
    payable_to: totals_by(lines, :office),
    payable_by: totals_by(lines, :party),
    total: total_payable(lines),
    lines,
  }
}

// This is here for its claim, which compares two calls: however the other parties' waivers are
// changed, this party pays the same.
pub fn is_unaffected(
  party: Name,
  changed: Map<Name, Name>,
  lawsuit: Lawsuit,
  schedule: Schedule,
) -> ProofOnly<Bool> {
  require changed.get(party) == lawsuit.waivers.get(party)
  claim if succeeds { result }

  before = assess(lawsuit, schedule)
  after = assess(Lawsuit { ..lawsuit, waivers: changed }, schedule)
  prove before.valuation == after.valuation
  prove before.filing == after.filing
  prove before.lines.size == after.lines.size
  prove every at, line in before.lines { line.charge == after.lines[at].charge }
  prove every at, line in before.lines {
    if line.charge.party == party { line.payable == after.lines[at].payable }
  }

  proof_only(cents_in(before.payable_by, party) == cents_in(after.payable_by, party))
}

proof fn names_one_party(charge: Charge, lawsuit: Lawsuit) {
  require lawsuit.has_clear_parties(), is_liable_for(charge, lawsuit.plaintiffs, lawsuit.services)
  claim lawsuit.count_parties_named(charge.party) == 1
}

type Grouping = office | party

fn Grouping.key(self, line: Line) -> Name {
  match self {
    :office => line.charge.office
    :party => line.charge.party
  }
}

// This doesn't call `key`, so that a slip there can't change the claims too.
spec fn is_under(name: Name, line: Line, grouping: Grouping) -> Bool {
  if grouping == :office { line.charge.office == name } else { line.charge.party == name }
}

spec fn lists_names_in(totals: Map<Name, Money>, lines: [Line], grouping: Grouping) -> Bool {
  every name: Name {
    totals.has(name) == lines.any(line => is_under(name, line, grouping))
  }
}

spec fn cents_in(totals: Map<Name, Money>, name: Name) -> Int { totals.get(name)?.units else 0 }

spec fn cents_waived_at(office: Name, lines: [Line]) -> Int {
  lines.sum(line => if line.charge.office == office { line.waived.units } else { 0 })
}

spec fn is_total_by(totals: Map<Name, Money>, lines: [Line], grouping: Grouping) -> Bool {
  every name: Name {
    cents_in(totals, name)
      == lines.sum(line => if is_under(name, line, grouping) { line.payable.units } else { 0 })
  }
}

fn totals_by(lines: [Line], grouping: Grouping) -> Map<Name, Money> {
  claim if succeeds { is_total_by(result, lines, grouping) }
  claim if succeeds { lists_names_in(result, lines, grouping) }

  var totals = Map<Name, Money>()
  for at, line in lines {
    invariant is_total_by(totals, lines[..at], grouping)
    invariant lists_names_in(totals, lines[..at], grouping)

    edit total = totals.get_or_insert(grouping.key(line), 0)
    total = money.add(total, line.payable)
  }

  totals
}

fn total_payable(lines: [Line]) -> Money {
  claim if succeeds { result.units == lines.sum(line => line.payable.units) }

  var total: Money = 0
  for line in lines { total = money.add(total, line.payable) }
  total
}
