// Applies each party's waiver to that party's own charges.
import ./charges { Charge, has_known_method }
import ./lawsuit { NameError }
import ./money { Money, Percent, is_percent_of }
import ./names { Name }
import ./schedule { Schedule, Waiver }

// A charge, and what's left of it after its party's waiver.
pub data Line { charge: Charge, waiver: Name?, waived: Money, payable: Money }

// `held` gives the name of each party's waiver, for those who have one.
pub fn apply(charges: [Charge], held: Map<Name, Name>, schedule: Schedule) -> List<Line> {
  proved require every charge in charges { has_known_method(charge, schedule) }
  claim fails == any _, name in held { not schedule.waivers.has(name) }
  claim if fails error {
    error is :unknown_waiver(name)
      and not schedule.waivers.has(name)
      and any _, given in held { given == name }
  }

  claim if succeeds {
    result.size == charges.size and every at, line in result {
      is_line_for(line, charges[at], held.get(charges[at].party), schedule)
    }
  }

  // A defendant's waiver may meet no charge, and a mistake in its name is refused all the same.
  for _, name in held {
    if not schedule.waivers.has(name) { fail NameError.unknown_waiver(name) }
  }

  charges.map(charge => waive(charge, held.get(charge.party), schedule))
}

// Says that a line takes off what the schedule grants to the holder of this waiver, and no more.
pub spec fn is_line_for(line: Line, charge: Charge, waiver: Name?, schedule: Schedule) -> Bool {
  line.charge == charge
    and line.waiver == waiver
    and line.waived.units + line.payable.units == charge.owed.units
    and is_percent_of(
      line.payable,
      charge.owed,
      100 - granted(charge, waiver, schedule),
      schedule.rounding,
    )
}

spec fn granted(charge: Charge, waiver: Name?, schedule: Schedule) -> Percent {
  name = waiver else return 0
  terms = schedule.waivers.get(name) else return 0
  :service(service) = charge.purpose else return terms.filing_percent
  if schedule.service_methods.get(service.method)?.is_waivable == true {
    terms.service_percent
  } else {
    0
  }
}

fn waive(charge: Charge, waiver: Name?, schedule: Schedule) -> Line {
  claim is_line_for(result, charge, waiver, schedule)

  name = waiver else return Line { charge, waiver, waived: 0, payable: charge.owed }
  percent = percent_off(charge, schedule.waivers[name], schedule)

  // The schedule's rounding is of fees, so it's applied to what's paid and not to what's waived.
  payable = money.percent_of(charge.owed, 100 - percent, schedule.rounding)
  Line { charge, waiver, waived: charge.owed - payable, payable }
}

fn percent_off(charge: Charge, waiver: Waiver, schedule: Schedule) -> Percent {
  match charge.purpose {
    :filing => waiver.filing_percent
    :service(service) => {
      if schedule.service_methods[service.method].is_waivable { waiver.service_percent } else { 0 }
    }
  }
}
