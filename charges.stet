// Works out what each party owes to each office, before any waiver.
import json { Json }
import ./lawsuit { NameError, Plaintiffs, Service }
import ./money { Amount, Money }
import ./names { Name }
import ./schedule { Schedule }

pub type Purpose = filing | service(Service)

pub Purpose is Json { tag = :member("kind") }

// One party's part of one fee.
pub data Charge { purpose: Purpose, office: Name, party: Name, owed: Money }

pub spec fn owed_cents(charge: Charge) -> Int { charge.owed.units }

// Says that the charges add up to the fee, and that each is within a cent of its plaintiff's share.
pub spec fn is_divided(charges: [Charge], fee_cents: Int, plaintiffs: Plaintiffs) -> Bool {
  all_shares = plaintiffs.sum(plaintiff => plaintiff.share)
  charges.size == plaintiffs.size
    and charges.sum(owed_cents) == fee_cents
    and every at, charge in charges {
      charge.party == plaintiffs[at].name
        and (charge.owed.units * all_shares - fee_cents * plaintiffs[at].share).abs() < all_shares
    }
}

// Says that these are all the charges for one service. A named payer owes the whole of it, and
// otherwise the plaintiffs divide it.
spec fn is_service_charged(
  charges: [Charge],
  service: Service,
  plaintiffs: Plaintiffs,
  schedule: Schedule,
) -> Bool {
  method = schedule.service_methods.get(service.method) else return false
  cents = method.fee.units * service.quantity
  are_all_for(charges, :service(service), method.office) and match service.paid_by {
    none => is_divided(charges, cents, plaintiffs)
    some(payer) =>
      charges.size == 1 and charges[0].party == payer and charges[0].owed.units == cents
  }
}

spec fn are_all_for(charges: [Charge], purpose: Purpose, office: Name) -> Bool {
  every charge in charges { charge.purpose == purpose and charge.office == office }
}

// Says that the charges are the parts of the filing fee, then those of each service in turn, and
// nothing else.
pub spec fn is_all_charged(
  charges: [Charge],
  filing_fee: Money,
  plaintiffs: Plaintiffs,
  services: [Service],
  schedule: Schedule,
) -> Bool {
  last = services.last()
    else return are_all_for(charges, :filing, schedule.filing_office)
      and is_divided(charges, filing_fee.units, plaintiffs)

  start = charges.size - if last.paid_by is none { plaintiffs.size } else { 1 }
  start >= 0
    and is_service_charged(charges[start..], last, plaintiffs, schedule)
    and is_all_charged(
      charges[..start],
      filing_fee,
      plaintiffs,
      services[..services.size - 1],
      schedule,
    )
}

// Says that a charge is the party's own: they're its named payer, or it has none and they're a
// plaintiff who either has a share or is asked for nothing.
pub spec fn is_liable_for(charge: Charge, plaintiffs: Plaintiffs, services: [Service]) -> Bool {
  if charge.purpose is :service(service) and service.paid_by is some(payer) {
    return charge.party == payer and services.has(service)
  }

  any plaintiff in plaintiffs {
    plaintiff.name == charge.party and (plaintiff.share > 0 or charge.owed == 0)
  }
}

pub spec fn has_known_method(charge: Charge, schedule: Schedule) -> Bool {
  :service(service) = charge.purpose else return true
  schedule.service_methods.has(service.method)
}

// What the schedule asks for a service, if it's paid to this office.
spec fn service_cents(service: Service, schedule: Schedule, office: Name) -> Int {
  method = schedule.service_methods.get(service.method) else return 0
  if method.office == office { method.fee.units * service.quantity } else { 0 }
}

// What the schedule asks for a service, whichever office it's paid to.
pub spec fn price_cents(service: Service, schedule: Schedule) -> Int {
  claim result >= 0

  method = schedule.service_methods.get(service.method) else return 0
  method.fee.units * service.quantity
}

pub spec fn cents_owed_to(office: Name, charges: [Charge]) -> Int {
  charges.sum(charge => if charge.office == office { charge.owed.units } else { 0 })
}

// All that the schedule asks on behalf of one office.
pub spec fn cents_asked_by(
  office: Name,
  filing_fee: Money,
  services: [Service],
  schedule: Schedule,
) -> Int {
  filing = if office == schedule.filing_office { filing_fee.units } else { 0 }
  filing + services.sum(service => service_cents(service, schedule, office))
}

// Lists the parts of the filing fee, and then those of each service. This isn't given the
// lawsuit's waivers, so they can't move a fee from one party to another.
pub fn list(
  filing_fee: Money,
  plaintiffs: Plaintiffs,
  services: [Service],
  schedule: Schedule,
) -> List<Charge> {
  claim if succeeds {
    is_divided(result.first_items(plaintiffs.size), filing_fee.units, plaintiffs)
  }

  claim if succeeds {
    is_all_charged(result, filing_fee, plaintiffs, services, schedule)
  }

  claim if succeeds {
    every charge in result { is_liable_for(charge, plaintiffs, services) }
  }

  claim if succeeds {
    every office: Name {
      cents_owed_to(office, result) == cents_asked_by(office, filing_fee, services, schedule)
    }
  }

  claim if succeeds {
    result.sum(owed_cents)
      == filing_fee.units + services.sum(service => price_cents(service, schedule))
  }

  claim if succeeds {
    every service in services { schedule.service_methods.has(service.method) }
  }

  claim if succeeds {
    every charge in result { has_known_method(charge, schedule) }
  }

  claim if fails NameError(error) {
    error is :unknown_method(name)
      and not schedule.service_methods.has(name)
      and services.any(service => service.method == name)
  }

  claim if fails money.TooLarge(_) {
    services.any(service => price_cents(service, schedule) > Int.max_value())
  }

  var charges = divide(:filing, schedule.filing_office, filing_fee, plaintiffs)
  for at, service in services {
    // The filing fee's parts stay at the front.
    invariant is_divided(charges.first_items(plaintiffs.size), filing_fee.units, plaintiffs)

    // The services so far have each been charged to whoever owes them.
    invariant is_all_charged(charges, filing_fee, plaintiffs, services[..at], schedule)

    // Each office is owed what it asks for the services so far.
    invariant every office: Name {
      cents_owed_to(office, charges) == cents_asked_by(office, filing_fee, services[..at], schedule)
    }

    charges.append(for_service(service, plaintiffs, schedule))
  }

  charges
}

fn for_service(service: Service, plaintiffs: Plaintiffs, schedule: Schedule) -> List<Charge> {
  claim if succeeds {
    every office: Name {
      cents_owed_to(office, result) == service_cents(service, schedule, office)
    }
  }

  claim if succeeds { is_service_charged(result, service, plaintiffs, schedule) }
  claim if succeeds {
    every charge in result { is_liable_for(charge, plaintiffs, [service]) }
  }

  claim if succeeds and service.paid_by is some(payer) {
    every charge in result { charge.party == payer }
  }

  claim if succeeds { result.sum(owed_cents) == price_cents(service, schedule) }

  method =
    schedule.service_methods.get(service.method) else fail NameError.unknown_method(service.method)
  fee = money.times(method.fee, service.quantity)
  party = service.paid_by else return divide(:service(service), method.office, fee, plaintiffs)
  [Charge { purpose: :service(service), office: method.office, party, owed: fee }]
}

fn divide(purpose: Purpose, office: Name, fee: Money, plaintiffs: Plaintiffs) -> List<Charge> {
  claim is_divided(result, fee.units, plaintiffs)
  claim every charge in result { charge.purpose == purpose and charge.office == office }

  whole: Amount = fee
  parts = whole.split_by_weights(plaintiffs.map(plaintiff => plaintiff.share))
    else panic("some plaintiff has a share")
  List.filled_by(parts.size, at => Charge {
    purpose,
    office,
    party: plaintiffs[at].name,
    owed: parts[at],
  })
}
