// Compares `assess` with a slow, plain model that's written from the spec and NOTES.md. The model
// works in whole cents, and calls none of the library's functions.
import ./court_fees
import ./explanation
import ./lawsuit { Lawsuit, Plaintiff, Service }
import ./money { Amount, Money, Rounding }
import ./names { Name }
import ./recurring { Frequency, Recurrence, RecurringRule }
import ./samples { test_schedule }
import ./scale { Increment, Scale, Side, Step }
import ./schedule { Schedule, ServiceMethod, Waiver }
import ./valuation { Claim }
import ./waivers { Line }

// The numbers are small and the names are few, so that ties and boundaries come up often.
type Small = Int where 0 <= it <= 12
type Positive = Int where 1 <= it <= 12
type Mark = cumulative | ungrouped | roof | car
type Party = ann | bo | cy | dee
type Method = post | sheriff | courier
type Held = full | half

data DrawnClaim { cents: Small, mark: Mark, frequency: Frequency?, payments: Positive? }
data DrawnStep { length: Positive, fee: Small, percent: Small, increment: (Positive, Small)? }
data DrawnService { method: Method, quantity: Positive, paid_by: Party? }

data Drawn {
  first_claim: DrawnClaim,
  more_claims: List<DrawnClaim>,
  open_ended_months: Positive,
  max_months: Positive?,
  steps: [DrawnStep; 4],
  side: Side,
  rounding: Rounding,
  shares: (Small, Positive, Small),  // These are Ann's, Bo's and Cy's. Dee is the defendant.
  services: List<DrawnService>,
  waivers: Map<Party, Held>,
}

fn Drawn.claims(self) -> List<DrawnClaim> { [@first_claim] + @more_claims }

fn Drawn.share_list(self) -> List<Int> { [@shares.0, @shares.1, @shares.2] }

fn Drawn.lawsuit(self) -> Lawsuit {
  Lawsuit {
    plaintiffs: List.filled_by(3, at => Plaintiff {
      name: Party.all[at].name,
      share: @share_list()[at],
    }),
    defendants: ["dee"],
    claims: @claims().map(drawn => Claim {
      name: "claim",
      amount: Amount.units(drawn.cents),
      recurring: drawn.frequency.map(frequency => Recurrence {
        frequency,
        payments: drawn.payments,
      }),
      kind: if drawn.mark == :cumulative { :cumulative } else { :alternative },
      group: if drawn.mark is :roof | :car { drawn.mark.name } else { none },
    }),
    services: @services.map(drawn => Service {
      on: "dee",
      method: drawn.method.name,
      quantity: drawn.quantity,
      paid_by: drawn.paid_by?.name,
    }),
    waivers: Map.of(@waivers.keys(), party => (party.name, @waivers[party].name)),
  }
}

fn Drawn.schedule(self) -> Schedule {
  var steps = List<Step>(), from = 0
  for drawn in @steps {
    steps.push(Step {
      from: Amount.units(from),
      fee: Amount.units(drawn.fee),
      plus_percent: money.Rate(drawn.percent),
      plus_each: drawn.increment.map(((width, fee)) => Increment {
        width: Amount.units(width),
        fee: Amount.units(fee),
      }),
    })

    from += drawn.length
  }

  Schedule {
    ..test_schedule(),
    rounding: @rounding,
    recurring: RecurringRule {
      open_ended_months: @open_ended_months,
      fixed_term_max_months: @max_months,
    },
    scale: Scale { on_boundary: @side, steps },
  }
}

fn Drawn.rounded(self, cents: Int, divisor: Int) -> Int {
  match @rounding {
    :down => cents / divisor
    :up => (cents + divisor - 1) / divisor
    :nearest => (2 * cents + divisor) / (2 * divisor)
  }
}

fn Drawn.worth(self, drawn: DrawnClaim) -> Int {
  frequency = drawn.frequency else return drawn.cents
  annual = drawn.cents * [365, 52, 26, 12, 4, 2, 1][Int(frequency)]
  payments = drawn.payments else return @rounded(annual * @open_ended_months, 12)
  months = @max_months else return drawn.cents * payments
  min(drawn.cents * payments, @rounded(annual * months, 12))
}

fn Drawn.value(self) -> Int {
  Mark.all.sum(mark => {
    worths = @claims().filter(drawn => drawn.mark == mark).map(drawn => @worth(drawn))
    if mark == :cumulative { worths.sum() } else { worths.max() else 0 }
  })
}

fn Drawn.filing_fee(self) -> Int {
  value = @value()

  // A boundary has been passed if it's at or below this.
  reach = if @side == :upper_step { value } else { value - 1 }
  var at = 0, from = 0
  while at < 3 and from + @steps[at].length <= reach {
    from += @steps[at].length
    at += 1
  }

  var fee = @steps[at].fee + @rounded((value - from) * @steps[at].percent, 100)
  if @steps[at].increment is some((width, added)) {
    loop {
      fee += added
      from += width
      if from > reach { break }
    }
  }

  fee
}

// Rounds each part down, and gives the odd cents to the parts that lost the most by that.
fn Drawn.divided(self, fee: Int) -> List<Int> {
  shares = @share_list()
  var parts = shares.map(share => fee * share / shares.sum())
  for at in [0, 1, 2].sorted_by(each_at => -(fee * shares[each_at] % shares.sum())) {
    if parts.sum() < fee { parts[at] += 1 }
  }

  parts
}

// Returns the office, the party and the cents of each payment, under the sample schedule.
fn Drawn.payments(self) -> List<(Name, Name, Int)> {
  var payments = List<(Name, Name, Int)>()
  for at, owed in @divided(@filing_fee()) {
    payable = match @waivers.get(Party.all[at]) {
      none => owed
      some(:half) => @rounded(owed, 2)
      some(:full) => 0
    }

    payments.push(("Cashier", Party.all[at].name, payable))
  }

  for service in @services {
    (office, price) = [("Cashier", 825), ("Sheriff", 4000), ("Courier", 3000)][Int(service.method)]
    fee = price * service.quantity
    parts: List<Int> = if service.paid_by is none { @divided(fee) } else { [fee] }
    for at, owed in parts {
      party = service.paid_by else Party.all[at]
      is_waived = @waivers.get(party) == :full and service.method != :courier
      payments.push((office, party.name, if is_waived { 0 } else { owed }))
    }
  }

  payments
}

test "an assessment matches the model" (drawn: Drawn) {
  assessment = court_fees.assess(drawn.lawsuit(), drawn.schedule())
  expect assessment.valuation.value.units == drawn.value()
  expect assessment.filing.fee.units == drawn.filing_fee()

  payments = drawn.payments()
  expect assessment.lines.map(line => (line.charge.office, line.charge.party, line.payable.units))
    == payments

  var payable_to = Map<Name, Money>(), payable_by = Map<Name, Money>()
  for (office, party, cents) in payments {
    payable_to.get_or_insert(office, 0) += Amount.units(cents)
    payable_by.get_or_insert(party, 0) += Amount.units(cents)
  }

  expect assessment.payable_to == payable_to and assessment.payable_by == payable_by
  expect assessment.total.units == payments.sum(payment => payment.2)
}

// The parts of a schedule that `Drawn` takes from the sample.
data DrawnTerms { prices: [Small; 3], office: Method, waivers: [Waiver; 2] }

fn DrawnTerms.applied_to(self, schedule: Schedule) -> Schedule {
  Schedule {
    ..schedule,
    court: "Drawn Court",
    currency: "EUR",
    filing_office: @office.name,
    service_methods: Map.of(
      Method.all,
      method => (
        method.name,
        ServiceMethod { office: method.name, fee: Amount.units(@prices[Int(method)]) },
      ),
    ),
    waivers: Map.of(Held.all, held => (held.name, @waivers[Int(held)])),
  }
}

// Returns the cells of each row that's printed under this title.
fn rows_under(title: Str, text: Str) -> List<List<Text>> {
  section = text.split_text("\n\n").first_where(it => it.starts_with(title))
    else panic("no section is called {title}")
  section.lines()[1..].map(line => {
    line.split_text("  ").filter(cell => not cell.is_blank()).map(cell => "{cell.trim()}")
  })
}

fn printed(amount: Money) -> Text { amount.text().with_commas() }

fn printed_line(line: Line) -> List<Text> {
  charge = line.charge
  [charge.party, charge.office, printed(charge.owed), printed(line.waived), printed(line.payable)]
}

fn printed_totals(totals: Map<Name, Money>, total: Money) -> List<List<Text>> {
  rows: List<List<Text>> = totals.map((name, payable) => [name, printed(payable)])
  rows + [["Total", printed(total)]]
}

test "every charge and total that's printed is what the court in the heading asks" (
  drawn: Drawn,
  terms: DrawnTerms,
) {
  court = terms.applied_to(drawn.schedule())
  text = explanation.explain(drawn.lawsuit(), court)
  asked = court_fees.assess(drawn.lawsuit(), court)

  expect text.starts_with("Drawn Court (amounts in EUR)\n")
  expect rows_under("Charges", text)[1..].map(row => copy row[1..6])
    == asked.lines.map(printed_line)
  expect rows_under("Payable by each party", text) == printed_totals(asked.payable_by, asked.total)
  expect rows_under("Payable to each office", text) == printed_totals(asked.payable_to, asked.total)
}

// These are drawn from the library's own types, so they reach the ends of every range.
test "any claims under any scale are explained or found too large" (
  claims: lawsuit.Claims,
  scale: Scale,
  rule: RecurringRule,
) {
  court = Schedule { ..test_schedule(), scale, recurring: rule }
  filed = Lawsuit { plaintiffs: [Plaintiff { name: "Ann" }], claims }
  assessment = court_fees.assess(filed, court) catch money.TooLarge(_) { return }
  expect explanation.explain(filed, court).ends_with(" {assessment.total.text().with_commas()}\n")
}
