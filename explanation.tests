import ./lawsuit { Lawsuit, Plaintiff, Service }
import ./samples { test_schedule }
import ./scale { Increment, Side, Step }
import ./valuation { Claim }

fn explained(take claims: List<Claim>, schedule: Schedule = test_schedule()) -> Text {
  lawsuit = Lawsuit { plaintiffs: [Plaintiff { name: "Ann" }], claims }
  explain(lawsuit, schedule)
}

// Returns the lines that explain the filing fee, with the table's padding taken out.
fn filing_lines(value: Money, on_boundary: Side) -> List<Text> {
  scale = Scale {
    on_boundary,
    steps: [
      Step { from: 0, fee: 10, plus_each: Increment { width: 100, fee: 5 } },
      Step { from: 950, fee: 60, plus_percent: 2.5 },
    ],
  }

  section = filing_section(scale.climb(value, :nearest), value, scale)
  section.lines()[1..].map(line => line.words().list().join(" "))
}

test "the step, its boundary and its arithmetic are explained" {
  expect filing_lines(950, :lower_step) == [
    "The value is on step 1: 0.00 or more, and at most 950.00.",
    "It is exactly on a boundary, which the schedule gives to the lower step.",
    "Fee for the step 10.00",
    "10 increments of 100.00, at 5.00 each 50.00",
    "Filing fee 60.00",
  ]
  expect filing_lines(1950, :lower_step) == [
    "The value is on step 2: over 950.00.",
    "Fee for the step 60.00",
    "2.5% of the 1,000.00 above its start 25.00",
    "Filing fee 85.00",
  ]
  expect filing_lines(1, :upper_step)[0]
    == "The value is on step 1: 0.00 or more, and under 950.00."
  expect filing_lines(950, :upper_step)[0] == "The value is on step 2: 950.00 or more."
}

test "a boundary is mentioned only if the value is on one" {
  expect filing_lines(each(200, 950), :upper_step)[1].ends_with("gives to the upper step.")
  expect filing_lines(each(0, 200.01, 949.99), each(Side.all))[1] == "Fee for the step 10.00"
}

// Reads a printed range as a clerk would, and returns true if the value is in it.
fn is_in_words(value: Money, range: Str) -> Bool {
  range.split_text(", and ").all(limit => match limit.words().list() {
    ["over", low] => value > parse_amount(low)
    [low, "or", "more"] => value >= parse_amount(low)
    ["at", "most", high] => value <= parse_amount(high)
    ["under", high] => value < parse_amount(high)
    else => panic("not a limit: {limit}")
  })
}

fn parse_amount(text: Str) -> money.Amount {
  money.Amount.units(text.replace(",", "").replace(".", "").to_int() else panic("not an amount"))
}

type Cents = Int where 1 <= it <= 6

test "what's printed about a step agrees with the fee, for every value on a small scale" (
  drawn_steps: [(Cents, Cents?); 3],
  on_boundary: Side,
) {
  var steps = List<Step>(), from = 0
  for (length, width) in drawn_steps {
    // No two steps or increments have the same fee.
    steps.push(Step {
      from: money.Amount.units(from),
      fee: money.Amount(100 * from),
      plus_each: width.map(cents => Increment { width: money.Amount.units(cents), fee: 1 }),
    })

    from += length
  }

  scale = Scale { on_boundary, steps }
  values: List<Money> = List.filled_by(from + 2, cents => money.Amount.units(cents))
  for value in values {
    climb = scale.climb(value, :nearest)
    lines = filing_section(climb, value, scale).lines()
    range = lines[1].trim_prefix("  The value is on step {climb.step_index + 1}: ").trim_suffix(".")
    expect values.filter(other => is_in_words(other, range))
      == values.filter(other => scale.climb(other, :nearest).step_index == climb.step_index)

    fees = Side.all.map(side => Scale { on_boundary: side, steps }.climb(value, :nearest).fee)
    expect lines[2].contains("exactly on a boundary") == (fees[0] != fees[1])
    expect lines[lines.size - 1].words().list() == ["Filing", "fee", amount(climb.fee)]
  }
}

test "a fixed term says whether it was cut short" {
  rule = RecurringRule { open_ended_months: 12, fixed_term_max_months: 18 }
  expect conversion(50, Recurrence { frequency: :half_yearly, payments: 3 }, rule)
    == "50.00 half-yearly, 3 payments, counted in full"
  expect conversion(50, Recurrence { frequency: :half_yearly, payments: 4 }, rule)
    == "50.00 half-yearly, 4 payments, counted for 18 months"
}

test "an alternative with no rival is pointed out" {
  text = explained([
    Claim { name: "a", amount: 1, kind: :alternative, group: "roof" },
    Claim { name: "b", amount: 2, kind: :alternative, group: "rooof" },
  ])
  expect text.contains(`the only alternative in "rooof"`)
}

test "an alternative's standing names its group" {
  text = explained([
    Claim { name: "a", amount: 1, kind: :alternative, group: "roof" },
    Claim { name: "b", amount: 2, kind: :alternative, group: "roof" },
  ])
  expect text.contains(`1.00        -  another alternative in "roof" counts instead`)
  expect text.contains(`2.00     2.00  the largest alternative in "roof"`)
}

test "a name can't add a line or control the terminal" {
  forged = "x\n\u{1b}[2J"
  text =
    explained([Claim { name: forged, amount: 1 }], Schedule { ..test_schedule(), court: forged })
  expect not text.contains("x\n") and not text.contains("\u{1b}")
}

test "the reasons that are printed are those of the schedule that's given" {
  rent = Claim { name: "rent", amount: 250, recurring: Recurrence { frequency: :quarterly } }

  // The value is 1,000.00, which is on the boundary and so on the second step.
  steps = test_schedule().scale.steps
  court = Schedule { ..test_schedule(), scale: Scale { on_boundary: :upper_step, steps } }
  expect explained([rent], court).contains("on step 2: 1,000.00 or more.")

  (scale, reason) = each(
    (Scale { on_boundary: :upper_step, steps: [steps[0]] }, "on step 1: 0.00 or more."),
    (Scale { on_boundary: :lower_step, steps }, "on step 1: 0.00 or more, and at most 1,000.00."),
    (
      Scale { on_boundary: :upper_step, steps: [steps[0], Step { from: 2000, fee: 250 }] },
      "on step 1: 0.00 or more, and under 2,000.00.",
    ),
    (
      Scale { on_boundary: :upper_step, steps: [steps[0], Step { from: 1000, fee: 251 }] },
      "Fee for the step  251.00",
    ),
  )
  expect explained([rent], Schedule { ..court, scale }).contains(reason)

  longer = Schedule { ..court, recurring: RecurringRule { open_ended_months: 24 } }
  expect explained([rent], longer).contains("counted for 24 months")

  endless = Schedule { ..court, recurring: RecurringRule { open_ended_months: Int.max_value() } }
  expect explained([rent], endless) fails money.TooLarge {}
}

test "one court's fees aren't printed under another court's name" {
  lawsuit = Lawsuit {
    plaintiffs: [Plaintiff { name: "Ann" }],
    defendants: ["Cy"],
    claims: [Claim { name: "debt", amount: 1 }],
    services: [Service { on: "Cy", method: "sheriff" }],
  }

  // The two courts have the same scale, but this one's sheriff asks 99.00 and not 40.00.
  var other = Schedule { ..test_schedule(), court: "Other Court" }
  other.service_methods["sheriff"].fee = 99

  expect explain(lawsuit, test_schedule()).lines().last() == "  Total    140.00"

  text = explain(lawsuit, other)
  expect text.starts_with("Other Court")
  expect text.lines().last() == "  Total    199.00"
}
