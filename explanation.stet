// Explains an assessment in plain text, for a clerk to check and file.

pub module

import printf
import unicode { Align }
import ./charges { Purpose }
import ./court_fees
import ./lawsuit { Lawsuit, NameError }
import ./money { Money, TooLarge }
import ./names { Name }
import ./recurring { Recurrence, RecurringRule }
import ./scale { Climb, Scale, StepRange }
import ./schedule { Schedule }
import ./valuation { Valuation, ValuedClaim }
import ./waivers { Line }

type Row = List<Text>

// This makes the assessment itself, so that the figures can't come from one schedule and the
// heading and the reasons from another. It refuses what `assess` refuses, for the same reason.
pub fn explain(lawsuit: Lawsuit, schedule: Schedule) -> Text fails NameError | TooLarge {
  spec assessed = court_fees.assess(lawsuit, schedule)

  claim never panics
  claim if assessed succeeds { succeeds }
  claim if assessed fails NameError(error) { fails NameError(error) }
  claim if assessed fails TooLarge(_) { fails TooLarge(_) }

  assessment = court_fees.assess(lawsuit, schedule)
  sections: List<Text> = [
    printf.replace_control_chars("{schedule.court} (amounts in {schedule.currency})") + "\n",
    valuation_section(assessment.valuation, schedule.recurring),
    filing_section(assessment.filing, assessment.valuation.value, schedule.scale),
    charges_section(assessment.lines),
    totals_section("Payable by each party", assessment.payable_by, assessment.total),
    totals_section("Payable to each office", assessment.payable_to, assessment.total),
  ]
  sections.join("\n")
}

fn valuation_section(valuation: Valuation, rule: RecurringRule) -> Text {
  var group_sizes = Map<Name?, Int>()
  for at, valued in valuation.claims {
    invariant every seen in valuation.claims[..at] {
      if seen.entered.kind == :alternative { group_sizes.has(seen.entered.group) }
    }

    if valued.entered.kind == :alternative { group_sizes.increment(valued.entered.group) }
  }

  var rows: List<Row> = [["Claim", "Worth", "Counted", "Why"]]
  for valued in valuation.claims {
    entered = valued.entered
    counted = if valued.is_counted { amount(valued.value) } else { "-" }
    rows.push([entered.name, amount(valued.value), counted, standing(valued, group_sizes)])
    if entered.recurring is some(recurrence) {
      rows.push(["", "", "", conversion(entered.amount, recurrence, rule)])
    }
  }

  rows.push(["Value", "", amount(valuation.value)])
  "Value of the lawsuit\n" + indented_table(rows, [:left, :right, :right])
}

fn standing(valued: ValuedClaim, group_sizes: Map<Name?, Int>) -> Text {
  require valued.entered.kind == :cumulative or group_sizes.has(valued.entered.group)

  if valued.entered.kind == :cumulative { return "cumulative" }
  in_group = if valued.entered.group is some(group) { " in \"{group}\"" } else { "" }

  // This is worth pointing out, since its rival may be unmarked or in a misspelled group.
  if group_sizes[valued.entered.group] == 1 { return "the only alternative{in_group}" }
  if valued.is_counted { return "the largest alternative{in_group}" }
  "another alternative{in_group} counts instead"
}

fn conversion(payment: Money, recurrence: Recurrence, rule: RecurringRule) -> Text {
  terms = "{amount(payment)} {recurrence.frequency.name.replace("_", "-")}"
  length = if recurrence.payments is some(count) { count.with_noun("payment") } else { "no end" }
  match recurrence.counted_span(rule) {
    :payments(_) => "{terms}, {length}, counted in full"
    :months(months) => "{terms}, {length}, counted for {months.with_noun("month")}"
  }
}

fn filing_section(climb: Climb, value: Money, scale: Scale) -> Text {
  step = scale.steps[climb.step_index]
  var text = "Filing fee\n"
  range = describe_range(scale.range_of(climb.step_index))
  text += "  The value is on step {climb.step_index + 1}: {range}.\n"
  if scale.is_on_boundary(value) {
    side = scale.on_boundary.name.replace("_", " ")
    text += "  It is exactly on a boundary, which the schedule gives to the {side}.\n"
  }

  var rows: List<Row> = [["Fee for the step", amount(step.fee)]]
  if step.plus_percent > 0 {
    percent = step.plus_percent.text().without_trailing_zeros()
    rows.push([
      "{percent}% of the {amount(value - step.from)} above its start",
      amount(climb.percent_fee),
    ])
  }

  if step.plus_each is some(increment) {
    count = climb.increments.with_noun("increment")
    rows.push([
      "{count} of {amount(increment.width)}, at {amount(increment.fee)} each",
      amount(climb.increment_fee),
    ])
  }

  rows.push(["Filing fee", amount(climb.fee)])
  text + indented_table(rows, [:left, :right])
}

fn describe_range(range: StepRange) -> Text {
  low = if range.includes_low { "{amount(range.low)} or more" } else { "over {amount(range.low)}" }
  high = range.high else return low
  "{low}, and {if range.includes_high { "at most" } else { "under" }} {amount(high)}"
}

fn charges_section(lines: [Line]) -> Text {
  var rows: List<Row> = [["For", "Party", "Office", "Owed", "Waived", "Payable", "Waiver"]]
  for line in lines {
    charge = line.charge
    rows.push([
      describe(charge.purpose),
      charge.party,
      charge.office,
      amount(charge.owed),
      amount(line.waived),
      amount(line.payable),
      line.waiver else "",
    ])
  }

  "Charges\n" + indented_table(rows, [:left, :left, :left, :right, :right, :right])
}

fn describe(purpose: Purpose) -> Text {
  match purpose {
    :filing => "Filing"
    :service(service) => {
      quantity = if service.quantity > 1 { " x {service.quantity}" } else { "" }
      "Serving {service.on} ({service.method}{quantity})"
    }
  }
}

fn totals_section(title: Str, totals: Map<Name, Money>, total: Money) -> Text {
  var rows = List<Row>()
  for name, payable in totals { rows.push([name, amount(payable)]) }
  rows.push(["Total", amount(total)])
  "{title}\n" + indented_table(rows, [:left, :right])
}

fn indented_table(rows: [Row], alignments: [Align]) -> Text {
  unicode.format_table(rows, alignments).lines().map(line => "  {line}\n").join("")
}

fn amount(sum: Money) -> Text { sum.text().with_commas() }
