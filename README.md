# Court filing fee calculator

A library that derives a lawsuit's value from its claims, and turns that value into filing and
service fees under a court's schedule. It returns the amount payable to each office, with the
valuation explained. A small command drives it.

    stet build src/court-fees/main.stet -o tmp/court-fees
    tmp/court-fees examples/schedule.json examples/lawsuit.json
    tmp/court-fees examples/schedule.json examples/lawsuit.json --json

The first run prints [examples/output.txt](examples/output.txt), and the second
[examples/output.json](examples/output.json). The example's court and fees are made up. The command
exits with 1 if it refuses the input, 2 for a wrong option or a file that can't be read, and 3 if the
output was lost.

To use it in a Stet project, run `stet add DIR clerk/court_fees` there, with this folder as DIR and
any scope in place of `clerk`. Import `clerk/court_fees`, which has all the types, and
`clerk/court_fees/explanation`. Then call `court_fees.assess(lawsuit, schedule)` for the amounts, and
`explanation.explain(lawsuit, schedule)` for the text. Both fail with a `NameError` or `TooLarge`.
[examples/demo.stet](examples/demo.stet) is a whole program:

    stet build examples/demo.stet -o tmp/demo
    tmp/demo

## The schedule

Start from [examples/schedule.json](examples/schedule.json). Amounts have up to two decimal places,
and percentages up to four, not counting zeros at the end. A field marked ? may be left out.

| Field | Meaning |
|-|-|
| `court`, `currency` | Shown in the explanation's heading |
| `rounding`? | For a fraction of a cent: `nearest` (the default, with a half going up), `down` or `up` |
| `recurring.open_ended_months` | How many months count, of payments that have no end |
| `recurring.fixed_term_max_months`? | The most months that count, of a fixed term. Without it, all do |
| `filing_office` | Who is paid the filing fee |
| `scale.on_boundary` | Which step gets a value exactly on a boundary: `lower_step` or `upper_step` |
| `scale.steps` | Each has `from` and `fee`. The first is from 0, and each ends where the next starts |
| a step's `plus_percent`? | Adds this percentage of the part of the value above `from` |
| a step's `plus_each`? | Divides the step into increments of `width`, and adds `fee` for each one reached, including the first |
| `service_methods`? | By name, each with its `office`, `fee` and `is_waivable`? (true by default) |
| `waivers`? | By name, each with the `filing_percent`? and `service_percent`? that it takes off (0 by default) |

## The lawsuit

Start from [examples/lawsuit.json](examples/lawsuit.json).

| Field | Meaning |
|-|-|
| `plaintiffs` | Each has a `name`, and a `share`? of the fees, as a whole number (1 by default) |
| `defendants`? | Their names |
| `claims` | Each has a `name` and an `amount` |
| a claim's `kind`? | `cumulative` (the default) or `alternative` |
| a claim's `group`? | Names a set of alternatives, if there's more than one set |
| a claim's `recurring`? | Makes `amount` one payment. It has a `frequency`, and the number of `payments`? if they end |
| `services`? | Each is `on` a party, by a `method`, with a `quantity`? (1 by default). The plaintiffs divide its fee, unless it's `paid_by`? one party |
| `waivers`? | From a party's name to the name of one of the schedule's waivers |

A `frequency` is `daily`, `weekly`, `fortnightly`, `monthly`, `quarterly`, `half_yearly` or `yearly`.

## What's proved

The proofs start from a `Lawsuit` and a `Schedule` that have been read, and end before anything is
put into words or JSON. They take Stet's standard library as correct.

These hold for every assessment that the library returns:

- The value is the sum of the cumulative claims and the largest alternative of each group. It's never
  below what any one claim is worth.
- A recurring claim is worth its payments over the time that the schedule counts, and a fixed term is
  never worth more than all its payments. How many payments a year has is only tested.
- The filing fee is that of the step that holds the value. A value exactly on a boundary, between
  steps or between increments, follows the schedule's side.
- The charges are the filing fee, each service, and nothing else. Each says what it's for, and is owed
  to the office that the schedule names.
- A service's named payer owes all of it. The plaintiffs divide every other fee: their parts add up to
  it, and each is within a cent of its exact share. Who gets an odd cent is only tested.
- No two parties have one name, and everyone who is served, is billed or holds a waiver is a party.
- A party pays the same however the other parties' waivers are changed. A waiver takes off what the
  schedule grants for that kind of charge and never adds to it, and a party with none pays each of
  their charges in full.
- Every cent that the schedule asks for an office is either payable there or shown as waived. The
  totals list just the offices and parties that have a charge, and are the sums of their lines.

These are about when it answers:

- `assess` always ends, and never panics, given enough memory.
- It refuses two parties with one name, and an unknown party, method or waiver. The name that it
  reports really is repeated or unknown.
- It accepts every other lawsuit, unless a claim's worth, the value, the count of increments or the
  sum of the fees before waivers is too large to hold (NOTES.md has the limits). That it accepts one
  whose waivers bring that sum back within the limit is only tested.

And these are about the explanation:

- The range that's worked out for a step has exactly the values that are charged by that step.
- Wherever both sides would give a fee, a value is found to be on a boundary exactly if they would put
  it on different steps or increments.
- `explain` never panics, and refuses just what `assess` refuses, for the same reason.

## What's only tested

- Who gets an odd cent, and how many payments a year has. Whole assessments are compared with a
  separate, plain model.
- Reading the files, and refusing one with a mistaken field, a blank name or a number that's out of
  range.
- The explanation's words and tables. For generated scales, the printed range and the mention of a
  boundary are read back and compared with the fees. For generated lawsuits, so are the charges and
  the totals.
- The names and layout of the JSON, and the command's exit codes.
- Size: a lawsuit with 200,000 parties and 200,000 claims, where each service has a named payer, takes
  about a second. A service with none has a line for every plaintiff, so 200 of those among 5,000
  plaintiffs make a million lines, and need nearly 1 GB of memory.
- That another project can add the library and call it.

A schedule or lawsuit that's built in code is checked as it's built. One that breaks its type's
rules, such as a scale whose steps are out of order, panics. So read what a clerk enters with
`json.decode_strict`, as the command does, which fails with the reason. Don't use `json.decode`: it
skips a misspelled field, which can change the fee.
