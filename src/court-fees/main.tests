// These tests run the real main on a simulated machine.
import server/scenarios { CommandResult, run_command, write_file }

const example_schedule: Str = embed "../../examples/schedule.json"
const example_lawsuit: Str = embed "../../examples/lawsuit.json"
const example_output: Str = embed "../../examples/output.txt"
const example_json: Str = embed "../../examples/output.json"

fn with_examples(scene: fn()) {
  files = [("schedule", example_schedule), ("lawsuit", example_lawsuit)]
  scenarios.run(main, autostart: false, files: files.map(x => (x.0, x.1.bytes)), scene)
}

// Makes one change to an example, and returns the reason that the command gives for refusing it.
fn refusal(file: Str, before: Str, after: Str) -> Text {
  example = if file == "schedule" { example_schedule } else { example_lawsuit }
  write_file(file, example.replace(before, after))
  outcome = run_command("schedule lawsuit")
  expect outcome.exit_code == 1 and outcome.stdout == ""
  expect run_command("schedule lawsuit --json") == outcome
  outcome.stderr.trim_prefix("court-fees: ").trim_prefix("{file}: ").trim()
}

test "the assessment is explained" with scenarios {
  with_examples(() => {
    expect run_command("schedule lawsuit") == CommandResult { stdout: example_output }
  })
}

test "the assessment can be printed as JSON" with scenarios {
  with_examples(() => {
    outcome = run_command("schedule lawsuit --json")
    expect outcome.exit_code == 0
    assessment = json.decode_strict<court_fees.Assessment>(outcome.stdout)
    expect assessment.valuation.value == 25_000 and assessment.filing.fee == 435
    expect assessment.payable_to
      == Map.of_pairs([("Clerk of Court", 230), ("Sheriff's Office", 45)])
  })
}

// Other programs read these names, so they're compared as text and not through our own types.
test "the JSON keeps its names and its layout" with scenarios {
  with_examples(() => {
    expect run_command("schedule lawsuit --json") == CommandResult { stdout: example_json }
  })
}

test "the JSON also keeps the names that the example doesn't use" with scenarios {
  with_examples(() => {
    frequency = each("daily", "weekly", "fortnightly", "quarterly", "half_yearly", "yearly")
    entered = `{"name":"a","amount":1.00,"recurring":{"frequency":"`
      + frequency
      + `","payments":2},"kind":"alternative","group":"g"}`
    write_file("lawsuit", `{"plaintiffs":[{"name":"Ann"}],"claims":[` + entered + "]}")
    printed = run_command("schedule lawsuit --json").stdout.words().list().join("")
    expect printed.contains(`"claims":[{"entered":` + entered + `,"value":2.00,"is_counted":true}]`)
  })
}

test "a mistake in the schedule is refused" with scenarios {
  with_examples(() => {
    expect refusal("schedule", `"on_boundary": "lower_step",`, "")
      == `"scale.on_boundary": is needed`
    expect refusal("schedule", `"from": 0`, `"from": 1`) == `"scale": the first step must be from 0`
    expect refusal("schedule", "25000", each("2500", "100"))
      == `"scale": each step must start above the one before`
    expect refusal("schedule", "1.5", "101")
      == `"scale.steps[2].plus_percent": must be from 0 to 100`
    expect refusal("schedule", `"width": 2500`, `"width": 0`)
      == `"scale.steps[1].plus_each.width": must be more than 0`
    expect refusal("schedule", "publication", "sheriff").ends_with("appears twice")
  })
}

test "a mistake in the lawsuit is refused" with scenarios {
  with_examples(() => {
    expect refusal("lawsuit", "4200", "-1") == `"claims[0].amount": can't be negative`
    expect refusal("lawsuit", "4200", "1.005")
      == `"claims[0].amount": must have at most 2 digits after the point`
    expect refusal("lawsuit", "700", "9e16") == "an amount is too large to work out exactly"
    expect refusal("lawsuit", "kind", "knid").ends_with("Did you mean kind?")
    expect refusal("lawsuit", "kind", "group")
      == `"claims[2]": only an alternative claim can have a group`
    expect refusal("lawsuit", ` }, { "name": "Bo Reyes"`, `, "share": 0`)
      == `"plaintiffs": needs a plaintiff whose share is more than 0`
    expect refusal("lawsuit", "legal aid", "aid") == `the schedule has no waiver named "aid"`
    expect refusal("lawsuit", "sheriff", "owl") == `the schedule has no service method named "owl"`
    expect refusal("lawsuit", `"on": "Dan Moss"`, `"on": "Dan"`)
      == `the lawsuit has no party named "Dan"`
  })
}

test "an unclear party or waiver is refused" with scenarios {
  with_examples(() => {
    expect refusal("lawsuit", "Corbel Ltd", each("", " ", "\u{a0}"))
      == `"defendants[0]": can't be blank`
    expect refusal("lawsuit", `"Dan Moss"]`, `"Ann Ito"]`) == `two parties are named "Ann Ito"`
    expect refusal("lawsuit", `"legal aid"`, `"legal aid", "Ann Ito": "low income"`)
      .ends_with("appears twice")

    // The name is quoted in the message, where it mustn't control the terminal.
    expect refusal("lawsuit", "legal aid", `\n\u001b[2J`)
      == `the schedule has no waiver named "\x0a\x1b[2J"`
  })
}

test "a number that's out of range is refused" with scenarios {
  with_examples(() => {
    expect refusal("lawsuit", "4200", "92233720368547758.08")
      == `"claims[0].amount": is out of range`
    expect refusal("lawsuit", `"Bo Reyes" }]`, `"Bo Reyes", "share": -1 }]`)
      == `"plaintiffs[1].share": can't be negative`
    expect refusal("lawsuit", `"quantity": 2`, `"quantity": 0`)
      == `"services[1].quantity": must be at least 1`
    expect refusal("lawsuit", `"monthly"`, `"monthly", "payments": 0`)
      == `"claims[1].recurring.payments": must be at least 1`
    expect refusal("schedule", `months": 12`, `months": 0`)
      == `"recurring.open_ended_months": must be at least 1`
    expect refusal("schedule", "12.50", "-1").ends_with("can't be negative")
    expect refusal("schedule", `percent": 50`, `percent": ` + each("-1", "100.0001"))
      .ends_with("must be from 0 to 100")
  })
}

test "a lawsuit with no claim is refused" with scenarios {
  with_examples(() => {
    write_file("lawsuit", `{"plaintiffs": [{"name": "Ann"}], "claims": []}`)
    expect run_command("schedule lawsuit") == CommandResult {
      exit_code: 1,
      stderr: `court-fees: lawsuit: "claims": needs at least one claim` + "\n",
    }
  })
}

test "the schedule's rounding is read by its name" with scenarios {
  with_examples(() => {
    // The scale takes 1.5% of the 0.10 or 0.50 above 25,000.00.
    (rounding, value, fee) = each(
      ("nearest", "25000.10", "450.00"),
      ("nearest", "25000.50", "450.01"),
      ("down", "25000.50", "450.00"),
      ("up", "25000.10", "450.01"),
    )
    write_file("schedule", example_schedule.replace("nearest", rounding))
    write_file(
      "lawsuit",
      `{"plaintiffs": [{"name": "Ann"}], "claims": [{"name": "a", "amount": ` + value + "}]}",
    )
    expect run_command("schedule lawsuit").stdout.ends_with(" {fee}\n")
  })
}

test "a field that's left out of the schedule has the default in README.md" {
  schedule = json.decode_strict<Schedule>(
    `{"court": "Court", "currency": "USD", "filing_office": "Cashier",`
      + `"recurring": {"open_ended_months": 12},`
      + `"scale": {"on_boundary": "lower_step", "steps": [{"from": 0, "fee": 1}]},`
      + `"service_methods": {"post": {"office": "Post", "fee": 1}}, "waivers": {"aid": {}}}`
  )

  expect schedule.rounding == :nearest and schedule.recurring.fixed_term_max_months is none
  expect schedule.scale.steps[0].plus_percent == 0 and schedule.scale.steps[0].plus_each is none
  expect schedule.service_methods["post"].is_waivable
  expect schedule.waivers["aid"].filing_percent == 0
    and schedule.waivers["aid"].service_percent == 0
}

test "a wrong command line or a missing file exits with 2" with scenarios {
  with_examples(() => {
    expect run_command("schedule").exit_code == 2
    expect run_command("schedule x")
      == CommandResult { exit_code: 2, stderr: "court-fees: x: no such file or folder\n" }
  })
}
