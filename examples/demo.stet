// Calls the library directly: two alternative claims, whose larger is exactly on a boundary.
import court_fees { Claim, Lawsuit, Plaintiff, RecurringRule, Scale, Schedule, Step }
import court_fees/explanation

fn main() {
  court = Schedule {
    court: "Small Claims Court",
    currency: "EUR",
    recurring: RecurringRule { open_ended_months: 12 },
    filing_office: "Cashier",
    scale: Scale {
      on_boundary: :upper_step,
      steps: [Step { from: 0, fee: 30 }, Step { from: 1000, fee: 80 }],
    },
  }

  filed = Lawsuit {
    plaintiffs: [Plaintiff { name: "Ann" }],
    claims: [
      Claim { name: "Refund", amount: 1000, kind: :alternative },
      Claim { name: "Repair", amount: 400, kind: :alternative },
    ],
  }

  assessment = court_fees.assess(filed, court)
  for office, payable in assessment.payable_to { Console.print("Send {payable} to {office}.\n") }
  Console.print(explanation.explain(filed, court))
}
