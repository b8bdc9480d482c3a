// A schedule that several modules' tests share.
import ./recurring { RecurringRule }
import ./scale { Scale, Step }
import ./schedule { Schedule, ServiceMethod, Waiver }

pub fn test_schedule() -> Schedule {
  Schedule {
    court: "Test Court",
    currency: "USD",
    recurring: RecurringRule { open_ended_months: 12 },
    filing_office: "Cashier",
    scale: Scale {
      on_boundary: :lower_step,
      steps: [Step { from: 0, fee: 100 }, Step { from: 1000, fee: 250 }],
    },
    service_methods: Map.of_pairs([
      ("post", ServiceMethod { office: "Cashier", fee: 8.25 }),
      ("sheriff", ServiceMethod { office: "Sheriff", fee: 40 }),
      ("courier", ServiceMethod { office: "Courier", fee: 30, is_waivable: false }),
    ]),
    waivers: Map.of_pairs([
      ("full", Waiver { filing_percent: 100, service_percent: 100 }),
      ("half", Waiver { filing_percent: 50 }),
    ]),
  }
}
