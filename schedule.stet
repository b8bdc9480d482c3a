// A court's fee schedule, as the clerk enters it.
import json { Json }
import ./money { Money, Percent, Rounding }
import ./names { Name }
import ./recurring { RecurringRule }
import ./scale { Scale }

pub data Schedule is Json {
  court: Name,
  currency: Name,
  rounding: Rounding = :nearest,
  recurring: RecurringRule,
  filing_office: Name,
  scale: Scale,
  service_methods: Map<Name, ServiceMethod> = Map(),
  waivers: Map<Name, Waiver> = Map(),
}

// A way to serve papers, such as by post or by a sheriff, and who is paid for it.
pub data ServiceMethod { office: Name, fee: Money, is_waivable: Bool = true }

// How much of its holder's own fees a waiver takes off.
pub data Waiver { filing_percent: Percent = 0, service_percent: Percent = 0 }
