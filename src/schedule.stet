// A court's fee schedule, as the clerk enters it.
import ./money { Rounding }
import ./names { Name }
import ./recurring { RecurringRule }
import ./scale { Scale }

pub data Schedule {
  court: Name,
  currency: Name,
  rounding: Rounding = :nearest,
  recurring: RecurringRule,
  filing_office: Name,
  scale: Scale,
}
