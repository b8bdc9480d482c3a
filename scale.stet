// Climbs a stepped scale from a lawsuit's value to its filing fee.
import ./money { Count, Money, Percent, Rounding, is_percent_of, rounded_cents }

// Which of two steps gets a value that's exactly on the boundary between them.
pub type Side = lower_step | upper_step

pub type Width = Money where it > 0, "must be more than 0"

// Divides a step into smaller steps of this width. Each one that the value reaches adds the fee.
pub data Increment { width: Width, fee: Money }

// A step ends where the next one starts, so a scale has no gaps or overlaps.
pub data Step {
  from: Money,
  fee: Money,
  plus_percent: Percent = 0,  // This is taken of the part of the value that's above `from`.
  plus_each: Increment? = none,
}

pub data Scale { on_boundary: Side, steps: List<Step> }
  where steps.size > 0 and steps[0].from == 0, "the first step must be from 0",
    every at in 1..steps.size { steps[at - 1].from < steps[at].from },
    "each step must start above the one before"

// A filing fee, and how the scale arrived at it.
pub data Climb {
  step_index: Size,
  percent_fee: Money,
  increments: Int,
  increment_fee: Money,
  fee: Money,
}

// The values that a step holds. The last step has no `high`.
pub data StepRange { low: Money, includes_low: Bool, high: Money?, includes_high: Bool }

spec fn StepRange.holds(self, value: Money) -> Bool {
  if value < @low or (value == @low and not @includes_low) { return false }
  high = @high else return true
  value < high or (value == high and @includes_high)
}

// Says that a value, in cents, belongs to the step that runs from `low` to `high`. There's no step
// below 0, so 0 is not a boundary.
spec fn is_between(value: Int, low: Int, high: Int?, side: Side) -> Bool {
  match side {
    :lower_step =>
      (low < value or low == 0) and (high is none or (high is some(end) and value <= end))
    :upper_step => low <= value and (high is none or (high is some(end) and value < end))
  }
}

spec fn Scale.is_on_step(self, value: Int, index: Int) -> Bool {
  step = @steps.get(index) else return false
  is_between(value, step.from.units, @steps.get(index + 1)?.from.units, @on_boundary)
}

internal spec fn Scale.gives(self, climb: Climb, value: Money, rounding: Rounding) -> Bool {
  step = @steps.get(climb.step_index) else return false
  @is_on_step(value.units, climb.step_index)
    and step.from <= value
    and is_percent_of(climb.percent_fee, value - step.from, step.plus_percent, rounding)
    and climb.fee.units == step.fee.units + climb.percent_fee.units + climb.increment_fee.units
    and match step.plus_each {
      none => climb.increments == 0 and climb.increment_fee == 0
      some(increment) => {
        end = step.from.units + climb.increments * increment.width.units
        climb.increments >= 1
          and is_between(value.units, end - increment.width.units, end, @on_boundary)
          and climb.increment_fee.units == climb.increments * increment.fee.units
      }
    }
}

// How many of a step's increments are reached by a value that's this far above the step's start.
spec fn Step.count_increments(self, excess: Int, side: Side) -> Int {
  increment = @plus_each else return 0
  width = increment.width.units
  if side == :upper_step { excess.floor_div(width) + 1 } else { max(1, excess.ceil_div(width)) }
}

spec fn Scale.step_for(self, value: Int) -> Step {
  index = range_list(0, @steps.size).find_where(at => @is_on_step(value, at))
  @steps[index else 0]
}

// The filing fee for a value, in cents. This has no limit, so it can say when a fee is too large.
internal spec fn Scale.fee_cents(self, value: Int, rounding: Rounding) -> Int {
  step = @step_for(value)
  excess = value - step.from.units
  step.fee.units
    + rounded_cents(excess * step.plus_percent.units, 1_000_000, rounding)
    + step.count_increments(excess, @on_boundary) * (step.plus_each?.fee.units else 0)
}

// Says that the fee is more than Money can hold, or that there are too many increments to count.
internal spec fn Scale.is_fee_too_large(self, value: Int, rounding: Rounding) -> Bool {
  step = @step_for(value)
  @fee_cents(value, rounding) > Int.max_value()
    or step.count_increments(value - step.from.units, @on_boundary) > Int.max_value()
}

internal fn Scale.climb(self, value: Money, rounding: Rounding) -> Climb {
  claim if succeeds { @gives(result, value, rounding) }
  claim if succeeds { result.fee.units == @fee_cents(value.units, rounding) }
  claim fails == @is_fee_too_large(value.units, rounding)

  // The rules allow only one answer, and if there is one, it's returned.
  claim every other: Climb {
    if @gives(other, value, rounding) { succeeds and result == other }
  }

  step_index = @find_step(value)
  step = @steps[step_index]
  prove step == @step_for(value.units)
  excess: Money = value - step.from
  percent_fee = money.percent_of(excess, step.plus_percent, rounding)

  var increments = 0, increment_fee: Money = 0
  if step.plus_each is some(increment) {
    increments = increments_reached(excess, increment.width, @on_boundary)
    increment_fee = money.times(increment.fee, increments)
  }

  fee = money.add(money.add(step.fee, percent_fee), increment_fee)
  Climb { step_index, percent_fee, increments, increment_fee, fee }
}

internal fn Scale.range_of(self, index: Size) -> StepRange {
  require index < @steps.size

  // The range has just the values that `climb` charges by this step.
  claim every value: Money { result.holds(value) == (@find_step(value) == index) }

  StepRange {
    low: @steps[index].from,
    includes_low: @on_boundary == :upper_step or index == 0,
    high: @steps.get(index + 1)?.from,
    includes_high: @on_boundary == :lower_step,
  }
}

// Returns true if the value is exactly between two steps, or two increments.
internal fn Scale.is_on_boundary(self, value: Money) -> Bool {
  // That's so exactly when the schedule's side makes a difference to the climb.
  claim every rounding: Rounding {
    if Scale { ..self, on_boundary: :lower_step }.climb(value, rounding) returns lower
        and Scale { ..self, on_boundary: :upper_step }.climb(value, rounding) returns upper {
      result == (lower != upper)
    }
  }

  if value == 0 { return false }
  index = @find_step(value)
  step = @steps[index]
  if value == step.from or @steps.get(index + 1)?.from == value { return true }
  step.plus_each is some(increment) and (value - step.from).units % increment.width.units == 0
}

fn Scale.find_step(self, value: Money) -> Size {
  claim @is_on_step(value.units, result)

  // No other step could be said to hold the value.
  claim every at in 0..@steps.size {
    if @is_on_step(value.units, at) { at == result }
  }

  // A value on a boundary never lands on the side that the schedule didn't state.
  claim every at in 1..@steps.size {
    if value == @steps[at].from {
      result == if @on_boundary == :upper_step { at } else { at - 1 }
    }
  }

  for at in 1..@steps.size {
    start = @steps[at].from
    if value < start or (value == start and @on_boundary == :lower_step) { return at - 1 }
  }

  @steps.size - 1
}

fn increments_reached(excess: Money, width: Width, side: Side) -> Count {
  whole = excess.units / width.units
  is_on_boundary = excess > 0 and excess.units % width.units == 0
  if is_on_boundary and side == :lower_step { return whole }
  whole.checked_add(1) else fail money.TooLarge {}
}
