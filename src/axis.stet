// Divides a range of numbers or times into round steps.
import ./clock { Clock, Time, second }

// Runs from `first` steps to `last` steps, where a step is `digits` times ten to the `exponent`.
pub type Axis { pub readonly first: Int, pub readonly last: Int, digits: Int, exponent: Int }

// Returns an axis of about `most_steps` or fewer, on which both numbers are inside a step.
pub fn covering(low: F64, high: F64, most_steps: Int) -> Axis {
  require low <= high

  span = if low == high { 1.0 } else { high - low }

  // With a finer step than this, rounding could blur one edge into the next.
  finest = 1e-14 * max(low.abs(), high.abs())
  (digits, exponent) = round_step(max(span / F64(most_steps), finest))
  unit = Axis { first: 0, last: 1, digits, exponent }
  Axis { ..unit, first: unit.step_of(low), last: unit.step_of(high) + 1 }
}

fn round_step(at_least: F64) -> (Int, Int) {
  exponent = (at_least.log10().floor().to_int() else panic("a step is above 0")) - 1
  digits = [10, 20, 25, 50].first_where(n => F64.from_decimal(n, exponent) >= at_least) else 100
  (digits, exponent)
}

pub fn Axis.value(self, step: Int) -> F64 { F64.from_decimal(step * @digits, @exponent) }
pub fn Axis.label(self, step: Int) -> Text { @value(step).without_exponent() }

// Returns the step that starts at or below `number`, and ends above it.
pub fn Axis.step_of(self, number: F64) -> Int {
  // Rounding may put the quotient on the wrong side of an edge, so compare with the edge itself.
  nearest = (number / @value(1)).round().to_int() else panic("a stress is finite")
  if number < @value(nearest) { nearest - 1 } else { nearest }
}

// How far along the axis a number is, from 0 to 1.
pub fn Axis.fraction(self, number: F64) -> F64 {
  (number - @value(@first)) / (@value(@last) - @value(@first))
}

const day = 86_400 * second

const clock_steps = [
  15, 30, 60, 120, 300, 600, 900, 1800, 3600, 7200, 10_800, 21_600, 43_200, 86_400,
]

// Returns the round times from `start` to `end`, with their labels.
pub fn time_ticks(on: Clock, start: Time, end: Time, most_steps: Int) -> List<(Time, Text)> {
  step = time_step(on, (end - start).ceil_div(most_steps))
  var ticks = List<(Time, Text)>()
  for count in start.ceil_div(step)..=end.floor_div(step) {
    ticks.push((count * step, time_label(on, count * step, step)))
  }

  ticks
}

fn time_step(on: Clock, at_least: Int) -> Int {
  if on == :seconds or at_least <= 10 * second { return whole_round_step(at_least) }
  if clock_steps.first_where(n => n * second >= at_least) is some(n) { return n * second }
  whole_round_step(at_least.ceil_div(day)) * day
}

fn whole_round_step(at_least: Int) -> Int {
  var power = 1
  while power * 10 < at_least { power *= 10 }
  power * ([1, 2, 5].first_where(n => n * power >= at_least) else 10)
}

// A timestamp shows its date at midnight, and otherwise its time of day.
fn time_label(on: Clock, at: Time, step: Int) -> Text {
  written = on.format(at)
  (date, some(time_of_day)) = written.trim_suffix("Z").cut('T') else return written
  if at % day == 0 { date } else if step >= 60 * second { time_of_day[..5] } else { time_of_day }
}
