// How much current a fixture draws at each level. Every step rounds up.
import json { Json }
import ./phase { Phases }
import ./tree { Milliamps }
import ./units { Count, Percent, PowerFactor, Volts, Watts }

// How far the current has risen from idle to full, at evenly spaced levels from just above 0
// to 100.
pub type Curve = List<Percent>
  where it.size >= 2 and it.is_sorted() and it.last() == 100,
    "must have two or more percentages that rise to 100"

const straight_line: Curve = [0, 100]

pub data FixtureType {
  plug: Text,
  watts: Watts,
  idle_watts: Watts,  // This has no default, so that nobody can forget it.
  power_factor: PowerFactor,
  min_volts: Volts,
  max_volts: Volts,
  lamp_volts: Volts? = none,  // The voltage at which a filament takes `watts`.
  curve: Curve? = none,       // A filament has to have one. Other types default to a straight line.
}
  where idle_watts <= watts, "has more idle_watts than watts",
    min_volts <= max_volts, "has min_volts above max_volts"

pub FixtureType is Json

// The power that reaches a socket. `phase_volts` is measured from a phase to neutral.
pub data Feed { phases: Phases, phase_volts: Volts }

// The voltage that a fixture sees. Between phases it's √3 times as high, to the nearest volt.
pub fn Feed.volts(self) -> Int {
  if @phases.count == 1 { @phase_volts } else { (@phase_volts * 1732 + 500) / 1000 }
}

pub fn FixtureType.current(self, feed: Feed, level: Percent) -> Milliamps {
  // However it's dimmed, a fixture is given enough current for its idle power, and at full, enough
  // for all of its power.
  claim if @lamp_volts is none { delivers(result, feed, @power_factor, @idle_watts) }
  claim if @lamp_volts is none and level == 100 { delivers(result, feed, @power_factor, @watts) }
  claim if @idle_watts > 0 { result > 0 }
  claim result >= @conversion(feed).apply(@idle_watts)
  claim result == @exact_current(feed.phases.count, feed.phase_volts, level)

  conversion = @conversion(feed)
  idle = conversion.apply(@idle_watts)
  prove idle == @current_for(@idle_watts, feed.phases.count, feed.phase_volts)
  if level == 0 { return idle }
  full = conversion.apply(@watts)
  prove full == @current_for(@watts, feed.phases.count, feed.phase_volts)
  proof more_watts_draw_more(conversion, @idle_watts, @watts)
  idle + ((full - idle) * rise(@curve else straight_line, level)).ceil_div(10_000)
}

// The voltage that a fixture sees on this many phases.
pub spec fn volts_across(phase_count: Int, phase_volts: Volts) -> Int {
  claim result >= phase_volts

  if phase_count == 1 { phase_volts } else { (phase_volts * 1732 + 500) / 1000 }
}

// What a fixture draws on each of its phases. It doesn't matter which phases those are.
pub spec fn FixtureType.exact_current(
  self,
  phase_count: Int,
  phase_volts: Volts,
  level: Int,
) -> Int {
  opaque

  idle = @current_for(@idle_watts, phase_count, phase_volts)
  full = @current_for(@watts, phase_count, phase_volts)
  if level == 0 {
    idle
  } else {
    idle + ((full - idle) * exact_rise(@curve else [0, 100], level)).ceil_div(10_000)
  }
}

spec fn FixtureType.current_for(self, watts: Watts, phase_count: Int, phase_volts: Volts) -> Int {
  opaque

  volts = volts_across(phase_count, phase_volts)
  microwatts_per_milliamp =
    (if phase_count == 3 { 3 * phase_volts } else { volts }) * @power_factor.units
  rated = @lamp_volts else return (watts.units * 100_000).ceil_div(microwatts_per_milliamp)
  (watts.units * (100_000 * volts * max(volts, rated))).ceil_div(
    microwatts_per_milliamp * rated * rated
  )
}

spec fn exact_rise(curve: Curve, level: Int) -> Int {
  position = level * (curve.size - 1)
  (below, above) = (curve.get(position / 100) else 100, curve.get(position / 100 + 1) else 100)
  below * (100 - position % 100) + above * (position % 100)
}

pub proof fn a_higher_level_draws_no_less(
  kind: FixtureType,
  phase_count: Int,
  phase_volts: Volts,
  low: Percent,
  high: Percent,
) {
  require low <= high
  claim kind.exact_current(phase_count, phase_volts, low)
    <= kind.exact_current(phase_count, phase_volts, high)

  idle_draws_no_more_than_full(kind, phase_count, phase_volts)

  a_curve_never_falls(kind.curve else [0, 100], low, high)
}

proof fn idle_draws_no_more_than_full(kind: FixtureType, phase_count: Int, phase_volts: Volts) {
  claim kind.current_for(kind.idle_watts, phase_count, phase_volts)
    <= kind.current_for(kind.watts, phase_count, phase_volts)

  volts = volts_across(phase_count, phase_volts)
  divisor = (if phase_count == 3 { 3 * phase_volts } else { volts }) * kind.power_factor.units
  (idle, full) = (kind.idle_watts.units, kind.watts.units)

  // With a filament or without, the current is the watts times one fraction.
  if kind.lamp_volts is some(rated) {
    scaling_keeps_order(idle, full, 100_000 * volts * max(volts, rated), divisor * rated * rated)
  } else {
    scaling_keeps_order(idle, full, 100_000, divisor)
  }
}

proof fn scaling_keeps_order(low: Int, high: Int, factor: Int, divisor: Int) {
  require low <= high, factor >= 0, divisor > 0
  claim (low * factor).ceil_div(divisor) <= (high * factor).ceil_div(divisor)
}

proof fn a_curve_never_falls(curve: Curve, low: Percent, high: Percent) {
  require low <= high
  claim 0 <= exact_rise(curve, low) <= exact_rise(curve, high)

  (start, end) = (low * (curve.size - 1), high * (curve.size - 1))
  (below, above) = (curve.get(start / 100) else 100, curve.get(start / 100 + 1) else 100)

  // Either both levels are on one stretch of the curve, or one of its points lies between them.
  if start / 100 == end / 100 {
    a_blend_rises(below, above, start % 100, end % 100)
  } else {
    (last, next) = (curve.get(end / 100) else 100, curve.get(end / 100 + 1) else 100)
    a_blend_rises(below, above, start % 100, 100)
    prove above <= last
    a_blend_rises(last, next, 0, end % 100)
  }
}

proof fn a_blend_rises(below: Int, above: Int, less: Int, more: Int) {
  require below <= above, less <= more
  claim below * (100 - less) + above * less <= below * (100 - more) + above * more
}

// Whether amps × volts × power factor comes to `watts` or more. Both sides are in microwatts.
spec fn delivers(milliamps: Int, feed: Feed, power_factor: PowerFactor, watts: Watts) -> Bool {
  volts = if feed.phases is :abc { 3 * feed.phase_volts } else { feed.volts() }
  milliamps * volts * power_factor.units >= watts.units * 100_000
}

// The milliamps that a tenth of a watt takes, as a fraction.
data Conversion { numerator: Count, denominator: Count }

fn Conversion.apply(self, watts: Watts) -> Milliamps {
  claim if watts > 0 { result > 0 }

  (watts.units * @numerator).ceil_div(@denominator)
}

proof fn more_watts_draw_more(conversion: Conversion, low: Watts, high: Watts) {
  require low <= high
  claim conversion.apply(low) <= conversion.apply(high)
}

fn FixtureType.conversion(self, feed: Feed) -> Conversion {
  claim every watts: Watts {
    (watts.units * result.numerator).ceil_div(result.denominator)
      == @current_for(watts, feed.phases.count, feed.phase_volts)
  }

  volts = feed.volts()
  working_volts = if feed.phases.count == 3 { 3 * feed.phase_volts } else { volts }
  plain = Conversion { numerator: 100_000, denominator: working_volts * @power_factor.units }
  rated = @lamp_volts else return plain

  // A filament draws its rated current, and more in proportion if it's run above its voltage.
  Conversion {
    numerator: plain.numerator * volts * max(volts, rated),
    denominator: plain.denominator * rated * rated,
  }
}

// Reads a curve between its points, in hundredths of a percent.
fn rise(curve: Curve, level: Percent) -> Int {
  claim result == exact_rise(curve, level)
  claim 0 <= result <= 10_000
  claim if level == 100 { result == 10_000 }

  position = level * (curve.size - 1)
  (point, past) = (position / 100, position % 100)
  if past == 0 { curve[point] * 100 } else { curve[point] * (100 - past) + curve[point + 1] * past }
}
