// How an island's values are written down, so that their digits go to the differences between them.
import math
import ./equations { Equations }
import ./wide { Wide }

// An island is nearly level if its level is more than this many times the least that its range can
// be. An origin may then save a digit or more. This has to be at least 2, so that each anchor's
// reading is one float: floats within a factor of two subtract exactly.
const nearly_level_ratio = 16.0

// Adding or subtracting anything smaller can't make a float overflow.
const largest_origin = 1e290

// Numbers below 2 to this power, about 1e-30, are scaled up to it. That leaves room on both sides
// for any conductances but those at the limits of floats.
const least_exponent = -100

// A source and an inflow that cancel within their cell drive no flow, but scaling mustn't make them
// overflow. Counting each at this share of its size keeps it from being scaled beyond about 1e270.
const cancelled_share = 1e-300

// A value's reading is how far it is above the origin, times the scale, which is a power of two.
pub data Gauge { origin: F64 = 0.0, scale: F64 = 1.0 }

// Chooses the gauge to solve an island in.
pub fn Gauge.for_island(equations: Equations) -> Gauge {
  level = equations.level()
  gains = equations.sources.rough_gains(equations.is_insulated())
  is_nearly_level = nearly_level_ratio * least_range(equations, level, gains) < level.abs()
  origin = if is_nearly_level and level.abs() < largest_origin { level } else { 0.0 }

  // The largest number that drives any flow sets the scale.
  var size = 0.0
  for anchor in equations.anchors { size = max(size, (anchor.value - origin).abs()) }
  for gain in gains { size = max(size, gain.abs()) }
  (_, largest_source) = equations.sources.largest()
  if size > 0.0 { size = max(size, cancelled_share * largest_source) }

  Gauge { origin, scale: scale_for(size) }
}

// The answer's range is at least the drop that it takes to carry off all the gains, or any one
// node's, and it covers every anchor.
fn least_range(equations: Equations, level: F64, gains: [F64]) -> F64 {
  var least = math.sum(gains).abs() / math.sum(equations.network.grounds)
  for node, gain in gains {
    least = max(least, gain.abs() * equations.network.resistances[node])
  }

  for anchor in equations.anchors { least = max(least, (anchor.value - level).abs()) }
  least
}

// The scale that keeps numbers of this size from underflowing. It's 1 unless they're tiny.
fn scale_for(size: F64) -> F64 {
  (_, exponent) = size.frexp()
  F64(1).ldexp(max(least_exponent - exponent, 0))
}

pub fn Gauge.reading_of(self, value: F64) -> Wide {
  Wide { high: value }.plus(-@origin).times(@scale)
}

// It's kept as a reading, since adding the origin would round away the differences that drive flow.
pub data Value { gauge: Gauge, reading: Wide }

// A fixed, held or ambient value.
pub fn Value.given(number: F64) -> Value {
  Value { gauge: Gauge { origin: number }, reading: Wide { high: 0.0 } }
}

pub fn Value.wide(self) -> Wide {
  // Adding 0 would turn -0 into 0.
  if @reading.high == 0.0 { return Wide { high: @gauge.origin } }
  @reading.times(1.0 / @gauge.scale).plus(@gauge.origin)
}

// How far it's above the other, times the larger of their scales. They have to be on one island,
// unless either is given.
pub fn Value.scaled_drop_to(self, other: Value) -> F64 {
  origins = max(@gauge.scale, other.gauge.scale) * (@gauge.origin - other.gauge.origin)
  (origins + (@reading.high - other.reading.high)) + (@reading.low - other.reading.low)
}

// The scale comes off last, since a flow can fit a float where its drop in value doesn't.
pub fn Value.flow_to(self, other: Value, conductance: F64) -> F64 {
  conductance * @scaled_drop_to(other) / max(@gauge.scale, other.gauge.scale)
}

test "a flow keeps differences that are far below the 32nd digit of its values" {
  gauge = Gauge { origin: 300.0 }
  reading = gauge.reading_of(300.0 + 1e-13)
  above = Value { gauge, reading: reading.plus(1e-40) }
  expect above.flow_to(Value { gauge, reading }, 2.0) == 2e-40
  expect Value.given(300.0 + 1e-13).flow_to(above, 2.0) == -2e-40
}
