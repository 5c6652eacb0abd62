// How an island's values are written down, so that their digits go to the differences between them.
import ./wide { Wide }

// Numbers below 2 to this power, about 1e-30, are scaled up to it. That leaves room on both sides
// for any conductances but those at the limits of floats.
const least_exponent = -100

// A value's reading is how far it is above the origin, times the scale, which is a power of two.
pub data Gauge { origin: F64 = 0.0, scale: F64 = 1.0 }

// The scale that keeps numbers of this size from underflowing. It's 1 unless they're tiny.
pub fn scale_for(size: F64) -> F64 {
  (_, exponent) = size.frexp()
  F64(1).ldexp(max(least_exponent - exponent, 0))
}

pub fn Gauge.reading_of(self, value: F64) -> Wide {
  Wide { high: value }.plus(-@origin).times(@scale)
}

// It's kept as a reading, since adding the origin would round away the differences that drive flow.
pub data Value { gauge: Gauge, reading: Wide }

// A fixed, held or ambient value.
pub fn Value.given(number: F64) -> Value {
  Value { gauge: Gauge { origin: number }, reading: Wide { high: 0.0 } }
}

pub fn Value.wide(self) -> Wide {
  // Adding 0 would turn -0 into 0.
  if @reading.high == 0.0 { return Wide { high: @gauge.origin } }
  @reading.times(1.0 / @gauge.scale).plus(@gauge.origin)
}

// How far it's above the other, times the larger of their scales. They have to be on one island,
// unless either is given.
pub fn Value.scaled_drop_to(self, other: Value) -> F64 {
  origins = max(@gauge.scale, other.gauge.scale) * (@gauge.origin - other.gauge.origin)
  (origins + (@reading.high - other.reading.high)) + (@reading.low - other.reading.low)
}

// The scale comes off last, since a flow can fit a float where its drop in value doesn't.
pub fn Value.flow_to(self, other: Value, conductance: F64) -> F64 {
  conductance * @scaled_drop_to(other) / max(@gauge.scale, other.gauge.scale)
}

test "a flow keeps differences that are far below the 32nd digit of its values" {
  gauge = Gauge { origin: 300.0 }
  reading = gauge.reading_of(300.0 + 1e-13)
  above = Value { gauge, reading: reading.plus(1e-40) }
  expect above.flow_to(Value { gauge, reading }, 2.0) == 2e-40
  expect Value.given(300.0 + 1e-13).flow_to(above, 2.0) == -2e-40
}
