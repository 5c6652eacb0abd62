// Moves an island's field toward its answer, one cycle at a time.
import math
import ./cycle { Hierarchy, Search }
import ./gauged { Gauged }
import ./residual { Balance }
import ./wide { Wide }

// Everything that one cycle hands on to the next. To start again, make a new one.
pub type Descent {
  pub readonly field: List<Wide>,
  pinned_at: Wide,  // The reading that any pin pulls its node to. It moves with the field's level.
  search: Search,
}

pub fn Descent.new(gauged: Gauged, take start: List<Wide>) -> Descent {
  pinned_at = if gauged.pin is some(pin) { start[pin.node] } else { Wide { high: 0.0 } }
  Descent { pinned_at, search: Search(start.size), field: start }
}

pub fn Descent.into_field(take self) -> List<Wide> { take @field }

// Runs one cycle. The balance has to be that of the present field.
pub fn Descent.step(edit self, gauged: Gauged, edit hierarchy: Hierarchy, take balance: Balance) {
  if gauged.pin is some(pin) {
    balance.imbalances[pin.node] -= pin.conductance * @field[pin.node].rounded_minus(@pinned_at)
  }

  // The search multiplies imbalances together, so they're scaled to keep that in range.
  for edit imbalance in balance.imbalances { imbalance /= balance.total }
  distance = @search.step(edit hierarchy, balance.imbalances) * balance.total
  for node, slope in @search.direction { @field[node] = @field[node].plus(distance * slope) }
}

// Shifts the field so that this node reads 0, without rounding the shift to one float.
pub fn Descent.shift_to_zero_at(edit self, node: u32) {
  level = @field[node]
  for edit reading in @field { reading = reading.minus(level) }
  @pinned_at = @pinned_at.minus(level)
}

// This can round away small differences, so it has to come before they're measured.
pub fn Descent.shift_to_zero_mean(edit self) {
  count = F64(@field.size)
  mean = math.sum_of(@field, reading => reading.high / count)
  for edit reading in @field { reading = reading.plus(-mean) }
  @pinned_at = @pinned_at.plus(-mean)
}
