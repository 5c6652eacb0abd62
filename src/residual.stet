// Measures how far a field of readings is from meeting an island's equations.
import math
import ./gauged { Gauged }
import ./paths { Paths }
import ./wide { Wide, add_rounded }

// How many times the tolerance a guess's values may be off. README.md promises ten, which leaves
// room for rounding.
const error_allowance = 8.0

pub data Balance {
  imbalances: List<F64>,  // Each node's source and inflows, less the net flow out of it.
  total: F64,             // Their sum, without their signs.
  residual: F64,          // NaN if the island's numbers are too large or too small for floats.
}

// The residual is the larger of two shares, so that it doesn't depend on units or on an offset.
// One is the total imbalance, against all the flow that enters and leaves the island. That bounds
// the error of every flow, but values behind a poor conductor can be far off while little flows.
// So the other takes the gap in value that would drive each cell's imbalance through its
// bottleneck. Cells may share a bottleneck, so it sets the gaps' sum against the range of values.
pub fn measure(gauged: Gauged, field: [Wide]) -> Balance {
  require field.size == gauged.size(), field.size > 0

  // The flows and their sums keep as many digits as the values do. Rounded to floats, they'd leave
  // imbalances that no cycle could remove, and a source would swallow a small leak.
  var imbalances = copy gauged.gains.rounded, lost = copy gauged.gains.rests
  var traffic = gauged.gains.gross
  for link in gauged.network.links {
    flow = field[link.from].scaled_minus(field[link.to], link.conductance)
    lost[link.from] += add_rounded(edit imbalances[link.from], -flow.high) - flow.low
    lost[link.to] += add_rounded(edit imbalances[link.to], flow.high) + flow.low
  }

  for anchor in gauged.anchors {
    flow = field[anchor.node].scaled_minus(Wide { high: anchor.reading }, anchor.conductance)
    lost[anchor.node] += add_rounded(edit imbalances[anchor.node], -flow.high) - flow.low
    traffic += flow.high.abs()
  }

  for node, rest in lost { imbalances[node] += rest }

  var gap = 0.0
  for node, imbalance in imbalances {
    if imbalance != 0.0 { gap += imbalance.abs() / gauged.bottlenecks[node] }
  }

  total = math.sum_of(imbalances, imbalance => imbalance.abs())

  // A field that's far off may have no traffic or range yet. Its share is then 1.
  traffic = max(traffic, total)
  range = max(range_of(gauged, field), gap)

  // Flows that overflowed, or that vanished though the values differ, would pass for a balance.
  // They vanish first in the narrowest bottleneck. Nor could any cycle help if the values'
  // differences vanish, or if a cell's conductances add up to infinity.
  faintest = min(traffic, min(range, range * gauged.narrowest))
  is_level = range == 0.0 and total == 0.0
  is_in_range = total.is_finite()
    and traffic.is_finite()
    and range.is_finite()
    and (is_level
      or (faintest >= F64.smallest_normal() and not gauged.network.resistances.has(0.0)))
  residual = if is_in_range { max(share(total, traffic), share(gap, range)) } else { F64.nan() }
  Balance { imbalances, total, residual }
}

// Those gaps are only an estimate. They miss an even slope along a dead end, which cycles from a
// level start don't leave, but a guess can have. So a field that comes from one has a third share:
// a true bound on its error, against the least that the answer's range could be.
pub fn measure_guess(gauged: Gauged, field: [Wide], paths: Paths) -> Balance {
  var balance = measure(gauged, field)
  if 0.0 < balance.total and balance.residual < 1.0 {
    bound = paths.error_bound(balance.imbalances)
    (part, whole) = (bound / error_allowance, range_of(gauged, field) - bound)
    balance.residual = if part < whole { max(balance.residual, part / whole) } else { 1.0 }
  }

  balance
}

// The highest value less the lowest, among the island's cells and their anchors.
fn range_of(gauged: Gauged, field: [Wide]) -> F64 {
  var lowest = 0.0, highest = 0.0
  for value in field {
    offset = value.rounded_minus(field[0])
    if offset < lowest { lowest = offset }
    if offset > highest { highest = offset }
  }

  for anchor in gauged.anchors {
    offset = Wide { high: anchor.reading }.rounded_minus(field[0])
    lowest = min(lowest, offset)
    highest = max(highest, offset)
  }

  highest - lowest
}

fn share(part: F64, whole: F64) -> F64 {
  if part == 0.0 { 0.0 } else { part / whole }
}

// ### Words for claims

// The residual of a field that does or doesn't come from a guess. Only claims call this, and it's
// optional so that they needn't show that it returns.
pub fn residual_of(gauged: Gauged, field: [Wide], is_guessed: Bool) -> F64? {
  if not is_guessed { return measure(gauged, field).residual }
  measure_guess(gauged, field, Paths(gauged.network)).residual
}
