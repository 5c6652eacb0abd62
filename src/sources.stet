// An island's sources and inflows: whether they balance, and what each node gains from them.
import math { ExactSum }
import ./wide { Wide }

pub data Inflow { node: u32, amount: F64 }

// Each inflow counts as a source of its own, since adding it to its node's would round it.
pub data Sources { own: List<F64>, inflows: List<Inflow> }

pub data Gains {
  // What each node's source and inflows add up to, as a float and the rest that's too small for it.
  rounded: List<F64>,
  rests: List<F64>,
  gross: F64,  // The sum of all the sources and inflows, without their signs.
}

// Each node's own source, and then each inflow.
pub fn Sources.amounts(self) -> List<F64> { @own + @inflows.map(inflow => inflow.amount) }

// What they add up to, rounded only once. Here and below, an island with no inflows skips the copy
// that `amounts` makes, since a grid can have a great many islands.
pub fn Sources.net(self) -> F64 {
  if @inflows.is_empty() { math.exact_sum(@own) } else { math.exact_sum(@amounts()) }
}

fn Sources.gross(self) -> F64 {
  if @inflows.is_empty() { total_size(@own) } else { total_size(@amounts()) }
}

fn total_size(amounts: [F64]) -> F64 { math.sum_of(amounts, amount => amount.abs()) }

pub fn Sources.scaled(take self, scale: F64) -> Sources {
  for edit source in @own { source *= scale }
  for edit inflow in @inflows { inflow.amount *= scale }
  self
}

pub fn Sources.gains(take self) -> Gains { @gains_less(0.0) }

// The gains once each source has given up a share of its size that's too small for its float.
fn Sources.gains_less(take self, share: F64) -> Gains {
  gross = @gross()
  var rests = @own.map(source => -source.abs() * share), rounded = take @own
  for Inflow { node, amount } in @inflows {
    sum = Wide { high: rounded[node] }.plus(rests[node]).plus(amount).plus(-amount.abs() * share)
    rounded[node] = sum.high
    rests[node] = sum.low
  }

  Gains { rounded, rests, gross }
}

// The gains once the sources have given up what they add up to, in proportion to their sizes. No
// field could balance an insulated island otherwise.
pub fn Sources.evened_out(take self) -> Gains {
  // The floats give up as much as they can.
  share = remainder_share(@amounts())
  for edit source in @own { source -= source.abs() * share }
  for edit inflow in @inflows { inflow.amount -= inflow.amount.abs() * share }

  // The rests give up what that rounding left, which still leaves some in the 32nd digit.
  gains = (copy self).gains_less(remainder_share(@amounts()))
  @without_remainder(gains)
}

// Roughly what drives flow at each node. A gauge is chosen from this, since tiny sources can't be
// evened out until they're scaled.
pub fn Sources.rough_gains(self, is_insulated: Bool) -> List<F64> {
  if @inflows.is_empty() { return @own }
  gains = (copy self).gains()
  if is_insulated { @without_remainder(gains).rounded } else { gains.rounded }
}

// If inflows cancel the sources within their cells, a tiny remainder can be all that's left of the
// gains. So where there are inflows, one node takes it.
fn Sources.without_remainder(self, take gains: Gains) -> Gains {
  if @inflows.is_empty() { return gains }

  (taker, _) = @largest()
  var others = ExactSum()
  for node, gain in gains.rounded {
    if node != taker { others.add_all([-gain, -gains.rests[node]]) }
  }

  gains.rounded[taker] = others.value()
  others.add(-gains.rounded[taker])
  gains.rests[taker] = others.value()
  gains
}

// The node and the size of the largest source or inflow. On a tie, it's the first of `amounts`.
pub fn Sources.largest(self) -> (Int, F64) {
  var largest = (0, 0.0)
  for node, source in @own {
    if source.abs() > largest.1 { largest = (node, source.abs()) }
  }

  for Inflow { node, amount } in @inflows {
    if amount.abs() > largest.1 { largest = (Int(node), amount.abs()) }
  }

  largest
}

// Whether they add up to no more than `tolerance` times the sum of their sizes.
pub fn are_balanced(sources: [F64], tolerance: F64) -> Bool {
  claim if math.exact_sum(sources) == 0.0 { result }
  claim if tolerance == 0.0 { result == (math.exact_sum(sources) == 0.0) }

  // A share can be too small for a float, so it isn't compared with 0.
  if math.exact_sum(sources) == 0.0 { return true }
  tolerance > 0.0 and remainder_share(sources).abs() <= tolerance
}

// Their sum over the sum of their sizes, which is from -1 to 1.
fn remainder_share(sources: [F64]) -> F64 {
  largest = sources.max_by(source => source.abs()) else 0.0
  if largest == 0.0 { return 0.0 }

  // Either sum could overflow in the caller's units, though no source does.
  (_, exponent) = largest.frexp()
  scaled = sources.map(source => source.ldexp(-exponent))
  math.exact_sum(scaled) / math.exact_sum(scaled.map(source => source.abs()))
}
