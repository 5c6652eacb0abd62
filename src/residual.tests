import math { ExactSum }
import random
import ./gauge { Gauge }
import ./grid { Fixed, Free, Grid }
import ./pictures { drawn, first_island }

// The first island, in a gauge whose readings are just its values.
fn as_given(grid: Grid) -> Gauged { Gauged(first_island(grid), Gauge {}) }

fn measured(grid: Grid, values: [F64]) -> Balance {
  measure(as_given(grid), values.map(high => Wide { high }))
}

test "the residual sets the imbalances against the flow in and out" {
  expect measured(drawn(["0..3"]), [1.0, 2.0]).residual == 0.0
  expect measured(drawn(["0..3"]), [1.0, 2.5])
    == Balance { imbalances: [0.5, -1.0], total: 1.5, residual: 1.0 }
  expect measured(drawn(["0.8"]), [5.0]).residual == 0.25
}

test "the residual sees a wrong value in a poor conductor" {
  var grid = drawn(["0.8", "#.#"])
  grid.set(1, 1, :free(Free { conductivity: 1e-20 }))
  expect measured(grid, [4.0, 6.0]).residual == 0.25
}

test "the residual sees a good conductor that's at the wrong level behind a poor one" {
  var grid = drawn(["0.8", "#.#", "#.#", "#.#"])
  grid.set(1, 1, :free(Free { conductivity: 1e-20 }))
  expect measured(grid, [4.0, 5.0, 6.0, 6.0]).residual == 0.125
}

test "the residual sees a small leak from a cell whose source is cancelled by a large flow" {
  var grid = drawn(["0.-+"])
  grid.set(1, 0, :free(Free { conductivity: F64(1).ldexp(-70) }))
  expect measured(grid, [0.0, 0.0, 1.0]).residual == 0.0
  expect measured(grid, [1.0, 2.0, 3.0]).residual == 1.0 / 3.0
}

test "a guess's residual sees a slope along a dead end" {
  island = as_given(drawn(["0+" + ".".repeat(256)]))
  field = List.filled_by(257, node => Wide { high: 1.0 + F64(node) / 1024.0 })
  expect measure(island, field).residual < 0.002

  // The last value is off by a quarter of the answer's range.
  expect measure_guess(island, field, Paths(island.network)).residual == 0.25 / 8.0
}

test "flows that overflow or vanish don't pass for a balance" {
  scale = each(1e200, 1e-200)
  var grid = Grid.filled(3, 1, :fixed(Fixed { value: 0.0, conductivity: scale }))
  grid.set(1, 0, :free(Free { conductivity: scale }))
  expect measured(grid, [scale]).residual.is_nan()
}

// Each node's source less the net flow out of it, rounded only once.
fn exact_imbalances(island: Gauged, field: [Wide]) -> List<F64> {
  var sums = List.filled(field.size, ExactSum())
  for node, source in island.gains.rounded { sums[node].add(source) }
  for link in island.network.links {
    (from, to) = (field[link.from], field[link.to])
    for part in [from.high, from.low, -to.high, -to.low] {
      sums[link.from].add_product(-link.conductance, part)
      sums[link.to].add_product(link.conductance, part)
    }
  }

  for anchor in island.anchors {
    for part in [field[anchor.node].high, field[anchor.node].low, -anchor.reading] {
      sums[anchor.node].add_product(-anchor.conductance, part)
    }
  }

  sums.map(sum => sum.value())
}

test "an imbalance keeps as many digits as the values do" (seed: u32) {
  var rng = random.new(seed)
  var grid = Grid.of(4, 4, (_, _) => :free(Free { conductivity: 0.5 + rng.float() }))
  grid.left_right = :walls(:fixed(rng.float()), :fixed(rng.float()))
  field = List.filled_by(16, _ => Wide { high: rng.float() }.plus(1e-16 * rng.float()))

  // These sources balance the field but for their last digits.
  var island = as_given(grid)
  island.gains.rounded = exact_imbalances(island, field).map(imbalance => -imbalance)

  found = measure(island, field).imbalances
  for node, expected in exact_imbalances(island, field) {
    expect found[node].is_near(expected, 1e-30)
  }
}
