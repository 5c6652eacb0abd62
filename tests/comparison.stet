// Judges a solution by just the values and flows that a caller can ask for.
import math { ExactSum }
import multigrid { Grid, Island, Position, Side, Solution }
import ./plain { Contact, PlainSolution, contact, contacts, leak_contact }
import ./precise { Precise }

// A way out of a cell is one of its sides, or none for its leak.
const ways: [Side?] = [:left, :right, :top, :bottom, none]

fn flow_through(solved: Solution, at: Position, way: Side?) -> F64 {
  if way is some(side) { solved.flow(at.x, at.y, side) } else { solved.leak(at.x, at.y) }
}

fn contact_through(grid: Grid, index: Int, way: Side?) -> Contact? {
  if way is some(side) { contact(grid, index, side) } else { leak_contact(grid, index) }
}

pub data Errors {
  value: F64,  // The worst value's, as a share of the island's range of values.
  flow: F64,   // The worst face's, as a share of all the flow that enters and leaves the island.
}

// A flow's error is at most the total imbalance. A value's can be some times the sum of the gaps,
// since an imbalance passes through more than just its bottleneck.
pub fn Errors.are_within(self, tolerance: F64) -> Bool {
  @value <= 10.0 * tolerance and @flow <= 1.01 * tolerance
}

// Both solvers have to have found values for the island.
pub fn errors_on(cells: [Position], solved: Solution, expected: PlainSolution) -> Errors {
  grid = expected.grid
  var value_error = 0.0, flow_error = 0.0, traffic = 0.0, levels = List<Precise>()
  for at in cells {
    index = at.y * grid.width + at.x
    level = expected.values[index] else panic("the plain solver has no value")
    value = solved.value(at.x, at.y) else panic("the package has no value")
    levels.push(level)

    // A float can't be closer than its last digit.
    value_error = max(value_error, (value - level.rounded).abs() - F64.epsilon() * value.abs())

    traffic += math.sum_of(plain.gains(grid, index), gain => gain.abs())
    for way in ways {
      plain_flow = if way is some(side) { expected.flow(index, side) } else { expected.leak(index) }
      flow = plain_flow else panic("the plain solver has no flow")
      other = contact_through(grid, index, way)

      // Nor can the plain solver's flow be closer than the last digits of its values allow.
      blur = 1e-30 * value.abs() * (other?.conductance else 0.0)
      flow_error = max(flow_error, (flow_through(solved, at, way) - flow).abs() - blur)
      if other?.fixed_value is some(fixed_value) {
        traffic += flow.abs()
        levels.push(Precise(fixed_value))
      }
    }
  }

  Errors { value: share(value_error, range(levels)), flow: share(flow_error, traffic) }
}

// Works out an island's residual as README.md defines it, to see if that's the last one reported.
// If the island is insulated, its sources and inflows have to add up to exactly 0.
//
// A guess's third share depends on how ties between paths are broken. It can be anything up to what
// it would be if no imbalances cancelled on the way.
pub fn has_true_residual(island: Island, solved: Solution, is_guessed: Bool = false) -> Bool {
  reported = island.residuals.last() else return false
  grid = solved.grid
  cells = island.cells
  members = cells.map(at => at.y * grid.width + at.x)
  bottlenecks = best_paths(grid, members, (a, b) => min(a, b))
  paths = if is_guessed {
    best_paths(grid, members, (a, b) => 1.0 / (1.0 / a + 1.0 / b))
  } else {
    Map()
  }

  var lower = Misfit {}, upper = Misfit {}, traffic = 0.0, levels = List<Precise>()
  for rank, at in cells {
    var imbalance = ExactSum(), rounding = 0.0
    imbalance.add(plain.source(grid, members[rank]))
    traffic += math.sum_of(plain.gains(grid, members[rank]), gain => gain.abs())
    levels.push(Precise(solved.value(at.x, at.y) else panic("the package has no value")))
    for way in ways {
      flow = flow_through(solved, at, way)
      imbalance.add(-flow)
      rounding += 2.0 * F64.epsilon() * flow.abs()
      if contact_through(grid, members[rank], way)?.fixed_value is some(fixed_value) {
        traffic += flow.abs()
        levels.push(Precise(fixed_value))
      }
    }

    // A caller's flows are rounded, so an imbalance is only known to their last digits.
    bottleneck = bottlenecks.get(members[rank]) else 0.0
    lower.add(max(imbalance.value().abs() - rounding, 0.0), bottleneck)
    upper.add(imbalance.value().abs() + rounding, bottleneck)
    if paths.get(members[rank]) is some(path) {
      upper.bound += share(imbalance.value().abs() + rounding, path)
    }
  }

  // So are the values, and their range.
  blur = 2.0 * F64.epsilon() * levels[0].rounded.abs()
  least = lower.residual(traffic, range(levels) + blur)
  most = upper.residual(traffic, max(range(levels) - blur, 0.0))
  (1.0 - 1e-9) * least <= reported <= (1.0 + 1e-9) * most
}

// What the residual needs to know of the cells' imbalances.
data Misfit { total: F64 = 0.0, gap: F64 = 0.0, bound: F64 = 0.0 }

fn Misfit.add(edit self, imbalance: F64, bottleneck: F64) {
  @total += imbalance
  @gap += share(imbalance, bottleneck)
}

fn Misfit.residual(self, traffic: F64, value_range: F64) -> F64 {
  third = share(@bound / 8.0, max(value_range - @bound, 0.0))
  min(max(max(share(@total, traffic), share(@gap, value_range)), third), 1.0)
}

// Whether each flow out of these cells is its conductance times the drop in value, as far as the
// values' last digits can show. With a true residual, that makes the values a solution too.
pub fn flows_follow_values(cells: [Position], solved: Solution) -> Bool {
  cells.all(at => ways.all(way => flow_follows_values(at, way, solved)))
}

fn flow_follows_values(at: Position, way: Side?, solved: Solution) -> Bool {
  grid = solved.grid
  flow = flow_through(solved, at, way) catch _ { return false }
  index = at.y * grid.width + at.x
  inflow = if way is some(side) { plain.inflow(grid, index, side) } else { 0.0 }
  other = contact_through(grid, index, way) else return flow == -inflow
  beyond = if other.cell is some(next) {
    solved.value(next % grid.width, next / grid.width)
  } else {
    other.fixed_value
  }

  (some(from), some(to)) = (solved.value(at.x, at.y), beyond) else return false
  blur = 4.0 * F64.epsilon() * (from.abs() + to.abs())
  flow.is_near(other.conductance * (from - to), other.conductance * blur)
}

// Whether the edges, the outline, the leaks and the fixed cells take away what the sources add.
pub fn is_conserved(solved: Solution, tolerance: F64) -> Bool {
  var added = List<F64>()
  for index, cell in solved.grid.cells {
    at = Position { x: index % solved.grid.width, y: index / solved.grid.width }
    added.push(
      if cell is :fixed(_) { solved.flow_out_of([at]) } else { plain.source(solved.grid, index) }
    )
  }

  for edge in Side.all { added.push(-solved.flow_across(edge)) }
  added.push(-solved.flow_across_outline())
  added.push(-solved.total_leak())
  math.exact_sum(added).abs() <= tolerance * math.sum_of(added, flow => flow.abs())
}

// Widens paths from what's fixed, always at the widest that's waiting, as in Dijkstra's algorithm.
// `extended` gives a path's width after one more conductance.
fn best_paths(grid: Grid, members: [Int], extended: fn(F64, F64) -> F64) -> Map<Int, F64> {
  var waiting = Heap<(F64, Int)>(), best_link = (0.0, members[0])
  for member in members {
    // A cell's contacts with what's fixed lie side by side, and count as one path.
    var to_fixed = 0.0
    for other in contacts(grid, member) {
      if other.fixed_value is not none { to_fixed += other.conductance }
      if other.conductance > best_link.0 { best_link = (other.conductance, member) }
    }

    if to_fixed > 0.0 { waiting.push((to_fixed, member), is_wider) }
  }

  if waiting.is_empty() { waiting.push(best_link, is_wider) }
  var widths = Map<Int, F64>()
  while waiting.pop(is_wider) is some((width, member)) {
    if widths.has(member) { continue }
    widths[member] = width
    for other in contacts(grid, member) {
      if other.cell is some(next) and other.fixed_value is none {
        waiting.push((extended(width, other.conductance), next), is_wider)
      }
    }
  }

  widths
}

fn is_wider(a: (F64, Int), b: (F64, Int)) -> Bool { a.0 > b.0 }

fn range(levels: [Precise]) -> F64 {
  offsets = levels.map(level => level.minus(levels[0]).rounded)
  (offsets.max() else 0.0) - (offsets.min() else 0.0)
}

fn share(part: F64, whole: F64) -> F64 {
  if part == 0.0 { 0.0 } else { part / whole }
}
