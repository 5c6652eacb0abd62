// The multigrid cycle, which estimates the values that would balance a network's sources.
//
// It smooths, corrects from the next coarser level, and smooths again. Merged nodes make a blocky
// correction, so a plain V-cycle would slow down with every level. Here a coarse level takes two
// conjugate-gradient steps instead, which is Notay and Vassilevski's K-cycle.
import math
import ./coarsening { Coarsening, coarsen, ground }
import ./network { Network }

// A level takes a second step only if the network has shrunk this much since the last level that
// did. That keeps a cycle's work in proportion to the finest level's size.
const shrinkage_per_doubling = 2.5

// A network with all of its coarser levels, and the space that a cycle works in.
pub type Hierarchy { pub readonly network: Network, smoothed: List<F64>, below: Box<Correction>? }

// The problem that one level hands to the next.
type Correction {
  groups: List<u32>,
  hierarchy: Hierarchy,
  may_step_twice: Bool,
  sources: List<F64>,
  values: List<F64>,
  search: Search,
}

pub fn Hierarchy.new(take network: Network) -> Hierarchy {
  size = network.size()
  build(network, F64(size))
}

// `budget` is the size that this level could have, given how often a cycle visits it.
// allow(deep-input): Each level is an eighth smaller or more, so there are fewer than 170.
fn build(take network: Network, budget: F64) -> Hierarchy {
  // However odd the numbers, the levels together take no more than 8 times the finest one's room.
  claim result.node_count() <= 8 * network.size()
  decreases network.size()

  smoothed = List.filled(network.size(), 0.0)
  if network.links.is_empty() { return Hierarchy { network, smoothed, below: none } }

  Coarsening { groups, coarse } = coarsen(network)
  size = coarse.size()

  // A flat network always shrinks by more than an eighth, unless its conductances overflow.
  if not 0 < 8 * size <= 7 * network.size() { return Hierarchy { network, smoothed, below: none } }

  may_step_twice = F64(size) <= budget / shrinkage_per_doubling
  below = Correction {
    groups,
    hierarchy: build(coarse, if may_step_twice { budget / shrinkage_per_doubling } else { budget }),
    may_step_twice,
    sources: List.filled(size, 0.0),
    values: List.filled(size, 0.0),
    search: Search(size),
  }

  Hierarchy { network, smoothed, below: Box.of(below) }
}

// allow(may-not-terminate): It only recurses to the level below, and the last level has none.
fn Hierarchy.cycle(edit self, sources: [F64], edit values: [F64]) {
  @network.sweep_forward(sources, edit @smoothed)
  if edit @below is some(below) { below.correct(@network, edit @smoothed) }
  @network.sweep_backward(sources, @smoothed, edit values)
}

// `smoothed` has to come straight from a forward sweep, since its imbalances are read from that.
fn Correction.correct(edit self, fine: Network, edit smoothed: [F64]) {
  @sources.fill(0.0)
  for link in fine.links {
    group = @groups[link.from]
    if group != ground { @sources[group] += link.conductance * smoothed[link.to] }
  }

  @solve_roughly()
  for node, group in @groups {
    if group != ground { smoothed[node] += @values[group] }
  }
}

fn Correction.solve_roughly(edit self) {
  @search.restart()
  first = @search.step(edit @hierarchy, @sources)
  for node, slope in @search.direction { @values[node] = first * slope }
  if not @may_step_twice { return }

  for node, outflow in @search.outflows { @sources[node] -= first * outflow }
  second = @search.step(edit @hierarchy, @sources)
  for node, slope in @search.direction { @values[node] += second * slope }
}

// Flexible conjugate gradients. Each step follows one cycle's estimate, without the part that would
// undo the step before.
pub type Search {
  pub readonly direction: List<F64>,
  outflows: List<F64>,  // The flows that `direction` drives out of each node.
  energy: F64,          // The product of those two, or 0 if there's no step to build on.
  estimate: List<F64>,
}

pub fn Search.new(size: Size) -> Search {
  zeros = List.filled(size, 0.0)
  Search { direction: zeros, outflows: zeros, energy: 0.0, estimate: zeros }
}

pub fn Search.restart(edit self) { @energy = 0.0 }

// Runs one cycle to choose a new direction, and returns how far along it the error is least.
pub fn Search.step(edit self, edit hierarchy: Hierarchy, imbalances: [F64]) -> F64 {
  hierarchy.cycle(imbalances, edit @estimate)
  if @energy > 0.0 {
    overlap = math.dot(@estimate, @outflows) / @energy
    for node, previous in @direction { @estimate[node] -= overlap * previous }
  }

  swap(edit @direction, edit @estimate)
  hierarchy.network.find_outflows(@direction, edit @outflows)
  @energy = math.dot(@direction, @outflows)

  // A level that's already in balance has no direction to go in.
  if @energy == 0.0 { 0.0 } else { math.dot(@direction, imbalances) / @energy }
}

// ### Words for claims

spec fn Hierarchy.node_count(self) -> Int {
  @network.size() + if @below is some(below) { below.hierarchy.node_count() } else { 0 }
}
