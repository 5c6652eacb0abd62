// One island's equations on the finest grid.
import math { ExactSum }
import ./bottlenecks
import ./gauge { Gauge }
import ./grid { Grid, Position, Side }
import ./network { Link, Network }
import ./sources as sourcing
import ./wide { Wide }

// A face or a leak that ties one of the island's cells to a fixed cell, or a held or ambient value.
pub data Anchor { node: u32, value: F64, conductance: F64 }

// A node is one of the island's cells, by its rank.
pub data Equations {
  // Each node's own source, and then the inflows. Adding those to their nodes' would round them.
  sources: List<F64>,
  inlets: List<u32>,  // Each inflow's node.
  // The share of its size that each source has yet to give up, which is too small for its float.
  leftover_share: F64 = 0.0,
  anchors: List<Anchor>,
  // An insulated island could float at any level, so its network has one cell tied down. That
  // isn't part of the problem, and the residual counts any flow through it as an imbalance.
  pin: Anchor?,
  network: Network,
  bottlenecks: List<F64>,
  narrowest: F64,  // The least of those.
}

pub fn of_island(grid: Grid, cells: [Position], ranks: [u32]) -> Equations {
  claim identical(result.sources, grid.sources_of(cells))
  claim identical(result.inlets, grid.inflows_of(cells, cells.size).map(inflow => inflow.0))
  claim result.size() == cells.size and result.is_insulated() == grid.insulates(cells)

  // The links and anchors are the island's faces and leaks, with the conductances that `flow` and
  // `leak` use.
  claim identical(result.network.links, links_of(grid, cells, ranks, cells.size))
  claim identical(result.anchors, anchors_of(grid, cells, cells.size))

  var sources = List.filled(cells.size, 0.0), links = List<Link>(), anchors = List<Anchor>()
  var inflows = List<(u32, F64)>()
  links.reserve(2 * cells.size)
  for rank, at in cells {
    invariant sources.size == cells.size
    invariant identical(inflows, grid.inflows_of(cells, rank))
    invariant anchors.is_empty() == grid.insulates(cells[..rank])
    invariant identical(links, links_of(grid, cells, ranks, rank))
    invariant identical(anchors, anchors_of(grid, cells, rank))

    node = u32(rank)
    :free(free) = grid.get(at.x, at.y) else panic("an island has only free cells")
    sources[node] = free.source
    for side in Side.all {
      match grid.face(at, side) {
        :closed => {}
        :inflow(amount) => inflows.push((node, amount))
        :outside(value, conductance) => anchors.push(Anchor { node, value, conductance })
        :cell(next, conductance) => if grid.get(next.x, next.y) is :fixed(fixed) {
          anchors.push(Anchor { node, value: fixed.value, conductance })
        } else if ranks[grid.index_of(next)] > node {
          links.push(Link { from: node, to: ranks[grid.index_of(next)], conductance })
        }
      }
    }

    if grid.open_leak(at) is some(leak) {
      anchors.push(Anchor { node, value: leak.ambient, conductance: leak.coefficient })
    }
  }

  prove identical(sources, grid.own_sources_of(cells))

  var grounds = List.filled(cells.size, 0.0)
  for anchor in anchors { grounds[anchor.node] += anchor.conductance }
  pin = if anchors.is_empty() { pin_for(links) } else { none }
  if pin is some(held) { grounds[held.node] = held.conductance }

  network = Network(links, grounds)
  widths = bottlenecks.find(network)
  Equations {
    sources: sources + inflows.map(inflow => inflow.1),
    inlets: inflows.map(inflow => inflow.0),
    anchors,
    pin,
    network,
    narrowest: widths.min() else 0.0,
    bottlenecks: widths,
  }
}

// Only the rounding of the sources passes through a pin, and the best conductor feels that least.
fn pin_for(links: [Link]) -> Anchor? {
  best = try links.max_by(link => link.conductance)
  Anchor { node: best.from, value: 0.0, conductance: best.conductance }
}

// How many nodes there are.
pub fn Equations.size(self) -> Size { @network.size() }

pub fn Equations.is_insulated(self) -> Bool { @anchors.is_empty() }

// The value that it's most strongly tied to, or 0 if it's insulated.
pub fn Equations.level(self) -> F64 {
  @anchors.max_by(anchor => anchor.conductance)?.value else 0.0
}

// The same problem, with readings in place of values.
pub fn Equations.in_gauge(take self, gauge: Gauge) -> Equations {
  claim result.size() == @size()

  for edit anchor in @anchors { anchor.value = gauge.reading_of(anchor.value).high }
  for edit source in @sources { source *= gauge.scale }
  self
}

// An insulated island's sources each give up their share of any remainder.
pub fn Equations.evened_out(take self) -> Equations {
  claim result.sources.size == @sources.size and result.size() == @size()
  claim if not @is_insulated() { identical(result, self) }

  if @is_insulated() {
    sourcing.even_out(edit @sources)
    @leftover_share = sourcing.remainder_share(@sources)
  }

  self
}

// What the sources add up to, rounded only once.
pub fn Equations.net_source(self) -> F64 { math.exact_sum(@sources) }

// What they add up to without their signs.
pub fn Equations.gross_source(self) -> F64 { math.sum_of(@sources, source => source.abs()) }

// What each node's source and inflows add up to, as a float and the rest that's too small for it.
pub fn Equations.gains(self) -> (List<F64>, List<F64>) {
  var gains = copy @sources[..@size()]
  var rests = gains.map(source => -source.abs() * @leftover_share)
  for number, node in @inlets {
    inflow = @sources[@size() + number]
    sum = Wide { high: gains[node] }
      .plus(rests[node])
      .plus(inflow)
      .plus(-inflow.abs() * @leftover_share)
    gains[node] = sum.high
    rests[node] = sum.low
  }

  // Evening out leaves a remainder in the sources' 32nd digit. If they cancel within their cells,
  // that can be all that's left, and no field would balance it. So the largest one's node takes it.
  if @is_insulated() and not @inlets.is_empty() {
    largest = @sources.find_max_by(source => source.abs()) else panic("an inflow is a source")
    taker = if largest < @size() { largest } else { Int(@inlets[largest - @size()]) }
    var others = ExactSum()
    for node, gain in gains {
      if node != taker { others.add_all([-gain, -rests[node]]) }
    }

    gains[taker] = others.value()
    others.add(-gains[taker])
    rests[taker] = others.value()
  }

  (gains, rests)
}

// ### Words for claims

// The faces between the first `count` cells and later ones.
spec fn links_of(grid: Grid, cells: [Position], ranks: [u32], count: Int) -> [Link] {
  decreases count

  node = u32.of(count - 1) else return []
  at = cells.get(node) else return []
  links_of(grid, cells, ranks, node)
    + link_at(grid, ranks, node, at, :left)
    + link_at(grid, ranks, node, at, :right)
    + link_at(grid, ranks, node, at, :top)
    + link_at(grid, ranks, node, at, :bottom)
}

spec fn link_at(grid: Grid, ranks: [u32], node: u32, at: Position, side: Side) -> [Link] {
  next = grid.free_neighbor(at, side) else return []
  :cell(_, conductance) = grid.face(at, side) else return []
  to = ranks.get(grid.index_of(next)) else return []
  if to > node { [Link { from: node, to, conductance }] } else { [] }
}

// The faces between the first `count` cells and what's fixed, and their leaks.
spec fn anchors_of(grid: Grid, cells: [Position], count: Int) -> [Anchor] {
  decreases count

  node = u32.of(count - 1) else return []
  at = cells.get(node) else return []
  anchors_of(grid, cells, node)
    + anchor_at(grid, node, at, :left)
    + anchor_at(grid, node, at, :right)
    + anchor_at(grid, node, at, :top)
    + anchor_at(grid, node, at, :bottom)
    + leak_at(grid, node, at)
}

spec fn leak_at(grid: Grid, node: u32, at: Position) -> [Anchor] {
  if not grid.has_leak(at) { return [] }
  [Anchor { node, value: grid.leaks[at].ambient, conductance: grid.leaks[at].coefficient }]
}

spec fn anchor_at(grid: Grid, node: u32, at: Position, side: Side) -> [Anchor] {
  if not grid.leads_to_given_value(at, side) { return [] }
  match grid.face(at, side) {
    :outside(value, conductance) => [Anchor { node, value, conductance }]
    :cell(next, conductance) if grid.get(next.x, next.y) is :fixed(fixed) => [
      Anchor { node, value: fixed.value, conductance },
    ]
    else => []
  }
}
