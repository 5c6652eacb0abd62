// Builds one island's equations on the finest grid, in the caller's own units.
import ./grid { Grid, Position, Side }
import ./network { Link, Network }
import ./sources { Inflow, Sources }

// A face or a leak that ties one of the island's cells to a fixed cell, or a held or ambient value.
pub data Anchor { node: u32, value: F64, conductance: F64 }

// An insulated island could float at any level, so its network has one cell tied down. That isn't
// part of the problem, and the residual counts any flow through it as an imbalance.
pub data Pin { node: u32, conductance: F64 }

// A node is one of the island's cells, by its rank.
pub data Equations { sources: Sources, anchors: List<Anchor>, pin: Pin?, network: Network }

pub fn of_island(grid: Grid, cells: [Position], ranks: [u32]) -> Equations {
  claim identical(result.sources.own, grid.own_sources_of(cells))
  claim identical(as_pairs(result.sources.inflows), grid.inflows_of(cells, cells.size))
  claim result.size() == cells.size and result.is_insulated() == grid.insulates(cells)

  // The links and anchors are the island's faces and leaks, with the conductances that `flow` and
  // `leak` use.
  claim identical(result.network.links, links_of(grid, cells, ranks, cells.size))
  claim identical(result.anchors, anchors_of(grid, cells, cells.size))

  var own = List.filled(cells.size, 0.0), links = List<Link>(), anchors = List<Anchor>()
  var inflows = List<Inflow>()
  links.reserve(2 * cells.size)
  for rank, at in cells {
    invariant own.size == cells.size
    invariant identical(as_pairs(inflows), grid.inflows_of(cells, rank))
    invariant anchors.is_empty() == grid.insulates(cells[..rank])
    invariant identical(links, links_of(grid, cells, ranks, rank))
    invariant identical(anchors, anchors_of(grid, cells, rank))

    node = u32(rank)
    :free(free) = grid.get(at.x, at.y) else panic("an island has only free cells")
    own[node] = free.source
    for side in Side.all {
      match grid.face(at, side) {
        :closed => {}
        :inflow(amount) => inflows.push(Inflow { node, amount })
        :outside(value, conductance) => anchors.push(Anchor { node, value, conductance })
        :cell(next, conductance) => if grid.get(next.x, next.y) is :fixed(fixed) {
          anchors.push(Anchor { node, value: fixed.value, conductance })
        } else if ranks[grid.index_of(next)] > node {
          links.push(Link { from: node, to: ranks[grid.index_of(next)], conductance })
        }
      }
    }

    if grid.open_leak(at) is some(leak) {
      anchors.push(Anchor { node, value: leak.ambient, conductance: leak.coefficient })
    }
  }

  prove identical(own, grid.own_sources_of(cells))

  var grounds = List.filled(cells.size, 0.0)
  for anchor in anchors { grounds[anchor.node] += anchor.conductance }
  pin = if anchors.is_empty() { pin_for(links) } else { none }
  if pin is some(held) { grounds[held.node] = held.conductance }

  Equations { sources: Sources { own, inflows }, anchors, pin, network: Network(links, grounds) }
}

// Only the rounding of the sources passes through a pin, and the best conductor feels that least.
fn pin_for(links: [Link]) -> Pin? {
  best = try links.max_by(link => link.conductance)
  Pin { node: best.from, conductance: best.conductance }
}

// How many nodes there are.
pub fn Equations.size(self) -> Size { @network.size() }

pub fn Equations.is_insulated(self) -> Bool { @anchors.is_empty() }

// The value that it's most strongly tied to, or 0 if it's insulated.
pub fn Equations.level(self) -> F64 {
  @anchors.max_by(anchor => anchor.conductance)?.value else 0.0
}

// ### Words for claims

spec fn as_pairs(inflows: [Inflow]) -> [(u32, F64)] {
  inflows.map(inflow => (inflow.node, inflow.amount))
}

// The faces between the first `count` cells and later ones.
spec fn links_of(grid: Grid, cells: [Position], ranks: [u32], count: Int) -> [Link] {
  decreases count

  node = u32.of(count - 1) else return []
  at = cells.get(node) else return []
  links_of(grid, cells, ranks, node)
    + link_at(grid, ranks, node, at, :left)
    + link_at(grid, ranks, node, at, :right)
    + link_at(grid, ranks, node, at, :top)
    + link_at(grid, ranks, node, at, :bottom)
}

spec fn link_at(grid: Grid, ranks: [u32], node: u32, at: Position, side: Side) -> [Link] {
  next = grid.free_neighbor(at, side) else return []
  :cell(_, conductance) = grid.face(at, side) else return []
  to = ranks.get(grid.index_of(next)) else return []
  if to > node { [Link { from: node, to, conductance }] } else { [] }
}

// The faces between the first `count` cells and what's fixed, and their leaks.
spec fn anchors_of(grid: Grid, cells: [Position], count: Int) -> [Anchor] {
  decreases count

  node = u32.of(count - 1) else return []
  at = cells.get(node) else return []
  anchors_of(grid, cells, node)
    + anchor_at(grid, node, at, :left)
    + anchor_at(grid, node, at, :right)
    + anchor_at(grid, node, at, :top)
    + anchor_at(grid, node, at, :bottom)
    + leak_at(grid, node, at)
}

spec fn leak_at(grid: Grid, node: u32, at: Position) -> [Anchor] {
  if not grid.has_leak(at) { return [] }
  [Anchor { node, value: grid.leaks[at].ambient, conductance: grid.leaks[at].coefficient }]
}

spec fn anchor_at(grid: Grid, node: u32, at: Position, side: Side) -> [Anchor] {
  if not grid.leads_to_given_value(at, side) { return [] }
  match grid.face(at, side) {
    :outside(value, conductance) => [Anchor { node, value, conductance }]
    :cell(next, conductance) if grid.get(next.x, next.y) is :fixed(fixed) => [
      Anchor { node, value: fixed.value, conductance },
    ]
    else => []
  }
}
