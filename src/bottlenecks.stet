// Finds how hard it is for flow to get from each node to the ground.
import graph { UnionFind }
import ./network { Link, Network }

// For each node, the smallest conductance on its best path to the ground, or 0 if it has no path.
//
// This is Kruskal's algorithm: links are added from the largest down, and the one that first joins
// some nodes to the ground is their bottleneck.
pub fn find(network: Network) -> List<F64> {
  // The ground is 0 here, so that it's always its set's root, and the nodes count from 1.
  var links = network.links.map(link => Link { ..link, from: link.from + 1, to: link.to + 1 })
  for node, conductance in network.grounds {
    if conductance > 0.0 { links.push(Link { from: 0, to: u32(node + 1), conductance }) }
  }

  // Positive floats are in the same order as their bits.
  links.sort_by_int(link => Int(link.conductance.bits()))

  var sets = UnionFind.new(), bottlenecks = List.filled(network.size(), 0.0)
  var same_as = List.filled_by(network.size(), node => u32(node))
  for link in reverse links {
    (a, b) = (sets.find(link.from), sets.find(link.to))
    if not sets.union(a, b) { continue }
    if min(a, b) == 0 {
      bottlenecks[max(a, b) - 1] = link.conductance
    } else {
      same_as[max(a, b) - 1] = u32(min(a, b) - 1)
    }
  }

  for node, earlier in same_as { bottlenecks[node] = bottlenecks[earlier] }
  bottlenecks
}
