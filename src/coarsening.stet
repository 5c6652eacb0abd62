// Makes a coarser network by merging nodes into groups that share one value.
//
// Groups grow along strong links, and not by position. On an even grid they come out as blocks of
// two by two, but none reaches through a thin wall, or ties two good conductors together across a
// poor one. This is pairwise aggregation, after Napov and Notay (SIAM J. Sci. Comput. 34, 2012).
import ./network { Link, Network }

// Stands for the group of a node that's merged with the ground, and so gets no correction.
pub const ground: u32 = 0xffff_ffff

// A tie's strength is its conductance times the resistance of what it ties. The weaker it is, the
// slower the sweeps are to remove the differences that the coarse level then can't see. This much
// still lets a node with four equal links join any of its neighbors.
const preferred_strength = 0.24

// This is for a network that hardly shrinks otherwise. It lets any node with eight neighbors or
// fewer merge, and a flat network always has plenty of those.
const last_resort_strength = 0.1

// A node that's tied this strongly to the ground is left to the sweeps.
const grounded_strength = 0.5

// A later link has to be this much stronger to win, so that near ties all go the same way. With
// less, the higher resistances along an outline would knock the blocks out of line.
const tie_margin = 1.5

pub data Coarsening {
  groups: List<u32>,  // Each fine node's coarse node, or `ground`.
  coarse: Network,
}

data Grouping { groups: List<u32>, count: Size }

// Pairs nodes and then pairs the pairs, which leaves about a quarter as many.
pub fn coarsen(fine: Network) -> Coarsening {
  preferred = pair_twice(fine, preferred_strength)
  if 4 * preferred.coarse.size() <= 3 * fine.size() { return preferred }
  pair_twice(fine, last_resort_strength)
}

fn pair_twice(fine: Network, least_strength: F64) -> Coarsening {
  pairs = pair_up(fine, fine.resistances, least_strength)
  paired = merge(fine, pairs)

  // It's the fine network that gets swept, so its resistances judge the second round too.
  fours = pair_up(paired, parallel_resistances(fine.resistances, pairs), least_strength)
  Coarsening {
    groups: pairs.groups.map(pair => if pair == ground { ground } else { fours.groups[pair] }),
    coarse: merge(paired, fours),
  }
}

fn parallel_resistances(resistances: [F64], grouping: Grouping) -> List<F64> {
  var totals = List.filled(grouping.count, 0.0)
  for node, group in grouping.groups {
    if group != ground { totals[group] += 1.0 / resistances[node] }
  }

  for edit total in totals { total = 1.0 / total }
  totals
}

fn pair_up(network: Network, resistances: [F64], least_strength: F64) -> Grouping {
  leaders = choose_leaders(network, resistances, least_strength)
  var groups = List.filled(network.size(), ground), count = 0
  for node, leader in leaders {
    if leader != node { continue }
    groups[node] = u32(count)
    count += 1
  }

  for node, leader in leaders {
    if leader != ground { groups[node] = groups[leader] }
  }

  Grouping { groups, count }
}

// Gives each node the one that leads its group, or `ground`.
fn choose_leaders(network: Network, resistances: [F64], least_strength: F64) -> List<u32> {
  var leaders = List.filled_by(network.size(), node => u32(node))
  var is_merged = List.filled(network.size(), false)
  for node, conductance in network.grounds {
    if conductance * resistances[node] >= grounded_strength {
      leaders[node] = ground
      is_merged[node] = true
    }
  }

  for links in network.links.chunks_by(link => link.from) {
    node = links[0].from
    if is_merged[node] { continue }
    partner = strongest_partner(links, resistances, least_strength, is_merged) else continue
    leaders[partner] = node
    is_merged[node] = true
    is_merged[partner] = true
  }

  attach_leftovers(network, resistances, least_strength, is_merged, edit leaders)
  leaders
}

// Chooses among the links from one node.
fn strongest_partner(
  links: [Link],
  resistances: [F64],
  least_strength: F64,
  is_merged: [Bool],
) -> u32? {
  var partner: u32? = none, to_beat = least_strength
  for link in links {
    strength = link.conductance * (resistances[link.from] + resistances[link.to])
    if strength > to_beat and not is_merged[link.to] {
      partner = link.to
      to_beat = strength * tie_margin
    }
  }

  partner
}

// A node that found no partner joins whatever it's most strongly tied to. Without this, a hub
// could take in only one of its many neighbors in each round.
fn attach_leftovers(
  network: Network,
  resistances: [F64],
  least_strength: F64,
  is_merged: [Bool],
  edit leaders: [u32],
) {
  var to_beat = List.filled(network.size(), least_strength)
  for node, conductance in network.grounds {
    strength = conductance * resistances[node]
    if not is_merged[node] and strength > to_beat[node] {
      leaders[node] = ground
      to_beat[node] = strength
    }
  }

  for link in network.links {
    if is_merged[link.from] == is_merged[link.to] { continue }
    (node, host) = if is_merged[link.to] { (link.from, link.to) } else { (link.to, link.from) }
    strength = link.conductance * resistances[node]
    if strength > to_beat[node] {
      leaders[node] = leaders[host]
      to_beat[node] = strength
    }
  }
}

// The network between the groups. It only adds conductances, so none is lost to cancellation.
fn merge(fine: Network, grouping: Grouping) -> Network {
  var grounds = List.filled(grouping.count, 0.0), links = List<Link>()
  for node, group in grouping.groups {
    if group != ground { grounds[group] += fine.grounds[node] }
  }

  links.reserve(fine.links.size)
  for link in fine.links {
    from = min(grouping.groups[link.from], grouping.groups[link.to])
    to = max(grouping.groups[link.from], grouping.groups[link.to])
    if from == to { continue }
    if to == ground {
      grounds[from] += link.conductance
    } else {
      links.push(Link { from, to, conductance: link.conductance })
    }
  }

  links.sort_by_int(link => link.from)
  Network(combine_parallel(links, grouping.count), grounds)
}

// Adds up the links that join the same two nodes. They have to be sorted by `from`.
fn combine_parallel(links: [Link], node_count: Size) -> List<Link> {
  var combined = List<Link>(), latest_to = List.filled(node_count, -1)
  for link in links {
    at = latest_to[link.to]
    if at >= 0 and combined[at].from == link.from {
      combined[at].conductance += link.conductance
    } else {
      latest_to[link.to] = combined.size
      combined.push(link)
    }
  }

  combined
}
