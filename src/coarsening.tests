import math
import random
import ./samples { square }

test "an even grid is merged in blocks of two by two" {
  coarsening = coarsen(square(6, (_, _) => 1.0))
  expect coarsening.coarse.size() == 9
  for node, group in coarsening.groups { expect group == node / 12 * 3 + node % 6 / 2 }
}

test "no group reaches across a poor link" {
  // The wall is between the first column and the second, where a block would straddle it.
  groups =
    coarsen(square(6, (from, to) => if from % 6 == 0 and to % 6 == 1 { 1e-6 } else { 1.0 })).groups
  for a in 0..36 {
    for b in 0..36 {
      if a % 6 == 0 and b % 6 != 0 { expect groups[a] != groups[b] }
    }
  }
}

test "a hub takes in all of its neighbors at once" {
  spokes = List.filled_by(100, i => Link { from: 0, to: u32(i + 1), conductance: 1.0 })
  expect coarsen(Network(spokes, List.filled(101, 1e-9))).coarse.size() == 1
}

test "a network with only weak ties still shrinks" {
  // Each of 100 nodes is tied equally to all of five hubs.
  links =
    List.filled_by(500, i => Link { from: u32(i / 100), to: u32(5 + i % 100), conductance: 1.0 })
  expect coarsen(Network(links, List.filled(105, 1e-9))).coarse.size() <= 5
}

test "a node that's held by the ground drops out" {
  coarsening = coarsen(Network([Link { from: 0, to: 1, conductance: 1.0 }], [5.0, 5.0]))
  expect coarsening.groups == [ground, ground] and coarsening.coarse.size() == 0
}

test "a group's outflow is the sum of its nodes' outflows" (seed: u32) {
  var rng = random.new(seed)
  fine = square(rng.between(1, 7), (_, _) => rng.normal().exp())
  Coarsening { groups, coarse } = coarsen(fine)
  expect coarse.size() < fine.size()

  coarse_values = List.filled_by(coarse.size(), _ => rng.normal())
  fine_values = groups.map(group => if group == ground { 0.0 } else { coarse_values[group] })
  var coarse_flows = List.filled(coarse.size(), 0.0), fine_flows = List.filled(fine.size(), 0.0)
  coarse.find_outflows(coarse_values, edit coarse_flows)
  fine.find_outflows(fine_values, edit fine_flows)
  for group, flow in coarse_flows {
    own = List.filled_by(fine.size(), node => if groups[node] == group {
      fine_flows[node]
    } else {
      0.0
    })

    expect flow.is_near(math.sum(own), 1e-10)
  }
}
