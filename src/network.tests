import random

// Some pairs have no link, and some have two, as they do around a narrow wraparound grid.
fn random_network(edit rng: random.Rng, size: Size) -> Network {
  var links = List<Link>()
  for from in 0..size {
    for to in from + 1..size {
      for _ in 0..rng.below(3) {
        links.push(Link { from: u32(from), to: u32(to), conductance: 0.1 + rng.float() })
      }
    }
  }

  Network(links, List.filled_by(size, _ => 0.1 + rng.float()))
}

// The textbook step, which gives one node the value that balances it.
fn balance_node(network: Network, sources: [F64], edit values: [F64], node: Int) {
  var inflow = sources[node], total = network.grounds[node]
  for link in network.links {
    if link.from != node and link.to != node { continue }
    inflow += link.conductance * values[if link.from == node { link.to } else { link.from }]
    total += link.conductance
  }

  values[node] = inflow / total
}

test "the sweeps balance one node at a time, forward and then backward" (seed: u32) {
  var rng = random.new(seed)
  size = rng.between(1, 8)
  network = random_network(edit rng, size)
  sources = List.filled_by(size, _ => rng.normal())
  var plain = List.filled(size, 0.0), forward = List.filled(size, 9.0)
  var backward = List.filled(size, 9.0)

  network.sweep_forward(sources, edit forward)
  for node in 0..size { balance_node(network, sources, edit plain, node) }
  for node in 0..size { expect forward[node].is_near(plain[node], 1e-12) }

  network.sweep_backward(sources, forward, edit backward)
  for node in reverse 0..size { balance_node(network, sources, edit plain, node) }
  for node in 0..size { expect backward[node].is_near(plain[node], 1e-12) }
}

test "flow runs from high values to low ones, and to the ground" {
  network = Network([Link { from: 0, to: 1, conductance: 2.0 }], [0.0, 3.0])
  var outflows = [9.0; 2]
  network.find_outflows([5.0, 1.0], edit outflows)
  expect outflows == [8.0, -5.0]
}

test "a good conductor doesn't hide the flow through a poor one" {
  network = Network([Link { from: 0, to: 1, conductance: 1e30 }], [1.0, 0.0])
  var outflows = [9.0; 2]
  network.find_outflows([7.0, 7.0], edit outflows)
  expect outflows == [7.0, 0.0]
}
