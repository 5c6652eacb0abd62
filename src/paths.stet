// Bounds how far a field's values are from the answer, whatever the network's shape.
//
// The error is the field that the imbalances would drive if they were sources. Carry each to the
// ground along some path, and they're the sum of one source and an equal sink across each step.
// Such a pair drives no difference anywhere that's larger than the one across its own step, which
// is at most its flow over that step's conductance. So those drops add up to a bound.
import ./network { Network }

// The ground is the node after the last.
data Step { node: u32, next: u32, conductance: F64 }

// Each node's first step on its path of least resistance to the ground. Any paths would give a
// bound, but a looser one would cost cycles.
pub type Paths {
  steps: List<Step>,  // A node's step comes after that of the node that it leads to.
}

// This is Dijkstra's algorithm.
pub fn Paths.new(network: Network) -> Paths {
  ground = u32(network.size())
  var best = List.filled_by(network.size(), node => Step {
    node: u32(node),
    next: ground,
    conductance: network.grounds[node],
  })

  var resistances = network.grounds.map(conductance => 1.0 / conductance)
  var waiting = Heap<(F64, u32)>()
  for node, conductance in network.grounds {
    if conductance > 0.0 { waiting.push((resistances[node], u32(node)), is_nearer) }
  }

  (starts, numbers) = links_by_node(network)
  var steps = List<Step>()
  while waiting.pop(is_nearer) is some((resistance, next)) {
    if resistance > resistances[next] { continue }
    steps.push(best[next])
    for number in numbers[starts[next]..starts[Int(next) + 1]] {
      link = network.links[number]
      node = if link.from == next { link.to } else { link.from }
      through = resistance + 1.0 / link.conductance

      // A node needs a path even if its resistance overflows.
      if through < resistances[node] or best[node].conductance == 0.0 {
        best[node] = Step { node, next, conductance: link.conductance }
        resistances[node] = through
        waiting.push((through, node), is_nearer)
      }
    }
  }

  Paths { steps }
}

fn is_nearer(a: (F64, u32), b: (F64, u32)) -> Bool { a.0 < b.0 or (a.0 == b.0 and a.1 < b.1) }

// The numbers of a node's links are `numbers[starts[node]..starts[node + 1]]`.
fn links_by_node(network: Network) -> (List<Int>, List<Int>) {
  var starts = List.filled(network.size() + 1, 0), numbers = List.filled(2 * network.links.size, 0)
  for link in network.links {
    for node in [link.from, link.to] { starts[node] += 1 }
  }

  for node in 0..network.size() { starts[node + 1] += starts[node] }
  for number, link in network.links {
    for node in [link.from, link.to] {
      starts[node] -= 1
      numbers[starts[node]] = number
    }
  }

  (starts, numbers)
}

// The most that any value can be off, or any difference between two.
pub fn Paths.error_bound(self, imbalances: [F64]) -> F64 {
  var carried = copy imbalances, bound = 0.0
  for step in reverse @steps {
    bound += carried[step.node].abs() / step.conductance
    if step.next < carried.size { carried[step.next] += carried[step.node] }
  }

  bound
}
