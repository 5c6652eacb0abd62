// A diffusion problem on any level of the hierarchy, as nodes that are joined by conductances.
//
// The values on a network are corrections to the field, so every fixed value is 0 here, and is
// called the ground.

pub data Link { from: u32, to: u32, conductance: F64 }

pub type Network {
  // These are sorted by `from`, which is always less than `to`. That lets each sweep be one flat
  // loop: a node is finished before any link reads it.
  pub readonly links: List<Link>,
  // Each node's conductance to the ground.
  pub readonly grounds: List<F64>,
  // One over the sum of all of a node's conductances.
  pub readonly resistances: List<F64>,
} where resistances.size == grounds.size

// Each node has to have a path to the ground.
pub fn Network.new(take links: List<Link>, take grounds: List<F64>) -> Network {
  require every link in links { link.from < link.to < grounds.size }
  require every i in 1..links.size { links[i - 1].from <= links[i].from }

  var totals = copy grounds
  for link in links {
    totals[link.from] += link.conductance
    totals[link.to] += link.conductance
  }

  for edit total in totals { total = 1.0 / total }
  Network { links, grounds, resistances: totals }
}

pub fn Network.size(self) -> Size { @grounds.size }

// Finds the net flow out of each node. It subtracts values before it multiplies, so that a good
// conductor's rounding doesn't drown the flow through a poor one beside it.
pub fn Network.find_outflows(self, values: [F64], edit outflows: [F64]) {
  require values.size == @size(), outflows.size == @size()

  for node, ground in @grounds { outflows[node] = ground * values[node] }
  for link in @links {
    flow = link.conductance * (values[link.from] - values[link.to])
    outflows[link.from] += flow
    outflows[link.to] -= flow
  }
}

// A Gauss-Seidel sweep from the first node to the last, which starts with every value at 0.
// Afterward, a node is out of balance by just what its later neighbors' values send it.
pub fn Network.sweep_forward(self, sources: [F64], edit values: [F64]) {
  require sources.size == @size(), values.size == @size()

  for node, resistance in @resistances { values[node] = resistance * sources[node] }
  for link in @links {
    values[link.to] += (link.conductance * @resistances[link.to]) * values[link.from]
  }
}

// A Gauss-Seidel sweep from the last node to the first, which starts with the values `before`.
pub fn Network.sweep_backward(self, sources: [F64], before: [F64], edit values: [F64]) {
  require sources.size == @size(), before.size == @size(), values.size == @size()

  for node, resistance in @resistances { values[node] = resistance * sources[node] }
  for link in @links {
    values[link.to] += (link.conductance * @resistances[link.to]) * before[link.from]
  }

  for link in reverse @links {
    values[link.from] += (link.conductance * @resistances[link.from]) * values[link.to]
  }
}
