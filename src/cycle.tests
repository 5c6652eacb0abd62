import ./network { Link }
import ./samples { square }

// How many cycles it takes to cut the imbalance a millionfold, with a source and a sink.
fn cycles_needed(take network: Network) -> Int {
  size = network.size()
  var hierarchy = Hierarchy(network), search = Search(size)
  var imbalances = List.filled(size, 0.0), cycles = 0
  imbalances[1] = 1.0
  imbalances[size - 1] = -1.0
  while not math.sum_of(imbalances, x => x.abs()) < 1e-6 and cycles < 100 {
    distance = search.step(edit hierarchy, imbalances)
    for node, outflow in search.outflows { imbalances[node] -= distance * outflow }
    cycles += 1
  }

  cycles
}

test "a larger grid takes hardly any more cycles" {
  expect cycles_needed(square(each(8, 31, 128), (_, _) => 1.0)) <= 15
}

test "the levels shrink to a single node" {
  hierarchy = Hierarchy(square(16, (_, _) => 1.0))
  expect level_sizes(hierarchy) == [256, 64, 16, 4, 1]
}

test "a wire that conducts as well as floats allow has few levels" {
  links =
    List.filled_by(999, i => Link { from: u32(i), to: u32(i + 1), conductance: F64.max_value() })
  grounds = List.filled_by(1000, node => if node == 0 { 1.0 } else { 0.0 })
  expect level_sizes(Hierarchy(Network(links, grounds))).size <= 10
}

fn level_sizes(hierarchy: Hierarchy) -> List<Int> {
  below = hierarchy.below else return [hierarchy.network.size()]
  [hierarchy.network.size()] + level_sizes(below.hierarchy)
}

test "a balanced network gets no correction" {
  var hierarchy = Hierarchy(square(8, (_, _) => 1.0)), search = Search(64)
  expect search.step(edit hierarchy, [0.0; 64]) == 0.0
  expect search.direction.all(x => x == 0.0)
}
