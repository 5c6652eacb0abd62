import random
import ./network { Link }
import ./samples { square }

test "an imbalance takes the path of least resistance, and opposite ones cancel on the way" {
  links: List<Link> = [
    Link { from: 0, to: 1, conductance: 0.5 },
    Link { from: 1, to: 2, conductance: 0.25 },
  ]
  paths = Paths(Network(links, [1.0, 0.0, 0.125]))
  expect paths.error_bound([0.0, 0.0, 1.0]) == 4.0 + 2.0 + 1.0
  expect paths.error_bound([0.0, -1.0, 1.0]) == 4.0
}

test "each node has a step, even if its resistance overflows" {
  expect Paths(square(4, (_, _) => 1e-310)).steps.map(step => Int(step.node)).sorted()
    == List.filled_by(16, node => node)
}

test "no error is beyond the bound that its imbalances give" (seed: u32) {
  var rng = random.new(seed)
  links = square(5, (_, _) => F64(1).ldexp(rng.between(-12, 12))).links
  network = Network(links, List.filled_by(25, node => if node == 12 or rng.chance(0.1) {
    1.0
  } else {
    0.0
  }))

  // These numbers are never rounded.
  share = rng.float()
  errors = List.filled_by(25, _ => if rng.chance(share) { F64(rng.between(-3, 3)) } else { 0.0 })
  var imbalances = List.filled(25, 0.0)
  network.find_outflows(errors, edit imbalances)
  bound = Paths(network).error_bound(imbalances)
  expect errors.all(a => a.abs() <= bound and errors.all(b => a - b <= bound))
}
