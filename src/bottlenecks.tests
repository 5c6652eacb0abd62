import random
import ./samples { square }

test "the bottlenecks are what widening one link at a time arrives at" (seed: u32) {
  var rng = random.new(seed)
  links = square(5, (_, _) => F64(rng.between(1, 9))).links
  grounds = List.filled_by(25, _ => if rng.chance(0.1) { F64(rng.between(1, 9)) } else { 0.0 })

  var plain = copy grounds
  for _ in 0..25 {
    for link in links {
      plain[link.from] = max(plain[link.from], min(link.conductance, plain[link.to]))
      plain[link.to] = max(plain[link.to], min(link.conductance, plain[link.from]))
    }
  }

  expect find(Network(links, grounds)) == plain
}
