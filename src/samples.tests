// Networks that several modules' tests use.
import ./network { Link, Network }

// A square of nodes, which is grounded a little at its first.
pub fn square(side: Size, conductance: fn(Int, Int) -> F64) -> Network {
  var links = List<Link>(), grounds = List.filled(side * side, 0.0)
  for from in 0..side * side {
    for to in [from + 1, from + side] {
      if to >= side * side or (to == from + 1 and to % side == 0) { continue }
      links.push(Link { from: u32(from), to: u32(to), conductance: conductance(from, to) })
    }
  }

  grounds[0] = 1e-9
  Network(links, grounds)
}
