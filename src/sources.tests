import big { Integer }

test are_balanced {
  [0.0, 0.0], 0.0                                => true
  [3.0, -1.0], 0.5                               => true
  [3.0, -1.0], 0.49                              => false
  [-3.0, 1.0], 0.49                              => false
  [1e308, 1e308], 1e-12                          => false
  [1e308, 1e308, -1e308], 1e-12                  => false
  [1e308, 1e308, -1e308, -1e308], 0.0            => true
  [1e308, 1e308, -1e308, -1e308, 5e-324], 0.0    => false
  [1e308, 1e308, -1e308, -1e308, 5e-324], 1e-300 => true
  [5e-324], 0.6                                  => false
}

test "the loosest tolerance forgives even sources that are all of one sign, and leaves none" {
  own = List.filled_by(each(1..40), i => 0.1 * F64(i + 1))
  expect are_balanced(own, 1.0)
  gains = Sources { own, inflows: [] }.evened_out()
  expect (gains.rounded + gains.rests).all(gain => gain == 0.0)
}

test "an inflow is added to its own node's source without rounding" {
  sources = Sources { own: [-2.0, 1.0], inflows: [Inflow { node: 1, amount: 1e-20 }] }
  expect sources.gains() == Gains { rounded: [-2.0, 1.0], rests: [0.0, 1e-20], gross: 3.0 }
}

test "a remainder that an insulated island will give up isn't taken to drive any flow" {
  sources = Sources { own: [1e-310, 1.0], inflows: [Inflow { node: 1, amount: -0.75 }] }
  expect sources.rough_gains(is_insulated: true) == [1e-310, -1e-310]
  expect sources.rough_gains(is_insulated: false) == [1e-310, 0.25]
}

// Every float is a whole multiple of 2^-1126, with room to spare.
fn exactly(x: F64) -> Integer {
  (fraction, exponent) = x.frexp()
  (Integer.from_float(fraction.ldexp(53)) else panic("not finite")).shl(exponent + 1073)
}

test "the decision agrees with whole numbers of any size" (drawn: List<F64>, cancelled: u8) {
  var sources = drawn.filter(source => source.is_finite())
  sources.append(sources.first_items(cancelled).map(source => -source))

  var net = Integer.from_int(0), gross = Integer.from_int(0)
  for source in sources {
    net = net.add(exactly(source))
    gross = gross.add(exactly(source.abs()))
  }

  expect are_balanced(sources, 0.0) == net.is_zero()
  if net.abs().divide_to_float(gross) is some(share) and share > 1e-290 {
    expect are_balanced(sources, share * (1.0 + 1e-15))
    expect not are_balanced(sources, share * (1.0 - 1e-15))
  }
}
