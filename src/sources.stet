// Decides whether an insulated island's sources balance.
import math

// Whether they add up to no more than `tolerance` times the sum of their sizes.
pub fn are_balanced(sources: [F64], tolerance: F64) -> Bool {
  claim if math.exact_sum(sources) == 0.0 { result }
  claim if tolerance == 0.0 { result == (math.exact_sum(sources) == 0.0) }

  // A share can be too small for a float, so it isn't compared with 0.
  if math.exact_sum(sources) == 0.0 { return true }
  tolerance > 0.0 and remainder_share(sources).abs() <= tolerance
}

// Takes what they add up to out of them, in proportion to their sizes, as far as floats can.
pub fn even_out(edit sources: [F64]) {
  share = remainder_share(sources)
  for edit source in sources { source -= source.abs() * share }
}

// Their sum over the sum of their sizes, which is from -1 to 1.
pub fn remainder_share(sources: [F64]) -> F64 {
  largest = sources.max_by(source => source.abs()) else 0.0
  if largest == 0.0 { return 0.0 }

  // Either sum could overflow in the caller's units, though no source does.
  (_, exponent) = largest.frexp()
  scaled = sources.map(source => source.ldexp(-exponent))
  math.exact_sum(scaled) / math.exact_sum(scaled.map(source => source.abs()))
}
