// A call that doesn't use a feature gets the answers that it got before that feature existed.
import multigrid { Options, Side, solve_partial }
import random
import ./samples { positions, random_grid }

fn mix(edit fingerprint: u64, number: F64?) {
  fingerprint = ((fingerprint ^ (fingerprint >> 32)) ^ (number?.bits() else 1)) *% 0x100_0000_01b3
}

fn fingerprint_of_answers(is_cooled: Bool) -> u64 {
  var rng = random.new(1), fingerprint: u64 = 0
  for round in 0..200 {
    grid = random_grid(edit rng, 12, F64(round % 20), is_cooled)
    solved = solve_partial(grid, Options { max_cycles: if round % 3 == 0 { 2 } else { 200 } })
    for value in solved.field() { mix(edit fingerprint, value) }
    for island in solved.islands {
      for number in [island.net_source] + island.residuals { mix(edit fingerprint, number) }
      mix(edit fingerprint, some(solved.flow_out_of(island.cells)) catch _ { none })
    }

    for side in Side.all {
      mix(edit fingerprint, some(solved.flow_across(side)) catch _ { none })
      for at in positions(grid) {
        mix(edit fingerprint, some(solved.flow(at.x, at.y, side)) catch _ { none })
      }
    }
  }

  fingerprint
}

test "plain grids get the same answers as before, bit for bit" {
  // This number comes from the last version that had no films, inflows or leaks.
  expect fingerprint_of_answers(is_cooled: false) == 6507158603269489296
}

test "without a guess, cooled grids get the same answers as before, bit for bit" {
  // This number comes from the last version that took no guess.
  expect fingerprint_of_answers(is_cooled: true) == 10608008971323695078
}
