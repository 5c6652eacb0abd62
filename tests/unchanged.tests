// A grid without films, inflows or leaks gets the answers that it got before those existed.
import multigrid { Options, Side, solve_partial }
import random
import ./samples { positions, random_grid }

fn mix(edit fingerprint: u64, number: F64?) {
  fingerprint = ((fingerprint ^ (fingerprint >> 32)) ^ (number?.bits() else 1)) *% 0x100_0000_01b3
}

test "plain grids get the same answers as before, bit for bit" {
  var rng = random.new(1), fingerprint: u64 = 0
  for round in 0..200 {
    grid = random_grid(edit rng, 12, F64(round % 20))
    solved = solve_partial(grid, Options { max_cycles: if round % 3 == 0 { 2 } else { 200 } })
    for value in solved.field() { mix(edit fingerprint, value) }
    for island in solved.islands {
      for number in [island.net_source] + island.residuals { mix(edit fingerprint, number) }
      mix(edit fingerprint, some(solved.flow_out_of(island.cells)) catch _ { none })
    }

    for side in Side.all {
      mix(edit fingerprint, some(solved.flow_across(side)) catch _ { none })
      for at in positions(grid) {
        mix(edit fingerprint, some(solved.flow(at.x, at.y, side)) catch _ { none })
      }
    }
  }

  // This number comes from the last version that had none of them.
  expect fingerprint == 6507158603269489296
}
