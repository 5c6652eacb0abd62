// Solves steady diffusion on a masked grid: it finds the values at which every free cell passes on
// to its neighbors just the flow that its source adds.

pub module

import ./src/attempt
import ./src/grid as grids
import ./src/guesses
import ./src/islands
import ./src/solution

pub type Grid = grids.Grid
pub type Cell = grids.Cell
pub type Free = grids.Free
pub type Fixed = grids.Fixed
pub type Exchange = grids.Exchange
pub type Surface = grids.Surface
pub type Edge = grids.Surface  // An older name for Surface, which callers may still use.
pub type Edges = grids.Edges
pub type Side = grids.Side
pub type Position = grids.Position
pub type InvalidGrid = grids.InvalidGrid

pub type Options = attempt.Options
pub type InvalidOption = attempt.InvalidOption
pub type InvalidGuess = guesses.InvalidGuess
pub type Outcome = attempt.Outcome

pub type Solution = solution.Solution
pub type Island = solution.Island
pub type NoValue = solution.NoValue
pub type Overflow = solution.Overflow

// Every island that's insulated and whose sources don't balance.
pub data Unsolvable { islands: List<Island> }

// Every island that ran out of cycles or out of range.
pub data NotConverged { islands: List<Island> }

Unsolvable is Shown {
  fn text(self) -> Text { @islands.map(island => why_unsolvable(island)).join("; ") }
}

NotConverged is Shown {
  fn text(self) -> Text { @islands.map(island => why_not_converged(island)).join("; ") }
}

fn why_unsolvable(island: Island) -> Text {
  "{name_of(island)} is insulated, but its sources add up to {island.net_source}"
}

fn why_not_converged(island: Island) -> Text {
  if island.outcome is :out_of_cycles and island.residuals.last() is some(residual) {
    return "{name_of(island)} still has a residual of {residual} after max_cycles"
  }

  "{name_of(island)} has values or flows that are too large or too small for floats"
}

fn name_of(island: Island) -> Text {
  first = island.cells.first() else return "an empty island"
  "the island of {island.cells.size.with_noun("cell", "cells")} at ({first.x}, {first.y})"
}

// Solves the grid, and fails unless every island converges.
pub fn solve(grid: Grid, options: Options = Options {}) -> Solution
    fails InvalidGrid | InvalidOption | Unsolvable | NotConverged {
  claim if succeeds { identical(result.grid, grid) }
  claim if succeeds {
    every island in result.islands {
      island.outcome is :converged and attempt.ends_within(island.residuals, options.tolerance)
    }
  }

  claim if succeeds {
    every island in result.islands {
      result.residual_on(island, is_guessed: false) is some(residual)
        and residual <= options.tolerance
    }
  }

  // So all that `solve_partial` claims of its result holds of this one too.
  claim if succeeds { identical(result, solve_partial(grid, options)) }

  // It refuses no more than it has to, and each report lists just the islands that it's about.
  claim if solve_partial(grid, options) returns partial {
    succeeds == partial.islands.all(island => island.outcome is :converged)
      and (fails Unsolvable) == partial.islands.any(island => island.outcome is :unsolvable)
      and if fails Unsolvable(report) {
        identical(report.islands, partial.islands.filter(island => island.outcome is :unsolvable))
      }
  }

  claim if solve_partial(grid, options) returns partial and fails NotConverged(report) {
    identical(report.islands, partial.islands.filter(island => island.outcome is not :converged))
  }

  all_converged(solve_partial(grid, options))
}

fn all_converged(take solved: Solution) -> Solution fails Unsolvable | NotConverged {
  unsolvable = solved.islands.filter(island => island.outcome is :unsolvable)
  if not unsolvable.is_empty() { fail Unsolvable { islands: unsolvable } }

  unfinished = solved.islands.filter(island => island.outcome is not :converged)
  if not unfinished.is_empty() { fail NotConverged { islands: unfinished } }
  solved
}

// Solves the islands that it can. The caller has to look at each one's outcome.
pub fn solve_partial(grid: Grid, options: Options = Options {}) -> Solution
    fails InvalidGrid | InvalidOption {
  claim if succeeds { identical(result.grid, grid) }
  claim if succeeds {
    every island in result.islands {
      (island.outcome is :converged) == attempt.ends_within(island.residuals, options.tolerance)
    }
  }

  // That last residual is the one of the field that the caller gets.
  claim if succeeds {
    every island in result.islands {
      if island.outcome is :converged | :out_of_cycles {
        identical(island.residuals.last(), result.residual_on(island, is_guessed: false))
      }
    }
  }

  // It only refuses bad numbers.
  claim succeeds == (grid.validate() succeeds and attempt.are_valid(options))

  // `islands.find` claims that these are just the connected sets of free cells.
  claim if succeeds {
    identical(result.islands.map(island => island.cells), islands.find(grid).members)
  }

  claim if succeeds {
    every island in result.islands { solution.is_judged_rightly(grid, island, options) }
  }

  // The caller is never handed a value on an unsolvable island, and always is on one that
  // converged.
  claim if succeeds {
    every island in result.islands {
      every at in island.cells {
        grid.is_free(at)
          and (result.value(at.x, at.y) is none) == (island.outcome is :unsolvable | :out_of_range)
          and identical(result.field()[at.y * grid.width + at.x], result.value(at.x, at.y))
      }
    }
  }

  solution.of_grid(grid, options)
}

// Like `solve`, but starts from a guess, such as an earlier solution's `field()`. That has an entry
// for each cell, row by row, and any of them may be missing.
pub fn solve_from(grid: Grid, guess: [F64?], options: Options = Options {}) -> Solution
    fails InvalidGrid | InvalidGuess | InvalidOption | Unsolvable | NotConverged {
  claim if succeeds { identical(result, solve_partial_from(grid, guess, options)) }
  claim if solve_partial_from(grid, guess, options) returns partial {
    succeeds == partial.islands.all(island => island.outcome is :converged)
      and (fails Unsolvable) == partial.islands.any(island => island.outcome is :unsolvable)
      and if fails Unsolvable(report) {
        identical(report.islands, partial.islands.filter(island => island.outcome is :unsolvable))
      }
  }

  claim if solve_partial_from(grid, guess, options) returns partial and fails NotConverged(report) {
    identical(report.islands, partial.islands.filter(island => island.outcome is not :converged))
  }

  all_converged(solve_partial_from(grid, guess, options))
}

// Like `solve_partial`, but starts from a guess. With a limit of 0 cycles, it just measures that.
pub fn solve_partial_from(grid: Grid, guess: [F64?], options: Options = Options {}) -> Solution
    fails InvalidGrid | InvalidGuess | InvalidOption {
  claim succeeds
    == (guesses.is_valid(grid, guess) and grid.validate() succeeds and attempt.are_valid(options))

  // No guess changes the grid or its islands, or which of them are unsolvable.
  claim if succeeds { identical(result.grid, grid) }
  claim if succeeds {
    identical(result.islands.map(island => island.cells), islands.find(grid).members)
  }

  claim if succeeds {
    every island in result.islands {
      solution.is_judged_rightly(grid, island, options)
        and (island.outcome is :converged)
          == attempt.ends_within(island.residuals, options.tolerance)
    }
  }

  claim if succeeds {
    every island in result.islands {
      if island.outcome is :converged | :out_of_cycles {
        identical(island.residuals.last(), result.residual_on(island, is_guessed: false))
          or identical(island.residuals.last(), result.residual_on(island, is_guessed: true))
      }
    }
  }

  claim if succeeds {
    every island in result.islands { island.residuals.size <= options.max_cycles + 1 }
  }

  guesses.validate(grid, guess)
  solution.of_grid(grid, options, guess)
}
