// Solves steady diffusion on a masked grid: it finds the values at which every free cell passes on
// to its neighbors just the flow that its source adds.

pub module

import ./src/attempt
import ./src/grid as grids
import ./src/guesses
import ./src/solution

pub type Grid = grids.Grid
pub type Cell = grids.Cell
pub type Free = grids.Free
pub type Fixed = grids.Fixed
pub type Exchange = grids.Exchange
pub type Surface = grids.Surface
pub type Edge = grids.Surface  // An older name for Surface, which callers may still use.
pub type Edges = grids.Edges
pub type Side = grids.Side
pub type Position = grids.Position
pub type InvalidGrid = grids.InvalidGrid

pub type Options = attempt.Options
pub type InvalidOption = attempt.InvalidOption
pub type InvalidGuess = guesses.InvalidGuess
pub type Outcome = attempt.Outcome

pub type Solution = solution.Solution
pub type Island = solution.Island
pub type NoValue = solution.NoValue
pub type Overflow = solution.Overflow

// Every island that's insulated and whose sources don't balance.
pub data Unsolvable { islands: List<Island> }

// Every island that ran out of cycles or out of range.
pub data NotConverged { islands: List<Island> }

Unsolvable is Shown {
  fn text(self) -> Text { @islands.map(island => why_unsolvable(island)).join("; ") }
}

NotConverged is Shown {
  fn text(self) -> Text { @islands.map(island => why_not_converged(island)).join("; ") }
}

fn why_unsolvable(island: Island) -> Text {
  "{name_of(island)} is insulated, but its sources add up to {island.net_source}"
}

fn why_not_converged(island: Island) -> Text {
  if island.outcome is :out_of_cycles and island.residuals.last() is some(residual) {
    return "{name_of(island)} still has a residual of {residual} after max_cycles"
  }

  "{name_of(island)} has values or flows that are too large or too small for floats"
}

fn name_of(island: Island) -> Text {
  first = island.cells.first() else return "an empty island"
  "the island of {island.cells.size.with_noun("cell", "cells")} at ({first.x}, {first.y})"
}

// Solves the grid, and fails unless every island converges.
pub fn solve(grid: Grid, options: Options = Options {}) -> Solution
    fails InvalidGrid | InvalidOption | Unsolvable | NotConverged {
  // So all that `solve_partial` claims of its result holds of this one too.
  claim if succeeds {
    solve_partial(grid, options) returns partial and identical(result, partial)
  }

  claim if solve_partial(grid, options) returns partial {
    (succeeds and has_converged(partial))
      or (fails Unsolvable(report) and report.is_due(partial))
      or (fails NotConverged(report) and report.is_due(partial))
  }

  all_converged(solve_partial(grid, options))
}

// Like `solve`, but starts from a guess, such as an earlier solution's `field()`. That has an entry
// for each cell, row by row, and any of them may be missing.
pub fn solve_from(grid: Grid, guess: [F64?], options: Options = Options {}) -> Solution
    fails InvalidGrid | InvalidGuess | InvalidOption | Unsolvable | NotConverged {
  claim if succeeds {
    solve_partial_from(grid, guess, options) returns partial and identical(result, partial)
  }

  claim if solve_partial_from(grid, guess, options) returns partial {
    (succeeds and has_converged(partial))
      or (fails Unsolvable(report) and report.is_due(partial))
      or (fails NotConverged(report) and report.is_due(partial))
  }

  all_converged(solve_partial_from(grid, guess, options))
}

fn all_converged(take solved: Solution) -> Solution fails Unsolvable | NotConverged {
  unsolvable = solved.islands.filter(island => island.outcome is :unsolvable)
  if not unsolvable.is_empty() { fail Unsolvable { islands: unsolvable } }

  unfinished = solved.islands.filter(island => island.outcome is not :converged)
  if not unfinished.is_empty() { fail NotConverged { islands: unfinished } }
  solved
}

// Solves the islands that it can. The caller has to look at each one's outcome.
pub fn solve_partial(grid: Grid, options: Options = Options {}) -> Solution
    fails InvalidGrid | InvalidOption {
  claim succeeds == (grid.validate() succeeds and attempt.are_valid(options))
  claim if succeeds { solution.is_sound(result, grid, options, has_guess: false) }

  solution.of_grid(grid, options)
}

// Like `solve_partial`, but starts from a guess. With a limit of 0 cycles, it just measures that.
pub fn solve_partial_from(grid: Grid, guess: [F64?], options: Options = Options {}) -> Solution
    fails InvalidGrid | InvalidGuess | InvalidOption {
  claim succeeds
    == (grid.validate() succeeds and attempt.are_valid(options) and guesses.is_valid(grid, guess))
  claim if succeeds { solution.is_sound(result, grid, options, has_guess: true) }

  guesses.validate(grid, guess)
  solution.of_grid(grid, options, guess)
}

// ### Words for claims

// A partial solution meets just one of these three, so it settles how a whole solve has to end.
spec fn has_converged(partial: Solution) -> Bool {
  partial.islands.all(island => island.outcome is :converged)
}

spec fn Unsolvable.is_due(self, partial: Solution) -> Bool {
  partial.islands.any(island => island.outcome is :unsolvable)
    and identical(@islands, partial.islands.filter(island => island.outcome is :unsolvable))
}

spec fn NotConverged.is_due(self, partial: Solution) -> Bool {
  not has_converged(partial)
    and not partial.islands.any(island => island.outcome is :unsolvable)
    and identical(@islands, partial.islands.filter(island => island.outcome is not :converged))
}
