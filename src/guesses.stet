// Checks a caller's guess at the field, and finds the values that it gives each island.
import ./grid { Grid, Position, Side }
import ./wide

pub type InvalidGuess =
  | length(Int, Int)  // How many entries it has, and how many cells the grid has.
  | not_finite(Position)

InvalidGuess is Shown {
  fn text(self) -> Text {
    match self {
      :length(entries, cells) => "the guess has a length of {entries}, but the grid needs {cells}"
      :not_finite(at) => "the guess at ({at.x}, {at.y}) isn't finite"
    }
  }
}

pub fn validate(grid: Grid, guess: [F64?]) fails InvalidGuess {
  claim succeeds == is_valid(grid, guess)
  claim if guess.size != grid.cells.size {
    fails InvalidGuess.length(entries, cells) and entries == guess.size and cells == grid.cells.size
  }

  claim if fails InvalidGuess.not_finite(at) {
    grid.has(at.x, at.y)
      and guess.get(at.y * grid.width + at.x) is some(some(number))
      and not number.is_finite()
  }

  if guess.size != grid.cells.size { fail :length(guess.size, grid.cells.size) }
  for index, entry in guess {
    if entry is some(number) and not number.is_finite() {
      fail :not_finite(grid.position_of(index))
    }
  }
}

// A value for each of an island's cells, or none if the guess has no number for that island.
//
// A missing entry takes the mean of just this island's numbers. The mean of the whole guess would
// let inactive cells and other islands change its answer.
pub fn for_island(grid: Grid, cells: [Position], guess: [F64?]) -> List<F64>? {
  require guess.size == grid.cells.size

  claim if result is some(values) {
    values.size == cells.size and every rank, at in cells {
      if guess.get(grid.index_of(at)) is some(some(number)) { identical(values[rank], number) }
    }
  }

  var given = cells.filter_map(at => guess[grid.index_of(at)])
  if given.size < cells.size {
    given.append(fixed_neighbors(grid, cells).filter_map(at => guess[grid.index_of(at)]))
  }

  if given.is_empty() { return none }

  mean = wide.mean(given).high
  cells.map(at => guess[grid.index_of(at)] else mean)
}

// The fixed cells that these cells can pass flow to.
fn fixed_neighbors(grid: Grid, cells: [Position]) -> Set<Position> {
  var found = Set<Position>()
  for at in cells {
    for side in Side.all {
      :cell(next, _) = grid.face(at, side) else continue
      if grid.get(next.x, next.y) is :fixed(_) { found.add(next) }
    }
  }

  found
}

// ### Words for claims

pub spec fn is_valid(grid: Grid, guess: [F64?]) -> Bool {
  guess.size == grid.width * grid.height and every entry in guess {
    if entry is some(number) { number.is_finite() }
  }
}
