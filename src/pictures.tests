// Lets tests draw a grid as text.
import ./equations { Equations, of_island }
import ./grid { Cell, Exchange, Fixed, Free, Grid, Surface }
import ./islands

// # is inactive, a digit is fixed at that value, + and - have a source of 1 and -1, and . has none.
// o has none either, and hardly conducts.
pub fn drawn(rows: [Str]) -> Grid {
  Grid.of(rows[0].size, rows.size, (x, y) => cell_for(rows[y][x]))
}

fn cell_for(mark: u8) -> Cell {
  match mark {
    '#' => :inactive
    '.' => :free(Free {})
    'o' => :free(Free { conductivity: 1e-16 })
    '+' => :free(Free { source: 1.0 })
    '-' => :free(Free { source: -1.0 })
    else => :fixed(Fixed { value: F64(mark.to_digit(10) else panic("not a cell's mark")) })
  }
}

pub fn film(coefficient: F64, ambient: F64) -> Surface { :film(Exchange { coefficient, ambient }) }

pub fn first_island(grid: Grid) -> Equations {
  found = islands.find(grid)
  of_island(grid, found.members[0], found.ranks)
}
