// A slow, plain solver for the tests and the script to compare with. It shares the package's data
// types, and none of its code.
import multigrid { Cell, Edges, Grid, Position, Side, Surface }
import ./precise { Precise }

// Another cell, or the surroundings if `cell` is none.
pub data Contact { cell: Int?, fixed_value: F64?, conductance: F64 }

fn conductivity(cell: Cell) -> F64 {
  match cell {
    :inactive => 0.0
    :free(free) => free.conductivity
    :fixed(fixed) => fixed.conductivity
  }
}

// What a step from a cell's center comes to.
type Beyond = wall(Surface) | cell(Int)

fn step(grid: Grid, index: Int, side: Side) -> Beyond {
  (dx, dy) = [(-1, 0), (1, 0), (0, -1), (0, 1)][Int(side)]
  (x, y) = (index % grid.width + dx, index / grid.width + dy)
  is_outside = x < 0 or y < 0 or x == grid.width or y == grid.height
  edges: Edges = if dx != 0 { grid.left_right } else { grid.top_bottom }
  if is_outside and edges is :walls(first, second) {
    return :wall(if dx + dy < 0 { first } else { second })
  }

  :cell(y.floor_mod(grid.height) * grid.width + x.floor_mod(grid.width))
}

pub fn is_on_outline(grid: Grid, index: Int, side: Side) -> Bool {
  grid.cells[index] is not :inactive
    and step(grid, index, side) is :cell(other)
    and grid.cells[other] is :inactive
}

// Returns none unless the side is exposed. The grid has to be valid.
pub fn surface_on(grid: Grid, index: Int, side: Side) -> Surface? {
  at = Position { x: index % grid.width, y: index / grid.width }
  if grid.surfaces.get((at, side)) is some(own) { return own }
  if is_on_outline(grid, index, side) { return grid.outline }
  if grid.cells[index] is not :inactive and step(grid, index, side) is :wall(wall) { return wall }
  none
}

// A step crosses half of this cell, and then half of the next or a surface.
pub fn contact(grid: Grid, index: Int, side: Side) -> Contact? {
  if conductivity(grid.cells[index]) == 0.0 { return none }
  half = 0.5 / conductivity(grid.cells[index])
  if surface_on(grid, index, side) is some(surface) { return contact_through(surface, half) }

  :cell(other) = step(grid, index, side) else panic("a wall is exposed")
  if other == index or conductivity(grid.cells[other]) == 0.0 { return none }
  Contact {
    cell: other,
    fixed_value: if grid.cells[other] is :fixed(fixed) { fixed.value } else { none },
    conductance: 1.0 / (half + 0.5 / conductivity(grid.cells[other])),
  }
}

fn contact_through(surface: Surface, half: F64) -> Contact? {
  (value, resistance) = match surface {
    :fixed(held) => (held, half)
    :film(film) if film.coefficient != 0.0 => (film.ambient, half + 1.0 / film.coefficient)
    else => return none
  }

  Contact { cell: none, fixed_value: value, conductance: 1.0 / resistance }
}

pub fn leak_contact(grid: Grid, index: Int) -> Contact? {
  leak = try grid.leaks.get(Position { x: index % grid.width, y: index / grid.width })
  if leak.coefficient == 0.0 { return none }
  Contact { cell: none, fixed_value: leak.ambient, conductance: leak.coefficient }
}

pub fn contacts(grid: Grid, index: Int) -> List<Contact> {
  var found = Side.all.filter_map(side => contact(grid, index, side))
  if leak_contact(grid, index) is some(leak) { found.push(leak) }
  found
}

pub fn source(grid: Grid, index: Int) -> F64 {
  if grid.cells[index] is :free(free) { free.source } else { 0.0 }
}

// It's 0 for any other kind of side.
pub fn inflow(grid: Grid, index: Int, side: Side) -> F64 {
  if conductivity(grid.cells[index]) == 0.0 { return 0.0 }
  if surface_on(grid, index, side) is some(:inflow(amount)) { amount } else { 0.0 }
}

// A cell's source, and each of its inflows.
pub fn gains(grid: Grid, index: Int) -> List<F64> {
  [source(grid, index)] + Side.all.map(side => inflow(grid, index, side))
}

pub data PlainIsland { cells: List<Position>, is_insulated: Bool, is_solvable: Bool, net: F64 }
pub data PlainSolution { grid: Grid, values: List<Precise?>, islands: List<PlainIsland> }

pub fn PlainSolution.field(self) -> List<F64?> { @values.map(value => value?.rounded) }

// Returns none if a value that it needs is missing.
pub fn PlainSolution.flow(self, index: Int, side: Side) -> F64? {
  other = contact(@grid, index, side) else return -inflow(@grid, index, side)
  beyond = if other.cell is some(next) { try @values[next] } else { Precise(try other.fixed_value) }
  other.conductance * (try @values[index]).minus(beyond).rounded
}

pub fn PlainSolution.surface_value(self, index: Int, side: Side) -> F64? {
  if surface_on(@grid, index, side) is none { return none }
  value = (try @values[index]).rounded
  flow = try @flow(index, side)
  if flow == 0.0 { value } else { value - flow / (2.0 * conductivity(@grid.cells[index])) }
}

pub fn PlainSolution.leak(self, index: Int) -> F64? {
  leak = leak_contact(@grid, index) else return 0.0
  leak.conductance * (try @values[index]).minus(Precise(try leak.fixed_value)).rounded
}

// An insulated island's sources and inflows have to be numbers that add up without rounding.
pub fn solve_plainly(grid: Grid) -> PlainSolution {
  var values = List.filled<Precise?>(grid.cells.size, none), islands = List<PlainIsland>()
  var seen = Set<Int>()
  for index, cell in grid.cells {
    if cell is :fixed(fixed) { values[index] = Precise(fixed.value) }
    if cell is not :free(_) or seen.has(index) { continue }

    members = flood(grid, index)
    seen.extend(members)
    is_insulated =
      members.all(member => contacts(grid, member).all(other => other.fixed_value is none))
    var net = 0.0
    for gain in members.flat_map(member => gains(grid, member)) { net += gain }
    is_solvable = not is_insulated or net == 0.0
    if is_solvable {
      found = eliminate(grid, members)
      level = if is_insulated { mean(found.values()) } else { Precise {} }
      for member, value in found { values[member] = value.minus(level) }
    }

    cells = members.map(member => Position { x: member % grid.width, y: member / grid.width })
    islands.push(PlainIsland { cells, is_insulated, is_solvable, net })
  }

  PlainSolution { grid, values, islands }
}

fn mean(values: [Precise]) -> Precise {
  var total = Precise {}
  for value in values { total = total.plus(value) }
  total.over(Precise(F64(values.size)))
}

fn flood(grid: Grid, start: Int) -> List<Int> {
  var members = Set.of([start]), waiting: List<Int> = [start]
  while waiting.pop() is some(member) {
    for other in contacts(grid, member) {
      if other.cell is some(next) and other.fixed_value is none and not members.has(next) {
        members.add(next)
        waiting.push(next)
      }
    }
  }

  members.keys().sorted()
}

// One cell's equation: its value times `total()` is `load`, plus each link times that cell's value.
data Row { links: Map<Int, Precise>, to_fixed: Precise, load: Precise }

fn Row.total(self) -> Precise {
  var total = @to_fixed
  for _, link in @links { total = total.plus(link) }
  total
}

fn Row.add_link(edit self, cell: Int, conductance: Precise) {
  edit link = @links.get_or_insert(cell, Precise {})
  link = link.plus(conductance)
}

fn row_for(grid: Grid, index: Int) -> Row {
  var row = Row { links: Map(), to_fixed: Precise {}, load: Precise {} }
  for gain in gains(grid, index) { row.load = row.load.plus(Precise(gain)) }
  for other in contacts(grid, index) {
    conductance = Precise(other.conductance)
    if other.fixed_value is some(value) {
      row.to_fixed = row.to_fixed.plus(conductance)
      row.load = row.load.plus(conductance.times(Precise(value)))
    } else if other.cell is some(next) {
      row.add_link(next, conductance)
    }
  }

  row
}

// Gaussian elimination, as the star-mesh transform: each cell in turn is replaced by links between
// its neighbors. No conductance is ever subtracted, so no contrast between them loses digits.
fn eliminate(grid: Grid, members: [Int]) -> Map<Int, Precise> {
  // Any order would do. Leaving every second, fourth and eighth line until later adds few links.
  order = members.sorted_by(
    i => max((i % grid.width).trailing_zeros(), (i / grid.width).trailing_zeros())
  )
  var rows = Map.of(members, member => (member, row_for(grid, member)))
  for cell in order {
    star = copy rows[cell]
    total = star.total()
    for neighbor, link in star.links {
      share = link.over(total)
      edit row = rows[neighbor]
      _ = row.links.swap_remove(cell)
      row.to_fixed = row.to_fixed.plus(share.times(star.to_fixed))
      row.load = row.load.plus(share.times(star.load))
      for other, onward in star.links {
        if other != neighbor { row.add_link(other, share.times(onward)) }
      }
    }
  }

  var values = Map<Int, Precise>()
  for cell in reverse order {
    var load = rows[cell].load
    for other, link in rows[cell].links { load = load.plus(link.times(values[other])) }

    // An insulated island's last cell is tied to nothing, and can be at any level.
    total = rows[cell].total()
    values[cell] = if total.rounded == 0.0 { Precise {} } else { load.over(total) }
  }

  values
}
