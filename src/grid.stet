// The problem as the caller states it: the cells, the edges, and what lies across each face.

// x counts from the left and y from the top, both from 0.
pub data Position { x: Int, y: Int }

pub type Side = left | right | top | bottom

// A cell whose value is to be found. Its source is the flow that it adds, and a sink's is negative.
pub data Free { conductivity: F64 = 1.0, source: F64 = 0.0 }

// A cell that's held at a value, which applies at its center.
pub data Fixed { value: F64, conductivity: F64 = 1.0 }

// An inactive cell holds no numbers, so it has none that could leak into an answer.
pub type Cell = inactive | free(Free) | fixed(Fixed)

// A way to the surroundings, which passes the coefficient times the drop to the ambient value.
pub data Exchange { coefficient: F64, ambient: F64 }

// What covers a cell's exposed side, which is half a cell from its center. An inflow is the flow
// that comes in there, whatever the cell's value.
pub type Surface = insulated | fixed(F64) | film(Exchange) | inflow(F64)

// Two opposite edges, with the left or top one first. One can't wrap around without the other.
pub type Edges = wraparound | walls(Surface, Surface)

// What a cell exchanges flow with on one side: a cell or a held or ambient value, and the
// conductance on the way there, or else just a flow that comes in.
pub type Face = closed | cell(Position, F64) | outside(F64, F64) | inflow(F64)

pub type InvalidGrid =
  | size(Int, Int)
  | conductivity(Position)
  | source(Position)
  | fixed_value(Position)
  | edge_value(Side)
  | edge_surface(Side)  // Any other number of a wall's.
  | outline
  | surface(Position, Side)
  | not_exposed(Position, Side)
  | leak(Position)

InvalidGrid is Shown {
  fn text(self) -> Text {
    match self {
      :size(width, height) =>
        "a grid can't be {width} by {height}: sides are from 0, and cells at most {max_cells}"
      :conductivity(at) => "the conductivity at ({at.x}, {at.y}) is negative or isn't finite"
      :source(at) => "the source at ({at.x}, {at.y}) isn't finite"
      :fixed_value(at) => "the fixed value at ({at.x}, {at.y}) isn't finite"
      :edge_value(side) => "the value of the {side.name} edge isn't finite"
      :edge_surface(side) => "the surface of the {side.name} edge {has_bad_number}"
      :outline => "the surface of the outline {has_bad_number}"
      :surface(at, side) =>
        "the surface of the {side.name} side of ({at.x}, {at.y}) {has_bad_number}"
      :not_exposed(at, side) =>
        "the {side.name} side of ({at.x}, {at.y}) has a surface, but isn't exposed"
      :leak(at) => "the leak at ({at.x}, {at.y}) {has_bad_number}"
    }
  }
}

const has_bad_number = "has a negative coefficient or a number that isn't finite"

// The solver numbers cells in 32 bits.
pub const max_cells = (1 << 32) - 1

pub type Grid {
  pub readonly width: Size,
  pub readonly height: Size,
  pub readonly cells: List<Cell>,  // Row by row, from the top.
  pub left_right: Edges = :walls(:insulated, :insulated),
  pub top_bottom: Edges = :walls(:insulated, :insulated),
  pub outline: Surface = :insulated,  // For the sides that face an inactive cell.
  pub readonly surfaces: Map<(Position, Side), Surface> = Map(),  // Those of single sides.
  // These are kept beside the cells, so that a grid without any takes no room for them.
  pub readonly leaks: Map<Position, Exchange> = Map(),
} where cells.size <= max_cells, cells.size == width * height
  // Only an active cell has a leak.
  claim every at, _ in @leaks {
    0 <= at.x < @width
      and 0 <= at.y < @height
      and @cells.get(at.y * @width + at.x) is some(:free(_) | :fixed(_))
  }

// Makes a grid with insulated edges, whose cells are `cell_at(x, y)`.
pub fn Grid.of(width: Int, height: Int, cell_at: fn(Int, Int) -> Cell) -> Grid fails InvalidGrid {
  count = width.checked_mul(height) else fail :size(width, height)
  if not (0 <= width <= max_cells and 0 <= height <= max_cells and count <= max_cells) {
    fail :size(width, height)
  }

  Grid { width, height, cells: List.filled_by(count, i => cell_at(i % width, i / width)) }
}

// Makes a grid with insulated edges, whose cells are all the same.
pub fn Grid.filled(width: Int, height: Int, cell: Cell) -> Grid fails InvalidGrid {
  Grid.of(width, height, (_, _) => cell)
}

pub fn Grid.has(self, x: Int, y: Int) -> Bool { 0 <= x < @width and 0 <= y < @height }

pub fn Grid.get(self, x: Int, y: Int) -> Cell {
  require @has(x, y)

  @cells[y * @width + x]
}

// The cell keeps any leak that it has, unless it becomes inactive.
pub fn Grid.set(edit self, x: Int, y: Int, cell: Cell) {
  require @has(x, y)

  claim identical(@get(x, y), cell)
  claim every index, was in old @cells { index == y * @width + x or identical(@cells[index], was) }
  claim every at: Position {
    (at == Position { x, y } and cell is :inactive)
      or identical(@leaks.get(at), (old @leaks).get(at))
  }

  if cell is :inactive { @leaks.swap_remove(Position { x, y }) }
  @cells[y * @width + x] = cell
}

// Lets a cell lose flow out of the plane, or with none stops it. An inactive cell holds no numbers,
// so this does nothing to one.
pub fn Grid.set_leak(edit self, x: Int, y: Int, leak: Exchange?) {
  require @has(x, y)

  claim if @get(x, y) is not :inactive { identical(@leaks.get(Position { x, y }), leak) }
  claim every other: Position {
    other == Position { x, y } or identical(@leaks.get(other), (old @leaks).get(other))
  }

  at = Position { x, y }
  if @get(x, y) is :inactive { return }
  if leak is some(own) { @leaks[at] = own } else { @leaks.swap_remove(at) }
}

// Gives one side a surface in place of its wall's or the outline's, or with none takes it away
// again. The side has to be exposed by the time that the grid is solved.
pub fn Grid.set_surface(edit self, x: Int, y: Int, side: Side, surface: Surface?) {
  require @has(x, y)

  spec named = (Position { x, y }, side)
  claim identical(@surfaces.get(named), surface)
  claim every other: (Position, Side) {
    other == named or identical(@surfaces.get(other), (old @surfaces).get(other))
  }

  key = (Position { x, y }, side)
  if surface is some(own) { @surfaces[key] = own } else { @surfaces.swap_remove(key) }
}

// Where a cell is in `cells`, and in any other list that has an item for each cell.
internal fn Grid.index_of(self, at: Position) -> Int { at.y * @width + at.x }

internal fn Grid.position_of(self, index: Int) -> Position {
  require 0 <= index < @cells.size

  claim @has(result.x, result.y) and @index_of(result) == index

  Position { x: index % @width, y: index / @width }
}

// Fails at the first number that no steady field could be found for.
pub fn Grid.validate(self) fails InvalidGrid {
  claim succeeds
    == (are_valid(@left_right)
      and are_valid(@top_bottom)
      and is_valid_surface(@outline)
      and (every key, surface in @surfaces {
        is_valid_surface(surface) and @has(key.0.x, key.0.y) and @surface(key.0, key.1) is not none
      })
      and (every _, leak in @leaks { is_valid_exchange(leak) })
      and every cell in @cells { is_valid(cell) })

  for side in Side.all {
    wall = @wall_surface(side) else continue
    if wall.has_good_numbers() { continue }
    if wall is :fixed(_) { fail :edge_value(side) } else { fail :edge_surface(side) }
  }

  if not @outline.has_good_numbers() { fail :outline }

  for (at, side), surface in @surfaces {
    if not @has(at.x, at.y) or @surface(at, side) is none { fail :not_exposed(at, side) }
    if not surface.has_good_numbers() { fail :surface(at, side) }
  }

  for at, leak in @leaks {
    if not leak.has_good_numbers() { fail :leak(at) }
  }

  for index, cell in @cells {
    at = @position_of(index)
    conductivity = cell.conductivity()
    if not (conductivity.is_finite() and conductivity >= 0.0) { fail :conductivity(at) }
    if cell is :free(free) and not free.source.is_finite() { fail :source(at) }
    if cell is :fixed(fixed) and not fixed.value.is_finite() { fail :fixed_value(at) }
  }
}

fn Surface.has_good_numbers(self) -> Bool {
  match self {
    :insulated => true
    :fixed(number) | :inflow(number) => number.is_finite()
    :film(film) => film.has_good_numbers()
  }
}

fn Exchange.has_good_numbers(self) -> Bool {
  @coefficient.is_finite() and @coefficient >= 0.0 and @ambient.is_finite()
}

// Returns none if that side wraps around.
fn Grid.wall_surface(self, side: Side) -> Surface? {
  edges = if side is :left | :right { @left_right } else { @top_bottom }
  :walls(first, second) = edges else return none
  if side is :left | :top { first } else { second }
}

// The next position on that side, which may be outside the grid.
inline fn Grid.step(self, at: Position, side: Side) -> Position {
  wraps_x = @left_right is :wraparound
  wraps_y = @top_bottom is :wraparound
  match side {
    :left => Position { ..at, x: if wraps_x and at.x == 0 { @width - 1 } else { at.x - 1 } }
    :right => Position { ..at, x: if wraps_x and at.x == @width - 1 { 0 } else { at.x + 1 } }
    :top => Position { ..at, y: if wraps_y and at.y == 0 { @height - 1 } else { at.y - 1 } }
    :bottom => Position { ..at, y: if wraps_y and at.y == @height - 1 { 0 } else { at.y + 1 } }
  }
}

// Whether an active cell faces an inactive one there, even around a wraparound edge.
internal inline fn Grid.is_on_outline(self, at: Position, side: Side) -> Bool {
  require @has(at.x, at.y)

  next = @step(at, side)
  @get(at.x, at.y) is not :inactive and @has(next.x, next.y) and @get(next.x, next.y) is :inactive
}

// Returns none unless it's an active cell's side that faces a wall or an inactive cell.
internal inline fn Grid.surface(self, at: Position, side: Side) -> Surface? {
  require @has(at.x, at.y)

  next = @step(at, side)
  if @get(at.x, at.y) is :inactive { return none }
  if @has(next.x, next.y) and @get(next.x, next.y) is not :inactive { return none }
  if @surfaces.get((at, side)) is some(own) { return own }
  if @has(next.x, next.y) { @outline } else { @wall_surface(side) }
}

// A cell's leak, if it has one that can pass any flow.
internal fn Grid.open_leak(self, at: Position) -> Exchange? {
  require @has(at.x, at.y)

  claim if @get(at.x, at.y) is :inactive { result is none }

  leak = try @leaks.get(at)
  if leak.coefficient > 0.0 { leak } else { none }
}

// All flow in the plane passes through faces, so this alone decides what's connected to what.
internal inline fn Grid.face(self, at: Position, side: Side) -> Face {
  require @has(at.x, at.y)

  // Nothing passes into or out of an inactive cell.
  claim if @get(at.x, at.y) is :inactive { result is :closed }
  claim if result is :cell(next, _) {
    @has(next.x, next.y) and @get(next.x, next.y) is not :inactive
  }

  own = @get(at.x, at.y).conductivity()
  if not own > 0.0 { return :closed }

  if @surface(at, side) is some(surface) { return surface.face(own) }

  // A grid that's one cell across wraps onto that same cell, which carries nothing.
  next = @step(at, side)
  other = @get(next.x, next.y).conductivity()
  if next == at or not other > 0.0 { :closed } else { :cell(next, harmonic_mean(own, other)) }
}

// The face that it gives a cell that conducts.
fn Surface.face(self, conductivity: F64) -> Face {
  match self {
    :insulated => :closed
    :fixed(value) => :outside(value, 2.0 * conductivity)
    :film(film) => if film.coefficient > 0.0 {
      :outside(film.ambient, film_conductance(conductivity, film.coefficient))
    } else {
      :closed
    }
    :inflow(amount) => :inflow(amount)
  }
}

internal fn Cell.conductivity(self) -> F64 {
  match self {
    :inactive => 0.0
    :free(free) => free.conductivity
    :fixed(fixed) => fixed.conductivity
  }
}

// The conductance of two half cells in series. 2ab / (a + b) could overflow or underflow.
fn harmonic_mean(a: F64, b: F64) -> F64 {
  if a == b { return a }
  (low, high) = if a < b { (a, b) } else { (b, a) }
  low * (2.0 / (1.0 + low / high))
}

// The conductance of half a cell and a film in series. 1 / (1/(2k) + 1/h) could overflow on the
// way.
fn film_conductance(conductivity: F64, coefficient: F64) -> F64 {
  ratio = 0.5 * (coefficient / conductivity)
  if ratio <= 1.0 { coefficient / (1.0 + ratio) } else { 2.0 * conductivity / (1.0 + 1.0 / ratio) }
}

// ### Words for claims

spec fn are_valid(edges: Edges) -> Bool {
  if edges is :walls(first, second) { is_valid_surface(first) and is_valid_surface(second) }
}

spec fn is_valid_surface(surface: Surface) -> Bool {
  match surface {
    :insulated => true
    :fixed(value) => value.is_finite()
    :film(film) => is_valid_exchange(film)
    :inflow(amount) => amount.is_finite()
  }
}

spec fn is_valid_exchange(exchange: Exchange) -> Bool {
  0.0 <= exchange.coefficient <= F64.max_value() and exchange.ambient.is_finite()
}

spec fn is_valid(cell: Cell) -> Bool {
  match cell {
    :inactive => true
    :free(free) => 0.0 <= free.conductivity <= F64.max_value() and free.source.is_finite()
    :fixed(fixed) => 0.0 <= fixed.conductivity <= F64.max_value() and fixed.value.is_finite()
  }
}

spec fn conducts(cell: Cell) -> Bool {
  (cell is :free(free) and free.conductivity > 0.0)
    or (cell is :fixed(fixed) and fixed.conductivity > 0.0)
}

// The wall that lies between the grid and a position that's just outside it.
spec fn wall_before(grid: Grid, x: Int, y: Int) -> Surface? {
  if grid.left_right is :walls(left, right) {
    if x < 0 { return left }
    if x >= grid.width { return right }
  }

  if grid.top_bottom is :walls(top, bottom) {
    if y < 0 { return top }
    if y >= grid.height { return bottom }
  }

  none
}

// The value that a surface lets flow pass to, if there is one.
spec fn value_beyond(surface: Surface?) -> F64? {
  match surface {
    some(:fixed(value)) => value
    some(:film(film)) if film.coefficient > 0.0 => film.ambient
    else => none
  }
}

pub spec fn Grid.is_free(self, at: Position) -> Bool {
  @has(at.x, at.y) and @get(at.x, at.y) is :free(_)
}

// The free cell that flow can pass to from this free cell through that side, if there is one.
pub spec fn Grid.free_neighbor(self, at: Position, side: Side) -> Position? {
  if @is_free(at) and @face(at, side) is :cell(next, _) and @is_free(next) { next } else { none }
}

// Whether flow can pass between this cell and a fixed cell, or a held or ambient value, through
// that side.
pub spec fn Grid.leads_to_given_value(self, at: Position, side: Side) -> Bool {
  @has(at.x, at.y) and match @face(at, side) {
    :closed | :inflow(_) => false
    :outside(_, _) => true
    :cell(next, _) => @get(next.x, next.y) is :fixed(_)
  }
}

// Another name for that, which callers' claims may use.
pub spec fn Grid.leads_to_fixed(self, at: Position, side: Side) -> Bool {
  @leads_to_given_value(at, side)
}

pub spec fn Grid.has_leak(self, at: Position) -> Bool {
  @leaks.get(at) is some(leak) and leak.coefficient > 0.0
}

pub spec fn Grid.insulates(self, cells: [Position]) -> Bool {
  every at in cells {
    not @has_leak(at) and every side in Side.all { not @leads_to_given_value(at, side) }
  }
}

// Each cell's own source, and then each inflow as a source of its own.
pub spec fn Grid.sources_of(self, cells: [Position]) -> [F64] {
  @own_sources_of(cells) + @inflows_of(cells, cells.size).map(inflow => inflow.1)
}

pub spec fn Grid.own_sources_of(self, cells: [Position]) -> [F64] {
  cells.map(at => if @has(at.x, at.y) and @get(at.x, at.y) is :free(free) {
    free.source
  } else {
    0.0
  })
}

// The inflows of the first `count` cells, each after its cell's rank.
pub spec fn Grid.inflows_of(self, cells: [Position], count: Int) -> [(u32, F64)] {
  claim result.size <= if 0 <= count <= 1 << 32 { 4 * count } else { 0 }
  decreases count

  rank = u32.of(count - 1) else return []
  at = cells.get(rank) else return []
  @inflows_of(cells, rank)
    + @inflow_at(rank, at, :left)
    + @inflow_at(rank, at, :right)
    + @inflow_at(rank, at, :top)
    + @inflow_at(rank, at, :bottom)
}

spec fn Grid.inflow_at(self, rank: u32, at: Position, side: Side) -> [(u32, F64)] {
  if @has(at.x, at.y) and @face(at, side) is :inflow(amount) { [(rank, amount)] } else { [] }
}

pub spec fn Side.opposite(self) -> Side {
  match self {
    :left => :right
    :right => :left
    :top => :bottom
    :bottom => :top
  }
}

// Two neighbors agree about the face between them, even around a wraparound edge.
pub proof fn faces_are_mutual(grid: Grid, at: Position, side: Side) {
  require grid.has(at.x, at.y)

  claim if grid.face(at, side) is :cell(next, conductance) {
    grid.face(next, side.opposite()) is :cell(back, same)
      and back == at
      and identical(same, conductance)
  }
}

// A cell that conducts has a face to each neighbor that does too, and through a held surface, a
// film or an inflow. There are no others.
pub proof fn faces_join_conductors(grid: Grid, at: Position, side: Side) {
  require grid.has(at.x, at.y)

  spec x = at.x + if side is :left { -1 } else if side is :right { 1 } else { 0 }
  spec y = at.y + if side is :top { -1 } else if side is :bottom { 1 } else { 0 }
  spec wall = wall_before(grid, x, y)
  spec next = Position { x: x.floor_mod(grid.width), y: y.floor_mod(grid.height) }
  spec is_joined = wall is none and next != at and conducts(grid.get(next.x, next.y))
  spec is_outline = wall is none and grid.get(next.x, next.y) is :inactive
  spec usual = if is_outline { some(grid.outline) } else { wall }
  spec surface = if usual is not none and grid.surfaces.get((at, side)) is some(own) {
    some(own)
  } else {
    usual
  }

  claim if grid.get(at.x, at.y) is :inactive {
    not grid.is_on_outline(at, side) and grid.surface(at, side) is none
  } else {
    grid.is_on_outline(at, side) == is_outline and identical(grid.surface(at, side), surface)
  }

  claim if not conducts(grid.get(at.x, at.y)) { grid.face(at, side) is :closed }
  claim not conducts(grid.get(at.x, at.y)) or match grid.face(at, side) {
    :cell(other, _) => is_joined and other == next
    :outside(value, _) => identical(value_beyond(surface), some(value))
    :inflow(amount) => surface is some(:inflow(given)) and identical(given, amount)
    :closed => not is_joined and value_beyond(surface) is none and surface is not some(:inflow(_))
  }
}

// Each position has an index of its own.
pub proof fn index_is_unique(grid: Grid, at: Position) {
  require grid.has(at.x, at.y)

  claim 0 <= grid.index_of(at) < grid.cells.size
  claim grid.position_of(grid.index_of(at)) == at
}
