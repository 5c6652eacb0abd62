// Solves each island of a grid, and answers questions about the result.
import math { ExactSum }
import ./attempt { Attempt, Options, Outcome }
import ./equations
import ./gauge { Gauge, Value }
import ./gauged { Gauged }
import ./grid { Grid, Position, Side }
import ./guesses
import ./islands
import ./iteration
import ./residual { residual_of }
import ./sources
import ./wide { Wide }

// Free cells that flow can pass between without crossing a fixed cell, and how they fared.
pub data Island {
  cells: List<Position>,  // In reading order.
  outcome: Outcome,
  // Whether no flow can pass to a fixed cell, or a held or ambient value. Its level is then
  // arbitrary, and its mean is set to 0.
  is_insulated: Bool,
  net_source: F64,  // The sum of its sources and inflows.
  // `residuals[n]` is the residual after n cycles, but the last is always that of the field that's
  // given, even if that's a dropped guess's. An unsolvable island has none.
  residuals: List<F64>,
}

pub type Solution {
  pub readonly grid: Grid,
  pub readonly islands: List<Island>,  // In the reading order of their first cells.
  found: List<Value?>,                 // Each cell's value, if it's a free cell that has one.
} where found.size == grid.cells.size
  claim every island in @islands { has_its_values(@grid, @found, island) }

// A guess has to have passed `guesses.validate`.
pub fn of_grid(grid: Grid, options: Options, guess: [F64?]? = none) -> Solution {
  claim succeeds == (grid.validate() succeeds and attempt.are_valid(options))
  claim if succeeds {
    is_sound(result, grid, options, has_guess: guess is not none)
  }

  grid.validate()
  options.validate()

  islands.Islands { members, ranks, .. } = islands.find(grid)
  var found = List.filled<Value?>(grid.cells.size, none), reports = List<Island>()
  spec all = islands.find(grid)
  for number, cells in take members {
    invariant found.size == grid.cells.size and reports.size == number
    invariant every k, island in reports { identical(island.cells, all.members[k]) }
    invariant every island in reports { has_its_values(grid, found, island) }
    invariant every island in reports { is_judged_rightly(grid, island, options) }
    invariant every island in reports {
      ends_with_its_residual(Solution { grid, islands: [], found }, island, guess is not none)
    }

    invariant every k in number..all.members.size {
      every at in all.members[k] { found[grid.index_of(at)] is none }
    }

    own = equations.of_island(grid, cells, ranks)
    is_insulated = own.is_insulated()
    net_source = own.sources.net()
    guessed = if guess is some(entries) { guesses.for_island(grid, cells, entries) } else { none }
    Attempt { outcome, gauge, field, residuals, is_guessed } =
      iteration.solve(own, options, guessed)
    spec before = found
    if outcome.has_values() {
      store(grid, cells, gauge, field, edit found)
      prove identical(values_at(grid, found, cells).map(value => value.reading), field)
      prove identical(
        residuals.last(),
        remeasure(grid, cells, values_at(grid, found, cells), is_guessed),
      )
    }

    // No cell is on two islands, so the earlier ones keep the values that they were measured with.
    prove every island in reports {
      every at in island.cells {
        identical(found[grid.index_of(at)], before[grid.index_of(at)])
      }
    }

    prove every island in reports {
      identical(values_at(grid, found, island.cells), values_at(grid, before, island.cells))
    }

    reports.push(Island { cells, outcome, is_insulated, net_source, residuals })
  }

  Solution { grid, islands: reports, found }
}

// Puts an island's values at its cells' places in the grid.
fn store(grid: Grid, cells: [Position], gauge: Gauge, field: [Wide], edit found: [Value?]) {
  proved require found.size == grid.cells.size, field.size == cells.size
  proved require every at in cells { grid.has(at.x, at.y) }
  proved require every i, a in cells {
    every j, b in cells { i == j or grid.index_of(a) != grid.index_of(b) }
  }

  claim every rank, at in cells {
    identical(found[grid.index_of(at)], some(Value { gauge, reading: field[rank] }))
  }

  claim every index in 0..found.size {
    identical(found[index], (old found)[index]) or any at in cells { grid.index_of(at) == index }
  }

  for rank, at in cells {
    found[grid.index_of(at)] = Value { gauge, reading: field[rank] }
  }
}

// Returns none for an inactive cell, and for one whose island is unsolvable or out of range.
pub fn Solution.value(self, x: Int, y: Int) -> F64? {
  require @grid.has(x, y)

  claim if @grid.get(x, y) is :fixed(fixed) { identical(result, some(fixed.value)) }
  claim if @grid.get(x, y) is :inactive { result is none }
  claim if @grid.get(x, y) is :free(_) {
    identical(result, @found[y * @grid.width + x]?.wide().high)
  }

  claim every island in @islands {
    if island.cells.has(Position { x, y }) {
      (result is none) == (island.outcome is :unsolvable | :out_of_range)
    }
  }

  @full_value(@grid.index_of(Position { x, y }))?.wide().high
}

// Every cell's value, row by row from the top.
pub fn Solution.field(self) -> List<F64?> {
  claim result.size == @grid.cells.size
  claim every index, cell in @grid.cells {
    match cell {
      :inactive => result[index] is none
      :fixed(fixed) => identical(result[index], some(fixed.value))
      :free(_) => true
    }
  }

  claim every island in @islands {
    every at in island.cells {
      identical(result[@grid.index_of(at)], @value(at.x, at.y))
        and (result[@grid.index_of(at)] is none) == (island.outcome is :unsolvable | :out_of_range)
    }
  }

  List.filled_by(@found.size, index => @full_value(index)?.wide().high)
}

fn Solution.full_value(self, index: Int) -> Value? {
  match @grid.cells[index] {
    :inactive => none
    :fixed(fixed) => Value.given(fixed.value)
    :free(_) => @found[index]
  }
}

// Item n is the worst residual after n cycles, among the islands that have values. An island that
// has already stopped counts with its last.
pub fn Solution.residuals(self) -> List<F64> {
  var worst: List<F64> = [0.0]
  for island in @islands {
    if island.outcome.has_values() { worst.grow_to(island.residuals.size, 0.0) }
  }

  for island in @islands {
    if not island.outcome.has_values() { continue }
    last = island.residuals.size - 1
    for cycle in 0..worst.size {
      worst[cycle] = max(worst[cycle], island.residuals[min(cycle, last)])
    }
  }

  worst
}

// A flow was asked for that depends on a cell whose island is unsolvable or out of range.
pub data NoValue { cell: Position }

NoValue is Shown {
  fn text(self) -> Text {
    "the cell at ({@cell.x}, {@cell.y}) has no value, so it has no flow"
  }
}

// A flow was asked for that's too large for a float, or whose conductance or drop in value is. A
// surface value fails in the same way if it's too large, or if its side's flow fails.
pub data Overflow {}

Overflow is Shown {
  fn text(self) -> Text { "that flow needs a number that's too large for a float" }
}

fn in_range(flow: F64) -> F64 fails Overflow {
  if flow.is_finite() { flow } else { fail Overflow {} }
}

// The flow that leaves a cell through one side, which is negative if it comes in.
pub fn Solution.flow(self, x: Int, y: Int, side: Side) -> F64 fails NoValue | Overflow {
  require @grid.has(x, y)

  claim if succeeds { result.is_finite() }
  claim if @grid.get(x, y) is :inactive { succeeds and result == 0.0 }

  // It comes from the same numbers as the values do. It's missing just if one of those is, and is
  // otherwise refused only if it isn't finite.
  spec own = @full_value(y * @grid.width + x)
  spec expected = match @grid.face(Position { x, y }, side) {
    :closed => some(0.0)
    :inflow(amount) => some(-amount)
    :outside(value, conductance) => flow_between(own, Value.given(value), conductance)
    :cell(next, conductance) => flow_between(own, @full_value(@grid.index_of(next)), conductance)
  }

  claim if succeeds { identical(some(result), expected) }
  claim (fails Overflow) == (expected is some(flow) and not flow.is_finite())
  claim (fails NoValue) == match @grid.face(Position { x, y }, side) {
    :closed | :inflow(_) => false
    :outside(_, _) => @value(x, y) is none
    :cell(next, _) => @value(x, y) is none or @value(next.x, next.y) is none
  }

  at = Position { x, y }
  in_range(match @grid.face(at, side) {
    :closed => 0.0
    :inflow(amount) => -amount
    :outside(value, conductance) => @needed_value(at).flow_to(Value.given(value), conductance)
    :cell(next, conductance) => @needed_value(at).flow_to(@needed_value(next), conductance)
  })
}

// The value on an exposed side itself. Returns none for any other side, and if the cell has no
// value.
pub fn Solution.surface_value(self, x: Int, y: Int, side: Side) -> F64? fails Overflow {
  require @grid.has(x, y)

  spec is_missing = @grid.surface(Position { x, y }, side) is none or @value(x, y) is none
  claim if is_missing { succeeds and result is none }
  claim if succeeds and not is_missing { result is some(value) and value.is_finite() }
  claim if not is_missing and @flow(x, y, side) returns leaving and leaving == 0.0 {
    if @value(x, y) is some(value) and value.is_finite() {
      succeeds and identical(result, some(value))
    }
  }

  at = Position { x, y }
  surface = try @grid.surface(at, side)
  own = (try @full_value(@grid.index_of(at))).wide()
  flow = @flow(x, y, side) catch NoValue(_) { panic("an exposed side needs only its cell's value") }
  if flow == 0.0 { return in_range(own.high) }

  // It's worked out from the end that it's nearer to, since the other's digits could swamp it.
  conductivity = @grid.get(x, y).conductivity()
  in_range(match surface {
    :fixed(value) => value
    :film(film) if 0.5 * film.coefficient > conductivity => film.ambient + flow / film.coefficient
    else => own.plus(-0.5 * flow / conductivity).high
  })
}

// The flow that a cell loses out of the plane, which is negative if it gains.
pub fn Solution.leak(self, x: Int, y: Int) -> F64 fails NoValue | Overflow {
  require @grid.has(x, y)

  claim if succeeds { result.is_finite() }
  claim if @grid.get(x, y) is :inactive { succeeds and result == 0.0 }

  spec expected = match @grid.leaks.get(Position { x, y }) {
    some(given) if given.coefficient > 0.0 =>
      flow_between(@full_value(y * @grid.width + x), Value.given(given.ambient), given.coefficient)
    else => some(0.0)
  }

  claim if succeeds { identical(some(result), expected) }
  claim (fails Overflow) == (expected is some(flow) and not flow.is_finite())
  claim (fails NoValue) == (@grid.has_leak(Position { x, y }) and @value(x, y) is none)

  at = Position { x, y }
  leak = @grid.open_leak(at) else return 0.0
  in_range(@needed_value(at).flow_to(Value.given(leak.ambient), leak.coefficient))
}

// What all the cells lose out of the plane, the fixed ones included.
pub fn Solution.total_leak(self) -> F64 fails NoValue | Overflow {
  claim if succeeds { result.is_finite() }

  var total = ExactSum()
  for at, _ in @grid.leaks { total.add(@leak(at.x, at.y)) }
  in_range(total.value())
}

fn Solution.needed_value(self, cell: Position) -> Value fails NoValue {
  @full_value(@grid.index_of(cell)) else fail NoValue { cell }
}

// The net flow that leaves the grid through one edge. If that edge wraps around, the same flow
// comes in again at the opposite one. A side on the outline doesn't count.
pub fn Solution.flow_across(self, edge: Side) -> F64 fails NoValue | Overflow {
  claim if succeeds { result.is_finite() }

  if @grid.cells.is_empty() { return 0.0 }

  var total = ExactSum()
  for along in 0..if edge is :left | :right { @grid.height } else { @grid.width } {
    (x, y) = match edge {
      :left => (0, along)
      :right => (@grid.width - 1, along)
      :top => (along, 0)
      :bottom => (along, @grid.height - 1)
    }

    if not @grid.is_on_outline(Position { x, y }, edge) { total.add(@flow(x, y, edge)) }
  }

  in_range(total.value())
}

// The net flow that leaves through all the sides that face an inactive cell.
pub fn Solution.flow_across_outline(self) -> F64 fails NoValue | Overflow {
  claim if succeeds { result.is_finite() }

  var total = ExactSum()
  for index in 0..@grid.cells.size {
    at = @grid.position_of(index)
    for side in Side.all {
      if @grid.is_on_outline(at, side) { total.add(@flow(at.x, at.y, side)) }
    }
  }

  in_range(total.value())
}

// The net flow that leaves some cells through their sides and leaks, such as what a heater of fixed
// cells gives off. A cell that's listed twice counts once.
pub fn Solution.flow_out_of(self, cells: [Position]) -> F64 fails NoValue | Overflow {
  require every at in cells { @grid.has(at.x, at.y) }

  claim if succeeds { result.is_finite() }

  // The sum is exact, so the flows between two of these cells cancel.
  var total = ExactSum()
  for at in Set.of(cells) {
    for side in Side.all { total.add(@flow(at.x, at.y, side)) }
    total.add(@leak(at.x, at.y))
  }

  in_range(total.value())
}

// ### Words for claims

// All that a solve promises of its solution, with or without a guess.
pub spec fn is_sound(solved: Solution, grid: Grid, options: Options, has_guess: Bool) -> Bool {
  identical(solved.grid, grid)
    // `islands.find` claims that these are just the connected sets of free cells.
    and identical(solved.islands.map(island => island.cells), islands.find(grid).members)
    and every island in solved.islands {
      is_judged_rightly(grid, island, options)
        and gives_its_values(solved, island)
        and ends_with_its_residual(solved, island, has_guess)
    }
}

// Whether it's called unsolvable just if it's insulated and its sources don't balance, what they
// add up to is reported as it is, and its outcome and cycles keep to the options.
spec fn is_judged_rightly(grid: Grid, island: Island, options: Options) -> Bool {
  island.is_insulated == grid.insulates(island.cells)
    and identical(island.net_source, math.exact_sum(grid.sources_of(island.cells)))
    and (island.outcome is :unsolvable)
      == (island.is_insulated
        and not sources.are_balanced(grid.sources_of(island.cells), options.balance_tolerance))
    and attempt.keeps_to(options, island.outcome, island.residuals)
}

// Whether `value` and `field` agree, and give nothing just if it's unsolvable or out of range.
spec fn gives_its_values(solved: Solution, island: Island) -> Bool {
  every at in island.cells {
    solved.grid.is_free(at)
      and (solved.value(at.x, at.y) is none) == (island.outcome is :unsolvable | :out_of_range)
      and identical(solved.field()[at.y * solved.grid.width + at.x], solved.value(at.x, at.y))
  }
}

// Whether its last residual is that of the values that it's given, if any. Only with a guess may
// that be the stricter one.
spec fn ends_with_its_residual(solved: Solution, island: Island, has_guess: Bool) -> Bool {
  last = island.residuals.last()
  if island.outcome.has_values() {
    identical(last, solved.residual_on(island, is_guessed: false))
      or (has_guess and identical(last, solved.residual_on(island, is_guessed: true)))
  }
}

// What the finest grid's equations make of the very numbers that `value` and `flow` read. It's none
// unless they're all in one gauge.
pub spec fn Solution.residual_on(self, island: Island, is_guessed: Bool) -> F64? {
  values = values_at(@grid, @found, island.cells)
  if share_a_gauge(values) { remeasure(@grid, island.cells, values, is_guessed) } else { none }
}

// Builds these cells' equations afresh from the grid, and finds the residual of these values, which
// have to share a gauge. Only claims call this.
fn remeasure(grid: Grid, cells: [Position], values: [Value], is_guessed: Bool) -> F64? {
  gauge = (try values.first()).gauge
  own = equations.of_island(grid, cells, islands.find(grid).ranks)
  residual_of(Gauged(own, gauge), values.map(value => value.reading), is_guessed)
}

spec fn share_a_gauge(values: [Value]) -> Bool {
  every value in values { identical(value.gauge, values[0].gauge) }
}

spec fn values_at(grid: Grid, found: [Value?], cells: [Position]) -> [Value] {
  cells.map(at => if found.get(grid.index_of(at)) is some(some(value)) {
    value
  } else {
    Value.given(0.0)
  })
}

spec fn has_its_values(grid: Grid, found: [Value?], island: Island) -> Bool {
  every at in island.cells {
    grid.is_free(at)
      and 0 <= grid.index_of(at) < found.size
      and (found[grid.index_of(at)] is not none) == island.outcome.has_values()
  }
}

spec fn flow_between(from: Value?, to: Value?, conductance: F64) -> F64? {
  (a, b) = (try from, try to)
  conductance * a.scaled_drop_to(b) / max(a.gauge.scale, b.gauge.scale)
}
