// A lot's cells and sides, and how they're read from a plan that's drawn in text.
import ./plan_spec {
  Edge, are_cells_of, are_sides_of, covers, is_covered, is_straight, has_cell, has_unmarked_edge,
  is_blank_toward, is_cell, is_too_large, is_in_reading_order, is_known, is_readable, letter,
  mark_at,
}

// Far more than any lot needs. It keeps the arithmetic on distances from overflowing.
const max_plan_size = 1_000_000

// Counts cells, or the grid lines between them, from the plan's top left corner.
pub type Coordinate = Int where 0 <= it <= max_plan_size

// The square between the grid lines x and x + 1, and y and y + 1. x runs east, and y runs south.
pub data Cell { x: Coordinate, y: Coordinate }

// A corner lot's streets may have planes of different slopes, so there are two marks for a street.
pub table Kind | mark: Char | words: Str {
  street       | 'S'        | "street"
  wide_street  | 'W'        | "wide street"
  side         | 'I'        | "side"
  rear         | 'R'        | "rear"
}

// A straight stretch of the lot line, in grid lines. Either its width or its height is zero, unless
// it's the box around several sides.
pub data Side {
  kind: Kind,
  left: Coordinate,
  top: Coordinate,
  right: Coordinate,
  bottom: Coordinate,
} where left <= right and top <= bottom

// The cells are in reading order.
pub data Lot { cells: List<Cell>, sides: List<Side> }

table Facing | dx: Int | dy: Int {
  north      | 0       | -1
  east       | 1       | 0
  south      | 0       | 1
  west       | -1      | 0
}

pub type PlanError = no_cells | too_large | unknown_mark(Cell) | unmarked_edge(Cell, facing: Text)

pub fn PlanError.message(self) -> Text {
  match self {
    :no_cells => "the plan has no cells: draw each one as #"
    :too_large => "the plan has more than {max_plan_size.with_commas()} lines or columns"
    :unknown_mark(cell) => "{cell.place()}: expected #, S, W, I, R, a dot or a space"
    :unmarked_edge(cell, facing) =>
      "{cell.place()}: mark this cell's {facing} edge as S or W (street), I (side) or R (rear)"
  }
}

fn Cell.place(self) -> Text { "line {@y + 1}, column {@x + 1}" }

type Square = outside | inside | marked(Kind)

spec fn Square.is_drawn_as(self, mark: Char) -> Bool {
  match self {
    :outside => mark is ' ' | '.'
    :inside => mark == '#'
    :marked(kind) => mark == letter(kind)
  }
}

spec fn is_row_of(row: [Square], marks: [Char]) -> Bool {
  row.size == marks.size and every x, square in row { square.is_drawn_as(marks[x]) }
}

spec fn is_grid_of(rows: [List<Square>], plan: Str) -> Bool {
  every x: Int, y: Int { square_at(rows, x, y).is_drawn_as(mark_at(plan, x, y)) }
}

fn read_square(mark: Char) -> Square? {
  claim if result is some(square) { square.is_drawn_as(mark) } else { not is_known(mark) }

  if mark == '#' { return :inside }
  if mark is ' ' | '.' { return :outside }
  :marked(try Kind.all.first_where(kind => kind.mark == mark))
}

// A plan's rows may differ in length. All that's beyond them is outside the lot.
fn square_at(rows: [List<Square>], x: Int, y: Int) -> Square {
  row = rows.get(y) else return :outside
  row.get(x) else :outside
}

fn read_squares(plan: Str) -> List<List<Square>> {
  claim succeeds == is_readable(plan)
  claim if succeeds { is_grid_of(result, plan) }
  claim if fails problem {
    (problem is :too_large and is_too_large(plan))
      or (problem is :unknown_mark(cell) and not is_known(mark_at(plan, cell.x, cell.y)))
  }

  var rows = List<List<Square>>()
  for y, line in plan.lines() {
    invariant rows.size == y and every v in 0..y { is_row_of(rows[v], plan.lines()[v].char_list()) }

    var row = List<Square>()
    for x, mark in line.char_list() {
      if x >= max_plan_size or y >= max_plan_size { fail PlanError.too_large }
      row.push(read_square(mark) else fail PlanError.unknown_mark(Cell { x, y }))
    }

    rows.push(row)
  }

  rows
}

fn find_cells(rows: [List<Square>]) -> List<Cell> {
  claim every cell in result { square_at(rows, cell.x, cell.y) is :inside }
  claim every x: Int, y: Int {
    if square_at(rows, x, y) is :inside {
      any cell in result { cell.x == x and cell.y == y }
    }
  }

  claim is_in_reading_order(result)

  var cells = List<Cell>()
  for y, row in rows {
    for x, square in row {
      if square is :inside { cells.push(Cell { x, y }) }
    }
  }

  cells
}

fn Cell.edge(self, facing: Facing, kind: Kind) -> Side {
  match facing {
    :north => Side { kind, left: @x, top: @y, right: @x + 1, bottom: @y }
    :east => Side { kind, left: @x + 1, top: @y, right: @x + 1, bottom: @y + 1 }
    :south => Side { kind, left: @x, top: @y + 1, right: @x + 1, bottom: @y + 1 }
    :west => Side { kind, left: @x, top: @y, right: @x, bottom: @y + 1 }
  }
}

// The sides that have been found so far.
type Outline {
  sides: List<Side> = [],
  // Finds a side by the point where it ends so far. In reading order, it only grows east or south.
  ends: Map<(Facing, Kind, Int, Int), Int> = Map(),
}
  claim every side in @sides { is_straight(side) }
  claim every key, at in @ends { 0 <= at < @sides.size and ends_at(@sides[at], key) }
  claim every key, at in @ends {
    every other, other_at in @ends {
      if at == other_at { key == other }
    }
  }

spec fn ends_at(side: Side, key: (Facing, Kind, Int, Int)) -> Bool {
  (facing, kind, x, y) = key
  side.kind == kind
    and side.right == x
    and side.bottom == y
    and (side.top == side.bottom) == (facing is :north | :south)
}

// Adds one edge of a cell, as part of the side that it continues if there is one.
fn Outline.add(edit self, cell: Cell, facing: Facing, kind: Kind) {
  claim every edge: Edge {
    is_covered(@sides, edge)
      == (is_covered(old @sides, edge) or covers(cell.edge(facing, kind), edge))
  }

  edge = cell.edge(facing, kind)
  at = @ends.swap_remove((facing, kind, edge.left, edge.top)) else @sides.size
  if at == @sides.size {
    @sides.push(edge)
  } else {
    @sides[at] = Side { ..@sides[at], right: edge.right, bottom: edge.bottom }
  }

  @ends[(facing, kind, edge.right, edge.bottom)] = at
}

// Whether the edge is on that face of the cell, and the square beyond it has the edge's mark.
spec fn is_face(rows: [List<Square>], cell: Cell, facing: Facing, edge: Edge) -> Bool {
  square_at(rows, cell.x + facing.dx, cell.y + facing.dy) == :marked(edge.kind)
    and edge.runs_east == (facing.dx == 0)
    and edge.x == cell.x + max(facing.dx, 0)
    and edge.y == cell.y + max(facing.dy, 0)
}

spec fn borders(rows: [List<Square>], cell: Cell, edge: Edge) -> Bool {
  is_face(rows, cell, :north, edge)
    or is_face(rows, cell, :east, edge)
    or is_face(rows, cell, :south, edge)
    or is_face(rows, cell, :west, edge)
}

spec fn is_exposed(rows: [List<Square>], cell: Cell) -> Bool {
  square_at(rows, cell.x, cell.y - 1) is :outside
    or square_at(rows, cell.x + 1, cell.y) is :outside
    or square_at(rows, cell.x, cell.y + 1) is :outside
    or square_at(rows, cell.x - 1, cell.y) is :outside
}

// Follows the outline of the cells, and joins the edges that continue each other into sides.
fn trace_sides(rows: [List<Square>], cells: [Cell]) -> List<Side> {
  claim fails == any cell in cells { is_exposed(rows, cell) }
  claim if fails problem {
    problem is :unmarked_edge(cell, way) and cells.has(cell) and any facing: Facing {
      way == facing.name and square_at(rows, cell.x + facing.dx, cell.y + facing.dy) is :outside
    }
  }

  claim if succeeds {
    every side in result { is_straight(side) }
  }

  claim if succeeds {
    every edge: Edge {
      is_covered(result, edge) == any cell in cells { borders(rows, cell, edge) }
    }
  }

  var outline = Outline {}
  for at, cell in cells {
    invariant every edge: Edge {
      is_covered(outline.sides, edge) == any done in cells[..at] { borders(rows, done, edge) }
    }

    spec before = outline.sides
    for turn, facing in Facing.all {
      invariant every edge: Edge {
        is_covered(outline.sides, edge)
          == (is_covered(before, edge)
            or any done in Facing.all[..turn] { is_face(rows, cell, done, edge) })
      }

      match square_at(rows, cell.x + facing.dx, cell.y + facing.dy) {
        :inside => {}
        :outside => fail PlanError.unmarked_edge(cell, facing: facing.name)
        :marked(kind) => outline.add(cell, facing, kind)
      }
    }
  }

  outline.sides
}

// Reads a plan in which # is a cell of the lot, and a letter beside it marks the edge between them.
pub fn parse(plan: Str) -> Lot {
  // A plan with an unmarked edge is always refused, and a sound one never is.
  claim succeeds == (is_readable(plan) and has_cell(plan) and not has_unmarked_edge(plan))

  // A refusal points at a real mistake.
  claim if fails :unknown_mark(cell) { not is_known(mark_at(plan, cell.x, cell.y)) }
  claim if fails :unmarked_edge(cell, facing) {
    is_cell(plan, cell.x, cell.y) and is_blank_toward(plan, cell.x, cell.y, facing)
  }

  claim if fails :no_cells { not has_cell(plan) }
  claim if fails :too_large { is_too_large(plan) }

  claim if succeeds { are_cells_of(result.cells, plan) }
  claim if succeeds { are_sides_of(result.sides, plan) }

  rows = read_squares(plan)
  cells = find_cells(rows)
  if cells.is_empty() { fail PlanError.no_cells }
  sides = trace_sides(rows, cells)
  Lot { cells, sides }
}
