// What a plan's text means, for claims. It shares no helper with lots.parse, which it judges.
import ./lots { Cell, Coordinate, Kind, Side }

// The character in column x of line y. All that's beyond the text is blank.
pub spec fn mark_at(plan: Str, x: Int, y: Int) -> Char {
  line = plan.lines().get(y) else return ' '
  line.char_list().get(x) else ' '
}

pub spec fn is_cell(plan: Str, x: Int, y: Int) -> Bool { mark_at(plan, x, y) == '#' }

pub spec fn is_blank(plan: Str, x: Int, y: Int) -> Bool { mark_at(plan, x, y) is ' ' | '.' }

pub spec fn is_known(mark: Char) -> Bool { mark is '#' | ' ' | '.' | 'S' | 'W' | 'I' | 'R' }

pub spec fn letter(kind: Kind) -> Char {
  match kind {
    :street => 'S'
    :wide_street => 'W'
    :side => 'I'
    :rear => 'R'
  }
}

// Whether every character is a known mark, within the first million lines and columns.
pub spec fn is_readable(plan: Str) -> Bool {
  every y, line in plan.lines() {
    every x, mark in line.char_list() { is_known(mark) and x < 1_000_000 and y < 1_000_000 }
  }
}

pub spec fn is_too_large(plan: Str) -> Bool {
  plan.lines().size > 1_000_000 or any line in plan.lines() { line.char_list().size > 1_000_000 }
}

pub spec fn is_blank_toward(plan: Str, x: Int, y: Int, way: Str) -> Bool {
  (way == "north" and is_blank(plan, x, y - 1))
    or (way == "east" and is_blank(plan, x + 1, y))
    or (way == "south" and is_blank(plan, x, y + 1))
    or (way == "west" and is_blank(plan, x - 1, y))
}

pub spec fn is_beside_blank(plan: Str, x: Int, y: Int) -> Bool {
  is_blank(plan, x, y - 1)
    or is_blank(plan, x + 1, y)
    or is_blank(plan, x, y + 1)
    or is_blank(plan, x - 1, y)
}

pub spec fn has_cell(plan: Str) -> Bool {
  any x: Int, y: Int { is_cell(plan, x, y) }
}

pub spec fn has_unmarked_edge(plan: Str) -> Bool {
  any x: Int, y: Int { is_cell(plan, x, y) and is_beside_blank(plan, x, y) }
}

pub spec fn is_in_reading_order(cells: [Cell]) -> Bool {
  every later in 0..cells.size {
    every earlier in 0..later {
      cells[earlier].y < cells[later].y
        or (cells[earlier].y == cells[later].y and cells[earlier].x < cells[later].x)
    }
  }
}

// Whether the list has each # of the plan once, in reading order, and nothing else.
pub spec fn are_cells_of(cells: [Cell], plan: Str) -> Bool {
  is_in_reading_order(cells)
    and every cell in cells { is_cell(plan, cell.x, cell.y) }
    and every x: Int, y: Int {
      if is_cell(plan, x, y) {
        any cell in cells { cell.x == x and cell.y == y }
      }
    }
}

// One cell's width of lot line, which runs east or else south from the grid point x, y.
pub data Edge { kind: Kind, x: Coordinate, y: Coordinate, runs_east: Bool }
  where if runs_east { x < 1_000_000 } else { y < 1_000_000 }

// Whether the edge lies between a # and its kind's letter, in either order.
pub spec fn is_marked(plan: Str, edge: Edge) -> Bool {
  one = mark_at(plan, edge.x, edge.y)
  other = if edge.runs_east {
    mark_at(plan, edge.x, edge.y - 1)
  } else {
    mark_at(plan, edge.x - 1, edge.y)
  }

  (one == '#' and other == letter(edge.kind)) or (other == '#' and one == letter(edge.kind))
}

pub spec fn is_straight(side: Side) -> Bool {
  (side.left == side.right) != (side.top == side.bottom)
}

pub spec fn covers(side: Side, edge: Edge) -> Bool {
  side.kind == edge.kind
    and if edge.runs_east {
      side.top == edge.y == side.bottom and side.left <= edge.x < side.right
    } else {
      side.left == edge.x == side.right and side.top <= edge.y < side.bottom
    }
}

pub spec fn is_covered(sides: [Side], edge: Edge) -> Bool {
  any side in sides { covers(side, edge) }
}

// Whether the sides cover every marked edge with its own kind, and nothing else.
pub spec fn are_sides_of(sides: [Side], plan: Str) -> Bool {
  every side in sides { is_straight(side) }
    and every edge: Edge { is_covered(sides, edge) == is_marked(plan, edge) }
}
