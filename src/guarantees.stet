// What the heights promise about the drawn plan, and about every point of a cell.
part of zoning

spec fn as_side(edge: Edge) -> Side {
  (right, bottom) = if edge.runs_east { (edge.x + 1, edge.y) } else { (edge.x, edge.y + 1) }
  Side { kind: edge.kind, left: edge.x, top: edge.y, right, bottom }
}

// Whether a height meets the cap, and the setback and plane of each marked edge taken by itself.
pub spec fn plan_allows(zoning: Zoning, plan: Str, cell: Cell, height: Int) -> Bool {
  height <= zoning.cap and every edge: Edge {
    if is_marked(plan, edge) { side_allows(zoning, as_side(edge), cell, height) }
  }
}

// Each height is the greatest that the plan allows, so joining edges into sides changes none.
pub proof fn heights_follow_the_plan(zoning: Zoning, plan: Str) {
  claim if lots.parse(plan) returns lot {
    every column in envelope(zoning, lot) {
      plan_allows(zoning, plan, column.cell, column.height)
        and not plan_allows(zoning, plan, column.cell, column.height + 1)
    }
  }

  if lots.parse(plan) returns lot {
    prove every cell: Cell, height: Int {
      is_allowed(zoning, lot.sides, cell, height) == plan_allows(zoning, plan, cell, height)
    } by {
      sides_allow_what_edges_do(zoning, plan, lot.sides, cell, height)
    }
  }
}

proof fn sides_allow_what_edges_do(
  zoning: Zoning,
  plan: Str,
  sides: [Side],
  cell: Cell,
  height: Int,
) {
  require are_sides_of(sides, plan)
  claim is_allowed(zoning, sides, cell, height) == plan_allows(zoning, plan, cell, height)

  // No edge is stricter than its side.
  prove every side in sides {
    every edge: Edge {
      if covers(side, edge) and side_allows(zoning, side, cell, height) {
        side_allows(zoning, as_side(edge), cell, height)
      }
    }
  } by {
    prove distance(cell, side) <= distance(cell, as_side(edge))
  }

  // The nearest edge is just as strict.
  prove every side in sides {
    covers(side, nearest_edge(side, cell))
      and is_marked(plan, nearest_edge(side, cell))
      and distance(cell, as_side(nearest_edge(side, cell))) == distance(cell, side)
  }
}

spec fn nearest_edge(side: Side, cell: Cell) -> Edge {
  require is_straight(side)

  Edge {
    kind: side.kind,
    x: max(side.left, min(cell.x, side.right - 1)),
    y: max(side.top, min(cell.y, side.bottom - 1)),
    runs_east: side.top == side.bottom,
  }
}

// A place on the ground. It's measured in `parts` of a cell, which may be as fine as you like.
pub spec data Point { x: Int, y: Int }

spec fn is_in_cell(point: Point, cell: Cell, parts: Int) -> Bool {
  cell.x * parts <= point.x <= (cell.x + 1) * parts
    and cell.y * parts <= point.y <= (cell.y + 1) * parts
}

spec fn is_on_side(point: Point, side: Side, parts: Int) -> Bool {
  side.left * parts <= point.x <= side.right * parts
    and side.top * parts <= point.y <= side.bottom * parts
}

spec fn is_within_distance(a: Point, b: Point, length: Int) -> Bool {
  length >= 0 and (a.x - b.x) * (a.x - b.x) + (a.y - b.y) * (a.y - b.y) <= length * length
}

// A neighbor who runs a tape from any point of a side to any point of the building never finds it
// in the setback or above the plane. This claim doesn't use `distance`, or its rounding.
pub proof fn no_part_breaks_a_limit(
  zoning: Zoning,
  lot: Lot,
  column: Column,
  side: Side,
  parts: Int,
  built: Point,
  on_line: Point,
  tape: Int,
) {
  require envelope(zoning, lot).has(column), column.height > 0, lot.sides.has(side), parts > 0
  require is_in_cell(built, column.cell, parts), is_on_side(on_line, side, parts)
  require is_within_distance(built, on_line, tape)

  spec rule = zoning.rule(side.kind)
  claim tape >= rule.setback * parts
  claim if rule.slope is some(slope) {
    (column.height - zoning.street_wall) * 1000 * parts
      <= slope.units * (tape - rule.setback * parts) * zoning.cell_size
  }

  no_points_are_nearer(column.cell, side, parts, built, on_line, tape)
  if rule.slope is some(slope) {
    spec cells = distance(column.cell, side) - rule.setback
    mul_monotonic(
      (column.height - zoning.street_wall) * 1000,
      slope.units * (cells * zoning.cell_size),
      parts,
    )
  }
}

proof fn no_points_are_nearer(cell: Cell, side: Side, parts: Int, a: Point, b: Point, tape: Int) {
  require parts > 0,
    is_in_cell(a, cell, parts),
    is_on_side(b, side, parts),
    is_within_distance(a, b, tape)
  claim distance(cell, side) * parts <= tape

  spec across = gap(cell.x, side.left, side.right) * parts
  spec down = gap(cell.y, side.top, side.bottom) * parts
  spec whole = distance(cell, side) * parts
  prove across <= (a.x - b.x).abs() and down <= (a.y - b.y).abs()
  squares_keep_order(across, a.x - b.x)
  squares_keep_order(down, a.y - b.y)

  // `distance` rounds down, so it's never more than the diagonal of the two gaps.
  prove whole * whole <= across * across + down * down
  squares_keep_order(whole, tape)
}

proof fn squares_keep_order(a: Int, b: Int) {
  require a >= 0
  claim (a <= b or a <= -b) == (a * a <= b * b)
}
