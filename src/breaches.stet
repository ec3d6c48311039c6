// Which limits on height a design breaks, where, and by how much.
part of zoning

pub type Limit = cap | setback(Kind) | plane(Kind)

// In the order that they're reported.
const limits: List<Limit> = [
  :cap,
  :setback(:street),
  :plane(:street),
  :setback(:wide_street),
  :plane(:wide_street),
  :setback(:side),
  :plane(:side),
  :setback(:rear),
  :plane(:rear),
]

// `cells` are over the limit, and `worst` is the first of those that are over it by the most.
pub data Breach { limit: Limit, cells: Size, worst: Cell, excess: Centimeters }

spec fn is_in_setback_of(zoning: Zoning, sides: [Side], kind: Kind, cell: Cell) -> Bool {
  any side in sides { side.kind == kind and is_in_setback(zoning, side, cell) }
}

pub spec fn is_over(zoning: Zoning, sides: [Side], limit: Limit, cell: Cell, height: Int) -> Bool {
  match limit {
    :cap => height > zoning.cap
    :setback(kind) => height > 0 and is_in_setback_of(zoning, sides, kind, cell)
    :plane(kind) => not is_in_setback_of(zoning, sides, kind, cell) and any side in sides {
      side.kind == kind and not is_under_plane(zoning, side, cell, height)
    }
  }
}

// Whether lowering the design by `excess` just meets the limit, and `worst` is the first cell that
// a centimeter less would leave over it.
spec fn is_worst(
  zoning: Zoning,
  sides: [Side],
  limit: Limit,
  design: [Column],
  worst: Cell,
  excess: Int,
) -> Bool {
  every column in design {
    not is_over(zoning, sides, limit, column.cell, column.height - excess)
  }
    and any at, column in design {
      column.cell == worst
        and is_over(zoning, sides, limit, column.cell, column.height - excess + 1)
        and every earlier in design[..at] {
          not is_over(zoning, sides, limit, earlier.cell, earlier.height - excess + 1)
        }
    }
}

pub spec fn Breach.is_true_of(self, zoning: Zoning, sides: [Side], design: [Column]) -> Bool {
  @cells == design.count(column => is_over(zoning, sides, @limit, column.cell, column.height))
    and is_worst(zoning, sides, @limit, design, @worst, @excess)
}

// A lot's sides, to be looked up by kind.
type Boundary { sides: [Side], clusters: List<Cluster> }
  claim every side in @sides {
    any cluster in @clusters { cluster.box.kind == side.kind }
  }
  claim every cluster in @clusters { cluster.is_all_of_its_kind(@sides) }

fn Boundary.of_kind(self, kind: Kind) -> read Cluster? {
  claim if result is some(cluster) {
    cluster.box.kind == kind and cluster.is_all_of_its_kind(@sides)
  } else {
    every side in @sides { side.kind != kind }
  }

  @clusters.first_where(cluster => cluster.box.kind == kind)
}

fn Zoning.breaks(self, boundary: Boundary, limit: Limit, cell: Cell, height: Int) -> Bool {
  claim result == is_over(self, boundary.sides, limit, cell, height)

  match limit {
    :cap => height > @cap
    :setback(kind) => {
      cluster = boundary.of_kind(kind) else return false
      height > 0 and @keeps_clear(cluster, cell)
    }
    :plane(kind) => {
      cluster = boundary.of_kind(kind) else return false
      not @keeps_clear(cluster, cell) and @forbids(cluster, cell, height)
    }
  }
}

// How far a column is over a limit that it breaks.
fn Zoning.excess(self, boundary: Boundary, limit: Limit, column: Column) -> Centimeters {
  proved require is_over(self, boundary.sides, limit, column.cell, column.height)
  claim every drop: Int {
    is_over(self, boundary.sides, limit, column.cell, column.height - drop) == (drop < result)
  }

  match limit {
    :cap => column.height - @cap
    :setback(_) => column.height
    :plane(kind) => {
      cluster = boundary.of_kind(kind) else panic("a plane has a side")
      column.height - @lower(column.height, cluster, column.cell)
    }
  }
}

fn Zoning.breach(self, boundary: Boundary, limit: Limit, design: [Column]) -> Breach? {
  spec sides = boundary.sides
  claim (result is not none)
    == any column in design { is_over(self, sides, limit, column.cell, column.height) }
  claim if result is some(breach) {
    breach.limit == limit and breach.is_true_of(self, sides, design)
  }

  var cells: Size = 0, worst = 0, excess: Centimeters = 0
  for at, column in design {
    invariant cells
      == design[..at].count(done => is_over(self, sides, limit, done.cell, done.height))
    invariant (cells == 0) == (excess == 0) and 0 <= worst and (cells == 0 or worst < at)
    invariant every done in 0..at {
      not is_over(self, sides, limit, design[done].cell, design[done].height - excess)
    }

    invariant if cells > 0 {
      is_over(self, sides, limit, design[worst].cell, design[worst].height - excess + 1)
    }

    invariant every done in 0..worst {
      not is_over(self, sides, limit, design[done].cell, design[done].height - excess + 1)
    }

    proof lower_is_never_worse(self, sides, limit)

    if not @breaks(boundary, limit, column.cell, column.height) { continue }
    cells += 1

    // Measuring is slow beside a slanted side, so it's only done for the worst cell so far.
    if @breaks(boundary, limit, column.cell, column.height - excess) {
      worst = at
      excess = @excess(boundary, limit, column)
    }
  }

  if cells == 0 { return none }
  Breach { limit, cells, worst: design[worst].cell, excess }
}

proof fn lower_is_never_worse(zoning: Zoning, sides: [Side], limit: Limit) {
  claim every cell: Cell, low: Int, high: Int {
    if low <= high and is_over(zoning, sides, limit, cell, low) {
      is_over(zoning, sides, limit, cell, high)
    }
  }
}

pub fn breaches(zoning: Zoning, sides: [Side], design: [Column]) -> List<Breach> {
  // Every broken limit is listed, and no other.
  claim every limit: Limit {
    result.any(breach => breach.limit == limit)
      == any column in design { is_over(zoning, sides, limit, column.cell, column.height) }
  }

  claim every breach in result { breach.is_true_of(zoning, sides, design) }

  boundary = Boundary { sides, clusters: gather(sides) }
  limits.filter_map(limit => zoning.breach(boundary, limit, design))
}

// The neighbors never see a design pass that's above the envelope anywhere, and the owner never
// sees one faulted for its heights that's inside it.
pub proof fn breaches_agree_with_the_envelope(zoning: Zoning, lot: Lot, design: [Column]) {
  require design.size == lot.cells.size
  require every at, column in design { column.cell == lot.cells[at] }
  claim if envelope(zoning, lot) returns allowed
      and breaches(zoning, lot.sides, design) returns found {
    found.is_empty() == every at, column in design { column.height <= allowed[at].height }
  }

  if envelope(zoning, lot) returns allowed {
    prove every at, column in design {
      (column.height <= allowed[at].height) == every limit: Limit {
        not is_over(zoning, lot.sides, limit, column.cell, column.height)
      }
    } by {
      the_limits_are_the_whole_zoning(zoning, lot.sides, column.cell, column.height)
      all_up_to_the_greatest_are_allowed(zoning, lot.sides, allowed[at], column.height)
    }
  }
}

proof fn all_up_to_the_greatest_are_allowed(
  zoning: Zoning,
  sides: [Side],
  greatest: Column,
  height: Int,
) {
  require is_allowed(zoning, sides, greatest.cell, greatest.height)
  require not is_allowed(zoning, sides, greatest.cell, greatest.height + 1)
  claim is_allowed(zoning, sides, greatest.cell, height) == (height <= greatest.height)
}

proof fn the_limits_are_the_whole_zoning(
  zoning: Zoning,
  sides: [Side],
  cell: Cell,
  height: Centimeters,
) {
  claim is_allowed(zoning, sides, cell, height)
    == every limit: Limit { not is_over(zoning, sides, limit, cell, height) }

  prove is_over(zoning, sides, :cap, cell, height) == (height > zoning.cap)
  prove every side in sides {
    if not side_allows(zoning, side, cell, height) {
      is_over(zoning, sides, :setback(side.kind), cell, height)
        or is_over(zoning, sides, :plane(side.kind), cell, height)
    }
  }
}
