// Which limits on height a design breaks, where, and by how much.
part of zoning

pub type Limit = cap | setback(Kind) | plane(Kind)

// In the order that they're reported.
const limits: List<Limit> = [
  :cap,
  :setback(:street),
  :plane(:street),
  :setback(:wide_street),
  :plane(:wide_street),
  :setback(:side),
  :plane(:side),
  :setback(:rear),
  :plane(:rear),
]

// `cells` are over the limit, and `worst` is the first of those that are over it by the most.
pub data Breach { limit: Limit, cells: Size, worst: Cell, excess: Centimeters }

// Whether the cell is in the setback of any of the cluster's sides.
fn Zoning.keeps_clear(self, cluster: Cluster, cell: Cell) -> Bool {
  if distance(cell, cluster.box) >= @rule(cluster.box.kind).setback { return false }
  cluster.halves.is_empty()
    or @keeps_clear(cluster.halves[0], cell)
    or @keeps_clear(cluster.halves[1], cell)
}

// Whether any of the cluster's sides forbids a height. It stops at the first that does, so it's
// much quicker than finding the strictest.
fn Zoning.forbids(self, cluster: Cluster, cell: Cell, height: Int) -> Bool {
  limit = @limit(cluster.box, cell) else return false
  if limit >= height { return false }
  if cluster.halves.is_empty() { return true }
  (first, second) = (cluster.halves[0], cluster.halves[1])
  if squared_distance(cell, first.box) <= squared_distance(cell, second.box) {
    @forbids(first, cell, height) or @forbids(second, cell, height)
  } else {
    @forbids(second, cell, height) or @forbids(first, cell, height)
  }
}

fn Zoning.breaks(self, clusters: [Cluster], limit: Limit, cell: Cell, height: Int) -> Bool {
  match limit {
    :cap => height > @cap
    :setback(kind) => {
      cluster = clusters.first_where(each => each.box.kind == kind) else return false
      height > 0 and @keeps_clear(cluster, cell)
    }
    :plane(kind) => {
      cluster = clusters.first_where(each => each.box.kind == kind) else return false
      not @keeps_clear(cluster, cell) and @forbids(cluster, cell, height)
    }
  }
}

// How far a column is over a limit that it breaks.
fn Zoning.excess(self, clusters: [Cluster], limit: Limit, column: Column) -> Centimeters {
  match limit {
    :cap => column.height - @cap
    :setback(_) => column.height
    :plane(kind) => {
      cluster = clusters.first_where(each => each.box.kind == kind) else panic("a plane has a side")
      column.height - @lower(column.height, cluster, column.cell)
    }
  }
}

fn Zoning.breach(self, clusters: [Cluster], limit: Limit, design: [Column]) -> Breach? {
  var cells: Size = 0, worst: Cell? = none, excess: Centimeters = 0
  for column in design {
    if not @breaks(clusters, limit, column.cell, column.height) { continue }
    cells += 1

    // Measuring is slow beside a slanted side, so it's only done for a cell that's the worst so
    // far.
    if @breaks(clusters, limit, column.cell, column.height - excess) {
      worst = column.cell
      excess = @excess(clusters, limit, column)
    }
  }

  Breach { limit, cells, worst: try worst, excess }
}

pub fn breaches(zoning: Zoning, sides: [Side], design: [Column]) -> List<Breach> {
  clusters = gather(sides)
  limits.filter_map(limit => zoning.breach(clusters, limit, design))
}
