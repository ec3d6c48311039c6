// Which limits on height a design breaks, where, and by how much.
part of zoning

pub type Limit = cap | setback(Kind) | plane(Kind)

// In the order that they're reported.
const limits: List<Limit> = [
  :cap,
  :setback(:street),
  :plane(:street),
  :setback(:wide_street),
  :plane(:wide_street),
  :setback(:side),
  :plane(:side),
  :setback(:rear),
  :plane(:rear),
]

// `cells` are over the limit, and `worst` is the first of those that are over it by the most.
pub data Breach { limit: Limit, cells: Size, worst: Cell, excess: Centimeters }

// Whether the cell is in the setback of any of the cluster's sides.
fn Zoning.keeps_clear(self, cluster: Cluster, cell: Cell) -> Bool {
  if distance(cell, cluster.box) >= @rule(cluster.box.kind).setback { return false }
  cluster.halves.is_empty()
    or @keeps_clear(cluster.halves[0], cell)
    or @keeps_clear(cluster.halves[1], cell)
}

// How far a column is over one limit, or 0 if it meets it.
fn Zoning.excess(self, clusters: [Cluster], limit: Limit, column: Column) -> Centimeters {
  (cell, height) = (column.cell, column.height)
  match limit {
    :cap => max(height - @cap, 0)
    :setback(kind) => {
      cluster = clusters.first_where(each => each.box.kind == kind) else return 0
      if @keeps_clear(cluster, cell) { height } else { 0 }
    }
    :plane(kind) => {
      cluster = clusters.first_where(each => each.box.kind == kind) else return 0
      if @keeps_clear(cluster, cell) { 0 } else { height - @lower(height, cluster, cell) }
    }
  }
}

fn Zoning.breach(self, clusters: [Cluster], limit: Limit, design: [Column]) -> Breach? {
  excesses = design.map(column => @excess(clusters, limit, column))
  excess = try excesses.max()
  if excess == 0 { return none }
  worst = excesses.find(excess) else panic("the greatest is one of them")
  Breach { limit, cells: excesses.count(each => each > 0), worst: design[worst].cell, excess }
}

pub fn breaches(zoning: Zoning, sides: [Side], design: [Column]) -> List<Breach> {
  clusters = gather(sides)
  limits.filter_map(limit => zoning.breach(clusters, limit, design))
}
