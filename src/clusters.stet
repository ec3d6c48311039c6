// A slanted lot line is a staircase of short sides, which are too many to try against every cell.
// So nearby sides are gathered in boxes, and a box that's too far away to matter is passed over.
part of zoning

// Sides of one kind. `box` is the rectangle around them, and a lone side is its own.
type Cluster { box: Side, halves: List<Cluster> }
  claim @halves.size is 0 | 2
  claim every half in @halves { is_inside(half.box, @box) }

spec fn is_inside(inner: Side, outer: Side) -> Bool {
  inner.kind == outer.kind
    and outer.left <= inner.left
    and outer.top <= inner.top
    and inner.right <= outer.right
    and inner.bottom <= outer.bottom
}

spec fn Cluster.has(self, side: Side) -> Bool {
  claim if result { is_inside(side, @box) }

  if @halves.is_empty() { side == @box } else { @halves[0].has(side) or @halves[1].has(side) }
}

spec fn Cluster.is_all_of_its_kind(self, sides: [Side]) -> Bool {
  every side: Side { @has(side) == (sides.has(side) and side.kind == @box.kind) }
}

fn spread(sides: [Side], place: fn(Side) -> Int) -> Int {
  places = sides.map(side => place(side))
  (some(low), some(high)) = (places.min(), places.max()) else panic("a cluster has a side")
  high - low
}

// Splits the sides in half, across the way that their middles are most spread out.
fn Cluster.new(take sides: List<Side>) -> Cluster {
  require not sides.is_empty()
  proved require every side in sides { side.kind == sides[0].kind }
  claim result.box.kind == (old sides)[0].kind
  claim every side: Side { result.has(side) == (old sides).has(side) }

  if sides.size == 1 { return Cluster { box: sides[0], halves: [] } }
  is_wide =
    spread(sides, side => side.left + side.right) > spread(sides, side => side.top + side.bottom)
  sides.sort_by_int(side => if is_wide { side.left + side.right } else { side.top + side.bottom })
  first = Cluster(copy sides[..sides.size / 2])
  second = Cluster(copy sides[sides.size / 2..])
  box = Side {
    kind: first.box.kind,
    left: min(first.box.left, second.box.left),
    top: min(first.box.top, second.box.top),
    right: max(first.box.right, second.box.right),
    bottom: max(first.box.bottom, second.box.bottom),
  }

  Cluster { box, halves: [first, second] }
}

// A cluster for each kind of side that the lot has.
fn gather(sides: [Side]) -> List<Cluster> {
  claim every side: Side {
    sides.has(side) == any cluster in result { cluster.has(side) }
  }

  claim every cluster in result { cluster.is_all_of_its_kind(sides) }

  var clusters = List<Cluster>()
  for kind in Kind.all {
    alike = sides.filter(side => side.kind == kind)
    if not alike.is_empty() { clusters.push(Cluster(alike)) }
  }

  clusters
}

// Calls `search` with the nearer half and then the farther. The nearer one's limits usually settle
// the answer, or rule out the other's.
inline fn Cluster.nearer_first<T>(self, cell: Cell, search: fn(Cluster, Cluster) -> T) -> T {
  (first, second) = (@halves[0], @halves[1])
  if squared_distance(cell, first.box) <= squared_distance(cell, second.box) {
    search(first, second)
  } else {
    search(second, first)
  }
}

// Whether any of the sides objects to the cell. It stops at the first that does, so it's much
// quicker than finding the strictest. A box has to object whenever a side in it does.
fn Cluster.any_side(self, cell: Cell, objects: fn(Side) -> Bool) -> Bool {
  proved require every side: Side, box: Side {
    if is_inside(side, box) and objects(side) { objects(box) }
  }

  claim result == any side: Side { @has(side) and objects(side) }

  if not objects(@box) { return false }
  if @halves.is_empty() { return true }
  @nearer_first(cell, (near, far) => near.any_side(cell, objects) or far.any_side(cell, objects))
}

// Whether the cell is in the setback of any of the cluster's sides.
fn Zoning.keeps_clear(self, cluster: Cluster, cell: Cell) -> Bool {
  claim result == any side: Side { cluster.has(side) and is_in_setback(self, side, cell) }

  // Comparing the squares saves a square root for each box.
  setback = @rule(cluster.box.kind).setback
  cluster.any_side(cell, side => squared_distance(cell, side) < setback * setback)
}

// Whether any of the cluster's sides forbids a height.
fn Zoning.forbids(self, cluster: Cluster, cell: Cell, height: Int) -> Bool {
  claim result == any side: Side {
    cluster.has(side) and not side_allows(self, side, cell, height)
  }

  proof no_side_is_stricter_than_its_box(self, cell, height)
  cluster.any_side(cell, side => @limit(side, cell) is some(limit) and limit < height)
}

// Lowers a height just enough to meet the limits of the cluster's sides.
fn Zoning.lower(self, height: Centimeters, cluster: Cluster, cell: Cell) -> Centimeters {
  claim result <= height
  claim every side: Side {
    if cluster.has(side) { side_allows(self, side, cell, result) }
  }

  claim result == height or any side: Side {
    cluster.has(side) and not side_allows(self, side, cell, result + 1)
  }

  proof no_side_is_stricter_than_its_box(self, cell, height)
  limit = @limit(cluster.box, cell) else return height
  if limit >= height { return height }
  if cluster.halves.is_empty() { return limit }
  cluster.nearer_first(cell, (near, far) => @lower(@lower(height, near, cell), far, cell))
}

// This is why a search may pass over all the sides in a box that allows the height.
proof fn no_side_is_stricter_than_its_box(zoning: Zoning, cell: Cell, height: Int) {
  claim every side: Side, box: Side {
    if is_inside(side, box) and side_allows(zoning, box, cell, height) {
      side_allows(zoning, side, cell, height)
    }
  } by {
    prove distance(cell, box) <= distance(cell, side)
  }
}
