// Generated commands, and a slow, plain model of their heights and of what they print. It uses none
// of the program's code.
import random

const letters = "SWIR"
const kinds: List<Text> = ["street", "wide street", "side", "rear"]

// Each cell's height, by its place from the lot's top left corner.
pub type Heights = Map<(Int, Int), Int>

// A drawn plan, with the options to run it under. Slopes are in thousandths.
pub data Case {
  rows: List<List<u8>>,
  street_wall: Int,
  cap: Int,
  cell_size: Int,
  floor_height: Int,
  street_setback: Int,
  side_setback: Int,
  rear_setback: Int,
  street_slope: Int,
  wide_slope: Int?,
  side_slope: Int?,
  rear_slope: Int?,
}

// Overlaps a few rectangles, which makes ells and crosses, and leaves a few holes in them.
fn draw_cells(edit rng: random.Rng) -> List<List<u8>> {
  (width, depth) = (rng.between(8, 26), rng.between(8, 26))
  var rows = List.filled(depth, List.filled(width, u8(' ')))
  for _ in 0..rng.below(3) { rows[rng.below(depth)][rng.below(width)] = '.' }

  for _ in 0..rng.between(1, 4) {
    (left, top) = (rng.between(1, width / 2), rng.between(1, depth / 2))
    (right, bottom) = (rng.between(width / 2, width - 2), rng.between(depth / 2, depth - 2))
    for y in top..=bottom {
      for x in left..=right {
        if (x, y) == (left, top) or not rng.chance(0.003) { rows[y][x] = '#' }
      }
    }
  }

  rows
}

// Puts a letter beside each cell. Most follow the way that the edge faces, so that sides are long.
fn mark_edges(edit rows: List<List<u8>>, edit rng: random.Rng) {
  for (dx, dy) in [(0, -1), (1, 0), (0, 1), (-1, 0)] {
    usual = rng.below(letters.size)
    for y in 1..rows.size - 1 {
      for x in 1..rows[y].size - 1 {
        if rows[y][x] != '#' or rows[y + dy][x + dx] is not ' ' | '.' { continue }
        rows[y + dy][x + dx] =
          letters[if rng.chance(0.1) { rng.below(letters.size) } else { usual }]
      }
    }
  }
}

fn some_slope(edit rng: random.Rng) -> Int? {
  if rng.chance(0.7) { rng.below(2500) } else { none }
}

pub fn Case.new(seed: u16) -> Case {
  var rng = random.new(seed), rows = draw_cells(edit rng)
  mark_edges(edit rows, edit rng)
  Case {
    rows,
    street_wall: rng.below(700),
    cap: rng.between(500, 2500),
    cell_size: rng.between(1, 300),
    floor_height: rng.between(100, 400),
    street_setback: rng.below(5) / 2,
    side_setback: rng.below(5) / 2,
    rear_setback: rng.below(5) / 2,
    street_slope: rng.below(2500),
    wide_slope: some_slope(edit rng),
    side_slope: some_slope(edit rng),
    rear_slope: some_slope(edit rng),
  }
}

pub fn Case.plan(self) -> Text { @rows.map(row => "{row.utf8_lossy().trim_end()}\n").join("") }

fn slope_option(name: Str, slope: Int?) -> Text {
  thousandths = slope else return ""
  " --{name}-slope {thousandths / 1000}.{(thousandths % 1000).zero_pad(3)}"
}

pub fn Case.options(self) -> Text {
  "--street-wall {@street_wall} --cap {@cap} --cell-size {@cell_size}"
    + " --floor-height {@floor_height} --street-setback {@street_setback}"
    + " --side-setback {@side_setback} --rear-setback {@rear_setback}"
    + slope_option("street", @street_slope)
    + slope_option("wide", @wide_slope)
    + slope_option("side", @side_slope)
    + slope_option("rear", @rear_slope)
}

// Works from the plan alone: it takes each edge between a # and a letter by itself, tries both
// of its ends against the cell's four corners, and returns the whole cells to the nearest.
fn distance(rows: [List<u8>], x: Int, y: Int, letter: u8) -> Int? {
  var squares = List<Int>()
  for v in 1..rows.size - 1 {
    for u in 1..rows[v].size - 1 {
      if rows[v][u] != '#' { continue }
      var ends = List<(Int, Int)>()
      if rows[v - 1][u] == letter { ends.extend([(u, v), (u + 1, v)]) }
      if rows[v + 1][u] == letter { ends.extend([(u, v + 1), (u + 1, v + 1)]) }
      if rows[v][u - 1] == letter { ends.extend([(u, v), (u, v + 1)]) }
      if rows[v][u + 1] == letter { ends.extend([(u + 1, v), (u + 1, v + 1)]) }
      for (p, q) in ends {
        for (a, b) in [(x, y), (x + 1, y), (x, y + 1), (x + 1, y + 1)] {
          squares.push((p - a).pow(2) + (q - b).pow(2))
        }
      }
    }
  }

  F64(try squares.min()).sqrt().floor().to_int()
}

// What one kind of side asks for. The slope is in thousandths.
pub data Rule { setback: Int, slope: Int? }

// A drawn plan and its zoning, which has a rule for each of `letters`. Unlike the command line, it
// can give a wide street its own setback, and a street no plane.
pub data Site { rows: [List<u8>], street_wall: Int, cap: Int, cell_size: Int, rules: List<Rule> }

// The limits that apply to a cell, by their names.
fn Site.limits(self, x: Int, y: Int) -> Map<Text, Int> {
  var limits = Map<Text, Int>()
  limits["cap"] = @cap
  for at, rule in @rules {
    cells = distance(@rows, x, y, letters[at]) else continue
    if cells < rule.setback {
      limits["{kinds[at]} setback"] = 0
    } else if rule.slope is some(rise) {
      limits["{kinds[at]} plane"] = @street_wall + (cells - rule.setback) * @cell_size * rise / 1000
    }
  }

  limits
}

pub fn Site.height(self, x: Int, y: Int) -> Int { @limits(x, y).values().sorted()[0] }

fn Case.site(self) -> Site {
  rules: List<Rule> = [
    Rule { setback: @street_setback, slope: @street_slope },
    Rule { setback: @street_setback, slope: @wide_slope else @street_slope },
    Rule { setback: @side_setback, slope: @side_slope },
    Rule { setback: @rear_setback, slope: @rear_slope },
  ]
  Site { rows: @rows, street_wall: @street_wall, cap: @cap, cell_size: @cell_size, rules }
}

// The plan's first column and first line that have a cell.
pub fn Case.corner(self) -> (Int, Int) {
  left = @rows.filter_map(row => row.find('#')).min() else panic("a case has a cell")
  top = @rows.find_where(row => row.has('#')) else panic("a case has a cell")
  (left, top)
}

pub fn Case.heights(self) -> Heights {
  (left, top) = @corner()
  var heights = Map<(Int, Int), Int>()
  for y, row in @rows {
    for x, square in row {
      if square == '#' { heights[(x - left, y - top)] = @site().height(x, y) }
    }
  }

  heights
}

// A design for the lot. Its cells are empty, low or just at their limit, and then none, a few or
// many of them are raised. Round heights make ties.
pub fn Case.design(self, seed: u16) -> Heights {
  var rng = random.new(seed), design = Map<(Int, Int), Int>()
  raised = [0.0, 0.01, 0.5][rng.below(3)]
  for cell, allowed in @heights() {
    design[cell] = if rng.chance(raised) {
      [allowed + 1, allowed + 100, 3000][rng.below(3)]
    } else {
      [0, rng.between(0, allowed), allowed][rng.below(3)]
    }
  }

  design
}

// The report's lines on the heights that a design breaks.
fn Case.breaches(self, design: Heights) -> List<Text> {
  (left, top) = @corner()
  var over = Map<Text, List<(Int, Int, Int)>>()
  for (x, y), height in design {
    for name, limit in @site().limits(left + x, top + y) {
      if height > limit {
        over.get_or_insert(name, []).push((limit - height, y + 1, x + 1))
      }
    }
  }

  var names: List<Text> = ["cap"]
  for kind in kinds { names.extend(["{kind} setback", "{kind} plane"]) }

  names.filter_map(name => {
    cells = try over.get(name)
    (room, row, column) = cells.sorted()[0]
    count = if cells.size == 1 { "1 cell" } else { "{cells.size} cells" }
    "breaks {name} on {count}, by up to {-room} cm (row {row}, column {column})"
  })
}

pub fn csv(heights: Heights) -> Text {
  width = 1 + (heights.keys().map(((x, _)) => x).max() else 0)
  depth = 1 + (heights.keys().map(((_, y)) => y).max() else 0)
  var grid = List.filled(depth, List.filled(width, Text()))
  for (x, y), height in heights { grid[y][x] = "{height}" }
  grid.map(row => row.join(",") + "\n").join("")
}

fn Case.area(self, cells: Int) -> Text {
  area = cells * @cell_size * @cell_size
  (F64(area) / 10_000).to_fixed(if area % 100 == 0 { 2 } else { 4 })
}

// The table's lines, with one space between their words.
pub fn Case.floor_table(self, heights: Heights) -> List<Text> {
  var lines: List<Text> = ["floor from cm to cm cells area m²"], level = 0, total = 0
  loop {
    ceiling = level + @floor_height
    cells = heights.values().count(height => height >= ceiling)
    if cells == 0 { return lines + ["total {total} {@area(total)}"] }
    lines.push("{lines.size} {level} {ceiling} {cells} {@area(cells)}")
    total += cells
    level = ceiling
  }
}

// Counts up to the least thousandths of the lot's cells that hold this many.
fn share(cells: Int, lot_cells: Int) -> Int {
  var thousandths = 0
  while thousandths * lot_cells < cells * 1000 { thousandths += 1 }
  thousandths
}

// Takes cells away until what's left is within the limit, if there is one.
fn excess(cells: Int, lot_cells: Int, limit: Int?) -> Int {
  thousandths = limit else return 0
  var left = cells
  while left * 1000 > thousandths * lot_cells { left -= 1 }
  cells - left
}

fn as_ratio(thousandths: Int) -> Text { (F64(thousandths) / 1000).to_fixed(3) }

pub fn as_percent(thousandths: Int) -> Text { (F64(thousandths) / 10).to_fixed(1) }

pub type Permille = Int where 0 <= it <= 1000

// The envelope with its lowest cells left open, one at a time, until what's left is within the
// coverage.
pub fn Case.building_within(self, coverage: Permille) -> Heights {
  var heights = @heights()
  lowest_first = heights.keys().sorted_by(cell => heights[cell])
  for cell in lowest_first[..excess(heights.size, heights.size, coverage)] { heights[cell] = 0 }
  heights
}

// The lines that are printed under a coverage, without a design.
pub fn Case.coverage_report(self, coverage: Permille) -> List<Text> {
  building = @building_within(coverage)
  allowed = building.size - excess(building.size, building.size, coverage)
  @floor_table(building) + ["", "coverage allows {@area(allowed)} m² of {@area(building.size)} m²"]
}

fn Case.floor_cells(self, design: Heights) -> Int {
  design.values().sum(height => height / @floor_height)
}

fn built_cells(design: Heights) -> Int { design.values().count(height => height > 0) }

// The limits on a design as a whole, in thousandths of the lot.
pub data Density { ratio: Int?, coverage: Int? }

// How many thousandths below the design's own share a limit is.
pub type Shortfall = Int where -2 <= it <= 40

// Limits that the design just meets, or misses by a little.
pub fn Case.density(
  self,
  design: Heights,
  ratio_short: Shortfall?,
  coverage_short: Shortfall?,
) -> Density {
  ratio = share(@floor_cells(design), design.size)
  coverage = share(built_cells(design), design.size)
  Density {
    ratio: ratio_short.map(short => max(ratio - short, 0)),
    coverage: coverage_short.map(short => (coverage - short).clamp(0, 1000)),
  }
}

// Each begins with a space.
pub fn Density.options(self) -> Text {
  var options = ""
  if @ratio is some(limit) { options += " --far {as_ratio(limit)}" }
  if @coverage is some(limit) { options += " --coverage {as_percent(limit)}" }
  options
}

// The lines that are printed for a design.
pub fn Case.report(self, design: Heights, density: Density) -> List<Text> {
  (floor_cells, ground_cells) = (@floor_cells(design), built_cells(design))
  var broken = @breaches(design)
  for (name, cells) in [
    ("floor area ratio", excess(floor_cells, design.size, density.ratio)),
    ("coverage", excess(ground_cells, design.size, density.coverage)),
  ] {
    if cells > 0 { broken.push("breaks {name} by {@area(cells)} m²") }
  }

  measures: List<Text> = [
    "",
    "lot area: {@area(design.size)} m²",
    "floor area ratio: {as_ratio(share(floor_cells, design.size))}",
    "coverage: {as_percent(share(ground_cells, design.size))}%",
  ]
  verdict: Text = if broken.is_empty() { "complies" } else { "does not comply" }
  @floor_table(design) + measures + broken + [verdict]
}

// Flat or empty envelopes would let the tests that use these cases pass without trying much.
test "most cases have a roof with several heights" {
  cases = List.filled_by(40, seed => Case(u16(seed)))
  expect cases.count(case => Set.of(case.heights().values()).size >= 4) > 20
}

test "some designs comply, and between them the others break every limit" {
  reports = List.filled_by(40, seed => Case(u16(seed)).breaches(Case(u16(seed)).design(u16(seed))))
  expect 5 < reports.count(lines => lines.is_empty()) < 35
  expect Set.of(reports.flat_map(lines => lines.map(line => Text(line.cut_text(" on ").0)))).size
    == 9
}
