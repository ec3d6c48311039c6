// The picture's map. A cell is one unit wide on it, and the lot's top left corner is at 0, 0.
part of picture

// The square of ground that the map shows.
data Frame { corner: Vec2, size: F32 }

fn Frame.holds(self, at: Vec2) -> Bool {
  offset = at - @corner
  0 <= offset.x <= @size and 0 <= offset.y <= @size
}

// How far a block's shadow is drawn. A longer one is cut off well outside the map.
fn Frame.reach(self, height: Centimeters, relief: Relief) -> Vec2 {
  relief.shadow(height, 2 * @size)
}

// Fits the lot and its shadow, unless that's so long that the lot would be hard to see. If a cell
// is too high, the shadow matters more, since its far end is what the zoning wouldn't allow.
fn frame_around(field: Field, relief: Relief, is_too_high: Bool) -> Frame {
  lot = vec2(F32(field.right - field.left), F32(field.bottom - field.top))
  longest = lot.max_abs_component() * if is_too_high { 5 } else { 0.6 }
  shadow = relief.shadow(relief.tallest, longest)
  size = (lot + shadow.abs()).max_abs_component() * 1.12
  Frame { corner: (lot + shadow - vec2(size, size)) / 2, size }
}

// Neighbors in a row that share a value, which are drawn as one shape.
data Run<T> { x: Int, y: Int, width: Int, value: T }

fn runs<T: Equal + Copy>(
  field: Field,
  columns: [Column],
  value_of: fn(Column) -> T,
) -> List<Run<T>> {
  var found = List<Run<T>>()
  for column in columns {
    (x, y) = (column.cell.x - field.left, column.cell.y - field.top)
    value = value_of(column)
    if found.last() is some(run) and run.y == y and run.x + run.width == x and run.value == value {
      found[found.size - 1].width += 1
    } else {
      found.push(Run { x, y, width: 1, value })
    }
  }

  found
}

fn rectangle<T>(run: Run<T>, fill: Str) -> Html {
  """
    <rect x="{run.x}" y="{run.y}" width="{run.width}" height="1" fill="{fill}"/>
    """
}

// A browser's time for one path grows much faster than its pieces, so a long one is split up.
fn paths(pieces: [Text]) -> List<Html> { pieces.chunks(1000).map(chunk => path_of(chunk.join(""))) }

fn path_of(outline: Str) -> Html {
  """
    <path d="{outline}" vector-effect="non-scaling-stroke"/>
    """
}

fn point(at: Vec2) -> Text { "{at.x.to_fixed(2)} {at.y.to_fixed(2)}" }

// Pieces of a path along the building's outer walls.
fn walls(field: Field, columns: [Column]) -> List<Text> {
  var pieces = List<Text>()
  for column in columns {
    if column.height == 0 { continue }
    for (dx, dy) in [(0, -1), (1, 0), (0, 1), (-1, 0)] {
      if field.at(column.cell.x + dx, column.cell.y + dy) is some(height) and height > 0 {
        continue
      }

      (x, y) = (column.cell.x - field.left + max(dx, 0), column.cell.y - field.top + max(dy, 0))
      pieces.push("M{x} {y}{if dx == 0 { "h" } else { "v" }}1")
    }
  }

  pieces
}

// A scene, and what its map's layers share.
data SiteMap {
  columns: [Column],
  sides: [Side],
  field: Field,
  levels: List<Run<Centimeters>>,
  relief: Relief,
  frame: Frame,
}

fn SiteMap.new(scene: Scene, is_too_high: Bool) -> SiteMap {
  columns = scene.columns
  field = Field(columns)
  levels = runs(field, columns, column => column.height)
  relief = Relief { sun: scene.sun, cell_size: scene.cell_size, tallest: floors.tallest(columns) }
  frame = frame_around(field, relief, is_too_high)
  SiteMap { columns, sides: scene.sides, field, levels, relief, frame }
}

// Every block is on the map, so all of its shadow is if the far end is.
fn SiteMap.shadow_runs_off(self) -> Bool {
  not @levels.all(run => {
    end = vec2(F32(run.x), F32(run.y)) + @frame.reach(run.value, @relief)
    @frame.holds(end) and @frame.holds(end + vec2(F32(run.width), 1))
  })
}

fn SiteMap.yards(self) -> List<Html> {
  @levels.filter(run => run.value == 0).map(run => rectangle(run, yard_color))
}

fn SiteMap.roofs(self) -> List<Html> {
  colors = runs(@field, @columns, column => {
    @relief.roof_color(@field, column.cell.x, column.cell.y).map(color => css(color))
  })

  colors.filter_map(run => rectangle(run, try run.value))
}

// Pieces of a path, which sweep each block from its corner nearest the sun to its shadow's end.
fn SiteMap.ground_shadow(self, levels: [Run<Centimeters>]) -> List<Text> {
  // Every block starts at the same corner, so that they wind the same way and overlaps stay filled.
  sun = @relief.sun.bearing()
  var pieces = List<Text>()
  for run in levels {
    if run.value == 0 { continue }
    (x, width) = if sun.x <= 0 { (run.x, run.width) } else { (run.x + run.width, -run.width) }
    (y, depth) = if sun.y <= 0 { (run.y, 1) } else { (run.y + 1, -1) }
    reach = @frame.reach(run.value, @relief)
    pieces.push("M{x} {y}h{width}l{point(reach)}v{depth}h{-width}l{point(-reach)}z")
  }

  pieces
}

fn SiteMap.lot_line(self, side: Side) -> Html {
  (_, color) = side_style(side.kind)
  path = "M{side.left - @field.left} {side.top - @field.top}h{side.right - side.left}v{side.bottom - side.top}"
  """
    <path d="{path}" stroke="{color}" vector-effect="non-scaling-stroke"/>
    """
}

// Pictures that are pasted into one web page share their ids, and the first element with an id
// stands for all. So an element that differs between pictures is numbered by what it depends on.
// The hash has 64 bits and an Int has room for 63, so one is shifted out.
fn id_number(contents: Str) -> Int { Int(xxh.xxh64(contents) >> 1) }

// The extra shadow is on the ground that the design shades, and the envelope would neither cover
// nor shade. Only a cell that's too high can cast one. The envelope's shadow takes in the ground
// that it covers.
fn SiteMap.extra_shadow(self, over: [Column], envelope: [Column]) -> Html {
  cast = @ground_shadow(runs(@field, over, column => column.height))
  allowed = @ground_shadow(runs(@field, envelope, column => column.height))
  (x, y, size) = (@frame.corner.x, @frame.corner.y, @frame.size)
  mask: Html = """
    <path d="M{x} {y}h{size}v{size}h{-size}z" fill="#fff"/>
    <g fill="#000" shape-rendering="crispEdges">{paths(allowed)}</g>
    """
  number = id_number(mask.text())
  """
    <mask id="beyond-{number}" maskUnits="userSpaceOnUse" x="{x}" y="{y}" width="{size}" height="{size}">
    {mask}
    </mask>
    <g mask="url(#beyond-{number})" fill="{extra_shadow_color}" shape-rendering="crispEdges">{paths(cast)}</g>
    """
}

// Hatches the built cells of `over`. They're outlined too, since a small one can fall between two
// stripes.
fn SiteMap.hatching(self, over: [Column]) -> Html {
  field = Field(over)
  blocks = runs(field, over, column => column.height > 0)
    .filter(run => run.value)
    .map(run => "M{run.x} {run.y}h{run.width}v1h{-run.width}z")
  pixel = @frame.size / F32(map_pixels)
  number = id_number("{pixel}")
  """
    {stripes("hatch-{number}", pixel)}
    <g opacity="{hatching_opacity}" shape-rendering="crispEdges">
    <g fill="url(#hatch-{number})">{paths(blocks)}</g>
    <g stroke="{fault_color}" stroke-width="2" stroke-linecap="square">{paths(walls(field, over))}</g>
    </g>
    """
}

// A design adds two layers: `on_ground` goes under the building, and `on_roofs` over everything.
fn SiteMap.draw(self, on_ground: Html = "", on_roofs: Html = "") -> Html {
  view = "{@frame.corner.x} {@frame.corner.y} {@frame.size} {@frame.size}"
  """
    <svg width="{map_pixels}" height="{map_pixels}" viewBox="{view}">
    <g shape-rendering="crispEdges">{@yards()}</g>
    <g fill="{shadow_color}" opacity="{shadow_opacity}" shape-rendering="crispEdges">{paths(@ground_shadow(@levels))}</g>{on_ground}
    <g shape-rendering="crispEdges">{@roofs()}</g>
    <g stroke="{ink}" shape-rendering="crispEdges">{paths(walls(@field, @columns))}</g>
    <g stroke-width="4" stroke-linecap="round">{@sides.map(side => @lot_line(side))}</g>{on_roofs}
    </svg>
    """
}
