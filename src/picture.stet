// Draws the hillshaded envelope, or a design, as an SVG map with a legend. On the map, a cell is
// one unit wide, and the lot's top left corner is at 0, 0.
import markup
import shading { Rgb, Vec2, vec2 }
import xxh
import ./fields { Field }
import ./lots { Kind, Side }
import ./relief { Relief, Sun, ramp }
import ./reviews { Review }
import ./zoning { Centimeters, Column }

const map_pixels = 720
const line_pixels = 20  // from one line of the legend to the next
const paper = "#f7f4ee"
const ink = "#2b2f38"
const shadow_color = "#27325c"
const shadow_opacity = 0.24
const yard_color = "#dbe3c9"
const extra_shadow_color = "#7d70dc"
const fault_color = "#c800b4"  // for the hatching, and a verdict against the design
const hatching_opacity = 0.8

// What a design is judged against, and how it stands. The envelope has the design's cells.
pub data Proposal { envelope: [Column], review: read Review }

table Subject | title: Str          | heights: Str      | no_heights: Str        | yard: Str {
  envelope    | "Zoning envelope"   | "Allowed height"  | "Nothing may be built" | "Kept clear"
  design      | "Proposed building" | "Proposed height" | "Nothing is proposed"  | "Not built on"
}

table side_style(kind: Kind) -> (Str, Str) {
  :street      => ("Street", "#59606e")
  :wide_street => ("Wide street", "#1c2029")
  :side        => ("Side", "#3f7fbf")
  :rear        => ("Rear", "#a2569c")
}

fn css(color: Rgb) -> Text {
  "#" + color.opaque().to_packed().le_bytes()[..3].map(byte => Int(byte).hex(2)).join("")
}

type Meters = Decimal(3)

fn meters(millimeters: Int) -> Text {
  "{Meters.units(millimeters).text().without_trailing_zeros()} m"
}

fn degrees(angle: F32) -> Text { "{angle.to_fixed(2).without_trailing_zeros()}°" }

// Neighbors in a row that share a value, which are drawn as one shape.
data Run<T> { x: Int, y: Int, width: Int, value: T }

fn runs<T: Equal + Copy>(
  field: Field,
  columns: [Column],
  value_of: fn(Column) -> T,
) -> List<Run<T>> {
  var found = List<Run<T>>()
  for column in columns {
    (x, y) = (column.cell.x - field.left, column.cell.y - field.top)
    value = value_of(column)
    if found.last() is some(run) and run.y == y and run.x + run.width == x and run.value == value {
      found[found.size - 1].width += 1
    } else {
      found.push(Run { x, y, width: 1, value })
    }
  }

  found
}

fn rectangle<T>(run: Run<T>, fill: Str) -> Html {
  """
    <rect x="{run.x}" y="{run.y}" width="{run.width}" height="1" fill="{fill}"/>
    """
}

fn yards(levels: [Run<Centimeters>]) -> List<Html> {
  levels.filter(run => run.value == 0).map(run => rectangle(run, yard_color))
}

fn roofs(field: Field, columns: [Column], relief: Relief) -> List<Html> {
  colors = runs(field, columns, column => {
    relief.roof_color(field, column.cell.x, column.cell.y).map(color => css(color))
  })

  colors.filter_map(run => rectangle(run, try run.value))
}

// A browser's time for one path grows much faster than its pieces, so a long one is split up.
fn paths(pieces: [Text]) -> List<Html> { pieces.chunks(1000).map(chunk => path_of(chunk.join(""))) }

fn path_of(outline: Str) -> Html {
  """
    <path d="{outline}" vector-effect="non-scaling-stroke"/>
    """
}

// Pieces of a path, which sweep each block from its corner nearest the sun to its shadow's end.
fn ground_shadow(levels: [Run<Centimeters>], relief: Relief, frame: Frame) -> List<Text> {
  // Every block starts at the same corner, so that they wind the same way and overlaps stay filled.
  sun = relief.sun.bearing()
  var pieces = List<Text>()
  for run in levels {
    if run.value == 0 { continue }
    (x, width) = if sun.x <= 0 { (run.x, run.width) } else { (run.x + run.width, -run.width) }
    (y, depth) = if sun.y <= 0 { (run.y, 1) } else { (run.y + 1, -1) }
    reach = frame.reach(run.value, relief)
    pieces.push("M{x} {y}h{width}l{point(reach)}v{depth}h{-width}l{point(-reach)}z")
  }

  pieces
}

fn point(at: Vec2) -> Text { "{at.x.to_fixed(2)} {at.y.to_fixed(2)}" }

// Pieces of a path along the building's outer walls.
fn walls(field: Field, columns: [Column]) -> List<Text> {
  var pieces = List<Text>()
  for column in columns {
    if column.height == 0 { continue }
    for (dx, dy) in [(0, -1), (1, 0), (0, 1), (-1, 0)] {
      if field.at(column.cell.x + dx, column.cell.y + dy) is some(height) and height > 0 {
        continue
      }

      (x, y) = (column.cell.x - field.left + max(dx, 0), column.cell.y - field.top + max(dy, 0))
      pieces.push("M{x} {y}{if dx == 0 { "h" } else { "v" }}1")
    }
  }

  pieces
}

// Pictures that are pasted into one web page share their ids, and the first element with an id
// stands for all. So an element that differs between pictures is numbered by what it depends on.
fn id_number(contents: Str) -> Int { Int(xxh.xxh64(contents) >> 1) }

// The design, with only the cells that are above their allowed height left standing.
fn too_high(design: [Column], envelope: [Column]) -> List<Column> {
  List.filled_by(design.size, at => {
    column = design[at]
    if column.height > envelope[at].height { column } else { Column { ..column, height: 0 } }
  })
}

// The extra shadow is on the ground that the design shades, and the envelope would neither cover
// nor shade. Only a cell that's too high can cast one. The envelope's shadow takes in the ground
// that it covers.
fn extra_shadow(over: [Column], envelope: [Column], relief: Relief, frame: Frame) -> Html {
  field = Field(envelope)
  cast = ground_shadow(runs(field, over, column => column.height), relief, frame)
  allowed = ground_shadow(runs(field, envelope, column => column.height), relief, frame)
  (x, y, size) = (frame.corner.x, frame.corner.y, frame.size)
  mask: Html = """
    <path d="M{x} {y}h{size}v{size}h{-size}z" fill="#fff"/>
    <g fill="#000" shape-rendering="crispEdges">{paths(allowed)}</g>
    """
  number = id_number(mask.text())
  """
    <mask id="beyond-{number}" maskUnits="userSpaceOnUse" x="{x}" y="{y}" width="{size}" height="{size}">
    {mask}
    </mask>
    <g mask="url(#beyond-{number})" fill="{extra_shadow_color}" shape-rendering="crispEdges">{paths(cast)}</g>
    """
}

// Thin stripes, which are as far apart on the screen however small the cells are. Their white
// edges make them show on a dark roof, and in a print without color.
fn stripes(id: Str, pixel: F32) -> Html {
  """
    <pattern id="{id}" width="9" height="9" patternUnits="userSpaceOnUse" patternTransform="rotate(45) scale({pixel})">
    <path d="M0 0h2v9h-2z" fill="{fault_color}"/><path d="M2 0h1v9h-1z" fill="#fff"/>
    </pattern>
    """
}

// Hatches the built cells. They're outlined too, since a small one can fall between two stripes.
fn hatch(columns: [Column], frame: Frame) -> Html {
  field = Field(columns)
  blocks = runs(field, columns, column => column.height > 0)
    .filter(run => run.value)
    .map(run => "M{run.x} {run.y}h{run.width}v1h{-run.width}z")
  pixel = frame.size / F32(map_pixels)
  number = id_number("{pixel}")
  """
    {stripes("hatch-{number}", pixel)}
    <g opacity="{hatching_opacity}" shape-rendering="crispEdges">
    <g fill="url(#hatch-{number})">{paths(blocks)}</g>
    <g stroke="{fault_color}" stroke-width="2" stroke-linecap="square">{paths(walls(field, columns))}</g>
    </g>
    """
}

fn lot_line(field: Field, side: Side) -> Html {
  (_, color) = side_style(side.kind)
  path = "M{side.left - field.left} {side.top - field.top}h{side.right - side.left}v{side.bottom - side.top}"
  """
    <path d="{path}" stroke="{color}" vector-effect="non-scaling-stroke"/>
    """
}

// The square of ground that the map shows.
data Frame { corner: Vec2, size: F32 }

fn Frame.holds(self, at: Vec2) -> Bool {
  offset = at - @corner
  0 <= offset.x <= @size and 0 <= offset.y <= @size
}

// How far a block's shadow is drawn. A longer one is cut off well outside the map.
fn Frame.reach(self, height: Centimeters, relief: Relief) -> Vec2 {
  relief.shadow(height, 2 * @size)
}

// Every block is on the map, so all of its shadow is if the far end is.
fn Frame.holds_shadows(self, levels: [Run<Centimeters>], relief: Relief) -> Bool {
  levels.all(run => {
    end = vec2(F32(run.x), F32(run.y)) + @reach(run.value, relief)
    @holds(end) and @holds(end + vec2(F32(run.width), 1))
  })
}

// Fits the lot and its shadow, unless that's so long that the lot would be hard to see. If a cell
// is too high, the shadow matters more, since its far end is what the zoning wouldn't allow.
fn frame_around(field: Field, relief: Relief, is_too_high: Bool) -> Frame {
  lot = vec2(F32(field.right - field.left), F32(field.bottom - field.top))
  longest = lot.max_abs_component() * if is_too_high { 5 } else { 0.6 }
  shadow = relief.shadow(relief.tallest, longest)
  size = (lot + shadow.abs()).max_abs_component() * 1.12
  Frame { corner: (lot + shadow - vec2(size, size)) / 2, size }
}

fn label(x: Int, y: Int, text: Str) -> Html { "<text x='{x}' y='{y}'>{text}</text>" }

fn height_key(tallest: Int, subject: Subject, length: Int) -> Html {
  if tallest == 0 { return label(0, 12, subject.no_heights) }
  var stops = List<Html>()
  for at, color in ramp {
    stops.push("<stop offset='{at * 100 / (ramp.size - 1)}%' stop-color='{css(color)}'/>")
  }

  ticks = [0, 1, 2, 3, 4].map(
    quarter => label(32, 35 + length - length * quarter / 4, meters(tallest * quarter / 4 * 10))
  )
  """
    <linearGradient id="ramp" x1="0" y1="1" x2="0" y2="0">{stops}</linearGradient>
    {label(0, 12, subject.heights)}<rect y="30" width="22" height="{length}" fill="url(#ramp)"/>{ticks}
    """
}

fn ground_key(sides: [Side], subject: Subject) -> List<Html> {
  var rows: List<Html> = [
    "<rect width='22' height='14' fill='{yard_color}'/>{label(32, 12, subject.yard)}",
    """
      <rect y="24" width="22" height="14" fill="{shadow_color}" opacity="{shadow_opacity}"/>
      {label(32, 36, "Ground shadow")}
      """,
  ]
  if subject is :design {
    rows.push("""
      <rect y="48" width="22" height="14" fill="{extra_shadow_color}"/>
      {label(32, 60, "Shadow beyond the")}
      """)
    rows.push(label(32, 78, "zoning envelope's"))
    rows.push("""
      {stripes("key-hatch", 1)}
      <rect y="96" width="22" height="14" fill="url(#key-hatch)" stroke="{fault_color}" stroke-width="2" opacity="{hatching_opacity}"/>
      {label(32, 108, "Above allowed height")}
      """)
  }

  for kind in Kind.all {
    if not sides.any(side => side.kind == kind) { continue }
    (name, color) = side_style(kind)
    y = 24 * rows.size
    rows.push("<rect y='{y + 5}' width='22' height='4' fill='{color}'/>{label(32, y + 12, name)}")
  }

  rows
}

fn compass(sun: Sun, runs_off: Bool) -> Html {
  at = sun.bearing() * 34
  note: Html = if runs_off { label(0, 104 + line_pixels, "Shadow runs off the map") } else { "" }
  """
    <g transform="translate(42 42)">
      <circle r="34" fill="none" stroke="#b9b5ab"/><path d="M0 -22l7 30l-7 -6l-7 6z"/>
      <text y="-42" text-anchor="middle">N</text>
      <circle cx="{at.x.to_fixed(1)}" cy="{at.y.to_fixed(1)}" r="7" fill="#f5b21a"/>
    </g>
    {label(0, 104, "Sun at {degrees(sun.azimuth)}, {degrees(sun.altitude)} up")}{note}
    """
}

// Its length is the largest power of ten millimeters, or two or five times one, that fits.
fn scale_bar(frame: Frame, cell_size: Int) -> Html {
  pixels_per_millimeter = F32(map_pixels) / (frame.size * F32(cell_size * 10))
  var length = 1
  for power in 0..=13 {
    for multiple in [1, 2, 5] {
      candidate = multiple * 10.pow(power)
      if F32(candidate) * pixels_per_millimeter <= 170 { length = candidate }
    }
  }

  pixels = (F32(length) * pixels_per_millimeter).to_fixed(1)
  "<rect width='{pixels}' height='4'/>{label(0, 22, meters(length))}"
}

// The broken limits that are on the whole design, so that no hatching can show them.
fn reasons(review: Review) -> List<Str> {
  var found = List<Str>()
  if review.floor_area.is_over() { found.push("Over the floor area ratio") }
  if review.coverage.is_over() { found.push("Over the coverage limit") }
  found
}

fn verdict(complies: Bool, why: [Str]) -> Html {
  (words, color) = if complies { ("Complies", ink) } else { ("Does not comply", fault_color) }
  lines = List.filled_by(why.size, at => label(0, (at + 1) * line_pixels, why[at]))
  """
    <g transform="translate(24 63)" fill="{color}"><text x="0" y="0" font-weight="bold">{words}</text>{lines}</g>
    """
}

// The columns are a design's if there's a proposal, and otherwise the envelope's.
pub fn draw(
  field: Field,
  columns: [Column],
  sides: [Side],
  relief: Relief,
  proposal: Proposal? = none,
) -> Text {
  over = if proposal is some(judged) { too_high(columns, judged.envelope) } else { [] }
  is_too_high = over.any(column => column.height > 0)
  frame = frame_around(field, relief, is_too_high)
  why = if proposal is some(judged) { reasons(judged.review) } else { [] }
  var subject = Subject.envelope
  var subtitle: Html = ""
  var on_ground: Html = ""
  var on_roofs: Html = ""
  if proposal is some(judged) {
    subject = :design
    subtitle = verdict(judged.review.complies(), why)
    if is_too_high {
      on_ground = extra_shadow(over, judged.envelope, relief, frame)
    }

    on_roofs = hatch(over, frame)
  }

  levels = runs(field, columns, column => column.height)
  runs_off = not frame.holds_shadows(levels, relief)

  // Where the legend's parts begin. A design's is full, so its height key shrinks to make room.
  (above, below) = (why.size * line_pixels, if runs_off { line_pixels } else { 0 })
  (heights_y, key_length, ground_y, compass_y, scale_y) = match subject {
    :envelope => (68, 180, 312, 510, 660)
    :design => (78 + above, 180 - above - below, 310 - below, 544 - below, 674)
  }

  view = "{frame.corner.x} {frame.corner.y} {frame.size} {frame.size}"
  picture: Html = """
    <svg xmlns="http://www.w3.org/2000/svg" width="940" height="{map_pixels}" viewBox="0 0 940 {map_pixels}">
    <title>{subject.title}</title>
    <rect width="100%" height="100%" fill="{paper}"/>
    <svg width="{map_pixels}" height="{map_pixels}" viewBox="{view}">
    <g shape-rendering="crispEdges">{yards(levels)}</g>
    <g fill="{shadow_color}" opacity="{shadow_opacity}" shape-rendering="crispEdges">{paths(ground_shadow(levels, relief, frame))}</g>{on_ground}
    <g shape-rendering="crispEdges">{roofs(field, columns, relief)}</g>
    <g stroke="{ink}" shape-rendering="crispEdges">{paths(walls(field, columns))}</g>
    <g stroke-width="4" stroke-linecap="round">{sides.map(side => lot_line(field, side))}</g>{on_roofs}
    </svg>
    <g transform="translate({map_pixels} 0)" font-family="sans-serif" font-size="14" fill="{ink}">
    <rect width="220" height="100%" fill="#fff"/>
    <text x="24" y="42" font-size="18" font-weight="bold">{subject.title}</text>{subtitle}
    <g transform="translate(24 {heights_y})">{height_key(relief.tallest, subject, key_length)}</g>
    <g transform="translate(24 {ground_y})">{ground_key(sides, subject)}</g>
    <g transform="translate(24 {compass_y})">{compass(relief.sun, runs_off)}</g>
    <g transform="translate(24 {scale_y})">{scale_bar(frame, relief.cell_size)}</g>
    </g>
    </svg>

    """
  picture.into_text()
}
