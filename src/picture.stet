// Draws the hillshaded envelope, or a design, as an SVG map with a legend.
part site_map

import markup
import shading { Rgb, Vec2, vec2 }
import xxh
import ./fields { Field }
import ./floors
import ./lots { Kind, Side }
import ./relief { Relief, Sun, ramp }
import ./reviews { Review }
import ./zoning { Centimeters, Column, Spacing }

const map_pixels = 720
const line_pixels = 20  // from one line of the legend to the next
const paper = "#f7f4ee"
const ink = "#2b2f38"
const shadow_color = "#27325c"
const shadow_opacity = 0.24
const yard_color = "#dbe3c9"
const extra_shadow_color = "#7d70dc"
const fault_color = "#c800b4"  // for the hatching, and a verdict against the design
const hatching_opacity = 0.8

// The building to draw, which is an envelope or a design, on its lot and under the sun.
pub data Scene { columns: [Column], sides: [Side], cell_size: Spacing, sun: Sun }

table Subject | title: Str          | heights: Str      | no_heights: Str        | yard: Str {
  envelope    | "Zoning envelope"   | "Allowed height"  | "Nothing may be built" | "Kept clear"
  design      | "Proposed building" | "Proposed height" | "Nothing is proposed"  | "Not built on"
}

table side_style(kind: Kind) -> (Str, Str) {
  :street      => ("Street", "#59606e")
  :wide_street => ("Wide street", "#1c2029")
  :side        => ("Side", "#3f7fbf")
  :rear        => ("Rear", "#a2569c")
}

fn css(color: Rgb) -> Text {
  "#" + color.opaque().to_packed().le_bytes()[..3].map(byte => Int(byte).hex(2)).join("")
}

type Meters = Decimal(3)

fn meters(millimeters: Int) -> Text {
  "{Meters.units(millimeters).text().without_trailing_zeros()} m"
}

fn degrees(angle: F32) -> Text { "{angle.to_fixed(2).without_trailing_zeros()}°" }

// Thin stripes, which are as far apart on the screen however small the cells are. Their white
// edges make them show on a dark roof, and in a print without color.
fn stripes(id: Str, pixel: F32) -> Html {
  """
    <pattern id="{id}" width="9" height="9" patternUnits="userSpaceOnUse" patternTransform="rotate(45) scale({pixel})">
    <path d="M0 0h2v9h-2z" fill="{fault_color}"/><path d="M2 0h1v9h-1z" fill="#fff"/>
    </pattern>
    """
}

fn label(x: Int, y: Int, text: Str) -> Html { "<text x='{x}' y='{y}'>{text}</text>" }

fn height_key(tallest: Int, subject: Subject, length: Int) -> Html {
  if tallest == 0 { return label(0, 12, subject.no_heights) }
  var stops = List<Html>()
  for at, color in ramp {
    stops.push("<stop offset='{at * 100 / (ramp.size - 1)}%' stop-color='{css(color)}'/>")
  }

  ticks = [0, 1, 2, 3, 4].map(
    quarter => label(32, 35 + length - length * quarter / 4, meters(tallest * quarter / 4 * 10))
  )
  """
    <linearGradient id="ramp" x1="0" y1="1" x2="0" y2="0">{stops}</linearGradient>
    {label(0, 12, subject.heights)}<rect y="30" width="22" height="{length}" fill="url(#ramp)"/>{ticks}
    """
}

fn ground_key(sides: [Side], subject: Subject) -> List<Html> {
  var rows: List<Html> = [
    "<rect width='22' height='14' fill='{yard_color}'/>{label(32, 12, subject.yard)}",
    """
      <rect y="24" width="22" height="14" fill="{shadow_color}" opacity="{shadow_opacity}"/>
      {label(32, 36, "Ground shadow")}
      """,
  ]
  if subject is :design {
    rows.push("""
      <rect y="48" width="22" height="14" fill="{extra_shadow_color}"/>
      {label(32, 60, "Shadow beyond the")}
      """)
    rows.push(label(32, 78, "zoning envelope's"))
    rows.push("""
      {stripes("key-hatch", 1)}
      <rect y="96" width="22" height="14" fill="url(#key-hatch)" stroke="{fault_color}" stroke-width="2" opacity="{hatching_opacity}"/>
      {label(32, 108, "Above allowed height")}
      """)
  }

  for kind in Kind.all {
    if not sides.any(side => side.kind == kind) { continue }
    (name, color) = side_style(kind)
    y = 24 * rows.size
    rows.push("<rect y='{y + 5}' width='22' height='4' fill='{color}'/>{label(32, y + 12, name)}")
  }

  rows
}

fn compass(sun: Sun, runs_off: Bool) -> Html {
  at = sun.bearing() * 34
  note: Html = if runs_off { label(0, 104 + line_pixels, "Shadow runs off the map") } else { "" }
  """
    <g transform="translate(42 42)">
      <circle r="34" fill="none" stroke="#b9b5ab"/><path d="M0 -22l7 30l-7 -6l-7 6z"/>
      <text y="-42" text-anchor="middle">N</text>
      <circle cx="{at.x.to_fixed(1)}" cy="{at.y.to_fixed(1)}" r="7" fill="#f5b21a"/>
    </g>
    {label(0, 104, "Sun at {degrees(sun.azimuth)}, {degrees(sun.altitude)} up")}{note}
    """
}

// Its length is the largest power of ten millimeters, or two or five times one, that fits.
fn scale_bar(frame: Frame, cell_size: Int) -> Html {
  pixels_per_millimeter = F32(map_pixels) / (frame.size * F32(cell_size * 10))
  var length = 1
  for power in 0..=13 {
    for multiple in [1, 2, 5] {
      candidate = multiple * 10.pow(power)
      if F32(candidate) * pixels_per_millimeter <= 170 { length = candidate }
    }
  }

  pixels = (F32(length) * pixels_per_millimeter).to_fixed(1)
  "<rect width='{pixels}' height='4'/>{label(0, 22, meters(length))}"
}

// The broken limits that are on the whole design, so that no hatching can show them.
fn reasons(review: Review) -> List<Str> {
  var found = List<Str>()
  if review.floor_area.is_over() { found.push("Over the floor area ratio") }
  if review.coverage.is_over() { found.push("Over the coverage limit") }
  found
}

fn verdict(complies: Bool, why: [Str]) -> Html {
  (words, color) = if complies { ("Complies", ink) } else { ("Does not comply", fault_color) }
  lines = List.filled_by(why.size, at => label(0, (at + 1) * line_pixels, why[at]))
  """
    <g transform="translate(24 63)" fill="{color}"><text x="0" y="0" font-weight="bold">{words}</text>{lines}</g>
    """
}

fn legend(map: SiteMap, subject: Subject, subtitle: Html, why: [Str]) -> Html {
  runs_off = map.shadow_runs_off()

  // Where the legend's parts begin. A design's is full, so its height key shrinks to make room.
  (above, below) = (why.size * line_pixels, if runs_off { line_pixels } else { 0 })
  (heights_y, key_length, ground_y, compass_y, scale_y) = match subject {
    :envelope => (68, 180, 312, 510, 660)
    :design => (78 + above, 180 - above - below, 310 - below, 544 - below, 674)
  }

  """
    <g transform="translate({map_pixels} 0)" font-family="sans-serif" font-size="14" fill="{ink}">
    <rect width="220" height="100%" fill="#fff"/>
    <text x="24" y="42" font-size="18" font-weight="bold">{subject.title}</text>{subtitle}
    <g transform="translate(24 {heights_y})">{height_key(map.relief.tallest, subject, key_length)}</g>
    <g transform="translate(24 {ground_y})">{ground_key(map.sides, subject)}</g>
    <g transform="translate(24 {compass_y})">{compass(map.relief.sun, runs_off)}</g>
    <g transform="translate(24 {scale_y})">{scale_bar(map.frame, map.relief.cell_size)}</g>
    </g>
    """
}

fn page(subject: Subject, map: Html, legend: Html) -> Text {
  picture: Html = """
    <svg xmlns="http://www.w3.org/2000/svg" width="940" height="{map_pixels}" viewBox="0 0 940 {map_pixels}">
    <title>{subject.title}</title>
    <rect width="100%" height="100%" fill="{paper}"/>
    {map}
    {legend}
    </svg>

    """
  picture.into_text()
}

pub fn draw_envelope(scene: Scene) -> Text {
  map = SiteMap(scene, is_too_high: false)
  page(:envelope, map.draw(), legend(map, :envelope, "", []))
}

// The design, with only the cells that are above their allowed height left standing.
fn too_high(design: [Column], envelope: [Column]) -> List<Column> {
  List.filled_by(design.size, at => {
    column = design[at]
    if column.height > envelope[at].height { column } else { Column { ..column, height: 0 } }
  })
}

// The scene has the design's columns, and the envelope has the same cells in the same order.
pub fn draw_design(scene: Scene, envelope: [Column], review: Review) -> Text {
  over = too_high(scene.columns, envelope)
  is_too_high = over.any(column => column.height > 0)
  map = SiteMap(scene, is_too_high)
  extra_shadow: Html = if is_too_high { map.extra_shadow(over, envelope) } else { "" }
  why = reasons(review)
  page(
    :design,
    map.draw(on_ground: extra_shadow, on_roofs: map.hatching(over)),
    legend(map, :design, verdict(review.complies(), why), why),
  )
}
