// The legend, to the right of the map. Its places are in pixels, and a label's is its baseline.
part of picture

const margin = 24
const line_pixels = 20  // from one line of text to the next
const row_pixels = 24   // from one row of the ground key to the next
const verdict_y = 63
const sun_line_y = 104              // below the compass's top
const longest_scale_bar: F32 = 170  // so that it stays between the legend's margins

// Where each part of the legend begins, and how long the height key's ramp of colors is.
data Layout { height_key: Int, ramp_length: Int, ground_key: Int, compass: Int, scale_bar: Int }

// It has room to spare for a note under the compass.
const envelope_layout = Layout {
  height_key: 68,
  ramp_length: 180,
  ground_key: 312,
  compass: 510,
  scale_bar: 660,
}

// A design's legend is full. So its reasons go down from the verdict, its other parts are stacked
// up from the bottom, and the ramp gets the room that's left between them.
fn design_layout(reason_count: Int, note_count: Int) -> Layout {
  // The room that each takes, with the gap below it. The ground key has up to nine rows.
  verdict_room = 15 + reason_count * line_pixels
  ramp_labels_room = 52
  ground_key_room = 9 * row_pixels + 18
  compass_room = sun_line_y + note_count * line_pixels + 26
  scale_bar_room = 46

  scale_bar = map_pixels - scale_bar_room
  compass = scale_bar - compass_room
  ground_key = compass - ground_key_room
  height_key = verdict_y + verdict_room
  ramp_length = ground_key - height_key - ramp_labels_room
  Layout { height_key, ramp_length, ground_key, compass, scale_bar }
}

type Meters = Decimal(3)

fn meters(millimeters: Int) -> Text {
  "{Meters.units(millimeters).text().without_trailing_zeros()} m"
}

fn degrees(angle: F32) -> Text { "{angle.to_fixed(2).without_trailing_zeros()}°" }

fn label(x: Int, y: Int, text: Str) -> Html { "<text x='{x}' y='{y}'>{text}</text>" }

// The lines that go under the one at y.
fn lines_under(y: Int, lines: [Str]) -> List<Html> {
  List.filled_by(lines.size, at => label(0, y + (at + 1) * line_pixels, lines[at]))
}

// The broken limits that are on the whole design, so that no hatching can show them.
fn reasons(review: Review) -> List<Str> {
  var found = List<Str>()
  if review.floor_area.is_over() { found.push("Over the floor area ratio") }
  if review.coverage.is_over() { found.push("Over the coverage limit") }
  found
}

fn verdict(complies: Bool, why: [Str]) -> Html {
  (words, color) = if complies { ("Complies", ink) } else { ("Does not comply", fault_color) }
  """
    <g transform="translate({margin} {verdict_y})" fill="{color}"><text x="0" y="0" font-weight="bold">{words}</text>{lines_under(0, why)}</g>
    """
}

fn height_key(tallest: Int, subject: Subject, length: Int) -> Html {
  if tallest == 0 { return label(0, 12, subject.no_heights) }
  var stops = List<Html>()
  for at, color in ramp {
    stops.push("<stop offset='{at * 100 / (ramp.size - 1)}%' stop-color='{css(color)}'/>")
  }

  ticks = [0, 1, 2, 3, 4].map(
    quarter => label(32, 35 + length - length * quarter / 4, meters(tallest * quarter / 4 * 10))
  )
  """
    <linearGradient id="ramp" x1="0" y1="1" x2="0" y2="0">{stops}</linearGradient>
    {label(0, 12, subject.heights)}<rect y="30" width="22" height="{length}" fill="url(#ramp)"/>{ticks}
    """
}

// What's beside a swatch in the row of the ground key that begins at `top`.
fn row_label(top: Int, text: Str) -> Html { label(32, top + 12, text) }

fn ground_key(sides: [Side], subject: Subject) -> List<Html> {
  var entries: List<Html> = [
    "<rect width='22' height='14' fill='{yard_color}'/>{row_label(0, subject.yard)}",
  ]
  var top = row_pixels
  entries.push("""
    <rect y="{top}" width="22" height="14" fill="{shadow_color}" opacity="{shadow_opacity}"/>
    {row_label(top, "Ground shadow")}
    """)
  top += row_pixels

  if subject is :design {
    // The extra shadow's label has two lines, so it takes two rows.
    entries.push("""
      <rect y="{top}" width="22" height="14" fill="{extra_shadow_color}"/>
      {row_label(top, "Shadow beyond the")}{row_label(top + 18, "zoning envelope's")}
      """)
    top += 2 * row_pixels

    entries.push("""
      {stripes("key-hatch", 1)}
      <rect y="{top}" width="22" height="14" fill="url(#key-hatch)" stroke="{fault_color}" stroke-width="2" opacity="{hatching_opacity}"/>
      {row_label(top, "Above allowed height")}
      """)
    top += row_pixels
  }

  for kind in Kind.all {
    if not sides.any(side => side.kind == kind) { continue }
    (name, color) = side_style(kind)
    entries.push("<rect y='{top + 5}' width='22' height='4' fill='{color}'/>{row_label(top, name)}")
    top += row_pixels
  }

  entries
}

fn compass(sun: Sun) -> Html {
  at = sun.bearing() * 34
  """
    <g transform="translate(42 42)">
      <circle r="34" fill="none" stroke="#b9b5ab"/><path d="M0 -22l7 30l-7 -6l-7 6z"/>
      <text y="-42" text-anchor="middle">N</text>
      <circle cx="{at.x.to_fixed(1)}" cy="{at.y.to_fixed(1)}" r="7" fill="#f5b21a"/>
    </g>
    {label(0, sun_line_y, "Sun at {degrees(sun.azimuth)}, {degrees(sun.altitude)} up")}
    """
}

// The lines that go under the sun's.
fn shadow_notes(map: SiteMap) -> List<Str> {
  if map.shadow_runs_off() { ["Shadow runs off the map"] } else { [] }
}

// Its length is the largest power of ten millimeters, or two or five times one, that fits. Those
// are round numbers, and each is at most 2.5 times the last, so the bar is never too short to use.
fn scale_bar(frame: Frame, cell_size: Int) -> Html {
  cell_millimeters = cell_size * 10
  pixels_per_millimeter = F32(map_pixels) / (frame.size * F32(cell_millimeters))

  // The widest map shows under 7 million cells of 10 km, and its bar is 10^13 millimeters.
  var length = 1
  for power in 0..=13 {
    for multiple in [1, 2, 5] {
      candidate = multiple * 10.pow(power)
      if F32(candidate) * pixels_per_millimeter <= longest_scale_bar { length = candidate }
    }
  }

  pixels = (F32(length) * pixels_per_millimeter).to_fixed(1)
  "<rect width='{pixels}' height='4'/>{label(0, 22, meters(length))}"
}

fn Layout.draw(self, map: SiteMap, subject: Subject, notes: [Str], subtitle: Html = "") -> Html {
  """
    <g transform="translate({map_pixels} 0)" font-family="sans-serif" font-size="14" fill="{ink}">
    <rect width="{legend_pixels}" height="100%" fill="#fff"/>
    <text x="{margin}" y="42" font-size="18" font-weight="bold">{subject.title}</text>{subtitle}
    <g transform="translate({margin} {@height_key})">{height_key(map.relief.tallest, subject, @ramp_length)}</g>
    <g transform="translate({margin} {@ground_key})">{ground_key(map.sides, subject)}</g>
    <g transform="translate({margin} {@compass})">{compass(map.relief.sun)}{lines_under(sun_line_y, notes)}</g>
    <g transform="translate({margin} {@scale_bar})">{scale_bar(map.frame, map.relief.cell_size)}</g>
    </g>
    """
}

fn envelope_legend(map: SiteMap) -> Html { envelope_layout.draw(map, :envelope, shadow_notes(map)) }

fn design_legend(map: SiteMap, review: Review) -> Html {
  (why, notes) = (reasons(review), shadow_notes(map))
  design_layout(why.size, notes.size).draw(map, :design, notes, verdict(review.complies(), why))
}
