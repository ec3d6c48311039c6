// Reads a saved picture back from its text. Places are in cells from the lot's top left corner.

// Red, green and blue, from 0 to 255.
pub type Color = [Int; 3]

// `text` is as it was saved, and `svg` has just one kind of quote.
pub type SavedMap { pub readonly text: Text, svg: Text }

pub fn SavedMap.new(text: Str) -> SavedMap { SavedMap { text, svg: text.replace("'", `"`) } }

fn between(text: Str, start: Str, end: Str) -> Text {
  (_, some(rest)) = text.cut_text(start) else panic("the picture has no {start}")
  rest.cut_text(end).0
}

fn attribute(tag: Str, name: Str) -> Text { between(tag, " {name}=\"", `"`) }

fn whole(text: Str) -> Int { text.to_int() else panic("{text} isn't a whole number") }

fn color(css: Str) -> Color {
  packed = Int(css.trim_prefix("#").parse_digits(16) else panic("{css} isn't a color"))
  [packed >> 16, (packed >> 8) & 255, packed & 255]
}

fn tags(text: Str, name: Str) -> List<Text> {
  text.split('<').filter(tag => tag.starts_with("{name} ")).map(tag => Text(tag))
}

// The part of the picture that's the map, without the legend.
fn SavedMap.map_text(self) -> Text { between(@svg, "<svg width=", "</svg>") }

// The color of each cell that's painted. None may be painted twice.
pub fn SavedMap.fills(self) -> Map<(Int, Int), Color> {
  var fills = Map<(Int, Int), Color>()
  for tag in tags(@map_text(), "rect") {
    (left, top) = (whole(attribute(tag, "x")), whole(attribute(tag, "y")))
    for y in top..top + whole(attribute(tag, "height")) {
      for x in left..left + whole(attribute(tag, "width")) {
        if fills.has((x, y)) { panic("the cell at {x}, {y} is painted twice") }
        fills[(x, y)] = color(attribute(tag, "fill"))
      }
    }
  }

  fills
}

// The color that the legend shows beside a label.
pub fn SavedMap.key(self, label: Str) -> Color? {
  (above, some(_)) = @svg.cut_text(">{label}</text>") else return none
  color(attribute(try tags(above, "rect").last(), "fill"))
}

// The legend's colors, from the ground to the tallest roof.
pub fn SavedMap.ramp(self) -> List<Color> {
  tags(@svg, "stop").map(tag => color(attribute(tag, "stop-color")))
}

fn number(text: Str) -> F64 { text.to_float() else panic("{text} isn't a number") }

const separators = ascii_set(" hvlz")

// The numbers in each piece of a path, where a piece begins with M.
fn pieces(tag: Str) -> List<List<F64>> {
  path = attribute(tag, "d")
  path.split('M')
    .filter(piece => not piece.is_empty())
    .map(
      piece => piece.split_in(separators)
        .filter(word => not word.is_empty())
        .map(word => number(word))
    )
}

// How many pieces each of the map's paths has.
pub fn SavedMap.path_sizes(self) -> List<Int> {
  tags(@map_text(), "path").map(tag => attribute(tag, "d").count("M"))
}

// The paths in the map's first group whose tag has this text.
fn SavedMap.group(self, start: Str) -> List<Text> {
  tags(between(@map_text(), start, "</g>"), "path")
}

// The square of ground that's shown.
pub data View { left: F64, top: F64, size: F64 }

pub fn SavedMap.view(self) -> View {
  numbers = attribute(@map_text(), "viewBox").words().map(word => number(word))
  View { left: numbers[0], top: numbers[1], size: numbers[2] }
}

pub fn View.holds(self, x: F64, y: F64) -> Bool {
  @left <= x <= @left + @size and @top <= y <= @top + @size
}

pub fn View.widened(self, margin: F64) -> View {
  View { left: @left - margin, top: @top - margin, size: @size + 2 * margin }
}

// How far east and south each cell's shadow reaches.
pub fn SavedMap.shadows(self) -> Map<(Int, Int), (F64, F64)> {
  var shadows = Map<(Int, Int), (F64, F64)>()
  for piece in @group(" opacity=").flat_map(tag => pieces(tag)) {
    [x, y, width, east, south, depth, ..] = piece else panic("a shadow has six sides")
    (left, top) = (whole("{min(x, x + width)}"), whole("{min(y, y + depth)}"))
    for at in 0..whole("{width.abs()}") { shadows[(left + at, top)] = (east, south) }
  }

  shadows
}

// The color of each cell's width of lot line, by its first point and whether it runs east.
pub fn SavedMap.lot_lines(self) -> Map<(Int, Int, Bool), Color> {
  var lines = Map<(Int, Int, Bool), Color>()
  for tag in @group(" stroke-width=") {
    [x, y, east, south] =
      pieces(tag)[0].map(length => whole("{length}")) else panic("a side is straight")
    for at in 0..east { lines[(x + at, y, true)] = color(attribute(tag, "stroke")) }
    for at in 0..south { lines[(x, y + at, false)] = color(attribute(tag, "stroke")) }
  }

  lines
}

// How far east and south of the compass's center the sun is drawn, in pixels.
pub fn SavedMap.sun(self) -> (F64, F64) {
  circles = tags(@svg, "circle")
  (number(attribute(circles[1], "cx")), number(attribute(circles[1], "cy")))
}

// Each label's words, and how far it starts from the legend's margin, in pixels.
pub fn SavedMap.labels(self) -> List<(Text, Int)> {
  tags(@svg, "text")
    .filter(tag => tag.contains(" x="))
    .map(tag => (Text(tag.cut('>').1 else panic("a tag ends")), whole(attribute(tag, "x"))))
}

pub fn SavedMap.says(self, words: Str) -> Bool { @labels().any(((label, _)) => label == words) }

// The scale bar's length in pixels, and the meters that it's labeled with.
pub fn SavedMap.scale_bar(self) -> (F64, F64) {
  (bars, labels) = (tags(@svg, "rect"), tags(@svg, "text"))
  (
    number(attribute(bars[bars.size - 1], "width")),
    number(between(labels[labels.size - 1], ">", " m")),
  )
}

// The cells that are hatched.
pub fn SavedMap.hatched(self) -> Set<(Int, Int)> {
  var cells = Set<(Int, Int)>()
  for piece in @group(`<g fill="url(#hatch-`).flat_map(tag => pieces(tag)) {
    [x, y, width, 1, _] =
      piece.map(length => whole("{length}")) else panic("a hatched block is a row")
    for at in 0..width { cells.add((x + at, y)) }
  }

  cells
}

// The edges in the outline of the hatching, by their first points and whether they run east.
pub fn SavedMap.hatching_outline(self) -> Set<(Int, Int, Bool)> {
  var edges = Set<(Int, Int, Bool)>()
  for tag in @group(`stroke-linecap="square"`) {
    for piece in attribute(tag, "d").split('M').filter(piece => not piece.is_empty()) {
      numbers = piece.split_in(separators).map(word => whole(word))
      edges.add((numbers[0], numbers[1], piece.contains("h")))
    }
  }

  edges
}

// The corners of each block's shadow in one of the map's groups.
fn SavedMap.outlines(self, start: Str) -> List<List<(F64, F64)>> {
  @group(start).flat_map(tag => pieces(tag)).map(piece => {
    [x, y, width, east, south, depth, back, west, north] =
      piece else panic("a shadow has six sides")
    var corners: List<(F64, F64)> = [(x, y)]
    for (dx, dy) in [(width, 0.0), (east, south), (0.0, depth), (back, 0.0), (west, north)] {
      (u, v) = corners[corners.size - 1]
      corners.push((u + dx, v + dy))
    }

    corners
  })
}

// Whether a line from the point to the east crosses the outline an odd number of times.
fn encloses(corners: [(F64, F64)], x: F64, y: F64) -> Bool {
  var is_inside = false
  for at, (u, v) in corners {
    (p, q) = corners[(at + 1) % corners.size]
    if (v > y) != (q > y) and x < u + (p - u) * (y - v) / (q - v) { is_inside = not is_inside }
  }

  is_inside
}

// Which of the points are in the extra shadow's shapes, and aren't masked out of them.
pub fn SavedMap.in_extra_shadow(self, points: [(F64, F64)]) -> List<Bool> {
  if not @svg.contains("<mask ") { return points.map(_ => false) }
  (cast, masked) = (@outlines(`<g mask="url(#beyond-`), @outlines(`<g fill="#000"`))
  points.map(((x, y)) => {
    cast.any(shape => encloses(shape, x, y)) and not masked.any(shape => encloses(shape, x, y))
  })
}

pub fn SavedMap.extra_shadow_color(self) -> Color {
  color(attribute(between(@svg, `<g mask="url(#beyond-`, ">"), "fill"))
}

// The gradients, patterns and masks that the picture is painted with when it's in this page. A
// browser takes the page's first element that has the id.
pub fn SavedMap.paints_in(self, page: [SavedMap]) -> List<Text> {
  html = page.map(map => map.svg).join("")
  @svg.split_text("url(#").list()[1..].map(rest => {
    id = rest.cut(')').0
    (before, some(after)) = html.cut_text(" id=\"{id}\"") else panic("nothing has the id {id}")
    name = (before.cut_last('<').1 else panic("an id is in a tag")).cut(' ').0
    name + after.cut_text("</{name}>").0
  })
}

// The room that a label, a swatch or the compass takes in the picture, in pixels.
pub data Part { tag: Text, left: F64, top: F64, right: F64, bottom: F64 }

pub fn Part.overlaps(self, other: Part) -> Bool {
  @left < other.right and other.left < @right and @top < other.bottom and other.top < @bottom
}

fn measure(tag: Str, name: Str, otherwise: F64 = 0) -> F64 {
  if tag.contains(" {name}=") { number(attribute(tag, name)) } else { otherwise }
}

// `x` and `y` are the origin of the tag's group.
fn part_of(tag: Str, x: F64, y: F64) -> Part? {
  (left, top) = (x + measure(tag, "x"), y + measure(tag, "y"))
  if tag.starts_with("text ") {
    // At 14 pixels, a character averages under 7.5 wide, and a line is 16 high.
    scale = measure(tag, "font-size", 14) / 14
    width = 7.5 * scale * F64((tag.cut('>').1 else panic("a tag ends")).char_count())
    Part { tag, left, top: top - 13 * scale, right: left + width, bottom: top + 3 * scale }
  } else if tag.starts_with("rect ") and not tag.contains("100%") {
    Part {
      tag,
      left,
      top,
      right: left + measure(tag, "width"),
      bottom: top + measure(tag, "height"),
    }
  } else if tag.starts_with("circle r=") {
    radius = measure(tag, "r")
    Part { tag, left: x - radius, top: y - radius, right: x + radius, bottom: y + radius }
  } else {
    none
  }
}

pub fn SavedMap.legend_parts(self) -> List<Part> {
  var origins: List<(F64, F64)> = [(0, 0)], parts = List<Part>()
  for tag in between(@svg, "</svg>", "</svg>").split('<') {
    (x, y) = origins[origins.size - 1]
    if tag.starts_with("g ") {
      moves = between(tag, "translate(", ")").words().map(word => number(word))
      origins.push((x + moves[0], y + moves[1]))
    } else if tag.starts_with("/g>") {
      _ = origins.pop()
    } else if part_of(tag, x, y) is some(part) {
      parts.push(part)
    }
  }

  parts
}
