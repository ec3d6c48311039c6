// Reads a saved picture back from its text. Places are in cells from the lot's top left corner.

// Red, green and blue, from 0 to 255.
pub type Color = [Int; 3]

pub type SavedMap { svg: Text }

pub fn SavedMap.new(svg: Str) -> SavedMap { SavedMap { svg: svg.replace("'", `"`) } }

fn between(text: Str, start: Str, end: Str) -> Text {
  (_, some(rest)) = text.cut_text(start) else panic("the picture has no {start}")
  rest.cut_text(end).0
}

fn attribute(tag: Str, name: Str) -> Text { between(tag, " {name}=\"", `"`) }

fn whole(text: Str) -> Int { text.to_int() else panic("{text} isn't a whole number") }

fn color(css: Str) -> Color {
  packed = Int(css.trim_prefix("#").parse_digits(16) else panic("{css} isn't a color"))
  [packed >> 16, (packed >> 8) & 255, packed & 255]
}

fn tags(text: Str, name: Str) -> List<Text> {
  text.split('<').filter(tag => tag.starts_with("{name} ")).map(tag => Text(tag))
}

// The part of the picture that's the map, without the legend.
fn SavedMap.drawing(self) -> Text { between(@svg, "<svg width=", "</svg>") }

// The color of each cell that's painted. None may be painted twice.
pub fn SavedMap.fills(self) -> Map<(Int, Int), Color> {
  var fills = Map<(Int, Int), Color>()
  for tag in tags(@drawing(), "rect") {
    (left, top) = (whole(attribute(tag, "x")), whole(attribute(tag, "y")))
    for y in top..top + whole(attribute(tag, "height")) {
      for x in left..left + whole(attribute(tag, "width")) {
        if fills.has((x, y)) { panic("the cell at {x}, {y} is painted twice") }
        fills[(x, y)] = color(attribute(tag, "fill"))
      }
    }
  }

  fills
}

// The color that the legend shows beside a label.
pub fn SavedMap.key(self, label: Str) -> Color? {
  (above, some(_)) = @svg.cut_text(">{label}</text>") else return none
  color(attribute(try tags(above, "rect").last(), "fill"))
}

// The legend's colors, from the ground to the tallest roof.
pub fn SavedMap.ramp(self) -> List<Color> {
  tags(@svg, "stop").map(tag => color(attribute(tag, "stop-color")))
}
