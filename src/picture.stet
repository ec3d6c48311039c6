// Draws the hillshaded envelope, or a design, as an SVG map with a legend.
part legend, site_map

import markup
import shading { Rgb, Vec2, vec2 }
import xxh
import ./fields { Field }
import ./floors
import ./lots { Kind, Side }
import ./relief { Relief, Sun, ramp }
import ./reviews { Review }
import ./zoning { Centimeters, Column, Spacing }

const map_pixels = 720
const legend_pixels = 220
const paper = "#f7f4ee"
const ink = "#2b2f38"
const shadow_color = "#27325c"
const shadow_opacity = 0.24
const yard_color = "#dbe3c9"
const extra_shadow_color = "#7d70dc"
const fault_color = "#c800b4"  // for the hatching, and a verdict against the design
const hatching_opacity = 0.8

// The building to draw, which is an envelope or a design, on its lot and under the sun.
pub data Scene { columns: [Column], sides: [Side], cell_size: Spacing, sun: Sun }

table Subject | title: Str          | heights: Str      | no_heights: Str        | yard: Str {
  envelope    | "Zoning envelope"   | "Allowed height"  | "Nothing may be built" | "Kept clear"
  design      | "Proposed building" | "Proposed height" | "Nothing is proposed"  | "Not built on"
}

table side_style(kind: Kind) -> (Str, Str) {
  :street      => ("Street", "#59606e")
  :wide_street => ("Wide street", "#1c2029")
  :side        => ("Side", "#3f7fbf")
  :rear        => ("Rear", "#a2569c")
}

fn css(color: Rgb) -> Text {
  "#" + color.opaque().to_packed().le_bytes()[..3].map(byte => Int(byte).hex(2)).join("")
}

// Thin stripes, which are as far apart on the screen however small the cells are. Their white
// edges make them show on a dark roof, and in a print without color.
fn stripes(id: Str, pixel: F32) -> Html {
  """
    <pattern id="{id}" width="9" height="9" patternUnits="userSpaceOnUse" patternTransform="rotate(45) scale({pixel})">
    <path d="M0 0h2v9h-2z" fill="{fault_color}"/><path d="M2 0h1v9h-1z" fill="#fff"/>
    </pattern>
    """
}

fn page(subject: Subject, map: Html, legend: Html) -> Text {
  width = map_pixels + legend_pixels
  picture: Html = """
    <svg xmlns="http://www.w3.org/2000/svg" width="{width}" height="{map_pixels}" viewBox="0 0 {width} {map_pixels}">
    <title>{subject.title}</title>
    <rect width="100%" height="100%" fill="{paper}"/>
    {map}
    {legend}
    </svg>

    """
  picture.into_text()
}

pub fn draw_envelope(scene: Scene) -> Text {
  map = SiteMap(scene, is_too_high: false)
  page(:envelope, map.draw(), envelope_legend(map))
}

// The design, with only the cells that are above their allowed height left standing.
fn too_high(design: [Column], envelope: [Column]) -> List<Column> {
  List.filled_by(design.size, at => {
    column = design[at]
    if column.height > envelope[at].height { column } else { Column { ..column, height: 0 } }
  })
}

// The scene has the design's columns, and the envelope has the same cells in the same order.
pub fn draw_design(scene: Scene, envelope: [Column], review: Review) -> Text {
  over = too_high(scene.columns, envelope)
  is_too_high = over.any(column => column.height > 0)
  map = SiteMap(scene, is_too_high)
  extra_shadow: Html = if is_too_high { map.extra_shadow(over, envelope) } else { "" }
  layers = map.draw(on_ground: extra_shadow, on_roofs: map.hatching(over))
  page(:design, layers, design_legend(map, review))
}
