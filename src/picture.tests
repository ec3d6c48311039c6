import random
import shading { srgb }
import ./lots { Cell }
import ./saved_map { SavedMap }
import ./shares { Share }

// One row of 1 m cells, whose first is at 5, 7 in the plan.
fn row_of(heights: [Int]) -> List<Column> {
  List.filled_by(heights.size, at => Column { cell: Cell { x: 5 + at, y: 7 }, height: heights[at] })
}

fn drawn(heights: [Int], sun: Sun) -> Text {
  columns = row_of(heights)
  street = Side { kind: :street, left: 5, top: 7, right: 5, bottom: 8 }
  draw_envelope(Scene { columns, sides: [street], cell_size: 100, sun })
}

const west = Sun { azimuth: 270, altitude: 45 }

expect css(srgb(0x0a80ff)) == "#0a80ff"

expect [0, 2, 50, 12_500, 30_000].map(length => meters(length))
  == ["0 m", "0.002 m", "0.05 m", "12.5 m", "30 m"]

expect [degrees(0), degrees(-0.0), degrees(100), degrees(22.5)] == ["0°", "0°", "100°", "22.5°"]

test "a run stops at a new value, a gap or a new row" {
  columns = [(1, 1, 5), (2, 1, 5), (3, 1, 6), (5, 1, 6), (6, 2, 6)].map(((x, y, height)) => Column {
    cell: Cell { x, y },
    height,
  })

  expect runs(Field(columns), columns, column => column.height)
      .map(run => (run.x, run.y, run.width))
    == [(0, 0, 2), (2, 0, 1), (4, 0, 1), (5, 1, 1)]
}

test "the map has the yard, the roof and the street, and the legend explains them" {
  svg = drawn([0, 0, 800, 800, 800], west)
  expect svg.contains(`<rect x="0" y="0" width="2" height="1" fill="#dbe3c9"/>`)
  expect svg.contains(`<rect x="2" y="0" width="3" height="1" fill="#`)
  expect svg.contains(`<path d="M0 0h0v1" stroke="#59606e"`)
  expect svg.contains(">8 m<") and svg.contains(">Street<") and not svg.contains(">Rear<")
  expect svg.contains(`cx="-34.0"`) and svg.contains("Sun at 270°, 45° up")
}

test "a block's shadow runs from its sunny corner, away from the sun" {
  // The block is two cells wide and two high, so its shadow is 2 long, or 1.41 each way.
  expect drawn([0, 200, 200], Sun { azimuth: 315, altitude: 45 })
    .contains(`"M1 0h2l1.41 1.41v1h-2l-1.41 -1.41z"`)
  expect drawn([0, 200, 200], Sun { azimuth: 135, altitude: 45 })
    .contains(`"M3 1h-2l-1.41 -1.41v-1h2l1.41 1.41z"`)
  expect drawn([0, 200, 200], Sun { azimuth: 45, altitude: 45 })
    .contains(`"M3 0h-2l-1.41 1.41v1h2l1.41 -1.41z"`)
  expect drawn([0, 200, 200], Sun { azimuth: 225, altitude: 45 })
    .contains(`"M1 1h2l1.41 -1.41v-1h-2l-1.41 1.41z"`)
}

test "walls go around the building, and not between its cells" {
  columns = row_of([0, 300, 600])
  expect walls(Field(columns), columns).join("") == "M1 0h1M1 1h1M1 0v1M2 0h1M3 0v1M2 1h1"
}

test "the map has room for a short shadow, wherever it falls" {
  // The lot is 10 by 10 cells, and the shadow is 5 long.
  field = Field([0, 9].map(at => Column { cell: Cell { x: at, y: at }, height: 500 }))
  sun = Sun { azimuth: F32(45 * each(0..8)), altitude: 45 }
  relief = Relief { sun, cell_size: 100, tallest: 500 }
  frame = frame_around(field, relief, is_too_high: each(false, true))
  tip = vec2(each(0.0, 10.0), each(0.0, 10.0)) - sun.bearing() * 5 - frame.corner
  expect 0 < tip.x < frame.size and 0 < tip.y < frame.size
}

test "the key's heights rise with its colors, from the bottom to the top" {
  key = height_key(1200, :envelope, 180).into_text()
  expect key.contains(`x1="0" y1="1" x2="0" y2="0"`)
  expect key.contains("<stop offset='0%' stop-color='{css(ramp[0])}'/>")
  expect key.contains("<stop offset='100%' stop-color='{css(ramp[4])}'/>")
  expect key.contains(`<rect y="30" width="22" height="180" fill="url(#ramp)"/>`)
  for (y, height) in [(215, 0), (170, 3), (125, 6), (80, 9), (35, 12)] {
    expect key.contains("y='{y}'>{height} m<")
  }
}

test "each kind of side has a color of its own" {
  expect Set.of(Kind.all.map(kind => Text(side_style(kind).1))).size == Kind.all.size
}

test "the scale bar is true to the map" {
  // 720 pixels show 60 cells of half a meter, so 5 m is 120 pixels.
  expect scale_bar(Frame { corner: vec2(0, 0), size: 60 }, 50).text()
    == "<rect width='120.0' height='4'/><text x='0' y='22'>5 m</text>"
}

test "the widest map still has a scale bar that's long enough to use" {
  field = Field([0, 999_999].map(x => Column { cell: Cell { x, y: 0 }, height: 1 }))
  relief = Relief { sun: Sun { azimuth: 270, altitude: 0 }, cell_size: 1_000_000, tallest: 1 }
  expect scale_bar(frame_around(field, relief, is_too_high: true), 1_000_000).text()
    == "<rect width='107.1' height='4'/><text x='0' y='22'>10000000000 m</text>"
}

test "only the shadows that are cast count, and not the one that the tallest cell could cast" {
  // The map ends 3.48 cells east of the lot, and the tower's shadow is 5 cells long.
  expect not SavedMap(drawn([500, 0, 0, 0, 0], west)).says("Shadow runs off the map")
  expect not SavedMap(drawn([0, 0, 500, 0, 0], west)).says("Shadow runs off the map")
  expect SavedMap(drawn([0, 0, 0, 500, 0], west)).says("Shadow runs off the map")
  expect not SavedMap(drawn([0], Sun { ..west, altitude: 0 })).says("Shadow runs off the map")
}

test "all of the legend fits in the picture, for a lot of any size under any sun" (
  height: zoning.Centimeters,
  cell_size: zoning.Spacing,
  sun: Sun,
) {
  // From the legend's margin to the picture's edge. A character averages under 7.5 pixels.
  room = 196.0
  columns = [0, each(1, 999_999)].map(x => Column { cell: Cell { x, y: 0 }, height })
  sides = Kind.all.map(kind => Side { kind, left: 0, top: 0, right: 0, bottom: 1 })
  scene = Scene { columns, sides, cell_size, sun }
  allowed = each(height, 0)
  envelope = columns.map(column => Column { ..column, height: allowed })
  over = Share { thousandths: 1000, excess: 1 }
  review = Review { floors: [], breaches: [], floor_area: over, coverage: over }
  svg = if each(false, true) { draw_design(scene, envelope, review) } else { draw_envelope(scene) }
  map = SavedMap(svg)
  for (words, x) in map.labels() { expect F64(x) + 7.5 * F64(words.char_count()) <= room }

  (pixels, meters) = map.scale_bar()
  expect room / 3 <= pixels <= room
  expect (pixels - meters * 100 / F64(cell_size) * 720 / map.view().size).abs() < 0.06
}

test "however ragged a building is, it's all drawn, in paths that a browser can fill" (
  seed: u16,
  sun: Sun,
) {
  // A chessboard of towers, some of them missing, so that each has one shadow and four walls.
  var rng = random.new(seed)
  columns = List.filled_by(51 * 51, at => Column {
    cell: Cell { x: at % 51, y: at / 51 },
    height: if at % 2 == 0 { rng.below(10) * 100 } else { 0 },
  })

  towers = columns
    .filter(column => column.height > 0)
    .map(column => (Int(column.cell.x), Int(column.cell.y)))
  map = SavedMap(draw_envelope(Scene { columns, sides: [], cell_size: 100, sun }))
  sizes = map.path_sizes()
  expect sizes.filter(size => size > 1000) == []
  expect sizes.sum() == 5 * towers.size
  expect Set.of(map.shadows().keys()) == Set.of(towers)
}

test "any heights under any sun give a picture with real numbers" (
  first: zoning.Centimeters,
  others: [zoning.Centimeters],
  sun: Sun,
) {
  var heights: List<Int> = [first]
  for height in others { heights.push(height) }
  svg = drawn(heights, sun)
  expect not svg.lower_ascii().contains("nan") and not svg.lower_ascii().contains("inf")
}

expect drawn([0], west).contains("Nothing may be built")
