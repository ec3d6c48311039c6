import shading { srgb }
import ./lots { Cell }

// One row of 1 m cells, whose first is at 5, 7 in the plan.
fn row_of(heights: [Int]) -> List<Column> {
  List.filled_by(heights.size, at => Column { cell: Cell { x: 5 + at, y: 7 }, height: heights[at] })
}

fn drawn(heights: [Int], sun: Sun) -> Text {
  columns = row_of(heights)
  street = Side { kind: :street, left: 5, top: 7, right: 5, bottom: 8 }
  draw(Field(columns), columns, [street], Relief {
    sun,
    cell_size: 100,
    tallest: heights.max() else 0,
  })
}

const west = Sun { azimuth: 270, altitude: 45 }

expect css(srgb(0x0a80ff)) == "#0a80ff"
expect [0, 5, 1250, 3000].map(length => meters(length)) == ["0 m", "0.05 m", "12.5 m", "30 m"]

test "a run stops at a new value, a gap or a new row" {
  columns = [(1, 1, 5), (2, 1, 5), (3, 1, 6), (5, 1, 6), (6, 2, 6)].map(((x, y, height)) => Column {
    cell: Cell { x, y },
    height,
  })

  expect runs(Field(columns), columns, column => column.height)
      .map(run => (run.x, run.y, run.width))
    == [(0, 0, 2), (2, 0, 1), (4, 0, 1), (5, 1, 1)]
}

test "the map has the yard, the roof and the street, and the legend explains them" {
  svg = drawn([0, 0, 800, 800, 800], west)
  expect svg.contains(`<rect x="0" y="0" width="2" height="1" fill="#dbe3c9"/>`)
  expect svg.contains(`<rect x="2" y="0" width="3" height="1" fill="#`)
  expect svg.contains(`<path d="M0 0h0v1" stroke="#59606e"`)
  expect svg.contains(">8 m<") and svg.contains(">Street<") and not svg.contains(">Rear<")
  expect svg.contains(`cx="-34.0"`) and svg.contains("Sun at 270°, 45° up")
}

test "a block's shadow runs from its sunny corner, away from the sun" {
  // The block is two cells wide and two high, so its shadow is 2 long, or 1.41 each way.
  expect drawn([0, 200, 200], Sun { azimuth: 315, altitude: 45 })
    .contains(`"M1 0h2l1.41 1.41v1h-2l-1.41 -1.41z"`)
  expect drawn([0, 200, 200], Sun { azimuth: 135, altitude: 45 })
    .contains(`"M3 1h-2l-1.41 -1.41v-1h2l1.41 1.41z"`)
  expect drawn([0, 200, 200], Sun { azimuth: 45, altitude: 45 })
    .contains(`"M3 0h-2l-1.41 1.41v1h2l1.41 -1.41z"`)
  expect drawn([0, 200, 200], Sun { azimuth: 225, altitude: 45 })
    .contains(`"M1 1h2l1.41 -1.41v-1h-2l-1.41 1.41z"`)
}

test "walls go around the building, and not between its cells" {
  columns = row_of([0, 300, 600])
  expect walls(Field(columns), columns) == "M1 0h1M1 1h1M1 0v1M2 0h1M3 0v1M2 1h1"
}

test "the scale bar is true to the map" {
  // 720 pixels show 60 cells of half a meter, so 5 m is 120 pixels.
  expect scale_bar(Frame { corner: vec2(0, 0), size: 60 }, 50).text()
    == "<rect width='120.0' height='4'/><text x='0' y='22'>5 m</text>"
}

test "any heights under any sun give a picture with real numbers" (
  first: zoning.Centimeters,
  others: [zoning.Centimeters],
  sun: Sun,
) {
  var heights: List<Int> = [first]
  for height in others { heights.push(height) }
  svg = drawn(heights, sun)
  expect not svg.lower_ascii().contains("nan") and not svg.lower_ascii().contains("inf")
}

expect drawn([0], west).contains("Nothing may be built")
