import ./lots { Cell }
import ./zoning { Column }

fn field_of(size: Int, height: fn(Int, Int) -> Int) -> Field {
  Field(List.filled_by(size * size, at => {
    (x, y) = (at % size, at / size)
    Column { cell: Cell { x, y }, height: height(x, y) }
  }))
}

fn brightness(field: Field, sun: Sun, x: Int, y: Int) -> F32 {
  relief = Relief { sun, cell_size: 100, tallest: 1000 }
  color = relief.roof_color(field, x, y) else panic("that cell is built")
  color.r + color.g + color.b
}

test "the face of a pyramid that's toward the sun is the brightest, and the far one the darkest" {
  pyramid = field_of(9, (x, y) => 1000 - 200 * max((x - 4).abs(), (y - 4).abs()))
  faces = [(4, 2), (6, 4), (4, 6), (2, 4)]  // north, east, south and west
  quarter = each(0..=4)
  sun = Sun { azimuth: F32(quarter * 90), altitude: each(0.0, 20.0, 70.0) }
  lit = faces.map(((x, y)) => brightness(pyramid, sun, x, y))
  expect lit[quarter % 4] > lit[(quarter + 1) % 4] > lit[(quarter + 2) % 4]
  expect lit[(quarter + 1) % 4].is_near(lit[(quarter + 3) % 4], 0.001)
}

test "a slope is brightest when the sun shines straight at it" {
  // It rises eastward at 60 degrees, so it faces a western sun that's 30 degrees up.
  slope = field_of(3, (x, _) => 500 + 173 * x)
  best = brightness(slope, Sun { azimuth: 270, altitude: 30 }, 1, 1)
  expect best > brightness(slope, Sun { azimuth: 270, altitude: each(27.0, 33.0) }, 1, 1)
}

test "a flat roof is lit evenly right up to its walls, and the yard has no roof" {
  block = field_of(5, (x, y) => if 1 <= x <= 3 and 1 <= y <= 3 { 1000 } else { 0 })
  sun = Sun { azimuth: 315, altitude: 45 }
  expect brightness(block, sun, each(1..=3), each(1..=3)) == brightness(block, sun, 2, 2)
  expect Relief { sun, cell_size: 100, tallest: 1000 }.roof_color(block, 0, 2) is none
}

test "the corner of a hipped roof is shaded as a slope, though its neighbors are level with it" {
  pyramid = field_of(9, (x, y) => 1000 - 200 * max((x - 4).abs(), (y - 4).abs()))
  flat = field_of(9, (_, _) => 200)
  sun = Sun { azimuth: 315, altitude: 45 }
  expect brightness(pyramid, sun, 8, 8) < brightness(flat, sun, 8, 8)
}

test "a shadow points away from the sun, and grows as the sun sinks" {
  // In hundredths of a cell, for a roof that's 20 cells high.
  for (azimuth, altitude, east, south) in [
    (180, 45, 0, -2000),
    (270, 30, 3464, 0),
    (90, 0, -10_000, 0),
    (0, 90, 0, 0),
  ] {
    sun = Sun { azimuth: F32(azimuth), altitude: F32(altitude) }
    shadow = Relief { sun, cell_size: 50, tallest: 1000 }.shadow(1000, 100)
    expect (shadow - vec2(F32(east), F32(south)) / 100).length() < 0.01
  }
}

test "the tints run from one end of the ramp to the other" {
  expect tint(0) == ramp[0] and tint(0.5) == ramp[2]
  expect tint(1).g.is_near(ramp[4].g, 0.0001)
}
