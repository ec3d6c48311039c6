// Hillshading: the color of each cell's roof under the sun. x runs east, y south and z up.
import shading { Rgb, Vec2, Vec3, direction, rgb, saturate, srgb, vec2, vec3 }
import ./fields { Field }
import ./zoning { Centimeters, Spacing }

pub type Azimuth = F32 where 0 <= it <= 360  // degrees clockwise from north
pub type Altitude = F32 where 0 <= it <= 90  // degrees above the horizon
pub data Sun { azimuth: Azimuth, altitude: Altitude }

const sunlight = rgb(0.66, 0.60, 0.42)
const skylight = rgb(0.44, 0.46, 0.68)

// The tints from the ground to the tallest roof.
pub const ramp: List<Rgb> = [
  srgb(0x5fb0a8),
  srgb(0x9fd0a0),
  srgb(0xf3e39a),
  srgb(0xf6ad6b),
  srgb(0xe9765f),
]

// The way to the sun along the ground, with a length of 1.
pub fn Sun.bearing(self) -> Vec2 { direction((@azimuth - 90).to_radians()) }

fn Sun.toward(self) -> Vec3 {
  tilt = direction(@altitude.to_radians())
  Vec3.of(@bearing() * tilt.x, tilt.y)
}

// The light that falls on a surface. The sky is brighter toward the sun, which lets two faces that
// are both in shade be told apart.
fn Sun.light(self, normal: Vec3) -> Rgb {
  facing = normal.dot(@toward())
  sunlight * saturate(facing) + skylight * (0.7 + 0.3 * facing + 0.15 * normal.z)
}

fn roof_height(field: Field, x: Int, y: Int) -> Int? {
  height = try field.at(x, y)
  if height == 0 { none } else { height }
}

// The roof's mean rise from one cell to the next along an axis, over the 3 by 3 cells around x, y.
// The drop to a setback or to the lot's edge is a wall, so it doesn't tilt the roof above it.
fn rise(field: Field, x: Int, y: Int, dx: Int, dy: Int) -> F32 {
  var total = 0, steps = 0
  for (across, weight) in [(-1, 1), (0, 2), (1, 1)] {
    (u, v) = (x + across * dy, y + across * dx)
    middle = roof_height(field, u, v) else continue
    for way in [-1, 1] {
      neighbor = roof_height(field, u + way * dx, v + way * dy) else continue
      total += weight * way * (neighbor - middle)
      steps += weight
    }
  }

  if steps == 0 { 0 } else { F32(total) / F32(steps) }
}

// `share` runs from 0 at the ground to 1 at the tallest roof.
fn tint(share: F32) -> Rgb {
  along = share * F32(ramp.size - 1)
  below = along.to_int_clamped(0, ramp.size - 2)
  ramp[below].mix(ramp[below + 1], along - F32(below))
}

pub data Relief { sun: Sun, cell_size: Spacing, tallest: Centimeters }

// How far a height's shadow falls across level ground, in cells. A setting sun's has no end, so
// it's cut off at `longest`.
pub fn Relief.shadow(self, height: Centimeters, longest: F32) -> Vec2 {
  run = F32(height) / F32(@cell_size)
  slope = @sun.altitude.to_radians().tan().abs()
  length = if height == 0 { 0 } else if run >= longest * slope { longest } else { run / slope }
  @sun.bearing() * -length
}

// Returns none where nothing is built.
pub fn Relief.roof_color(self, field: Field, x: Int, y: Int) -> Rgb? {
  height = try roof_height(field, x, y)
  slope = vec2(rise(field, x, y, 1, 0), rise(field, x, y, 0, 1)) / F32(@cell_size)
  normal = vec3(-slope.x, -slope.y, 1).normalize() else panic("a roof's normal points up")
  tint(F32(height) / F32(@tallest)) * @sun.light(normal)
}
