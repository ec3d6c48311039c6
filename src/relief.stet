// Hillshading: the color of each cell's roof under the sun. x runs east, y south and z up.
import shading { Rgb, Vec2, Vec3, direction, rgb, saturate, srgb, vec2, vec3 }
import ./fields { Field }
import ./zoning { Centimeters, Spacing }

pub type Azimuth = F32 where 0 <= it <= 360  // degrees clockwise from north
pub type Altitude = F32 where 0 <= it <= 90  // degrees above the horizon
pub data Sun { azimuth: Azimuth, altitude: Altitude }

const sunlight = rgb(0.85, 0.78, 0.66)
const skylight = rgb(0.36, 0.40, 0.48)

// The tints from the ground to the tallest roof.
pub const ramp: List<Rgb> = [
  srgb(0x5fb0a8),
  srgb(0x9fd0a0),
  srgb(0xf3e39a),
  srgb(0xf6ad6b),
  srgb(0xe9765f),
]

// The way to the sun along the ground, with a length of 1.
pub fn Sun.bearing(self) -> Vec2 { direction((@azimuth - 90).to_radians()) }

fn Sun.toward(self) -> Vec3 {
  tilt = direction(@altitude.to_radians())
  Vec3.of(@bearing() * tilt.x, tilt.y)
}

// The light that falls on a surface. The sky is brighter toward the sun, which lets two faces that
// are both in shade be told apart.
fn Sun.light(self, normal: Vec3) -> Rgb {
  facing = normal.dot(@toward())
  sunlight * saturate(facing) + skylight * (0.7 + 0.3 * facing + 0.15 * normal.z)
}

// The roof's rise from one cell to the next along an axis. The drop to a setback or to the lot's
// edge is a wall, so it doesn't tilt the roof above it.
fn rise(field: Field, x: Int, y: Int, dx: Int, dy: Int, height: Centimeters) -> F32 {
  var total = 0, steps = 0
  for way in [-1, 1] {
    if field.at(x + way * dx, y + way * dy) is some(neighbor) and neighbor > 0 {
      total += way * (neighbor - height)
      steps += 1
    }
  }

  if steps == 0 { 0 } else { F32(total) / F32(steps) }
}

// `share` runs from 0 at the ground to 1 at the tallest roof.
fn tint(share: F32) -> Rgb {
  along = share * F32(ramp.size - 1)
  below = along.to_int_clamped(0, ramp.size - 2)
  ramp[below].mix(ramp[below + 1], along - F32(below))
}

pub data Relief { sun: Sun, cell_size: Spacing, tallest: Centimeters }

// Returns none where nothing is built.
pub fn Relief.roof_color(self, field: Field, x: Int, y: Int) -> Rgb? {
  height = try field.at(x, y)
  if height == 0 { return none }
  slope = vec2(rise(field, x, y, 1, 0, height), rise(field, x, y, 0, 1, height)) / F32(@cell_size)
  normal = vec3(-slope.x, -slope.y, 1).normalize() else panic("a roof's normal points up")
  tint(F32(height) / F32(@tallest)) * @sun.light(normal)
}
