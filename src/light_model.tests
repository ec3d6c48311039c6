// A plain model of the sunlight, in F64 and without `shading`: the color that it gives each roof,
// and the shadows that it casts on the ground. x runs east, and y runs south.
import ./model { Heights }
import ./saved_map { Color }

pub type Bearing = Int where 0 <= it <= 360
pub type Elevation = Int where 0 <= it <= 90
pub data SunAngles { azimuth: Bearing, altitude: Elevation }

// The way to the sun along the ground: an azimuth of 0 is north, and 90 is east.
pub fn SunAngles.toward(self) -> (F64, F64) {
  angle = F64(@azimuth).to_radians()
  (angle.sin(), -angle.cos())
}

// The mean step between built neighbors in the 3 by 3 cells. Those in the middle line count twice.
fn mean_step(heights: Heights, x: Int, y: Int, dx: Int, dy: Int) -> F64 {
  var steps = List<Int>()
  for v in y - 1..=y + 1 - dy {
    for u in x - 1..=x + 1 - dx {
      (from, to) = (heights.get((u, v)) else 0, heights.get((u + dx, v + dy)) else 0)
      if from == 0 or to == 0 { continue }
      steps.push(to - from)
      if (dy == 0 and v == y) or (dx == 0 and u == x) { steps.push(to - from) }
    }
  }

  if steps.is_empty() { 0 } else { F64(steps.sum()) / F64(steps.size) }
}

fn to_linear(channel: Int) -> F64 {
  value = F64(channel) / 255
  if value <= 0.04045 { value / 12.92 } else { ((value + 0.055) / 1.055).pow(2.4) }
}

fn to_channel(linear: F64) -> F64 {
  255
    * if linear <= 0.0031308 { linear * 12.92 } else { 1.055 * min(linear, 1).pow(1 / 2.4) - 0.055 }
}

pub data Scene { heights: Heights, cell_size: Int, sun: SunAngles }

// A roof's red, green and blue, before they're rounded to whole numbers. `ramp` has the tints from
// the ground to the tallest roof.
pub fn Scene.roof(self, x: Int, y: Int, ramp: [Color]) -> List<F64> {
  east = mean_step(@heights, x, y, 1, 0) / F64(@cell_size)
  south = mean_step(@heights, x, y, 0, 1) / F64(@cell_size)
  up = 1 / (1 + east * east + south * south).sqrt()
  (sun_x, sun_y) = @sun.toward()
  tilt = F64(@sun.altitude).to_radians()
  facing = up * (tilt.sin() - tilt.cos() * (east * sun_x + south * sun_y))

  tallest = @heights.values().max() else panic("a lot has a cell")
  along = F64(@heights[(x, y)] * (ramp.size - 1)) / F64(tallest)
  List.filled_by(3, channel => {
    var tint = 0.0
    for at, stop in ramp {
      tint += to_linear(stop[channel]) * max(1 - (along - F64(at)).abs(), 0)
    }

    sun = [0.66, 0.60, 0.42][channel] * max(facing, 0)
    sky = [0.44, 0.46, 0.68][channel] * (0.7 + 0.3 * facing + 0.15 * up)
    to_channel(tint * (sun + sky))
  })
}

// In cells.
pub fn Scene.shadow_length(self, height: Int) -> F64 {
  F64(height) / F64(@cell_size) / F64(@sun.altitude).to_radians().tan()
}

// Whether a point on the ground is under a built cell, or the ray from it to the sun meets one.
// Each cell is first widened by `slack` on all sides.
pub fn Scene.hides(self, x: F64, y: F64, slack: F64) -> Bool {
  (sun_x, sun_y) = @sun.toward()
  @heights.any(((u, v), height) => {
    if height == 0 { return false }

    // How far along the ground the ray is when it enters the block, and when it leaves.
    var enters = 0.0, leaves = @shadow_length(height)
    for (start, step, low) in [(x, sun_x, F64(u)), (y, sun_y, F64(v))] {
      (a, b) = ((low - slack - start) / step, (low + 1 + slack - start) / step)
      enters = max(enters, min(a, b))
      leaves = min(leaves, max(a, b))
    }

    enters <= leaves
  })
}

// Where the corners of each roof fall on the ground, if no shadow is more than `longest` cells.
pub fn Scene.shadow_corners(self, longest: F64) -> List<(F64, F64)> {
  (sun_x, sun_y) = @sun.toward()
  var corners = List<(F64, F64)>()
  for (x, y), height in @heights {
    if height == 0 { continue }
    length = min(@shadow_length(height), longest)
    for (u, v) in [(x, y), (x + 1, y), (x, y + 1), (x + 1, y + 1)] {
      corners.push((F64(u) - length * sun_x, F64(v) - length * sun_y))
    }
  }

  corners
}
