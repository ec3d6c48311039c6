// The envelope's picture: its light, its shadows, its lot lines and its legend.
import server/scenarios { read_file, run_command }
import /src/light_model { Scene, SunAngles }
import /src/main { with_tool }
import /src/model { Case }
import /src/saved_map
import ./helpers { expect_model_colors, off_map, save_case, save_map }
import ./samples { corner_plan, corner_rules, plan, rules }

// With a street all around, its roof is a pyramid.
const island = " SSSSSSSSS\n" + "S#########S\n".repeat(9) + " SSSSSSSSS"

test "it saves a picture for the chosen sun, and still prints the floors" with scenarios {
  with_tool(() => {
    expect run_command("lot {rules} -o a.svg --sun-azimuth 200.5 --sun-altitude 30")
      == run_command("lot {rules}")
    svg = read_file("a.svg") else ""
    expect svg.starts_with("<svg ") and svg.contains("Sun at 200.5°, 30° up")
    expect svg.contains(">13 m<")
  })
}

test "the sun is in the northwest and 45 degrees up, unless it's moved" with scenarios {
  with_tool(() => {
    expect save_map(plan, rules)
      == save_map(plan, rules, sun: SunAngles { azimuth: 315, altitude: 45 })
  })
}

test "each cell of the saved picture has the color of a plain model" (seed: u16, sun: SunAngles)
    with scenarios {
  case = Case(seed)
  heights = case.heights()
  with_tool(() => {
    map = save_case(case, sun)
    expect_model_colors(map, Scene { heights, cell_size: case.cell_size, sun }, "Kept clear")
  })
}

test "in the saved picture, the face toward the sun is the brightest" with scenarios {
  faces = [(4, 2), (6, 4), (4, 6), (2, 4)]  // north, east, south and west
  quarter = each(0..4)
  with_tool(() => {
    sun = SunAngles { azimuth: quarter * 90, altitude: 30 }
    fills = save_map(island, "--street-wall 600 --street-slope 1 --cap 5000", sun: sun).fills()
    lit = faces.map(face => fills[face].sum())
    expect lit[quarter] > lit[(quarter + 1) % 4] > lit[(quarter + 2) % 4]
    expect lit[(quarter + 1) % 4] == lit[(quarter + 3) % 4]
  })
}

test "at any cell size, a saved slope is brightest when the sun shines straight at it"
    with scenarios {
  // The west face rises at 60 degrees, so it faces a western sun that's 30 degrees up.
  options = "--street-wall 600 --street-slope 1.732 --cap 9000 --cell-size {each(25, 100, 700)}"
  with_tool(() => {
    lit = [15, 30, 45].map(
      altitude => save_map(island, options, sun: SunAngles { azimuth: 270, altitude })
        .fills()[(2, 4)]
        .sum()
    )
    expect lit[0] < lit[1] and lit[1] > lit[2]
  })
}

test "the saved shadows and the compass agree on where the sun is" (seed: u16, sun: SunAngles)
    with scenarios {
  case = Case(seed)
  built = case.heights().filter((_, height) => height > 0)
  scene = Scene { heights: built, cell_size: case.cell_size, sun }
  (sun_x, sun_y) = sun.toward()
  with_tool(() => {
    map = save_case(case, sun)
    (east, south) = map.sun()
    expect (east - 34 * sun_x).abs() < 0.06 and (south - 34 * sun_y).abs() < 0.06

    shadows = map.shadows()
    expect Set.of(shadows.keys()) == Set.of(built.keys())
    for cell, (reach_x, reach_y) in shadows {
      // One that would be twice as long as the map is wide is cut off there.
      length = min(scene.shadow_length(built[cell]), 2 * map.view().size)
      expect (reach_x + length * sun_x).abs() < 0.01 and (reach_y + length * sun_y).abs() < 0.01
    }
  })
}

test "the saved map shows the whole lot to scale, with each edge in its legend's color" (
  seed: u16,
  sun: SunAngles,
) with scenarios {
  case = Case(seed)
  (left, top) = case.corner()
  with_tool(() => {
    map = save_case(case, sun)
    view = map.view()
    (pixels, meters) = map.scale_bar()
    expect (pixels - meters * 100 / F64(case.cell_size) * 720 / view.size).abs() < 0.06

    var edges = Map<(Int, Int, Bool), saved_map.Color>()
    for (x, y), _ in case.heights() {
      expect view.left < F64(x) and F64(x + 1) < view.left + view.size
      expect view.top < F64(y) and F64(y + 1) < view.top + view.size
      for (dx, dy) in [(0, -1), (1, 0), (0, 1), (-1, 0)] {
        label = match case.rows[top + y + dy][left + x + dx] {
          'S' => "Street"
          'W' => "Wide street"
          'I' => "Side"
          'R' => "Rear"
          else => continue
        }

        edges[(x + max(dx, 0), y + max(dy, 0), dx == 0)] =
          map.key(label) else panic("the legend has no {label}")
      }
    }

    expect map.lot_lines() == edges
  })
}

test "the legend has room for a tiny lot's scale bar, and for a sun with many digits"
    with scenarios {
  sun = "--sun-azimuth 163.482117 --sun-altitude 41.257339"
  with_tool(() => {
    map = save_map(" R\nI#I\n S", "{rules} {sun} --cell-size 1")
    expect map.scale_bar().0 <= 196
    expect map.says("Sun at 163.48°, 41.26° up")
  })
}

test "an envelope's picture says so when a low sun's shadow runs off it" with scenarios {
  with_tool(() => {
    (low, high) =
      (SunAngles { azimuth: 180, altitude: 26 }, SunAngles { azimuth: 240, altitude: 50 })
    expect save_map(corner_plan, corner_rules, sun: low).says(off_map)
    expect not save_map(corner_plan, corner_rules, sun: high).says(off_map)
  })
}
