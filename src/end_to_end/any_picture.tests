// What holds for the envelope's picture and a design's alike, alone and together in a web page.
import server/scenarios
import /src/light_model { Scene, SunAngles }
import /src/main { with_tool }
import /src/model { Case }
import /src/saved_map { SavedMap }
import ./helpers { off_map, over_coverage, over_ratio, save_case, save_map }
import ./samples { block_rules, corner_plan, corner_rules, tower }

type Choice = Int where 1 <= it <= 3

// Few enough lots, designs and suns that two pictures often differ in just one of them.
data Exhibit {
  has_other_lot: Bool,
  design: Choice?,
  quarter: Choice,
  is_sun_low: Bool,
  cap: Choice,
}

fn Exhibit.save(self, seed: u16) -> SavedMap {
  case = Case { ..Case(if @has_other_lot { ~seed } else { seed }), cap: 400 * @cap }
  sun = SunAngles { azimuth: 90 * @quarter, altitude: if @is_sun_low { 10 } else { 60 } }
  save_case(case, sun, @design.map(design => case.design(seed ^ u16(design))))
}

test "any picture says that its shadow runs off the map exactly when it does" (
  seed: u16,
  design_seed: u16?,
  sun: SunAngles,
) with scenarios {
  case = Case(seed)
  design = design_seed.map(given => case.design(given))
  heights = design else case.heights()
  scene = Scene { heights, cell_size: case.cell_size, sun }
  with_tool(() => {
    map = save_case(case, sun, design)

    // A shadow that ends within a thousandth of a cell of the map's edge can go either way.
    is_said = map.says(off_map)
    view = map.view().widened(if is_said { -0.001 } else { 0.001 })
    expect is_said == scene.shadow_corners(longest: 1e9).any(((x, y)) => not view.holds(x, y))
  })
}

test "nothing in the legend overlaps or leaves it, whichever of its lines it has" with scenarios {
  lot = " RR\nI##W\n SS\n"
  (is_design, is_sun_low) = (each(false, true), each(false, true))
  (far, coverage) = (each(0, 9), each(0, 100))
  options = "{block_rules} --coverage {coverage}"
  sun = SunAngles { azimuth: 315, altitude: if is_sun_low { 1 } else { 89 } }
  with_tool(() => {
    map = if is_design {
      save_map(lot, "{options} --far {far}", "600,700\n", sun)
    } else {
      save_map(lot, options, sun: sun)
    }

    expect ["Street", "Wide street", "Side", "Rear"].all(kind => map.says(kind))
    expect map.says(off_map) == is_sun_low
    expect map.says(over_ratio) == (is_design and far == 0)
    expect map.says(over_coverage) == (is_design and coverage == 0)
    parts = map.legend_parts()
    for at, part in parts {
      expect 720 < part.left and part.right <= 940 and 0 < part.top and part.bottom < 720
      expect parts[..at].filter(earlier => earlier.overlaps(part)) == []
    }
  })
}

test "README.md's tower under two suns keeps its own extra shadow in one page" with scenarios {
  with_tool(() => {
    page = [240, 120].map(azimuth => {
      save_map(corner_plan, corner_rules, tower, SunAngles { azimuth, altitude: 50 })
    })

    for map in page { expect map.paints_in(page) == map.paints_in([map]) }
  })
}

test "any picture is painted the same beside any others as alone, and is saved the same again" (
  seed: u16,
  exhibits: [Exhibit; 3],
) with scenarios {
  with_tool(() => {
    page = exhibits.map(exhibit => exhibit.save(seed))
    for map in page { expect map.paints_in(page) == map.paints_in([map]) }
    expect exhibits[0].save(seed) == page[0]
  })
}
