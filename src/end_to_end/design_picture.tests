// What a design adds to the picture: the hatching, the extra shadow, a wider map and the verdict.
import random
import server/scenarios { CommandResult }
import /src/light_model { Scene, SunAngles }
import /src/main { with_tool }
import /src/model { Case, Heights, Shortfall }
import ./helpers {
  expect_model_colors, off_map, over_coverage, over_ratio, run_design, save_case, save_map,
}
import ./samples { block, block_rules, corner_plan, corner_rules, low_design, tower }

// The longer side of the rectangle around the lot, in cells.
fn longer_side(heights: Heights) -> F64 {
  F64(1 + (heights.keys().map(((x, y)) => max(x, y)).max() else panic("a lot has a cell")))
}

test "a design's picture has a plain model's colors, and hatches just the cells that are too high" (
  seed: u16,
  design_seed: u16,
  sun: SunAngles,
) with scenarios {
  case = Case(seed)
  (allowed, design) = (case.heights(), case.design(design_seed))
  too_high = Set.of(design.filter((cell, height) => height > allowed[cell]).keys())
  var outline = Set<(Int, Int, Bool)>()
  for (x, y) in too_high {
    for (dx, dy) in [(0, -1), (1, 0), (0, 1), (-1, 0)] {
      if not too_high.has((x + dx, y + dy)) {
        outline.add((x + max(dx, 0), y + max(dy, 0), dx == 0))
      }
    }
  }

  with_tool(() => {
    map = save_case(case, sun, design)
    expect map.hatched() == too_high and map.hatching_outline() == outline
    expect_model_colors(
      map,
      Scene { heights: design, cell_size: case.cell_size, sun },
      "Not built on",
    )
  })
}

test "the extra shadow is on the ground that the design shades and the envelope wouldn't" (
  seed: u16,
  design_seed: u16,
  sun: SunAngles,
) with scenarios {
  case = Case(seed)
  design = case.design(design_seed)
  built = Scene { heights: design, cell_size: case.cell_size, sun }
  allowed = Scene { ..built, heights: case.heights() }
  with_tool(() => {
    map = save_case(case, sun, design)
    view = map.view()
    var rng = random.new(seed)
    points = List.filled_by(200, _ => {
      (view.left + rng.float() * view.size, view.top + rng.float() * view.size)
    })

    // Shadows are saved to a hundredth of a cell, so a point that near an edge can go either way.
    for at, is_extra in map.in_extra_shadow(points) {
      (x, y) = points[at]
      slack = if is_extra { 0.01 } else { -0.01 }
      expect is_extra == (built.hides(x, y, slack) and not allowed.hides(x, y, -slack))
    }

    shaded = design.filter((_, height) => height > 0).keys()
    expect Set.of(map.shadows().keys()) == Set.of(shaded)
  })
}

test "a tower's extra shadow starts where the envelope's ends, in the legend's color"
    with scenarios {
  // The envelope is 1 m high, so under this sun it shades one cell to the east of the lot.
  options = "--street-wall 100 --street-slope 0 --cap 100 --sun-azimuth 270"
  (lot, design) = (" RRRR\nI####I\n SSSS", "600,,,")
  with_tool(() => {
    expect run_design(lot, design, options).exit_code == 4
    map = save_map(lot, options, design)
    expect map.in_extra_shadow([1.5, 4.9, 5.1, 6.9, 7.1].map(x => (x, 0.5)))
      == [false, false, true, true, false]
    expect map.key("Shadow beyond the") == map.extra_shadow_color()
    expect map.key("Ground shadow") != map.extra_shadow_color()
  })
}

test "a design of three times the allowed height shows all of its extra shadow" with scenarios {
  lot = " {"R".repeat(20)}\n" + "I{"#".repeat(20)}I\n".repeat(30) + " {"S".repeat(20)}\n"
  design = ("9000,".repeat(19) + "9000\n").repeat(30)
  options = "--street-wall 3000 --street-slope 3 --cap 3000 --floor-height 3000"
  stdout = """
    floor  from cm  to cm  cells  area m²
        1        0   3000    600   600.00
        2     3000   6000    600   600.00
        3     6000   9000    600   600.00
    total                   1800  1800.00

    lot area: 600.00 m²
    floor area ratio: 3.000
    coverage: 100.0%
    breaks cap on 600 cells, by up to 6000 cm (row 1, column 1)
    breaks street plane on 400 cells, by up to 6000 cm (row 30, column 1)
    does not comply

    """
  with_tool(() => {
    expect run_design(lot, design, options) == CommandResult { exit_code: 4, stdout }

    // The shadow is 90 m long, so it ends 63.64 m east and south of the lot's far corner.
    map = save_map(lot, options, design)
    expect map.in_extra_shadow([(83.6, 93.6), (83.7, 93.7)]) == [true, false]
    expect map.view().holds(0, 0) and map.view().holds(83.7, 93.7)
    expect not map.says(off_map)
  })
}

test "README.md's tower keeps its extra shadow at a winter noon" with scenarios {
  with_tool(() => {
    // The tower is 30 m high, so its shadow ends 61.5 m north of its north wall, at row 16.
    map = save_map(corner_plan, corner_rules, tower, SunAngles { azimuth: 180, altitude: 26 })
    expect map.in_extra_shadow([(26.0, -46.4), (26.0, -46.6)]) == [true, false]
    expect map.view().holds(26, -46.6) and not map.says(off_map)
  })
}

test "any design that's too high has its shadow on the map, up to five times the lot's length" (
  seed: u16,
  design_seed: u16,
  pick: u16,
  sun: SunAngles,
) with scenarios {
  case = Case(seed)
  var design = case.design(design_seed)
  cell = design.keys()[Int(pick) % design.size]
  design[cell] = max(design[cell], case.heights()[cell] + 1)
  scene = Scene { heights: design, cell_size: case.cell_size, sun }
  with_tool(() => {
    view = save_case(case, sun, design).view()
    for (x, y) in scene.shadow_corners(5 * longer_side(design)) { expect view.holds(x, y) }
    for (x, y), _ in design {
      expect view.holds(F64(x), F64(y)) and view.holds(F64(x + 1), F64(y + 1))
    }

    // However low the sun is, the lot doesn't shrink any further.
    expect view.size < 7 * longer_side(design)
  })
}

test "a map with no cell too high stays close to the lot, whatever the verdict" with scenarios {
  // The lot is 4 m deep, and the map has room for 2.4 m of shadow and a margin of 12%.
  sun = SunAngles { azimuth: 0, altitude: 5 }
  with_tool(() => {
    view = save_map(block, block_rules, sun: sun).view()
    expect (view.size - 6.4 * 1.12).abs() < 0.001
    for limits in ["", "--far 0", "--coverage 0"] {
      map = save_map(block, "{block_rules} {limits}", low_design, sun)
      expect map.view() == view and map.says(off_map)
    }
  })
}

test "a design's legend speaks of the design, and gives the whole verdict" with scenarios {
  with_tool(() => {
    for (design, limits, verdict, key) in [
      (low_design, "", "Complies", "3 m"),
      (low_design, "--far 0.999", "Does not comply", "Proposed height"),
      (low_design, "--coverage 99.9", "Does not comply", "Proposed height"),
      (",,\n,,\n,,\n,,1200\n", "", "Does not comply", "12 m"),
      (",,\n,,\n,,\n,,\n", "", "Complies", "Nothing is proposed"),
    ] {
      map = save_map(block, "{block_rules} {limits}", design)
      words = map.labels().map(((label, _)) => label)
      expect map.text.contains("<title>Proposed building</title>")
      expect words[..2] == ["Proposed building", verdict]
      expect words.has(key) and words.has("Above allowed height")
      for untrue in ["Zoning envelope", "Allowed height", "Kept clear", "Nothing may be built"] {
        expect not map.text.contains(untrue)
      }
    }
  })
}

test "a picture with nothing hatched says why the design doesn't comply" with scenarios {
  design = "600,600,600\n".repeat(4)
  options = "{block_rules} --far 1.5 --coverage 75"
  stdout = """
    floor  from cm  to cm  cells  area m²
        1        0    300     12    12.00
        2      300    600     12    12.00
    total                     24    24.00

    lot area: 12.00 m²
    floor area ratio: 2.000
    coverage: 100.0%
    breaks floor area ratio by 6.00 m²
    breaks coverage by 3.00 m²
    does not comply

    """
  with_tool(() => {
    expect run_design(block, design, options) == CommandResult { exit_code: 4, stdout }
    map = save_map(block, options, design)
    expect map.hatched().is_empty()
    expect map.labels()[1..4].map(((words, _)) => words)
      == ["Does not comply", over_ratio, over_coverage]
  })
}

test "any design's picture shows just the reasons that its report gives" (
  seed: u16,
  design_seed: u16,
  ratio_short: Shortfall?,
  coverage_short: Shortfall?,
) with scenarios {
  case = Case(seed)
  design = case.design(design_seed)
  options = case.options() + case.density(design, ratio_short, coverage_short).options()
  with_tool(() => {
    report = run_design(case.plan(), model.csv(design), options).stdout
    map = save_map(case.plan(), options, model.csv(design))
    has_hatching = not map.hatched().is_empty()
    expect map.says("Does not comply")
      == (has_hatching or map.says(over_ratio) or map.says(over_coverage))
    expect has_hatching == report.contains(", by up to ")
    expect map.says(over_ratio) == report.contains("breaks floor area ratio")
    expect map.says(over_coverage) == report.contains("breaks coverage")
  })
}
