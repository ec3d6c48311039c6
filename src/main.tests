// These tests run the real main on a simulated machine.
import random
import server/scenarios { CommandResult, check_all_or_nothing, read_file, run_command }
import ./light_model { Scene, SunAngles }
import ./model { Case, Heights, Shortfall }
import ./saved_map { SavedMap }
import ./end_to_end/helpers { expect_model_colors, off_map, run_design, save_case, save_map }
import ./end_to_end/samples {
  block, block_rules, corner_plan, corner_rules, low_design, plan, rules, tower,
}

// Runs the scene on a simulated machine that has the real main, and `plan` in the file "lot".
pub fn with_tool(scene: fn()) {
  scenarios.run(main, autostart: false, files: [("lot", plan)], scene)
}

test "the picture never replaces the plan" with scenarios {
  with_tool(() => {
    expect run_command("lot {rules} -o ./lot")
      == CommandResult { exit_code: 2, stderr: "envelope: the picture would replace the plan\n" }
    expect read_file("lot") == plan
  })
}

test "the picture doesn't replace a plan that came on standard input" with scenarios {
  with_tool(() => {
    expect run_command("{rules} -o lot", input: plan)
      == CommandResult { exit_code: 2, stderr: "envelope: the picture would replace the plan\n" }
    expect read_file("lot") == plan
  })
}

test "a picture that can't be saved exits with 3" with scenarios {
  with_tool(() => {
    expect run_command("lot {rules} -o nowhere/a.svg").exit_code == 3
  })
}

test "whatever fails, the picture is saved whole or not at all" with scenarios {
  with_tool(() => check_all_or_nothing("lot {rules} -o a.svg"))
}

test "a number that's out of range is refused by its option's name" with scenarios {
  with_tool(() => {
    for (option, value) in [
      ("--floor-height", "0"),
      ("--cell-size", "1000001"),
      ("--rear-setback", "-1"),
      ("--side-slope", "-0.5"),
      ("--sun-azimuth", "361"),
      ("--sun-altitude", "-1"),
      ("--sun-altitude", "nan"),
      ("--side-slope", "0.5774"),
    ] {
      refused = run_command("lot {rules} {option} {value}")
      expect refused.exit_code == 2 and refused.stdout == "" and refused.stderr.contains(option)
    }
  })
}

test "a design that can't be read, or that comes with --heights, exits with 2" with scenarios {
  with_tool(() => {
    expect run_command("lot {rules} --proposal x -o a.svg")
      == CommandResult { exit_code: 2, stderr: "envelope: \"x\": no such file or folder\n" }
    refused = run_design(block, low_design, "{block_rules} --heights -o a.svg")
    expect refused.exit_code == 2 and refused.stdout == "" and refused.stderr.contains("--heights")
    expect read_file("a.svg") is none
  })
}

test "a design's picture replaces neither the design nor the plan" with scenarios {
  with_tool(() => {
    for (out, name) in [("design.csv", "design"), ("lot.txt", "plan")] {
      expect run_design(block, low_design, "{block_rules} -o {out}") == CommandResult {
        exit_code: 2,
        stderr: "envelope: the picture would replace the {name}\n",
      }

      expect read_file("design.csv") == low_design and read_file("lot.txt") == block
    }
  })
}

test "a ratio needs a design, and a ratio or a coverage has to be in range" with scenarios {
  with_tool(() => {
    for limits in ["--far 0", "--coverage 75 --far 2"] {
      expect run_command("lot {rules} {limits} -o a.svg")
        == CommandResult { exit_code: 2, stderr: "envelope: --far needs --proposal (see --help)\n" }

      expect read_file("a.svg") is none
    }

    for (option, value) in [
      ("--far", "-0.001"),
      ("--far", "1000.001"),
      ("--far", "1.0005"),
      ("--coverage", "-0.1"),
      ("--coverage", "100.1"),
      ("--coverage", "75.05"),
    ] {
      refused = run_design(block, low_design, "{block_rules} {option} {value}")
      expect refused.exit_code == 2 and refused.stdout == "" and refused.stderr.contains(option)
      expect run_command("lot {rules} {option} {value}") == refused
    }

    expect run_design(block, low_design, "{block_rules} --far 1000 --coverage 100").exit_code == 0
  })
}

test "a design's picture has a plain model's colors, and marks just the cells that are too high" (
  seed: u16,
  design_seed: u16,
  sun: SunAngles,
) with scenarios {
  case = Case(seed)
  (allowed, design) = (case.heights(), case.design(design_seed))
  too_high = Set.of(design.filter((cell, height) => height > allowed[cell]).keys())
  var outline = Set<(Int, Int, Bool)>()
  for (x, y) in too_high {
    for (dx, dy) in [(0, -1), (1, 0), (0, 1), (-1, 0)] {
      if not too_high.has((x + dx, y + dy)) {
        outline.add((x + max(dx, 0), y + max(dy, 0), dx == 0))
      }
    }
  }

  with_tool(() => {
    map = save_case(case, sun, design)
    expect map.marked() == too_high and map.mark_outline() == outline
    expect_model_colors(
      map,
      Scene { heights: design, cell_size: case.cell_size, sun },
      "Not built on",
    )
  })
}

test "a design's legend speaks of the design, and gives the whole verdict" with scenarios {
  with_tool(() => {
    for (design, limits, verdict, key) in [
      (low_design, "", "Complies", "3 m"),
      (low_design, "--far 0.999", "Does not comply", "Proposed height"),
      (low_design, "--coverage 99.9", "Does not comply", "Proposed height"),
      (",,\n,,\n,,\n,,1200\n", "", "Does not comply", "12 m"),
      (",,\n,,\n,,\n,,\n", "", "Complies", "Nothing is proposed"),
    ] {
      map = save_map(block, "{block_rules} {limits}", design)
      words = map.labels().map(((label, _)) => label)
      expect map.text.contains("<title>Proposed building</title>")
      expect words[..2] == ["Proposed building", verdict]
      expect words.has(key) and words.has("Above allowed height")
      for untrue in ["Zoning envelope", "Allowed height", "Kept clear", "Nothing may be built"] {
        expect not map.text.contains(untrue)
      }
    }
  })
}

test "a design's picture is saved whole or not at all, and one that can't be exits with 3"
    with scenarios {
  with_tool(() => {
    expect run_design(block, low_design, "{block_rules} --far 0 -o nowhere/a.svg").exit_code == 3
    check_all_or_nothing("lot.txt {block_rules} --proposal design.csv -o a.svg")
  })
}

test "the second color is on the ground that the design shades and the envelope wouldn't" (
  seed: u16,
  design_seed: u16,
  sun: SunAngles,
) with scenarios {
  case = Case(seed)
  design = case.design(design_seed)
  built = Scene { heights: design, cell_size: case.cell_size, sun }
  allowed = Scene { ..built, heights: case.heights() }
  with_tool(() => {
    map = save_case(case, sun, design)
    view = map.view()
    var rng = random.new(seed)
    points = List.filled_by(200, _ => {
      (view.left + rng.float() * view.size, view.top + rng.float() * view.size)
    })

    // Shadows are saved to a hundredth of a cell, so a point that near an edge can go either way.
    for at, is_colored in map.in_extra_shadow(points) {
      (x, y) = points[at]
      slack = if is_colored { 0.01 } else { -0.01 }
      expect is_colored == (built.hides(x, y, slack) and not allowed.hides(x, y, -slack))
    }

    shaded = design.filter((_, height) => height > 0).keys()
    expect Set.of(map.shadows().keys()) == Set.of(shaded)
  })
}

test "a tower's extra shadow starts where the envelope's ends, in the legend's color"
    with scenarios {
  // The envelope is 1 m high, so under this sun it shades one cell to the east of the lot.
  options = "--street-wall 100 --street-slope 0 --cap 100 --sun-azimuth 270"
  (lot, design) = (" RRRR\nI####I\n SSSS", "600,,,")
  with_tool(() => {
    expect run_design(lot, design, options).exit_code == 4
    map = save_map(lot, options, design)
    expect map.in_extra_shadow([1.5, 4.9, 5.1, 6.9, 7.1].map(x => (x, 0.5)))
      == [false, false, true, true, false]
    expect map.key("Shadow beyond the") == map.extra_shadow_color()
    expect map.key("Ground shadow") != map.extra_shadow_color()
  })
}

test "a design of three times the allowed height shows all of its violet" with scenarios {
  lot = " {"R".repeat(20)}\n" + "I{"#".repeat(20)}I\n".repeat(30) + " {"S".repeat(20)}\n"
  design = ("9000,".repeat(19) + "9000\n").repeat(30)
  options = "--street-wall 3000 --street-slope 3 --cap 3000 --floor-height 3000"
  stdout = """
    floor  from cm  to cm  cells  area m²
        1        0   3000    600   600.00
        2     3000   6000    600   600.00
        3     6000   9000    600   600.00
    total                   1800  1800.00

    lot area: 600.00 m²
    floor area ratio: 3.000
    coverage: 100.0%
    breaks cap on 600 cells, by up to 6000 cm (row 1, column 1)
    breaks street plane on 400 cells, by up to 6000 cm (row 30, column 1)
    does not comply

    """
  with_tool(() => {
    expect run_design(lot, design, options) == CommandResult { exit_code: 4, stdout }

    // The shadow is 90 m long, so it ends 63.64 m east and south of the lot's far corner.
    map = save_map(lot, options, design)
    expect map.in_extra_shadow([(83.6, 93.6), (83.7, 93.7)]) == [true, false]
    expect map.view().holds(0, 0) and map.view().holds(83.7, 93.7)
    expect not map.says(off_map)
  })
}

test "README.md's tower keeps its violet at a winter noon" with scenarios {
  with_tool(() => {
    // The tower is 30 m high, so its shadow ends 61.5 m north of its north wall, at row 16.
    map = save_map(corner_plan, corner_rules, tower, SunAngles { azimuth: 180, altitude: 26 })
    expect map.in_extra_shadow([(26.0, -46.4), (26.0, -46.6)]) == [true, false]
    expect map.view().holds(26, -46.6) and not map.says(off_map)
  })
}

// The longer side of the rectangle around the lot, in cells.
fn longer_side(heights: Heights) -> F64 {
  F64(1 + (heights.keys().map(((x, y)) => max(x, y)).max() else panic("a lot has a cell")))
}

test "any picture says that its shadow runs off the map exactly when it does" (
  seed: u16,
  design_seed: u16?,
  sun: SunAngles,
) with scenarios {
  case = Case(seed)
  design = design_seed.map(given => case.design(given))
  heights = design else case.heights()
  scene = Scene { heights, cell_size: case.cell_size, sun }
  with_tool(() => {
    map = save_case(case, sun, design)

    // A shadow that ends within a thousandth of a cell of the map's edge can go either way.
    is_said = map.says(off_map)
    view = map.view().widened(if is_said { -0.001 } else { 0.001 })
    expect is_said == scene.shadow_corners(longest: 1e9).any(((x, y)) => not view.holds(x, y))
  })
}

test "any design that's too high has its shadow on the map, up to five times the lot's length" (
  seed: u16,
  design_seed: u16,
  pick: u16,
  sun: SunAngles,
) with scenarios {
  case = Case(seed)
  var design = case.design(design_seed)
  cell = design.keys()[Int(pick) % design.size]
  design[cell] = max(design[cell], case.heights()[cell] + 1)
  scene = Scene { heights: design, cell_size: case.cell_size, sun }
  with_tool(() => {
    view = save_case(case, sun, design).view()
    for (x, y) in scene.shadow_corners(5 * longer_side(design)) { expect view.holds(x, y) }
    for (x, y), _ in design {
      expect view.holds(F64(x), F64(y)) and view.holds(F64(x + 1), F64(y + 1))
    }

    // However low the sun is, the lot doesn't shrink any further.
    expect view.size < 7 * longer_side(design)
  })
}

test "a map with no cell too high stays close to the lot, whatever the verdict" with scenarios {
  // The lot is 4 m deep, and the map has room for 2.4 m of shadow and a margin of 12%.
  sun = SunAngles { azimuth: 0, altitude: 5 }
  with_tool(() => {
    view = save_map(block, block_rules, sun: sun).view()
    expect (view.size - 6.4 * 1.12).abs() < 0.001
    for limits in ["", "--far 0", "--coverage 0"] {
      map = save_map(block, "{block_rules} {limits}", low_design, sun)
      expect map.view() == view and map.says(off_map)
    }
  })
}

type Span = Int where 1 <= it <= 3

const second_design = CommandResult {
  exit_code: 2,
  stderr: "envelope: --proposal can only be given once (see --help)\n",
}

fn write_designs() {
  scenarios.write_file("lot.txt", block)
  scenarios.write_file("bad.csv", "900,900,900\n900,900,900\n750,750,750\n600,600,900\n")
  scenarios.write_file("ok.csv", low_design)
}

test "a second design is refused, even if it's the same file" with scenarios {
  with_tool(() => {
    write_designs()
    expect run_command("lot.txt {block_rules} --proposal bad.csv --proposal ok.csv -o map.svg")
      == second_design
    expect run_command("--proposal=ok.csv lot.txt {block_rules} --proposal ok.csv") == second_design
    expect read_file("map.svg") is none
  })
}

test "however designs are given, no verdict leaves one of them out" (seed: u16, count: Span)
    with scenarios {
  var rng = random.new(seed)
  names = List.filled_by(count, _ => Text(["ok.csv", "bad.csv"][rng.below(2)]))
  var words = names.map(name => "--proposal{[" ", "="][rng.below(2)]}{name}")
  words.extend(["lot.txt", "--street-wall 600", "--street-slope 1.5", "--cap 900", "-o map.svg"])
  rng.shuffle(edit words)
  with_tool(() => {
    write_designs()
    checked = run_command(words.join(" "))
    if count == 1 {
      expect checked.exit_code == if names[0] == "ok.csv" { 0 } else { 4 }
    } else {
      expect checked == second_design and read_file("map.svg") is none
    }
  })
}

test "a file that's named like the option isn't a second design, and doesn't hide one"
    with scenarios {
  with_tool(() => {
    write_designs()
    scenarios.write_file("--proposal", block)
    expect run_command("{block_rules} --proposal ok.csv -- --proposal").exit_code == 0
    expect run_command("lot.txt {block_rules} --proposal ok.csv --out=--proposal=a").exit_code == 0
    for out in ["-o --", "--out=--"] {
      twice = run_command("lot.txt {block_rules} --proposal bad.csv {out} --proposal ok.csv")
      expect twice.exit_code == 2 and twice.stdout == ""
    }
  })
}

test "of any other option that's given twice, the last counts" with scenarios {
  (option, first, last) = each(
    ("--street-wall", "100", "500"),
    ("--street-slope", "0.1", "1"),
    ("--wide-slope", "0.1", "1"),
    ("--side-slope", "0.1", "1"),
    ("--rear-slope", "0.1", "1"),
    ("--cap", "2000", "1000"),
    ("--street-setback", "1", "4"),
    ("--side-setback", "1", "4"),
    ("--rear-setback", "1", "4"),
    ("--cell-size", "50", "200"),
    ("--floor-height", "250", "400"),
    ("--sun-azimuth", "10", "200"),
    ("--sun-altitude", "10", "60"),
    ("--far", "1", "2"),
    ("--coverage", "10", "40"),
  )

  with_tool(() => {
    outcomes = ["{first} {option} {last}", "{last}", "{first}"].map(values => {
      checked = run_design(corner_plan, tower, "{corner_rules} {option} {values} -o a.svg -o b.svg")
      (checked, read_file("b.svg"))
    })

    expect outcomes[0] == outcomes[1] and outcomes[0] != outcomes[2]
    expect read_file("a.svg") is none
  })
}

test "a second cap overrides the first" with scenarios {
  with_tool(() => {
    expect run_command("{block_rules} --cap 700 --heights", input: block)
      == CommandResult { stdout: "700,700,700\n700,700,700\n700,700,700\n600,600,600\n" }
  })
}

test "README.md's tower under two suns keeps its own violet in one page" with scenarios {
  with_tool(() => {
    page = [240, 120].map(azimuth => {
      save_map(corner_plan, corner_rules, tower, SunAngles { azimuth, altitude: 50 })
    })

    for map in page { expect map.paints_in(page) == map.paints_in([map]) }
  })
}

// Few enough lots, designs and suns that two pictures often differ in just one of them.
data Exhibit { has_other_lot: Bool, design: Span?, quarter: Span, is_sun_low: Bool, cap: Span }

fn Exhibit.save(self, seed: u16) -> SavedMap {
  case = Case { ..Case(if @has_other_lot { ~seed } else { seed }), cap: 400 * @cap }
  sun = SunAngles { azimuth: 90 * @quarter, altitude: if @is_sun_low { 10 } else { 60 } }
  save_case(case, sun, @design.map(design => case.design(seed ^ u16(design))))
}

test "any picture is painted the same beside any others as alone, and is saved the same again" (
  seed: u16,
  exhibits: [Exhibit; 3],
) with scenarios {
  with_tool(() => {
    page = exhibits.map(exhibit => exhibit.save(seed))
    for map in page { expect map.paints_in(page) == map.paints_in([map]) }
    expect exhibits[0].save(seed) == page[0]
  })
}

const over_ratio = "Over the floor area ratio"
const over_coverage = "Over the coverage limit"

test "a picture with nothing hatched says why the design doesn't comply" with scenarios {
  design = "600,600,600\n".repeat(4)
  options = "{block_rules} --far 1.5 --coverage 75"
  stdout = """
    floor  from cm  to cm  cells  area m²
        1        0    300     12    12.00
        2      300    600     12    12.00
    total                     24    24.00

    lot area: 12.00 m²
    floor area ratio: 2.000
    coverage: 100.0%
    breaks floor area ratio by 6.00 m²
    breaks coverage by 3.00 m²
    does not comply

    """
  with_tool(() => {
    expect run_design(block, design, options) == CommandResult { exit_code: 4, stdout }
    map = save_map(block, options, design)
    expect map.marked().is_empty()
    expect map.labels()[1..4].map(((words, _)) => words)
      == ["Does not comply", over_ratio, over_coverage]
  })
}

test "any design's picture shows just the reasons that its report gives" (
  seed: u16,
  design_seed: u16,
  ratio_short: Shortfall?,
  coverage_short: Shortfall?,
) with scenarios {
  case = Case(seed)
  design = case.design(design_seed)
  options = case.options() + case.density(design, ratio_short, coverage_short).options()
  with_tool(() => {
    report = run_design(case.plan(), model.csv(design), options).stdout
    map = save_map(case.plan(), options, model.csv(design))
    has_hatching = not map.marked().is_empty()
    expect map.says("Does not comply")
      == (has_hatching or map.says(over_ratio) or map.says(over_coverage))
    expect has_hatching == report.contains(", by up to ")
    expect map.says(over_ratio) == report.contains("breaks floor area ratio")
    expect map.says(over_coverage) == report.contains("breaks coverage")
  })
}

test "nothing in the legend overlaps or leaves it, whichever of its lines it has" with scenarios {
  lot = " RR\nI##W\n SS\n"
  (is_design, is_sun_low) = (each(false, true), each(false, true))
  (far, coverage) = (each(0, 9), each(0, 100))
  options = "{block_rules} --coverage {coverage}"
  sun = SunAngles { azimuth: 315, altitude: if is_sun_low { 1 } else { 89 } }
  with_tool(() => {
    map = if is_design {
      save_map(lot, "{options} --far {far}", "600,700\n", sun)
    } else {
      save_map(lot, options, sun: sun)
    }

    expect ["Street", "Wide street", "Side", "Rear"].all(kind => map.says(kind))
    expect map.says(off_map) == is_sun_low
    expect map.says(over_ratio) == (is_design and far == 0)
    expect map.says(over_coverage) == (is_design and coverage == 0)
    parts = map.legend_parts()
    for at, part in parts {
      expect 720 < part.left and part.right <= 940 and 0 < part.top and part.bottom < 720
      expect parts[..at].filter(earlier => earlier.overlaps(part)) == []
    }
  })
}
