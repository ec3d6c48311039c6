// A design's report and its verdict.
import server/scenarios { CommandResult, run_command }
import /src/main { with_tool }
import /src/model { Case, Shortfall }
import ./helpers { run_design, single_spaced, warning_for }
import ./samples { block, block_rules, notched }

// The lines after the floor table.
fn findings(printed: Str) -> List<Text> {
  (_, some(rest)) = printed.cut_text("\n\n") else panic("the report has no empty line")
  rest.lines().map(line => Text(line))
}

test "a design's floors are printed in place of the envelope's" with scenarios {
  with_tool(() => {
    expect run_design(notched, "0,,299,1\n600,600,600,\n300,300,0,0", block_rules).stdout
        .lines()[..4]
      == [
        "floor  from cm  to cm  cells  area m²",
        "    1        0    300      5     5.00",
        "    2      300    600      3     3.00",
        "total                      8     8.00",
      ]
  })
}

test "a cell counts under every limit that it breaks" with scenarios {
  corner = " RRRR\nI####W\nI####W\nI####W\nI####W\n SSSS\n"
  design = "0,301,0,0\n100,600,451,700\n0,500,300,0\n250,0,0,1000\n"
  options = "--street-wall 300 --street-slope 2 --wide-slope 1 --side-slope 2.5 --rear-slope 0"
    + " --cap 900 --street-setback 1 --side-setback 1"
  stdout = """
    floor  from cm  to cm  cells  area m²
        1        0    300      7     7.00
        2      300    600      3     3.00
        3      600    900      1     1.00
    total                     11    11.00

    lot area: 16.00 m²
    floor area ratio: 0.688
    coverage: 56.3%
    breaks cap on 1 cell, by up to 100 cm (row 4, column 4)
    breaks street setback on 2 cells, by up to 1000 cm (row 4, column 4)
    breaks street plane on 3 cells, by up to 200 cm (row 2, column 4)
    breaks wide street setback on 2 cells, by up to 1000 cm (row 4, column 4)
    breaks wide street plane on 3 cells, by up to 200 cm (row 2, column 2)
    breaks side setback on 2 cells, by up to 250 cm (row 4, column 1)
    breaks side plane on 4 cells, by up to 300 cm (row 2, column 2)
    breaks rear plane on 6 cells, by up to 700 cm (row 4, column 4)
    does not comply

    """
  with_tool(() => {
    expect run_design(corner, design, options) == CommandResult { exit_code: 4, stdout }
  })
}

test "a plane that starts at the ground isn't taken for a setback" with scenarios {
  options = "--street-wall 0 --street-slope 1 --cap 900 --street-setback 1"
  with_tool(() => {
    expect findings(run_design(block, ",,\n,,\n,7,\n,,5\n", options).stdout).last_items(3) == [
      "breaks street setback on 1 cell, by up to 5 cm (row 4, column 3)",
      "breaks street plane on 1 cell, by up to 7 cm (row 3, column 2)",
      "does not comply",
    ]
  })
}

test "a large count of cells has no commas" with scenarios {
  long = " {"R".repeat(1000)}\nI{"#".repeat(1000)}I\n {"S".repeat(1000)}"
  with_tool(() => {
    expect findings(run_design(long, "2000,".repeat(999) + "2000", block_rules).stdout)
      .has("breaks cap on 1000 cells, by up to 1100 cm (row 1, column 1)")
  })
}

test "a design that meets every limit exactly complies" with scenarios {
  design = "0,0,0\n900,900,900\n750,750,750\n600,600,600\n"
  options = "{block_rules} --rear-setback 1 --far 1.75 --coverage 75"
  stdout = """
    floor  from cm  to cm  cells  area m²
        1        0    300      9     9.00
        2      300    600      9     9.00
        3      600    900      3     3.00
    total                     21    21.00

    lot area: 12.00 m²
    floor area ratio: 1.750
    coverage: 75.0%
    complies

    """
  with_tool(() => {
    expect run_design(block, design, options) == CommandResult { stdout }
  })
}

test "the ratio and the coverage are listed after the heights" with scenarios {
  design = "900,1000,900\n900,600,600\n600,,0\n900,900,600\n"
  options = "{block_rules} --far 2 --coverage 75 -o map.svg"
  stdout = """
    floor  from cm  to cm  cells  area m²
        1        0    300     10    10.00
        2      300    600     10    10.00
        3      600    900      6     6.00
    total                     26    26.00

    lot area: 12.00 m²
    floor area ratio: 2.167
    coverage: 83.4%
    breaks cap on 1 cell, by up to 100 cm (row 1, column 2)
    breaks street plane on 2 cells, by up to 300 cm (row 4, column 1)
    breaks floor area ratio by 2.00 m²
    breaks coverage by 1.00 m²
    does not comply

    """
  with_tool(() => {
    expect run_design(block, design, options) == CommandResult { exit_code: 4, stdout }
  })
}

test "a cell that's too low for a floor still covers the ground" with scenarios {
  design = "\u{feff}0,,299,1\r\n600,600,600,\r\n300,300,0,0"
  options = "{block_rules} --cell-size 35 --far 0.799 --coverage 69.9"
  stdout = """
    floor  from cm  to cm  cells  area m²
        1        0    300      5   0.6125
        2      300    600      3   0.3675
    total                      8     0.98

    lot area: 1.2250 m²
    floor area ratio: 0.800
    coverage: 70.0%
    breaks floor area ratio by 0.1225 m²
    breaks coverage by 0.1225 m²
    does not comply

    """
  with_tool(() => {
    expect run_design(notched, design, options)
      == CommandResult { exit_code: 4, stdout, stderr: warning_for(3, "0") }
  })
}

test "an empty design meets limits of 0" with scenarios {
  design = ",,,\n,,,\n,,,\n"
  options = "{block_rules} --far 0 --coverage 0"
  stdout = """
    floor  from cm  to cm  cells  area m²
    total                      0     0.00

    lot area: 10.00 m²
    floor area ratio: 0.000
    coverage: 0.0%
    complies

    """
  with_tool(() => {
    expect run_design(notched, design, options) == CommandResult { stdout }
  })
}

test "what --heights prints complies, and a centimeter more on any one cell doesn't" (
  seed: u16,
  pick: u16,
) with scenarios {
  case = Case(seed)
  with_tool(() => {
    envelope = run_command("{case.options()} --heights", input: case.plan()).stdout
    expect run_design(case.plan(), envelope, case.options()).exit_code == 0

    var heights = case.heights()
    cell = heights.keys()[Int(pick) % heights.size]
    heights[cell] += 1
    expect run_design(case.plan(), model.csv(heights), case.options()).exit_code == 4
  })
}

test "any design under any limits gets a plain model's report" (
  seed: u16,
  design_seed: u16,
  ratio_short: Shortfall?,
  coverage_short: Shortfall?,
) with scenarios {
  case = Case(seed)
  design = case.design(design_seed)
  density = case.density(design, ratio_short, coverage_short)
  report = case.report(design, density)
  with_tool(() => {
    checked = run_design(case.plan(), model.csv(design), case.options() + density.options())
    expect single_spaced(checked.stdout) == report
    expect checked.exit_code == if report.has("complies") { 0 } else { 4 }
  })
}
