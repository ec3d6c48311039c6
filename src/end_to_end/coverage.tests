// --coverage without a design, which cuts the envelope's table.
import server/scenarios { CommandResult, read_file, run_command }
import /src/main { with_tool }
import /src/model { Case, Permille, as_percent }
import ./helpers { run_design, save_map, single_spaced }
import ./samples { block, notched }

// On the block, these allow floors of 12 and 6 cells.
const stepped_rules = "--street-wall 300 --street-slope 1.5 --cap 900"

test "without a design, the coverage cuts the ground floor" with scenarios {
  stdout = """
    floor  from cm  to cm  cells  area m²
        1        0    300      9     9.00
        2      300    600      6     6.00
    total                     15    15.00

    coverage allows 9.00 m² of 12.00 m²

    """
  with_tool(() => {
    expect run_command("{stepped_rules} --coverage 75", input: block) == CommandResult { stdout }
  })
}

test "the coverage is rounded down to whole cells, and leaves the picture alone" with scenarios {
  stdout = """
    floor  from cm  to cm  cells  area m²
        1        0    300      7     7.00
        2      300    600      6     6.00
    total                     13    13.00

    coverage allows 7.00 m² of 12.00 m²

    """
  with_tool(() => {
    expect run_command("{stepped_rules} --coverage 66.6", input: block) == CommandResult { stdout }
    expect save_map(block, "{stepped_rules} --coverage 66.6") == save_map(block, stepped_rules)
  })
}

test "the coverage counts the setbacks, and is printed even if it cuts nothing" with scenarios {
  stdout = """
    floor  from cm  to cm  cells  area m²
        1        0    300      9     9.00
        2      300    600      3     3.00
    total                     12    12.00

    coverage allows 10.00 m² of 12.00 m²

    """
  with_tool(() => {
    expect run_command("{stepped_rules} --rear-setback 1 --coverage 90", input: block)
      == CommandResult { stdout }
  })
}

test "the coverage's areas are written as the table's are" with scenarios {
  options = "--street-wall 300 --street-slope 5 --cap 900 --cell-size 35 --coverage 69.9"
  stdout = """
    floor  from cm  to cm  cells  area m²
        1        0    300      6   0.7350
        2      300    600      2   0.2450
    total                      8     0.98

    coverage allows 0.7350 m² of 1.2250 m²

    """
  with_tool(() => {
    expect run_command(options, input: notched) == CommandResult { stdout }
  })
}

test "a coverage that allows no cell leaves no floors" with scenarios {
  options = "--street-wall 300 --street-slope 1.5 --cap {each(300, 900)} --coverage {each(8.3, 0)}"
  stdout = """
    floor  from cm  to cm  cells  area m²
    total                      0     0.00

    coverage allows 0.00 m² of 12.00 m²

    """
  with_tool(() => {
    expect run_command(options, input: block) == CommandResult { stdout }
  })
}

test "the coverage leaves no upper floor larger than the ground floor" with scenarios {
  stdout = """
    floor  from cm  to cm  cells  area m²
        1        0    300      3     3.00
        2      300    600      3     3.00
    total                      6     6.00

    coverage allows 3.00 m² of 12.00 m²

    """
  with_tool(() => {
    expect run_command("{stepped_rules} --coverage 25", input: block) == CommandResult { stdout }
  })
}

test "the coverage leaves --heights alone" with scenarios {
  with_tool(() => {
    expect run_command("{stepped_rules} --coverage 75 --heights", input: block)
      == CommandResult { stdout: "750,750,750\n600,600,600\n450,450,450\n300,300,300\n" }
  })
}

test "under any coverage, the table is that of a building that complies" (
  seed: u16,
  limit: Permille,
) with scenarios {
  case = Case(seed)
  options = "{case.options()} --coverage {as_percent(limit)}"
  with_tool(() => {
    printed = run_command(options, input: case.plan()).stdout
    expect single_spaced(printed) == case.coverage_report(limit)
    expect run_design(case.plan(), model.csv(case.building_within(limit)), options).exit_code == 0
  })
}

test "no coverage changes a lot's CSV or its picture" (seed: u16, limit: Permille) with scenarios {
  case = Case(seed)
  options = "{case.options()} --heights"
  with_tool(() => {
    expect run_command("{options} --coverage {as_percent(limit)} -o a.svg", input: case.plan())
      == CommandResult { stdout: run_command("{options} -o b.svg", input: case.plan()).stdout }
    expect read_file("a.svg") == read_file("b.svg")
  })
}
