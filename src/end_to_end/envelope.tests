// The envelope's floors and heights as they're printed, and the plans that are refused.
import server/scenarios { CommandResult, read_file, run_command }
import /src/main { with_tool }
import /src/model { Case }
import ./helpers { single_spaced }
import ./samples { block_rules, plan, rules }

// Runs --heights on a plan that's in a file.
fn run_heights(lot: Str, options: Str) -> CommandResult {
  scenarios.write_file("lot.txt", lot)
  run_command("lot.txt {options} --heights")
}

test "it prints the floors of a lot in a file or on standard input" with scenarios {
  // Two cells wide, and 600, 900 and 1200 cm high from the street back.
  setbacks = "--street-setback 1 --side-setback 1 --rear-setback 2"
  stdout = """
    floor  from cm  to cm  cells  area m²
        1        0    300      6     6.00
        2      300    600      6     6.00
        3      600    900      4     4.00
        4      900   1200      2     2.00
    total                     18    18.00

    """
  with_tool(() => {
    expect run_command("lot {rules} {setbacks}") == CommandResult { stdout }
    expect run_command("{rules} {setbacks}", input: plan) == CommandResult { stdout }
  })
}

test "the cell size and the floor height can be chosen" with scenarios {
  // The rows are 600, 1200 and then 1300 cm high.
  with_tool(() => {
    expect run_command("lot {rules} --cell-size 200 --floor-height 650").stdout.lines()[1..] == [
      "    1        0    650     20    80.00",
      "    2      650   1300     16    64.00",
      "total                     36   144.00",
    ]
  })
}

test "--heights prints each cell's height, and nothing outside the lot" with scenarios {
  ell = "  RR\n I##I\nI###I\n SSS"
  with_tool(() => {
    expect run_command("{rules} --heights", input: ell)
      == CommandResult { stdout: ",900,900\n600,600,600\n" }
  })
}

test "each side's slope and setback reach that side" with scenarios {
  options = "--side-slope 0.5 --rear-slope 0.2 --rear-setback 1 --heights"
  with_tool(() => {
    expect run_command("lot {rules} {options}").stdout.lines() == [
      "0,0,0,0",
      "600,600,600,600",
      "600,620,620,600",
      "600,640,640,600",
      "600,650,650,600",
      "600,600,600,600",
    ]
  })
}

test "a wide street has the street's setback, and its slope unless it's given one" with scenarios {
  through = " IIIIIII\nS#######W\n IIIIIII"
  command = "{rules} --street-setback 1 --heights"
  with_tool(() => {
    expect run_command(command, input: through).stdout == "0,600,900,1200,900,600,0\n"
    expect run_command("{command} --wide-slope 5.6", input: through).stdout
      == "0,600,900,1200,1160,600,0\n"
  })
}

test "a plan with a byte-order mark and CR LF is read from standard input" with scenarios {
  lot = "\u{feff}.RRR.\r\nI###I\r\nI###I\r\nI###I\r\n.SSS.\r\n"
  options = "--street-wall 300 --street-slope 2.5 --cap 700 --floor-height 275"
  stdout = """
    floor  from cm  to cm  cells  area m²
        1        0    275      9     9.00
        2      275    550      6     6.00
    total                     15    15.00

    """
  with_tool(() => {
    expect run_command(options, input: lot) == CommandResult { stdout }
  })
}

test "on a corner lot, each cell gets the lower street's plane, rounded down" with scenarios {
  options = "--street-wall 600 --street-slope 0.577 --wide-slope 0.333 --cap 690"
  with_tool(() => {
    expect run_heights(" RRRR\nI####W\nI####W\nI####W\n SSSS\n", options)
      == CommandResult { stdout: "690,666,633,600\n657,657,633,600\n600,600,600,600\n" }
  })
}

test "a street's plane reaches a separate piece of the lot" with scenarios {
  options = "--street-wall 300 --street-slope 1 --cap 850"
  with_tool(() => {
    expect run_heights(" R  RRRR\nS#II####I\n I  IIII\n", options)
      == CommandResult { stdout: "300,,,600,700,800,850\n" }
  })
}

test "a limit for a kind of side that the plan lacks does nothing" with scenarios {
  options = "--street-wall 300 --street-slope 1 --cap 900"
    + " --street-setback 5 --rear-setback 5 --rear-slope 0"
  with_tool(() => {
    expect run_heights(" III\nI###I\nI###I\n III\n", options)
      == CommandResult { stdout: "900,900,900\n900,900,900\n" }
  })
}

test "one letter marks both edges of an inside corner" with scenarios {
  options = "--street-wall 600 --street-slope 1 --cap 900 --rear-setback 1"
  with_tool(() => {
    expect run_heights("   II\n IR##I\nI####I\n SSSS\n", options)
      == CommandResult { stdout: ",,0,700\n0,0,0,600\n" }
  })
}

test "any lot under any options prints a plain model's heights and floors" (seed: u16)
    with scenarios {
  case = Case(seed)
  heights = case.heights()
  with_tool(() => {
    expect run_command("{case.options()} --heights", input: case.plan())
      == CommandResult { stdout: model.csv(heights) }
    printed = run_command(case.options(), input: case.plan()).stdout
    expect single_spaced(printed) == case.floor_table(heights)
  })
}

test "a plan with an unmarked edge is refused, and the old picture is kept" with scenarios {
  courtyard = " RRR\nI###I\nI#.#I\nI###I\n SSS"
  refused = CommandResult {
    exit_code: 1,
    stderr: "envelope: line 2, column 3: mark this cell's south edge as S or W (street), I (side) or R (rear)\n",
  }

  with_tool(() => {
    scenarios.write_file("a.svg", "old")
    expect run_command("{rules} -o a.svg", input: courtyard) == refused
    expect read_file("a.svg") == "old"

    scenarios.write_file("lot.txt", "{courtyard}\n")
    expect run_command("lot.txt {block_rules}") == refused
  })
}

test "a bad plan exits with 1, and one that can't be read with 2" with scenarios {
  with_tool(() => {
    expect run_command(rules, input: [0xff]).stderr
      .starts_with("envelope: line 1, column 1: expected #")
    expect run_command(rules) == CommandResult {
      exit_code: 1,
      stderr: "envelope: the plan has no cells: draw each one as #\n",
    }

    expect run_command("x {rules}")
      == CommandResult { exit_code: 2, stderr: "envelope: \"x\": no such file or folder\n" }
  })
}
