// Saving the picture: it's whole or it isn't there, and it never replaces an input.
import server/scenarios { CommandResult, check_all_or_nothing, read_file, run_command }
import /src/main { with_tool }
import ./helpers { run_design }
import ./samples { block, block_rules, low_design, plan, rules, square }

test "the picture never replaces the plan" with scenarios {
  with_tool(() => {
    expect run_command("lot {rules} -o ./lot")
      == CommandResult { exit_code: 2, stderr: "envelope: the picture would replace the plan\n" }
    expect read_file("lot") == plan
  })
}

test "the picture doesn't replace a plan that came on standard input" with scenarios {
  with_tool(() => {
    expect run_command("{rules} -o lot", input: plan)
      == CommandResult { exit_code: 2, stderr: "envelope: the picture would replace the plan\n" }
    expect read_file("lot") == plan
  })
}

test "a design's picture replaces neither the design nor the plan" with scenarios {
  with_tool(() => {
    for (out, name) in [("design.csv", "design"), ("lot.txt", "plan")] {
      expect run_design(block, low_design, "{block_rules} -o {out}") == CommandResult {
        exit_code: 2,
        stderr: "envelope: the picture would replace the {name}\n",
      }

      expect read_file("design.csv") == low_design and read_file("lot.txt") == block
    }
  })
}

test "a picture that can't be saved exits with 3" with scenarios {
  with_tool(() => {
    expect run_command("lot {rules} -o nowhere/a.svg").exit_code == 3

    scenarios.write_file("lot.txt", square)
    unsaved = run_command("lot.txt {block_rules} -o nowhere/map.svg")
    expect unsaved.exit_code == 3 and unsaved.stdout == "" and unsaved.stderr.contains("nowhere")
  })
}

test "whatever fails, the picture is saved whole or not at all" with scenarios {
  with_tool(() => check_all_or_nothing("lot {rules} -o a.svg"))
}

test "a design's picture is saved whole or not at all, and one that can't be exits with 3"
    with scenarios {
  with_tool(() => {
    expect run_design(block, low_design, "{block_rules} --far 0 -o nowhere/a.svg").exit_code == 3
    check_all_or_nothing("lot.txt {block_rules} --proposal design.csv -o a.svg")
  })
}
