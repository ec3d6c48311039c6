// The command line's options. The other tests that run the whole command are in end_to_end/.
import random
import server/scenarios { CommandResult, read_file, run_command }
import ./end_to_end/helpers { run_design }
import ./end_to_end/samples {
  block, block_rules, corner_plan, corner_rules, low_design, plan, rules, square, tower,
}

// Runs the scene on a simulated machine that has the real main, and `plan` in the file "lot".
pub fn with_tool(scene: fn()) {
  scenarios.run(main, autostart: false, files: [("lot", plan)], scene)
}

type DesignCount = Int where 1 <= it <= 3

const second_design = CommandResult {
  exit_code: 2,
  stderr: "envelope: --proposal can only be given once (see --help)\n",
}

fn write_designs() {
  scenarios.write_file("lot.txt", block)
  scenarios.write_file("bad.csv", "900,900,900\n900,900,900\n750,750,750\n600,600,900\n")
  scenarios.write_file("ok.csv", low_design)
}

test "a required option that's missing is refused by its name" with scenarios {
  with_tool(() => {
    scenarios.write_file("lot.txt", square)
    refused = run_command("lot.txt --street-wall 600 --street-slope 1.5")
    expect refused.exit_code == 2 and refused.stdout == "" and refused.stderr.contains("--cap")
  })
}

test "a number that's out of range is refused by its option's name" with scenarios {
  with_tool(() => {
    for (option, value) in [
      ("--floor-height", "0"),
      ("--cell-size", "1000001"),
      ("--rear-setback", "-1"),
      ("--side-slope", "-0.5"),
      ("--sun-azimuth", "361"),
      ("--sun-altitude", "-1"),
      ("--sun-altitude", "nan"),
      ("--side-slope", "0.5774"),
    ] {
      refused = run_command("lot {rules} {option} {value}")
      expect refused.exit_code == 2 and refused.stdout == "" and refused.stderr.contains(option)
    }
  })
}

test "a design that can't be read, or that comes with --heights, exits with 2" with scenarios {
  with_tool(() => {
    expect run_command("lot {rules} --proposal x -o a.svg")
      == CommandResult { exit_code: 2, stderr: "envelope: \"x\": no such file or folder\n" }
    refused = run_design(block, low_design, "{block_rules} --heights -o a.svg")
    expect refused.exit_code == 2 and refused.stdout == "" and refused.stderr.contains("--heights")
    expect read_file("a.svg") is none
  })
}

test "a ratio needs a design, and a ratio or a coverage has to be in range" with scenarios {
  with_tool(() => {
    for limits in ["--far 0", "--coverage 75 --far 2"] {
      expect run_command("lot {rules} {limits} -o a.svg")
        == CommandResult { exit_code: 2, stderr: "envelope: --far needs --proposal (see --help)\n" }

      expect read_file("a.svg") is none
    }

    for (option, value) in [
      ("--far", "-0.001"),
      ("--far", "1000.001"),
      ("--far", "1.0005"),
      ("--coverage", "-0.1"),
      ("--coverage", "100.1"),
      ("--coverage", "75.05"),
    ] {
      refused = run_design(block, low_design, "{block_rules} {option} {value}")
      expect refused.exit_code == 2 and refused.stdout == "" and refused.stderr.contains(option)
      expect run_command("lot {rules} {option} {value}") == refused
    }

    expect run_design(block, low_design, "{block_rules} --far 1000 --coverage 100").exit_code == 0
  })
}

test "a second design is refused, even if it's the same file" with scenarios {
  with_tool(() => {
    write_designs()
    expect run_command("lot.txt {block_rules} --proposal bad.csv --proposal ok.csv -o map.svg")
      == second_design
    expect run_command("--proposal=ok.csv lot.txt {block_rules} --proposal ok.csv") == second_design
    expect read_file("map.svg") is none
  })
}

test "however designs are given, no verdict leaves one of them out" (seed: u16, count: DesignCount)
    with scenarios {
  var rng = random.new(seed)
  names = List.filled_by(count, _ => Text(["ok.csv", "bad.csv"][rng.below(2)]))
  var words = names.map(name => "--proposal{[" ", "="][rng.below(2)]}{name}")
  words.extend(["lot.txt", "--street-wall 600", "--street-slope 1.5", "--cap 900", "-o map.svg"])
  rng.shuffle(edit words)
  with_tool(() => {
    write_designs()
    checked = run_command(words.join(" "))
    if count == 1 {
      expect checked.exit_code == if names[0] == "ok.csv" { 0 } else { 4 }
    } else {
      expect checked == second_design and read_file("map.svg") is none
    }
  })
}

test "a file that's named like the option isn't a second design, and doesn't hide one"
    with scenarios {
  with_tool(() => {
    write_designs()
    scenarios.write_file("--proposal", block)
    expect run_command("{block_rules} --proposal ok.csv -- --proposal").exit_code == 0
    expect run_command("lot.txt {block_rules} --proposal ok.csv --out=--proposal=a").exit_code == 0
    for out in ["-o --", "--out=--"] {
      twice = run_command("lot.txt {block_rules} --proposal bad.csv {out} --proposal ok.csv")
      expect twice.exit_code == 2 and twice.stdout == ""
    }
  })
}

test "of any other option that's given twice, the last counts" with scenarios {
  (option, first, last) = each(
    ("--street-wall", "100", "500"),
    ("--street-slope", "0.1", "1"),
    ("--wide-slope", "0.1", "1"),
    ("--side-slope", "0.1", "1"),
    ("--rear-slope", "0.1", "1"),
    ("--cap", "2000", "1000"),
    ("--street-setback", "1", "4"),
    ("--side-setback", "1", "4"),
    ("--rear-setback", "1", "4"),
    ("--cell-size", "50", "200"),
    ("--floor-height", "250", "400"),
    ("--sun-azimuth", "10", "200"),
    ("--sun-altitude", "10", "60"),
    ("--far", "1", "2"),
    ("--coverage", "10", "40"),
  )

  with_tool(() => {
    outcomes = ["{first} {option} {last}", "{last}", "{first}"].map(values => {
      checked = run_design(corner_plan, tower, "{corner_rules} {option} {values} -o a.svg -o b.svg")
      (checked, read_file("b.svg"))
    })

    expect outcomes[0] == outcomes[1] and outcomes[0] != outcomes[2]
    expect read_file("a.svg") is none
  })
}

test "a second cap overrides the first" with scenarios {
  with_tool(() => {
    expect run_command("{block_rules} --cap 700 --heights", input: block)
      == CommandResult { stdout: "700,700,700\n700,700,700\n700,700,700\n600,600,600\n" }
  })
}
