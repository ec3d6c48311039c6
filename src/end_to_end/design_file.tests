// A design's file that's wrong, or that may be cut off.
import random
import server/scenarios { CommandResult, read_file, run_command }
import /src/main { with_tool }
import ./helpers { run_design, save_map, warning_for }
import ./samples { block, block_rules, low_design, notched, rules }

type Span = Int where 1 <= it <= 3

test "a wrong design exits with 1 and says where, and nothing is printed or saved" with scenarios {
  with_tool(() => {
    scenarios.write_file("a.svg", "old")
    for (lot, design, message) in [
      (
        notched,
        ",300,300,300\n300,300,300,300\n300,300,300,300\n",
        "row 1, column 2 of the design is outside the lot, so it has to be empty or 0",
      ),
      (block, "300,300,300\n300,300,300\n300,300,300\n", "row 4 of the design is missing"),
      (block, ",,\n,,\n,,\n,,\n,,\n", "row 5 of the design is beyond the lot"),
      (block, ",,\n1;2;3\n", "row 2 of the design has 1 column, but the lot has 3"),
      (
        block,
        ",,\n,,1.5\n",
        "row 2, column 3 of the design: expected digits, up to 1000000 cm, or nothing",
      ),
    ] {
      expect run_design(lot, design, "{block_rules} -o a.svg")
        == CommandResult { exit_code: 1, stderr: "envelope: {message}\n" }
      expect read_file("a.svg") == "old"
    }
  })
}

test "a design that isn't UTF-8 is refused by its place" with scenarios {
  with_tool(() => {
    scenarios.write_file("design.csv", concat([",,,\n,", [0xff], ",,\n"]))
    refused = run_command("lot {rules} --proposal design.csv")
    expect refused.exit_code == 1 and refused.stderr.contains("row 2, column 2 ")
  })
}

test "a design that's cut off in its last entry still complies, but with a warning" with scenarios {
  stdout = """
    floor  from cm  to cm  cells  area m²
        1        0    300     11    11.00
        2      300    600     11    11.00
        3      600    900      6     6.00
    total                     28    28.00

    lot area: 12.00 m²
    floor area ratio: 2.334
    coverage: 100.0%
    complies

    """
  with_tool(() => {
    expect run_design(block, "900,900,900\n900,900,900\n750,750,750\n600,600,90", block_rules)
      == CommandResult { stdout, stderr: warning_for(4, "90") }
  })
}

test "a whole design with no last newline gets the warning too, whatever its verdict"
    with scenarios {
  design = "900,900,900\n900,900,900\n750,750,750\n600,600,900"
  stdout = """
    floor  from cm  to cm  cells  area m²
        1        0    300     12    12.00
        2      300    600     12    12.00
        3      600    900      7     7.00
    total                     31    31.00

    lot area: 12.00 m²
    floor area ratio: 2.584
    coverage: 100.0%
    breaks street plane on 1 cell, by up to 300 cm (row 4, column 3)
    does not comply

    """
  with_tool(() => {
    expect run_design(block, design, block_rules)
      == CommandResult { exit_code: 4, stdout, stderr: warning_for(4, "900") }
    expect run_design(block, "{design}\n", block_rules) == CommandResult { exit_code: 4, stdout }
  })
}

test "a design that's cut off at any byte is refused or warned about, and a whole one isn't" (
  seed: u16,
  width: Span,
  depth: Span,
  has_byte_order_mark: Bool,
  has_returns: Bool,
) with scenarios {
  var rng = random.new(seed)
  entries = ["", "0", "90", "0600", "1000000"]
  rows = List.filled_by(depth, _ => List.filled_by(width, _ => Text(entries[rng.below(5)])))
  lot = " {"R".repeat(width)}\n" + "I{"#".repeat(width)}I\n".repeat(depth) + " {"S".repeat(width)}"
  start = if has_byte_order_mark { "\u{feff}" } else { "" }
  newline = if has_returns { "\r\n" } else { "\n" }
  whole = start + rows.map(row => row.join(",") + newline).join("")

  // Only a cut in the last entry leaves the lot's rows and columns.
  last = rows[depth - 1][width - 1]
  last_start = whole.size - newline.size - last.size
  with_tool(() => {
    expect run_design(lot, whole, block_rules).stderr == ""
    for size in 0..whole.size {
      scenarios.write_file("design.csv", whole.bytes[..size])
      cut = run_command("lot.txt --proposal design.csv {block_rules}")
      kept = size - last_start
      if 0 <= kept <= last.size and (width > 1 or kept > 0) {
        ended = run_design(lot, "{whole[..size]}\n", block_rules)
        expect cut == CommandResult { ..ended, stderr: warning_for(depth, last[..kept]) }
      } else {
        expect cut.exit_code == 1 and cut.stdout == "" and not cut.stderr.contains("warning")
      }
    }
  })
}

test "the warning leaves the picture alone, and is printed even if that can't be saved"
    with scenarios {
  cut = low_design.trim_end()
  with_tool(() => {
    expect save_map(block, block_rules, cut) == save_map(block, block_rules, low_design)
    unsaved = run_design(block, cut, "{block_rules} -o nowhere/a.svg")
    expect unsaved.exit_code == 3 and unsaved.stderr.starts_with(warning_for(4, "300"))
  })
}
