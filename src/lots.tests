test "a rectangle has four sides" {
  lot = parse(" RR\nI##S\nI##S\n SS\n")
  expect lot.cells.map(cell => (cell.x, cell.y)) == [(1, 1), (2, 1), (1, 2), (2, 2)]
  expect lot.sides == [
    Side { kind: :rear, left: 1, top: 1, right: 3, bottom: 1 },
    Side { kind: :side, left: 1, top: 1, right: 1, bottom: 3 },
    Side { kind: :street, left: 3, top: 1, right: 3, bottom: 3 },
    Side { kind: :street, left: 1, top: 3, right: 3, bottom: 3 },
  ]
}

test "a side ends where its mark changes" {
  expect parse(" RRI\nI###I\n SSS").sides.filter(side => side.bottom == 1) == [
    Side { kind: :rear, left: 1, top: 1, right: 3, bottom: 1 },
    Side { kind: :side, left: 3, top: 1, right: 4, bottom: 1 },
  ]
}

test "dots, spare marks, CR LF and a byte-order mark change nothing" {
  plan = each(".R.\nI#I\n.S.", "RRR\nI#I\nSSS\nSSS\n\n", "\u{feff} R\r\nI#I\r\n S\r\n")
  expect parse(plan) == parse(" R\nI#I\n S")
}

fn refusal(plan: Str) -> Text {
  _ = parse(plan) catch e { return e.message() }
  "accepted"
}

test "a mistake is reported with its place" {
  expect refusal(each("", " R\nI I\n S")) == "the plan has no cells: draw each one as #"
  expect refusal(" R\nI#é\n S").starts_with("line 2, column 3: expected #")
  expect refusal(" R\n\t#I\n S").starts_with("line 2, column 1: expected #")
  expect refusal("I#I\n S").starts_with("line 1, column 2: mark this cell's north edge")
  expect refusal(" R\nI#\n S").starts_with("line 2, column 2: mark this cell's east edge")
  expect refusal(" R\nI#I").starts_with("line 2, column 2: mark this cell's south edge")
  expect refusal("R\n#I\nS").starts_with("line 2, column 1: mark this cell's west edge")
}

test "a plan may be a million columns wide, and no more" {
  indent = " ".repeat(999_997)
  expect refusal("{indent} R\n{indent}I#I\n{indent} S") == "accepted"
  expect refusal("{indent}    ") == "the plan has more than 1,000,000 lines or columns"
}

test "a plan may be a million lines long, and no more" {
  margin = "\n".repeat(999_997)
  expect refusal("{margin} R\nI#I\n S") == "accepted"
  expect refusal("{margin}\n R\nI#I\n S") == "the plan has more than 1,000,000 lines or columns"
}

test "every 3 by 2 drawing is refused exactly when a cell lies beside a blank" {
  for drawing in 0..729 {
    var rows = List.filled(4, List.filled(5, u8('R')))
    for at in 0..6 {
      rows[1 + at / 3][1 + at % 3] = "# S"[drawing / 3.pow(at) % 3]
    }

    var cells = 0, has_gap = false
    for y in 1..3 {
      for x in 1..4 {
        if rows[y][x] != '#' { continue }
        cells += 1
        has_gap =
          has_gap or [rows[y - 1][x], rows[y + 1][x], rows[y][x - 1], rows[y][x + 1]].has(' ')
      }
    }

    plan = rows.map(row => row.utf8_lossy()).join("\n")
    expect (refusal(plan) == "accepted") == (cells > 0 and not has_gap)
  }
}
