import random
import ./model

const open = Rule { setback: 0, slope: none }

const plain = Zoning {
  cell_size: 100,
  street_wall: 1000,
  cap: 5000,
  street: open,
  wide_street: open,
  side: open,
  rear: open,
}

// One cell wide and six deep, with the street to the west.
const strip = " IIIIII\nS######R\n IIIIII"

fn heights(zoning: Zoning, plan: Str) -> List<Int> {
  envelope(zoning, lots.parse(plan)).map(column => Int(column.height))
}

test "a plane starts at the top of the street wall, behind the setback, and stops at the cap" {
  zoning = Zoning { ..plain, cap: 1700, street: Rule { setback: 2, slope: 2.7 } }
  expect heights(zoning, strip) == [0, 0, 1000, 1270, 1540, 1700]
}

test "where two planes cross, the lower one counts" {
  street = Rule { setback: 0, slope: 2 }
  rear = Rule { setback: 1, slope: 1 }
  expect heights(Zoning { ..plain, street, rear }, strip) == [1000, 1200, 1200, 1100, 1000, 0]
}

test "a height is rounded down, and the rounding doesn't add up" {
  zoning = Zoning { ..plain, street: Rule { setback: 0, slope: 0.577 } }
  expect heights(zoning, strip) == [1000, 1057, 1115, 1173, 1230, 1288]
}

test "a cap below the street wall wins" {
  zoning = Zoning { ..plain, cap: 400, street: Rule { setback: 0, slope: 1 } }
  expect heights(zoning, strip) == [400; 6]
}

test "a setback can take the whole lot" {
  expect heights(Zoning { ..plain, side: Rule { setback: 1, slope: none } }, strip) == [0; 6]
}

test "the largest numbers don't overflow" {
  steepest = Rule { setback: 0, slope: 1000 }
  zoning = Zoning { ..plain, cell_size: 1_000_000, cap: 1_000_000, street: steepest }
  side = Side {
    kind: :street,
    left: 1_000_000,
    top: 1_000_000,
    right: 1_000_000,
    bottom: 1_000_000,
  }

  expect zoning.height(gather([side]), Cell { x: 0, y: 0 }) == 1_000_000
}

type Small = Int where 0 <= it <= 3
type Hundredths = Int where 0 <= it <= 400
type Low = Int where 0 <= it <= 2000
data SmallRule { setback: Small, slope: Hundredths? }

fn SmallRule.rule(self) -> Rule {
  Rule { setback: @setback, slope: @slope.map(slope => Slope.units(slope * 10)) }
}

fn SmallRule.in_model(self) -> model.Rule {
  model.Rule { setback: @setback, slope: @slope.map(slope => slope * 10) }
}

// A block of 7 by 7 cells, with any letters around it and up to four cut into it.
test "a lot of any shape gets the heights of a plain model" (
  rules: [SmallRule; 4],
  street_wall: Low,
  cap: Low,
  seed: u16,
) {
  letters = "SWIR".bytes
  var rng = random.new(seed), rows = List.filled(9, List.filled(9, u8('#')))
  for y in 0..9 {
    for x in 0..9 {
      if x is 0 | 8 or y is 0 | 8 {
        rows[y][x] = letters[(x / 5 + y / 4 * 2 + Int(seed)) % letters.size]
      }
    }
  }

  for _ in 0..rng.below(5) {
    rows[rng.below(9)][rng.below(9)] = letters[rng.below(letters.size)]
  }

  site = model.Site {
    rows,
    street_wall,
    cap,
    cell_size: 75,
    rules: rules.map(rule => rule.in_model()),
  }

  var expected = List<Int>()
  for y, row in rows {
    for x, square in row {
      if square == '#' { expected.push(site.height(x, y)) }
    }
  }

  [street, wide_street, side, rear] = rules.map(rule => rule.rule()) else panic("there are four")
  zoning = Zoning { cell_size: 75, street_wall, cap, street, wide_street, side, rear }
  expect heights(zoning, rows.map(row => row.utf8_lossy()).join("\n")) == expected
}
