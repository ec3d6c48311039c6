// The lots, zonings and designs that several files of tests use.

// Four cells wide and six deep.
pub const plan = """
  .RRRR
  I####I
  I####I
  I####I
  I####I
  I####I
  I####I
  .SSSS
  """

pub const rules = "--street-wall 600 --street-slope 3 --cap 1300"

// Three cells wide and four deep. `block_rules` allow 600, 750, 900 and 900 cm from the street
// back.
pub const block = " RRR\nI###I\nI###I\nI###I\nI###I\n SSS\n"
pub const block_rules = "--street-wall 600 --street-slope 1.5 --cap 900"
pub const low_design = "300,300,300\n".repeat(4)

pub const square = " RRR\nI###I\nI###I\nI###I\n SSS\n"

// Four cells wide and three deep, without the first two of its rear row.
pub const notched = "   RR\n II##I\nI####I\nI####I\n SSSS\n"

// README.md's examples.
pub const corner_plan: Str = embed "../../examples/corner.txt"
pub const tower: Str = embed "../../examples/tower.csv"

pub const corner_rules = "--street-setback 2 --side-setback 3 --rear-setback 6 --street-wall 1200"
  + " --street-slope 1.5 --wide-slope 2.5 --rear-slope 1 --cap 2400"
