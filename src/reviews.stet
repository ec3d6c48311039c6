// How a design stands against the zoning, and the report that says so.
import ./designs { Design }
import ./floors { Floor }
import ./lots { Side }
import ./zoning { Breach, Limit, Spacing, Zoning }

pub data Review { floors: List<Floor>, breaches: List<Breach> }

pub fn review(rules: Zoning, sides: [Side], design: Design, story: Spacing) -> Review {
  Review {
    floors: floors.stack(design.columns, rules.cell_size, story),
    breaches: zoning.breaches(rules, sides, design.columns),
  }
}

pub fn Review.complies(self) -> Bool { @breaches.is_empty() }

fn limit_name(limit: Limit) -> Text {
  match limit {
    :cap => "cap"
    :setback(kind) => "{kind.words} setback"
    :plane(kind) => "{kind.words} plane"
  }
}

fn breach_line(breach: Breach, design: Design) -> Text {
  cells = if breach.cells == 1 { "cell" } else { "cells" }
  (row, column) = (breach.worst.y - design.top + 1, breach.worst.x - design.left + 1)
  "breaks {limit_name(breach.limit)} on {breach.cells} {cells},"
    + " by up to {breach.excess} cm (row {row}, column {column})"
}

pub fn Review.report(self, design: Design) -> Text {
  var lines = @breaches.map(breach => breach_line(breach, design))
  lines.push(if @complies() { "complies" } else { "does not comply" })
  "{floors.report(@floors)}\n{lines.join("\n")}\n"
}
