// A number of cells as a share of the lot's, and a limit on that share. The floor area ratio and
// the coverage are both such shares.

pub type Thousandths = Decimal(3)
pub type Tenths = Decimal(1)

// Every limit is kept as a Ratio. A Percent is just how the user gives a coverage.
pub type Ratio = Thousandths where 0 <= it <= 1000
pub type Percent = Tenths where 0 <= it <= 100

// A tenth of a percent is a thousandth.
pub fn as_ratio(percent: Percent) -> Ratio {
  claim result.units == percent.units

  Thousandths.units(percent.units)
}

// Whether that many cells meet the limit, if there is one. Nothing is rounded here.
pub spec fn is_within_limit(cells: Int, lot_cells: Int, limit: Ratio?) -> Bool {
  ratio = limit else return true
  cells * 1000 <= ratio.units * lot_cells
}

// The most whole cells that meet the limit.
pub fn allowed_cells(lot_cells: Size, limit: Ratio) -> Size {
  claim is_within_limit(result, lot_cells, limit)
    and not is_within_limit(result + 1, lot_cells, limit)

  limit.units * lot_cells / 1000
}

// `excess` of the cells have to go to meet the limit.
pub data Share { thousandths: Int, excess: Int }

pub spec fn Share.is_true_of(self, cells: Int, lot_cells: Int, limit: Ratio?) -> Bool {
  (@thousandths - 1) * lot_cells < cells * 1000 <= @thousandths * lot_cells
    and @excess >= 0
    and is_within_limit(cells - @excess, lot_cells, limit)
    and (@excess == 0 or not is_within_limit(cells - @excess + 1, lot_cells, limit))
}

// The share is rounded up, so one that's over never looks within.
pub fn Share.new(cells: Int, lot_cells: Size, limit: Ratio?) -> Share {
  require cells >= 0, lot_cells > 0
  claim result.is_true_of(cells, lot_cells, limit)

  excess = if limit is some(ratio) { max(cells - allowed_cells(lot_cells, ratio), 0) } else { 0 }
  Share { thousandths: (cells * 1000).ceil_div(lot_cells), excess }
}

pub fn Share.is_over(self) -> Bool { @excess > 0 }
