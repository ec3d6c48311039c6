// The command: it reads the options and the plan, and prints and saves the results.
import cli
import io
import system
import ./coverage
import ./designs { Design }
import ./fields { Field }
import ./floors
import ./lots
import ./picture { Scene }
import ./relief { Altitude, Azimuth, Sun }
import ./reviews { Density }
import ./shares { Percent, Ratio, as_ratio }
import ./zoning { Centimeters, Column, Rule, Setback, Slope, Spacing, Zoning }

// Finds the largest building that a lot's zoning allows, draws it, and prints each floor's area.
// In the plan, # is a cell, and S (street), W (wide street), I (side) or R (rear) beside it marks
// its edge.
data Options {
  plan: cli.File?,              // the lot, with north at the top (default: standard input)
  street_wall: Centimeters,     // the height at which the planes start
  street_slope: Slope,          // how far a street's plane rises for each unit that it leans back
  wide_slope: Slope?,           // the same for a wide street, if it differs
  side_slope: Slope?,           // the same for the sides, if they have planes
  rear_slope: Slope?,           // the same for the rear, if it has one
  cap: Centimeters,             // the greatest height anywhere
  street_setback: Setback = 0,  // cells to keep clear along a street
  side_setback: Setback = 0,    // cells to keep clear along a side
  rear_setback: Setback = 0,    // cells to keep clear along the rear
  cell_size: Spacing = 100,     // the width of a cell
  floor_height: Spacing = 300,  // from one floor to the next
  out: cli.File?,               // where to save the hillshaded picture, as SVG
  sun_azimuth: Azimuth = 315,   // degrees clockwise from north
  sun_altitude: Altitude = 45,  // degrees above the horizon
  heights: Bool,                // print each cell's height as CSV, in place of the floors
  proposal: cli.File?,          // one design to check, in the layout that --heights prints
  far: Ratio?,                  // the most floor area that the design may have, over the lot's area
  coverage: Percent?,           // how much of the lot the envelope's table or a design may cover
}
  where proposal is none or not heights, "--heights can't be used with --proposal",
    proposal is not none or far is none, "--far needs --proposal"

Options is cli.Cli {
  plan as "PLAN"
  street_wall as "--street-wall CM"
  street_slope as "--street-slope RISE"
  wide_slope as "--wide-slope RISE"
  side_slope as "--side-slope RISE"
  rear_slope as "--rear-slope RISE"
  cap as "--cap CM"
  cell_size as "--cell-size CM"
  floor_height as "--floor-height CM"
  out as "-o --out FILE"
  sun_azimuth as "--sun-azimuth DEG"
  sun_altitude as "--sun-altitude DEG"
  proposal as "--proposal FILE"
  far as "--far RATIO"
  coverage as "--coverage PERCENT"
}

fn Options.zoning(self) -> Zoning {
  claim result.cell_size == @cell_size and result.street_wall == @street_wall and result.cap == @cap
  claim result.street.setback == @street_setback and result.street.slope == @street_slope
  claim result.side.setback == @side_setback and result.side.slope == @side_slope
  claim result.rear.setback == @rear_setback and result.rear.slope == @rear_slope

  // A wide street is like any other, unless it's given a slope.
  claim result.wide_street.setback == @street_setback
  claim result.wide_street.slope
    == if @wide_slope is none { result.street.slope } else { @wide_slope }

  Zoning {
    cell_size: @cell_size,
    street_wall: @street_wall,
    cap: @cap,
    street: Rule { setback: @street_setback, slope: @street_slope },
    wide_street: Rule { setback: @street_setback, slope: @wide_slope else @street_slope },
    side: Rule { setback: @side_setback, slope: @side_slope },
    rear: Rule { setback: @rear_setback, slope: @rear_slope },
  }
}

fn Options.density(self) -> Density {
  claim result.floor_area_ratio == @far and result.coverage?.units == @coverage?.units

  Density { floor_area_ratio: @far, coverage: @coverage.map(percent => as_ratio(percent)) }
}

type Failure { exit_code: u8, message: Text }

// The plan's file or the design's. The path is none for standard input.
data Input { name: Text, path: Path?, bytes: List<u8> }

fn read_input(name: Str, file: cli.File?) -> Input {
  bytes = io.reader_or_stdin(file?.path()).read_all() catch e {
    fail Failure { exit_code: 2, message: "{e}" }
  }

  Input { name, path: file?.path(), bytes }
}

fn Input.lot(self) -> lots.Lot {
  lots.parse(@bytes.utf8_lossy()) catch e { fail Failure { exit_code: 1, message: e.message() } }
}

// Prints a warning if the design may be cut off.
fn Input.design(self, lot: lots.Lot) -> Design {
  csv = @bytes.utf8_lossy()
  design = designs.parse(csv, lot) catch e { fail Failure { exit_code: 1, message: e.message() } }
  if designs.cut_off_warning(csv) is some(warning) {
    io.print_error("envelope: warning: {warning}")
  }

  design
}

// A pipe doesn't say which file it came from, so a file is also known by what it holds.
fn Input.is_in(self, file: Path) -> Bool {
  if @path is some(path) and io.is_same_file(path, file) { return true }
  stat = io.stat(file) else return false
  stat.kind is :file and stat.size == @bytes.size and io.read(file) == @bytes
}

fn save_picture(out: Path, inputs: [Input], svg: Str) {
  {
    for input in inputs {
      if input.is_in(out) {
        fail Failure { exit_code: 2, message: "the picture would replace the {input.name}" }
      }
    }

    io.save(out, svg)
  } catch io.Error(e) {
    fail Failure { exit_code: 3, message: "{e}" }
  }
}

fn print_report(report: Str) {
  io.with_stdout(print => print(report)) catch e {
    fail Failure { exit_code: 3, message: "the output is incomplete: {e.text()}" }
  }
}

fn Options.scene(self, lot: lots.Lot, columns: [Column]) -> Scene {
  sun = Sun { azimuth: @sun_azimuth, altitude: @sun_altitude }
  Scene { columns, sides: lot.sides, cell_size: @cell_size, sun }
}

fn show_envelope(options: Options) {
  plan = read_input("plan", options.plan)
  lot = plan.lot()
  columns = zoning.envelope(options.zoning(), lot)
  if options.out is some(out) {
    svg = picture.draw_envelope(options.scene(lot, columns))
    save_picture(out.path(), [plan], svg)
  }

  report = if options.heights {
    Field(columns).csv()
  } else if options.density().coverage is some(limit) {
    coverage.report(columns, options.cell_size, options.floor_height, limit)
  } else {
    floors.report(floors.stack(columns, options.cell_size, options.floor_height))
  }

  print_report(report)
}

// Returns whether the design complies.
fn check_design(options: Options, file: cli.File) -> Bool {
  plan = read_input("plan", options.plan)
  proposal = read_input("design", file)
  lot = plan.lot()
  design = proposal.design(lot)
  density = options.density()
  review = reviews.review(options.zoning(), density, lot.sides, design, options.floor_height)
  if options.out is some(out) {
    envelope = zoning.envelope(options.zoning(), lot)
    svg = picture.draw_design(options.scene(lot, design.columns), envelope, review)
    save_picture(out.path(), [plan, proposal], svg)
  }

  print_report(review.report(design, options.cell_size))
  review.complies()
}

// Returns the exit code.
fn run(options: Options) -> u8 {
  // It prints the heights or the floors of the lot that it read, and nothing else. That doesn't
  // count a picture that's saved to /dev/stdout.
  claim if succeeds and options.proposal is none {
    any lots.parse(_) returned lot {
      spec columns = zoning.envelope(options.zoning(), lot)
      result == 0
        and io.printed()
          == if options.heights {
            Field(columns).csv().bytes
          } else if options.density().coverage is some(limit) {
            coverage.report(columns, options.cell_size, options.floor_height, limit).bytes
          } else {
            floors.report(floors.stack(columns, options.cell_size, options.floor_height)).bytes
          }
    }
  }

  // For a design, it prints that design's review, and exits with its verdict.
  claim if succeeds and options.proposal is not none {
    any lots.parse(_) returned lot {
      any designs.parse(_, site) returned design {
        spec density = options.density()
        spec review =
          reviews.review(options.zoning(), density, lot.sides, design, options.floor_height)
        site == lot
          and io.printed() == review.report(design, options.cell_size).bytes
          and result == if review.complies() { 0 } else { 4 }
      }
    }
  }

  // A plan that's refused gets no output of either kind.
  claim before io.with_stdout(_) { lots.parse returned _ }
  claim before io.save(_, _) { lots.parse returned _ }

  // Nor does a design that's refused.
  claim before io.with_stdout(_) { options.proposal is none or designs.parse returned _ }
  claim before io.save(_, _) { options.proposal is none or designs.parse returned _ }

  // No file is replaced until it's been found to be neither the plan nor the design.
  claim before io.save(path, _) {
    Input.is_in(file: path) returned false
      and every read_input(_, _) returned input { Input.is_in(input, path) returned false }
  }

  claim never uses Stdout except [io.with_stdout]
  claim never uses files except [files.read, io.save]

  if options.proposal is some(file) {
    return if check_design(options, file) { 0 } else { 4 }
  }

  show_envelope(options)
  0
}

// cli keeps only an option's last use, or for a List, says in --help that it can be repeated. So
// the uses are counted here. It has already refused any value that looks like an option.
fn count_proposals() -> Int {
  args = Env.args()
  end = args.find_where(arg => arg == "--") else args.size
  args[..end].count(arg => arg == "--proposal" or arg.starts_with("--proposal="))
}

fn main() -> u8 {
  options = cli.read<Options>("envelope") catch e { return cli.report(e) }
  if count_proposals() > 1 {
    return cli.report(cli.invalid("envelope", "--proposal can only be given once"))
  }

  run(options) catch failure {
    return io.report(failure.exit_code, "envelope: {system.unquoted_line(failure.message)}")
  }
}
