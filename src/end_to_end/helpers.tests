// How the tests in this folder run the command, and read what it prints and saves.
import server/scenarios { CommandResult, read_file, run_command }
import /src/light_model { Scene, SunAngles }
import /src/model { Case, Heights }
import /src/saved_map { SavedMap }

// The lines that only some legends have.
pub const off_map = "Shadow runs off the map"
pub const over_ratio = "Over the floor area ratio"
pub const over_coverage = "Over the coverage limit"

// Checks a design against a lot. They're left in design.csv and lot.txt.
pub fn run_design(lot: Str, design: Str, options: Str) -> CommandResult {
  scenarios.write_file("lot.txt", lot)
  scenarios.write_file("design.csv", design)
  run_command("lot.txt --proposal design.csv {options}")
}

// The lines, with one space between their words, as the model writes them.
pub fn single_spaced(printed: Str) -> List<Text> {
  printed.lines().map(line => line.words().list().join(" "))
}

// The warning that a design may be cut off.
pub fn warning_for(row: Int, entry: Str) -> Text {
  "envelope: warning: row {row} of the design has no newline at its end,"
    + " so its last entry, \"{entry}\", may be cut off\n"
}

// Runs the command with the design, if there is one, and returns the picture that it saves. Neither
// the picture nor the sun may change what it prints, or its exit code.
pub fn save_map(lot: Str, options: Str, design: Str? = none, sun: SunAngles? = none) -> SavedMap {
  angles = sun.map(at => "--sun-azimuth {at.azimuth} --sun-altitude {at.altitude}") else ""
  results = ["{options} {angles} -o map.svg", "{options}"].map(command => {
    if design is some(csv) {
      run_design(lot, csv, command)
    } else {
      run_command(command, input: lot)
    }
  })

  expect results[0] == results[1]
  expect results[0].exit_code == 0 or (results[0].exit_code == 4 and design is not none)
  SavedMap(read_file("map.svg") else panic("the picture wasn't saved"))
}

// The same, for a generated case.
pub fn save_case(case: Case, sun: SunAngles, design: Heights? = none) -> SavedMap {
  csv = design.map(heights => model.csv(heights))
  save_map(case.plan(), case.options(), csv, sun)
}

// Each roof has the model's color, and each other cell has the one beside `yard` in the legend.
pub fn expect_model_colors(map: SavedMap, scene: Scene, yard: Str) {
  (fills, ramp) = (map.fills(), map.ramp())
  expect Set.of(fills.keys()) == Set.of(scene.heights.keys())
  for (x, y), fill in fills {
    if scene.heights[(x, y)] == 0 {
      expect fill == map.key(yard)
    } else {
      // Rounding moves a channel by up to a half, and the program's F32s by far less.
      for channel, exact in scene.roof(x, y, ramp) {
        expect (F64(fill[channel]) - exact).abs() < 0.51
      }
    }
  }
}
