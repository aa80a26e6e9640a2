// What the tests in end_to_end/ share. They run the real main on a simulated machine.
import server/scenarios { CommandResult, read_file_bytes, run_command }
import ./scans { Name, Radius }
import ./sphere { Level }

pub fn with_tool(scene: fn()) { scenarios.run(main, autostart: false, scene) }

// Runs a command that has to succeed, and returns what it prints.
pub fn output_of(command: Str, input: [u8] = []) -> Text {
  ran = run_command(command, input: input)
  expect (ran.exit_code, ran.stderr) == (0, "")
  ran.stdout
}

pub fn refusal(message: Str) -> CommandResult {
  CommandResult { exit_code: 1, stderr: "pearls: {message}\n" }
}

// Returns the bytes of a file that has to be there.
pub fn saved_bytes(name: Str) -> List<u8> { read_file_bytes(name) else panic("it was saved") }

pub type SmallLevel = Int where 0 <= it <= 3

// Returns the line of a level 0 scan whose first radius is given, and whose others are 5 mm.
pub fn scan_line(name: Str, first_radius: Int = 5000) -> Text {
  "{name} {first_radius}{" 5000".repeat(11)}\n"
}

pub fn scans_of(pearls: [(Str, List<Radius>)]) -> List<u8> {
  pearls.flat_map(((name, radii)) => scans.format(Name(name), radii))
}

// What the first line of a list or a sheet should say. The defaults are those of `pack`.
pub data Heading {
  level: Level,
  tolerance: Int = 20,
  round: Text = "2.00",
  semi_round: Text = "5.00",
  ring_depth: Int = 40,
  dimple_depth: Int = 80,
}

pub fn Heading.of_list(self) -> Text {
  "# level {@level}, packed with --tolerance {@tolerance} --round {@round} "
    + "--semi-round {@semi_round} --semi-baroque 12.00 --ring-depth {@ring_depth} --ring-share 1.00"
}

pub fn Heading.of_sheet(self) -> Text { "{@of_list()} --dimple-depth {@dimple_depth}" }
