// These tests run the real main on a simulated machine.
import server/scenarios { CommandResult, run_command }

fn with_tool(scene: fn()) { scenarios.run(main, autostart: false, scene) }

// Runs a command that has to succeed, and returns what it prints.
fn output_of(command: Str, input: [u8] = []) -> Text {
  ran = run_command(command, input: input)
  expect (ran.exit_code, ran.stderr) == (0, "")
  ran.stdout
}

test "points prints a direction for each point" with scenarios {
  with_tool(() => {
    printed = output_of("points --level 1")
    lines = printed.lines()
    expect lines.size == 42
    expect lines[0] == "-0.525731112 0.850650808 0.000000000"
    expect lines[12] == "-0.809016994 0.500000000 0.309016994"
    expect run_command("points --level 9").exit_code == 2
  })
}

test "sample prints scans that depend only on the seed" with scenarios {
  with_tool(() => {
    printed = output_of("sample --count 70 --level 1")
    harvest = printed.lines().map(line => scans.parse(line))
    expect harvest.size == 70 and harvest.all(scan => scan.level == 1)
    expect (harvest[0].name, harvest[69].name) == ("P0001", "P0070")
    expect printed.starts_with(output_of("sample --count 3 --level 1"))
    expect not printed.starts_with(output_of("sample --count 3 --level 1 --seed 2"))
  })
}

// Returns the line of a level 0 scan whose first radius is given, and whose others are 5 mm.
fn scan_line(name: Str, first_radius: Int = 5000) -> Text {
  "{name} {first_radius}{" 5000".repeat(11)}\n"
}

test "classify uses the farm's thresholds" with scenarios {
  input = "# lot 7\r\n" + scan_line("a") + "\n" + scan_line("b", 5250) + scan_line("c", 7000)
  with_tool(() => {
    expect output_of("classify -", input) == "a round\nb semi-round\nc baroque\n"
    expect output_of("classify - --round 2.51 --semi-baroque 25", input)
      == "a round\nb round\nc semi-baroque\n"
    expect run_command("classify - --round 6", input: input).exit_code == 2
  })
}

test "a bad scan is reported by its line" with scenarios {
  (input, message) = each(
    ("# nothing\n", "there are no scans in the input"),
    (
      "\n" + scan_line("a", 0),
      "line 2: radius 1 isn't a whole number of micrometers from 1 to 65535",
    ),
    (scan_line("a") + scan_line("b") + scan_line("a"), "line 3: there's already a pearl named a"),
    (
      scan_line("a") + "b" + " 9".repeat(42),
      "line 2: this scan has level 1, and the first has level 0",
    ),
  )

  with_tool(() => {
    expect run_command("classify -", input: input)
      == CommandResult { exit_code: 1, stderr: "pearls: {message}\n" }
  })
}
