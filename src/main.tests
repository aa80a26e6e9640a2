// These tests run the real main on a simulated machine.
import server/scenarios { run_command }

fn with_tool(scene: fn()) { scenarios.run(main, autostart: false, scene) }

// Runs a command that has to succeed, and returns what it prints.
fn output_of(command: Str, input: [u8] = []) -> Text {
  ran = run_command(command, input: input)
  expect (ran.exit_code, ran.stderr) == (0, "")
  ran.stdout
}

test "points prints a direction for each point" with scenarios {
  with_tool(() => {
    printed = output_of("points --level 1")
    lines = printed.lines()
    expect lines.size == 42
    expect lines[0] == "-0.525731112 0.850650808 0.000000000"
    expect lines[12] == "-0.809016994 0.500000000 0.309016994"
    expect run_command("points --level 9").exit_code == 2
  })
}

test "sample prints scans that depend only on the seed" with scenarios {
  with_tool(() => {
    printed = output_of("sample --count 70 --level 1")
    harvest = printed.lines().map(line => scans.parse(line))
    expect harvest.size == 70 and harvest.all(scan => scan.level == 1)
    expect (harvest[0].name, harvest[69].name) == ("P0001", "P0070")
    expect printed.starts_with(output_of("sample --count 3 --level 1"))
    expect not printed.starts_with(output_of("sample --count 3 --level 1 --seed 2"))
  })
}
