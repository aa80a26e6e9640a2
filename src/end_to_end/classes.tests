// The class that `classify` prints, and that a catalog keeps.
import server/scenarios { run_command }
import ../cases { ball, dipped, ringed_ball }
import ../main { output_of, scan_line, with_tool }
import ../scans { Radius }
import ../sphere { Sphere, Vector }

test "classify uses the farm's thresholds" with scenarios {
  input = "# lot 7\r\n" + scan_line("a") + "\n" + scan_line("b", 5250) + scan_line("c", 7000)
  with_tool(() => {
    expect output_of("classify -", input) == "a round\nb semi-round\nc baroque\n"
    expect output_of("classify - --round 2.51 --semi-baroque 25", input)
      == "a round\nb round\nc semi-baroque\n"
    expect run_command("classify - --round 6", input: input).exit_code == 2
  })
}

// ## Grooves

// Returns the class that `classify` prints, having checked that the pearl is packed and comes back
// with the same one.
fn class_printed(radii: [Radius], options: Str = "") -> Text {
  scan = scans.format("a", radii)
  printed = output_of("classify - {options}", scan)
  _ = output_of("pack - -o lot --replace {options}", scan)
  expect output_of("list lot").lines()[1].starts_with(printed.trim_end())
  expect output_of("classify - {options}", output_of("unpack lot")) == printed
  printed.trim_end().trim_prefix("a ")
}

test "a ball with a ring is circled" with scenarios {
  (level, width, axis) = each(
    (4, 2000.0, Vector { x: -0.2519585, y: 0.9632021, z: -0.0935288 }),
    (5, 300.0, Vector { x: -0.4165389, y: -0.774222, z: 0.4765359 }),
    (5, 2000.0, Vector { x: 0.4939245, y: -0.8672858, z: -0.0621989 }),
  )

  with_tool(() => {
    expect class_printed(ringed_ball(Sphere(level), axis, width)) == "circled"
  })
}

test "noise, pits or a long outline don't make a pearl circled" with scenarios {
  (radii, class) = each(
    (cases.noisy_ball(), "round"),
    (cases.pitted_ball(), "round"),
    (cases.oval(Sphere(3), Vector { x: 0.36, y: 0.48, z: 0.8 }), "baroque"),
  )

  with_tool(() => { expect class_printed(radii) == class })
}

// Of 642 points, 7 are just over 1%.
test "a groove has to be deep enough, and have over the share of the points" with scenarios {
  with_tool(() => {
    expect class_printed(dipped(ball(3), [0, 1, 16, 52, 55, 161, 634])) == "circled"
    expect class_printed(dipped(ball(3), [0, 1, 16, 52, 55, 161, 634], 39)) == "round"
    expect class_printed(dipped(ball(3), [0, 1, 16, 52, 55, 634])) == "round"
  })
}

test "a groove has to span 70 degrees, with no gap of 3 steps" with scenarios {
  (dips, class) = each(
    ([42, 44, 51, 56, 57][..], "round"),
    ([167, 169, 194, 216, 291][..], "circled"),
    ([0, 55, 161, 196, 293, 550, 625][..], "round"),
  )

  with_tool(() => {
    expect class_printed(dipped(ball(3), dips), "--ring-share 0") == class
  })
}
