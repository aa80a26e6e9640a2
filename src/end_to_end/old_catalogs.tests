// What each command makes of a catalog that an earlier version of the program packed.
import crc
import server/scenarios { CommandResult, run_command, write_file }
import ../cases { ball, dipped }
import ../main { output_of, refusal, scan_line, with_tool }
import ../scans

// A round trip would still pass if the odds, the steps or the order of the points changed, but the
// catalogs that buyers already have would decode wrongly.
test "a catalog of version 1 still decodes to the same radii" with scenarios {
  with_tool(() => {
    expect crc.crc32(0, output_of("unpack -", cases.old_touched_up_pearl)) == 0x3cd215e9
  })
}

test "an old catalog keeps its radii, classes and pairs, until it's packed again" with scenarios {
  with_tool(() => {
    write_file("lot", cases.old_catalog)
    expect output_of("list lot").lines()[1..]
      == ["pits-a circled 10.00", "pits-b circled 10.02", "groove round 10.00", "ball round 10.04"]
    expect output_of("pairs lot") == "pits-a pits-b circled 10.01 20\ngroove ball round 10.02 55\n"
    expect output_of("unpack lot groove").bytes
      == scans.format("groove", dipped(ball(3), [0, 1, 16, 52, 55, 161, 634]))

    _ = output_of("pack - -o lot -t 0 --replace", output_of("unpack lot"))
    expect output_of("list lot").lines()[1..]
      == ["pits-a round 10.00", "pits-b round 10.02", "groove circled 10.00", "ball round 10.04"]
  })
}

fn no_facts() -> CommandResult {
  refusal("this catalog has no sizes, rings or dimples, so pack the scans again")
}

test "an old catalog has no sheet until it's packed again" with scenarios {
  with_tool(() => {
    write_file("lot", cases.old_catalog)
    expect run_command("sheet lot") == no_facts()
    _ = output_of("pack - -o lot --replace", scan_line("a"))
    expect output_of("sheet lot").lines()[1..] == ["a round 10.00 10.00 0 0"]
  })
}

test "an old catalog can't be paired with any new option" with scenarios {
  option = each(
    "--same-rings",
    "--class round",
    "--from 0",
    "--under 99",
    "--max-rings 9",
    "--max-dimples 9",
  )

  with_tool(() => {
    expect run_command("pairs - {option}", input: cases.old_catalog) == no_facts()
  })
}
