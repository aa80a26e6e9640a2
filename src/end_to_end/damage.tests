// What each command makes of a catalog that's half downloaded, damaged or forged.
import server/scenarios { run_command }
import ../catalog { Catalog, Settings }
import ../facts { Facts }
import ../main { Heading, SmallLevel, output_of, refusal, saved_bytes, scan_line, with_tool }
import ../record { Record }
import ../scans { Name }
import ../shapes { Thresholds }
import ../sphere { Level }

// ## Partial downloads

test "list needs only the index" with scenarios {
  first_line = Heading { level: 0, tolerance: 0, semi_round: "6.50" }.of_list()
  expected = "{first_line}\na round 10.00\nb semi-round 10.10\n"
  with_tool(() => {
    _ = output_of("pack - -o lot -t 0 --semi-round 6.5", scan_line("a") + scan_line("b", 5600))
    file = saved_bytes("lot")
    end = catalog.index_end(file)
    expect output_of("list lot") == expected
    expect output_of("list -", file[..end]) == expected
    expect run_command("list -", input: file[..end - 1])
      == refusal("the catalog ends before its index does")
    expect run_command("list -") == refusal("this isn't a pearl catalog")
  })
}

test "unpack refuses what isn't a whole catalog" with scenarios {
  with_tool(() => {
    _ = output_of("pack - -o lot", scan_line("a"))
    file = saved_bytes("lot")
    for command in ["unpack -", "model - a", "lighten - -o copy -t 50"] {
      expect run_command(command, input: file[..file.size - 1])
        == refusal("the catalog's detail is incomplete, so only list, sheet and pairs can read it")
    }

    expect run_command("unpack -", input: file + [0]) == refusal("the catalog is damaged")
    expect run_command("unpack -", input: scan_line("a")) == refusal("this isn't a pearl catalog")
    expect run_command("unpack nothing") == refusal("\"nothing\": no such file or folder")
  })
}

// The commands come from the help, so one that's added later is tried too.
test "wherever the detail is cut, the refusal names just the commands that work" with scenarios {
  with_tool(() => {
    _ = output_of("pack - -o lot", scan_line("a") + scan_line("b", 5100))
    file = saved_bytes("lot")
    help = output_of("--help")
    readers = help.lines()
      .filter(line => line.contains(" CATALOG"))
      .filter_map(line => line.words().first())
    expect readers.size >= 6
    for size in catalog.index_end(file)..file.size {
      results = readers.map(name => {
        rest = match name {
          "model" => "a"
          "lighten" => "-o copy -t 50"
          else => ""
        }

        (name, run_command("{name} - {rest}", input: file[..size]))
      })

      working = results.filter(((_, ran)) => ran.exit_code == 0).map(((name, _)) => name)
      for (_, ran) in results.filter(((_, ran)) => ran.exit_code != 0) {
        expect readers.filter(name => ran.stderr.contains(" {name}")) == working
      }
    }
  })
}

// ## Forgeries

fn forged_record(take coarse: List<u8>, take detail: List<u8>) -> Record {
  facts = Facts { size: 10, length: 10, rings: 0, dimples: 0 }
  Record { class: :round, facts, coarse, detail }
}

// Returns a catalog whose checksums are right, whatever its records hold.
fn forged_catalog(level: Level, records: [Record]) -> List<u8> {
  var named = Map<Name, Record>()
  for i, forged in records { named[Name("P{i}")] = forged }
  settings = Settings { level, tolerance: 20, thresholds: Thresholds {} }
  catalog.encode(Catalog { settings, records: named })
}

test "any streams make pearls that can be listed, paired and shown" (
  level: SmallLevel,
  streams: [(List<u8>, List<u8>); 2],
) with scenarios {
  // Each has a tolerance of 127, a base radius of 5 mm and no touch-ups.
  records = streams.map(((coarse, detail)) => {
    forged_record(concat([[127, 0x88, 0x13], coarse]), concat([[0], detail]))
  })

  file = forged_catalog(level, records)
  with_tool(() => {
    expect output_of("list -", file).lines().size == 3
    expect output_of("pairs - --within 4000000000", file).lines().size == 1
    expect output_of("unpack -", file).lines().all(line => scans.parse(line).level == level)
    expect output_of("model - P1", file).starts_with("o P1\n")
  })
}

test "a record that can't be read is refused by every command" with scenarios {
  command =
    each("list -", "sheet -", "pairs -", "unpack -", "model - P0", "lighten - -o copy -t 50")
  file = forged_catalog(0, [forged_record([20, 0, 0], [0])])
  with_tool(() => {
    expect run_command(command, input: file) == refusal("the catalog is damaged")
  })
}
