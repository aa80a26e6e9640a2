// What `lighten` makes of a catalog, and how it saves the copy.
import crc
import sim
import server/scenarios {
  CommandResult, check_all_or_nothing, check_concurrent, main_host, read_file, read_file_bytes,
  run_command, write_file,
}
import ../cases
import ../catalog
import ../helpers { worst_error }
import ../main { Heading, output_of, refusal, saved_bytes, scan_line, with_tool }
import ../scans
import ./pauses { pause_at_each_operation }

fn exists_refusal(name: Str) -> CommandResult {
  refusal("\"{name}\" already exists, so it's been left alone")
}

fn noisy_lot_heading(tolerance: Int) -> Text {
  Heading { level: 4, tolerance, round: "3.00", ring_depth: 35, dimple_depth: 60 }.of_sheet()
}

test "the owner's noisy lot is lightened, and keeps its sheet" with scenarios {
  grading = "--round 3 --ring-depth 35 --dimple-depth 60"
  with_tool(() => {
    scanned = output_of("unpack -", cases.packed_noisy_lot)
    expect crc.crc32(0, scanned) == 0x3d965da0
    write_file("lot.txt", scanned)
    expect output_of("pack lot.txt -o lot.prl --tolerance 0 {grading} --quiet") == ""
    expect output_of("lighten lot.prl -o light.prl --tolerance 150 --quiet") == ""
    expect output_of("sheet light.prl").lines() == [
      noisy_lot_heading(150),
      "z-plain round 9.99 10.00 0 0",
      "ringed circled 10.32 10.40 1 0",
      "pitted round 9.36 9.40 0 2",
      "a-oval round 10.90 11.18 0 0",
    ]

    expect run_command("lighten lot.prl -o lot.prl -t 150") == exists_refusal("lot.prl")
    expect output_of("sheet lot.prl --class circled")
      == "{noisy_lot_heading(0)}\nringed circled 10.32 10.40 1 0\n"
    for (command, exit_code) in [
      ("lighten lot.prl -o other.prl --tolerance 0", 1),
      ("lighten lot.txt -o other.prl --tolerance 150", 1),
      ("lighten lot.prl -o other.prl", 2),
    ] {
      ran = run_command(command)
      expect ran.exit_code == exit_code and ran.stdout == ""
    }
  })
}

test "a copy is an ordinary catalog, whose sheet differs only in its tolerance" with scenarios {
  grading = "--round 1 --semi-round 3 --ring-depth 30 --ring-share 0.5 --dimple-depth 55"
  with_tool(() => {
    scanned = output_of("sample --count 12 --level 4")
    _ = output_of("pack - -o lot -t 5 {grading}", scanned)
    original = saved_bytes("lot")
    summary = output_of("lighten lot -o copy20 --tolerance 20")
    file = saved_bytes("copy20")
    expect summary
      == "12 pearls in {file.size} bytes, of which the index is the first {catalog.index_end(file)}\n"
    expect file.size < original.size and read_file_bytes("lot") == original
    expect output_of("lighten - -o copy90 -t 90 --quiet", file) == ""

    for tolerance in [20, 90] {
      printed = output_of("sheet copy{tolerance}")
      expect printed == output_of("sheet lot").replace("--tolerance 5 ", "--tolerance {tolerance} ")
      expect printed.starts_with(output_of("list copy{tolerance}").lines()[0])
      decoded = output_of("unpack copy{tolerance}")
      expect output_of("classify - {grading}", decoded)
        == output_of("classify - {grading}", scanned)
      for i, line in scanned.lines() {
        expect worst_error(scans.parse(decoded.lines()[i]).radii, scans.parse(line).radii)
          <= tolerance
      }
    }
  })
}

test "lighten needs a copy's name, and a tolerance from 0 to 65535" with scenarios {
  (options, exit_code) = each(
    ("-o copy", 2),
    ("-t 50", 2),
    ("-o copy -t -1", 2),
    ("-o copy -t 65536", 2),
    ("-o copy -t 50 --round 3", 2),
    ("-o copy -t 0", 1),
    ("-o copy -t 65535", 0),
  )

  with_tool(() => {
    _ = output_of("pack - -o lot", scan_line("a"))
    expect run_command("lighten lot {options}").exit_code == exit_code
    expect (read_file_bytes("copy") is not none) == (exit_code == 0)
  })
}

test "lighten says why it can't use a catalog, and writes nothing" with scenarios {
  with_tool(() => {
    _ = output_of("pack - -o lot -t 20", scan_line("a"))
    file = saved_bytes("lot")
    expect run_command("lighten lot -o copy -t 20 --quiet") == refusal(
      "the catalog's tolerance is already 20, so there's nothing to gain unless --tolerance is above that"
    )

    command = "lighten - -o copy -t 50"
    expect run_command(command, input: cases.old_catalog)
      == refusal("this catalog was packed before there were sheets, so it can't be lightened")
    expect run_command(command, input: scan_line("a")) == refusal("this isn't a pearl catalog")
    for at in 0..file.size {
      var damaged = copy file
      damaged[at] ^= 1
      expect run_command(command, input: damaged).exit_code == 1
      expect run_command(command, input: file[..at]).exit_code == 1
    }

    expect read_file_bytes("copy") is none
  })
}

// ## Saving a copy

test "lighten leaves a file that's already there, whatever it holds" with scenarios {
  out = each("lot", "other", "empty", "scans")
  with_tool(() => {
    write_file("empty", "")
    write_file("scans", scan_line("a"))
    _ = output_of("pack scans -o lot")
    _ = output_of("pack - -o other", scan_line("b"))
    before = read_file_bytes(out)
    expect run_command("lighten lot -o {out} -t 50") == exists_refusal(out)
    expect read_file_bytes(out) == before
  })
}

test "whenever another file takes the copy's name, lighten leaves it there" with scenarios {
  with_tool(() => {
    _ = output_of("pack - -o lot", scan_line("a"))
    var refusals = 0
    pause_at_each_operation(
      "lighten lot -t 50",
      "copy",
      :missing,
      (out, _) => {
        was_saved = read_file_bytes(out) is not none
        write_file(out, "accounts")
        was_saved
      },
      paused => {
        was_saved = paused.seen
        expect read_file(paused.out) == "accounts"
        if not was_saved {
          expect paused.ran == exists_refusal(paused.out)
          refusals += 1
        }
      },
    )

    expect refusals > 5
  })
}

test "whatever fails, there's a whole copy or none, and the catalog is as it was" with scenarios {
  with_tool(() => {
    _ = output_of("pack - -o lot", scan_line("a"))
    check_all_or_nothing("lighten lot -o copy -t 50", reads: [
      "sheet copy", "unpack copy", "sheet lot", "unpack lot",
    ])
  })
}

test "a copy and another command at once act as if one ran after the other" with scenarios {
  other = each(
    "lighten lot -o copy -t 60",
    "pack scans -o lot --replace",
    "pack scans -o copy",
    "pack scans -o copy --replace",
  )
  with_tool(() => {
    write_file("scans", scan_line("b"))
    _ = output_of("pack - -o lot", scan_line("a"))
    check_concurrent("lighten lot -o copy -t 50", other)
  })
}

// ## A killed save's leftovers

const leftover = ".lot.prl.dd66864501e82810.saving~"

fn rename_first(name: Str) -> CommandResult {
  refusal(
    "\"{name}\" is named like a save's leftover, which a later save may remove, so rename it first"
  )
}

test "lighten refuses a killed save's leftover until it's renamed" with scenarios {
  out = each("lot.prl", "other.prl")
  with_tool(() => {
    _ = output_of("pack - -o renamed -t 5", scan_line("a"))
    file = saved_bytes("renamed")
    write_file(leftover, file)
    ran = run_command("lighten {leftover} -o {out} -t 50")
    expect read_file_bytes(leftover) == file
    expect ran == rename_first(leftover) and read_file_bytes(out) is none
    _ = output_of("lighten renamed -o {out} -t 50")
  })
}

test "a leftover is refused for its name, even if it's no catalog and the copy's name is taken"
    with scenarios {
  with_tool(() => {
    _ = output_of("pack - -o lot.prl", scan_line("a"))
    write_file(leftover, "left by a save\n")
    expect run_command("lighten {leftover} -o lot.prl -t 50") == rename_first(leftover)
  })
}

test "a catalog that's only hidden, or has saving~ in its name, can be lightened" with scenarios {
  name = each(".lot.prl", "lot.saving~", "{leftover}.prl", "{leftover}/lot", ".partial-tree-of-a")
  with_tool(() => {
    _ = output_of("pack - -o lot", scan_line("a"))
    write_file(name, saved_bytes("lot"))
    _ = output_of("lighten {name} -o copy -t 50")
  })
}

fn all_files() -> Map<Text, List<u8>> { main_host().edit_disk(disk => copy disk.files) }

// This goes by what's on the disk, and not by how Stet names its hidden files today.
test "wherever a save is killed, lightening what it left changes no file" with scenarios {
  command = each("pack trays/scans", "pack trays/scans --replace", "lighten lot -t 30")
  folder = each("", "trays/")
  with_tool(() => {
    write_file("trays/scans", scan_line("a"))
    _ = output_of("pack trays/scans -o lot")
    var earlier = all_files(), whole_leftovers = 0
    pause_at_each_operation(
      command,
      "{folder}lot",
      :missing,
      (_, process) => sim.kill(process),
      killed => {
        left = all_files()
        for name in left.keys().filter(name => not earlier.has(name)) {
          if read_file_bytes(killed.out) is none and run_command("unpack {name}").exit_code == 0 {
            whole_leftovers += 1
          }

          _ = run_command("lighten {name} -o {killed.out} -t 50")
          now = all_files()
          expect left.keys().filter(known => now.get(known) != left.get(known)) == []
        }

        earlier = all_files()
      },
    )

    expect whole_leftovers > 0
  })
}
