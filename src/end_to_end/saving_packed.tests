// What `pack` may replace, and what it has to leave alone.
import tasks
import server/scenarios {
  CommandResult, check_all_or_nothing, check_concurrent, read_file, read_file_bytes, run_command,
  start_command, write_file,
}
import ../cases
import ../main { output_of, refusal, saved_bytes, scan_line, with_tool }
import ./pauses { Start, pause_at_each_operation }

fn not_a_catalog_refusal(name: Str) -> CommandResult {
  refusal("\"{name}\" exists and isn't a catalog, so it's been left alone")
}

fn needs_replace(name: Str) -> CommandResult {
  refusal("\"{name}\" is already a catalog, so it's been left alone. To replace it, give --replace")
}

// ## A file that's already there

test "a pack that's refused leaves the scans and the old catalog alone" with scenarios {
  option = each("", "--replace")
  with_tool(() => {
    write_file("scans", scan_line("a"))
    expect run_command("pack scans -o scans {option}") == not_a_catalog_refusal("scans")
    expect read_file("scans") == scan_line("a")
    _ = output_of("pack scans -o lot")
    expect run_command(
      "pack - -o lot {option}",
      input: scan_line("b") + scan_line("c", 0),
    ).exit_code == 1
    expect output_of("unpack lot") == scan_line("a")
  })
}

test "scans aren't mistaken for a catalog, whatever the first pearl is named" with scenarios {
  scanned = each(scan_line("PRLS-001"), scan_line("PRLS"), scan_line("PRLS").replace(" ", "\t"))
  option = each("", "--replace")
  with_tool(() => {
    write_file("scans", scanned)
    expect run_command("pack scans -o scans {option}") == not_a_catalog_refusal("scans")
    expect read_file("scans") == scanned
    for name in ["PRLS\u{1}", "PRLS\u{2}"] {
      expect run_command("classify -", input: scan_line(name)).exit_code == 1
    }
  })
}

test "packing one pearl or another harvest doesn't wipe out a catalog" with scenarios {
  with_tool(() => {
    _ = output_of("pack - -o lot.prl", output_of("sample --count 50 --level 1"))
    harvest = read_file_bytes("lot.prl")
    for scanned in [output_of("unpack lot.prl P0007"), scan_line("other")] {
      expect run_command("pack - -o lot.prl --quiet", input: scanned) == needs_replace("lot.prl")
      expect read_file_bytes("lot.prl") == harvest
    }
  })
}

// It begins with some of a catalog, or none, and goes on with anything.
test "without --replace, pack replaces a file just if it's empty" (kept: u8, rest: List<u8>)
    with scenarios {
  with_tool(() => {
    _ = output_of("pack - -o old", scan_line("old"))
    held = concat([saved_bytes("old").first_items(kept), rest])
    write_file("lot", held)
    ran = run_command("pack - -o lot", input: scan_line("new"))
    if held.is_empty() {
      expect output_of("unpack lot") == scan_line("new")
    } else {
      expect read_file_bytes("lot") == held
      is_catalog = held.starts_with("PRLS\u{1}") or held.starts_with("PRLS\u{2}")
      expect ran == if is_catalog { needs_replace("lot") } else { not_a_catalog_refusal("lot") }
    }
  })
}

test "pack --replace replaces an empty file or a partial download" with scenarios {
  size = each(0, 5, 20)
  with_tool(() => {
    _ = output_of("pack - -o lot", scan_line("old"))
    write_file("lot", saved_bytes("lot")[..size])
    _ = output_of("pack - -o lot --replace", scan_line("new"))
    expect output_of("unpack lot") == scan_line("new")
  })
}

// ## A file that turns up while it runs

// This is `scanner | tee scans | pearls pack - -o scans`.
test "scans that are written while pack is reading aren't replaced" with scenarios {
  option = each("", "--replace")
  with_tool(() => {
    write_file("scans", "")
    packing = start_command("pack - -o scans {option}")
    _ = tasks.sleep(1s)
    write_file("scans", scan_line("a"))
    packing.type_text(scan_line("a"))
    packing.close_input()
    expect packing.wait_for_exit(1m) == 1
    expect packing.stderr() == not_a_catalog_refusal("scans").stderr
    expect read_file("scans") == scan_line("a")
  })
}

// It takes `io.update` this many file operations to get from its last look at a missing file to the
// end of its rename. They come after the new catalog is written and synced.
const look_and_rename = 4

// Returns the number of operations, up to the rename, before which another program's write is lost.
// A free name can be claimed in one step, and a file that's there takes one more after it's read.
fn unguarded_operations(start: Start, may_replace: Bool) -> Int {
  match start {
    :missing => if may_replace { look_and_rename } else { 0 }
    :empty | :catalog => look_and_rename + 1
  }
}

// Writes `other` to the catalog's name just before each of `pack`'s file operations in turn.
fn expect_left_alone(
  start: Start,
  may_replace: Bool,
  other: [u8],
  refusal_for: fn(Str) -> CommandResult,
) {
  write_file("scans", scan_line("new"))
  var lost_at = List<Int>(), renamed_at = 0
  pause_at_each_operation(
    if may_replace { "pack scans --replace" } else { "pack scans" },
    "lot",
    start,
    (out, _) => {
      was_saved = run_command("unpack {out}").stdout == scan_line("new")
      write_file(out, other)
      was_saved
    },
    paused => {
      was_saved = paused.seen
      if not was_saved { renamed_at = paused.operation }
      if read_file_bytes(paused.out) != some(copy other) {
        lost_at.push(paused.operation)
      } else if not was_saved {
        expect paused.ran == refusal_for(paused.out)
      }
    },
  )

  unguarded = unguarded_operations(start, may_replace)
  expect renamed_at > max(unguarded, look_and_rename)
  expect lost_at.filter(lost => not (renamed_at - unguarded < lost <= renamed_at)) == []
}

test "whenever other data takes the catalog's place, pack leaves it there" with scenarios {
  (start, may_replace) = each(
    (Start.missing, false),
    (Start.empty, false),
    (Start.missing, true),
    (Start.empty, true),
    (Start.catalog, true),
  )

  with_tool(() => {
    expect_left_alone(start, may_replace, "accounts", out => not_a_catalog_refusal(out))
  })
}

test "without --replace, whenever a catalog turns up, pack leaves it there" with scenarios {
  start = each(Start.missing, Start.empty)
  with_tool(() => {
    expect_left_alone(start, may_replace: false, cases.old_catalog, out => needs_replace(out))
  })
}

// ## Failures and races

test "whatever fails, the catalog is the old one or the new one" with scenarios {
  with_tool(() => {
    _ = output_of("pack - -o lot", scan_line("old"))
    write_file("scans", scan_line("new"))
    check_all_or_nothing("pack scans -o lot --replace", reads: ["unpack lot"])
  })
}

test "whatever fails, a free name or an empty file gets a whole catalog or none" with scenarios {
  is_free = each(true, false)
  with_tool(() => {
    if not is_free { write_file("lot", "") }
    write_file("scans", scan_line("new"))
    check_all_or_nothing("pack scans -o lot", reads: ["unpack lot"])
  })
}

test "two commands at once act as if one ran after the other" with scenarios {
  other = each("pack second -o lot --replace", "pack second -o lot", "unpack lot")
  with_tool(() => {
    write_file("first", scan_line("a"))
    write_file("second", scan_line("b"))
    _ = output_of("pack - -o lot", scan_line("old"))
    check_concurrent("pack first -o lot --replace", other)
  })
}

test "two packs that race for a free name or an empty file act as if one ran first" with scenarios {
  (is_free, option) = (each(true, false), each("", "--replace"))
  with_tool(() => {
    if not is_free { write_file("lot", "") }
    write_file("first", scan_line("a"))
    write_file("second", scan_line("b"))
    check_concurrent("pack first -o lot", "pack second -o lot {option}")
  })
}
