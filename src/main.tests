// These tests run the real main on a simulated machine.
import sim
import server/scenarios {
  CommandResult, check_all_or_nothing, check_concurrent, main_host, read_file, read_file_bytes,
  run_command, start_command, write_file,
}
import tasks
import ./helpers { worst_error }
import ./outline { Outline }
import ./sphere { Vector }

pub fn with_tool(scene: fn()) { scenarios.run(main, autostart: false, scene) }

// Runs a command that has to succeed, and returns what it prints.
pub fn output_of(command: Str, input: [u8] = []) -> Text {
  ran = run_command(command, input: input)
  expect (ran.exit_code, ran.stderr) == (0, "")
  ran.stdout
}

pub fn refusal(message: Str) -> CommandResult {
  CommandResult { exit_code: 1, stderr: "pearls: {message}\n" }
}

// Returns the bytes of a file that has to be there.
pub fn saved_bytes(name: Str) -> List<u8> { read_file_bytes(name) else panic("it was saved") }

pub type SmallLevel = Int where 0 <= it <= 3

// Returns the line of a level 0 scan whose first radius is given, and whose others are 5 mm.
pub fn scan_line(name: Str, first_radius: Int = 5000) -> Text {
  "{name} {first_radius}{" 5000".repeat(11)}\n"
}

pub fn scans_of(pearls: [(Str, List<Radius>)]) -> List<u8> {
  pearls.flat_map(((name, radii)) => scans.format(Name(name), radii))
}

// What the first line of a list or a sheet should say. The defaults are those of `pack`.
pub data Heading {
  level: Level,
  tolerance: Int = 20,
  round: Text = "2.00",
  semi_round: Text = "5.00",
  ring_depth: Int = 40,
  dimple_depth: Int = 80,
}

pub fn Heading.of_list(self) -> Text {
  "# level {@level}, packed with --tolerance {@tolerance} --round {@round} "
    + "--semi-round {@semi_round} --semi-baroque 12.00 --ring-depth {@ring_depth} --ring-share 1.00"
}

pub fn Heading.of_sheet(self) -> Text { "{@of_list()} --dimple-depth {@dimple_depth}" }

test "points prints a direction for each point" with scenarios {
  with_tool(() => {
    printed = output_of("points --level 1")
    lines = printed.lines()
    expect lines.size == 42
    expect lines[0] == "-0.525731112 0.850650808 0.000000000"
    expect lines[12] == "-0.809016994 0.500000000 0.309016994"
    expect run_command("points --level 9").exit_code == 2
  })
}

test "sample prints scans that depend only on the seed" with scenarios {
  with_tool(() => {
    printed = output_of("sample --count 70 --level 1")
    harvest = printed.lines().map(line => scans.parse(line))
    expect harvest.size == 70 and harvest.all(scan => scan.level == 1)
    expect (harvest[0].name, harvest[69].name) == ("P0001", "P0070")
    expect printed.starts_with(output_of("sample --count 3 --level 1"))
    expect not printed.starts_with(output_of("sample --count 3 --level 1 --seed 2"))
  })
}

test "a harvest comes back within the tolerance, in its classes and in order" with scenarios {
  tolerance = each(0, 20, 300)
  grading = "--round 1 --semi-round 3 --ring-depth 30"
  with_tool(() => {
    scanned = output_of("sample --count 12 --level 3")
    write_file("scans", scanned)
    expect output_of("pack scans -o lot -t {tolerance} {grading}").starts_with("12 pearls in ")
    decoded = output_of("unpack lot")
    expect output_of("classify - {grading}", decoded) == output_of("classify scans {grading}")
    for i, line in decoded.lines() {
      expect worst_error(scans.parse(line).radii, scans.parse(scanned.lines()[i]).radii)
        <= tolerance
    }
  })
}

// There are enough for several batches, and for the cores to finish them out of order.
test "each pearl of a large harvest comes back under its own name" with scenarios {
  scanned = List.filled_by(200, i => scan_line("P{i * 37 % 200}", 4000 + 11 * i)).join("")
  with_tool(() => {
    _ = output_of("pack - -o lot -t 0", scanned)
    expect output_of("unpack lot") == scanned
    listed = output_of("list lot")
    expect listed.lines()[1..].map(line => line.cut_last(' ').0)
      == output_of("classify -", scanned).lines()
  })
}

test "unpack prints the named pearls, or none if a name is unknown" with scenarios {
  with_tool(() => {
    summary = output_of("pack - -o lot -t 0", scan_line("a") + scan_line("b", 5100))
    size = saved_bytes("lot").size

    // Each pearl's detail is a length and a count of 0, and then comes the checksum.
    expect summary == "2 pearls in {size} bytes, of which the index is the first {size - 8}\n"
    expect output_of("unpack lot b a") == scan_line("b", 5100) + scan_line("a")
    expect run_command("unpack lot a c") == refusal("the catalog has no pearl named c")
  })
}

test "pack --quiet saves the same catalog with no summary, and still reports a refusal"
    with scenarios {
  with_tool(() => {
    _ = output_of("pack - -o loud", scan_line("a"))
    expect output_of("pack - -o lot --quiet", scan_line("a")) == ""
    expect read_file_bytes("lot") == read_file_bytes("loud")
    expect run_command("pack - -o lot --quiet --replace")
      == refusal("there are no scans in the input")
  })
}

fn ball_line(name: Str, radius: Int) -> Text { "{name}{" {radius}".repeat(642)}\n" }

test "pairs come closest first, from the index alone" with scenarios {
  sizes = [("a", 4000), ("b", 6000), ("c", 4040), ("d", 6010), ("e", 6025)]
  with_tool(() => {
    _ = output_of("pack - -o lot", sizes.map(((name, radius)) => ball_line(name, radius)).join(""))
    file = saved_bytes("lot")
    expect output_of("pairs -", file[..catalog.index_end(file)])
      == "b d round 12.01 20\na c round 8.04 80\n"
    expect output_of("pairs lot --within 79") == "b d round 12.01 20\n"
    expect output_of("pairs lot --within 19") == ""
  })
}

test "pearls that are nearly alike aren't paired across a threshold" with scenarios {
  radii = [("a", 5199), ("b", 5200), ("c", 5100), ("d", 5260), ("e", 6200), ("f", 6199)]
  with_tool(() => {
    _ = output_of(
      "pack - -o lot -t 0",
      radii.map(((name, first)) => scan_line(name, first)).join(""),
    )
    expect output_of("pairs lot --within 5000") == "b d semi-round 10.04 30\nc a round 10.03 50\n"
  })
}

data Graded { class: Text, outline: Outline }

// Works from the scans and from what's printed, and compares every two pearls.
test "the pairs of a mixed harvest are the best for the pearls that they name" with scenarios {
  (seed, within) = each((1, 150), (2, 400), (3, 100_000))
  with_tool(() => {
    scanned = output_of("sample --count 150 --level 3 --seed {seed}")
    classified = output_of("classify -", scanned)
    coarse = Sphere(2)
    var pearls = Map<Text, Graded>(), partner_gaps = Map<Text, Int>(), previous_gap = 0
    for i, line in scanned.lines() {
      [name, class] = classified.lines()[i].words().list() else panic("it's a name and a class")
      pearls[name] = Graded { class, outline: Outline(coarse, scans.parse(line).radii[..162]) }
    }

    _ = output_of("pack - -o lot -t 0", scanned)
    printed = output_of("pairs lot --within {within}")
    for line in printed.lines() {
      [first, second, class, _, printed_gap] = line.words().list() else panic("it has five words")
      gap = Int(pearls[first].outline.gap(pearls[second].outline))
      expect pearls[first].class == class and pearls[second].class == class
      expect printed_gap.to_int() == gap and previous_gap <= gap <= within
      expect partner_gaps.put(first, gap) is none and partner_gaps.put(second, gap) is none
      previous_gap = gap
    }

    expect Set.of(partner_gaps.keys().map(name => pearls[name].class)).size >= 3
    for a, first in pearls {
      for b, second in pearls {
        if a == b or first.class != second.class { continue }
        best = min(partner_gaps.get(a) else within + 1, partner_gaps.get(b) else within + 1)
        expect first.outline.gap(second.outline) >= best
      }
    }
  })
}

test "model prints a pearl's points in millimeters, and its triangles" with scenarios {
  with_tool(() => {
    _ = output_of("pack - -o lot -t 0", scan_line("a") + scan_line("b", 10000))
    obj = output_of("model lot b")
    lines = obj.lines()
    expect lines.size == 2 + 12 + 20
    expect lines[..4]
      == ["o b", "s 1", "v -5.257311 8.506508 0.000000", "v 2.628656 4.253254 0.000000"]
    expect lines[14] == "f 1 12 6"
    expect run_command("model lot c") == refusal("the catalog has no pearl named c")
  })
}
