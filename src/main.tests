// These tests run the real main on a simulated machine.
import crc
import sim
import server/scenarios {
  CommandResult, check_all_or_nothing, check_concurrent, main_host, read_file, read_file_bytes,
  run_command, start_command, write_file,
}
import tasks
import ./cases { dipped_ball, ringed_ball }
import ./helpers { worst_error }
import ./outline { Outline }
import ./sphere { Vector }

pub fn with_tool(scene: fn()) { scenarios.run(main, autostart: false, scene) }

// Runs a command that has to succeed, and returns what it prints.
pub fn output_of(command: Str, input: [u8] = []) -> Text {
  ran = run_command(command, input: input)
  expect (ran.exit_code, ran.stderr) == (0, "")
  ran.stdout
}

pub fn refusal(message: Str) -> CommandResult {
  CommandResult { exit_code: 1, stderr: "pearls: {message}\n" }
}

// Returns the bytes of a file that has to be there.
pub fn saved_bytes(name: Str) -> List<u8> { read_file_bytes(name) else panic("it was saved") }

pub type SmallLevel = Int where 0 <= it <= 3

// Returns the line of a level 0 scan whose first radius is given, and whose others are 5 mm.
pub fn scan_line(name: Str, first_radius: Int = 5000) -> Text {
  "{name} {first_radius}{" 5000".repeat(11)}\n"
}

pub fn scans_of(pearls: [(Str, List<Radius>)]) -> List<u8> {
  pearls.flat_map(((name, radii)) => scans.format(Name(name), radii))
}

// What the first line of a list or a sheet should say. The defaults are those of `pack`.
pub data Heading {
  level: Level,
  tolerance: Int = 20,
  round: Text = "2.00",
  semi_round: Text = "5.00",
  ring_depth: Int = 40,
  dimple_depth: Int = 80,
}

pub fn Heading.of_list(self) -> Text {
  "# level {@level}, packed with --tolerance {@tolerance} --round {@round} "
    + "--semi-round {@semi_round} --semi-baroque 12.00 --ring-depth {@ring_depth} --ring-share 1.00"
}

pub fn Heading.of_sheet(self) -> Text { "{@of_list()} --dimple-depth {@dimple_depth}" }

test "points prints a direction for each point" with scenarios {
  with_tool(() => {
    printed = output_of("points --level 1")
    lines = printed.lines()
    expect lines.size == 42
    expect lines[0] == "-0.525731112 0.850650808 0.000000000"
    expect lines[12] == "-0.809016994 0.500000000 0.309016994"
    expect run_command("points --level 9").exit_code == 2
  })
}

test "sample prints scans that depend only on the seed" with scenarios {
  with_tool(() => {
    printed = output_of("sample --count 70 --level 1")
    harvest = printed.lines().map(line => scans.parse(line))
    expect harvest.size == 70 and harvest.all(scan => scan.level == 1)
    expect (harvest[0].name, harvest[69].name) == ("P0001", "P0070")
    expect printed.starts_with(output_of("sample --count 3 --level 1"))
    expect not printed.starts_with(output_of("sample --count 3 --level 1 --seed 2"))
  })
}

test "classify uses the farm's thresholds" with scenarios {
  input = "# lot 7\r\n" + scan_line("a") + "\n" + scan_line("b", 5250) + scan_line("c", 7000)
  with_tool(() => {
    expect output_of("classify -", input) == "a round\nb semi-round\nc baroque\n"
    expect output_of("classify - --round 2.51 --semi-baroque 25", input)
      == "a round\nb round\nc semi-baroque\n"
    expect run_command("classify - --round 6", input: input).exit_code == 2
  })
}

// Returns the class that `classify` prints, having checked that the pearl is packed and comes back
// with the same one.
fn class_printed(radii: [Radius], options: Str = "") -> Text {
  scan = scans.format("a", radii)
  printed = output_of("classify - {options}", scan)
  _ = output_of("pack - -o lot --replace {options}", scan)
  expect output_of("list lot").lines()[1].starts_with(printed.trim_end())
  expect output_of("classify - {options}", output_of("unpack lot")) == printed
  printed.trim_end().trim_prefix("a ")
}

test "a ball with a ring is circled" with scenarios {
  (level, width, axis) = each(
    (4, 2000.0, Vector { x: -0.2519585, y: 0.9632021, z: -0.0935288 }),
    (5, 300.0, Vector { x: -0.4165389, y: -0.774222, z: 0.4765359 }),
    (5, 2000.0, Vector { x: 0.4939245, y: -0.8672858, z: -0.0621989 }),
  )

  with_tool(() => {
    expect class_printed(ringed_ball(Sphere(level), axis, width)) == "circled"
  })
}

test "noise, pits or a long outline don't make a pearl circled" with scenarios {
  (radii, class) = each(
    (cases.noisy_ball(), "round"),
    (cases.pitted_ball(), "round"),
    (cases.oval(Sphere(3), Vector { x: 0.36, y: 0.48, z: 0.8 }), "baroque"),
  )

  with_tool(() => { expect class_printed(radii) == class })
}

// Of 642 points, 7 are just over 1%.
test "a groove has to be deep enough, and have over the share of the points" with scenarios {
  with_tool(() => {
    expect class_printed(dipped_ball(3, [0, 1, 16, 52, 55, 161, 634])) == "circled"
    expect class_printed(dipped_ball(3, [0, 1, 16, 52, 55, 161, 634], 39)) == "round"
    expect class_printed(dipped_ball(3, [0, 1, 16, 52, 55, 634])) == "round"
  })
}

test "a groove has to span 70 degrees, with no gap of 3 steps" with scenarios {
  (dips, class) = each(
    ([42, 44, 51, 56, 57][..], "round"),
    ([167, 169, 194, 216, 291][..], "circled"),
    ([0, 55, 161, 196, 293, 550, 625][..], "round"),
  )

  with_tool(() => {
    expect class_printed(dipped_ball(3, dips), "--ring-share 0") == class
  })
}

test "a harvest comes back within the tolerance, in its classes and in order" with scenarios {
  tolerance = each(0, 20, 300)
  grading = "--round 1 --semi-round 3 --ring-depth 30"
  with_tool(() => {
    scanned = output_of("sample --count 12 --level 3")
    write_file("scans", scanned)
    expect output_of("pack scans -o lot -t {tolerance} {grading}").starts_with("12 pearls in ")
    decoded = output_of("unpack lot")
    expect output_of("classify - {grading}", decoded) == output_of("classify scans {grading}")
    for i, line in decoded.lines() {
      expect worst_error(scans.parse(line).radii, scans.parse(scanned.lines()[i]).radii)
        <= tolerance
    }
  })
}

// There are enough for several batches, and for the cores to finish them out of order.
test "each pearl of a large harvest comes back under its own name" with scenarios {
  scanned = List.filled_by(200, i => scan_line("P{i * 37 % 200}", 4000 + 11 * i)).join("")
  with_tool(() => {
    _ = output_of("pack - -o lot -t 0", scanned)
    expect output_of("unpack lot") == scanned
    listed = output_of("list lot")
    expect listed.lines()[1..].map(line => line.cut_last(' ').0)
      == output_of("classify -", scanned).lines()
  })
}

test "unpack prints the named pearls, or none if a name is unknown" with scenarios {
  with_tool(() => {
    summary = output_of("pack - -o lot -t 0", scan_line("a") + scan_line("b", 5100))
    size = saved_bytes("lot").size

    // Each pearl's detail is a length and a count of 0, and then comes the checksum.
    expect summary == "2 pearls in {size} bytes, of which the index is the first {size - 8}\n"
    expect output_of("unpack lot b a") == scan_line("b", 5100) + scan_line("a")
    expect run_command("unpack lot a c") == refusal("the catalog has no pearl named c")
  })
}

test "pack --quiet saves the same catalog with no summary, and still reports a refusal"
    with scenarios {
  with_tool(() => {
    _ = output_of("pack - -o loud", scan_line("a"))
    expect output_of("pack - -o lot --quiet", scan_line("a")) == ""
    expect read_file_bytes("lot") == read_file_bytes("loud")
    expect run_command("pack - -o lot --quiet --replace")
      == refusal("there are no scans in the input")
  })
}

fn ball_line(name: Str, radius: Int) -> Text { "{name}{" {radius}".repeat(642)}\n" }

test "pairs come closest first, from the index alone" with scenarios {
  sizes = [("a", 4000), ("b", 6000), ("c", 4040), ("d", 6010), ("e", 6025)]
  with_tool(() => {
    _ = output_of("pack - -o lot", sizes.map(((name, radius)) => ball_line(name, radius)).join(""))
    file = saved_bytes("lot")
    expect output_of("pairs -", file[..catalog.index_end(file)])
      == "b d round 12.01 20\na c round 8.04 80\n"
    expect output_of("pairs lot --within 79") == "b d round 12.01 20\n"
    expect output_of("pairs lot --within 19") == ""
  })
}

test "pearls that are nearly alike aren't paired across a threshold" with scenarios {
  radii = [("a", 5199), ("b", 5200), ("c", 5100), ("d", 5260), ("e", 6200), ("f", 6199)]
  with_tool(() => {
    _ = output_of(
      "pack - -o lot -t 0",
      radii.map(((name, first)) => scan_line(name, first)).join(""),
    )
    expect output_of("pairs lot --within 5000") == "b d semi-round 10.04 30\nc a round 10.03 50\n"
  })
}

data Graded { class: Text, outline: Outline }

// Works from the scans and from what's printed, and compares every two pearls.
test "the pairs of a mixed harvest are the best for the pearls that they name" with scenarios {
  (seed, within) = each((1, 150), (2, 400), (3, 100_000))
  with_tool(() => {
    scanned = output_of("sample --count 150 --level 3 --seed {seed}")
    classified = output_of("classify -", scanned)
    coarse = Sphere(2)
    var pearls = Map<Text, Graded>(), partner_gaps = Map<Text, Int>(), previous_gap = 0
    for i, line in scanned.lines() {
      [name, class] = classified.lines()[i].words().list() else panic("it's a name and a class")
      pearls[name] = Graded { class, outline: Outline(coarse, scans.parse(line).radii[..162]) }
    }

    _ = output_of("pack - -o lot -t 0", scanned)
    printed = output_of("pairs lot --within {within}")
    for line in printed.lines() {
      [first, second, class, _, printed_gap] = line.words().list() else panic("it has five words")
      gap = Int(pearls[first].outline.gap(pearls[second].outline))
      expect pearls[first].class == class and pearls[second].class == class
      expect printed_gap.to_int() == gap and previous_gap <= gap <= within
      expect partner_gaps.put(first, gap) is none and partner_gaps.put(second, gap) is none
      previous_gap = gap
    }

    expect Set.of(partner_gaps.keys().map(name => pearls[name].class)).size >= 3
    for a, first in pearls {
      for b, second in pearls {
        if a == b or first.class != second.class { continue }
        best = min(partner_gaps.get(a) else within + 1, partner_gaps.get(b) else within + 1)
        expect first.outline.gap(second.outline) >= best
      }
    }
  })
}

test "model prints a pearl's points in millimeters, and its triangles" with scenarios {
  with_tool(() => {
    _ = output_of("pack - -o lot -t 0", scan_line("a") + scan_line("b", 10000))
    obj = output_of("model lot b")
    lines = obj.lines()
    expect lines.size == 2 + 12 + 20
    expect lines[..4]
      == ["o b", "s 1", "v -5.257311 8.506508 0.000000", "v 2.628656 4.253254 0.000000"]
    expect lines[14] == "f 1 12 6"
    expect run_command("model lot c") == refusal("the catalog has no pearl named c")
  })
}

// ## Sheets

test "classify --sheet counts dimples by their depth, and rings whatever the class" with scenarios {
  input = scans_of([
    ("at-depth", dipped_ball(3, [20], 60)),
    ("too-shallow", dipped_ball(3, [20], 59)),
    ("touching", dipped_ball(3, [20, 65], 90)),
    ("apart", dipped_ball(3, [20, 244], 90)),
    ("ring", dipped_ball(3, cases.band(Sphere(3), 0.34, 0.47), 120)),
  ])

  with_tool(() => {
    expect output_of("classify - --sheet --dimple-depth 60 --ring-share 20", input).lines() == [
      "at-depth round 10.00 10.00 0 1",
      "too-shallow round 10.00 10.00 0 0",
      "touching round 10.00 10.00 0 1",
      "apart round 10.00 10.00 0 2",
      "ring round 10.00 10.00 1 0",
    ]
  })
}

test "at a ring depth of 0, a whole ball is one ring" with scenarios {
  input = scans_of([("even", List<Radius>.filled(642, 4567)), ("pit", dipped_ball(3, [20], 90))])
  with_tool(() => {
    expect output_of("classify - --sheet --ring-depth 0", input)
      == "even circled 9.13 9.13 1 0\npit circled 9.91 10.00 1 0\n"
  })
}

test "the dimple depth is from 0 to 65535" with scenarios {
  command = each("classify -", "pack - -o lot")
  (depth, exit_code) = each((-1, 2), (0, 0), (65535, 0), (65536, 2))
  with_tool(() => {
    expect run_command("{command} --dimple-depth {depth}", input: scan_line("a")).exit_code
      == exit_code
  })
}

test "the lot for trying sheets is the owner's, byte for byte" {
  expect crc.crc32(0, scans_of(cases.sheet_lot())) == 0xecd3f478
}

test "a sheet has the scans' own facts, and needs only the index" with scenarios {
  lot_heading = Heading { level: 4, tolerance: 400 }.of_sheet()
  expected: List<Str> = [
    lot_heading,
    "plain round 10.00 10.00 0 0",
    "shy round 9.99 10.00 0 0",
    "pitted round 10.00 10.00 0 2",
    "one-ring circled 10.20 10.20 1 0",
    "two-rings circled 10.20 10.20 2 1",
    "one-ring-b circled 10.28 10.28 1 0",
    "oval semi-baroque 10.50 11.34 0 0",
    "eleven round 11.00 11.00 0 0",
  ]

  with_tool(() => {
    write_file("lot.txt", scans_of(cases.sheet_lot()))
    expect output_of("pack lot.txt -o lot --tolerance 0 --quiet") == ""
    expect output_of("pack lot.txt -o lot --tolerance 400 --quiet --replace") == ""
    expect output_of("sheet lot").lines() == expected
    file = saved_bytes("lot")
    end = catalog.index_end(file)
    expect output_of("sheet -", file[..end]).lines() == expected
    expect run_command("sheet -", input: file[..end - 1])
      == refusal("the catalog ends before its index does")
  })
}

fn counts_in(printed: Str) -> List<Text> {
  printed.lines().map(line => line.words().list()[4..].join(" "))
}

test "a sheet is what classify --sheet prints, and its counts come back" with scenarios {
  (level, tolerance) = each((1, 300), (3, 0), (3, 65535), (4, 100))
  grading = "--round 1 --ring-depth 30 --dimple-depth 55"
  with_tool(() => {
    scanned = output_of("sample --count 20 --level {level}")
    _ = output_of("pack - -o lot -t {tolerance} {grading}", scanned)
    printed = output_of("sheet lot")
    (first, rest) = printed.cut('\n')
    expect first == "{output_of("list lot").lines()[0]} --dimple-depth 55"
    graded = output_of("classify - --sheet {grading}", scanned)
    expect rest == graded
    expect counts_in(output_of("classify - --sheet {grading}", output_of("unpack lot")))
      == counts_in(graded)
  })
}

test "a sheet gives the ring depth as its dimple depth, if that's larger" with scenarios {
  scanned = scans_of([
    ("plain", dipped_ball(3, [])),
    ("pit-150", dipped_ball(3, [100], 150)),
    ("pit-160", dipped_ball(3, [100], 160)),
  ])

  expected = Heading { level: 3, ring_depth: 160, dimple_depth: 160 }.of_sheet()
    + "\nplain round 10.00 10.00 0 0\npit-150 round 9.85 10.00 0 0\npit-160 round 10.00 10.00 0 1\n"
  with_tool(() => {
    expect output_of("pack - -o lot.prl --ring-depth 160 --quiet", scanned) == ""
    expect output_of("sheet lot.prl") == expected

    // The catalog still holds the depth that was asked for, as those that were packed before do.
    file = saved_bytes("lot.prl")
    expect catalog.decode(file).settings.thresholds.dimple_depth == 80
  })
}

// At a ring depth of 0 a whole ball is one ring, and so has no dimples.
type RingDepth = u16 where 1 <= it <= 4999
type DimpleDepth = u16 where it <= 4999

test "a pit is a dimple just if it's as deep as the sheet's first line says" (
  ring_depth: RingDepth,
  dimple_depth: DimpleDepth,
) with scenarios {
  depths = [ring_depth - 1, ring_depth, max(dimple_depth, 1) - 1, dimple_depth]
  scanned =
    List.filled_by(depths.size, i => scans.format(Name("P{i}"), dipped_ball(3, [100], depths[i])))
  with_tool(() => {
    _ = output_of(
      "pack - -o lot --ring-depth {ring_depth} --dimple-depth {dimple_depth}",
      scanned.join([]),
    )
    _ = output_of("lighten lot -o copy -t 50")
    for name in ["lot", "copy"] {
      (first, some(rest)) = output_of("sheet {name}").cut('\n') else panic("it has a first line")
      stated = first.cut_text("--dimple-depth ").1?.to_int() else panic("it ends with the depth")
      expect counts_in(rest) == depths.map(depth => "0 {Int(depth >= stated)}")
    }
  })
}
