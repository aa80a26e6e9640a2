// What `sheet` and `classify --sheet` say of each pearl.
import crc
import server/scenarios { run_command, write_file }
import ../cases { ball, dipped }
import ../catalog
import ../main { Heading, output_of, refusal, saved_bytes, scan_line, scans_of, with_tool }
import ../scans { Name, Radius }
import ../sphere { Sphere }

fn counts_in(printed: Str) -> List<Text> {
  printed.lines().map(line => line.words().list()[4..].join(" "))
}

// ## Counting rings and dimples

test "classify --sheet counts dimples by their depth, and rings whatever the class" with scenarios {
  input = scans_of([
    ("at-depth", dipped(ball(3), [20], 60)),
    ("too-shallow", dipped(ball(3), [20], 59)),
    ("touching", dipped(ball(3), [20, 65], 90)),
    ("apart", dipped(ball(3), [20, 244], 90)),
    ("ring", dipped(ball(3), cases.band(Sphere(3), 0.34, 0.47), 120)),
  ])

  with_tool(() => {
    expect output_of("classify - --sheet --dimple-depth 60 --ring-share 20", input).lines() == [
      "at-depth round 10.00 10.00 0 1",
      "too-shallow round 10.00 10.00 0 0",
      "touching round 10.00 10.00 0 1",
      "apart round 10.00 10.00 0 2",
      "ring round 10.00 10.00 1 0",
    ]
  })
}

test "at a ring depth of 0, a whole ball is one ring" with scenarios {
  input = scans_of([("even", ball(3, 4567)), ("pit", dipped(ball(3), [20], 90))])
  with_tool(() => {
    expect output_of("classify - --sheet --ring-depth 0", input)
      == "even circled 9.13 9.13 1 0\npit circled 9.91 10.00 1 0\n"
  })
}

test "the dimple depth is from 0 to 65535" with scenarios {
  command = each("classify -", "pack - -o lot")
  (depth, exit_code) = each((-1, 2), (0, 0), (65535, 0), (65536, 2))
  with_tool(() => {
    expect run_command("{command} --dimple-depth {depth}", input: scan_line("a")).exit_code
      == exit_code
  })
}

// ## A catalog's sheet

test "the lot for trying sheets is the owner's, byte for byte" {
  expect crc.crc32(0, scans_of(cases.sheet_lot())) == 0xecd3f478
}

test "a sheet has the scans' own facts, and needs only the index" with scenarios {
  lot_heading = Heading { level: 4, tolerance: 400 }.of_sheet()
  expected: List<Str> = [
    lot_heading,
    "plain round 10.00 10.00 0 0",
    "shy round 9.99 10.00 0 0",
    "pitted round 10.00 10.00 0 2",
    "one-ring circled 10.20 10.20 1 0",
    "two-rings circled 10.20 10.20 2 1",
    "one-ring-b circled 10.28 10.28 1 0",
    "oval semi-baroque 10.50 11.34 0 0",
    "eleven round 11.00 11.00 0 0",
  ]

  with_tool(() => {
    write_file("lot.txt", scans_of(cases.sheet_lot()))
    expect output_of("pack lot.txt -o lot --tolerance 0 --quiet") == ""
    expect output_of("pack lot.txt -o lot --tolerance 400 --quiet --replace") == ""
    expect output_of("sheet lot").lines() == expected
    file = saved_bytes("lot")
    end = catalog.index_end(file)
    expect output_of("sheet -", file[..end]).lines() == expected
    expect run_command("sheet -", input: file[..end - 1])
      == refusal("the catalog ends before its index does")
  })
}

test "a sheet is what classify --sheet prints, and its counts come back" with scenarios {
  (level, tolerance) = each((1, 300), (3, 0), (3, 65535), (4, 100))
  grading = "--round 1 --ring-depth 30 --dimple-depth 55"
  with_tool(() => {
    scanned = output_of("sample --count 20 --level {level}")
    _ = output_of("pack - -o lot -t {tolerance} {grading}", scanned)
    printed = output_of("sheet lot")
    (first, rest) = printed.cut('\n')
    expect first == "{output_of("list lot").lines()[0]} --dimple-depth 55"
    graded = output_of("classify - --sheet {grading}", scanned)
    expect rest == graded
    expect counts_in(output_of("classify - --sheet {grading}", output_of("unpack lot")))
      == counts_in(graded)
  })
}

// ## The dimple depth on the first line

test "a sheet gives the ring depth as its dimple depth, if that's larger" with scenarios {
  scanned = scans_of([
    ("plain", ball(3)),
    ("pit-150", dipped(ball(3), [100], 150)),
    ("pit-160", dipped(ball(3), [100], 160)),
  ])

  expected = Heading { level: 3, ring_depth: 160, dimple_depth: 160 }.of_sheet()
    + "\nplain round 10.00 10.00 0 0\npit-150 round 9.85 10.00 0 0\npit-160 round 10.00 10.00 0 1\n"
  with_tool(() => {
    expect output_of("pack - -o lot.prl --ring-depth 160 --quiet", scanned) == ""
    expect output_of("sheet lot.prl") == expected

    // The catalog still holds the depth that was asked for, as those that were packed before do.
    file = saved_bytes("lot.prl")
    expect catalog.decode(file).settings.thresholds.dimple_depth == 80
  })
}

// At a ring depth of 0 a whole ball is one ring, and so has no dimples.
type RingDepth = u16 where 1 <= it <= 4999

type DimpleDepth = u16 where it <= 4999

test "a pit is a dimple just if it's as deep as the sheet's first line says" (
  ring_depth: RingDepth,
  dimple_depth: DimpleDepth,
) with scenarios {
  depths = [ring_depth - 1, ring_depth, max(dimple_depth, 1) - 1, dimple_depth]
  scanned =
    List.filled_by(depths.size, i => scans.format(Name("P{i}"), dipped(ball(3), [100], depths[i])))
  with_tool(() => {
    _ = output_of(
      "pack - -o lot --ring-depth {ring_depth} --dimple-depth {dimple_depth}",
      scanned.join([]),
    )
    _ = output_of("lighten lot -o copy -t 50")
    for name in ["lot", "copy"] {
      (first, some(rest)) = output_of("sheet {name}").cut('\n') else panic("it has a first line")
      stated = first.cut_text("--dimple-depth ").1?.to_int() else panic("it ends with the depth")
      expect counts_in(rest) == depths.map(depth => "0 {Int(depth >= stated)}")
    }
  })
}
