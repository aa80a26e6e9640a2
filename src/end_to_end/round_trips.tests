// Making scans with `points` and `sample`, packing them, and getting them back.
import server/scenarios { read_file_bytes, run_command, write_file }
import ../cases { ball }
import ../helpers { worst_error }
import ../main { Heading, output_of, refusal, saved_bytes, scan_line, with_tool }
import ../scans { Name, Radius }

test "the first run in README.md prints what's shown there" with scenarios {
  with_tool(() => {
    write_file("scans.txt", output_of("sample --count 6"))
    expect output_of("pack scans.txt -o lot.prl --tolerance 20")
      == "6 pearls in 477 bytes, of which the index is the first 290\n"
    expect output_of("sheet lot.prl").lines() == [
      Heading { level: 5 }.of_sheet(),
      "P0001 round 10.84 10.95 0 2",
      "P0002 round 10.88 11.01 0 0",
      "P0003 round 12.81 12.95 0 1",
      "P0004 round 12.93 13.07 0 0",
      "P0005 semi-round 11.02 11.17 0 3",
      "P0006 semi-baroque 9.01 9.87 0 2",
    ]

    expect output_of("pairs lot.prl") == "P0001 P0002 round 10.91 96\n"
  })
}

test "points prints a direction for each point" with scenarios {
  with_tool(() => {
    printed = output_of("points --level 1")
    lines = printed.lines()
    expect lines.size == 42
    expect lines[0] == "-0.525731112 0.850650808 0.000000000"
    expect lines[12] == "-0.809016994 0.500000000 0.309016994"
    expect run_command("points --level 9").exit_code == 2
  })
}

test "points begins with the corners of the solid" with scenarios {
  corners = """
    -0.525731112 0.850650808 0.000000000
    0.525731112 0.850650808 0.000000000
    -0.525731112 -0.850650808 0.000000000
    0.525731112 -0.850650808 0.000000000
    0.000000000 -0.525731112 0.850650808
    0.000000000 0.525731112 0.850650808
    0.000000000 -0.525731112 -0.850650808
    0.000000000 0.525731112 -0.850650808
    0.850650808 0.000000000 -0.525731112
    0.850650808 0.000000000 0.525731112
    -0.850650808 0.000000000 -0.525731112
    -0.850650808 0.000000000 0.525731112

    """

  with_tool(() => { expect output_of("points --level 0") == corners })
}

test "sample prints scans that depend only on the seed" with scenarios {
  with_tool(() => {
    printed = output_of("sample --count 70 --level 1")
    harvest = printed.lines().map(line => scans.parse(line))
    expect harvest.size == 70 and harvest.all(scan => scan.level == 1)
    expect (harvest[0].name, harvest[69].name) == ("P0001", "P0070")
    expect printed.starts_with(output_of("sample --count 3 --level 1"))
    expect not printed.starts_with(output_of("sample --count 3 --level 1 --seed 2"))
  })
}

test "a harvest comes back within the tolerance, in its classes and in order" with scenarios {
  tolerance = each(0, 20, 300)
  grading = "--round 1 --semi-round 3 --ring-depth 30"
  with_tool(() => {
    scanned = output_of("sample --count 12 --level 3")
    write_file("scans", scanned)
    expect output_of("pack scans -o lot -t {tolerance} {grading}").starts_with("12 pearls in ")
    decoded = output_of("unpack lot")
    expect output_of("classify - {grading}", decoded) == output_of("classify scans {grading}")
    for i, line in decoded.lines() {
      expect worst_error(scans.parse(line).radii, scans.parse(scanned.lines()[i]).radii)
        <= tolerance
    }
  })
}

// There are enough for several batches, and for the cores to finish them out of order.
test "each pearl of a large harvest comes back under its own name" with scenarios {
  scanned = List.filled_by(200, i => scan_line("P{i * 37 % 200}", 4000 + 11 * i)).join("")
  with_tool(() => {
    _ = output_of("pack - -o lot -t 0", scanned)
    expect output_of("unpack lot") == scanned
    listed = output_of("list lot")
    expect listed.lines()[1..].map(line => line.cut_last(' ').0)
      == output_of("classify -", scanned).lines()
  })
}

test "unpack prints the named pearls, or none if a name is unknown" with scenarios {
  with_tool(() => {
    summary = output_of("pack - -o lot -t 0", scan_line("a") + scan_line("b", 5100))
    size = saved_bytes("lot").size

    // Each pearl's detail is a length and a count of 0, and then comes the checksum.
    expect summary == "2 pearls in {size} bytes, of which the index is the first {size - 8}\n"
    expect output_of("unpack lot b a") == scan_line("b", 5100) + scan_line("a")
    expect run_command("unpack lot a c") == refusal("the catalog has no pearl named c")
  })
}

test "pack --quiet saves the same catalog with no summary, and still reports a refusal"
    with scenarios {
  with_tool(() => {
    _ = output_of("pack - -o loud", scan_line("a"))
    expect output_of("pack - -o lot --quiet", scan_line("a")) == ""
    expect read_file_bytes("lot") == read_file_bytes("loud")
    expect run_command("pack - -o lot --quiet --replace")
      == refusal("there are no scans in the input")
  })
}

test "model prints a pearl's points in millimeters, and its triangles" with scenarios {
  with_tool(() => {
    _ = output_of("pack - -o lot -t 0", scan_line("a") + scan_line("b", 10000))
    obj = output_of("model lot b")
    lines = obj.lines()
    expect lines.size == 2 + 12 + 20
    expect lines[..4]
      == ["o b", "s 1", "v -5.257311 8.506508 0.000000", "v 2.628656 4.253254 0.000000"]
    expect lines[14] == "f 1 12 6"
    expect run_command("model lot c") == refusal("the catalog has no pearl named c")
  })
}

// ## The owner's mixed lot

// Packs a file with byte-order marks, comments, tabs, both line endings and an accent, as lot.prl.
fn pack_mixed_lot() {
  write_file(
    "lot.txt",
    "\u{feff}# tray 1\r\n"
      + "z-ball{" 5000".repeat(12)}\r\n"
      + "\r\n"
      + " \tpoe\u{304}\t5600{"\t5000".repeat(11)} \r\n"
      + "\u{feff}drop 6100 5400 5300 4900 5200 5250 5150 5100 5000 5050 4950 5020\n"
      + "a-long 7000 5000 5000 7000{" 5000".repeat(8)}\n"
      + "# the end",
  )

  expect output_of("pack lot.txt -o lot.prl -t 0 --semi-round 6.5 --quiet") == ""
}

test "the mixed lot is listed in its own order, and unpacked in the order that's asked for"
    with scenarios {
  with_tool(() => {
    pack_mixed_lot()
    expect output_of("list lot.prl")
      == Heading { level: 0, tolerance: 0, semi_round: "6.50" }.of_list()
        + "\nz-ball round 10.00\npoe\u{304} semi-round 10.10\n"
        + "drop semi-baroque 10.40\na-long baroque 10.67\n"
    expect output_of("unpack lot.prl a-long po\u{113} z-ball")
      == "a-long 7000 5000 5000 7000{" 5000".repeat(8)}\n"
        + scan_line("poe\u{304}", 5600)
        + scan_line("z-ball")
  })
}

test "the model of the mixed lot's drop has every point and triangle" with scenarios {
  obj = """
    o drop
    s 1
    v -3.206960 5.188970 0.000000
    v 2.838948 4.593514 0.000000
    v -2.786375 -4.508449 0.000000
    v 2.576082 -4.168189 0.000000
    v 0.000000 -2.733802 4.423384
    v 0.000000 2.760088 4.465917
    v 0.000000 -2.707515 -4.380852
    v 0.000000 2.681229 -4.338319
    v 4.253254 0.000000 -2.628656
    v 4.295787 0.000000 2.654942
    v -4.210722 0.000000 -2.602369
    v -4.270267 0.000000 2.639170
    f 1 12 6
    f 1 6 2
    f 1 2 8
    f 1 8 11
    f 1 11 12
    f 2 6 10
    f 6 12 5
    f 12 11 3
    f 11 8 7
    f 8 2 9
    f 4 10 5
    f 4 5 3
    f 4 3 7
    f 4 7 9
    f 4 9 10
    f 5 10 6
    f 3 5 12
    f 7 3 11
    f 9 7 8
    f 10 9 2

    """

  with_tool(() => {
    pack_mixed_lot()
    expect output_of("model lot.prl drop") == obj
  })
}

test "the mixed lot is replaced by balls, which are paired by the last --within" with scenarios {
  radii: List<Radius> = [4000, 6000, 4040, 6010, 6025, 6100]
  balls = List.filled_by(radii.size, i => scans.format(Name("B{i + 1}"), ball(0, radii[i])))
  with_tool(() => {
    pack_mixed_lot()
    write_file("balls.txt", balls.join([]))
    expect output_of("pack balls.txt -o lot.prl --replace")
      == "6 pearls in 140 bytes, of which the index is the first 124\n"
    expect output_of("pairs lot.prl --within 0 --within 80")
      == "B2 B4 round 12.01 20\nB1 B3 round 8.04 80\n"
  })
}
