// Making scans with `points` and `sample`, packing them, and getting them back.
import server/scenarios { read_file_bytes, run_command, write_file }
import ../helpers { worst_error }
import ../main { output_of, refusal, saved_bytes, scan_line, with_tool }
import ../scans

test "points prints a direction for each point" with scenarios {
  with_tool(() => {
    printed = output_of("points --level 1")
    lines = printed.lines()
    expect lines.size == 42
    expect lines[0] == "-0.525731112 0.850650808 0.000000000"
    expect lines[12] == "-0.809016994 0.500000000 0.309016994"
    expect run_command("points --level 9").exit_code == 2
  })
}

test "sample prints scans that depend only on the seed" with scenarios {
  with_tool(() => {
    printed = output_of("sample --count 70 --level 1")
    harvest = printed.lines().map(line => scans.parse(line))
    expect harvest.size == 70 and harvest.all(scan => scan.level == 1)
    expect (harvest[0].name, harvest[69].name) == ("P0001", "P0070")
    expect printed.starts_with(output_of("sample --count 3 --level 1"))
    expect not printed.starts_with(output_of("sample --count 3 --level 1 --seed 2"))
  })
}

test "a harvest comes back within the tolerance, in its classes and in order" with scenarios {
  tolerance = each(0, 20, 300)
  grading = "--round 1 --semi-round 3 --ring-depth 30"
  with_tool(() => {
    scanned = output_of("sample --count 12 --level 3")
    write_file("scans", scanned)
    expect output_of("pack scans -o lot -t {tolerance} {grading}").starts_with("12 pearls in ")
    decoded = output_of("unpack lot")
    expect output_of("classify - {grading}", decoded) == output_of("classify scans {grading}")
    for i, line in decoded.lines() {
      expect worst_error(scans.parse(line).radii, scans.parse(scanned.lines()[i]).radii)
        <= tolerance
    }
  })
}

// There are enough for several batches, and for the cores to finish them out of order.
test "each pearl of a large harvest comes back under its own name" with scenarios {
  scanned = List.filled_by(200, i => scan_line("P{i * 37 % 200}", 4000 + 11 * i)).join("")
  with_tool(() => {
    _ = output_of("pack - -o lot -t 0", scanned)
    expect output_of("unpack lot") == scanned
    listed = output_of("list lot")
    expect listed.lines()[1..].map(line => line.cut_last(' ').0)
      == output_of("classify -", scanned).lines()
  })
}

test "unpack prints the named pearls, or none if a name is unknown" with scenarios {
  with_tool(() => {
    summary = output_of("pack - -o lot -t 0", scan_line("a") + scan_line("b", 5100))
    size = saved_bytes("lot").size

    // Each pearl's detail is a length and a count of 0, and then comes the checksum.
    expect summary == "2 pearls in {size} bytes, of which the index is the first {size - 8}\n"
    expect output_of("unpack lot b a") == scan_line("b", 5100) + scan_line("a")
    expect run_command("unpack lot a c") == refusal("the catalog has no pearl named c")
  })
}

test "pack --quiet saves the same catalog with no summary, and still reports a refusal"
    with scenarios {
  with_tool(() => {
    _ = output_of("pack - -o loud", scan_line("a"))
    expect output_of("pack - -o lot --quiet", scan_line("a")) == ""
    expect read_file_bytes("lot") == read_file_bytes("loud")
    expect run_command("pack - -o lot --quiet --replace")
      == refusal("there are no scans in the input")
  })
}

test "model prints a pearl's points in millimeters, and its triangles" with scenarios {
  with_tool(() => {
    _ = output_of("pack - -o lot -t 0", scan_line("a") + scan_line("b", 10000))
    obj = output_of("model lot b")
    lines = obj.lines()
    expect lines.size == 2 + 12 + 20
    expect lines[..4]
      == ["o b", "s 1", "v -5.257311 8.506508 0.000000", "v 2.628656 4.253254 0.000000"]
    expect lines[14] == "f 1 12 6"
    expect run_command("model lot c") == refusal("the catalog has no pearl named c")
  })
}
