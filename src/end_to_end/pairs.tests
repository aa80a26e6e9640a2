// The pairs that `pairs` suggests. Its filters are tried in filters.tests.
import server/scenarios
import ../cases { ball }
import ../catalog
import ../main { output_of, saved_bytes, scan_line, scans_of, with_tool }
import ../outline { Outline }
import ../scans { Radius }
import ../sphere { Sphere }

test "pairs come closest first, from the index alone" with scenarios {
  sizes: List<(Str, Radius)> = [("a", 4000), ("b", 6000), ("c", 4040), ("d", 6010), ("e", 6025)]
  with_tool(() => {
    _ = output_of("pack - -o lot", scans_of(sizes.map(((name, radius)) => (name, ball(3, radius)))))
    file = saved_bytes("lot")
    expect output_of("pairs -", file[..catalog.index_end(file)])
      == "b d round 12.01 20\na c round 8.04 80\n"
    expect output_of("pairs lot --within 79") == "b d round 12.01 20\n"
    expect output_of("pairs lot --within 19") == ""
  })
}

test "pearls that are nearly alike aren't paired across a threshold" with scenarios {
  radii = [("a", 5199), ("b", 5200), ("c", 5100), ("d", 5260), ("e", 6200), ("f", 6199)]
  with_tool(() => {
    _ = output_of(
      "pack - -o lot -t 0",
      radii.map(((name, first)) => scan_line(name, first)).join(""),
    )
    expect output_of("pairs lot --within 5000") == "b d semi-round 10.04 30\nc a round 10.03 50\n"
  })
}

data Graded { class: Text, outline: Outline }

// Works from the scans and from what's printed, and compares every two pearls.
test "the pairs of a mixed harvest are the best for the pearls that they name" with scenarios {
  (seed, within) = each((1, 150), (2, 400), (3, 100_000))
  with_tool(() => {
    scanned = output_of("sample --count 150 --level 3 --seed {seed}")
    classified = output_of("classify -", scanned)
    coarse = Sphere(2)
    var pearls = Map<Text, Graded>(), partner_gaps = Map<Text, Int>(), previous_gap = 0
    for i, line in scanned.lines() {
      [name, class] = classified.lines()[i].words().list() else panic("it's a name and a class")
      pearls[name] = Graded { class, outline: Outline(coarse, scans.parse(line).radii[..162]) }
    }

    _ = output_of("pack - -o lot -t 0", scanned)
    printed = output_of("pairs lot --within {within}")
    for line in printed.lines() {
      [first, second, class, _, printed_gap] = line.words().list() else panic("it has five words")
      gap = Int(pearls[first].outline.gap(pearls[second].outline))
      expect pearls[first].class == class and pearls[second].class == class
      expect printed_gap.to_int() == gap and previous_gap <= gap <= within
      expect partner_gaps.put(first, gap) is none and partner_gaps.put(second, gap) is none
      previous_gap = gap
    }

    expect Set.of(partner_gaps.keys().map(name => pearls[name].class)).size >= 3
    for a, first in pearls {
      for b, second in pearls {
        if a == b or first.class != second.class { continue }
        best = min(partner_gaps.get(a) else within + 1, partner_gaps.get(b) else within + 1)
        expect first.outline.gap(second.outline) >= best
      }
    }
  })
}
