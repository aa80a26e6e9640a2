// The pairs that a buyer is shown. These claims go from the names of the pearls to the names
// in the pairs, where those in pairing.stet speak of positions.
import ./listing { Pearl, has_distinct_names }
import ./pairing { Pair }
import ./scans { Name }

pub data Suggestion { first: Pearl, second: Pearl }

pub fn Suggestion.gap(self) -> u32 { @first.outline.gap(@second.outline) }

spec fn Suggestion.names(self, name: Name) -> Bool { @first.name == name or @second.name == name }

// Whether a pearl is in a pair with at most this gap.
spec fn is_paired(pairs: [Suggestion], name: Name, gap: Int) -> Bool {
  any pair in pairs { pair.names(name) and pair.gap() <= gap }
}

spec fn are_of_a_kind(a: Pearl, b: Pearl, same_rings: Bool) -> Bool {
  a.class == b.class and if same_rings { a.facts?.rings == b.facts?.rings }
}

// Returns the pairs among some pearls, closest first.
pub fn among(take pearls: List<Pearl>, max_gap: u32, same_rings: Bool) -> List<Suggestion> {
  proved require has_distinct_names(pearls)

  // No name is paired with itself, or is in two pairs.
  claim every pair in result { pair.first.name != pair.second.name }
  claim every j, later in result {
    every i in 0..j {
      not result[i].names(later.first.name) and not result[i].names(later.second.name)
    }
  }

  claim every pair in result {
    pearls.has(pair.first)
      and pearls.has(pair.second)
      and are_of_a_kind(pair.first, pair.second, same_rings)
      and pair.gap() <= max_gap
  }

  // If two pearls match, then at least one of them has a partner that's as close.
  claim every a in pearls {
    every b in pearls {
      if a.name != b.name
          and are_of_a_kind(a, b, same_rings)
          and a.outline.gap(b.outline) <= max_gap {
        is_paired(result, a.name, a.outline.gap(b.outline))
          or is_paired(result, b.name, a.outline.gap(b.outline))
      }
    }
  }

  claim every i in 1..result.size { result[i - 1].gap() <= result[i].gap() }

  spec given = pearls
  var sorted = pearls
  var pairs = pairing.suggest(edit sorted, max_gap, same_rings)
  prove has_distinct_names(sorted)
  spec unsorted = pairs
  pairs.sort_by_int(pair => sorted[pair.first].outline.gap(sorted[pair.second].outline))
  prove every pearl in 0..sorted.size { pairing.uses_of(pairs, pearl) <= 1 }
  prove are_disjoint(pairs) by { once_is_disjoint(pairs, sorted.size) }
  named = pairs.map(pair => Suggestion { first: sorted[pair.first], second: sorted[pair.second] })

  // What's proved of positions carries over to the names at them.
  prove every pair in unsorted { pairs.has(pair) }
  prove every pair in pairs {
    is_paired(named, sorted[pair.first].name, pairing.gap_of(sorted, pair.first, pair.second))
      and is_paired(
        named,
        sorted[pair.second].name,
        pairing.gap_of(sorted, pair.first, pair.second),
      )
  }

  prove every a in 0..sorted.size {
    every b in 0..sorted.size {
      if a != b
          and are_of_a_kind(sorted[a], sorted[b], same_rings)
          and sorted[a].outline.gap(sorted[b].outline) <= max_gap {
        is_paired(named, sorted[a].name, sorted[a].outline.gap(sorted[b].outline))
          or is_paired(named, sorted[b].name, sorted[a].outline.gap(sorted[b].outline))
      }
    }
  } by {
    prove pairing.gap_of(sorted, a, b) == sorted[a].outline.gap(sorted[b].outline)
    prove pairing.is_fair_to(sorted, unsorted, a, b, max_gap, same_rings)
  }

  prove every pearl in given { sorted.has(pearl) }
  named
}

spec fn are_disjoint(pairs: [Pair]) -> Bool {
  every j, later in pairs {
    later.first != later.second and every i in 0..j {
      pairs[i].first != later.first
        and pairs[i].first != later.second
        and pairs[i].second != later.first
        and pairs[i].second != later.second
    }
  }
}

proof fn once_is_disjoint(pairs: [Pair], count: Int) {
  require every pair in pairs { pair.first < count and pair.second < count }
  require every pearl in 0..count { pairing.uses_of(pairs, pearl) <= 1 }
  claim are_disjoint(pairs)

  if pairs.last() is some(last) {
    earlier = pairs[..pairs.size - 1]

    once_is_disjoint(earlier, count)
    prove pairing.uses_of(earlier, last.first) == 0 and pairing.uses_of(earlier, last.second) == 0
  }
}
