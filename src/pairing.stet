// Suggests matching pairs. The result is what taking the closest two, again and again, would give:
// no two pearls are closer to each other than both are to the partners that they got.
import ./listing { Pearl }

// These are positions in a list of pearls.
pub data Pair { first: Size, second: Size }

pub spec fn uses_of(pairs: [Pair], pearl: Int) -> Int {
  pairs.count(pair => pair.first == pearl) + pairs.count(pair => pair.second == pearl)
}

spec fn is_match(pearls: [Pearl], a: Int, b: Int, max_gap: Int, same_rings: Bool) -> Bool {
  0 <= a < pearls.size
    and 0 <= b < pearls.size
    and pearls[a].class == pearls[b].class
    and (not same_rings or pearls[a].facts?.rings == pearls[b].facts?.rings)
    and gap_of(pearls, a, b) <= max_gap
}

// Returns the gap between the pearls at two positions.
pub spec fn gap_of(pearls: [Pearl], a: Int, b: Int) -> Int {
  opaque

  claim result >= 0

  if 0 <= a < pearls.size and 0 <= b < pearls.size {
    pearls[a].outline.gap(pearls[b].outline)
  } else {
    0
  }
}

// Whether a pearl has a partner that's within a gap of it.
spec fn has_partner(pearls: [Pearl], pairs: [Pair], pearl: Int, gap: Int) -> Bool {
  any pair in pairs {
    (pair.first == pearl or pair.second == pearl) and gap_of(pearls, pair.first, pair.second) <= gap
  }
}

// Whether two pearls that match are kept apart only for a partner that's at least as close.
pub spec fn is_fair_to(
  pearls: [Pearl],
  pairs: [Pair],
  a: Int,
  b: Int,
  max_gap: Int,
  same_rings: Bool,
) -> Bool {
  if a != b and is_match(pearls, a, b, max_gap, same_rings) {
    has_partner(pearls, pairs, a, gap_of(pearls, a, b))
      or has_partner(pearls, pairs, b, gap_of(pearls, a, b))
  } else {
    true
  }
}

spec fn is_in_order(pearls: [Pearl]) -> Bool {
  every b in 0..pearls.size {
    every a in 0..b {
      Int(pearls[a].class) < Int(pearls[b].class)
        or (pearls[a].class == pearls[b].class
          and pearls[a].outline.size() <= pearls[b].outline.size())
    }
  }
}

// Sorts the pearls by class and size, and returns pairs of positions in that order.
pub fn suggest(edit pearls: List<Pearl>, max_gap: u32, same_rings: Bool) -> List<Pair> {
  claim is_permutation(pearls, old pearls)
  claim every pearl in 0..pearls.size { uses_of(result, pearl) <= 1 }
  claim every pair in result {
    is_match(pearls, pair.first, pair.second, max_gap, same_rings)
  }

  claim every a in 0..pearls.size {
    every b in 0..pearls.size { is_fair_to(pearls, result, a, b, max_gap, same_rings) }
  }

  pearls.sort_by(pearl => (Int(pearl.class), pearl.outline.size()))
  pair_sorted(pearls, max_gap, same_rings)
}

// Follows a chain from each pearl to its closest match, until the last two are each other's
// closest. The gaps shrink along the chain, so a pearl that's in it is never wanted by a later one.
fn pair_sorted(pearls: [Pearl], max_gap: u32, same_rings: Bool) -> List<Pair> {
  proved require is_in_order(pearls)
  claim never panics
  claim terminates
  claim every a in 0..pearls.size {
    every b in 0..pearls.size { is_fair_to(pearls, result, a, b, max_gap, same_rings) }
  }

  claim every pearl in 0..pearls.size { uses_of(result, pearl) <= 1 }
  claim every pair in result {
    is_match(pearls, pair.first, pair.second, max_gap, same_rings)
  }

  var pairs = List<Pair>(), chain = List<Size>(), is_free = List.filled(pearls.size, true)
  var start: Size = 0
  spec var is_done = List.filled(pearls.size, false)
  while start < pearls.size or not chain.is_empty() {
    decreases 2 * is_free.count(free => free) + chain.size + pearls.size - start
    invariant start <= pearls.size and is_free.size == pearls.size
    invariant every pearl in 0..pearls.size {
      uses_of(pairs, pearl) + chain.count(link => link == pearl) + Int(is_free[pearl]) <= 1
    }

    invariant every link in chain { link < pearls.size }
    invariant every i in 1..chain.size {
      is_match(pearls, chain[i - 1], chain[i], max_gap, same_rings)
    }

    invariant every pearl in 0..min(start, pearls.size) { not is_free[pearl] }

    // Each pearl is free, in the chain or done.
    invariant is_done.size == pearls.size
    invariant every pearl in 0..pearls.size { is_free[pearl] or is_done[pearl] or chain.has(pearl) }
    invariant every link in chain { not is_free[link] and not is_done[link] }
    invariant every pearl in 0..pearls.size { not (is_free[pearl] and is_done[pearl]) }
    invariant every j in 0..chain.size {
      every i in 0..j { chain[i] != chain[j] }
    }

    // The gaps shrink along the chain, and each link is the closest that's left for the one before.
    invariant every j in 1..chain.size {
      every i in 1..j {
        gap_of(pearls, chain[j - 1], chain[j]) <= gap_of(pearls, chain[i - 1], chain[i])
      }
    }

    invariant every i in 1..chain.size {
      every other in 0..pearls.size {
        if not is_done[other]
            and other != chain[i - 1]
            and is_match(pearls, chain[i - 1], other, max_gap, same_rings) {
          gap_of(pearls, chain[i - 1], chain[i]) <= gap_of(pearls, chain[i - 1], other)
        }
      }
    }

    invariant every a in 0..pearls.size {
      every b in 0..pearls.size {
        if is_done[a] { is_fair_to(pearls, pairs, a, b, max_gap, same_rings) }
      }
    }

    if chain.is_empty() {
      if is_free[start] {
        is_free[start] = false
        chain.push(start)
      }

      start += 1
      continue
    }

    last = chain[chain.size - 1]
    previous = chain.get(chain.size - 2)
    limit = if previous is some(other) {
      Int(pearls[other].outline.gap(pearls[last].outline)) - 1
    } else {
      Int(max_gap)
    }

    if closest(pearls, is_free, last, limit, same_rings) is some(closer) {
      is_free[closer] = false
      chain.push(closer)
    } else {
      _ = chain.pop()
      spec is_done[last] = true
      if chain.pop() is some(partner) {
        pairs.push(Pair { first: partner, second: last })
        spec is_done[partner] = true
      }
    }
  }

  pairs
}

// Returns the closest free pearl that matches, if there is one. A gap is at least the difference in
// size, so the search spreads outward only until that's too large.
fn closest(pearls: [Pearl], is_free: [Bool], from: Size, max_gap: Int, same_rings: Bool) -> Size? {
  require from < pearls.size, is_free.size == pearls.size
  proved require is_in_order(pearls)
  claim if result is some(found) {
    is_match(pearls, from, found, max_gap, same_rings) and is_free[found]
  }

  claim every other in 0..pearls.size {
    if is_free[other] and other != from and is_match(pearls, from, other, max_gap, same_rings) {
      result is some(found) and gap_of(pearls, from, found) <= gap_of(pearls, from, other)
    }
  }

  pearl = pearls[from]
  var best: Size? = none, limit = max_gap
  for pass, direction in [1, -1] {
    invariant if best is some(found) {
      is_match(pearls, from, found, max_gap, same_rings)
        and is_free[found]
        and limit == gap_of(pearls, from, found) - 1
    } else {
      limit == max_gap
    }

    // No free pearl on a side that's been searched is within the limit.
    invariant every i in 0..pearls.size {
      if (pass >= 1 and i > from) or (pass >= 2 and i < from) {
        not (is_free[i] and is_match(pearls, from, i, limit, same_rings))
      }
    }

    var at = from + direction
    while 0 <= at < pearls.size and pearls[at].class == pearl.class {
      invariant if pass == 0 { from < at <= pearls.size } else { -1 <= at < from }

      invariant every i in 0..pearls.size {
        if from < i < at or (pass == 1 and at < i and i != from) {
          not (is_free[i] and is_match(pearls, from, i, limit, same_rings))
        }
      }

      other = pearls[at].outline
      if (Int(other.size()) - Int(pearl.outline.size())).abs() > limit { break }
      if is_free[at]
          and pearl.outline.gap(other) <= limit
          and (not same_rings or pearl.facts?.rings == pearls[at].facts?.rings) {
        best = at
        limit = Int(pearl.outline.gap(other)) - 1
      }

      at += direction
    }
  }

  best
}

proof fn gap_is_symmetric(pearls: [Pearl], a: Int, b: Int) {
  about gap_of(pearls, a, b)
  claim gap_of(pearls, a, b) == gap_of(pearls, b, a)
}

proof fn gap_is_at_least_the_difference_in_size(pearls: [Pearl], a: Int, b: Int) {
  about gap_of(pearls, a, b)
  claim if 0 <= a < pearls.size and 0 <= b < pearls.size {
    (Int(pearls[a].outline.size()) - Int(pearls[b].outline.size())).abs() <= gap_of(pearls, a, b)
  }
}
