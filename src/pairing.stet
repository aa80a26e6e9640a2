// Suggests matching pairs. The result is what taking the closest two, again and again, would give:
// no two pearls are closer to each other than both are to the partners that they got.
import ./outline { Outline }
import ./scans { Name }
import ./shapes { Class }

pub data Pearl { name: Name, class: Class, outline: Outline }

// These are positions in a list of pearls.
pub data Pair { first: Size, second: Size }

pub spec fn uses_of(pairs: [Pair], pearl: Int) -> Int {
  pairs.count(pair => pair.first == pearl) + pairs.count(pair => pair.second == pearl)
}

spec fn is_match(pearls: [Pearl], a: Int, b: Int, max_gap: Int) -> Bool {
  0 <= a < pearls.size
    and 0 <= b < pearls.size
    and pearls[a].class == pearls[b].class
    and pearls[a].outline.gap(pearls[b].outline) <= max_gap
}

// Sorts the pearls by class and size, and returns pairs of positions in that order.
pub fn suggest(edit pearls: List<Pearl>, max_gap: u32) -> List<Pair> {
  claim is_permutation(pearls, old pearls)
  claim every pearl in 0..pearls.size { uses_of(result, pearl) <= 1 }
  claim every pair in result { is_match(pearls, pair.first, pair.second, max_gap) }

  pearls.sort_by(pearl => (Int(pearl.class), pearl.outline.size()))
  pair_sorted(pearls, max_gap)
}

// Follows a chain from each pearl to its closest match, until the last two are each other's
// closest. The gaps shrink along the chain, so a pearl that's in it is never wanted by a later one.
fn pair_sorted(pearls: [Pearl], max_gap: u32) -> List<Pair> {
  claim every pearl in 0..pearls.size { uses_of(result, pearl) <= 1 }
  claim every pair in result { is_match(pearls, pair.first, pair.second, max_gap) }

  var pairs = List<Pair>(), chain = List<Size>(), is_free = List.filled(pearls.size, true)
  var start: Size = 0
  while start < pearls.size or not chain.is_empty() {
    invariant is_free.size == pearls.size
    invariant every pearl in 0..pearls.size {
      uses_of(pairs, pearl) + chain.count(link => link == pearl) + Int(is_free[pearl]) <= 1
    }

    invariant every link in chain { link < pearls.size }
    invariant every i in 1..chain.size { is_match(pearls, chain[i - 1], chain[i], max_gap) }
    invariant every pair in pairs { is_match(pearls, pair.first, pair.second, max_gap) }

    if chain.is_empty() {
      if is_free[start] {
        is_free[start] = false
        chain.push(start)
      }

      start += 1
      continue
    }

    last = chain[chain.size - 1]
    previous = chain.get(chain.size - 2)
    limit = if previous is some(other) {
      Int(pearls[other].outline.gap(pearls[last].outline)) - 1
    } else {
      Int(max_gap)
    }

    if closest(pearls, is_free, last, limit) is some(closer) {
      is_free[closer] = false
      chain.push(closer)
    } else {
      _ = chain.pop()
      if chain.pop() is some(partner) { pairs.push(Pair { first: partner, second: last }) }
    }
  }

  pairs
}

// Returns the closest free pearl of the same class, if its gap is at most `max_gap`. A gap is at
// least the difference in size, so the search spreads outward only until that's too large.
fn closest(pearls: [Pearl], is_free: [Bool], from: Size, max_gap: Int) -> Size? {
  require from < pearls.size, is_free.size == pearls.size
  claim if result is some(found) { is_match(pearls, from, found, max_gap) and is_free[found] }

  pearl = pearls[from]
  var best: Size? = none, limit = max_gap
  for direction in [1, -1] {
    var at = from + direction
    while 0 <= at < pearls.size and pearls[at].class == pearl.class {
      other = pearls[at].outline
      if (Int(other.size()) - Int(pearl.outline.size())).abs() > limit { break }
      if is_free[at] and pearl.outline.gap(other) <= limit {
        best = at
        limit = Int(pearl.outline.gap(other)) - 1
      }

      at += direction
    }
  }

  best
}
