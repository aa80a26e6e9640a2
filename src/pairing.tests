import random
import ./facts { Facts }
import ./outline { Outline }
import ./scans { Name }
import ./shapes { Class }

fn pearl(name: Str, size: Int, taper: Int = 0, class: Class = :round) -> Pearl {
  var lengths = [u32(size); 7]
  lengths[6] = u32(taper)
  Pearl { name: Name(name), class, outline: Outline { lengths } }
}

fn names_of_pairs(take pearls: List<Pearl>, max_gap: u32) -> List<Text> {
  pairs = suggest(edit pearls, max_gap, same_rings: false)
  pairs.map(pair => [pearls[pair.first].name, pearls[pair.second].name].sorted().join("+")).sorted()
}

// Checks every two pearls, without the search's shortcuts.
fn expect_best_pairs(take pearls: List<Pearl>, max_gap: u32, same_rings: Bool = false) {
  pairs = suggest(edit pearls, max_gap, same_rings)
  no_partner = Int(max_gap) + 1
  var partner_gap = List.filled(pearls.size, no_partner)
  for pair in pairs {
    gap = pearls[pair.first].outline.gap(pearls[pair.second].outline)
    expect gap <= max_gap and pearls[pair.first].class == pearls[pair.second].class
    expect not same_rings or pearls[pair.first].facts?.rings == pearls[pair.second].facts?.rings
    for member in [pair.first, pair.second] {
      expect partner_gap[member] == no_partner
      partner_gap[member] = gap
    }
  }

  for a in 0..pearls.size {
    for b in 0..a {
      if pearls[a].class != pearls[b].class { continue }
      if same_rings and pearls[a].facts?.rings != pearls[b].facts?.rings { continue }
      expect pearls[a].outline.gap(pearls[b].outline) >= min(partner_gap[a], partner_gap[b])
    }
  }
}

test "the closest two are paired first" {
  pearls = [pearl("a", 100), pearl("b", 110), pearl("c", 115), pearl("d", 130)]
  expect names_of_pairs(pearls, 30) == ["a+d", "b+c"]
  expect names_of_pairs(pearls, 29) == ["b+c"]
}

test "a pearl is left out if it's alone, or differs in class or outline" {
  expect names_of_pairs([], 9).is_empty() and names_of_pairs([pearl("a", 100)], 9).is_empty()
  expect names_of_pairs([pearl("a", 100), pearl("b", 100, class: :circled)], 9).is_empty()
  expect names_of_pairs([pearl("a", 100), pearl("b", 100, taper: 10)], 9).is_empty()
}

test "of three pearls that are the same, two are paired" {
  expect names_of_pairs([pearl("a", 100), pearl("b", 100), pearl("c", 100)], 0) == ["a+b"]
}

type Few = Int where 0 <= it < 8

test "no two pearls would both rather have each other, even with ties" (
  forms: List<(Few, Few, Bool)>,
  max_gap: Few,
) {
  pearls = forms.map(
    ((size, taper, is_round)) => pearl("p", size, taper, if is_round { :round } else { :baroque })
  )
  expect_best_pairs(pearls, u32(max_gap))
}

test "the same holds in a large harvest" {
  var rng = random.new(3)
  pearls = List.filled_by(300, _ => pearl("p", rng.below(500), rng.below(200)))
  expect_best_pairs(pearls, each(0, 15, 4_000_000_000))
}

test "rings keep pearls apart just if that's asked for" (
  forms: List<(Few, Few, Few)>,
  max_gap: Few,
) {
  pearls = forms.map(((size, taper, marks)) => {
    facts = Facts { size: 10, length: 10, rings: u16(marks % 3), dimples: u16(marks) }
    Pearl { ..pearl("p", size, taper), facts }
  })

  expect_best_pairs(pearls, u32(max_gap), same_rings: each(false, true))
}
