// The sheet that buyers order from, and the filters that choose its pearls.
import cli
import ./catalog { Index, Unreadable }
import ./facts { Facts }
import ./pairing { Pearl }
import ./scans { Name }
import ./shapes { Class, Hundredths }
import ./suggestions

pub fn line(name: Name, class: Class, facts: Facts) -> Text {
  "{name} {class.label} {facts.size} {facts.length} {facts.rings} {facts.dimples}"
}

// A size on the command line. Unlike a plain decimal, it can't be written as 10.500 or 1e1.
pub data Limit { millimeters: Hundredths } where millimeters >= 0

pub Limit is Shown {
  fn text(self) -> Text { "{@millimeters}" }
}

pub Limit is FromText {
  misfit = "has to be millimeters, 0 or more, with at most two decimals"

  fn read(text: Str) -> Limit? {
    (_, decimals) = text.cut('.')
    if (decimals else "").size > 2 or not text.bytes.all(c => c.is_digit() or c == '.') {
      return none
    }

    millimeters = try Hundredths.read(text)
    if millimeters >= 0 { Limit { millimeters } } else { none }
  }
}

pub data Filters {
  class: Class? = none,       // only round, semi-round, semi-baroque, baroque or circled
  from: Limit? = none,        // only a size of at least this
  under: Limit? = none,       // only a size below this
  max_rings: Size? = none,    // only this many rings or fewer
  max_dimples: Size? = none,  // only this many dimples or fewer
}
  where not (from is some(low) and under is some(high) and low.millimeters >= high.millimeters),
    "--from has to be below --under"

pub Filters is cli.Cli {
  class as "--class NAME", from as "--from MM", under as "--under MM"
}

fn Filters.pass(self, pearl: Pearl) -> Bool {
  claim result == passes(pearl, self)

  facts = pearl.facts else return self == Filters {}
  if @class is some(class) and pearl.class != class { return false }
  if @from is some(from) and facts.size < from.millimeters { return false }
  if @under is some(under) and facts.size >= under.millimeters { return false }
  if @max_rings is some(most) and facts.rings > most { return false }
  if @max_dimples is some(most) and facts.dimples > most { return false }
  true
}

// Returns the pearls of an index that pass, in its order.
pub fn choose(index: Index, filters: Filters) -> List<Pearl> fails Unreadable {
  claim if succeeds { suggestions.has_distinct_names(result) }
  claim if succeeds {
    result == suggestions.pearls_of(index).filter(pearl => passes(pearl, filters))
  }

  suggestions.pearls_of(index).filter(pearl => filters.pass(pearl))
}

// The table of filters in README.md. A pearl with no facts can't be known to pass any.
pub spec fn passes(pearl: Pearl, filters: Filters) -> Bool {
  Filters { class, from, under, max_rings, max_dimples } = filters
  facts = pearl.facts else return filters == Filters {}
  (class is none or class == pearl.class)
    and (if from is some(low) { low.millimeters <= facts.size })
    and (if under is some(high) { facts.size < high.millimeters })
    and (if max_rings is some(most) { facts.rings <= most })
    and (if max_dimples is some(most) { facts.dimples <= most })
}
