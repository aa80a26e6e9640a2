// The sheet that buyers order from, and the filters that choose its pearls.
import cli
import ./catalog { Index, Settings, Unreadable }
import ./facts { Facts }
import ./listing { Pearl }
import ./scans { Name }
import ./shapes { Class, Hundredths }

pub fn heading(settings: Settings) -> Text {
  // Only a sunken point can make a dimple, so no dip that's short of the ring depth was counted.
  depth = max(settings.thresholds.dimple_depth, settings.thresholds.ring_depth)
  "{listing.heading(settings)} --dimple-depth {depth}"
}

pub fn line(name: Name, class: Class, facts: Facts) -> Text {
  "{name} {class.label} {facts.size} {facts.length} {facts.rings} {facts.dimples}"
}

pub fn line_of(pearl: Pearl) -> Text {
  line(pearl.name, pearl.class, pearl.facts else panic("a catalog with a sheet has facts"))
}

// A size on the command line. Unlike a plain decimal, it can't be written as 10.500 or 1e1.
pub data Limit { millimeters: Hundredths } where millimeters >= 0

pub Limit is Shown {
  fn text(self) -> Text { "{@millimeters}" }
}

pub Limit is FromText {
  misfit = "has to be millimeters, 0 or more, with at most two decimals"

  fn read(text: Str) -> Limit? {
    (_, decimals) = text.cut('.')
    if (decimals else "").size > 2 or not text.bytes.all(c => c.is_digit() or c == '.') {
      return none
    }

    millimeters = try Hundredths.read(text)
    if millimeters >= 0 { Limit { millimeters } } else { none }
  }
}

// The uses of one filter. If it were read as a single value, all but the last would be dropped.
pub type Once<T> = List<T> where it.size <= 1, "a filter can't be given twice"

pub data Filters {
  class: Once<Class> = [],       // only round, semi-round, semi-baroque, baroque or circled
  from: Once<Limit> = [],        // only a size of at least this
  under: Once<Limit> = [],       // only a size below this
  max_rings: Once<Size> = [],    // only this many rings or fewer
  max_dimples: Once<Size> = [],  // only this many dimples or fewer
}
  where from.all(low => under.all(high => low.millimeters < high.millimeters)),
    "--from has to be below --under"

pub Filters is cli.Cli {
  class as "--class NAME", from as "--from MM", under as "--under MM"
}

fn Filters.pass(self, pearl: Pearl) -> Bool {
  claim result == passes(pearl, self)

  facts = pearl.facts else return self == Filters {}
  if @class.any(class => pearl.class != class) { return false }
  if @from.any(from => facts.size < from.millimeters) { return false }
  if @under.any(under => facts.size >= under.millimeters) { return false }
  if @max_rings.any(most => facts.rings > most) { return false }
  if @max_dimples.any(most => facts.dimples > most) { return false }
  true
}

// Returns the pearls of an index that pass, in its order.
pub fn choose(index: Index, filters: Filters) -> List<Pearl> fails Unreadable {
  claim if succeeds { listing.has_distinct_names(result) }
  claim if succeeds {
    result == listing.pearls_of(index).filter(pearl => passes(pearl, filters))
  }

  listing.pearls_of(index).filter(pearl => filters.pass(pearl))
}

// The table of filters in README.md. A pearl with no facts can't be known to pass any.
pub spec fn passes(pearl: Pearl, filters: Filters) -> Bool {
  Filters { class, from, under, max_rings, max_dimples } = filters
  facts = pearl.facts else return filters == Filters {}
  (every wanted in class { wanted == pearl.class })
    and (every low in from { low.millimeters <= facts.size })
    and (every high in under { facts.size < high.millimeters })
    and (every most in max_rings { facts.rings <= most })
    and (every most in max_dimples { facts.dimples <= most })
}
