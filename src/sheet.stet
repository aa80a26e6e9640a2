// The sheet that buyers order from, and the filters that choose its pearls.
import ./catalog { Index, Settings, Unreadable }
import ./facts { Facts }
import ./listing { Pearl }
import ./scans { Name }
import ./shapes { Class, Hundredths }

pub fn heading(settings: Settings) -> Text {
  "{listing.heading(settings)} --dimple-depth {settings.thresholds.applied_dimple_depth()}"
}

pub fn line(name: Name, class: Class, facts: Facts) -> Text {
  "{name} {class.label} {facts.size} {facts.length} {facts.rings} {facts.dimples}"
}

pub fn line_of(pearl: Pearl) -> Text {
  line(pearl.name, pearl.class, pearl.facts else panic("a catalog with a sheet has facts"))
}

// A filter that's none passes every pearl. Sizes are in millimeters.
pub data Filters {
  class: Class? = none,
  from: Hundredths? = none,
  under: Hundredths? = none,
  max_rings: Size? = none,
  max_dimples: Size? = none,
}

fn Filters.pass(self, pearl: Pearl) -> Bool {
  claim result == passes(pearl, self)

  facts = pearl.facts else return self == Filters {}
  if @class is some(class) and pearl.class != class { return false }
  if @from is some(from) and facts.size < from { return false }
  if @under is some(under) and facts.size >= under { return false }
  if @max_rings is some(most) and facts.rings > most { return false }
  if @max_dimples is some(most) and facts.dimples > most { return false }
  true
}

// Returns the pearls of an index that pass, in its order.
pub fn choose(index: Index, filters: Filters) -> List<Pearl> fails Unreadable {
  claim if succeeds { listing.has_distinct_names(result) }
  claim if succeeds {
    result == listing.pearls_of(index).filter(pearl => passes(pearl, filters))
  }

  listing.pearls_of(index).filter(pearl => filters.pass(pearl))
}

// The table of filters in README.md. A pearl with no facts can't be known to pass any.
pub spec fn passes(pearl: Pearl, filters: Filters) -> Bool {
  Filters { class, from, under, max_rings, max_dimples } = filters
  facts = pearl.facts else return filters == Filters {}
  (if class is some(wanted) { wanted == pearl.class })
    and (if from is some(low) { low <= facts.size })
    and (if under is some(high) { facts.size < high })
    and (if max_rings is some(most) { facts.rings <= most })
    and (if max_dimples is some(most) { facts.dimples <= most })
}
