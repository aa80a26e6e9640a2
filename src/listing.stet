// What a catalog's index says of its pearls. `list`, `sheet` and `pairs` all start from this.
import parallel
import ./catalog { Entry, Index, Settings, Unreadable }
import ./entropy
import ./facts { Facts }
import ./outline { Outline }
import ./record
import ./scans { Name }
import ./shapes { Class }
import ./sphere { Level, Sphere }

// A pearl from an old catalog has no facts.
pub data Pearl { name: Name, class: Class, facts: Facts? = none, outline: Outline }

pub spec fn has_distinct_names(pearls: [Pearl]) -> Bool {
  every j in 0..pearls.size {
    every i in 0..j { pearls[i].name != pearls[j].name }
  }
}

// Returns the pearls of an index, in its order.
pub fn pearls_of(index: Index) -> List<Pearl> fails Unreadable {
  spec entries = index.entries.entry_list()
  spec level = index.settings.level
  claim if succeeds { result.size == entries.size and has_distinct_names(result) }
  claim if succeeds {
    every i, pearl in result {
      pearl.name == entries[i].key
        and pearl.class == entries[i].value.class
        and pearl.facts == entries[i].value.facts
        and pearl.outline
          == outline_of(Sphere(entropy.coarse_level(level)), level, entries[i].value)
    }
  }

  scan_level = index.settings.level
  sphere = Sphere(entropy.coarse_level(scan_level))
  parallel.map(index.entries.entry_list(), entry => {
    Pearl {
      name: entry.key,
      class: entry.value.class,
      facts: entry.value.facts,
      outline: outline_of(sphere, scan_level, entry.value),
    }
  })
}

fn outline_of(sphere: Sphere, scan_level: Level, entry: Entry) -> Outline fails Unreadable {
  Outline(sphere, record.unpack_coarse(sphere, scan_level, entry.coarse) else fail :damaged)
}

// Returns the first line of a list, with which a sheet's begins too.
pub fn heading(settings: Settings) -> Text {
  Settings { level, tolerance, thresholds, .. } = settings
  "# level {level}, packed with --tolerance {tolerance} {thresholds.as_options()}"
}
