// A lighter copy of a catalog, made without its scans.
import parallel
import ./catalog { Catalog, Settings, Unreadable }
import ./grid { Grid }
import ./record { Record, is_faithful }
import ./scans { Name, Radius }
import ./wavelet { Tolerance }

pub type Refusal = no_facts | nothing_to_gain(own: Tolerance)

pub Refusal is Shown {
  fn text(self) -> LogLine {
    match self {
      :no_facts => "this catalog was packed before there were sheets, so it can't be lightened"
      :nothing_to_gain(own) => "the catalog's tolerance is already {own}, so there's nothing to gain unless --tolerance is above that"
    }
  }
}

pub fn copy_of(original: Catalog, tolerance: Tolerance) -> Catalog {
  spec pearls = original.records.entry_list()
  spec level = original.settings.level
  spec thresholds = original.settings.thresholds
  claim succeeds
    == (original.settings.has_facts()
      and tolerance > original.settings.tolerance
      and every pearl in pearls {
        record.unpack(Grid(level).sphere, pearl.value.coarse, pearl.value.detail) is not none
      })

  claim if succeeds {
    result.settings == Settings { ..original.settings, tolerance }
  }

  // It has every pearl, under its own name and in its place, with the same line on the sheet.
  claim if succeeds { result.records.size == pearls.size }
  claim if succeeds {
    every i, copied in result.records.entry_list() {
      copied.key == pearls[i].key
        and copied.value.class == pearls[i].value.class
        and copied.value.facts == pearls[i].value.facts
    }
  }

  // If the original kept its promises about a scan, so does the copy. That covers a copy's copy.
  claim if succeeds {
    every i, copied in result.records.entry_list() {
      every scan: List<Radius> {
        if is_faithful(
          Grid(level),
          pearls[i].value,
          scan,
          original.settings.tolerance,
          thresholds,
        ) {
          is_faithful(Grid(level), copied.value, scan, tolerance, thresholds)
        }
      }
    }
  }

  settings = original.settings
  if not settings.has_facts() { fail Refusal.no_facts }
  if tolerance <= settings.tolerance { fail Refusal.nothing_to_gain(settings.tolerance) }

  // The tolerance is measured from the scans, and the original may have used up all of its own.
  slack = tolerance - settings.tolerance
  grid = Grid(settings.level)
  stored = original.records.entry_list()
  lightened =
    parallel.map(stored, pearl => record.lighten(grid, pearl.value, slack, settings.thresholds))
  var records = Map<Name, Record>()
  for i, pearl in stored {
    invariant records.size == i
    invariant every k, copied in records.entry_list() {
      copied.key == stored[k].key and lightened[k] == copied.value
    }

    records[pearl.key] = lightened[i] else fail Unreadable.damaged
  }

  Catalog { settings: Settings { ..settings, tolerance }, records }
}
