// A lighter copy of a catalog, made without its scans.
import parallel
import ./catalog { Catalog, Settings, Unreadable }
import ./grid { Grid }
import ./record { Record }
import ./scans { Name }
import ./wavelet { Tolerance }

pub type Refusal = no_facts | nothing_to_gain(own: Tolerance)

pub Refusal is Shown {
  fn text(self) -> LogLine {
    match self {
      :no_facts => "this catalog was packed before there were sheets, so it can't be lightened"
      :nothing_to_gain(own) => "the catalog's tolerance is already {own}, so there's nothing to gain unless --tolerance is above that"
    }
  }
}

pub fn copy_of(original: Catalog, tolerance: Tolerance) -> Catalog {
  settings = original.settings
  if not settings.has_facts() { fail Refusal.no_facts }
  if tolerance <= settings.tolerance { fail Refusal.nothing_to_gain(settings.tolerance) }

  // The tolerance is measured from the scans, and the original may have used up all of its own.
  slack = tolerance - settings.tolerance
  grid = Grid(settings.level)
  pearls = parallel.map(original.records.entry_list(), pearl => {
    lighter = record.lighten(grid, pearl.value, slack, settings.thresholds)
    (pearl.key, lighter else fail Unreadable.damaged)
  })

  Catalog { settings: Settings { ..settings, tolerance }, records: Map.of_pairs(pearls) }
}
