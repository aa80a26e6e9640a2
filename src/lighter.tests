import ./cases { ball }
import ./helpers { expect_faithful }
import ./samples
import ./scans { Radius }
import ./shapes { Thresholds }

const grading = Thresholds { round: 1, ring_depth: 30, dimple_depth: 55 }

// The names are in no order.
fn catalog_of(grid: Grid, scanned: [List<Radius>], tolerance: Tolerance) -> Catalog {
  var records = Map<Name, Record>()
  for i, scan in scanned {
    records[Name("P{i * 37 % 200}")] = record.pack(grid, scan, tolerance, grading)
  }

  settings = Settings { level: grid.sphere.level, tolerance, thresholds: grading }
  Catalog { settings, records }
}

test "a copy of a copy still has each pearl, in order and within its tolerance of the scan" {
  grid = Grid(each(1, 3))
  scanned = List.filled_by(60, i => samples.random_scan(grid.sphere, 1, i))
  original = catalog_of(grid, scanned, each(0, 15))
  var latest = copy original
  for tolerance in [u16(20), 50, 51, 90, 200, 65535] {
    latest = copy_of(latest, tolerance)
    expect latest.settings == Settings { ..original.settings, tolerance }
    expect latest.records.keys() == original.records.keys()
    for i, stored in latest.records.values() {
      expect_faithful(grid, stored, scanned[i], tolerance, grading)
    }
  }
}

test "a copy has to be looser than its catalog" {
  original = catalog_of(Grid(0), [ball(0)], 20)
  expect copy_of(original, each(0, 19, 20)) fails Refusal.nothing_to_gain(20)
  expect copy_of(original, 21).settings.tolerance == 21
}

test "a catalog from before sheets is refused" {
  settings = Settings { version: 1, level: 0, tolerance: 0, thresholds: Thresholds {} }
  expect copy_of(Catalog { settings, records: Map() }, 20) fails Refusal.no_facts
}

test "a pearl that can't be read isn't left out, but refuses the whole copy" {
  var original = catalog_of(Grid(0), List.filled(3, ball(0)), 20)
  original.records[Name(each("P0", "P37", "P74"))].detail = []
  expect copy_of(original, 50) fails Unreadable.damaged
}
