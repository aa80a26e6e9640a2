// What the tests of several modules share.
import random
import ./facts
import ./grid { Grid }
import ./record { Record }
import ./samples { Form }
import ./scans { Radius }
import ./shapes { Thresholds, classify }
import ./sphere { Sphere }

pub fn scan_of(form: Form, sphere: Sphere) -> List<Radius> {
  var rng = random.new(1)
  form.scan(sphere, edit rng)
}

pub fn worst_error(decoded: [Radius], scan: [Radius]) -> Int {
  expect decoded.size == scan.size
  var worst = 0
  for i, radius in scan { worst = max(worst, (Int(decoded[i]) - Int(radius)).abs()) }
  worst
}

// Expects all that's promised of what comes back from a scan's record.
pub fn expect_faithful(
  grid: Grid,
  stored: Record,
  scan: [Radius],
  tolerance: Int,
  thresholds: Thresholds,
) {
  radii = record.unpack(grid.sphere, stored.coarse, stored.detail) else panic("it can't be read")
  expect worst_error(radii, scan) <= tolerance
  expect classify(grid, radii, thresholds) == classify(grid, scan, thresholds)
  (back, own) = (facts.grade(grid, radii, thresholds).1, facts.grade(grid, scan, thresholds).1)
  expect stored.facts == own
  expect (back.rings, back.dimples) == (own.rings, own.dimples)
  expect stored.class == classify(grid, scan, thresholds)
}
