import random
import ./cases
import ./helpers { expect_faithful, scan_of }
import ./samples { Form, Ring }

fn round_trip(
  grid: Grid,
  scan: [Radius],
  tolerance: Tolerance,
  thresholds: Thresholds = Thresholds {},
) -> Record {
  record = pack(grid, scan, tolerance, thresholds)
  expect_faithful(grid, record, scan, tolerance, thresholds)
  record
}

test "any radii keep their tolerance and class" (
  scan: [Radius; 42],
  tolerance: Tolerance,
  thresholds: Thresholds,
) {
  _ = round_trip(Grid(1), scan, tolerance, thresholds)
}

test "sample pearls keep their tolerance and class" (seed: u8, tolerance: u8, ring_depth: u8) {
  grid = Grid(3)
  _ = round_trip(grid, samples.random_scan(grid.sphere, seed, 0), tolerance, Thresholds {
    ring_depth,
  })
}

test "a pearl that's barely circled, or nearly, keeps its class at any tolerance" {
  set_time_limit(120s)
  grid = Grid(each(3..=5))
  var rng = random.new(grid.sphere.level), classes = Set<Class>()
  for _ in 0..20 {
    scan = cases.scratched_ball(grid.sphere, edit rng)
    for tolerance in [u16(1), 5, 20, 100, 65535] {
      _ = classes.add(round_trip(grid, scan, tolerance, Thresholds { ring_share: 0.5 }).class)
    }
  }

  expect classes.has(:circled) and classes.has(:round)
}

test "sample pearls keep their rings and dimples at any tolerance" {
  set_time_limit(120s)
  grid = Grid(each(3..=5))
  for i in 0..24 {
    scan = samples.random_scan(grid.sphere, 2, i)
    for tolerance in [u16(20), 100, 65535] {
      _ = round_trip(grid, scan, tolerance, Thresholds { dimple_depth: u16(5 * i) })
    }
  }
}

test "a pearl keeps its class as a threshold sweeps past it" {
  grid = Grid(3)
  scan = scan_of(Form { radius: 5000.0, stretch: 0.02, noise: 5.0 }, grid.sphere)
  tolerance: Tolerance = each(20, 200)
  records = List.filled_by(30, i => {
    round_trip(grid, scan, tolerance, Thresholds { round: shapes.Hundredths.units(150 + 5 * i) })
  })

  expect records[0].class == :semi_round and records[29].class == :round
  expect records.any(record => record.detail[0] > 0)  // Some had touch-ups.
}

test "rings that are shallower than the tolerance are stored, whatever the class" {
  grid = Grid(4)
  scan = scan_of(Form { radius: 5000.0, rings: [Ring { height: 0.3, depth: 150.0 }] }, grid.sphere)
  (ring_share, class) = each((shapes.Percent(2), Class.circled), (shapes.Percent(100), Class.round))
  record = round_trip(grid, scan, 2000, Thresholds { ring_share, round: 5 })
  expect record.class == class
  expect record.size()
    > round_trip(grid, scan, 2000, Thresholds { ring_depth: 200, round: 5 }).size()
}

test "round pearls cost little, and ringed ones cost more" {
  grid = Grid(4)
  round = Form { radius: 5000.0, noise: 3.0 }
  ringed = Form { ..round, rings: [Ring { height: 0.3, depth: 150.0 }] }
  expect round_trip(grid, scan_of(round, grid.sphere), 20).size() <= 8
  expect 50 < round_trip(grid, scan_of(ringed, grid.sphere), 20).size() < 250
}

test "the coarse bytes alone give the coarse radii" {
  grid = Grid(4)
  scan = samples.random_scan(grid.sphere, 1, each(0..4))
  radii = unpack_coarse(Sphere(2), 4, round_trip(grid, scan, 20).coarse) else panic("unreadable")
  expect helpers.worst_error(radii, scan[..162]) <= 20
}

// The proofs don't compare a coarse sphere with a fine one, and outlines depend on their agreeing.
test "at any level, the coarse bytes give the start of what the whole record gives" (seed: u8) {
  set_time_limit(120s)
  lenient = Thresholds { round: 100, semi_round: 100, semi_baroque: 100, ring_depth: 65535 }
  for level in 0..=5 {
    (grid, coarse) = (Grid(level), Sphere(min(level, 2)))
    record = round_trip(grid, samples.random_scan(grid.sphere, seed, 0), seed, lenient)
    radii = unpack(grid.sphere, record.coarse, record.detail) else panic("it can't be read")
    expect record.detail[0] == 0  // Every pearl is round and unmarked, so has no touch-ups.
    expect unpack_coarse(coarse, level, record.coarse) == some(copy radii[..coarse.size()])
  }
}

test "impossible bytes are refused" {
  (coarse, detail) = ([u8(20), 0x88, 0x13], [u8(1), 11, 7, 0])
  expect unpack(Sphere(0), coarse, detail)?.last() == 7
  expect unpack(Sphere(0), coarse[..each(0..3)], detail) is none
  expect unpack(Sphere(0), coarse, detail[..each(0..4)]) is none
  expect unpack(Sphere(0), [20, 0, 0], detail) is none
  expect unpack(Sphere(0), coarse, [1, 12, 7, 0]) is none
}

// ## Lightening

// Packs a scan and lightens it by each slack in turn. Every record is judged against the scan.
fn lightened(
  grid: Grid,
  scan: [Radius],
  tolerance: Tolerance,
  slacks: [Tolerance],
  thresholds: Thresholds = Thresholds {},
) -> Record {
  var record = pack(grid, scan, tolerance, thresholds), allowed = Int(tolerance)
  for slack in slacks {
    lighter = lighten(grid, record, slack, thresholds) else panic("it can't be read")
    allowed += slack
    expect_faithful(grid, lighter, scan, allowed, thresholds)
    expect lighter.size() <= record.size()
    record = lighter
  }

  record
}

test "any radii are lightened by no more than the slack" (
  scan: [Radius; 42],
  tolerance: Tolerance,
  slacks: [Tolerance; 2],
  thresholds: Thresholds,
) {
  _ = lightened(Grid(1), scan, tolerance, slacks, thresholds)
}

test "a lightened pearl keeps its scan's class, facts, rings and dimples" {
  set_time_limit(120s)
  grid = Grid(each(3..=5))
  var rng = random.new(grid.sphere.level)
  for i in 0..8 {
    thresholds = Thresholds { ring_share: 0.5, dimple_depth: u16(15 * i) }
    sample = samples.random_scan(grid.sphere, 2, i)
    for scan in [sample, cases.scratched_ball(grid.sphere, edit rng)] {
      _ = lightened(grid, scan, 5, [15, 1, 79, 65435], thresholds)
    }
  }
}

test "a record is lightened only if that makes it smaller" {
  grid = Grid(4)
  form = Form { radius: 5000.0, stretch: 0.05, noise: 3.0 }
  scan = scan_of(form, grid.sphere)
  expect lightened(grid, scan, 5, [15]).size() < round_trip(grid, scan, 5).size() / 3
  expect lightened(grid, scan, 20, [2]) == round_trip(grid, scan, 20)
}

test "a record that can't be read can't be lightened" {
  stored = Record { class: :round, facts: none, coarse: [20, 0x88, 0x13], detail: [1, 12, 7, 0] }
  expect lighten(Grid(0), stored, 10, Thresholds {}) is none
}
