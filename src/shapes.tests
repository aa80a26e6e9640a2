import ./helpers { scan_of }
import ./samples { Dimple, Form, Ring }
import ./sphere { Vector }

fn class_of(form: Form, level: Level = 4) -> Class {
  grid = Grid(level)
  classify(grid, scan_of(form, grid.sphere), Thresholds {})
}

test "a variation that's exactly at a threshold falls in the next class" {
  (extra, class) = each(
    (0, Class.round),
    (199, Class.round),
    (200, Class.semi_round),
    (499, Class.semi_round),
    (500, Class.semi_baroque),
    (1199, Class.semi_baroque),
    (1200, Class.baroque),
  )

  var radii = List<Radius>.filled(42, 5000)
  radii[each(0, 41)] += u16(extra)
  expect classify(Grid(1), radii, Thresholds {}) == class
}

test "a pearl is circled once more than the share is sunken by the depth" {
  grid = Grid(each(4, 5, 6))
  var radii = List<Radius>.filled(grid.sphere.size(), 5000)
  radii[642..661].fill(4960)  // 19 of the 1,920 probes are just under 1%.
  radii[2561] = 4961
  expect classify(grid, radii, Thresholds {}) == :round
  radii[2561] = 4960
  expect classify(grid, radii, Thresholds {}) == :circled
  expect classify(grid, radii, Thresholds { ring_depth: 41 }) == :round
}

test "at level 3, exactly the share isn't enough" {
  grid = Grid(3)
  var radii = List<Radius>.filled(642, 5000)
  radii[162..186].fill(4960)  // 24 of the 480 probes are 5%.
  expect classify(grid, radii, Thresholds { ring_share: 5 }) == :round
  radii[641] = 4960
  expect classify(grid, radii, Thresholds { ring_share: 5 }) == :circled
}

test "the points that are finer than level 4 don't make a pearl circled" {
  grid = Grid(each(5, 6))
  var radii = List<Radius>.filled(grid.sphere.size(), 5000)
  radii[2562..].fill(4960)
  expect classify(grid, radii, Thresholds { ring_share: 0 }) == :round
}

test "a scan below level 3 is never circled" (scan: [Radius; 162], ring_depth: u8) {
  grid = Grid(each(0..3))
  for depth in [0, ring_depth] {
    expect classify(grid, scan[..grid.sphere.size()], Thresholds {
      ring_depth: depth,
      ring_share: 0,
    }) != :circled
  }
}

test "a ball is round at any size, and the most uneven scan is baroque" {
  grid = Grid(each(0, 4))
  expect classify(grid, List<Radius>.filled(grid.sphere.size(), each(1, 65535)), Thresholds {})
    == :round
  var radii = List<Radius>.filled(grid.sphere.size(), 1)
  radii[0] = 65535
  expect classify(grid, radii, Thresholds { semi_baroque: 100 }) == :baroque
}

test "one ring makes a pearl circled, and dimples or an uneven outline don't" {
  rings = [Ring { height: 0.3, depth: 120.0 }]
  expect class_of(Form { radius: 5500.0, rings, noise: 3.0 }, each(3, 4, 5)) == :circled
  dimples = [Dimple { center: Vector { x: 0.0, y: 0.6, z: 0.8 }, depth: 90.0 }]
  expect class_of(Form { radius: 5500.0, dimples, noise: 3.0 }) == :round
  expect class_of(Form { radius: 7000.0, stretch: 0.2, taper: 0.06, noise: 3.0 }) == :baroque
}

test "a sphere that's off the scanner's center is still round" {
  grid = Grid(3)
  radii =
    grid.sphere.directions.map(at => Radius(u16((5000.0 + 200.0 * at.x).to_int_clamped(1, 9999))))
  expect classify(grid, radii, Thresholds {}) == :round
}
