import random
import ./cases { ball, dipped, equator }
import ./helpers { scan_of }
import ./ring_model { RingModel }
import ./samples { Dimple, Form, Ring, random_direction }
import ./sphere { Level, Vector }

fn class_of(form: Form, level: Level = 4) -> Class {
  grid = Grid(level)
  classify(grid, scan_of(form, grid.sphere), Thresholds {})
}

test "a variation that's exactly at a threshold falls in the next class" {
  (extra, class) = each(
    (0, Class.round),
    (199, Class.round),
    (200, Class.semi_round),
    (499, Class.semi_round),
    (500, Class.semi_baroque),
    (1199, Class.semi_baroque),
    (1200, Class.baroque),
  )

  var radii = ball(1)
  radii[each(0, 41)] += u16(extra)
  expect classify(Grid(1), radii, Thresholds {}) == class
}

test "a pearl is circled once more than the share is in grooves of the depth" {
  (level, allowed) = each((3, 6), (4, 25), (5, 102), (6, 102))  // These are just under 1%.
  (grid, ring) = (Grid(level), equator(Sphere(min(level, 5))))
  var radii = dipped(ball(level), ring[..allowed], 80)
  expect classify(grid, radii, Thresholds {}) == :round
  radii[ring[allowed]] = 4920
  expect classify(grid, radii, Thresholds {}) == :circled
  expect classify(grid, radii, Thresholds { ring_depth: 81 }) == :round
}

// At a depth of 0, every point of a ball is sunken, and they make one groove.
test "exactly the share isn't enough" {
  grid = Grid(3)
  expect classify(grid, ball(3), Thresholds { ring_depth: 0, ring_share: 100 }) == :round
  expect classify(grid, ball(3), Thresholds { ring_depth: 0, ring_share: 99.99 }) == :circled
}

test "the points that are finer than level 5 don't make a pearl circled" {
  grid = Grid(each(6, 7))
  var radii = ball(grid.sphere.level)
  radii[10_242..].fill(4960)
  expect classify(grid, radii, Thresholds { ring_share: 0 }) == :round
}

test "a scan below level 3 is never circled" (scan: [Radius; 162], ring_depth: u8) {
  grid = Grid(each(0..3))
  for depth in [0, ring_depth] {
    expect classify(grid, scan[..grid.sphere.size()], Thresholds {
      ring_depth: depth,
      ring_share: 0,
    }) != :circled
  }
}

test "a ball is round at any size, and the most uneven scan is baroque" {
  grid = Grid(each(0, 4))
  expect classify(grid, ball(grid.sphere.level, each(1, 65535)), Thresholds {}) == :round
  var radii = ball(grid.sphere.level, 1)
  radii[0] = 65535
  expect classify(grid, radii, Thresholds { semi_baroque: 100 }) == :baroque
}

test "one ring makes a pearl circled, and dimples or an uneven outline don't" {
  rings = [Ring { height: 0.3, depth: 120.0 }]
  expect class_of(Form { radius: 5500.0, rings, noise: 3.0 }, each(3, 4, 5)) == :circled
  dimples = [Dimple { center: Vector { x: 0.0, y: 0.6, z: 0.8 }, depth: 90.0 }]
  expect class_of(Form { radius: 5500.0, dimples, noise: 3.0 }) == :round
  expect class_of(Form { radius: 7000.0, stretch: 0.2, taper: 0.06, noise: 3.0 }) == :baroque
}

test "a sphere that's off the scanner's center is still round" {
  grid = Grid(3)
  radii =
    grid.sphere.directions.map(at => Radius(u16((5000.0 + 200.0 * at.x).to_int_clamped(1, 9999))))
  expect classify(grid, radii, Thresholds {}) == :round
}

// ## Circled has to mean a groove

// This goes by what the farm would see, and not by the rule.
test "however it lies, a ringed pearl is circled, and a noisy, pitted or long one isn't" {
  set_time_limit(120s)
  grid = Grid(each(4, 5))
  var rng = random.new(1)
  for _ in 0..20 {
    axis = random_direction(edit rng)
    ringed = cases.ringed_ball(grid.sphere, axis, 600.0 + 1400.0 * rng.float())
    expect classify(grid, ringed, Thresholds {}) == :circled

    noisy = Form { radius: 5000.0, noise: 15.0 }.scan(grid.sphere, edit rng)
    expect classify(grid, noisy, Thresholds {}) == :round
    dimples = List.filled_by(15, _ => Dimple { center: random_direction(edit rng), depth: 150.0 })
    pitted = Form { radius: 5000.0, dimples }.scan(grid.sphere, edit rng)
    expect classify(grid, pitted, Thresholds {}) != :circled
    expect classify(grid, cases.oval(grid.sphere, axis), Thresholds {}) == :baroque
  }
}

test "a pearl is circled just when the rule says so" {
  set_time_limit(120s)
  (level, count) = each((3, 300), (4, 100), (5, 30), (6, 10))
  (grid, model) = (Grid(level), RingModel(level))
  var rng = random.new(level), with_grooves = 0
  for _ in 0..count {
    scan = cases.scratched_ball(grid.sphere, edit rng)
    ring_depth = u16(rng.choice([0, 20, 40, 40, 40, 40]) else panic("there are choices"))
    in_grooves = model.points_in_grooves(scan, ring_depth)
    with_grooves += Int(in_grooves > 0)

    // The shares on either side of the pearl's own pin down its count.
    own = 10_000 * in_grooves / model.sphere.size()
    for share in max(own - 1, 0)..=min(own + 1, 10_000) {
      thresholds = Thresholds { ring_depth, ring_share: Hundredths.units(share) }
      expect (classify(grid, scan, thresholds) == :circled)
        == (10_000 * in_grooves > share * model.sphere.size())
    }
  }

  expect count / 5 <= with_grooves <= count * 9 / 10
}
