import random
import ./cases { ball, dipped }
import ./ring_model { RingModel }
import ./samples
import ./sphere { Sphere }

fn facts_of(grid: Grid, radii: [Radius], thresholds: Thresholds = Thresholds {}) -> Facts {
  grade(grid, radii, thresholds).1
}

test "size and length are rounded down" {
  var radii = dipped(ball(3), [7], 1)
  radii[9] = 5019
  expect facts_of(Grid(3), radii) == Facts { size: 9.99, length: 10.01, rings: 0, dimples: 0 }
}

test "the smallest and the largest pearl can be measured" {
  (radius, size) = each((Radius(1), Width(0)), (Radius(65535), Width(131.07)))
  expect facts_of(Grid(0), ball(0, radius)) == Facts { size, length: size, rings: 0, dimples: 0 }
}

test "calipers bridge a hollow at either end, but not a dip that isn't sunken" {
  grid = Grid(3)
  point = Int(grid.sphere.diameters[100][each(0, 1)])
  expect facts_of(grid, dipped(ball(3), [point], 40)).size == 10
  expect facts_of(grid, dipped(ball(3), [point], 39)).size == 9.96
}

test "if every diameter has a sunken end, the size is the narrowest of all" {
  expect facts_of(Grid(3), dipped(ball(3), [20], 90), Thresholds { ring_depth: 0 }).size == 9.91
}

test "below level 3 nothing is sunken" {
  level = each(0..3)
  expect facts_of(Grid(level), dipped(ball(level), [5], 500))
    == Facts { size: 9.5, length: 10, rings: 0, dimples: 0 }
}

test "a finer scan is measured as level 5" {
  set_time_limit(120s)
  (grid, level_5) = (Grid(each(6..=sphere.max_level)), Sphere(5))
  expect grid.sphere.diameters[..level_5.diameters.size] == level_5.diameters
  var radii = dipped(ball(grid.sphere.level), [0], 100)
  radii[level_5.size()..].fill(each(4000, 6000))
  radii[level_5.diameters[level_5.diameters.size - 1][0]] = 5030
  expect facts_of(grid, radii) == Facts { size: 10, length: 10.03, rings: 0, dimples: 1 }
}

test "the facts of sample pearls are those of the plain model" {
  set_time_limit(120s)
  (level, count) = each((0, 20), (2, 20), (3, 100), (4, 40), (5, 10), (6, 4))
  (grid, model) = (Grid(level), RingModel(level))
  var rng = random.new(level)
  for i in 0..count {
    scan = samples.random_scan(grid.sphere, 1, i)
    (ring_depth, dimple_depth) = (u16(20 * (i % 4 + Int(level > 3))), u16(rng.below(120)))
    all = model.sphere.diameters
    clear = all.filter(ends => not ends.any(end => model.is_below_mean(scan, end, ring_depth)))
    spans = (if clear.is_empty() { all } else { clear }).map(([a, b]) => Int(scan[a]) + scan[b])
    found = facts_of(grid, scan, Thresholds { ring_depth, dimple_depth })
    expect spans.map(span => span / 10).min() == found.size.units
    expect all.map(([a, b]) => (Int(scan[a]) + scan[b]) / 10).max() == found.length.units
    expect (Int(found.rings), Int(found.dimples)) == model.marks(scan, ring_depth, dimple_depth)
  }
}
