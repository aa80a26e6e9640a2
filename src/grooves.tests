import random
import ./cases { ball, dipped, equator }
import ./ring_model { RingModel }
import ./sphere { Sphere }

// A machine's rounding is about 1e-15. The points of levels 3 and 4 are among these.
test "no two points are so nearly 70 degrees apart that rounding could decide a class" {
  set_time_limit(120s)
  expect (cosine_of_70_degrees - F64(70).to_radians().cos()).abs() < 1e-15
  directions = Sphere(5).directions
  for i, a in directions {
    expect directions[..i].all(b => (a.dot(b) - cosine_of_70_degrees).abs() > 1e-9)
  }
}

fn marks_of(
  grid: Grid,
  radii: [Radius],
  ring_depth: u16 = 40,
  dimple_depth: u16 = 80,
) -> (Int, Int) {
  dips = find(grid, radii, ring_depth, dimple_depth)
  (dips.rings.size, dips.dimples.size)
}

test "a dimple is measured from the unrounded mean" {
  grid = Grid(3)
  var radii = dipped(ball(3), [20], 80)
  expect marks_of(grid, radii) == (0, 1)
  radii[grid.neighborhoods[20].rim.points()[0]] -= 1
  expect marks_of(grid, radii) == (0, 0)
}

test "a dimple has to be sunken, however low the dimple depth is" {
  expect marks_of(Grid(3), dipped(ball(3), [20], 39), dimple_depth: 0) == (0, 0)
  expect marks_of(Grid(3), dipped(ball(3), [20], 40), dimple_depth: 0) == (0, 1)
}

test "a ring is no dimple, but the short pieces of a broken one are" {
  grid = Grid(3)
  ring = equator(grid.sphere)
  expect marks_of(grid, dipped(ball(3), ring, 200)) == (1, 0)
  expect marks_of(grid, dipped(ball(3), ring[..10] + ring[14..24] + ring[27..29], 200)) == (2, 1)
}

test "rings and dimples are counted as the rule says" {
  set_time_limit(120s)
  (level, count) = each((3, 300), (4, 100), (5, 30), (6, 10))
  (grid, model) = (Grid(level), RingModel(level))
  var rng = random.new(level), seen = Set<(Int, Int)>()
  for _ in 0..count {
    scan = cases.scratched_ball(grid.sphere, edit rng)
    (ring_depth, dimple_depth) = (u16(rng.between(20, 45)), u16(rng.below(80)))
    expected = model.marks(scan, ring_depth, dimple_depth)
    expect marks_of(grid, scan, ring_depth, dimple_depth) == expected
    _ = seen.add(expected)
  }

  expect seen.any(((rings, dimples)) => rings > 0 and dimples > 0) and seen.size >= 5
}
