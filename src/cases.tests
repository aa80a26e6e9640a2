// The scans and catalogs that the tests try. Some are made here, and the rest are in cases/.
import random
import ./samples { random_direction }
import ./scans { Radius }
import ./sphere { Level, Sphere, Vector, point_count }

fn radius_of(length: F64) -> Radius {
  Radius(u16(length.round().to_int(1, scans.max_radius) else panic("it's the size of a pearl")))
}

pub fn ball(level: Level, radius: Radius = 5000) -> List<Radius> {
  List.filled(point_count(level), radius)
}

// Returns the scan with each of the points lower by the depth.
pub fn dipped(take radii: List<Radius>, points: [Int], depth: u16 = 40) -> List<Radius> {
  for point in points { radii[point] -= depth }
  radii
}

// Returns the points at which z is between two heights.
pub fn band(sphere: Sphere, low: F64, high: F64) -> List<Int> {
  points = List.filled_by(sphere.size(), point => point)
  points.filter(point => low < sphere.directions[point].z < high)
}

// Returns the points at which z is 0, in order from the x axis. At level 3 there are 32, and each
// level has twice as many. Each is 1 or 2 steps from the next.
pub fn equator(sphere: Sphere) -> List<Int> {
  points = List.filled_by(sphere.size(), point => point)
  in_plane = points.filter(point => sphere.directions[point].z == 0.0)
  in_plane.sorted_by(point => -sphere.directions[point].y.atan2(sphere.directions[point].x))
}

// The ball is 10 mm across. Its ring is 150 µm deep, and its width is in micrometers too.
pub fn ringed_ball(sphere: Sphere, axis: Vector, width: F64) -> List<Radius> {
  sphere.directions.map(direction => {
    off_center = 5000.0 * (direction.dot(axis.unit()).asin() - F64(0.2).asin()) / (width / 2.0)
    radius_of(5000.0 - 150.0 * max(1.0 - off_center.powi(2), 0.0).powi(2))
  })
}

// It has a few scratches, whole or dotted, that are about as long and as deep as a groove has to
// be.
pub fn scratched_ball(sphere: Sphere, edit rng: random.Rng) -> List<Radius> {
  noise = rng.below(3) * rng.below(6)
  var radii = List.filled_by(sphere.size(), _ => Radius(u16(5000 + rng.below(noise + 1))))
  spacing = 1.2 / F64(1 << min(sphere.level, 5))
  for _ in 0..1 + rng.below(4) {
    (axis, toward) = (random_direction(edit rng), random_direction(edit rng))
    middle = toward.plus(axis.times(-toward.dot(axis))).unit()
    (half_length, half_width) = (0.45 + 0.4 * rng.float(), spacing * (0.4 + 0.6 * rng.float()))
    (depth, density) = (rng.between(38, 80), 0.6 + 0.6 * rng.float())
    for point, direction in sphere.directions {
      if direction.dot(axis).abs() < half_width
          and direction.dot(middle) > half_length.cos()
          and rng.float() < density {
        radii[point] -= u16(depth)
      }
    }
  }

  radii
}

// It's 12 by 18 mm.
pub fn oval(sphere: Sphere, axis: Vector) -> List<Radius> {
  sphere.directions.map(direction => {
    along = direction.dot(axis.unit()).powi(2)
    radius_of(1.0 / (along / 81e6 + (1.0 - along) / 36e6).sqrt())
  })
}

// The owner's lot for trying sheets, at level 4.
pub fn sheet_lot() -> List<(Str, List<Radius>)> {
  sphere = Sphere(4)
  (upper, lower) = (band(sphere, 0.36, 0.44), band(sphere, -0.74, -0.66))
  [
    ("plain", ball(4)),
    ("shy", dipped(ball(4), [700], 1)),
    ("pitted", dipped(dipped(dipped(ball(4), [0], 150), [1], 80), [200], 79)),
    ("one-ring", dipped(ball(4, 5100), upper, 120)),
    ("two-rings", dipped(dipped(ball(4, 5100), upper + lower, 120), [25], 100)),
    ("one-ring-b", dipped(ball(4, 5140), upper, 120)),
    ("oval", sphere.directions.map(at => radius_of(5250.0 + 420.0 * at.z * at.z))),
    ("eleven", ball(4, 5500)),
  ]
}

// This has level 4, and 15 pits.
pub fn pitted_ball() -> List<Radius> {
  points = "72 115 137 196 272 275 276 313 333 421 424 436 452 453 475 548 560 567 603 625 626 633 "
    + "764 765 768 769 858 1057 1068 1070 1073 1074 1075 1077 1215 1220 1221 1222 1223 1297 "
    + "1298 1301 1302 1321 1323 1637 1638 1640 1687 1750 1753 1755 1796 1833 1834 1847 1980 "
    + "1989 2113 2114 2118 2119 2129 2131 2178 2179 2208 2210 2211 2377 2385 2391 2420 2430 "
    + "2431 2483 2486 2488 2489 2497 2513 2544 2546"
  depths = "33 9 109 129 8 30 26 89 144 90 5 9 34 4 85 140 15 46 43 4 115 27 40 93 57 22 1 111 87 "
    + "94 98 1 127 58 3 21 8 101 106 22 69 58 11 15 10 20 110 63 79 103 100 97 5 100 94 2 10 "
    + "37 10 23 14 9 48 49 95 124 40 91 115 93 29 114 56 117 4 37 17 71 108 24 60 140 5"
  var radii = ball(4)
  for i, point in numbers(points) { radii[point] -= u16(numbers(depths)[i]) }
  radii
}

fn numbers(text: Str) -> List<Int> {
  text.words().map(word => word.to_int() else panic("a number"))
}

// ## Cases that are kept as files

// Each byte is a radius less 4,900.
const noisy_ball_bytes: [u8] = embed "cases/noisy_ball.bin"

// This has level 4, and 15 µm of noise.
pub fn noisy_ball() -> List<Radius> { noisy_ball_bytes.map(byte => Radius(4900 + u16(byte))) }

// The owner's lot for trying lighter copies: four noisy pearls of level 4. It's kept as a catalog
// with a tolerance of 0, which is much shorter than the scans and gives them back exactly.
pub const packed_noisy_lot: [u8] = embed "cases/noisy_lot.prl"

// This has version 1, and was packed before circled meant a groove.
pub const old_catalog: [u8] = embed "cases/before_grooves.prl"

// This has version 1 too, and holds one circled pearl with touch-ups.
pub const old_touched_up_pearl: [u8] = embed "cases/touched_up.prl"
