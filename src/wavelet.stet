// The wavelet transform. Each point's radius is predicted from its coarser neighbors, and has a
// correction only if the prediction misses the scan by too much. At the fine levels, that's by more
// than the tolerance, so noise that's smaller than the tolerance isn't stored.
//
// The encoder predicts from the radii that the decoder will have, and not from the scan, so errors
// don't add up from level to level. Everything is in whole numbers, so both get the same
// predictions.
import ./scans { Radius, max_radius }
import ./sphere { Butterfly, Level, Sphere, corner_count, first_point, point_count, points_below }

// This is in micrometers. At 0, nothing is lost.
pub type Tolerance = u16

// A number of steps to add to a prediction.
pub type Correction = i32 where -max_radius <= it <= max_radius

type Step = Int where 1 <= it <= 2 * max_radius + 1

pub data Wavelets {
  scan_level: Level,
  tolerance: Tolerance,
  base: Radius,                   // This is the prediction for the corners.
  corrections: List<Correction>,  // There's one for each point.
}

spec fn is_near(a: Radius, b: Radius, tolerance: Int) -> Bool {
  (Int(a) - Int(b)).abs() <= tolerance
}

pub spec fn is_within(decoded: [Radius], scan: [Radius], tolerance: Int) -> Bool {
  decoded.size == scan.size and every i in 0..scan.size { is_near(decoded[i], scan[i], tolerance) }
}

// A prediction may overshoot the range of a radius. The scan is inside it, so this only brings it
// closer.
inline fn nearest_radius(length: Int) -> Radius { u16(length.clamp(1, max_radius)) }

// The butterfly scheme, whose weights are 8, 2 and -1 sixteenths.
inline fn interpolate(radii: [Radius], around: Butterfly) -> Radius {
  var sum = 8
  for end in around.ends { sum += 8 * Int(radii[end]) }
  for side in around.sides { sum += 2 * Int(radii[side]) }
  for wing in around.wings { sum -= Int(radii[wing]) }
  nearest_radius(sum >> 4)
}

inline fn predict(sphere: Sphere, base: Radius, radii: [Radius], point: Size) -> Radius {
  if point < corner_count {
    base
  } else {
    interpolate(radii, sphere.butterflies[point - corner_count])
  }
}

// How a level is corrected: in multiples of `step`, where a prediction misses by more than
// `dead_zone`.
data Quantizer { step: Step, dead_zone: Tolerance }

// A step of twice the tolerance would be the most compact at the finest level, but a point that
// just misses would then jump so far that it looked like a pit. An error at a coarse point spreads
// to many predictions, so those are held closer still, which makes records smaller. The steps are
// part of the catalog's format.
fn Quantizer.new(tolerance: Tolerance, finer_levels: Int) -> Quantizer {
  if finer_levels <= 2 {
    Quantizer { step: 5 * Int(tolerance) / 4 + 1, dead_zone: tolerance }
  } else {
    Quantizer { step: 7 * Int(tolerance) / 8 + 1, dead_zone: tolerance / 2 }
  }
}

inline fn Quantizer.correction(self, prediction: Radius, radius: Radius) -> Correction {
  claim is_near(@corrected(prediction, result), radius, max(Int(@dead_zone), @step / 2))

  miss = Int(radius) - Int(prediction)
  if miss.abs() <= @dead_zone { 0 } else { i32(miss.sign() * ((miss.abs() + @step / 2) / @step)) }
}

inline fn Quantizer.corrected(self, prediction: Radius, correction: Correction) -> Radius {
  nearest_radius(Int(prediction) + Int(correction) * @step)
}

// Returns the wavelets of a scan, and the radii that they decode to.
pub fn analyze(sphere: Sphere, scan: [Radius], tolerance: Tolerance) -> (Wavelets, List<Radius>) {
  require scan.size == sphere.size()
  claim never panics
  claim is_within(result.1, scan, tolerance)
  claim result.0.scan_level == sphere.level and result.0.corrections.size == scan.size
  claim every i in 0..scan.size { follows(sphere, result.0, result.1, i) }
  claim synthesize(sphere, result.0) == result.1 by {
    only_one_follows(sphere, result.0, result.1, synthesize(sphere, result.0), scan.size)
  }

  base = mean(scan)
  var corrections = List<Correction>.filled(scan.size, 0), decoded = List.filled(scan.size, base)
  for level in 0..sphere.level + 1 {
    invariant every i in 0..points_below(level) { is_near(decoded[i], scan[i], tolerance) }

    invariant corrections.size == scan.size and decoded.size == scan.size
    invariant every i in 0..points_below(level) {
      follows(
        sphere,
        Wavelets { scan_level: sphere.level, tolerance, base, corrections },
        decoded,
        i,
      )
    }

    quantizer = Quantizer(tolerance, sphere.level - level)
    for point in first_point(level)..point_count(level) {
      invariant every i in 0..point { is_near(decoded[i], scan[i], tolerance) }
      invariant corrections.size == scan.size and decoded.size == scan.size
      invariant every i in 0..point {
        follows(
          sphere,
          Wavelets { scan_level: sphere.level, tolerance, base, corrections },
          decoded,
          i,
        )
      }

      prediction = predict(sphere, base, decoded, point)
      correction = quantizer.correction(prediction, scan[point])
      spec so_far = Wavelets { scan_level: sphere.level, tolerance, base, corrections }
      proof next_follows(sphere, so_far, decoded, level, point, correction)
      corrections[point] = correction
      decoded[point] = quantizer.corrected(prediction, correction)
    }
  }

  (Wavelets { scan_level: sphere.level, tolerance, base, corrections }, decoded)
}

fn mean(scan: [Radius]) -> Radius {
  var sum = 0
  for radius in scan { sum += radius }
  u16((sum + scan.size / 2) / scan.size)
}

// Returns a radius for each point of the sphere, which may be coarser than the scan's.
pub fn synthesize(sphere: Sphere, wavelets: Wavelets) -> List<Radius> {
  require wavelets.corrections.size == sphere.size()
  claim result.size == sphere.size()
  claim every i in 0..result.size { follows(sphere, wavelets, result, i) }

  var decoded = List.filled(sphere.size(), wavelets.base)
  for level in 0..sphere.level + 1 {
    // The coarser levels are settled, as they are at the same place in `analyze`.
    invariant every i in 0..points_below(level) { follows(sphere, wavelets, decoded, i) }

    quantizer = Quantizer(wavelets.tolerance, wavelets.scan_level - level)
    for point in first_point(level)..point_count(level) {
      invariant every i in 0..point { follows(sphere, wavelets, decoded, i) }

      proof next_follows(sphere, wavelets, decoded, level, point, wavelets.corrections[point])
      prediction = predict(sphere, wavelets.base, decoded, point)
      decoded[point] = quantizer.corrected(prediction, wavelets.corrections[point])
    }
  }

  decoded
}

// ## Why `synthesize` undoes `analyze`

// Returns the level that adds a point.
spec fn level_of(point: Int) -> Int {
  [12, 42, 162, 642, 2562, 10242, 40962, 163842].count(size => size <= point)
}

// Whether a point's radius is its corrected prediction. Only one list of radii is like that at
// every point, so this is what ties the encoder's radii to the decoder's.
spec fn follows(sphere: Sphere, wavelets: Wavelets, radii: [Radius], point: Int) -> Bool {
  opaque

  require 0 <= point < radii.size,
    radii.size == sphere.size(),
    wavelets.corrections.size == radii.size

  quantizer = Quantizer(wavelets.tolerance, wavelets.scan_level - level_of(point))
  radii[point] == quantizer.corrected(
    predict(sphere, wavelets.base, radii, point),
    wavelets.corrections[point],
  )
}

// Setting the next point leaves those before it as they should be.
proof fn next_follows(
  sphere: Sphere,
  wavelets: Wavelets,
  radii: [Radius],
  level: Level,
  point: Size,
  correction: Correction,
) {
  require radii.size == sphere.size(), wavelets.corrections.size == radii.size
  require level <= sphere.level, first_point(level) <= point < point_count(level)
  require every i in 0..point { follows(sphere, wavelets, radii, i) }

  spec quantizer = Quantizer(wavelets.tolerance, wavelets.scan_level - level)
  spec radius = quantizer.corrected(predict(sphere, wavelets.base, radii, point), correction)
  spec next = Wavelets {
    ..wavelets,
    corrections: wavelets.corrections.with_item_at(point, correction),
  }

  claim every i in 0..point + 1 { follows(sphere, next, radii.with_item_at(point, radius), i) } by {
    prove level_of(point) == level
  }
}

proof fn only_one_follows(
  sphere: Sphere,
  wavelets: Wavelets,
  a: [Radius],
  b: [Radius],
  count: Int,
) {
  require a.size == sphere.size(), b.size == a.size, wavelets.corrections.size == a.size
  require 0 <= count <= a.size
  require every i in 0..a.size { follows(sphere, wavelets, a, i) }
  require every i in 0..a.size { follows(sphere, wavelets, b, i) }
  claim every i in 0..count { a[i] == b[i] }

  if count > 0 { only_one_follows(sphere, wavelets, a, b, count - 1) }
}
