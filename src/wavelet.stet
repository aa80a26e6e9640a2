// The wavelet transform. Each point's radius is predicted from its coarser neighbors, and has a
// correction only if the prediction misses the scan by more than the tolerance. So noise that's
// smaller than the tolerance isn't stored.
//
// The encoder predicts from the radii that the decoder will have, and not from the scan, so errors
// don't add up from level to level. Everything is in whole numbers, so both get the same
// predictions.
import ./scans { Radius, max_radius }
import ./sphere { Butterfly, Sphere, corner_count }

// This is in micrometers. At 0, nothing is lost.
pub type Tolerance = u16

// A number of steps to add to a prediction.
pub type Correction = i32 where -max_radius <= it <= max_radius

type Step = Int where 1 <= it <= 2 * max_radius + 1

pub data Wavelets {
  tolerance: Tolerance,
  base: Radius,                   // This is the prediction for the corners.
  corrections: List<Correction>,  // There's one for each point.
}

pub spec fn is_within(decoded: [Radius], scan: [Radius], tolerance: Int) -> Bool {
  decoded.size == scan.size
    and every i in 0..scan.size { (Int(decoded[i]) - Int(scan[i])).abs() <= tolerance }
}

// A prediction may overshoot the range of a radius. The scan is inside it, so this only brings it
// closer.
inline fn nearest_radius(length: Int) -> Radius { u16(length.clamp(1, max_radius)) }

// The butterfly scheme, whose weights are 8, 2 and -1 sixteenths.
inline fn interpolate(radii: [Radius], around: Butterfly) -> Radius {
  var sum = 8
  for end in around.ends { sum += 8 * Int(radii[end]) }
  for side in around.sides { sum += 2 * Int(radii[side]) }
  for wing in around.wings { sum -= Int(radii[wing]) }
  nearest_radius(sum >> 4)
}

inline fn predict(sphere: Sphere, base: Radius, radii: [Radius], point: Size) -> Radius {
  if point < corner_count {
    base
  } else {
    interpolate(radii, sphere.butterflies[point - corner_count])
  }
}

fn step_size(tolerance: Tolerance) -> Step { 2 * Int(tolerance) + 1 }

inline fn corrected(prediction: Radius, correction: Correction, step: Step) -> Radius {
  nearest_radius(Int(prediction) + Int(correction) * step)
}

inline fn correction_for(
  prediction: Radius,
  radius: Radius,
  tolerance: Tolerance,
  step: Step,
) -> Correction {
  miss = Int(radius) - Int(prediction)
  if miss.abs() <= tolerance { 0 } else { i32(miss.sign() * ((miss.abs() + step / 2) / step)) }
}

// Returns the wavelets of a scan, and the radii that they decode to.
pub fn analyze(sphere: Sphere, scan: [Radius], tolerance: Tolerance) -> (Wavelets, List<Radius>) {
  require scan.size == sphere.size()

  base = mean(scan)
  step = step_size(tolerance)
  var corrections = List<Correction>.filled(scan.size, 0), decoded = List.filled(scan.size, base)
  for point, radius in scan {
    prediction = predict(sphere, base, decoded, point)
    correction = correction_for(prediction, radius, tolerance, step)
    corrections[point] = correction
    decoded[point] = corrected(prediction, correction, step)
  }

  (Wavelets { tolerance, base, corrections }, decoded)
}

fn mean(scan: [Radius]) -> Radius {
  var sum = 0
  for radius in scan { sum += radius }
  u16((sum + scan.size / 2) / scan.size)
}

// Returns a radius for each correction, so those of the coarse levels give the coarse shape.
pub fn synthesize(sphere: Sphere, wavelets: Wavelets) -> List<Radius> {
  require wavelets.corrections.size <= sphere.size()

  step = step_size(wavelets.tolerance)
  var decoded = List.filled(wavelets.corrections.size, wavelets.base)
  for point, correction in wavelets.corrections {
    decoded[point] = corrected(predict(sphere, wavelets.base, decoded, point), correction, step)
  }

  decoded
}
