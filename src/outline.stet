// A pearl's size and outline as a few lengths, which hardly depend on how it lay in the scanner.
import ./scans { Radius }
import ./shapes { diameter }
import ./sphere { Sphere, Vector }

const band_count = 5

// These are in micrometers: the mean diameter, the mean of each fifth of the diameters from the
// narrowest up, and the taper. Means are used so that one dimple doesn't change much.
pub data Outline { lengths: [u32; band_count + 2] }

pub fn Outline.size(self) -> u32 { @lengths[0] }

// Returns the most that any of the lengths differs by.
pub fn Outline.gap(self, other: Outline) -> u32 {
  claim every i, length in @lengths { (Int(length) - Int(other.lengths[i])).abs() <= result }
  claim any i, length in @lengths { (Int(length) - Int(other.lengths[i])).abs() == result }

  var gap = u32(0)
  for i, length in @lengths {
    gap = max(gap, max(length, other.lengths[i]) - min(length, other.lengths[i]))
  }

  gap
}

pub fn Outline.new(sphere: Sphere, radii: [Radius]) -> Outline {
  require radii.size == sphere.size()

  diameters = sphere.diameters.map(ends => u32(diameter(radii, ends))).sorted()
  var lengths = [mean(diameters); band_count + 2]
  for band in 0..band_count {
    lengths[1 + band] =
      mean(diameters[band * diameters.size / band_count..(band + 1) * diameters.size / band_count])
  }

  lengths[1 + band_count] = taper(sphere, radii)
  Outline { lengths }
}

fn mean(lengths: [u32]) -> u32 {
  u32((lengths.sum(length => Int(length)) + lengths.size / 2) / lengths.size)
}

// A drop and an oval can have the same diameters. What tells them apart is how much opposite radii
// differ, beyond what lying off the scanner's center explains. This is its root mean square.
fn taper(sphere: Sphere, radii: [Radius]) -> u32 {
  imbalances =
    sphere.diameters.map(([a, b]) => (sphere.directions[a], F64(Int(radii[a]) - Int(radii[b]))))
  count = F64(imbalances.size)
  var offset = Vector { x: 0.0, y: 0.0, z: 0.0 }
  for (direction, imbalance) in imbalances {
    offset = offset.plus(direction.times(3.0 * imbalance / count))
  }

  squares = imbalances.sum(((direction, imbalance)) => (imbalance - offset.dot(direction)).powi(2))
  u32((squares / count).sqrt().round().to_int() else panic("the radii are finite"))
}
