// One pearl as bytes. A varint is an unsigned LEB128, and other numbers are little-endian.
//
//   coarse   the tolerance that was used (varint), the base radius (2 bytes), the coarse stream
//   detail   the number of touch-ups (varint), each one's point (varint) and radius (2 bytes), and
//            the detail stream
import cursor { Cursor }
import leb128
import ./entropy
import ./scans { Radius }
import ./shapes { Class, Thresholds, classify }
import ./sphere { Level, Sphere }
import ./touch_ups { TouchUp }
import ./wavelet { Tolerance, Wavelets, is_within }

pub data Record { class: Class, coarse: List<u8>, detail: List<u8> }

// Every record is decoded from its bytes and compared with the scan before it's returned.
pub fn pack(
  sphere: Sphere,
  scan: [Radius],
  tolerance: Tolerance,
  thresholds: Thresholds,
) -> Record {
  require scan.size == sphere.size()
  claim result.class == classify(sphere, scan, thresholds)
  claim unpack(sphere, result.coarse, result.detail) is some(radii)
    and is_within(radii, scan, tolerance)
    and classify(sphere, radii, thresholds) == result.class

  record = propose(sphere, scan, tolerance, thresholds)
  radii = unpack(sphere, record.coarse, record.detail) else panic("a new record can be read")
  if worst_error(radii, scan) > tolerance { panic("a new record is within the tolerance") }
  if classify(sphere, radii, thresholds) != record.class { panic("a new record keeps its class") }
  record
}

fn worst_error(radii: [Radius], scan: [Radius]) -> u16 {
  require radii.size == scan.size
  claim is_within(radii, scan, result)

  var worst = u16(0)
  for i, radius in radii {
    worst = max(worst, max(radius, scan[i]) - min(radius, scan[i]))
  }

  worst
}

// Halves the tolerance until a few touch-ups keep the class. At 0 nothing is lost, so none are
// needed.
fn propose(sphere: Sphere, scan: [Radius], loosest: Tolerance, thresholds: Thresholds) -> Record {
  class = classify(sphere, scan, thresholds)
  var tolerance = loosest
  loop {
    (wavelets, decoded) = wavelet.analyze(sphere, scan, tolerance)
    if touch_ups.find(sphere, scan, decoded, thresholds) is some(exact) {
      return write(sphere, class, wavelets, exact)
    }

    if tolerance == 0 { panic("an exact copy has the scan's class") }
    tolerance /= 2
  }
}

fn write(sphere: Sphere, class: Class, take wavelets: Wavelets, exact: [TouchUp]) -> Record {
  var coarse = List<u8>(), detail = List<u8>()
  leb128.put(edit coarse, wavelets.tolerance)
  coarse.put_le16(wavelets.base)
  leb128.put(edit detail, u64(exact.size))
  for touch_up in exact {
    leb128.put(edit detail, touch_up.point)
    detail.put_le16(touch_up.radius)
  }

  streams = entropy.encode(sphere, take wavelets.corrections)
  Record { class, coarse: coarse + streams.coarse, detail: detail + streams.detail }
}

// Returns every radius, or none if the bytes aren't a record for this sphere. They may come from
// anyone.
pub fn unpack(sphere: Sphere, coarse: [u8], detail: [u8]) -> List<Radius>? {
  claim never panics
  claim terminates
  claim if result is some(radii) { radii.size == sphere.size() }

  var input = cursor.new(detail)
  exact = try read_touch_ups(edit input)
  var radii = try decode(sphere, sphere.level, coarse, input.rest)
  for touch_up in exact {
    if touch_up.point >= radii.size { return none }
    radii[touch_up.point] = touch_up.radius
  }

  radii
}

// Returns the radii of the coarse levels, which need none of the detail.
pub fn unpack_coarse(sphere: Sphere, scan_level: Level, coarse: [u8]) -> List<Radius>? {
  require sphere.level == entropy.coarse_level(scan_level)
  claim never panics
  claim terminates
  claim if result is some(radii) { radii.size == sphere.size() }

  decode(sphere, scan_level, coarse, [])
}

fn decode(sphere: Sphere, scan_level: Level, coarse: [u8], detail_stream: [u8]) -> List<Radius>? {
  var input = cursor.new(coarse)
  tolerance = try u16.of(input.varint() catch _ { return none })
  base = try read_radius(edit input)
  corrections = entropy.decode(sphere, input.rest, detail_stream)
  wavelet.synthesize(sphere, Wavelets { scan_level, tolerance, base, corrections })
}

fn read_touch_ups(edit input: Cursor) -> List<TouchUp>? {
  count = input.varint_size() catch _ { return none }
  var exact = List<TouchUp>()
  for _ in 0..count {
    point = try u32.of(input.varint() catch _ { return none })
    exact.push(TouchUp { point, radius: try read_radius(edit input) })
  }

  exact
}

fn read_radius(edit input: Cursor) -> Radius? {
  Radius.of(input.le16() catch _ { return none })
}
