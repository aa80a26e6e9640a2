// One pearl as bytes. A varint is an unsigned LEB128, and other numbers are little-endian.
//
//   coarse   the tolerance that was used (varint), the base radius (2 bytes), the coarse stream
//   detail   the number of touch-ups (varint), each one's point (varint) and radius (2 bytes), and
//            the detail stream
//
// That tolerance only sets the size of the steps. A record that was lightened may be further than
// that from its scan, so it's the catalog's tolerance that says how far.
import cursor { Cursor }
import leb128
import ./entropy
import ./facts { Facts }
import ./grid { Grid }
import ./scans { Radius }
import ./shapes { Class, Measures, Thresholds, classify, marks_agree, measure }
import ./sphere { Level, Sphere }
import ./touch_ups { TouchUp, applied }
import ./wavelet { Tolerance, Wavelets, is_within }

// The class and the facts are the scan's own. A record from an old catalog has no facts.
pub data Record { class: Class, facts: Facts?, coarse: List<u8>, detail: List<u8> }

fn Record.size(self) -> Int { @coarse.size + @detail.size }

// The part of a record that gives its radii.
data Encoded { coarse: List<u8>, detail: List<u8> }

// Whether a record keeps all that a catalog promises of a scan.
pub spec fn is_faithful(
  grid: Grid,
  record: Record,
  scan: [Radius],
  tolerance: Int,
  thresholds: Thresholds,
) -> Bool {
  scan.size == grid.sphere.size()
    and record.class == classify(grid, scan, thresholds)
    and record.facts == facts.grade(grid, scan, thresholds).1
    and unpack(grid.sphere, record.coarse, record.detail) is some(radii)
    and is_within(radii, scan, tolerance)
    and classify(grid, radii, thresholds) == record.class
    and marks_agree(grid, radii, scan, thresholds)
}

// Every record is decoded from its bytes and compared with the scan before it's returned. That's
// proved never to fail, and it's kept because a farm may throw its scans away.
pub fn pack(grid: Grid, scan: [Radius], tolerance: Tolerance, thresholds: Thresholds) -> Record {
  require scan.size == grid.sphere.size()
  claim never panics
  claim terminates
  claim is_faithful(grid, result, scan, tolerance, thresholds)

  wanted = measure(grid, scan, thresholds)
  class = wanted.class(thresholds)
  Encoded { coarse, detail } = propose(grid, scan, wanted, tolerance, thresholds)
  radii = unpack(grid.sphere, coarse, detail) else panic("a new record can be read")
  if worst_error(radii, scan) > tolerance { panic("a new record is within the tolerance") }
  found = measure(grid, radii, thresholds)
  if found.class(thresholds) != class { panic("a new record keeps its class") }
  if not found.has_as_many_marks(wanted) { panic("a new record keeps its rings and dimples") }
  Record { class, facts: Facts(grid, scan, wanted), coarse, detail }
}

// Returns a record of the same pearl whose radii are within `slack` of this one's, or none if this
// one can't be read. The class and the facts stay the scan's, since the radii would give others.
pub fn lighten(grid: Grid, stored: Record, slack: Tolerance, thresholds: Thresholds) -> Record? {
  claim never panics
  claim terminates
  claim (result is none) == (unpack(grid.sphere, stored.coarse, stored.detail) is none)
  claim if result is some(lighter) {
    lighter.class == stored.class
      and lighter.facts == stored.facts
      and lighter.size() <= stored.size()
  }

  // The scan is gone, so this is about any scan that the record could have come from.
  claim every scan: List<Radius> {
    every tolerance: Tolerance {
      if is_faithful(grid, stored, scan, tolerance, thresholds) {
        result is some(lighter) and is_faithful(grid, lighter, scan, tolerance + slack, thresholds)
      }
    }
  }

  radii = try unpack(grid.sphere, stored.coarse, stored.detail)
  repacked = pack(grid, radii, slack, thresholds)

  // With little slack, following the old radii costs more than storing them did.
  if repacked.size() >= stored.size() { return stored }
  Record { ..stored, coarse: repacked.coarse, detail: repacked.detail }
}

fn worst_error(radii: [Radius], scan: [Radius]) -> u16 {
  require radii.size == scan.size
  claim is_within(radii, scan, result)
  claim result == 0 or any i in 0..scan.size { (Int(radii[i]) - Int(scan[i])).abs() == result }

  var worst = u16(0)
  for i, radius in radii {
    // The worst error is one that occurs, so the check can't refuse a good record.
    invariant worst == 0 or any k in 0..i { (Int(radii[k]) - Int(scan[k])).abs() == worst }

    worst = max(worst, max(radius, scan[i]) - min(radius, scan[i]))
  }

  worst
}

// Halves the tolerance until a few touch-ups keep the class and the numbers of rings and dimples.
// At 0 nothing is lost, so none are needed.
fn propose(
  grid: Grid,
  scan: [Radius],
  wanted: Measures,
  loosest: Tolerance,
  thresholds: Thresholds,
) -> Encoded {
  require scan.size == grid.sphere.size()
  proved require wanted == measure(grid, scan, thresholds)
  claim unpack(grid.sphere, result.coarse, result.detail) is some(radii)
    and is_within(radii, scan, loosest)
    and classify(grid, radii, thresholds) == classify(grid, scan, thresholds)
    and marks_agree(grid, radii, scan, thresholds)

  var tolerance = loosest
  loop {
    decreases tolerance

    (wavelets, decoded) = wavelet.analyze(grid.sphere, scan, tolerance)
    if touch_ups.find(grid, scan, wanted, decoded, thresholds) is some(exact) {
      return write(grid.sphere, wavelets, exact)
    }

    if tolerance == 0 { panic("an exact copy has the scan's measures") }
    tolerance /= 2
  }
}

fn write(sphere: Sphere, take wavelets: Wavelets, exact: [TouchUp]) -> Encoded {
  proved require wavelets.scan_level == sphere.level, wavelets.corrections.size == sphere.size()
  proved require every touch_up in exact { touch_up.point < sphere.size() }
  claim unpack(sphere, result.coarse, result.detail) is some(radii)
    and radii == applied(wavelet.synthesize(sphere, wavelets), exact)

  var coarse = List<u8>(), detail = List<u8>()
  leb128.put(edit coarse, wavelets.tolerance)
  coarse.put_le16(wavelets.base)
  put_touch_ups(edit detail, exact)
  streams = entropy.encode(sphere, take wavelets.corrections)
  Encoded { coarse: coarse + streams.coarse, detail: detail + streams.detail }
}

fn put_touch_ups(edit out: List<u8>, exact: [TouchUp]) {
  claim out == old out + touch_ups_bytes(exact)

  leb128.put(edit out, u64(exact.size))
  for i, touch_up in exact {
    invariant out == old out + leb128.encoding(exact.size) + exact[..i].flat_map(touch_up_bytes)

    leb128.put(edit out, touch_up.point)
    out.put_le16(touch_up.radius)
  }
}

// Returns every radius, or none if the bytes aren't a record for this sphere. They may come from
// anyone.
pub fn unpack(sphere: Sphere, coarse: [u8], detail: [u8]) -> List<Radius>? {
  claim never panics
  claim terminates
  claim if result is some(radii) { radii.size == sphere.size() }

  // What `write` wrote comes back as its wavelets' radii, with its touch-ups applied.
  claim every written: List<TouchUp> {
    if detail.starts_with(touch_ups_bytes(written))
        and (every touch_up in written { touch_up.point < sphere.size() })
        and decode(sphere, sphere.level, coarse, detail[touch_ups_bytes(written).size..])
          is some(smooth) {
      result is some(radii) and radii == applied(smooth, written)
    }
  }

  var input = cursor.new(detail)
  exact = try read_touch_ups(edit input)
  var radii = try decode(sphere, sphere.level, coarse, input.rest)
  spec smooth = radii
  for i, touch_up in exact {
    invariant radii == applied(smooth, exact[..i])

    if touch_up.point >= radii.size { return none }
    radii[touch_up.point] = touch_up.radius
  }

  radii
}

// Returns the radii of the coarse levels, which need none of the detail.
pub fn unpack_coarse(sphere: Sphere, scan_level: Level, coarse: [u8]) -> List<Radius>? {
  require sphere.level == entropy.coarse_level(scan_level)
  claim never panics
  claim terminates
  claim if result is some(radii) { radii.size == sphere.size() }

  decode(sphere, scan_level, coarse, [])
}

fn decode(sphere: Sphere, scan_level: Level, coarse: [u8], detail_stream: [u8]) -> List<Radius>? {
  claim if result is some(radii) { radii.size == sphere.size() }
  claim every tolerance: Tolerance {
    every base: Radius {
      header = header_bytes(tolerance, base)
      if coarse.starts_with(header) {
        corrections = entropy.decode(sphere, coarse[header.size..], detail_stream)
        result
          == some(wavelet.synthesize(sphere, Wavelets { scan_level, tolerance, base, corrections }))
      }
    }
  }

  var input = cursor.new(coarse)
  tolerance = try u16.of(input.varint() catch _ { return none })
  base = try read_radius(edit input)
  corrections = entropy.decode(sphere, input.rest, detail_stream)
  wavelet.synthesize(sphere, Wavelets { scan_level, tolerance, base, corrections })
}

fn read_touch_ups(edit input: Cursor) -> List<TouchUp>? {
  claim every written: List<TouchUp> {
    if (old input.rest).starts_with(touch_ups_bytes(written)) {
      result == some(written) and old input.rest == touch_ups_bytes(written) + input.rest
    }
  }

  count = input.varint_size() catch _ { return none }
  var exact = List<TouchUp>()
  for i in 0..count {
    invariant every written: List<TouchUp> {
      if (old input.rest).starts_with(touch_ups_bytes(written)) {
        count == written.size
          and exact == written[..i]
          and old input.rest
            == leb128.encoding(count) + written[..i].flat_map(touch_up_bytes) + input.rest
      }
    }

    exact.push(try read_touch_up(edit input))
  }

  exact
}

fn read_touch_up(edit input: Cursor) -> TouchUp? {
  claim every written: TouchUp {
    if (old input.rest).starts_with(touch_up_bytes(written)) {
      result == some(written) and old input.rest == touch_up_bytes(written) + input.rest
    }
  }

  point = try u32.of(input.varint() catch _ { return none })
  TouchUp { point, radius: try read_radius(edit input) }
}

fn read_radius(edit input: Cursor) -> Radius? {
  Radius.of(input.le16() catch _ { return none })
}

// ## The bytes of a record's parts, for proofs

spec fn header_bytes(tolerance: Tolerance, base: Radius) -> [u8] {
  leb128.encoding(tolerance) + radius_bytes(base)
}

spec fn touch_ups_bytes(exact: [TouchUp]) -> [u8] {
  leb128.encoding(exact.size) + exact.flat_map(touch_up_bytes)
}

spec fn touch_up_bytes(touch_up: TouchUp) -> [u8] {
  leb128.encoding(touch_up.point) + radius_bytes(touch_up.radius)
}

spec fn radius_bytes(radius: Radius) -> [u8] { [u8.wrap(radius), u8.wrap(radius >> 8)] }
