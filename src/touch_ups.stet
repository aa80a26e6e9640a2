// Extra detail for a pearl near a threshold. A class usually hangs on a few points, so storing
// those exactly is much cheaper than a tighter tolerance for the whole pearl.
import ./grid { Grid }
import ./scans { Radius }
import ./shapes { Measures, Thresholds, classify, diameter, is_sunken, measure }
import ./sphere { Point, Sphere, corner_count }

// A point whose radius is stored exactly. It doesn't affect any prediction.
pub data TouchUp { point: Point, radius: Radius }

// Returns the radii with the touch-ups applied, in order.
pub spec fn applied(radii: [Radius], touch_ups: [TouchUp]) -> [Radius] {
  claim result.size == radii.size

  last = touch_ups.last() else return radii
  before = applied(radii, touch_ups[..touch_ups.size - 1])
  if last.point < before.size { before.with_item_at(last.point, last.radius) } else { before }
}

// Beyond this many, halving the tolerance costs about as much.
const max_rounds = 16

// Returns the touch-ups that give `decoded` the scan's class, or none if a few won't do it.
pub fn find(
  grid: Grid,
  scan: [Radius],
  take decoded: List<Radius>,
  thresholds: Thresholds,
) -> List<TouchUp>? {
  require scan.size == grid.sphere.size(), decoded.size == grid.sphere.size()
  claim never panics
  claim terminates
  claim if decoded == scan { result is not none }
  claim if result is some(exact) {
    radii = applied(decoded, exact)
    (every touch_up in exact { touch_up.point < scan.size })
      and (every i in 0..scan.size { radii[i] == decoded[i] or radii[i] == scan[i] })
      and classify(grid, radii, thresholds) == classify(grid, scan, thresholds)
  }

  spec given = decoded
  wanted = measure(grid, scan, thresholds.ring_depth)
  var touch_ups = List<TouchUp>()
  for round in 0..max_rounds + 1 {
    invariant round == 0 or given != scan
    invariant if round == 0 { decoded == given }
    invariant decoded == applied(given, touch_ups)
    invariant every touch_up in touch_ups { touch_up.point < scan.size }
    invariant every i in 0..scan.size { decoded[i] == given[i] or decoded[i] == scan[i] }

    found = measure(grid, decoded, thresholds.ring_depth)
    if found.class(thresholds) == wanted.class(thresholds) { return touch_ups }
    for point in culprits(grid, scan, decoded, wanted, found, thresholds) {
      invariant decoded == applied(given, touch_ups)
      invariant every touch_up in touch_ups { touch_up.point < scan.size }
      invariant every i in 0..scan.size { decoded[i] == given[i] or decoded[i] == scan[i] }

      if decoded[point] == scan[point] { continue }
      decoded[point] = scan[point]
      touch_ups.push(TouchUp { point, radius: scan[point] })
    }
  }

  none
}

// Returns some points that are to blame for a wrong class.
fn culprits(
  grid: Grid,
  scan: [Radius],
  decoded: [Radius],
  wanted: Measures,
  found: Measures,
  thresholds: Thresholds,
) -> List<Point> {
  proved require scan.size == grid.sphere.size(), decoded.size == grid.sphere.size()
  claim every point in result { point < grid.sphere.size() }

  if wanted.is_circled(thresholds) != found.is_circled(thresholds) {
    if wanted.is_circled(thresholds) {
      probe_sunken_only_in(grid.sphere, scan, decoded, thresholds.ring_depth)
    } else {
      probe_sunken_only_in(grid.sphere, decoded, scan, thresholds.ring_depth)
    }
  } else if Int(found.class(thresholds)) < Int(wanted.class(thresholds)) {
    extremes(grid.sphere, scan)  // The decoded pearl is too round.
  } else {
    extremes(grid.sphere, decoded)
  }
}

// Returns a probe that's sunken in `radii` and not in `other`, with the two points that it lies
// between.
fn probe_sunken_only_in(
  sphere: Sphere,
  radii: [Radius],
  other: [Radius],
  depth: u16,
) -> List<Point> {
  (first, end) = shapes.probe_range(sphere.level)
  for point in first..end {
    if is_sunken(sphere, radii, point, depth) and not is_sunken(sphere, other, point, depth) {
      [from, to] = sphere.butterflies[point - corner_count].ends
      return [u32(point), from, to]
    }
  }

  panic("`radii` has more sunken probes than `other`")
}

// Returns the ends of the narrowest diameter and of the widest.
fn extremes(sphere: Sphere, radii: [Radius]) -> List<Point> {
  [a, b] =
    sphere.diameters.min_by(ends => diameter(radii, ends)) else panic("a sphere has diameters")
  [c, d] =
    sphere.diameters.max_by(ends => diameter(radii, ends)) else panic("a sphere has diameters")
  [a, b, c, d]
}
