// Extra detail for a pearl near a threshold. A class, a ring or a dimple usually hangs on a few
// points, so storing those exactly is much cheaper than a tighter tolerance for the whole pearl.
import ./grid { Grid }
import ./grooves { Dips, Hollow, are_judged, is_below_rim }
import ./scans { Radius }
import ./shapes { Measures, Thresholds, classify, diameter, marks_agree, measure }
import ./sphere { Point, Sphere }

// A point whose radius is stored exactly. It doesn't affect any prediction.
pub data TouchUp { point: Point, radius: Radius }

// Returns the radii with the touch-ups applied, in order.
pub spec fn applied(radii: [Radius], touch_ups: [TouchUp]) -> [Radius] {
  claim result.size == radii.size

  last = touch_ups.last() else return radii
  before = applied(radii, touch_ups[..touch_ups.size - 1])
  if last.point < before.size { before.with_item_at(last.point, last.radius) } else { before }
}

// Beyond these, halving the tolerance costs about as much.
const max_rounds = 16
const max_touch_ups = 64

// A mark often comes right before all its points do.
const mark_points_per_round = 4

// Returns the touch-ups that give `decoded` the class of the scan, whose measures are `wanted`, and
// as many rings and dimples. It returns none if a few won't do it.
pub fn find(
  grid: Grid,
  scan: [Radius],
  wanted: Measures,
  take decoded: List<Radius>,
  thresholds: Thresholds,
) -> List<TouchUp>? {
  require scan.size == grid.sphere.size(), decoded.size == grid.sphere.size()
  proved require wanted == measure(grid, scan, thresholds)
  claim never panics
  claim terminates
  claim if decoded == scan { result is not none }
  claim if result is some(exact) {
    radii = applied(decoded, exact)
    (every touch_up in exact { touch_up.point < scan.size })
      and (every i in 0..scan.size { radii[i] == decoded[i] or radii[i] == scan[i] })
      and classify(grid, radii, thresholds) == classify(grid, scan, thresholds)
      and marks_agree(grid, radii, scan, thresholds)
  }

  spec given = decoded
  var touch_ups = List<TouchUp>()
  for round in 0..max_rounds + 1 {
    invariant round == 0 or given != scan
    invariant decoded == applied(given, touch_ups)
    invariant every touch_up in touch_ups { touch_up.point < scan.size }
    invariant every i in 0..scan.size { decoded[i] == given[i] or decoded[i] == scan[i] }

    found = measure(grid, decoded, thresholds)
    blamed = if found.class(thresholds) != wanted.class(thresholds) {
      culprits(grid, scan, decoded, wanted, found, thresholds)
    } else if not found.has_as_many_marks(wanted) {
      mark_culprits(grid, scan, decoded, wanted.dips, found.dips, thresholds)
    } else {
      return touch_ups
    }

    if blamed.is_empty() { break }
    for point in blamed {
      if decoded[point] == scan[point] { continue }
      decoded[point] = scan[point]
      touch_ups.push(TouchUp { point, radius: scan[point] })
    }

    if touch_ups.size > max_touch_ups { break }
  }

  none
}

// Returns some points that are to blame for a wrong class.
fn culprits(
  grid: Grid,
  scan: [Radius],
  decoded: [Radius],
  wanted: Measures,
  found: Measures,
  thresholds: Thresholds,
) -> List<Point> {
  proved require scan.size == grid.sphere.size(), decoded.size == grid.sphere.size()
  proved require wanted.dips.fit(grid), found.dips.fit(grid)
  claim every point in result { point < grid.sphere.size() }

  surplus = found.groove_surplus(thresholds)
  if wanted.is_circled(thresholds) and not found.is_circled(thresholds) {
    disputed_dips(grid, wanted.dips.in_groove, scan, decoded, thresholds.ring_depth, 1 - surplus)
  } else if found.is_circled(thresholds) and not wanted.is_circled(thresholds) {
    disputed_dips(grid, found.dips.in_groove, decoded, scan, thresholds.ring_depth, surplus)
  } else if Int(found.class(thresholds)) < Int(wanted.class(thresholds)) {
    extremes(grid.sphere, scan)  // The decoded pearl is too round.
  } else {
    extremes(grid.sphere, decoded)
  }
}

// Returns some points that are to blame for a wrong number of rings or dimples.
fn mark_culprits(
  grid: Grid,
  scan: [Radius],
  decoded: [Radius],
  wanted: Dips,
  found: Dips,
  thresholds: Thresholds,
) -> List<Point> {
  proved require scan.size == grid.sphere.size(), decoded.size == grid.sphere.size()
  proved require wanted.fit(grid), found.fit(grid)
  claim every point in result { point < grid.sphere.size() }

  (ring_depth, dimple_depth) = (thresholds.ring_depth, thresholds.applied_dimple_depth())
  if wanted.rings.size > found.rings.size {
    disputed_marks(grid, wanted.rings, found.rings, scan, decoded, ring_depth)
  } else if found.rings.size > wanted.rings.size {
    disputed_marks(grid, found.rings, wanted.rings, decoded, scan, ring_depth)
  } else if wanted.dimples.size > found.dimples.size {
    disputed_marks(grid, wanted.dimples, found.dimples, scan, decoded, dimple_depth)
  } else {
    disputed_marks(grid, found.dimples, wanted.dimples, decoded, scan, dimple_depth)
  }
}

// Blames a few points of the marks that `radii` has and `other` lacks. Marks that have only split
// or merged are rarer, and are left to a tighter tolerance.
fn disputed_marks(
  grid: Grid,
  marks: [Hollow],
  other_marks: [Hollow],
  radii: [Radius],
  other: [Radius],
  min_dip: u16,
) -> List<Point> {
  proved require radii.size == grid.sphere.size(), other.size == radii.size
  proved require are_judged(grid, marks), are_judged(grid, other_marks)
  claim every point in result { point < radii.size }

  var is_shared = List.filled(grid.neighborhoods.size, false), suspects = copy is_shared
  for mark in other_marks {
    for point in mark { is_shared[point] = true }
  }

  for mark in marks {
    if mark.any(point => is_shared[point]) { continue }
    for point in mark { suspects[point] = is_below_rim(grid, radii, point, min_dip) }
  }

  disputed_dips(grid, suspects, radii, other, min_dip, mark_points_per_round)
}

// Finds up to `count` suspects, which dip by `min_dip` in `radii`, that don't in `other`. For each,
// it returns the point itself if that's higher in `other`, or else the one on its rim that has
// dropped the most.
fn disputed_dips(
  grid: Grid,
  suspects: [Bool],
  radii: [Radius],
  other: [Radius],
  min_dip: u16,
  count: Int,
) -> List<Point> {
  proved require radii.size == grid.sphere.size(), other.size == radii.size
  proved require suspects.size == grid.neighborhoods.size
  claim never panics
  claim every point in result { point < radii.size }

  var blamed = List<Point>()
  for point, is_suspect in suspects {
    if blamed.size >= count { break }
    if not is_suspect or is_below_rim(grid, other, point, min_dip) { continue }
    rim = grid.neighborhoods[point].rim.points()
    if other[point] > radii[point] {
      blamed.push(u32(point))
    } else if rim.max_by(at => Int(radii[at]) - Int(other[at])) is some(lowered) {
      blamed.push(lowered)
    }
  }

  blamed
}

// Returns the ends of the narrowest diameter and of the widest.
fn extremes(sphere: Sphere, radii: [Radius]) -> List<Point> {
  [a, b] =
    sphere.diameters.min_by(ends => diameter(radii, ends)) else panic("a sphere has diameters")
  [c, d] =
    sphere.diameters.max_by(ends => diameter(radii, ends)) else panic("a sphere has diameters")
  [a, b, c, d]
}
