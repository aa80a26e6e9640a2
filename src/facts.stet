// What a buyer orders by, apart from the class.
import ./grid { Grid, finest_judged }
import ./grooves
import ./scans { Radius }
import ./shapes { Class, Diameter, Hundredths, Measures, Thresholds, diameter, span }
import ./sphere { Point }

// A diameter in millimeters, rounded down.
pub type Width = Hundredths where 0 <= it <= 131.07

pub data Facts { size: Width, length: Width, rings: u16, dimples: u16 }

// Returns all that a sheet says of a scan.
pub fn grade(grid: Grid, radii: [Radius], thresholds: Thresholds) -> (Class, Facts) {
  require radii.size == grid.sphere.size()
  claim never panics
  claim result.0 == shapes.classify(grid, radii, thresholds)
  claim has_size(
    grid,
    radii,
    grooves.sunken_points(grid, radii, thresholds.ring_depth),
    result.1.size,
  )
  claim has_length(grid, radii, result.1.length)
  claim result.1.rings == grooves.ring_count(grid, radii, thresholds.ring_depth)
  claim result.1.dimples
    == grooves.dimple_count(grid, radii, thresholds.ring_depth, thresholds.dimple_depth)

  // No buyer is promised more than the pearl's widest diameter.
  claim result.1.size <= result.1.length

  measures = shapes.measure(grid, radii, thresholds)
  (measures.class(thresholds), Facts(grid, radii, measures))
}

pub fn Facts.new(grid: Grid, radii: [Radius], measures: Measures) -> Facts {
  proved require radii.size == grid.sphere.size(), measures.dips.fit(grid)
  claim has_size(grid, radii, measures.dips.sunken, result.size)
  claim has_length(grid, radii, result.length)
  claim result.size <= result.length
  claim result.rings == measures.dips.rings.size and result.dimples == measures.dips.dimples.size

  dips = measures.dips

  // Diameters come coarsest first, so these are those of level 5 at the finest.
  diameters = grid.sphere.diameters.first_items(sphere.point_count(finest_judged) / 2)
  var narrowest: Diameter = 2 * scans.max_radius, widest: Diameter = 0, clear: Diameter? = none
  for i, ends in diameters {
    invariant every k in 0..i { narrowest <= span(radii, diameters[k]) <= widest }
    invariant i == 0 or any k in 0..i { span(radii, diameters[k]) == narrowest }

    // The widest is one that occurs too.
    invariant i == 0 or any k in 0..i { span(radii, diameters[k]) == widest }
    invariant every k in 0..i {
      if is_clear(dips.sunken, diameters[k]) {
        clear is some(least) and least <= span(radii, diameters[k])
      }
    }

    invariant if clear is some(least) {
      any k in 0..i {
        is_clear(dips.sunken, diameters[k]) and span(radii, diameters[k]) == least
      }
    }

    length = diameter(radii, ends)
    narrowest = min(narrowest, length)
    widest = max(widest, length)

    // Calipers bridge a hollow. Below level 3 no point is judged, so none is sunken.
    if not ends.any(end => dips.sunken.get(end) == true) { clear = min(clear else length, length) }
  }

  Facts {
    size: width(clear else narrowest),
    length: width(widest),
    rings: u16(dips.rings.size),
    dimples: u16(dips.dimples.size),
  }
}

fn width(micrometers: Diameter) -> Width { Hundredths.units(micrometers / 10) }

// ## The rules, as README.md gives them
// These call none of the code above, so that a slip in it can't change them too.

spec fn has_size(grid: Grid, radii: [Radius], sunken: [Bool], size: Width) -> Bool {
  require radii.size == grid.sphere.size()

  diameters = measured_diameters(grid)
  has_clear = any ends in diameters { is_clear(sunken, ends) }
  (every ends in diameters {
    if is_clear(sunken, ends) or not has_clear { 10 * size.units <= span(radii, ends) }
  })
    and any ends in diameters {
      (is_clear(sunken, ends) or not has_clear) and span(radii, ends) < 10 * (size.units + 1)
    }
}

spec fn has_length(grid: Grid, radii: [Radius], length: Width) -> Bool {
  require radii.size == grid.sphere.size()

  diameters = measured_diameters(grid)
  (every ends in diameters { span(radii, ends) < 10 * (length.units + 1) })
    and any ends in diameters { 10 * length.units <= span(radii, ends) }
}

spec fn measured_diameters(grid: Grid) -> [[Point; 2]] {
  grid.sphere.diameters[..min(grid.sphere.diameters.size, 5121)]
}

spec fn is_clear(sunken: [Bool], ends: [Point; 2]) -> Bool {
  every end in ends { end >= sunken.size or not sunken[end] }
}
