// Shape classes. They're worked out in whole numbers, so every machine gives the same class.
import cli
import ./grid { Grid }
import ./scans { Radius }
import ./sphere { Level, Point, Sphere, corner_count, first_point, point_count }

// A catalog stores a class as its position in this table.
pub table Class | label: Str {
  round         | "round"
  semi_round    | "semi-round"
  semi_baroque  | "semi-baroque"
  baroque       | "baroque"
  circled       | "circled"
}

pub type Hundredths = Decimal(2)
pub type Percent = Hundredths where 0 <= it <= 100

pub data Thresholds {
  round: Percent = 2,          // a round pearl's diameter varies by under this percentage
  semi_round: Percent = 5,     // the same for semi-round
  semi_baroque: Percent = 12,  // the same for semi-baroque
  ring_depth: u16 = 40,        // a point is sunken if it dips by this many micrometers
  ring_share: Percent = 1,     // a circled pearl has over this percentage sunken
}
  where round <= semi_round <= semi_baroque,
    "--round, --semi-round and --semi-baroque have to be in rising order"

pub Thresholds is cli.Cli

pub fn Thresholds.as_options(self) -> Text {
  "--round {@round} --semi-round {@semi_round} --semi-baroque {@semi_baroque}"
    + " --ring-depth {@ring_depth} --ring-share {@ring_share}"
}

pub type Diameter = Int where 0 <= it <= 2 * scans.max_radius

// All that a class depends on.
pub data Measures { narrowest: Diameter, widest: Diameter, sunken: u32, probes: u32 }

pub inline fn diameter(radii: [Radius], ends: [Point; 2]) -> Diameter {
  Int(radii[ends[0]]) + Int(radii[ends[1]])
}

// Returns the range of the points at which rings are looked for. Those of level 4 are about a
// ring's width from their neighbors. Level 3 will do for a coarser scan, and the levels below can't
// show one.
pub fn probe_range(level: Level) -> (Size, Size) {
  if level < 3 { return (0, 0) }
  probed = min(level, 4)
  (first_point(probed), point_count(probed))
}

// Whether a point's radius is at least `depth` less than the mean of the two that it lies between.
pub inline fn is_sunken(sphere: Sphere, radii: [Radius], point: Size, depth: u16) -> Bool {
  [from, to] = sphere.butterflies[point - corner_count].ends
  Int(radii[from]) + Int(radii[to]) - 2 * Int(radii[point]) >= 2 * Int(depth)
}

pub fn measure(grid: Grid, radii: [Radius], ring_depth: u16) -> Measures {
  require radii.size == grid.sphere.size()
  claim every ends in grid.sphere.diameters {
    result.narrowest <= span(radii, ends) <= result.widest
  }

  claim any ends in grid.sphere.diameters { span(radii, ends) == result.narrowest }
  claim any ends in grid.sphere.diameters { span(radii, ends) == result.widest }
  spec probed = probe_range(grid.sphere.level)
  claim result.probes == probed.1 - probed.0
  claim result.sunken
    == range_list(probed.0, probed.1).count(point => dips_by(grid.sphere, radii, point, ring_depth))

  var narrowest: Diameter = 2 * scans.max_radius, widest: Diameter = 0
  for i, ends in grid.sphere.diameters {
    invariant i == 0 or any k in 0..i { span(radii, grid.sphere.diameters[k]) == narrowest }
    invariant i == 0 or any k in 0..i { span(radii, grid.sphere.diameters[k]) == widest }

    length = diameter(radii, ends)
    narrowest = min(narrowest, length)
    widest = max(widest, length)
  }

  (first, end) = probe_range(grid.sphere.level)
  var sunken = 0
  for point in first..end {
    sunken += Int(is_sunken(grid.sphere, radii, point, ring_depth))
  }

  Measures { narrowest, widest, sunken: u32(sunken), probes: u32(end - first) }
}

pub fn Measures.is_circled(self, thresholds: Thresholds) -> Bool {
  Int(@sunken) * 10_000 > thresholds.ring_share.units * Int(@probes)
}

// The variation is a share of the narrowest diameter, as in the trade.
fn Measures.varies_less_than(self, limit: Percent) -> Bool {
  (@widest - @narrowest) * 10_000 < limit.units * @narrowest
}

pub fn Measures.class(self, thresholds: Thresholds) -> Class {
  if @is_circled(thresholds) { return :circled }
  if @varies_less_than(thresholds.round) { return :round }
  if @varies_less_than(thresholds.semi_round) { return :semi_round }
  if @varies_less_than(thresholds.semi_baroque) { :semi_baroque } else { :baroque }
}

pub fn classify(grid: Grid, radii: [Radius], thresholds: Thresholds) -> Class {
  require radii.size == grid.sphere.size()
  claim never panics
  claim result == class_by_the_rules(grid, radii, thresholds)

  measure(grid, radii, thresholds.ring_depth).class(thresholds)
}

// ## The rules, as README.md and NOTES.md give them
// These call none of the code above, so that a slip in it can't change them too.

spec fn class_by_the_rules(grid: Grid, radii: [Radius], thresholds: Thresholds) -> Class {
  require radii.size == grid.sphere.size()

  if has_rings(grid, radii, thresholds) { return :circled }
  if varies_under(grid.sphere, radii, thresholds.round) { return :round }
  if varies_under(grid.sphere, radii, thresholds.semi_round) { return :semi_round }
  if varies_under(grid.sphere, radii, thresholds.semi_baroque) { :semi_baroque } else { :baroque }
}

// Level 3 adds the points from 162 to 641, and level 4 those from 642 to 2561.
spec fn has_rings(grid: Grid, radii: [Radius], thresholds: Thresholds) -> Bool {
  require radii.size == grid.sphere.size()

  if grid.sphere.level < 3 { return false }
  (first, end) = if grid.sphere.level == 3 { (162, 642) } else { (642, 2562) }
  sunken =
    range_list(first, end).count(point => dips_by(grid.sphere, radii, point, thresholds.ring_depth))
  100 * 100 * sunken > thresholds.ring_share.units * (end - first)
}

spec fn dips_by(sphere: Sphere, radii: [Radius], point: Int, depth: Int) -> Bool {
  require radii.size == sphere.size(), corner_count <= point < radii.size

  [from, to] = sphere.butterflies[point - corner_count].ends
  2 * (Int(radii[point]) + depth) <= Int(radii[from]) + Int(radii[to])
}

// Whether no diameter is longer than another by that percentage or more.
spec fn varies_under(sphere: Sphere, radii: [Radius], limit: Percent) -> Bool {
  require radii.size == sphere.size()

  every long in sphere.diameters {
    every short in sphere.diameters {
      100 * 100 * span(radii, long) < (100 * 100 + limit.units) * span(radii, short)
    }
  }
}

spec fn span(radii: [Radius], ends: [Point; 2]) -> Int {
  require ends[0] < radii.size, ends[1] < radii.size

  Int(radii[ends[0]]) + Int(radii[ends[1]])
}
