// Shape classes. They're worked out in whole numbers, so every machine gives the same class.
import cli
import ./scans { Radius }
import ./sphere { Level, Point, Sphere, corner_count, first_point, point_count }

// A catalog stores a class as its position in this table.
pub table Class | label: Str {
  round         | "round"
  semi_round    | "semi-round"
  semi_baroque  | "semi-baroque"
  baroque       | "baroque"
  circled       | "circled"
}

pub type Hundredths = Decimal(2)
pub type Percent = Hundredths where 0 <= it <= 100

pub data Thresholds {
  round: Percent = 2,          // a round pearl's diameter varies by under this percentage
  semi_round: Percent = 5,     // the same for semi-round
  semi_baroque: Percent = 12,  // the same for semi-baroque
  ring_depth: u16 = 40,        // a point is sunken if it dips by this many micrometers
  ring_share: Percent = 1,     // a circled pearl has over this percentage sunken
}
  where round <= semi_round <= semi_baroque,
    "--round, --semi-round and --semi-baroque have to be in rising order"

pub Thresholds is cli.Cli

pub fn Thresholds.as_options(self) -> Text {
  "--round {@round} --semi-round {@semi_round} --semi-baroque {@semi_baroque}"
    + " --ring-depth {@ring_depth} --ring-share {@ring_share}"
}

pub type Diameter = Int where 0 <= it <= 2 * scans.max_radius

// All that a class depends on.
pub data Measures { narrowest: Diameter, widest: Diameter, sunken: u32, probes: u32 }

pub inline fn diameter(radii: [Radius], ends: [Point; 2]) -> Diameter {
  Int(radii[ends[0]]) + Int(radii[ends[1]])
}

// Returns the range of the points at which rings are looked for. Those of level 4 are about a
// ring's width from their neighbors. Level 3 will do for a coarser scan, and the levels below can't
// show one.
pub fn probe_range(level: Level) -> (Size, Size) {
  if level < 3 { return (0, 0) }
  probed = min(level, 4)
  (first_point(probed), point_count(probed))
}

// Whether a point's radius is at least `depth` less than the mean of the two that it lies between.
pub inline fn is_sunken(sphere: Sphere, radii: [Radius], point: Size, depth: u16) -> Bool {
  [from, to] = sphere.butterflies[point - corner_count].ends
  Int(radii[from]) + Int(radii[to]) - 2 * Int(radii[point]) >= 2 * Int(depth)
}

pub fn measure(sphere: Sphere, radii: [Radius], ring_depth: u16) -> Measures {
  require radii.size == sphere.size()

  var narrowest: Diameter = 2 * scans.max_radius, widest: Diameter = 0
  for ends in sphere.diameters {
    length = diameter(radii, ends)
    narrowest = min(narrowest, length)
    widest = max(widest, length)
  }

  (first, end) = probe_range(sphere.level)
  var sunken = 0
  for point in first..end { sunken += Int(is_sunken(sphere, radii, point, ring_depth)) }
  Measures { narrowest, widest, sunken: u32(sunken), probes: u32(end - first) }
}

pub fn Measures.is_circled(self, thresholds: Thresholds) -> Bool {
  Int(@sunken) * 10_000 > thresholds.ring_share.units * Int(@probes)
}

// The variation is a share of the narrowest diameter, as in the trade.
fn Measures.varies_less_than(self, limit: Percent) -> Bool {
  (@widest - @narrowest) * 10_000 < limit.units * @narrowest
}

pub fn Measures.class(self, thresholds: Thresholds) -> Class {
  if @is_circled(thresholds) { return :circled }
  if @varies_less_than(thresholds.round) { return :round }
  if @varies_less_than(thresholds.semi_round) { return :semi_round }
  if @varies_less_than(thresholds.semi_baroque) { :semi_baroque } else { :baroque }
}

pub fn classify(sphere: Sphere, radii: [Radius], thresholds: Thresholds) -> Class {
  measure(sphere, radii, thresholds.ring_depth).class(thresholds)
}
