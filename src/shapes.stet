// Shape classes. None depends on rounding, so every machine gives the same class.
import cli
import ./grid { Grid }
import ./grooves { Dips }
import ./scans { Radius }
import ./sphere { Point, Sphere }

// A catalog stores a class as its position in this table.
pub table Class | label: Str {
  round         | "round"
  semi_round    | "semi-round"
  semi_baroque  | "semi-baroque"
  baroque       | "baroque"
  circled       | "circled"
}

pub Class is Shown {
  fn text(self) -> Text { @label }
}

pub Class is FromText {
  misfit = "has to be round, semi-round, semi-baroque, baroque or circled"

  fn read(text: Str) -> Class? { Class.all.first_where(class => class.label == text) }
}

pub type Hundredths = Decimal(2)
pub type Percent = Hundredths where 0 <= it <= 100

pub const default_dimple_depth = 80

pub data Thresholds {
  round: Percent = 2,  // a round pearl's diameter varies by under this percentage
  semi_round: Percent = 5,  // the same for semi-round
  semi_baroque: Percent = 12,  // the same for semi-baroque
  ring_depth: u16 = 40,  // a point is sunken if it dips by this many micrometers
  ring_share: Percent = 1,  // a circled pearl has over this percentage in grooves
  dimple_depth: u16 = default_dimple_depth,  // a dimple dips by this many micrometers
}
  where round <= semi_round <= semi_baroque,
    "--round, --semi-round and --semi-baroque have to be in rising order"

pub Thresholds is cli.Cli

// Only a sunken point can make a dimple, so no dip that's short of the ring depth counts as one.
pub fn Thresholds.applied_dimple_depth(self) -> u16 { max(@dimple_depth, @ring_depth) }

// These are the thresholds that a class depends on.
pub fn Thresholds.as_options(self) -> Text {
  "--round {@round} --semi-round {@semi_round} --semi-baroque {@semi_baroque}"
    + " --ring-depth {@ring_depth} --ring-share {@ring_share}"
}

pub type Diameter = Int where 0 <= it <= 2 * scans.max_radius

// All that a class depends on, and the rings and dimples.
pub data Measures { narrowest: Diameter, widest: Diameter, dips: Dips }

pub inline fn diameter(radii: [Radius], ends: [Point; 2]) -> Diameter {
  Int(radii[ends[0]]) + Int(radii[ends[1]])
}

pub fn measure(grid: Grid, radii: [Radius], thresholds: Thresholds) -> Measures {
  require radii.size == grid.sphere.size()
  claim every ends in grid.sphere.diameters {
    result.narrowest <= span(radii, ends) <= result.widest
  }

  claim any ends in grid.sphere.diameters { span(radii, ends) == result.narrowest }
  claim any ends in grid.sphere.diameters { span(radii, ends) == result.widest }
  claim result.dips == grooves.find(grid, radii, thresholds.ring_depth, thresholds.dimple_depth)

  var narrowest: Diameter = 2 * scans.max_radius, widest: Diameter = 0
  for i, ends in grid.sphere.diameters {
    invariant i == 0 or any k in 0..i { span(radii, grid.sphere.diameters[k]) == narrowest }

    // The widest is one that occurs too.
    invariant i == 0 or any k in 0..i { span(radii, grid.sphere.diameters[k]) == widest }

    length = diameter(radii, ends)
    narrowest = min(narrowest, length)
    widest = max(widest, length)
  }

  dips = grooves.find(grid, radii, thresholds.ring_depth, thresholds.dimple_depth)
  Measures { narrowest, widest, dips }
}

// Returns how many more points are in grooves than the share allows. It's below 0 if there's room.
pub fn Measures.groove_surplus(self, thresholds: Thresholds) -> Int {
  in_groove = @dips.in_groove
  in_groove.count(is_in => is_in) - thresholds.ring_share.units * in_groove.size / 10_000
}

pub fn Measures.is_circled(self, thresholds: Thresholds) -> Bool { @groove_surplus(thresholds) > 0 }

// The variation is a share of the narrowest diameter, as in the trade.
fn Measures.varies_less_than(self, limit: Percent) -> Bool {
  (@widest - @narrowest) * 10_000 < limit.units * @narrowest
}

pub fn Measures.class(self, thresholds: Thresholds) -> Class {
  if @is_circled(thresholds) { return :circled }
  if @varies_less_than(thresholds.round) { return :round }
  if @varies_less_than(thresholds.semi_round) { return :semi_round }
  if @varies_less_than(thresholds.semi_baroque) { :semi_baroque } else { :baroque }
}

pub fn Measures.has_as_many_marks(self, other: Measures) -> Bool {
  @dips.rings.size == other.dips.rings.size and @dips.dimples.size == other.dips.dimples.size
}

pub fn classify(grid: Grid, radii: [Radius], thresholds: Thresholds) -> Class {
  require radii.size == grid.sphere.size()
  claim never panics
  claim result == class_by_the_rules(grid, radii, thresholds)

  measure(grid, radii, thresholds).class(thresholds)
}

// No farm is marked down for a ball whose whole surface is more even than the ring depth.
pub proof fn even_ball_is_not_circled(
  grid: Grid,
  radii: [Radius],
  thresholds: Thresholds,
  lowest: Int,
) {
  require radii.size == grid.sphere.size()
  require every radius in radii { lowest <= radius < lowest + thresholds.ring_depth }
  claim classify(grid, radii, thresholds) != :circled

  grooves.even_ball_is_unmarked(grid, radii, thresholds.ring_depth, thresholds.dimple_depth, lowest)
}

// ## The rules, as README.md gives them
// These call none of the code above, so that a slip in it can't change them too.

spec fn class_by_the_rules(grid: Grid, radii: [Radius], thresholds: Thresholds) -> Class {
  require radii.size == grid.sphere.size()

  if has_rings(grid, radii, thresholds) { return :circled }
  if varies_under(grid.sphere, radii, thresholds.round) { return :round }
  if varies_under(grid.sphere, radii, thresholds.semi_round) { return :semi_round }
  if varies_under(grid.sphere, radii, thresholds.semi_baroque) { :semi_baroque } else { :baroque }
}

// Whether two pearls have as many rings as each other, and as many dimples.
pub spec fn marks_agree(grid: Grid, a: [Radius], b: [Radius], thresholds: Thresholds) -> Bool {
  require a.size == grid.sphere.size(), b.size == grid.sphere.size()

  Thresholds { ring_depth, dimple_depth, .. } = thresholds
  grooves.ring_count(grid, a, ring_depth) == grooves.ring_count(grid, b, ring_depth)
    and grooves.dimple_count(grid, a, ring_depth, dimple_depth)
      == grooves.dimple_count(grid, b, ring_depth, dimple_depth)
}

spec fn has_rings(grid: Grid, radii: [Radius], thresholds: Thresholds) -> Bool {
  require radii.size == grid.sphere.size()

  if grid.sphere.level < 3 { return false }
  judged = min(radii.size, 10_242)
  in_grooves = range_list(0, judged).count(point => {
    grooves.lies_in_groove(grid, radii, thresholds.ring_depth, point)
  })

  100 * 100 * in_grooves > thresholds.ring_share.units * judged
}

// Whether no diameter is longer than another by that percentage or more.
spec fn varies_under(sphere: Sphere, radii: [Radius], limit: Percent) -> Bool {
  require radii.size == sphere.size()

  every long in sphere.diameters {
    every short in sphere.diameters {
      100 * 100 * span(radii, long) < (100 * 100 + limit.units) * span(radii, short)
    }
  }
}

pub spec fn span(radii: [Radius], ends: [Point; 2]) -> Int {
  require ends[0] < radii.size, ends[1] < radii.size

  Int(radii[ends[0]]) + Int(radii[ends[1]])
}
