// Finds a pearl's grooves: hollows that run a good way around it, as pits and noise don't.
import ./grid { Grid }
import ./scans { Radius }
import ./sphere { Point }

// No two points are so nearly 70° apart that rounding could matter, and a test checks that.
const cosine_of_70_degrees = 0.342_020_143_325_668_7

// Returns whether each point that's judged is in a groove.
pub fn find(grid: Grid, radii: [Radius], depth: u16) -> List<Bool> {
  require radii.size == grid.sphere.size()

  var waiting =
    List.filled_by(grid.neighborhoods.size, point => is_sunken(grid, radii, point, depth))
  var in_groove = List.filled(waiting.size, false)
  for start in 0..waiting.size {
    if not waiting[start] { continue }
    hollow = take_hollow(grid, edit waiting, u32(start))
    if is_groove(grid, hollow) {
      for point in hollow { in_groove[point] = true }
    }
  }

  in_groove
}

// Whether a point's radius is at least `depth` below the mean of those on its rim.
pub inline fn is_sunken(grid: Grid, radii: [Radius], point: Size, depth: u16) -> Bool {
  require radii.size == grid.sphere.size(), point < grid.neighborhoods.size

  rim = grid.neighborhoods[point].rim
  rim.total(radii) >= Int(rim.size) * (Int(radii[point]) + Int(depth))
}

// Returns the waiting points that are chained to `start`, which then wait no longer.
fn take_hollow(grid: Grid, edit waiting: [Bool], start: Point) -> List<Point> {
  var hollow: List<Point> = [start], done: Size = 0
  waiting[start] = false
  while done < hollow.size {
    for point in grid.neighborhoods[hollow[done]].near {
      if not waiting[point] { continue }
      waiting[point] = false
      hollow.push(point)
    }

    done += 1
  }

  hollow
}

fn is_groove(grid: Grid, hollow: [Point]) -> Bool {
  directions = grid.sphere.directions
  hollow.any(a => hollow.any(b => directions[a].dot(directions[b]) <= cosine_of_70_degrees))
}

// ## The rule, as README.md gives it
// These call none of the code above, so that a slip in it can't change them too.

pub spec fn lies_in_groove(grid: Grid, radii: [Radius], depth: u16, point: Int) -> Bool {
  require radii.size == grid.sphere.size()

  sunken = range_list(0, grid.neighborhoods.size).map(other => dips_by(grid, radii, other, depth))
  has_long_hollow(grid, sunken, point)
}

spec fn dips_by(grid: Grid, radii: [Radius], point: Int, depth: Int) -> Bool {
  require radii.size == grid.sphere.size(), 0 <= point < grid.neighborhoods.size

  rim = grid.neighborhoods[point].rim.points()
  rim.size * Int(radii[point]) <= rim.sum(other => Int(radii[other])) - rim.size * depth
}

// Whether two points of a point's hollow are at least 70° apart.
spec fn has_long_hollow(grid: Grid, sunken: [Bool], point: Int) -> Bool {
  require sunken.size == grid.neighborhoods.size

  any a in 0..sunken.size {
    any b in 0..sunken.size {
      share_hollow(grid, sunken, point, a)
        and share_hollow(grid, sunken, point, b)
        and grid.sphere.directions[a].dot(grid.sphere.directions[b]) <= 0.342_020_143_325_668_7
    }
  }
}

spec data Links { count: Int }

spec fn share_hollow(grid: Grid, sunken: [Bool], from: Int, to: Int) -> Bool {
  require sunken.size == grid.neighborhoods.size

  any links: Links { is_chain(grid, sunken, from, to, links.count) }
}

// Whether that many links lead from one sunken point to another, each to a sunken one that's near.
spec fn is_chain(grid: Grid, sunken: [Bool], from: Int, to: Int, links: Int) -> Bool {
  require sunken.size == grid.neighborhoods.size
  decreases max(links, 0)

  if not (0 <= to < sunken.size and sunken[to]) { return false }
  if links <= 0 { return from == to }
  any before in grid.neighborhoods[to].near { is_chain(grid, sunken, from, before, links - 1) }
}
