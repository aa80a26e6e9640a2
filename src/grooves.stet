// Finds a pearl's grooves: hollows that run a good way around it, as pits and noise don't. Each
// is a ring, and each other hollow that's deep enough is a dimple.
part grooves_chains

import ./grid { Grid }
import ./scans { Radius }
import ./sphere { Point }

// No two points are so nearly 70° apart that rounding could matter, and a test checks that.
const cosine_of_70_degrees = 0.342_020_143_325_668_7

pub type Hollow = List<Point>

// `sunken` and `in_groove` have an item for each point that's judged.
pub data Dips {
  sunken: List<Bool>,
  in_groove: List<Bool>,
  rings: List<Hollow>,
  dimples: List<Hollow>,
}

pub fn find(grid: Grid, radii: [Radius], ring_depth: u16, dimple_depth: u16) -> Dips {
  require radii.size == grid.sphere.size()
  claim never panics
  claim terminates
  claim result.fit(grid)
  claim result.sunken == sunken_points(grid, radii, ring_depth)
  claim every point, is_in in result.in_groove {
    is_in == lies_in_groove(grid, radii, ring_depth, point)
  }

  claim result.rings.size == ring_count(grid, radii, ring_depth)
  claim result.dimples.size == dimple_count(grid, radii, ring_depth, dimple_depth)

  sunken =
    List.filled_by(grid.neighborhoods.size, point => is_below_rim(grid, radii, point, ring_depth))
  sort_hollows(grid, radii, sunken, dimple_depth)
}

pub spec fn Dips.fit(self, grid: Grid) -> Bool {
  judged = grid.neighborhoods.size
  @sunken.size == judged
    and @in_groove.size == judged
    and @rings.size + @dimples.size <= judged
    and are_judged(grid, @rings)
    and are_judged(grid, @dimples)
}

pub spec fn are_judged(grid: Grid, hollows: [Hollow]) -> Bool {
  every hollow in hollows {
    every point in hollow { point < grid.neighborhoods.size }
  }
}

// Whether a point's radius is at least `min_dip` below the mean of those on its rim. By the ring
// depth, that makes it sunken, and by the dimple depth, deep enough for a dimple.
pub inline fn is_below_rim(grid: Grid, radii: [Radius], point: Size, min_dip: u16) -> Bool {
  require radii.size == grid.sphere.size(), point < grid.neighborhoods.size
  claim result == dips_by(grid, radii, point, min_dip)

  rim = grid.neighborhoods[point].rim
  rim.total(radii) >= Int(rim.size) * (Int(radii[point]) + Int(min_dip))
}

fn sort_hollows(grid: Grid, radii: [Radius], take sunken: List<Bool>, dimple_depth: u16) -> Dips {
  proved require radii.size == grid.sphere.size(), sunken.size == grid.neighborhoods.size
  claim result.fit(grid) and result.sunken == sunken
  claim every point, is_in in result.in_groove { is_in == has_long_hollow(grid, sunken, point) }
  claim result.rings.size == rings_before(grid, sunken, sunken.size)
  claim result.dimples.size == dimples_before(grid, radii, sunken, dimple_depth, sunken.size)

  var waiting = copy sunken, in_groove = List.filled(sunken.size, false)
  var rings = List<Hollow>(), dimples = List<Hollow>()
  for start in 0..sunken.size {
    // A hollow is settled all at once, the first time that one of its points comes up.
    invariant has_whole_hollows(grid, sunken, waiting)
    invariant every point in 0..sunken.size {
      in_groove[point] == (not waiting[point] and has_long_hollow(grid, sunken, point))
    }

    // So a point that's still waiting when it comes up is the first of its hollow.
    invariant every point in 0..sunken.size {
      waiting[point] == (sunken[point] and not is_reached(grid, sunken, start, point))
    }

    invariant rings.size == rings_before(grid, sunken, start)
    invariant dimples.size == dimples_before(grid, radii, sunken, dimple_depth, start)

    prove waiting[start] == is_first_of_hollow(grid, sunken, start)
    proof reach_grows(grid, sunken, start)
    if not waiting[start] { continue }
    hollow = take_hollow(grid, proof_only(sunken), edit waiting, u32(start))
    proof long_just_if_spread(grid, sunken, start, hollow)
    proof deep_just_if_a_point_is(grid, radii, sunken, dimple_depth, start, hollow)
    prove hollow.has(u32(start))
    if is_groove(grid, hollow) {
      spec before = in_groove
      for i, point in hollow {
        invariant every other in 0..sunken.size {
          in_groove[other] == (before[other] or hollow[..i].has(u32(other)))
        }

        in_groove[point] = true
      }

      rings.push(hollow)
    } else if hollow.any(point => is_below_rim(grid, radii, point, dimple_depth)) {
      dimples.push(hollow)
    }
  }

  Dips { sunken, in_groove, rings, dimples }
}

// Returns the hollow that `start` is in, whose points then wait no longer.
fn take_hollow(
  grid: Grid,
  sunken: ProofOnly<List<Bool>>,
  edit waiting: List<Bool>,
  start: Point,
) -> Hollow {
  proved require sunken.size == grid.neighborhoods.size, waiting.size == sunken.size
  proved require has_whole_hollows(grid, sunken, waiting), start < waiting.size, waiting[start]
  claim waiting.size == sunken.size
  claim is_hollow_of(grid, sunken, start, result)
  claim every point in 0..waiting.size {
    waiting[point] == ((old waiting)[point] and not result.has(u32(point)))
  }

  claim has_whole_hollows(grid, sunken, waiting)

  var hollow: List<Point> = [start], done: Size = 0
  waiting[start] = false
  while done < hollow.size {
    invariant hollow.size + waiting.count(is_waiting => is_waiting) <= sunken.size

    // Only points of this hollow have been taken.
    invariant every point in hollow {
      point < sunken.size and (old waiting)[point] and share_hollow(grid, sunken, start, point)
    }

    invariant every point in 0..waiting.size {
      waiting[point] == ((old waiting)[point] and not hollow.has(u32(point)))
    }

    // None has been missed beside the points that are done.
    invariant every k in 0..done {
      every point in grid.neighborhoods[hollow[k]].near { not waiting[point] }
    }

    decreases waiting.size - done

    from = hollow[done]
    near = grid.neighborhoods[from].near
    for i, point in near {
      invariant hollow.size + waiting.count(is_waiting => is_waiting) <= sunken.size

      // It's still only points of this hollow that have been taken.
      invariant every other in hollow {
        other < sunken.size and (old waiting)[other] and share_hollow(grid, sunken, start, other)
      }

      invariant every k in 0..i { not waiting[near[k]] }

      if not waiting[point] { continue }
      proof near_point_joins(grid, sunken, start, from, point)
      waiting[point] = false
      hollow.push(point)
    }

    done += 1
  }

  proof closed_list_is_whole(grid, sunken, start, hollow)
  hollow
}

fn is_groove(grid: Grid, hollow: [Point]) -> Bool {
  proved require every point in hollow { point < grid.sphere.size() }
  claim result == is_spread(grid, hollow)

  directions = grid.sphere.directions
  hollow.any(a => hollow.any(b => directions[a].dot(directions[b]) <= cosine_of_70_degrees))
}

// A ball that's more even than the ring depth has no marks, however low the dimple depth is.
pub proof fn even_ball_is_unmarked(
  grid: Grid,
  radii: [Radius],
  ring_depth: u16,
  dimple_depth: u16,
  lowest: Int,
) {
  require radii.size == grid.sphere.size()
  require every radius in radii { lowest <= radius < lowest + ring_depth }
  claim every point in 0..grid.neighborhoods.size {
    not lies_in_groove(grid, radii, ring_depth, point)
  }

  claim ring_count(grid, radii, ring_depth) == 0
    and dimple_count(grid, radii, ring_depth, dimple_depth) == 0

  prove every point in 0..grid.neighborhoods.size {
    not dips_by(grid, radii, point, ring_depth)
  } by {
    rim = grid.neighborhoods[point].rim.points()
    prove rim.sum(other => Int(radii[other])) <= rim.size * (lowest + ring_depth - 1)
  }
}

// ## The rule, as README.md gives it
// These call none of the code above, so that a slip in it can't change them too.

pub spec fn lies_in_groove(grid: Grid, radii: [Radius], ring_depth: u16, point: Int) -> Bool {
  require radii.size == grid.sphere.size()

  has_long_hollow(grid, sunken_points(grid, radii, ring_depth), point)
}

pub spec fn ring_count(grid: Grid, radii: [Radius], ring_depth: u16) -> Int {
  require radii.size == grid.sphere.size()

  rings_before(grid, sunken_points(grid, radii, ring_depth), grid.neighborhoods.size)
}

pub spec fn dimple_count(grid: Grid, radii: [Radius], ring_depth: u16, dimple_depth: u16) -> Int {
  require radii.size == grid.sphere.size()

  sunken = sunken_points(grid, radii, ring_depth)
  dimples_before(grid, radii, sunken, dimple_depth, grid.neighborhoods.size)
}

// Each hollow is counted once, at its first point.
spec fn rings_before(grid: Grid, sunken: [Bool], end: Int) -> Int {
  require sunken.size == grid.neighborhoods.size

  range_list(0, end).count(point => {
    is_first_of_hollow(grid, sunken, point) and has_long_hollow(grid, sunken, point)
  })
}

spec fn dimples_before(
  grid: Grid,
  radii: [Radius],
  sunken: [Bool],
  dimple_depth: u16,
  end: Int,
) -> Int {
  require radii.size == grid.sphere.size(), sunken.size == grid.neighborhoods.size

  range_list(0, end).count(point => {
    is_first_of_hollow(grid, sunken, point)
      and not has_long_hollow(grid, sunken, point)
      and has_deep_hollow(grid, radii, sunken, dimple_depth, point)
  })
}

spec fn is_first_of_hollow(grid: Grid, sunken: [Bool], point: Int) -> Bool {
  require sunken.size == grid.neighborhoods.size

  0 <= point < sunken.size
    and sunken[point]
    and every earlier in 0..point { not share_hollow(grid, sunken, earlier, point) }
}

spec fn has_deep_hollow(
  grid: Grid,
  radii: [Radius],
  sunken: [Bool],
  dimple_depth: u16,
  point: Int,
) -> Bool {
  require radii.size == grid.sphere.size(), sunken.size == grid.neighborhoods.size

  any deep in 0..sunken.size {
    share_hollow(grid, sunken, point, deep) and dips_by(grid, radii, deep, dimple_depth)
  }
}

pub spec fn sunken_points(grid: Grid, radii: [Radius], ring_depth: Int) -> [Bool] {
  require radii.size == grid.sphere.size()

  range_list(0, grid.neighborhoods.size).map(point => dips_by(grid, radii, point, ring_depth))
}

spec fn dips_by(grid: Grid, radii: [Radius], point: Int, min_dip: Int) -> Bool {
  require radii.size == grid.sphere.size(), 0 <= point < grid.neighborhoods.size

  rim = grid.neighborhoods[point].rim.points()
  rim.size * Int(radii[point]) <= rim.sum(other => Int(radii[other])) - rim.size * min_dip
}

// Whether two points of a point's hollow are at least 70° apart.
spec fn has_long_hollow(grid: Grid, sunken: [Bool], point: Int) -> Bool {
  require sunken.size == grid.neighborhoods.size

  any a in 0..sunken.size {
    any b in 0..sunken.size {
      share_hollow(grid, sunken, point, a)
        and share_hollow(grid, sunken, point, b)
        and are_far_apart(grid, a, b)
    }
  }
}

// The number is the cosine of 70°.
spec fn are_far_apart(grid: Grid, a: Int, b: Int) -> Bool {
  require 0 <= a < grid.sphere.size(), 0 <= b < grid.sphere.size()

  grid.sphere.directions[a].dot(grid.sphere.directions[b]) <= 0.342_020_143_325_668_7
}

spec data Links { count: Int }

spec fn share_hollow(grid: Grid, sunken: [Bool], from: Int, to: Int) -> Bool {
  opaque

  require sunken.size == grid.neighborhoods.size

  any links: Links { is_chain(grid, sunken, from, to, links.count) }
}

// Whether that many links lead from one sunken point to another, each to a sunken one that's near.
spec fn is_chain(grid: Grid, sunken: [Bool], from: Int, to: Int, links: Int) -> Bool {
  require sunken.size == grid.neighborhoods.size
  decreases max(links, 0)

  if not (0 <= to < sunken.size and sunken[to]) { return false }
  if links <= 0 { return from == to }
  any before in grid.neighborhoods[to].near { is_chain(grid, sunken, from, before, links - 1) }
}
