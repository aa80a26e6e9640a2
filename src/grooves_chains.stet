// Why spreading out from a sunken point finds just its hollow. None of this is run.
part of grooves

// Whether the waiting points are all sunken, and no hollow has only some of its points waiting.
spec fn has_whole_hollows(grid: Grid, sunken: [Bool], waiting: [Bool]) -> Bool {
  require sunken.size == grid.neighborhoods.size, waiting.size == sunken.size

  every point in 0..sunken.size {
    if waiting[point] {
      sunken[point]
        and every other in grid.neighborhoods[point].near { waiting[other] == sunken[other] }
    }
  }
}

spec fn is_hollow_of(grid: Grid, sunken: [Bool], start: Int, hollow: [Point]) -> Bool {
  require sunken.size == grid.neighborhoods.size

  (every point in hollow { point < sunken.size }) and every point in 0..sunken.size {
    hollow.has(u32(point)) == share_hollow(grid, sunken, start, point)
  }
}

spec fn is_spread(grid: Grid, hollow: [Point]) -> Bool {
  require every point in hollow { point < grid.sphere.size() }

  any a in hollow {
    any b in hollow { are_far_apart(grid, a, b) }
  }
}

// Whether every sunken point that's near one of the list's is in it too.
spec fn is_closed(grid: Grid, sunken: [Bool], points: [Point]) -> Bool {
  require sunken.size == grid.neighborhoods.size

  every point in points {
    point < sunken.size
      and every other in grid.neighborhoods[point].near { not sunken[other] or points.has(other) }
  }
}

proof fn chain_shares(grid: Grid, sunken: [Bool], from: Int, to: Int, links: Links) {
  require sunken.size == grid.neighborhoods.size, is_chain(grid, sunken, from, to, links.count)
  claim share_hollow(grid, sunken, from, to)
}

proof fn starts_its_hollow(grid: Grid, sunken: [Bool], start: Int) {
  require sunken.size == grid.neighborhoods.size, 0 <= start < sunken.size, sunken[start]
  claim share_hollow(grid, sunken, start, start)
}

proof fn chain_ends_are_sunken(grid: Grid, sunken: [Bool], from: Int, to: Int, links: Int) {
  require sunken.size == grid.neighborhoods.size, is_chain(grid, sunken, from, to, links)
  claim 0 <= from < sunken.size and sunken[from] and 0 <= to < sunken.size and sunken[to]
  decreases max(links, 0)

  if links > 0
      and grid.neighborhoods[to].near.first_where(
        before => is_chain(grid, sunken, from, before, links - 1)
      ) is some(before) {
    chain_ends_are_sunken(grid, sunken, from, before, links - 1)
  }
}

proof fn only_sunken_points_share(grid: Grid, sunken: [Bool], from: Int, to: Int) {
  about share_hollow(grid, sunken, from, to)

  require sunken.size == grid.neighborhoods.size, share_hollow(grid, sunken, from, to)

  claim 0 <= from < sunken.size and sunken[from] and 0 <= to < sunken.size and sunken[to]

  prove every links: Links {
    if is_chain(grid, sunken, from, to, links.count) {
      0 <= from < sunken.size and sunken[from] and 0 <= to < sunken.size and sunken[to]
    }
  } by {
    chain_ends_are_sunken(grid, sunken, from, to, links.count)
  }
}

proof fn near_point_joins(grid: Grid, sunken: [Bool], start: Int, from: Int, to: Point) {
  require sunken.size == grid.neighborhoods.size, 0 <= from < sunken.size, to < sunken.size
  require share_hollow(grid, sunken, start, from), grid.neighborhoods[from].near.has(to), sunken[to]
  claim share_hollow(grid, sunken, start, to)

  prove grid.neighborhoods[to].near.has(u32(from))
  prove every links: Links {
    if is_chain(grid, sunken, start, from, links.count) { share_hollow(grid, sunken, start, to) }
  } by {
    prove is_chain(grid, sunken, start, from, max(links.count, 0))
    chain_shares(grid, sunken, start, to, Links { count: max(links.count, 0) + 1 })
  }
}

// A chain can neither leave a hollow nor enter it.
proof fn chain_stays_in_hollow(
  grid: Grid,
  sunken: [Bool],
  start: Int,
  from: Int,
  to: Int,
  links: Int,
) {
  require sunken.size == grid.neighborhoods.size, is_chain(grid, sunken, from, to, links)
  claim share_hollow(grid, sunken, start, from) == share_hollow(grid, sunken, start, to)
  decreases max(links, 0)

  if links > 0
      and grid.neighborhoods[to].near.first_where(
        before => is_chain(grid, sunken, from, before, links - 1)
      ) is some(before) {
    chain_stays_in_hollow(grid, sunken, start, from, before, links - 1)
    if share_hollow(grid, sunken, start, before) {
      near_point_joins(grid, sunken, start, before, u32(to))
    }

    // Nearness goes both ways.
    if share_hollow(grid, sunken, start, to) { near_point_joins(grid, sunken, start, to, before) }
  }
}

proof fn sharing_is_transitive(grid: Grid, sunken: [Bool], start: Int, from: Int, to: Int) {
  require sunken.size == grid.neighborhoods.size, share_hollow(grid, sunken, from, to)
  claim share_hollow(grid, sunken, start, from) == share_hollow(grid, sunken, start, to)

  prove every links: Links {
    if is_chain(grid, sunken, from, to, links.count) {
      share_hollow(grid, sunken, start, from) == share_hollow(grid, sunken, start, to)
    }
  } by {
    chain_stays_in_hollow(grid, sunken, start, from, to, links.count)
  }
}

proof fn chain_stays_in_list(
  grid: Grid,
  sunken: [Bool],
  start: Point,
  points: [Point],
  to: Int,
  links: Int,
) {
  require sunken.size == grid.neighborhoods.size, is_closed(grid, sunken, points), points.has(start)
  require 0 <= to < sunken.size, is_chain(grid, sunken, start, to, links)
  claim points.has(u32(to))
  decreases max(links, 0)

  if links > 0
      and grid.neighborhoods[to].near.first_where(
        before => is_chain(grid, sunken, start, before, links - 1)
      ) is some(before) {
    chain_stays_in_list(grid, sunken, start, points, before, links - 1)
  }
}

proof fn closed_list_is_whole(grid: Grid, sunken: [Bool], start: Point, points: [Point]) {
  require sunken.size == grid.neighborhoods.size, is_closed(grid, sunken, points), points.has(start)
  claim every to in 0..sunken.size {
    if share_hollow(grid, sunken, start, to) { points.has(u32(to)) }
  } by {
    prove every links: Links {
      if is_chain(grid, sunken, start, to, links.count) { points.has(u32(to)) }
    } by {
      chain_stays_in_list(grid, sunken, start, points, to, links.count)
    }
  }
}

// Every point of a hollow has that same hollow, so one look at it settles them all.
proof fn long_just_if_spread(grid: Grid, sunken: [Bool], start: Int, hollow: [Point]) {
  require sunken.size == grid.neighborhoods.size, is_hollow_of(grid, sunken, start, hollow)
  claim every point in hollow {
    has_long_hollow(grid, sunken, point) == is_spread(grid, hollow)
  } by {
    prove share_hollow(grid, sunken, start, point)
    starts_its_hollow(grid, sunken, point)
    sharing_is_transitive(grid, sunken, point, start, point)
    prove every other in 0..sunken.size {
      share_hollow(grid, sunken, point, other) == hollow.has(u32(other))
    }
  }
}

// ## Why each hollow is counted once

// Whether a point shares a hollow with one that's before `end`.
spec fn is_reached(grid: Grid, sunken: [Bool], end: Int, point: Int) -> Bool {
  require sunken.size == grid.neighborhoods.size

  any earlier in 0..end { share_hollow(grid, sunken, earlier, point) }
}

// Only the first point of a hollow reaches any more.
proof fn reach_grows(grid: Grid, sunken: [Bool], start: Int) {
  require sunken.size == grid.neighborhoods.size, 0 <= start < sunken.size
  claim every point in 0..sunken.size {
    is_reached(grid, sunken, start + 1, point)
      == (is_reached(grid, sunken, start, point)
        or (is_first_of_hollow(grid, sunken, start) and share_hollow(grid, sunken, start, point)))
  } by {
    if share_hollow(grid, sunken, start, point) {
      prove every earlier in 0..start {
        share_hollow(grid, sunken, earlier, start) == share_hollow(grid, sunken, earlier, point)
      } by {
        sharing_is_transitive(grid, sunken, earlier, start, point)
      }
    }
  }
}

proof fn deep_just_if_a_point_is(
  grid: Grid,
  radii: [Radius],
  sunken: [Bool],
  dimple_depth: u16,
  start: Int,
  hollow: [Point],
) {
  require radii.size == grid.sphere.size(), sunken.size == grid.neighborhoods.size
  require is_hollow_of(grid, sunken, start, hollow)
  claim has_deep_hollow(grid, radii, sunken, dimple_depth, start)
    == any point in hollow { dips_by(grid, radii, point, dimple_depth) }
}
