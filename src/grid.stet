// A sphere, with the points around each of those among which grooves are looked for. Those take
// longer to work out than the sphere does, and only classifying needs them.
import ./scans { Radius }
import ./sphere { Level, Point, Sphere, point_count }

const coarsest_judged = 3
pub const finest_judged = 5

// A finer scan is judged by its start, and a coarser one isn't judged at all.
pub fn judged_count(level: Level) -> Size {
  if level < coarsest_judged { 0 } else { point_count(min(level, finest_judged)) }
}

const max_rim_size = 24

// The points that are exactly 4 steps from one at level 5, 2 at level 4 or 1 at level 3. A step is
// an edge of the triangles of the level that's judged. Most of a pack's time goes on adding up
// rims, so they're kept small and side by side.
pub data Rim { slots: [u16; max_rim_size], size: u8 } where 1 <= size <= max_rim_size

pub inline fn Rim.points(self) -> [u16] { @slots[..@size] }

pub inline fn Rim.total(self, radii: [Radius]) -> Int {
  proved require every point in @points() { point < radii.size }
  claim result == @points().sum(point => Int(radii[point]))

  // Nearly every rim of level 5 is full, and a loop of a fixed length is unrolled.
  if @size == max_rim_size {
    @slots.sum(point => Int(radii[point]))
  } else {
    @points().sum(point => Int(radii[point]))
  }
}

pub data Neighborhood {
  rim: Rim,
  near: List<Point>,  // These are 1 or 2 steps away.
}

// As with a sphere, the proofs know a grid only by these conditions, which are checked as it's
// made.
pub type Grid {
  pub readonly sphere: Sphere,
  pub readonly neighborhoods: List<Neighborhood>,  // There's one for each point that's judged.
}
  where neighborhoods.size == judged_count(sphere.level),
    every around in neighborhoods { around.rim.points().all(point => point < neighborhoods.size) },
    every point, around in neighborhoods {
      every other in around.near {
        other < neighborhoods.size and neighborhoods[other].near.has(u32(point))
      }
    }

pub fn Grid.new(level: Level) -> Grid {
  claim result.sphere.level == level

  sphere = Sphere(level)
  neighborhoods = if level < coarsest_judged {
    List<Neighborhood>()
  } else if level <= finest_judged {
    neighborhoods_of(sphere)
  } else {
    neighborhoods_of(Sphere(finest_judged))
  }

  Grid { sphere, neighborhoods }
}

// Walks outward from each point, a step at a time.
fn neighborhoods_of(sphere: Sphere) -> List<Neighborhood> {
  rim_steps = 1 << (sphere.level - coarsest_judged)
  var adjacent = List.filled(sphere.size(), List<Point>())
  for [a, b, c] in sphere.triangles {
    for (from, to) in [(a, b), (b, c), (c, a)] { adjacent[from].push(to) }
  }

  var last_reached_from = List.filled(sphere.size(), -1), reached = List<Point>()
  List.filled_by(sphere.size(), center => {
    reached.clear()
    reached.push(u32(center))
    last_reached_from[center] = center

    // The points that are n steps away are `reached[starts[n]..starts[n + 1]]`.
    var starts: List<Int> = [0, 1]
    for step in 0..max(rim_steps, 2) {
      for i in starts[step]..starts[step + 1] {
        for point in adjacent[reached[i]] {
          if last_reached_from[point] == center { continue }
          last_reached_from[point] = center
          reached.push(point)
        }
      }

      starts.push(reached.size)
    }

    outermost = reached[starts[rim_steps]..starts[rim_steps + 1]]
    var rim = Rim { slots: [0; max_rim_size], size: u8(outermost.size) }
    for i, point in outermost { rim.slots[i] = u16(point) }
    Neighborhood { rim, near: copy reached[1..starts[3]] }
  })
}
