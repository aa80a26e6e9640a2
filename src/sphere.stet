// The points at which a pearl is measured: the corners of a twenty-sided solid, and then, level by
// level, the midpoint of each edge. Each level's points follow those of the levels before it, so
// the start of a scan is a coarser scan.
//
// Scans and catalogs both depend on this order, so it can't change.

// At level 8, the points on a 12 mm pearl are 0.03 mm apart.
pub const max_level = 8

pub type Level = Int where 0 <= it <= max_level
pub type Point = u32
pub type Triangle = [Point; 3]

pub const corner_count = 12

pub fn point_count(level: Level) -> Size { 10 * (1 << (2 * level)) + 2 }

// Returns the first of the points that a level adds.
pub fn first_point(level: Level) -> Size {
  if level == 0 { 0 } else { point_count(level - 1) }
}

// Returns how many points the levels before one have, for a loop that ends past the last level.
pub spec fn points_below(level: Int) -> Int {
  require 0 <= level <= max_level + 1

  if level == 0 { 0 } else { point_count(level - 1) }
}

// Returns the level that has this many points, if there is one.
pub fn level_with(points: Int) -> Level? {
  claim if result is some(level) { point_count(level) == points }

  for level in 0..=max_level {
    if point_count(level) == points { return level }
  }

  none
}

pub data Vector { x: F64, y: F64, z: F64 }

pub fn Vector.dot(self, other: Vector) -> F64 { @x * other.x + @y * other.y + @z * other.z }

pub fn Vector.plus(self, other: Vector) -> Vector {
  Vector { x: @x + other.x, y: @y + other.y, z: @z + other.z }
}

pub fn Vector.times(self, factor: F64) -> Vector {
  Vector { x: @x * factor, y: @y * factor, z: @z * factor }
}

pub fn Vector.unit(self) -> Vector { @times(1.0 / @dot(self).sqrt()) }

// The eight coarser points around the midpoint of an edge.
//
//     wing --- side --- wing
//         \   /    \   /
//          end --*-- end
//         /   \    /   \
//     wing --- side --- wing
pub data Butterfly { ends: [Point; 2], sides: [Point; 2], wings: [Point; 4] }

// Whether all eight come before a point, so that a decoder has their radii when it gets there.
pub fn Butterfly.precedes(self, point: Int) -> Bool {
  @ends.all(end => end < point)
    and @sides.all(side => side < point)
    and @wings.all(wing => wing < point)
}

// The proofs know a sphere only by these conditions. They're checked as it's made, and a test makes
// one of each level.
pub type Sphere {
  pub readonly level: Level,
  pub readonly directions: List<Vector>,
  pub readonly triangles: List<Triangle>,     // Each runs counterclockwise, seen from outside.
  pub readonly butterflies: List<Butterfly>,  // There's one for each point after the corners.
  pub readonly diameters: List<[Point; 2]>,   // These are the opposite points, coarsest first.
}
  where directions.size == point_count(level),
    butterflies.size == directions.size - corner_count,
    every i, around in butterflies { around.precedes(corner_count + i) },
    2 * diameters.size == directions.size,
    diameters.all(ends => ends[0] < directions.size and ends[1] < directions.size)

pub fn Sphere.new(level: Level) -> Sphere {
  claim result.level == level

  var mesh = icosahedron()
  for _ in 0..level { mesh.subdivide() }
  Mesh { directions, triangles, butterflies, diameters } = take mesh
  Sphere { level, directions, triangles, butterflies, diameters }
}

pub fn Sphere.size(self) -> Size { @directions.size }

// A sphere that's still being subdivided.
type Mesh {
  directions: List<Vector>,
  triangles: List<Triangle>,
  butterflies: List<Butterfly>,
  diameters: List<[Point; 2]>,
}

fn icosahedron() -> Mesh {
  golden = (1.0 + F64(5).sqrt()) / 2.0
  signs = [(-1.0, golden), (1.0, golden), (-1.0, -golden), (1.0, -golden)]
  corners = signs.map(((a, b)) => Vector { x: a, y: b, z: 0.0 })
    + signs.map(((a, b)) => Vector { x: 0.0, y: a, z: b })
    + signs.map(((a, b)) => Vector { x: b, y: 0.0, z: a })

  Mesh {
    directions: corners.map(corner => corner.unit()),
    triangles: [
      [0, 11, 5],
      [0, 5, 1],
      [0, 1, 7],
      [0, 7, 10],
      [0, 10, 11],
      [1, 5, 9],
      [5, 11, 4],
      [11, 10, 2],
      [10, 7, 6],
      [7, 1, 8],
      [3, 9, 4],
      [3, 4, 2],
      [3, 2, 6],
      [3, 6, 8],
      [3, 8, 9],
      [4, 9, 5],
      [2, 4, 11],
      [6, 2, 10],
      [8, 6, 7],
      [9, 8, 1],
    ],
    butterflies: [],
    diameters: [[0, 3], [1, 2], [4, 7], [5, 6], [8, 11], [9, 10]],
  }
}

// A point for each edge, which is looked up by the edge's ends in order.
type Edges { points: Map<(Point, Point), Point> = Map() }

fn Edges.at(self, from: Point, to: Point) -> Point {
  @points.get((from, to)) else panic("a closed surface has each edge in both directions")
}

// Splits each triangle in four. Midpoints are numbered in the order that their edges come up.
fn Mesh.subdivide(edit self) {
  var apexes = Edges {}
  for [a, b, c] in @triangles {
    for (from, to, apex) in [(a, b, c), (b, c, a), (c, a, b)] { apexes.points[(from, to)] = apex }
  }

  var midpoints = Edges {}, triangles = List<Triangle>()
  for [a, b, c] in @triangles {
    for (from, to) in [(a, b), (b, c), (c, a)] {
      if midpoints.points.has((from, to)) { continue }
      midpoint = u32(@directions.size)
      midpoints.points[(from, to)] = midpoint
      midpoints.points[(to, from)] = midpoint
      @directions.push(@directions[from].plus(@directions[to]).unit())
      @butterflies.push(butterfly_around(from, to, apexes))
    }

    (ab, bc, ca) = (midpoints.at(a, b), midpoints.at(b, c), midpoints.at(c, a))
    triangles.extend([[a, ab, ca], [b, bc, ab], [c, ca, bc], [ab, bc, ca]])
  }

  @triangles = triangles
  @add_diameters(midpoints)
}

fn butterfly_around(from: Point, to: Point, apexes: Edges) -> Butterfly {
  (left, right) = (apexes.at(from, to), apexes.at(to, from))
  Butterfly {
    ends: [from, to],
    sides: [left, right],
    wings: [
      apexes.at(from, left),
      apexes.at(left, to),
      apexes.at(to, right),
      apexes.at(right, from),
    ],
  }
}

// The point opposite an edge's midpoint is the midpoint of the opposite edge.
fn Mesh.add_diameters(edit self, midpoints: Edges) {
  var opposites = List.filled(2 * @diameters.size, u32(0))
  for [a, b] in @diameters {
    opposites[a] = b
    opposites[b] = a
  }

  for point in opposites.size..@directions.size {
    [from, to] = @butterflies[point - corner_count].ends
    opposite = midpoints.at(opposites[from], opposites[to])
    if point < opposite { @diameters.push([u32(point), opposite]) }
  }
}
