// The ring rule in the owner's words, which shares only the sphere with the code.
import ./scans { Radius }
import ./sphere { Level, Point, Sphere }

pub type RingModel { pub sphere: Sphere, steps: List<Map<Int, Int>> }

pub fn RingModel.new(level: Level) -> RingModel {
  sphere = Sphere(min(level, 5))
  var touching = List.filled(sphere.size(), Set<Point>())
  for triangle in sphere.triangles {
    for point in triangle { touching[point].extend(triangle) }
  }

  steps = List.filled_by(sphere.size(), from => {
    var shortest = Map.of_pairs([(from, 0)])
    for step in 1..=4 {
      for point in shortest.keys() {
        for next in touching[point] { _ = shortest.get_or_insert(Int(next), step) }
      }
    }

    shortest
  })

  RingModel { sphere, steps }
}

pub fn RingModel.is_below_mean(self, radii: [Radius], point: Int, min_dip: u16) -> Bool {
  if @sphere.level < 3 { return false }
  away = [1, 2, 4][@sphere.level - 3]
  others =
    @steps[point].filter_map((other, steps) => if steps == away { radii[other] } else { none })
  F64(radii[point]) + F64(min_dip) <= F64(others.sum(radius => Int(radius))) / F64(others.size)
}

fn RingModel.hollows(self, radii: [Radius], ring_depth: u16) -> List<List<Int>> {
  points = List.filled_by(@sphere.size(), point => point)
  sunken = points.filter(point => @is_below_mean(radii, point, ring_depth))

  // Each point takes the lowest number of any that it's chained to.
  var hollow_of = Map.of(sunken, point => (point, point)), is_settled = false
  while not is_settled {
    is_settled = true
    for point in sunken {
      for other, steps in @steps[point] {
        if steps <= 2 and hollow_of.has(other) and hollow_of[other] < hollow_of[point] {
          hollow_of[point] = hollow_of[other]
          is_settled = false
        }
      }
    }
  }

  sunken.group_by(point => hollow_of[point]).values()
}

fn RingModel.is_groove(self, hollow: [Int]) -> Bool {
  hollow.any(a => hollow.any(b => @degrees_apart(a, b) >= 70.0))
}

pub fn RingModel.points_in_grooves(self, radii: [Radius], ring_depth: u16) -> Int {
  @hollows(radii, ring_depth).filter(hollow => @is_groove(hollow)).sum(groove => groove.size)
}

// Returns the number of rings, and the number of dimples.
pub fn RingModel.marks(self, radii: [Radius], ring_depth: u16, dimple_depth: u16) -> (Int, Int) {
  hollows = @hollows(radii, ring_depth)
  others = hollows.filter(hollow => not @is_groove(hollow))
  dimples = others.count(hollow => hollow.any(point => @is_below_mean(radii, point, dimple_depth)))
  (hollows.size - others.size, dimples)
}

fn RingModel.degrees_apart(self, a: Int, b: Int) -> F64 {
  @sphere.directions[a].dot(@sphere.directions[b]).clamp(-1.0, 1.0).acos().to_degrees()
}
