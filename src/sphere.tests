fn Sphere.distance(self, a: Int, b: Int) -> F64 {
  between = @directions[a].plus(@directions[b].times(-1.0))
  between.dot(between).sqrt()
}

test "a level is known by its number of points" {
  expect List.filled_by(9, level => point_count(level))
    == [12, 42, 162, 642, 2562, 10242, 40962, 163842, 655362]
  expect level_with(12) == 0 and level_with(655362) == 8
  expect level_with(each(0, 11, 43, 2621442)) is none
}

// Making a sphere checks the conditions on its type, and there are only these nine.
test "a sphere of every level is as the proofs take it to be" {
  set_time_limit(120s)
  level = each(0..=max_level)
  sphere = Sphere(level)
  expect sphere.size() == point_count(level)

  // The class rules also take it that each point is on one diameter, and that its direction is
  // right.
  var uses = List.filled(sphere.size(), 0)
  for [a, b] in sphere.diameters {
    expect (sphere.distance(a, b) - 2.0).abs() < 1e-12
    uses[a] += 1
    uses[b] += 1
  }

  expect uses.all(count => count == 1)
  for i, around in sphere.butterflies {
    [from, to] = around.ends
    middle = sphere.directions[from].plus(sphere.directions[to]).unit()
    expect from != to and sphere.directions[corner_count + i].dot(middle) > 1.0 - 1e-12
  }
}

test "each level begins with the level before it" {
  level = each(1..=3)
  (fine, coarse) = (Sphere(level), Sphere(level - 1))
  expect fine.size() == point_count(level) and fine.triangles.size == 4 * coarse.triangles.size
  expect fine.directions[..coarse.size()] == coarse.directions
  expect fine.diameters[..coarse.diameters.size] == coarse.diameters
}

test "each point is on one diameter, whose ends are opposite" {
  sphere = Sphere(each(0..=3))
  ends = sphere.diameters.flat_map(([a, b]) => [Int(a), Int(b)])
  expect ends.sorted() == List.filled_by(sphere.size(), i => i)
  expect sphere.diameters.all(([a, b]) => (sphere.distance(a, b) - 2.0).abs() < 1e-12)
}

test "a butterfly is the four nearest coarser points, and the four triangles beside them" {
  level = each(1..=3)
  (sphere, coarse) = (Sphere(level), Sphere(level - 1))
  triangles = Set.of(coarse.triangles.map(triangle => triangle.sorted()))
  for point in coarse.size()..sphere.size() {
    nearest = List.filled_by(coarse.size(), i => u32(i)).sorted_by(i => sphere.distance(point, i))
    Butterfly { ends, sides, wings } = sphere.butterflies[point - corner_count]
    expect ends.sorted() == nearest[..2].sorted() and sides.sorted() == nearest[2..4].sorted()
    expect Set.of(nearest[..4] + wings).size == 8
    for end in ends {
      for side in sides {
        expect wings.count(wing => triangles.has([end, side, wing].sorted())) == 1
      }
    }
  }
}

test "every triangle faces outward" {
  sphere = Sphere(each(0..=2))
  for [i, j, k] in sphere.triangles {
    (a, b, c) = (sphere.directions[i], sphere.directions[j], sphere.directions[k])
    normal = Vector { x: b.y * c.z - b.z * c.y, y: b.z * c.x - b.x * c.z, z: b.x * c.y - b.y * c.x }
    expect a.dot(normal) > 0.0
  }
}
