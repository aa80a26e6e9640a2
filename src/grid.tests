test "a neighborhood has just the points that are the right number of steps away" {
  set_time_limit(120s)
  (level, rim_steps) = each((3, 1), (4, 2), (5, 4))
  grid = Grid(level)
  expect grid.neighborhoods.size == grid.sphere.size()
  var touching = List.filled(grid.sphere.size(), List<Point>())
  for triangle in grid.sphere.triangles {
    for point in triangle { touching[point].extend(triangle) }
  }

  for center, around in grid.neighborhoods {
    var within: List<Set<Point>> = [Set.of([u32(center)])]
    for steps in 0..max(rim_steps, 2) {
      within.push(Set.of(within[steps].keys().flat_map(point => touching[point])))
    }

    expect around.near.sorted() == within[2].difference(within[0]).keys().sorted()
    expect around.rim.points().map(point => u32(point)).sorted()
      == within[rim_steps].difference(within[rim_steps - 1]).keys().sorted()
  }
}

test "a finer grid has the neighborhoods of level 5" {
  set_time_limit(120s)
  expect Grid(each(6..=sphere.max_level)).neighborhoods == Grid(5).neighborhoods
}

test "a grid below level 3 has none" { expect Grid(each(0..3)).neighborhoods == [] }
