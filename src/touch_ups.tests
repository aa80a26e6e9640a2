fn ball(grid: Grid) -> List<Radius> { List.filled(grid.sphere.size(), 5000) }

test "a pearl that has its class needs none" {
  grid = Grid(1)
  var scan = ball(grid)
  scan[7] = 5199
  expect find(grid, scan, ball(grid), Thresholds {}) == some([])
}

test "the diameter that decides the class is restored, whichever way it was wrong" {
  grid = Grid(1)
  (scanned, decoded_as) = each((Radius(5200), Radius(5190)), (Radius(5190), Radius(5200)))
  var scan = ball(grid), decoded = ball(grid)
  scan[7] = scanned
  decoded[7] = decoded_as
  expect find(grid, scan, decoded, Thresholds {}) == some([TouchUp { point: 7, radius: scanned }])
}

test "just enough probes are restored to cross the share" {
  grid = Grid(3)
  var few = ball(grid), many = ball(grid)
  few[200..203].fill(4960)  // Of the 480 probes, 5 make a pearl circled.
  many[200..210].fill(4960)
  expect find(grid, many, few, Thresholds {})?.size == 2
  expect find(grid, few, many, Thresholds {})?.size == 6
}

test "it gives up if a few won't do" {
  grid = Grid(3)
  var decoded = ball(grid)
  decoded[200..300].fill(4960)
  expect find(grid, ball(grid), decoded, Thresholds {}) is none
}
