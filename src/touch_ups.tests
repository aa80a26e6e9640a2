import ./cases { ball, dipped, equator }

fn touch_ups_for(
  grid: Grid,
  scan: [Radius],
  decoded: List<Radius>,
  thresholds: Thresholds = Thresholds {},
) -> List<TouchUp>? {
  find(grid, scan, measure(grid, scan, thresholds), decoded, thresholds)
}

test "a pearl that has its class needs none" {
  grid = Grid(1)
  var scan = ball(1)
  scan[7] = 5199
  expect touch_ups_for(grid, scan, ball(1)) == some([])
}

test "the diameter that decides the class is restored, whichever way it was wrong" {
  grid = Grid(1)
  (scanned, decoded_as) = each((Radius(5200), Radius(5190)), (Radius(5190), Radius(5200)))
  var scan = ball(1), decoded = ball(1)
  scan[7] = scanned
  decoded[7] = decoded_as
  expect touch_ups_for(grid, scan, decoded) == some([TouchUp { point: 7, radius: scanned }])
}

test "just enough of a groove is restored to cross the share" {
  grid = Grid(4)
  line = equator(grid.sphere)[..24]  // Of the 2,562 points, 26 make a pearl circled.
  beside = grid.neighborhoods[line[0]].near.map(point => Int(point)).filter(at => not line.has(at))
  (few, many) = (dipped(ball(4), line, 99), dipped(ball(4), line + beside[..7], 99))
  expect touch_ups_for(grid, many, few)?.size == 2
  expect touch_ups_for(grid, few, many)?.size == 6
}

test "the points that join two hollows into a groove are restored, whichever way they were wrong" {
  grid = Grid(3)
  ring = equator(grid.sphere)
  (apart, joined) = (dipped(ball(3), ring[..4] + ring[7..11], 80), dipped(ball(3), ring[..11], 80))
  expect touch_ups_for(grid, joined, apart)?.size == 3
  expect touch_ups_for(grid, apart, joined)?.size == 3
}

test "a rim is restored if that's what was wrong" {
  grid = Grid(3)
  scan = dipped(ball(3), [0, 1, 16, 52, 55, 161, 634])
  point = grid.neighborhoods[0].rim.points()[2]
  var decoded = copy scan
  decoded[point] = 4999
  expect touch_ups_for(grid, scan, decoded) == some([TouchUp { point, radius: 5000 }])
}

test "it gives up if a few won't do" {
  grid = Grid(5)
  ringed = dipped(ball(5), equator(grid.sphere), 80)
  expect touch_ups_for(grid, ringed, ball(5)) is none
  expect touch_ups_for(grid, ball(5), ringed, Thresholds { ring_share: 0 }) is none
}

test "a dimple's point is restored, whichever way its depth was wrong, and no other" {
  grid = Grid(3)
  (scanned, decoded_as) = each((Radius(4920), Radius(4921)), (Radius(4921), Radius(4920)))
  var scan = dipped(ball(3), [7], 90), decoded = dipped(ball(3), [7], 85)
  scan[20] = scanned
  decoded[20] = decoded_as
  expect touch_ups_for(grid, scan, decoded) == some([TouchUp { point: 20, radius: scanned }])
}

test "a ring that doesn't decide the class is restored, whichever way it was wrong" {
  (grid, thresholds) = (Grid(3), Thresholds { ring_share: 100 })
  ring = equator(grid.sphere)
  (short, long) = (dipped(ball(3), ring[..6], 60), dipped(ball(3), ring[..7], 60))
  expect [short, long].map(radii => measure(grid, radii, thresholds).dips.rings.size) == [0, 1]
  expect touch_ups_for(grid, long, short, thresholds)?.size == 1
  expect touch_ups_for(grid, short, long, thresholds)?.size == 1
}

test "it gives up on dimples that have merged" {
  grid = Grid(3)
  ring = equator(grid.sphere)
  (apart, joined) = (dipped(ball(3), [ring[0], ring[4]], 99), dipped(ball(3), ring[..5], 99))
  expect touch_ups_for(grid, apart, joined) is none
}
