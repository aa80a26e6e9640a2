fn ball(sphere: Sphere) -> List<Radius> { List.filled(sphere.size(), 5000) }

test "a pearl that has its class needs none" {
  sphere = Sphere(1)
  var scan = ball(sphere)
  scan[7] = 5199
  expect find(sphere, scan, ball(sphere), Thresholds {}) == some([])
}

test "the diameter that decides the class is restored, whichever way it was wrong" {
  sphere = Sphere(1)
  (scanned, decoded_as) = each((Radius(5200), Radius(5190)), (Radius(5190), Radius(5200)))
  var scan = ball(sphere), decoded = ball(sphere)
  scan[7] = scanned
  decoded[7] = decoded_as
  expect find(sphere, scan, decoded, Thresholds {}) == some([TouchUp { point: 7, radius: scanned }])
}

test "just enough probes are restored to cross the share" {
  sphere = Sphere(3)
  var few = ball(sphere), many = ball(sphere)
  few[200..203].fill(4960)  // Of the 480 probes, 5 make a pearl circled.
  many[200..210].fill(4960)
  expect find(sphere, many, few, Thresholds {})?.size == 2
  expect find(sphere, few, many, Thresholds {})?.size == 6
}

test "it gives up if a few won't do" {
  sphere = Sphere(3)
  var decoded = ball(sphere)
  decoded[200..300].fill(4960)
  expect find(sphere, ball(sphere), decoded, Thresholds {}) is none
}
