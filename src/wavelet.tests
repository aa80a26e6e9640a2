import ./helpers { scan_of, worst_error }
import ./samples { Form, Ring }

test "any radii come back within the tolerance" (scan: [Radius; 42], tolerance: Tolerance) {
  sphere = Sphere(1)
  (wavelets, decoded) = analyze(sphere, scan, tolerance)
  expect synthesize(sphere, wavelets) == decoded
  expect worst_error(decoded, scan) <= tolerance
}

test "radii that jump between the extremes come back within the tolerance" {
  sphere = Sphere(2)
  scan = List<Radius>.filled_by(162, i => if i * i % 7 < 2 { 1 } else { 65535 })
  tolerance: Tolerance = each(0, 1, 20, 40000, 65535)
  expect worst_error(synthesize(sphere, analyze(sphere, scan, tolerance).0), scan) <= tolerance
}

test "a prediction weighs the ends, the sides and the wings" {
  around = Butterfly { ends: [0, 1], sides: [2, 3], wings: [4, 5, 6, 7] }
  expect interpolate([5160, 5000, 5000, 5000, 5000, 5000, 5000, 5000], around) == 5080
  expect interpolate([5000, 5000, 5000, 5160, 5000, 5000, 5000, 5000], around) == 5020
  expect interpolate([5000, 5000, 5000, 5000, 5000, 5000, 5160, 5000], around) == 4990
}

test "a noisy sphere needs no corrections, and comes back smooth" {
  sphere = Sphere(4)
  (wavelets, decoded) = analyze(sphere, scan_of(Form { radius: 5000.0, noise: 3.0 }, sphere), 20)
  expect wavelets.corrections.all(correction => correction == 0)
  expect decoded.all(radius => radius == 5000)
}

test "a ring is kept, by correcting a few of the points" {
  sphere = Sphere(4)
  form = Form { radius: 5000.0, rings: [Ring { height: 0.3, depth: 150.0 }], noise: 3.0 }
  (wavelets, decoded) = analyze(sphere, scan_of(form, sphere), 20)
  expect 50 < wavelets.corrections.count(correction => correction != 0) < sphere.size() / 5
  for point, direction in sphere.directions {
    if (direction.dot(form.axis) - 0.3).abs() < 0.01 { expect decoded[point] < 4890 }
  }
}

test "the coarse corrections give the coarse radii" {
  sphere = Sphere(3)
  (wavelets, decoded) = analyze(sphere, samples.random_scan(sphere, 1, each(0..4)), 10)
  coarse = Wavelets { ..wavelets, corrections: wavelets.corrections[..162] }
  expect synthesize(Sphere(2), coarse) == decoded[..162]
}
