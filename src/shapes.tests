import ./helpers { scan_of }
import ./samples { Dimple, Form, Ring }
import ./sphere { Vector }

fn class_of(form: Form, level: Level = 4) -> Class {
  sphere = Sphere(level)
  classify(sphere, scan_of(form, sphere), Thresholds {})
}

test "a variation that's exactly at a threshold falls in the next class" {
  (extra, class) = each(
    (0, Class.round),
    (199, Class.round),
    (200, Class.semi_round),
    (499, Class.semi_round),
    (500, Class.semi_baroque),
    (1199, Class.semi_baroque),
    (1200, Class.baroque),
  )

  var radii = List<Radius>.filled(42, 5000)
  radii[each(0, 41)] += u16(extra)
  expect classify(Sphere(1), radii, Thresholds {}) == class
}

test "a pearl is circled once more than the share is sunken by the depth" {
  sphere = Sphere(4)
  var radii = List<Radius>.filled(2562, 5000)
  radii[642..661].fill(4960)  // 19 of the 1,920 probes are just under 1%.
  radii[2561] = 4961
  expect classify(sphere, radii, Thresholds {}) == :round
  radii[2561] = 4960
  expect classify(sphere, radii, Thresholds {}) == :circled
  expect classify(sphere, radii, Thresholds { ring_depth: 41 }) == :round
}

test "one ring makes a pearl circled, and dimples or an uneven outline don't" {
  rings = [Ring { height: 0.3, depth: 120.0 }]
  expect class_of(Form { radius: 5500.0, rings, noise: 3.0 }, each(3, 4, 5)) == :circled
  dimples = [Dimple { center: Vector { x: 0.0, y: 0.6, z: 0.8 }, depth: 90.0 }]
  expect class_of(Form { radius: 5500.0, dimples, noise: 3.0 }) == :round
  expect class_of(Form { radius: 7000.0, stretch: 0.2, taper: 0.06, noise: 3.0 }) == :baroque
}

test "a sphere that's off the scanner's center is still round" {
  sphere = Sphere(3)
  radii = sphere.directions.map(at => Radius(u16((5000.0 + 200.0 * at.x).to_int_clamped(1, 9999))))
  expect classify(sphere, radii, Thresholds {}) == :round
}
