import random
import ./cases { ball }
import ./helpers { scan_of }
import ./samples { Form, random_direction }

fn outline_of(form: Form) -> Outline {
  sphere = Sphere(2)
  Outline(sphere, scan_of(form, sphere))
}

test "a sphere's lengths are its diameter, at any level" {
  sphere = Sphere(each(0..=2))
  expect Outline(sphere, ball(sphere.level)).lengths
    == [10000, 10000, 10000, 10000, 10000, 10000, 0]
}

test "an outline, worked by hand" {
  sphere = Sphere(0)
  var radii = ball(0)
  for i, [a, b] in sphere.diameters {
    radius = Radius(u16([5300, 5000, 5050, 5600, 5100, 5201][i]))
    (radii[a], radii[b]) = (radius, radius)
  }

  // With six diameters, the widest fifth has two.
  expect Outline(sphere, radii).lengths == [10417, 10000, 10100, 10200, 10402, 10900, 0]

  // An offset explains half of the square of one imbalance, so this is 600 / sqrt(12).
  radii[0] += 600
  expect Outline(sphere, radii).lengths[6] == 173
}

test "the gap is the largest difference" {
  (a, b) = (Outline { lengths: [9, 5, 5, 5, 5, 5, 0] }, Outline { lengths: [5, 5, 5, 5, 5, 5, 7] })
  expect a.gap(b) == 7 and b.gap(a) == 7 and a.gap(a) == 0
}

test "turning a drop changes its outline by little" {
  drop = Form { radius: 5500.0, stretch: 0.1, taper: 0.04 }
  var rng = random.new(1)
  for _ in 0..50 {
    axis = random_direction(edit rng)
    expect outline_of(Form { ..drop, axis }).gap(outline_of(drop)) <= 30
  }
}

test "a pearl that's off center has no taper" {
  sphere = Sphere(2)
  radii = sphere.directions.map(at => Radius(u16((5000.5 + 300.0 * at.y).to_int_clamped(1, 9999))))
  expect Outline(sphere, radii).gap(outline_of(Form { radius: 5000.0 })) <= 1
}

test "an oval, a button and a drop of one size are told apart" {
  oval = outline_of(Form { radius: 5500.0, stretch: 0.1 })
  expect oval.gap(outline_of(Form { radius: 5500.0, stretch: -0.1 })) > 100
  expect oval.gap(outline_of(Form { radius: 5500.0, stretch: 0.1, taper: 0.04 })) > 100
}
