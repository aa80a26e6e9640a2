import ./sphere { Sphere }

// A machine's rounding is about 1e-15. The points of levels 3 and 4 are among these.
test "no two points are so nearly 70 degrees apart that rounding could decide a class" {
  set_time_limit(120s)
  expect (cosine_of_70_degrees - F64(70).to_radians().cos()).abs() < 1e-15
  directions = Sphere(5).directions
  for i, a in directions {
    expect directions[..i].all(b => (a.dot(b) - cosine_of_70_degrees).abs() > 1e-9)
  }
}
