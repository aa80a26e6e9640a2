import random
import ./samples { Form }
import ./scans { Radius }
import ./sphere { Sphere }

pub fn scan_of(form: Form, sphere: Sphere) -> List<Radius> {
  var rng = random.new(1)
  form.scan(sphere, edit rng)
}

pub fn worst_error(decoded: [Radius], scan: [Radius]) -> Int {
  expect decoded.size == scan.size
  var worst = 0
  for i, radius in scan { worst = max(worst, (Int(decoded[i]) - Int(radius)).abs()) }
  worst
}
