test "decoding undoes encoding" (changes: List<(u16, Correction)>) {
  sphere = Sphere(3)
  var corrections = List<Correction>.filled(sphere.size(), 0)
  for (position, correction) in changes { corrections[Int(position) % sphere.size()] = correction }
  streams = encode(sphere, corrections)
  expect decode(sphere, streams.coarse, streams.detail) == corrections
  expect decode(Sphere(2), streams.coarse, []) == corrections[..162]
}

test "every point can have a correction, of any length" {
  sphere = Sphere(each(0, 1, 4))
  sign = each(-1, 1)
  corrections = List<Correction>.filled_by(sphere.size(), i => i32(sign * (65535 >> (i % 16))))
  streams = encode(sphere, corrections)
  expect decode(sphere, streams.coarse, streams.detail) == corrections
}

test "with no corrections, each stream is at most a byte" {
  streams = encode(Sphere(4), List.filled(2562, 0))
  expect streams.coarse.size <= 1 and streams.detail.size <= 1
}

test "any bytes decode to something" (coarse: List<u8>, detail: List<u8>) {
  expect decode(Sphere(3), coarse, detail).size == 642
}
