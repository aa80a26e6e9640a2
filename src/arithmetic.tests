import random

fn encode(bits: [Bool], start: Odds) -> List<u8> {
  var encoder = Encoder(), odds = start
  for bit in bits { _ = encoder.code(edit odds, bit) }
  encoder.finish()
}

fn decode(bytes: [u8], count: Size, start: Odds) -> List<Bool> {
  var decoder = Decoder(bytes), odds = start
  List.filled_by(count, _ => decoder.code(edit odds, false))
}

test "decoding undoes encoding, whatever the odds" (bits: List<Bool>, start: Odds) {
  expect decode(encode(bits, start), bits.size, start) == bits
}

test "a long run of bits takes about as much room as its information" {
  (chance, most_bytes) = each((0.0, 5), (0.01, 250), (0.1, 1220), (0.5, 2550), (1.0, 5))
  var rng = random.new(7)
  bits = List.filled_by(20_000, _ => rng.chance(chance))
  bytes = encode(bits, Odds.percent(50))
  expect bytes.size <= most_bytes
  expect decode(bytes, bits.size, Odds.percent(50)) == bits
}

test "a narrow interval that straddles a byte still codes both bits" (
  bits: List<Bool>,
  start: Odds,
) {
  interval = Interval { low: 0x7fff_ffff, high: 0x8000_0000 }
  var encoder = Encoder { interval, bytes: [] }, odds = start
  for bit in bits { _ = encoder.code(edit odds, bit) }
  bytes = encoder.finish()
  var decoder = Decoder(bytes)
  decoder.interval = interval
  odds = start
  expect bits.map(_ => decoder.code(edit odds, false)) == bits
}
