// What a stream says, for proofs. Each function in entropy.stet claims to end up where its namesake
// here does, for either kind of coder. An encoder also returns what it's given, so that's what a
// decoder gets.
part of entropy

spec fn Model.is_for(self, sphere: Sphere) -> Bool {
  @activity.size == sphere.size() and @lean.size == sphere.size()
}

spec fn Model.has(self, point: Int) -> Bool { point < @activity.size and point < @lean.size }

spec fn read_correction(
  before: Model,
  start: Reading,
  point: Size,
  ends: [u32; 2],
) -> (Model, Reading, Correction) {
  opaque

  require before.has(point) and before.has(ends[0]) and before.has(ends[1])
  claim result.0.activity.size == before.activity.size and result.0.lean.size == before.lean.size

  var model = before
  nearby = Int(before.activity[ends[0]]) + Int(before.activity[ends[1]])
  used_odds = before.is_used[min(nearby, 5)]
  model.is_used[min(nearby, 5)] = used_odds.after(start.bit(used_odds))
  at_sign = start.after(used_odds)
  if not start.bit(used_odds) { return (model, at_sign, 0) }

  side = (Int(before.lean[ends[0]]) + Int(before.lean[ends[1]])).sign() + 1
  sign_odds = before.is_negative[side]
  is_negative = at_sign.bit(sign_odds)
  model.is_negative[side] = sign_odds.after(is_negative)
  (sized, end, size) = read_size(model, at_sign.after(sign_odds), nearby > 3)
  model = sized
  model.note(point, is_negative)
  model.note(ends[0], is_negative)
  model.note(ends[1], is_negative)
  (model, end, if is_negative { -i32(size) } else { i32(size) })
}

spec fn read_size(before: Model, start: Reading, is_busy: Bool) -> (Model, Reading, u16) {
  opaque

  claim result.0.activity == before.activity and result.0.lean == before.lean

  (is_longer, at_bits, low_bits) = read_length(before.is_longer[Int(is_busy)], start, 0)
  (second_bit, end, size) =
    read_low_bits(before.second_bit, at_bits, low_bits, low_bits, u16(1) << low_bits)
  var model = before
  model.is_longer[Int(is_busy)] = is_longer
  model.second_bit = second_bit
  (model, end, size)
}

spec fn read_length(
  is_longer: [Odds; 15],
  input: Reading,
  low_bits: BitCount,
) -> ([Odds; 15], Reading, BitCount) {
  decreases 15 - low_bits

  if low_bits == 15 { return (is_longer, input, 15) }
  odds = is_longer[low_bits]
  var learned = is_longer
  learned[low_bits] = odds.after(input.bit(odds))
  if input.bit(odds) {
    read_length(learned, input.after(odds), low_bits + 1)
  } else {
    (learned, input.after(odds), low_bits)
  }
}

spec fn read_low_bits(
  second_bit: Odds,
  input: Reading,
  low_bits: BitCount,
  left: BitCount,
  coded: u16,
) -> (Odds, Reading, u16) {
  decreases left

  if left == 0 { return (second_bit, input, coded) }
  odds = if left == low_bits { second_bit } else { Odds.percent(50) }
  bit = input.bit(odds)
  read_low_bits(
    if left == low_bits { odds.after(bit) } else { second_bit },
    input.after(odds),
    low_bits,
    left - 1,
    if bit { coded | (u16(1) << (left - 1)) } else { coded },
  )
}
