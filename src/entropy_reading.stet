// What a stream says, for proofs. Each function in entropy.stet claims to end up where its namesake
// here does, for either kind of coder. An encoder also returns what it's given, so that's what a
// decoder gets.
part of entropy

spec fn Model.is_for(self, sphere: Sphere) -> Bool {
  @activity.size == sphere.size() and @lean.size == sphere.size()
}

spec fn Model.has(self, point: Int) -> Bool { point < @activity.size and point < @lean.size }

spec fn is_zero_from(corrections: [Correction], start: Int) -> Bool {
  every i in max(start, 0)..corrections.size { corrections[i] == 0 }
}

spec fn zeros(count: Int) -> List<Correction> {
  claim result.size == max(count, 0) and every correction in result { correction == 0 }

  if count <= 0 { [] } else { zeros(count - 1) + [0] }
}

spec data Levels { model: Model, coarse: Reading, detail: Reading, corrections: List<Correction> }

// Reads the first `count` levels.
spec fn read_levels(sphere: Sphere, coarse: [u8], detail: [u8], count: Int) -> Levels {
  require 0 <= count <= sphere.level + 1
  claim result.model.is_for(sphere)

  if count == 0 {
    return Levels {
      model: Model(sphere.size()),
      coarse: Reading.start(coarse),
      detail: Reading.start(detail),
      corrections: [],
    }
  }

  level = count - 1
  before = read_levels(sphere, coarse, detail, level)
  if level <= last_coarse_level {
    (model, input, corrections) =
      read_level(before.model, before.coarse, before.corrections, sphere, level)
    Levels { model, coarse: input, detail: before.detail, corrections }
  } else {
    (model, input, corrections) =
      read_level(before.model, before.detail, before.corrections, sphere, level)
    Levels { model, coarse: before.coarse, detail: input, corrections }
  }
}

// This and the next three add to `done`, which is the corrections so far.
spec fn read_level(
  before: Model,
  input: Reading,
  done: [Correction],
  sphere: Sphere,
  level: Level,
) -> (Model, Reading, [Correction]) {
  opaque

  require before.is_for(sphere), level <= sphere.level
  claim result.0.is_for(sphere)

  odds = before.level_is_used
  model = Model { ..before, level_is_used: odds.after(input.bit(odds)) }
  if input.bit(odds) {
    read_blocks(model, input.after(odds), done, sphere, level)
  } else {
    (model, input.after(odds), done + zeros(point_count(level) - done.size))
  }
}

spec fn read_blocks(
  before: Model,
  input: Reading,
  done: [Correction],
  sphere: Sphere,
  level: Level,
) -> (Model, Reading, [Correction]) {
  require before.is_for(sphere), level <= sphere.level
  decreases max(point_count(level) - done.size, 0)
  claim result.0.is_for(sphere)

  if done.size >= point_count(level) { return (before, input, done) }
  (model, next, more) =
    read_block(before, input, done, sphere, level, min(done.size + block_size, point_count(level)))
  read_blocks(model, next, more, sphere, level)
}

spec fn read_block(
  before: Model,
  input: Reading,
  done: [Correction],
  sphere: Sphere,
  level: Level,
  stop: Int,
) -> (Model, Reading, [Correction]) {
  opaque

  require before.is_for(sphere), done.size <= stop <= sphere.size()
  claim result.0.is_for(sphere) and result.2.size == stop

  if level <= last_coarse_level { return read_points(before, input, done, sphere, stop) }
  context = context_of(before, sphere, done.size, stop)
  odds = before.block_is_used[context]
  var model = before
  model.block_is_used[context] = odds.after(input.bit(odds))
  if input.bit(odds) {
    read_points(model, input.after(odds), done, sphere, stop)
  } else {
    (model, input.after(odds), done + zeros(stop - done.size))
  }
}

spec fn read_points(
  before: Model,
  input: Reading,
  done: [Correction],
  sphere: Sphere,
  stop: Int,
) -> (Model, Reading, [Correction]) {
  require before.is_for(sphere), done.size <= stop <= sphere.size()
  decreases stop - done.size
  claim result.0.is_for(sphere) and result.2.size == stop

  if done.size == stop { return (before, input, done) }
  (model, next, correction) = read_correction(before, input, done.size, ends_of(sphere, done.size))
  read_points(model, next, done + [correction], sphere, stop)
}

spec fn context_of(model: Model, sphere: Sphere, start: Int, stop: Int) -> Int {
  opaque

  require model.is_for(sphere), 0 <= start <= stop <= sphere.size()
  claim 0 <= result <= 2

  nearby = range_list(start, stop).sum(point => model.activity_at(ends_of(sphere, point)))
  Int(nearby > 0) + Int(nearby > block_size)
}

spec fn read_correction(
  before: Model,
  start: Reading,
  point: Size,
  ends: [u32; 2],
) -> (Model, Reading, Correction) {
  opaque

  require before.has(point) and before.has(ends[0]) and before.has(ends[1])
  claim result.0.activity.size == before.activity.size and result.0.lean.size == before.lean.size

  var model = before
  nearby = Int(before.activity[ends[0]]) + Int(before.activity[ends[1]])
  used_odds = before.is_used[min(nearby, 5)]
  model.is_used[min(nearby, 5)] = used_odds.after(start.bit(used_odds))
  at_sign = start.after(used_odds)
  if not start.bit(used_odds) { return (model, at_sign, 0) }

  side = (Int(before.lean[ends[0]]) + Int(before.lean[ends[1]])).sign() + 1
  sign_odds = before.is_negative[side]
  is_negative = at_sign.bit(sign_odds)
  model.is_negative[side] = sign_odds.after(is_negative)
  (sized, end, size) = read_size(model, at_sign.after(sign_odds), nearby > 3)
  model = sized
  model.note(point, is_negative)
  model.note(ends[0], is_negative)
  model.note(ends[1], is_negative)
  (model, end, if is_negative { -i32(size) } else { i32(size) })
}

spec fn read_size(before: Model, start: Reading, is_busy: Bool) -> (Model, Reading, u16) {
  opaque

  claim result.0.activity == before.activity and result.0.lean == before.lean

  (is_longer, at_bits, low_bits) = read_length(before.is_longer[Int(is_busy)], start, 0)
  (second_bit, end, size) =
    read_low_bits(before.second_bit, at_bits, low_bits, low_bits, u16(1) << low_bits)
  var model = before
  model.is_longer[Int(is_busy)] = is_longer
  model.second_bit = second_bit
  (model, end, size)
}

spec fn read_length(
  is_longer: [Odds; 15],
  input: Reading,
  low_bits: BitCount,
) -> ([Odds; 15], Reading, BitCount) {
  decreases 15 - low_bits

  if low_bits == 15 { return (is_longer, input, 15) }
  odds = is_longer[low_bits]
  var learned = is_longer
  learned[low_bits] = odds.after(input.bit(odds))
  if input.bit(odds) {
    read_length(learned, input.after(odds), low_bits + 1)
  } else {
    (learned, input.after(odds), low_bits)
  }
}

spec fn read_low_bits(
  second_bit: Odds,
  input: Reading,
  low_bits: BitCount,
  left: BitCount,
  coded: u16,
) -> (Odds, Reading, u16) {
  decreases left

  if left == 0 { return (second_bit, input, coded) }
  odds = if left == low_bits { second_bit } else { Odds.percent(50) }
  bit = input.bit(odds)
  read_low_bits(
    if left == low_bits { odds.after(bit) } else { second_bit },
    input.after(odds),
    low_bits,
    left - 1,
    if bit { coded | (u16(1) << (left - 1)) } else { coded },
  )
}
