// Codes the corrections as two streams of bytes: the coarse levels, and the detail.
//
// Most corrections are 0, and the others gather along rings and around dimples. So a level begins
// with a bit for whether it has any, as does each block of neighboring points in it. A correction
// is then a bit for whether it's 0, its sign and its size, whose odds depend on the corrections
// nearby.
part entropy_reading

import ./arithmetic { Coder, Decoder, Encoder, Odds, Reading }
import ./sphere { Level, Sphere, corner_count, first_point, point_count, points_below }
import ./wavelet { Correction }

// Pairs are suggested from the levels up to this one, which have 162 points.
const last_coarse_level = 2
const block_size = 24

pub fn coarse_level(level: Level) -> Level { min(level, last_coarse_level) }

pub data Streams { coarse: List<u8>, detail: List<u8> }

// What's been learned from the corrections so far. The detail carries on from the coarse levels.
type Model {
  level_is_used: Odds = Odds.percent(70),
  block_is_used: [Odds; 3] = [Odds.percent(10), Odds.percent(30), Odds.percent(70)],
  is_used: [Odds; 6] = [
    Odds.percent(5),
    Odds.percent(15),
    Odds.percent(25),
    Odds.percent(30),
    Odds.percent(40),
    Odds.percent(50),
  ],
  is_negative: [Odds; 3] = [Odds.percent(50); 3],
  is_longer: [[Odds; 15]; 2] = [[Odds.percent(30); 15]; 2],
  second_bit: Odds = Odds.percent(40),
  // For each point, the number of corrections that were made at it or at the middle of an edge from
  // it, and the sum of their signs. They only choose the odds, and in the same way on both sides,
  // so stopping at a limit would be harmless. With six edges at each level, they never get that
  // far.
  activity: List<u8>,
  lean: List<i8>,
}

fn Model.new(points: Size) -> Model {
  Model { activity: List.filled(points, 0), lean: List.filled(points, 0) }
}

pub fn encode(sphere: Sphere, take corrections: List<Correction>) -> Streams {
  require corrections.size == sphere.size()
  claim never panics
  claim decode(sphere, result.coarse, result.detail) == corrections
  claim read_levels(sphere, result.coarse, result.detail, sphere.level + 1).corrections
    == corrections

  spec given = corrections
  var model = Model(sphere.size()), coarse = Encoder(), detail = Encoder()
  for level in 0..sphere.level + 1 {
    invariant model.is_for(sphere) and corrections == given
    invariant every coarse_bytes: List<u8> {
      every detail_bytes: List<u8> {
        if coarse.leads_to(coarse_bytes) and detail.leads_to(detail_bytes) {
          read_levels(sphere, coarse_bytes, detail_bytes, level) == Levels {
            model,
            coarse: coarse.reading(coarse_bytes),
            detail: detail.reading(detail_bytes),
            corrections: given[..points_below(level)],
          }
        }
      }
    }

    edit encoder = if level <= last_coarse_level { coarse } else { detail }
    model.code_level(edit encoder, sphere, level, edit corrections)
  }

  Streams { coarse: coarse.finish(), detail: detail.finish() }
}

// Returns a correction for each point of the sphere. With a coarse sphere, the detail isn't read.
pub fn decode(sphere: Sphere, coarse_bytes: [u8], detail_bytes: [u8]) -> List<Correction> {
  claim result.size == sphere.size()
  claim result == read_levels(sphere, coarse_bytes, detail_bytes, sphere.level + 1).corrections

  var model = Model(sphere.size()), coarse = Decoder(coarse_bytes), detail = Decoder(detail_bytes)
  var corrections = List<Correction>.filled(sphere.size(), 0)
  for level in 0..sphere.level + 1 {
    invariant model.is_for(sphere) and corrections.size == sphere.size()
    invariant is_zero_from(corrections, points_below(level))
    invariant read_levels(sphere, coarse_bytes, detail_bytes, level) == Levels {
      model,
      coarse: coarse.reading(coarse_bytes),
      detail: detail.reading(detail_bytes),
      corrections: corrections[..points_below(level)],
    }

    edit decoder = if level <= last_coarse_level { coarse } else { detail }
    model.code_level(edit decoder, sphere, level, edit corrections)
  }

  corrections
}

// An encoder leaves the corrections as they are. A decoder is given zeros, and fills them in.
fn Model.code_level<C: Coder>(
  edit self,
  edit coder: C,
  sphere: Sphere,
  level: Level,
  edit corrections: [Correction],
) {
  proved require @is_for(sphere), level <= sphere.level, corrections.size == sphere.size()
  proved require C.is_encoder or is_zero_from(corrections, first_point(level))
  claim @is_for(sphere)
  claim if C.is_encoder {
    corrections == old corrections
  } else {
    is_zero_from(corrections, point_count(level))
  }

  claim every stream: List<u8> {
    if coder.leads_to(stream) {
      (old coder).leads_to(stream)
        and (self, coder.reading(stream), corrections[..point_count(level)]) == read_level(
          old self,
          (old coder).reading(stream),
          (old corrections)[..first_point(level)],
          sphere,
          level,
        )
    }
  }

  (first, end) = (first_point(level), point_count(level))
  if not coder.code(edit @level_is_used, has_any(corrections[first..end])) { return }

  spec (model_before, coder_before) = (self, coder)
  var start = first
  while start < end {
    invariant every stream: List<u8> {
      if coder.leads_to(stream) {
        coder_before.leads_to(stream)
          and read_blocks(self, coder.reading(stream), corrections[..start], sphere, level)
            == read_blocks(
              model_before,
              coder_before.reading(stream),
              (old corrections)[..first],
              sphere,
              level,
            )
      }
    }

    stop = min(start + block_size, end)
    @code_block(edit coder, sphere, level, start, stop, edit corrections)
    start = stop
  }
}

inline fn Model.code_block<C: Coder>(
  edit self,
  edit coder: C,
  sphere: Sphere,
  level: Level,
  start: Size,
  stop: Size,
  edit corrections: [Correction],
) {
  proved require @is_for(sphere), start <= stop <= sphere.size(), corrections.size == sphere.size()
  proved require C.is_encoder or is_zero_from(corrections, start)
  claim @is_for(sphere)
  claim if C.is_encoder { corrections == old corrections } else { is_zero_from(corrections, stop) }
  claim every stream: List<u8> {
    if coder.leads_to(stream) {
      (old coder).leads_to(stream)
        and (self, coder.reading(stream), corrections[..stop]) == read_block(
          old self,
          (old coder).reading(stream),
          (old corrections)[..start],
          sphere,
          level,
          stop,
        )
    }
  }

  if level > last_coarse_level {
    context = @block_context(sphere, start, stop)
    if not coder.code(edit @block_is_used[context], has_any(corrections[start..stop])) { return }
  }

  spec (model_before, coder_before) = (self, coder)
  for point in start..stop {
    invariant every stream: List<u8> {
      if coder.leads_to(stream) {
        coder_before.leads_to(stream)
          and read_points(self, coder.reading(stream), corrections[..point], sphere, stop)
            == read_points(
              model_before,
              coder_before.reading(stream),
              (old corrections)[..start],
              sphere,
              stop,
            )
      }
    }

    corrections[point] =
      @code_correction(edit coder, point, ends_of(sphere, point), corrections[point])
  }
}

// Returns 0, 1 or 2, for how many corrections there have been around a block.
inline fn Model.block_context(self, sphere: Sphere, start: Size, stop: Size) -> Size {
  proved require @is_for(sphere), start <= stop <= sphere.size()
  claim result == context_of(self, sphere, start, stop)

  var nearby = 0
  for point in start..stop { nearby += @activity_at(ends_of(sphere, point)) }
  Int(nearby > 0) + Int(nearby > block_size)
}

inline fn has_any(corrections: [Correction]) -> Bool {
  corrections.any(correction => correction != 0)
}

// A corner isn't on an edge, so it stands for both ends itself.
inline fn ends_of(sphere: Sphere, point: Size) -> [u32; 2] {
  if point < corner_count { [u32(point); 2] } else { sphere.butterflies[point - corner_count].ends }
}

inline fn Model.activity_at(self, ends: [u32; 2]) -> Int {
  Int(@activity[ends[0]]) + Int(@activity[ends[1]])
}

inline fn Model.code_correction<C: Coder>(
  edit self,
  edit coder: C,
  point: Size,
  ends: [u32; 2],
  correction: Correction,
) -> Correction {
  proved require @has(point) and @has(ends[0]) and @has(ends[1])
  claim if C.is_encoder { result == correction }
  claim @activity.size == old @activity.size and @lean.size == old @lean.size
  claim every stream: List<u8> {
    if coder.leads_to(stream) {
      (old coder).leads_to(stream)
        and (self, coder.reading(stream), result)
          == read_correction(old self, (old coder).reading(stream), point, ends)
    }
  }

  nearby = @activity_at(ends)
  if not coder.code(edit @is_used[min(nearby, 5)], correction != 0) { return 0 }
  lean = Int(@lean[ends[0]]) + Int(@lean[ends[1]])
  is_negative = coder.code(edit @is_negative[lean.sign() + 1], correction < 0)
  size = @code_size(edit coder, u16(correction.abs()), nearby > 3)
  @note(point, is_negative)
  @note(ends[0], is_negative)
  @note(ends[1], is_negative)
  if is_negative { -i32(size) } else { i32(size) }
}

// Counts a correction that was made at or beside a point.
inline fn Model.note(edit self, point: Size, is_negative: Bool) {
  @activity[point] = @activity[point].saturating_add(1)
  @lean[point] = @lean[point].saturating_add(if is_negative { -1 } else { 1 })
}

// A size is its number of bits, in unary, and then those below the top one.
fn Model.code_size<C: Coder>(edit self, edit coder: C, size: u16, is_busy: Bool) -> u16 {
  claim result >= 1
  claim if C.is_encoder and size >= 1 { result == size }
  claim @activity == old @activity and @lean == old @lean
  claim every stream: List<u8> {
    if coder.leads_to(stream) {
      (old coder).leads_to(stream)
        and (self, coder.reading(stream), result)
          == read_size(old self, (old coder).reading(stream), is_busy)
    }
  }

  low_bits = code_length(edit coder, edit @is_longer[Int(is_busy)], size)
  code_low_bits(edit coder, edit @second_bit, size, low_bits)
}

type BitCount = Int where 0 <= it <= 15

// Codes how many bits a size has below its top one.
inline fn code_length<C: Coder>(edit coder: C, edit is_longer: [Odds; 15], size: u16) -> BitCount {
  claim if C.is_encoder and size >= 1 { (size >> result) == 1 }
  claim every stream: List<u8> {
    if coder.leads_to(stream) {
      (old coder).leads_to(stream)
        and (is_longer, coder.reading(stream), result)
          == read_length(old is_longer, (old coder).reading(stream), 0)
    }
  }

  var low_bits: BitCount = 0
  while low_bits < 15 {
    invariant every stream: List<u8> {
      if coder.leads_to(stream) {
        (old coder).leads_to(stream)
          and read_length(is_longer, coder.reading(stream), low_bits)
            == read_length(old is_longer, (old coder).reading(stream), 0)
      }
    }

    if not coder.code(edit is_longer[low_bits], (size >> low_bits) > 1) { break }
    low_bits += 1
  }

  low_bits
}

// Codes those bits, from the highest down. Only that one is worth learning.
inline fn code_low_bits<C: Coder>(
  edit coder: C,
  edit second_bit: Odds,
  size: u16,
  low_bits: BitCount,
) -> u16 {
  claim result >= 1
  claim if C.is_encoder and (size >> low_bits) == 1 { result == size }
  claim every stream: List<u8> {
    if coder.leads_to(stream) {
      (old coder).leads_to(stream)
        and (second_bit, coder.reading(stream), result) == read_low_bits(
          old second_bit,
          (old coder).reading(stream),
          low_bits,
          low_bits,
          u16(1) << low_bits,
        )
    }
  }

  var coded = u16(1) << low_bits
  for position in reverse 0..low_bits {
    invariant coded >= 1
    invariant if C.is_encoder and (size >> low_bits) == 1 {
      coded == (size >> position) << position
    }

    invariant every stream: List<u8> {
      if coder.leads_to(stream) {
        (old coder).leads_to(stream)
          and read_low_bits(second_bit, coder.reading(stream), low_bits, position, coded)
            == read_low_bits(
              old second_bit,
              (old coder).reading(stream),
              low_bits,
              low_bits,
              u16(1) << low_bits,
            )
      }
    }

    var even = Odds.percent(50)
    edit odds = if position == low_bits - 1 { second_bit } else { even }
    if coder.code(edit odds, ((size >> position) & 1) == 1) { coded |= u16(1) << position }
  }

  coded
}
