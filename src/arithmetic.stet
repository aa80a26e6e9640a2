// A binary arithmetic coder. A bit that was expected takes far less than a bit to store.
//
// Both sides keep an interval of 32-bit numbers, split it by the odds of each bit, and shift out
// its top byte once that's settled. The decoder reads zeros past the end, so trailing zeros aren't
// stored.
part arithmetic_reading

// The chance that a bit is 1, in 65536ths. It's learned quickly at first, since records are short.
pub type Odds { of_one: u16, seen: Seen = 0 }

const memory = 60  // The estimate follows about this many of the latest bits.
type Seen = u16 where it <= memory
const rates = List.filled_by(memory + 1, seen => u16(65536 / (seen + 3)))

pub fn Odds.percent(percent: Int) -> Odds {
  require 0 < percent < 100

  Odds { of_one: u16(65536 * percent / 100) }
}

inline fn Odds.learn(edit self, bit: Bool) {
  (chance, rate) = (Int(@of_one), Int(rates[@seen]))
  @of_one = u16(
    if bit { chance + (((65535 - chance) * rate) >> 16) } else { chance - ((chance * rate) >> 16) }
  )
  @seen = min(@seen + 1, memory)
}

// One function can describe a format for both directions, by taking either kind of Coder.
pub trait Coder {
  const is_encoder: Bool

  // Whether an encoder may still end up with this stream. It's always true of a decoder.
  spec leads_to(self, stream: [u8]) -> Bool

  // Where a decoder of that stream would be by now. A decoder gives its own state.
  spec reading(self, stream: [u8]) -> Reading

  // An encoder writes `bit` and returns it. A decoder ignores it, and returns the bit that it
  // reads.
  code(edit self, edit odds: Odds, bit: Bool) -> Bool
    claim if Self.is_encoder { result == bit }
    claim odds == (old odds).after(result)
    claim every stream: List<u8> {
      if @leads_to(stream) {
        (old self).leads_to(stream)
          and result == (old self).reading(stream).bit(old odds)
          and @reading(stream) == (old self).reading(stream).after(old odds)
      }
    }
}

type Interval { low: u32 = 0, high: u32 = 0xffff_ffff } where low <= high

// Returns the last number that stands for a 1.
inline fn Interval.split(self, odds: Odds) -> u32 {
  @low + u32((Int(@high - @low) * Int(odds.of_one)) >> 16)
}

inline fn Interval.narrowed(self, split: u32, bit: Bool) -> Interval {
  if bit { Interval { low: @low, high: split } } else { Interval { low: split + 1, high: @high } }
}

inline fn Interval.is_byte_settled(self) -> Bool { (@low >> 24) == (@high >> 24) }

inline fn Interval.shifted(self) -> Interval {
  Interval { low: (@low & 0xff_ffff) << 8, high: ((@high & 0xff_ffff) << 8) + 0xff }
}

pub type Encoder { interval: Interval, bytes: List<u8> }
  claim not @interval.is_byte_settled()

pub fn Encoder.new() -> Encoder {
  claim every stream: List<u8> { result.reading(stream) == Reading.start(stream) }

  Encoder { interval: Interval {}, bytes: [] }
}

pub Encoder is Coder {
  is_encoder = true

  spec fn leads_to(self, stream: [u8]) -> Bool { is_inside(stream, @bytes, @interval) }

  spec fn reading(self, stream: [u8]) -> Reading { reading_at(stream, @bytes.size, @interval) }

  inline fn code(edit self, edit odds: Odds, bit: Bool) -> Bool {
    var interval = @interval.narrowed(@interval.split(odds), bit)
    spec narrowed = interval
    odds.learn(bit)
    while interval.is_byte_settled() {
      decreases 0xffff_ffff - (interval.high - interval.low)
      invariant every stream: List<u8> {
        if is_inside(stream, @bytes, interval) {
          is_inside(stream, old @bytes, narrowed)
            and reading_at(stream, @bytes.size, interval).settled()
              == reading_at(stream, old @bytes.size, narrowed).settled()
        }
      }

      proof shift_is_undone(@bytes, interval)
      @bytes.push(u8(interval.low >> 24))
      interval = interval.shifted()
    }

    @interval = interval
    bit
  }
}

pub fn Encoder.finish(take self) -> List<u8> {
  claim @leads_to(result)

  var bytes = take @bytes

  // The top bytes of the ends differ, so one more byte and then zeros is inside the interval.
  if @interval.low > 0 { bytes.push(u8(@interval.high >> 24)) }
  while bytes.last() == 0 { _ = bytes.pop() }

  bytes
}

// Any bytes decode to some bits, so damage has to be found by a checksum.
pub type Decoder { interval: Interval, window: u32, rest: [u8] }
  claim not @interval.is_byte_settled()

pub fn Decoder.new(bytes: [u8]) -> Decoder {
  claim every stream: List<u8> { result.reading(stream) == Reading.start(bytes) }

  var decoder = Decoder { interval: Interval {}, window: 0, rest: bytes }
  for _ in 0..4 { decoder.read_byte() }
  decoder
}

inline fn Decoder.read_byte(edit self) {
  claim @interval == old @interval and @rest == (old @rest)[min(1, old @rest.size)..]
  claim @window == (old @window % 0x100_0000) * 256 + byte_at(old @rest, 0)

  @window <<%= 8
  if @rest.first() is some(byte) {
    @window |= byte
    @rest = @rest[1..]
  }
}

pub Decoder is Coder {
  is_encoder = false

  spec fn leads_to(self, _stream: [u8]) -> Bool { true }

  spec fn reading(self, _stream: [u8]) -> Reading {
    Reading { interval: @interval, window: @window, rest: @rest }
  }

  inline fn code(edit self, edit odds: Odds, _bit: Bool) -> Bool {
    split = @interval.split(odds)
    bit = @window <= split
    var interval = @interval.narrowed(split, bit)
    spec narrowed = interval
    odds.learn(bit)
    while interval.is_byte_settled() {
      decreases 0xffff_ffff - (interval.high - interval.low)
      invariant Reading { interval, window: @window, rest: @rest }.settled()
        == Reading { interval: narrowed, window: old @window, rest: old @rest }.settled()

      @read_byte()
      interval = interval.shifted()
    }

    @interval = interval
    bit
  }
}
