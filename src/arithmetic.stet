// A binary arithmetic coder. A bit that was expected takes far less than a bit to store.
//
// Both sides keep an interval of 32-bit numbers, split it by the odds of each bit, and shift out
// its top byte once that's settled. The decoder reads zeros past the end, so trailing zeros aren't
// stored.

// The chance that a bit is 1, in 65536ths. It's learned quickly at first, since records are short.
pub type Odds { of_one: u16, seen: Seen = 0 }

const memory = 60  // The estimate follows about this many of the latest bits.
type Seen = u16 where it <= memory
const rates = List.filled_by(memory + 1, seen => u16(65536 / (seen + 3)))

pub fn Odds.percent(percent: Int) -> Odds {
  require 0 < percent < 100

  Odds { of_one: u16(65536 * percent / 100) }
}

inline fn Odds.learn(edit self, bit: Bool) {
  (chance, rate) = (Int(@of_one), Int(rates[@seen]))
  @of_one = u16(
    if bit { chance + (((65535 - chance) * rate) >> 16) } else { chance - ((chance * rate) >> 16) }
  )
  @seen = min(@seen + 1, memory)
}

// One function can describe a format for both directions, by taking either kind of Coder.
pub trait Coder {
  // An encoder writes `bit` and returns it. A decoder ignores it, and returns the bit that it
  // reads.
  code(edit self, edit odds: Odds, bit: Bool) -> Bool
}

type Interval { low: u32 = 0, high: u32 = 0xffff_ffff } where low <= high

// Returns the last number that stands for a 1.
inline fn Interval.split(self, odds: Odds) -> u32 {
  @low + u32((Int(@high - @low) * Int(odds.of_one)) >> 16)
}

inline fn Interval.narrowed(self, split: u32, bit: Bool) -> Interval {
  if bit { Interval { low: @low, high: split } } else { Interval { low: split + 1, high: @high } }
}

inline fn Interval.is_byte_settled(self) -> Bool { (@low >> 24) == (@high >> 24) }

inline fn Interval.shifted(self) -> Interval {
  Interval { low: (@low & 0xff_ffff) << 8, high: ((@high & 0xff_ffff) << 8) + 0xff }
}

pub type Encoder { interval: Interval, bytes: List<u8> }

pub fn Encoder.new() -> Encoder { Encoder { interval: Interval {}, bytes: [] } }

pub Encoder is Coder {
  inline fn code(edit self, edit odds: Odds, bit: Bool) -> Bool {
    @interval = @interval.narrowed(@interval.split(odds), bit)
    odds.learn(bit)
    while @interval.is_byte_settled() {
      @bytes.push(u8(@interval.low >> 24))
      @interval = @interval.shifted()
    }

    bit
  }
}

pub fn Encoder.finish(take self) -> List<u8> {
  var bytes = take @bytes

  // The top bytes of the ends differ, so one more byte and then zeros is inside the interval.
  if @interval.low > 0 { bytes.push(u8(@interval.high >> 24)) }
  while bytes.last() == 0 { _ = bytes.pop() }
  bytes
}

// Any bytes decode to some bits, so damage has to be found by a checksum.
pub type Decoder { interval: Interval, window: u32, rest: [u8] }
  claim not @interval.is_byte_settled()

pub fn Decoder.new(bytes: [u8]) -> Decoder {
  var decoder = Decoder { interval: Interval {}, window: 0, rest: bytes }
  for _ in 0..4 { decoder.read_byte() }
  decoder
}

inline fn Decoder.read_byte(edit self) {
  @window <<%= 8
  if @rest.first() is some(byte) {
    @window |= byte
    @rest = @rest[1..]
  }
}

pub Decoder is Coder {
  inline fn code(edit self, edit odds: Odds, _bit: Bool) -> Bool {
    split = @interval.split(odds)
    bit = @window <= split
    var interval = @interval.narrowed(split, bit)
    odds.learn(bit)
    while interval.is_byte_settled() {
      decreases 0xffff_ffff - (interval.high - interval.low)

      @read_byte()
      interval = interval.shifted()
    }

    @interval = interval
    bit
  }
}
