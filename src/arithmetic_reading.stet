// How a stream is read, for proofs. The decoder claims to do this. The encoder claims that this
// would give back its bit, from any stream that it may still end up with.
part of arithmetic

pub spec data Reading { interval: Interval, window: Int, rest: List<u8> }

pub spec fn Reading.start(stream: [u8]) -> Reading { reading_at(stream, 0, Interval {}) }

// The next bit.
pub spec fn Reading.bit(self, odds: Odds) -> Bool {
  opaque

  @window <= @interval.split(odds)
}

// Where the reading is after that bit.
pub spec fn Reading.after(self, odds: Odds) -> Reading {
  opaque

  if @interval.is_byte_settled() { return self }
  Reading { ..self, interval: @interval.narrowed(@interval.split(odds), @bit(odds)) }.settled()
}

pub spec fn Odds.after(self, bit: Bool) -> Odds {
  opaque

  var odds = self
  odds.learn(bit)
  odds
}

spec fn Reading.settled(self) -> Reading {
  decreases 0xffff_ffff - (@interval.high - @interval.low)

  if @interval.is_byte_settled() { @shifted().settled() } else { self }
}

spec fn Reading.shifted(self) -> Reading {
  require @interval.is_byte_settled()

  Reading {
    interval: @interval.shifted(),
    window: (@window % 0x100_0000) * 256 + byte_at(@rest, 0),
    rest: @rest[min(1, @rest.size)..],
  }
}

spec fn byte_at(stream: [u8], at: Int) -> Int {
  if 0 <= at < stream.size { stream[at] } else { 0 }
}

spec fn window_at(stream: [u8], at: Int) -> Int {
  0x100_0000 * byte_at(stream, at)
    + 0x1_0000 * byte_at(stream, at + 1)
    + 0x100 * byte_at(stream, at + 2)
    + byte_at(stream, at + 3)
}

spec fn reading_at(stream: [u8], at: Int, interval: Interval) -> Reading {
  require at >= 0

  Reading { interval, window: window_at(stream, at), rest: stream[min(at + 4, stream.size)..] }
}

// Whether a stream begins with the settled bytes, and goes on with a number in the interval.
spec fn is_inside(stream: [u8], settled: [u8], interval: Interval) -> Bool {
  (every i, byte in settled { byte_at(stream, i) == byte })
    and interval.low <= window_at(stream, settled.size) <= interval.high
}

// A stream that's inside the interval after a byte is shifted out was inside it before.
proof fn shift_is_undone(settled: [u8], interval: Interval) {
  require interval.is_byte_settled()
  claim every stream: List<u8> {
    if is_inside(stream, settled + [u8(interval.low >> 24)], interval.shifted()) {
      is_inside(stream, settled, interval)
    }
  }

  claim every stream: List<u8> {
    reading_at(stream, settled.size, interval).shifted()
      == reading_at(stream, settled.size + 1, interval.shifted())
  }
}
