// Scans as text. Each is one line: the pearl's name, and then its radius at each point of the
// sphere, in micrometers. Spaces or tabs separate them.
import unicode
import ./sphere { Level, level_with }

pub const max_radius = 65_535

// Scanners write 0 where they saw nothing, so that isn't a radius.
pub type Radius = u16 where it >= 1
pub type Name = Text where is_name(it)

fn is_name(text: Str) -> Bool {
  not text.is_empty()
    and not text.starts_with("#")
    and text.chars.all(c => not c.is_space() and not c.is_unsafe_to_print())
}

// Returns the same text for names that read the same, whichever way their accents are written and
// whatever invisible characters they have.
pub fn appearance(name: Str) -> Text {
  var visible = ""
  for c in name.chars {
    if not unicode.is_default_ignorable(c) { visible.push_char(c) }
  }

  unicode.nfc(visible)
}

pub data Scan { name: Name, level: Level, radii: List<Radius> }

pub type Malformed = bad_name | bad_radius(ordinal: Int) | bad_count(Size)

pub Malformed is Shown {
  fn text(self) -> LogLine {
    match self {
      :bad_name => "the name has to be one word of printable UTF-8"
      :bad_radius(ordinal) => "radius {ordinal} isn't a whole number of micrometers from 1 to 65535"
      :bad_count(count) => "a scan has 12, 42, 162, 642, 2562, 10242, 40962, 163842 or 655362 radii, and this has {count}"
    }
  }
}

const blanks = ascii_set(" \t")

// Whether a line is blank or a comment.
pub fn is_ignored(line: [u8]) -> Bool {
  start = line.skip(0, blanks)
  start == line.size or line[start] == '#'
}

// Whether a line has twelve or more words after its first, and the last twelve are all digits.
// That's so of a scan of any level, whatever has been put in front of it.
pub fn ends_like_scan(line: [u8]) -> Bool {
  var rest = line.trim_chars(blanks)
  for _ in 0..sphere.point_count(0) {
    gap = rest.find_last_where(c => not c.is_digit()) else return false
    if not blanks.has(rest[gap]) { return false }
    rest = rest[..gap].trim_end_chars(blanks)
  }

  true
}

pub fn parse_name(word: [u8]) -> Name? { Name.of(try word.utf8()) }

pub fn parse(line: [u8]) -> Scan {
  claim never panics
  claim if succeeds { result.radii.size == sphere.point_count(result.level) }

  rest = line.trim_start_chars(blanks)
  name_size = rest.find_in_or_end(blanks)
  name = parse_name(rest[..name_size]) else fail Malformed.bad_name
  radii = parse_radii(rest[name_size..])
  level = level_with(radii.size) else fail Malformed.bad_count(radii.size)
  Scan { name, level, radii }
}

// This is never run. A radius that was misread would pass every later check, so the quick version
// is proved to agree with it.
fn plain_parse_radii(text: [u8]) -> List<Radius> {
  var radii = List<Radius>(), at: Size = 0
  while at < text.size {
    if blanks.has(text[at]) {
      at += 1
    } else {
      end = at + text[at..].find_in_or_end(blanks)
      radii.push(parse_radius(text[at..end]) else fail Malformed.bad_radius(radii.size + 1))
      at = end
    }
  }

  radii
}

fn parse_radii(text: [u8]) -> List<Radius> {
  claim same as plain_parse_radii

  var radii = List<Radius>(), at: Size = 0
  radii.reserve(text.size / 5)
  spec var passes = 0
  while at < text.size {
    invariant at == plain_parse_radii.after(passes).at
    invariant radii == plain_parse_radii.after(passes).radii

    spec passes += 1
    if text.le64(at) is some(word) and four_digit_radius(word) is some(radius) {
      proof four_digits_are_a_word(text, at, radius)
      prove plain_parse_radii.after(passes).at == at + 4
      prove plain_parse_radii.after(passes).radii == radii + [radius]
      spec passes += 1
      radii.push(radius)
      at += 5
    } else if blanks.has(text[at]) {
      at += 1
    } else {
      end = at + text[at..].find_in_or_end(blanks)
      radii.push(parse_radius(text[at..end]) else fail Malformed.bad_radius(radii.size + 1))
      at = end
    }
  }

  radii
}

fn parse_radius(digits: [u8]) -> Radius? { Radius.of(try u16.of(try digits.parse_digits(10))) }

// Reads four digits and a space at once, from the low bytes of a word. Nearly all radii are like
// that.
fn four_digit_radius(word: u64) -> Radius? {
  claim if result is some(radius) {
    (a, b, c, d) = (word & 0xff, (word >> 8) & 0xff, (word >> 16) & 0xff, (word >> 24) & 0xff)
    48 <= a <= 57
      and 48 <= b <= 57
      and 48 <= c <= 57
      and 48 <= d <= 57
      and ((word >> 32) & 0xff) == 32
      and radius == 1000 * (a - 48) + 100 * (b - 48) + 10 * (c - 48) + (d - 48)
  }

  digits = (word ^ 0x20_30303030) & 0xff_ffffffff
  if ((digits | (digits + 0x06060606)) & 0xff_f0f0f0f0) != 0 { return none }
  spec (a, b, c, d) = (word & 0xff, (word >> 8) & 0xff, (word >> 16) & 0xff, (word >> 24) & 0xff)
  prove 48 <= a <= 57
    and 48 <= b <= 57
    and 48 <= c <= 57
    and 48 <= d <= 57
    and ((word >> 32) & 0xff) == 32 by bits
  prove digits == (a - 48) + 0x100 * (b - 48) + 0x1_0000 * (c - 48) + 0x100_0000 * (d - 48) by bits
  pairs = digits * 10 + (digits >> 8)

  // Each even byte now holds the value of two digits.
  prove (pairs & 0x7f) == 10 * (a - 48) + (b - 48)
  prove ((pairs >> 16) & 0x7f) == 10 * (c - 48) + (d - 48)  // These are the last two.
  Radius.of(u16((pairs & 0x7f) * 100 + ((pairs >> 16) & 0x7f)))
}

proof fn four_digits_are_a_word(text: [u8], at: Size, radius: Radius) {
  require at + 8 <= text.size, four_digit_radius(text.load_le64(at)) == radius
  claim not blanks.has(text[at]) and text[at + 4] == ' '
  claim text[at..].find_in_or_end(blanks) == 4
  claim parse_radius(text[at..at + 4]) == radius
}

pub fn format(name: Name, radii: [Radius]) -> List<u8> {
  var line = copy name.bytes
  for radius in radii {
    line.push(' ')
    line.extend_number(radius, 10)
  }

  line.push('\n')
  line
}
