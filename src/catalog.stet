// The catalog file. Its index comes first and has its own checksum, so a buyer can list the pearls
// and pair them while the detail is still downloading.
//
//   header   "PRLS", the version (1 byte), and the offset where the detail begins (8 bytes)
//   index    the level (1 byte), the tolerance and the five thresholds (2 bytes each), the number of
//            pearls (varint), an entry for each, and a checksum
//   detail   each pearl's detail (a string), and a checksum
//
// An entry is how many bytes its name shares with the one before (1 byte), the rest of the name (a
// string), the class (1 byte) and the coarse levels (a string). A string is a varint and that many
// bytes. A checksum is the CRC-32 of the whole file before it, less any earlier checksum. Numbers
// are little-endian, and percentages are in hundredths.
import crc
import cursor { Cursor }
import leb128
import ./record { Record }
import ./scans { Name }
import ./shapes { Class, Hundredths, Percent, Thresholds }
import ./sphere { Level }
import ./wavelet { Tolerance }

const magic = "PRLS"
const version = 1
pub const header_size = 13
const checksum_size = 4

pub data Settings { level: Level, tolerance: Tolerance, thresholds: Thresholds }
pub data Entry { class: Class, coarse: List<u8> }
pub data Index { settings: Settings, entries: Map<Name, Entry> }
pub data Catalog { settings: Settings, records: Map<Name, Record> }

pub table Unreadable | message: LogLine {
  not_a_catalog      | "this isn't a pearl catalog"
  other_version      | "this catalog is from another version of the program"
  index_cut          | "the catalog ends before its index does"
  detail_cut         | "the catalog's detail is incomplete, so only list and pairs can read it"
  damaged            | "the catalog is damaged"
}

pub Unreadable is Shown {
  fn text(self) -> LogLine { @message }
}

pub fn encode(catalog: Catalog) -> List<u8> {
  var index = List<u8>(), detail = List<u8>(), previous: [u8] = []
  put_settings(edit index, catalog.settings)
  leb128.put(edit index, u64(catalog.records.size))
  for name, record in catalog.records {
    shared = min(name.bytes.common_prefix(previous).size, 255)
    index.push(u8(shared))
    cursor.put_length_prefixed(edit index, name.bytes[shared..])
    index.push(u8(Int(record.class)))
    cursor.put_length_prefixed(edit index, record.coarse)
    cursor.put_length_prefixed(edit detail, record.detail)
    previous = name.bytes
  }

  var file = concat([magic, [version]])
  file.put_le64(u64(header_size + index.size + checksum_size))
  file.extend(index)
  index_checksum = crc.crc32(0, file)
  file.put_le32(index_checksum)
  file.extend(detail)
  file.put_le32(crc.crc32(index_checksum, detail))
  file
}

fn put_settings(edit out: List<u8>, settings: Settings) {
  Thresholds { round, semi_round, semi_baroque, ring_depth, ring_share } = settings.thresholds
  out.push(u8(settings.level))
  out.put_le16(settings.tolerance)
  for percent in [round, semi_round, semi_baroque, ring_share] { out.put_le16(u16(percent.units)) }
  out.put_le16(ring_depth)
}

// A pearl's name may begin with the magic too, but no name has the version's byte in it.
pub fn has_signature(file: [u8]) -> Bool { file.starts_with(magic) and file.get(4) == version }

// Returns how much of the file `decode_index` needs, given at least its header.
pub fn index_end(file: [u8]) -> Size fails Unreadable {
  claim if succeeds { result >= header_size + checksum_size }

  if not file.starts_with(magic) { fail :not_a_catalog }
  if file.size < header_size { fail :index_cut }
  if file[4] != version { fail :other_version }
  end = Size.of(file.load_le64(5)) else fail :damaged
  if end < header_size + checksum_size { fail :damaged }
  end
}

// Reads the start of a catalog, and ignores whatever follows the index.
pub fn decode_index(file: [u8]) -> Index fails Unreadable {
  claim never panics

  end = index_end(file)
  if file.size < end { fail :index_cut }
  covered = file[..end - checksum_size]
  if crc.crc32(0, covered) != file.load_le32(covered.size) { fail :damaged }
  read_index(covered[header_size..]) catch _ { fail :damaged }
}

fn read_index(bytes: [u8]) -> Index {
  var input = cursor.new(bytes), entries = Map<Name, Entry>(), spelling = List<u8>()
  settings = read_settings(edit input)
  for _ in 0..input.varint_size() {
    shared = input.u8()
    if shared > spelling.size { fail Unreadable.damaged }
    spelling.truncate(shared)
    spelling.extend(input.length_prefixed())
    name = scans.parse_name(spelling) else fail Unreadable.damaged
    if entries.has(name) { fail Unreadable.damaged }
    class = Class.all.get(input.u8()) else fail Unreadable.damaged
    entries[name] = Entry { class, coarse: input.length_prefixed() }
  }

  if not input.is_at_end() { fail Unreadable.damaged }
  Index { settings, entries }
}

fn read_settings(edit input: Cursor) -> Settings {
  level = Level.of(input.u8()) else fail Unreadable.damaged
  tolerance = input.le16()
  round = read_percent(edit input)
  semi_round = read_percent(edit input)
  semi_baroque = read_percent(edit input)
  ring_share = read_percent(edit input)
  ring_depth = input.le16()
  if not (round <= semi_round <= semi_baroque) { fail Unreadable.damaged }
  Settings {
    level,
    tolerance,
    thresholds: Thresholds { round, semi_round, semi_baroque, ring_depth, ring_share },
  }
}

fn read_percent(edit input: Cursor) -> Percent {
  Percent.of(Hundredths.units(input.le16())) else fail Unreadable.damaged
}

pub fn decode(file: [u8]) -> Catalog fails Unreadable {
  claim never panics

  index = decode_index(file)
  start = index_end(file)
  rest = file.slice(start, file.size) else fail :index_cut
  var input = cursor.new(rest), records = Map<Name, Record>()
  for name, entry in index.entries {
    detail = input.length_prefixed() catch _ { fail :detail_cut }
    records[name] = Record { class: entry.class, coarse: entry.coarse, detail }
  }

  checksum = crc.crc32(file.load_le32(start - checksum_size), rest.first_items(input.position()))
  stored = input.le32() catch _ { fail :detail_cut }
  if stored != checksum or not input.is_at_end() { fail :damaged }
  Catalog { settings: index.settings, records }
}
