// The catalog file. Its index comes first and has its own checksum, so a buyer can list the pearls
// and pair them while the detail is still downloading.
//
//   header   "PRLS", the version (1 byte), and the offset where the detail begins (8 bytes)
//   index    the level (1 byte), the tolerance and the six thresholds (2 bytes each), the number of
//            pearls (varint), an entry for each, and a checksum
//   detail   each pearl's detail (a string), and a checksum
//
// An entry is how many bytes its name shares with the one before (1 byte), the rest of the name (a
// string), the class (1 byte), the coarse levels (a string) and the facts. Those are the size and
// the length (2 bytes each), and the numbers of rings and dimples (a varint each). A string is a
// varint and that many bytes. A checksum is the CRC-32 of the whole file before it, less any
// earlier checksum. Numbers are little-endian, and percentages and millimeters are in hundredths.
//
// Version 1 lacks the facts, and the last threshold, which is the dimple depth.
part catalog_layout

import crc
import cursor { Cursor }
import leb128
import ./facts { Facts, Width }
import ./record { Record }
import ./scans { Name }
import ./shapes { Class, Hundredths, Percent, Thresholds }
import ./sphere { Level }
import ./wavelet { Tolerance }

const magic = "PRLS"
pub const latest_version = 2
pub const header_size = 13
const checksum_size = 4

pub type Version = u8 where 1 <= it <= latest_version

// Sheets came with version 2, which added each pearl's facts and the dimple depth.
fn has_facts(version: Version) -> Bool { version > 1 }

pub data Settings {
  version: Version = latest_version,
  level: Level,
  tolerance: Tolerance,
  thresholds: Thresholds,
} where has_facts(version) or thresholds.dimple_depth == shapes.default_dimple_depth

pub fn Settings.has_facts(self) -> Bool { has_facts(@version) }

pub data Entry { class: Class, facts: Facts?, coarse: List<u8> }

pub data Index { settings: Settings, entries: Map<Name, Entry> }
  where entries.all((_, entry) => (entry.facts is not none) == settings.has_facts())

pub data Catalog { settings: Settings, records: Map<Name, Record> }
  where records.all((_, record) => (record.facts is not none) == settings.has_facts())

pub table Unreadable | message: LogLine {
  not_a_catalog      | "this isn't a pearl catalog"
  other_version      | "this catalog is from another version of the program"
  index_cut          | "the catalog ends before its index does"
  detail_cut         | "the catalog's detail is incomplete, so only list, sheet and pairs can read it"
  no_facts           | "this catalog has no sizes, rings or dimples, so pack the scans again"
  damaged            | "the catalog is damaged"
}

pub Unreadable is Shown {
  fn text(self) -> LogLine { @message }
}

// Unlike `==`, this minds the order of the pearls.
pub spec fn is_same(a: Catalog, b: Catalog) -> Bool {
  a.settings == b.settings and a.records.entry_list() == b.records.entry_list()
}

// Every pearl comes back under its own name, with its own class, facts and record, and in its
// place.
pub proof fn reads_back(catalog: Catalog) { claim is_same(decode(encode(catalog)), catalog) }

// The index alone gives the same names, classes, facts and coarse levels, however much detail has
// arrived.
pub proof fn index_reads_back(catalog: Catalog, size: Size) {
  spec file = encode(catalog)
  claim if index_end(file) <= size <= file.size { is_index_of(decode_index(file[..size]), catalog) }
}

// A download that stops anywhere short is refused, as is an index that hasn't all arrived.
pub proof fn partial_download_is_refused(catalog: Catalog, size: Size) {
  spec file = encode(catalog)
  claim if size < file.size { decode(file[..size]) fails _ }

  claim if size < index_end(file) and size <= file.size { decode_index(file[..size]) fails _ }
}

pub fn encode(catalog: Catalog) -> List<u8> {
  claim result == file_bytes(catalog)

  var index = List<u8>(), detail = List<u8>(), previous: [u8] = []
  put_settings(edit index, catalog.settings)
  leb128.put(edit index, u64(catalog.records.size))
  spec pearls = catalog.records.entry_list()
  spec var done = 0
  for name, record in catalog.records {
    invariant done == pearls.size - _rest.size() and previous == name_before(pearls, done)
    invariant index + entries_from(pearls, done) == index_bytes(catalog)
    invariant detail + details_from(pearls, done) == details_from(pearls, 0)

    put_entry(edit index, previous, name, record)
    cursor.put_length_prefixed(edit detail, record.detail)
    previous = name.bytes
    spec done += 1
  }

  var file = concat([magic, [catalog.settings.version]])
  file.put_le64(u64(header_size + index.size + checksum_size))
  file.extend(index)
  index_checksum = crc.crc32(0, file)
  file.put_le32(index_checksum)
  file.extend(detail)
  file.put_le32(crc.crc32(index_checksum, detail))
  file
}

fn put_settings(edit out: List<u8>, settings: Settings) {
  claim out == old out + settings_bytes(settings)

  Thresholds { round, semi_round, semi_baroque, ring_depth, ring_share, dimple_depth } =
    settings.thresholds
  out.push(u8(settings.level))
  out.put_le16(settings.tolerance)
  for percent in [round, semi_round, semi_baroque, ring_share] { out.put_le16(u16(percent.units)) }
  out.put_le16(ring_depth)
  if settings.has_facts() { out.put_le16(dimple_depth) }
}

fn put_entry(edit out: List<u8>, previous: [u8], name: Name, record: Record) {
  claim out == old out + entry_bytes(previous, name, record)

  shared = min(name.bytes.common_prefix(previous).size, 255)
  out.push(u8(shared))
  cursor.put_length_prefixed(edit out, name.bytes[shared..])
  out.push(u8(Int(record.class)))
  cursor.put_length_prefixed(edit out, record.coarse)
  if record.facts is some(facts) { put_facts(edit out, facts) }
}

fn put_facts(edit out: List<u8>, facts: Facts) {
  claim out == old out + facts_bytes(facts)

  out.put_le16(u16(facts.size.units))
  out.put_le16(u16(facts.length.units))
  leb128.put(edit out, facts.rings)
  leb128.put(edit out, facts.dimples)
}

// A pearl's name may begin with the magic too, but no name has a version's byte in it.
pub fn has_signature(file: [u8]) -> Bool {
  file.starts_with(magic) and version_of(file) is not none
}

fn version_of(file: [u8]) -> Version? { Version.of(try file.get(magic.size)) }

// Returns how much of the file `decode_index` needs, given at least its header.
pub fn index_end(file: [u8]) -> Size fails Unreadable {
  claim if succeeds {
    file.size >= header_size and result >= header_size + checksum_size
  }

  claim every version: Version {
    every end: Size {
      if end >= header_size + checksum_size and file.starts_with(header_bytes(version, end)) {
        succeeds and result == end
      }
    }
  }

  if not file.starts_with(magic) { fail :not_a_catalog }
  if file.size < header_size { fail :index_cut }
  if version_of(file) is none { fail :other_version }
  end = Size.of(file.load_le64(5)) else fail :damaged
  if end < header_size + checksum_size { fail :damaged }
  end
}

// Reads the start of a catalog, and ignores whatever follows the index.
pub fn decode_index(file: [u8]) -> Index fails Unreadable {
  claim never panics
  claim every catalog: Catalog {
    if file.starts_with(front_bytes(catalog)) { succeeds and is_index_of(result, catalog) }
  }

  claim every catalog: Catalog {
    if is_cut_from(file, front_bytes(catalog)) { fails }
  }

  end = index_end(file)
  if file.size < end { fail :index_cut }
  covered = file[..end - checksum_size]
  if crc.crc32(0, covered) != file.load_le32(covered.size) { fail :damaged }
  version = version_of(file) else fail :other_version
  decode_index_body(version, covered[header_size..]) catch _ { fail :damaged }
}

// `bytes` is what lies between the header and the index's checksum.
fn decode_index_body(version: Version, bytes: [u8]) -> Index {
  claim every catalog: Catalog {
    if version == catalog.settings.version and bytes == index_bytes(catalog) {
      succeeds and is_index_of(result, catalog)
    }
  }

  var input = cursor.new(bytes), entries = Map<Name, Entry>(), spelling = List<u8>()
  settings = read_settings(edit input, version)
  count = input.varint_size()
  for i in 0..count {
    invariant every catalog: Catalog {
      pearls = catalog.records.entry_list()
      if version == catalog.settings.version and bytes == index_bytes(catalog) {
        settings == catalog.settings
          and count == pearls.size
          and entries.size == i
          and begins(entries, pearls)
          and spelling == name_before(pearls, i)
          and input.rest == entries_from(pearls, i)
      }
    }

    (name, entry) = read_entry(edit input, edit spelling, settings.has_facts())
    if entries.has(name) { fail Unreadable.damaged }
    entries[name] = entry
  }

  if not input.is_at_end() { fail Unreadable.damaged }
  Index { settings, entries }
}

// `spelling` is the name before, and becomes this one.
fn read_entry(edit input: Cursor, edit spelling: List<u8>, with_facts: Bool) -> (Name, Entry) {
  claim every pearl: NamedRecord {
    bytes = entry_bytes(old spelling, pearl.key, pearl.value)
    if (pearl.value.facts is not none) == with_facts and (old input.rest).starts_with(bytes) {
      succeeds
        and result.0 == pearl.key
        and spelling == pearl.key.bytes
        and result.1.class == pearl.value.class
        and result.1.facts == pearl.value.facts
        and result.1.coarse == pearl.value.coarse
        and old input.rest == bytes + input.rest
    }
  }

  shared = input.u8()
  if shared > spelling.size { fail Unreadable.damaged }
  spelling.truncate(shared)
  spelling.extend(read_string(edit input))
  name = scans.parse_name(spelling) else fail Unreadable.damaged
  class = Class.all.get(input.u8()) else fail Unreadable.damaged
  coarse = read_string(edit input)
  (name, Entry { class, facts: if with_facts { read_facts(edit input) } else { none }, coarse })
}

fn read_facts(edit input: Cursor) -> Facts {
  claim every facts: Facts {
    if (old input.rest).starts_with(facts_bytes(facts)) {
      succeeds and result == facts and old input.rest == facts_bytes(facts) + input.rest
    }
  }

  size = read_width(edit input)
  length = read_width(edit input)
  rings = read_count(edit input)
  Facts { size, length, rings, dimples: read_count(edit input) }
}

fn read_width(edit input: Cursor) -> Width {
  Width.of(Hundredths.units(input.le16())) else fail Unreadable.damaged
}

fn read_count(edit input: Cursor) -> u16 { u16.of(input.varint()) else fail Unreadable.damaged }

fn read_string(edit input: Cursor) -> List<u8> {
  claim every bytes: List<u8> {
    if (old input.rest).starts_with(string_bytes(bytes)) {
      succeeds and result == bytes and old input.rest == string_bytes(bytes) + input.rest
    }
  }

  claim every bytes: List<u8> {
    if is_cut_from(old input.rest, string_bytes(bytes)) { fails }
  } by {
    cut_string_is_short(old input.rest, bytes)
  }

  input.length_prefixed()
}

fn read_settings(edit input: Cursor, version: Version) -> Settings {
  claim every settings: Settings {
    if settings.version == version and (old input.rest).starts_with(settings_bytes(settings)) {
      succeeds and result == settings and old input.rest == settings_bytes(settings) + input.rest
    }
  }

  level = Level.of(input.u8()) else fail Unreadable.damaged
  tolerance = input.le16()
  round = read_percent(edit input)
  semi_round = read_percent(edit input)
  semi_baroque = read_percent(edit input)
  ring_share = read_percent(edit input)
  ring_depth = input.le16()
  dimple_depth = if has_facts(version) { input.le16() } else { shapes.default_dimple_depth }
  if not (round <= semi_round <= semi_baroque) { fail Unreadable.damaged }
  Settings {
    version,
    level,
    tolerance,
    thresholds: Thresholds {
      round,
      semi_round,
      semi_baroque,
      ring_depth,
      ring_share,
      dimple_depth,
    },
  }
}

fn read_percent(edit input: Cursor) -> Percent {
  Percent.of(Hundredths.units(input.le16())) else fail Unreadable.damaged
}

pub fn decode(file: [u8]) -> Catalog fails Unreadable {
  claim never panics
  claim terminates
  claim every catalog: Catalog {
    if file == file_bytes(catalog) { succeeds and is_same(result, catalog) }
  }

  claim every catalog: Catalog {
    if is_cut_from(file, file_bytes(catalog)) { fails }
  }

  proof front_has_its_parts(file)
  index = decode_index(file)
  start = index_end(file)
  rest = file.slice(start, file.size) else fail :index_cut

  // If the file was cut after its index, then the cut is in the detail or in the last checksum.
  prove every catalog: Catalog {
    if is_cut_from(file, file_bytes(catalog)) {
      details = details_from(catalog.records.entry_list(), 0)
      is_index_of(index, catalog)
        and rest.size < details.size + checksum_size
        and (is_cut_from(rest, details) or rest.starts_with(details))
    }
  }

  var input = cursor.new(rest)
  records = read_details(edit input, index.entries) catch _ { fail :detail_cut }
  checksum =
    crc.crc32(file.load_le32(start - checksum_size), rest.first_items(rest.size - input.rest.size))
  stored = input.le32() catch _ { fail :detail_cut }
  if stored != checksum or not input.is_at_end() { fail :damaged }
  Catalog { settings: index.settings, records }
}

fn read_details(edit input: Cursor, entries: Map<Name, Entry>) -> Map<Name, Record> {
  claim input.rest.size <= old input.rest.size
  claim every records: Map<Name, Record> {
    pearls = records.entry_list()
    if entries.size == pearls.size
        and begins(entries, pearls)
        and (old input.rest).starts_with(details_from(pearls, 0)) {
      succeeds
        and result.entry_list() == pearls
        and old input.rest == details_from(pearls, 0) + input.rest
    }
  }

  claim every records: Map<Name, Record> {
    if entries.size == records.size
        and is_cut_from(old input.rest, details_from(records.entry_list(), 0)) {
      fails
    }
  }

  var found = Map<Name, Record>()
  spec var done = 0
  for name, entry in entries {
    invariant done == entries.size - _rest.size() and input.rest.size <= old input.rest.size
    invariant every records: Map<Name, Record> {
      pearls = records.entry_list()
      if entries.size == pearls.size
          and begins(entries, pearls)
          and (old input.rest).starts_with(details_from(pearls, 0)) {
        found.entry_list() == pearls[..done]
          and input.rest
            == details_from(pearls, done) + (old input.rest)[details_from(pearls, 0).size..]
      }
    }

    invariant every records: Map<Name, Record> {
      pearls = records.entry_list()
      if entries.size == records.size and is_cut_from(old input.rest, details_from(pearls, 0)) {
        is_cut_from(input.rest, details_from(pearls, done))
      }
    }

    found[name] = Record {
      class: entry.class,
      facts: entry.facts,
      coarse: entry.coarse,
      detail: read_string(edit input),
    }

    spec done += 1
  }

  found
}
