// The bytes of a catalog, for proofs. Each writer claims to append these, and each reader claims
// that if they come next, it returns what was written.
part of catalog

type NamedRecord = MapEntry<Name, Record>

pub spec fn file_bytes(catalog: Catalog) -> [u8] {
  detail = details_from(catalog.records.entry_list(), 0)
  front_bytes(catalog)
    + detail
    + le32(crc.crc32_of(crc.crc32_of(0, covered_bytes(catalog)), detail))
}

// The header, the index and its checksum, which are all that `list`, `sheet` and `pairs` need.
spec fn front_bytes(catalog: Catalog) -> [u8] {
  covered_bytes(catalog) + le32(crc.crc32_of(0, covered_bytes(catalog)))
}

spec fn covered_bytes(catalog: Catalog) -> [u8] {
  end = header_size + index_bytes(catalog).size + checksum_size
  header_bytes(catalog.settings.version, end) + index_bytes(catalog)
}

spec fn header_bytes(version: Version, index_end: Int) -> [u8] {
  claim result.size == header_size

  magic.bytes + [version] + le64(u64.wrap(index_end))
}

spec fn index_bytes(catalog: Catalog) -> [u8] {
  settings_bytes(catalog.settings)
    + leb128.encoding(catalog.records.size)
    + entries_from(catalog.records.entry_list(), 0)
}

// This doesn't call `has_facts`, so that a slip in that can't change the layout too.
spec fn settings_bytes(settings: Settings) -> [u8] {
  Thresholds { round, semi_round, semi_baroque, ring_depth, ring_share, dimple_depth } =
    settings.thresholds
  [u8(settings.level)]
    + le16(settings.tolerance)
    + le16(u16(round.units))
    + le16(u16(semi_round.units))
    + le16(u16(semi_baroque.units))
    + le16(u16(ring_share.units))
    + le16(ring_depth)
    + if settings.version > 1 { le16(dimple_depth) } else { [] }
}

spec fn entries_from(pearls: [NamedRecord], at: Int) -> [u8] {
  decreases pearls.size - at

  if not (0 <= at < pearls.size) { return [] }
  entry_bytes(name_before(pearls, at), pearls[at].key, pearls[at].value)
    + entries_from(pearls, at + 1)
}

spec fn name_before(pearls: [NamedRecord], at: Int) -> [u8] {
  if 0 < at <= pearls.size { pearls[at - 1].key.bytes } else { [] }
}

spec fn entry_bytes(previous: [u8], name: Name, record: Record) -> [u8] {
  opaque

  shared = min(name.bytes.common_prefix(previous).size, 255)
  [u8(shared)]
    + string_bytes(name.bytes[shared..])
    + [u8(Int(record.class))]
    + string_bytes(record.coarse)
    + if record.facts is some(facts) { facts_bytes(facts) } else { [] }
}

spec fn facts_bytes(facts: Facts) -> [u8] {
  le16(u16(facts.size.units))
    + le16(u16(facts.length.units))
    + leb128.encoding(facts.rings)
    + leb128.encoding(facts.dimples)
}

spec fn details_from(pearls: [NamedRecord], at: Int) -> [u8] {
  decreases pearls.size - at

  if not (0 <= at < pearls.size) { return [] }
  string_bytes(pearls[at].value.detail) + details_from(pearls, at + 1)
}

spec fn string_bytes(bytes: [u8]) -> [u8] { leb128.encoding(bytes.size) + bytes }

spec fn le16(n: u16) -> [u8] { [u8.wrap(n), u8.wrap(n >> 8)] }

spec fn le32(n: u32) -> [u8] {
  [u8.wrap(n), u8.wrap(n >> 8), u8.wrap(n >> 16), u8.wrap(n >> 24)]
}

spec fn le64(n: u64) -> [u8] {
  [
    u8.wrap(n),
    u8.wrap(n >> 8),
    u8.wrap(n >> 16),
    u8.wrap(n >> 24),
    u8.wrap(n >> 32),
    u8.wrap(n >> 40),
    u8.wrap(n >> 48),
    u8.wrap(n >> 56),
  ]
}

spec fn is_index_of(index: Index, catalog: Catalog) -> Bool {
  index.settings == catalog.settings
    and index.entries.size == catalog.records.size
    and begins(index.entries, catalog.records.entry_list())
}

// Whether the entries are those of the first pearls, in order.
spec fn begins(entries: Map<Name, Entry>, pearls: [NamedRecord]) -> Bool {
  entries.size <= pearls.size and every i, entry in entries.entry_list() {
    entry.key == pearls[i].key
      and entry.value.class == pearls[i].value.class
      and entry.value.facts == pearls[i].value.facts
      and entry.value.coarse == pearls[i].value.coarse
  }
}

proof fn front_has_its_parts(file: [u8]) {
  require file.size <= 1 << 48
  claim every catalog: Catalog {
    if file.starts_with(front_bytes(catalog)) {
      end = front_bytes(catalog).size
      end == header_size + index_bytes(catalog).size + checksum_size
        and file.starts_with(header_bytes(catalog.settings.version, end))
        and file[..end - checksum_size] == covered_bytes(catalog)
        and file[header_size..end - checksum_size] == index_bytes(catalog)
        and file.load_le32(end - checksum_size) == crc.crc32_of(0, covered_bytes(catalog))
    }
  }
}

// Whether `start` is what's left of `whole` with some of its end cut off. The limit is a list's.
spec fn is_cut_from(start: [u8], whole: [u8]) -> Bool {
  start.size < whole.size <= 1 << 48 and whole.starts_with(start)
}

proof fn cut_string_is_short(start: [u8], bytes: [u8]) {
  require bytes.size <= 1 << 48

  spec end = leb128.end(start, 0)
  claim if is_cut_from(start, string_bytes(bytes)) {
    end == 0 or end + Int(leb128.first(start)) > start.size
  } by {
    same_varint_end(start, string_bytes(bytes), 0)
  }
}

proof fn same_varint_end(start: [u8], whole: [u8], at: Int) {
  require whole.starts_with(start)
  claim leb128.end(start, at) == 0 or leb128.end(start, at) == leb128.end(whole, at)
}
