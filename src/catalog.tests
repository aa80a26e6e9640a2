fn catalog_of(version: Version, names: [Str]) -> Catalog {
  var records = Map<Name, Record>()
  for i, name in names {
    facts: Facts? = if has_facts(version) {
      Facts { size: 9.87, length: 10.42, rings: u16(i), dimples: 300 }
    } else {
      none
    }

    records[Name(name)] = Record { class: :circled, facts, coarse: [u8(i)], detail: [7, 8] }
  }

  settings = Settings { version, level: 5, tolerance: 20, thresholds: Thresholds {} }
  Catalog { settings, records }
}

// Returns a small catalog of each version, and the size of its index.
fn each_file() -> (List<u8>, Size) {
  (version, end) = each((Version(1), 44), (Version(2), 60))
  (encode(catalog_of(version, ["A1", "A2"])), end)
}

// Gives an edited index the right checksum, as a forger would.
fn reseal(edit file: List<u8>, end: Size) {
  file.store_le32(end - 4, crc.crc32(0, file[..end - 4]))
}

test "the format, worked by hand" {
  file = encode(catalog_of(2, ["A1", "A2"]))
  expect file[..13] == concat(["PRLS", [2, 60, 0, 0, 0, 0, 0, 0, 0]])
  expect file[13..29] == [5, 20, 0, 200, 0, 0xf4, 1, 0xb0, 4, 100, 0, 40, 0, 80, 0, 2]
  expect file[29..43] == [0, 2, 'A', '1', 4, 1, 0, 0xdb, 3, 0x12, 4, 0, 0xac, 2]
  expect file[43..56] == [1, 1, '2', 4, 1, 1, 0xdb, 3, 0x12, 4, 1, 0xac, 2]
  expect file[60..66] == [2, 7, 8, 2, 7, 8] and file.size == 70
}

test "the format of version 1, worked by hand" {
  file = encode(catalog_of(1, ["A1", "A2"]))
  expect file[..13] == concat(["PRLS", [1, 44, 0, 0, 0, 0, 0, 0, 0]])
  expect file[13..27] == [5, 20, 0, 200, 0, 0xf4, 1, 0xb0, 4, 100, 0, 40, 0, 2]
  expect file[27..40] == [0, 2, 'A', '1', 4, 1, 0, 1, 1, '2', 4, 1, 1]
  expect file[44..50] == [2, 7, 8, 2, 7, 8] and file.size == 54
}

test "decoding undoes encoding" (settings: Settings, records: List<(Record, Facts)>) {
  var named = Map<Name, Record>()
  for i, (record, facts) in records {
    named[Name("P{i * 7}")] = Record {
      ..record,
      facts: if settings.has_facts() { facts } else { none },
    }
  }

  catalog = Catalog { settings, records: named }
  expect decode(encode(catalog)) == catalog
}

test "names keep their order, even if they share much, or part of a character" {
  long = "x".repeat(300)
  catalog = catalog_of(each(1, 2), ["é", "è", "{long}b", "{long}a", long, "x"])
  expect decode(encode(catalog)).records.keys() == catalog.records.keys()
}

test "a partial download has its index once that has arrived, and never its detail" {
  (file, end) = each_file()
  for size in 4..end { expect decode_index(file[..size]) fails :index_cut }
  for size in end..file.size {
    expect decode_index(file[..size]) == decode_index(file)
    expect decode(file[..size]) fails :detail_cut
  }
}

test "a flipped bit is noticed anywhere, and so is an extra byte" {
  (file, end) = each_file()
  expect decode(file + [0]) fails :damaged
  for bit in 0..8 * file.size {
    var changed = copy file
    changed[bit / 8] ^= u8(1) << (bit % 8)
    expect decode(changed) fails _
    if bit / 8 < end { expect decode_index(changed) fails _ }
  }
}

test "an impossible index is refused even with the right checksum" {
  // These are the level, two thresholds, the count twice, the shared bytes, a space in a name, the
  // class and a repeated name.
  (at, byte) =
    each((13, 9), (17, 9), (23, 255), (26, 1), (26, 3), (27, 1), (30, 32), (31, 5), (36, 49))
  var file = encode(catalog_of(1, ["A1", "A2"]))
  file[at] = u8(byte)
  reseal(edit file, 44)
  expect decode_index(file) fails :damaged
}

test "an impossible size or length is refused even with the right checksum" {
  var file = encode(catalog_of(2, ["A1", "A2"]))
  file.store_le16(each(36, 38), 13108)
  reseal(edit file, 60)
  expect decode_index(file) fails :damaged
}

test "a catalog is refused if its version is unknown, or was changed to the other one" {
  (file, _) = each_file()
  var changed = copy file
  changed[4] = each(0, 3)
  expect decode_index(changed) fails :other_version
  expect not has_signature(changed)
  changed[4] = 3 - file[4]
  expect decode_index(changed) fails :damaged
}
