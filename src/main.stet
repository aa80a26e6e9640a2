// Runs each command: it reads the input, calls the module that does the work, and prints or saves.
import io
import parallel
import ./catalog { Catalog, Index, Settings, Unreadable }
import ./command_line { Command, Pairs, Points, Sample }
import ./facts
import ./harvest
import ./lighter
import ./listing { Pearl }
import ./lookup
import ./model
import ./record { Record }
import ./samples
import ./saving
import ./scans { Name, Radius }
import ./shapes { Thresholds }
import ./sheet { Filters }
import ./sphere { Level, Sphere }
import ./suggestions { Suggestion }
import ./wavelet { Tolerance }

const batch_size = 64

// No command changes a file, except that `pack` saves its catalog, and `lighten` its copy.
claim never uses files except [files.read, pack, lighten]

fn pack(
  input: Path?,
  out: Path,
  tolerance: Tolerance,
  thresholds: Thresholds,
  may_replace: Bool,
  is_quiet: Bool,
) {
  claim never uses files except [files.read, saving.save_packed]
  claim saving.save_packed.calls.size <= 1
  claim succeeds == (saving.save_packed returned _)
  claim before record.pack(_, _, loosest, grading) {
    loosest == tolerance and grading == thresholds
  }

  // What's saved is the file of just the records that `harvest.map` returned.
  claim before saving.save_packed(path, bytes, replaces) {
    path == out and replaces == may_replace and any harvest.map<Record>(_, _) returned packed {
      settings = Settings { level: packed.0, tolerance, thresholds }
      bytes == catalog.file_bytes(Catalog { settings, records: packed.1 })
    }
  }

  saving.check_before_packing(out, may_replace)
  (level, records) = harvest.map(io.reader_or_stdin(input), (grid, scan) => {
    record.pack(grid, scan.radii, tolerance, thresholds)
  })

  count = records.size
  file = catalog.encode(Catalog { settings: Settings { level, tolerance, thresholds }, records })
  index_size = catalog.index_end(file)
  saving.save_packed(out, file, may_replace)
  if not is_quiet { print_summary(count, file.size, index_size) }
}

// The catalog is saved by now, and any old one is gone, so this mustn't look like a failure.
fn print_summary(count: Size, size: Size, index_size: Size) {
  io.write_stdout(
    "{count.with_noun("pearl", "pearls")} in {size} bytes, of which the index is the first {index_size}\n"
  ) catch e {
    io.print_error("pearls: the catalog was saved, but its summary couldn't be printed: {e}")
  }
}

fn read_catalog(input: Path?) -> Catalog { catalog.decode(io.reader_or_stdin(input).read_all()) }

fn lighten(input: Path?, out: Path, tolerance: Tolerance, is_quiet: Bool) {
  // It changes no file, but for one save that needs the name to be free.
  claim never uses files except [files.read, io.save_new]
  claim io.save_new.calls.size <= 1
  claim succeeds == (io.save_new returned _)

  // What's saved is the file of the copy of the catalog that was read.
  claim before io.save_new(path, bytes, _) {
    path == out
      and any lighter.copy_of(_, _) returned copied { bytes == catalog.file_bytes(copied) }
  }

  claim before lighter.copy_of(original, loosest) {
    loosest == tolerance and any read_catalog(_) returned pearls { identical(pearls, original) }
  }

  saving.check_before_copying(input, out)
  lightened = lighter.copy_of(read_catalog(input), tolerance)
  file = catalog.encode(lightened)
  index_size = catalog.index_end(file)
  saving.save_copy(out, file)
  if not is_quiet { print_summary(lightened.records.size, file.size, index_size) }
}

fn radii_of(sphere: Sphere, stored: Record) -> List<Radius> {
  record.unpack(sphere, stored.coarse, stored.detail) else fail Unreadable.damaged
}

fn unpack(input: Path?, names: [Text]) {
  pearls = read_catalog(input)
  chosen = if names.is_empty() {
    pearls.records.map((name, stored) => (name, stored))
  } else {
    names.map(name => lookup.find_pearl(pearls, name))
  }

  sphere = Sphere(pearls.settings.level)
  print_pieces(chosen.size, i => scans.format(chosen[i].0, radii_of(sphere, chosen[i].1)))
}

fn print_model(input: Path?, wanted: Str) {
  // The model is made from the radii in the record of the pearl that was asked for.
  claim before model.to_obj(sphere, name, radii) {
    any read_catalog(_) returned pearls {
      sphere.level == pearls.settings.level
        and (any lookup.find_pearl(_, asked) returned found { asked == wanted and found.0 == name })
        and pearls.records.get(name) is some(stored)
        and record.unpack(sphere, stored.coarse, stored.detail) is some(decoded)
        and decoded == radii
    }
  }

  pearls = read_catalog(input)
  (name, stored) = lookup.find_pearl(pearls, wanted)
  sphere = Sphere(pearls.settings.level)
  io.with_stdout(add => add(model.to_obj(sphere, name, radii_of(sphere, stored))))
}

// Stops reading at the end of the index, so it doesn't wait for the rest of a download.
fn read_index(input: Path?) -> Index {
  claim if succeeds {
    last catalog.decode_index returned index and identical(index, result)
  }

  var reader = io.reader_or_stdin(input), start = List<u8>()
  while start.size < catalog.header_size or start.size < catalog.index_end(start) {
    start.extend(reader.next() else break)
  }

  catalog.decode_index(start)
}

fn millimeters(micrometers: u32) -> Text { (F64(micrometers) / 1000.0).to_fixed(2) }

fn list(input: Path?) {
  index = read_index(input)
  pearls = listing.pearls_of(index)
  Console.print(listing.heading(index.settings))
  for pearl in pearls {
    Console.print("{pearl.name} {pearl.class.label} {millimeters(pearl.outline.size())}")
  }
}

spec fn sheet_text(settings: Settings, pearls: [Pearl]) -> [u8] {
  sheet.heading(settings).bytes
    + ['\n']
    + pearls.flat_map(pearl => sheet.line_of(pearl).bytes + ['\n'])
}

fn print_sheet(input: Path?, filters: Filters) {
  // It prints the heading and each pearl that passes, once and in order, and nothing else.
  claim if succeeds {
    any read_index(_) returned index {
      index.settings.has_facts()
        and io.printed() == sheet_text(index.settings, sheet.choose(index, filters))
    }
  }

  index = read_index(input)
  if not index.settings.has_facts() { fail Unreadable.no_facts }
  pearls = sheet.choose(index, filters)
  Console.print(sheet.heading(index.settings))
  for i, pearl in pearls {
    invariant io.printed() == sheet_text(index.settings, pearls[..i])

    Console.print(sheet.line_of(pearl))
  }
}

fn pair_line(pair: Suggestion) -> Text {
  claim result.starts_with("{pair.first.name} {pair.second.name} {pair.first.class.label} ")
  claim result.ends_with(" {pair.gap()}")

  size = millimeters((pair.first.outline.size() + pair.second.outline.size()) / 2)
  "{pair.first.name} {pair.second.name} {pair.first.class.label} {size} {pair.gap()}"
}

spec fn pairs_text(pairs: [Suggestion]) -> [u8] {
  pairs.flat_map(pair => pair_line(pair).bytes + ['\n'])
}

fn print_pairs(input: Path?, options: Pairs, filters: Filters) {
  // It prints each pair that's suggested among the pearls that pass, once and in order, and nothing
  // else.
  claim if succeeds {
    any read_index(_) returned index {
      io.printed() == pairs_text(
        suggestions.among(sheet.choose(index, filters), options.within, options.same_rings)
      )
    }
  }

  index = read_index(input)
  needs_facts = options.same_rings or filters != Filters {}
  if needs_facts and not index.settings.has_facts() { fail Unreadable.no_facts }
  pairs = suggestions.among(sheet.choose(index, filters), options.within, options.same_rings)
  for i, pair in pairs {
    invariant io.printed() == pairs_text(pairs[..i])

    Console.print(pair_line(pair))
  }
}

fn print_classes(input: Path?, thresholds: Thresholds) {
  (_, classes) = harvest.map(io.reader_or_stdin(input), (grid, scan) => {
    shapes.classify(grid, scan.radii, thresholds)
  })

  for name, class in classes { Console.print("{name} {class.label}") }
}

fn print_grades(input: Path?, thresholds: Thresholds) {
  (_, grades) = harvest.map(io.reader_or_stdin(input), (grid, scan) => {
    facts.grade(grid, scan.radii, thresholds)
  })

  for name, (class, found) in grades { Console.print(sheet.line(name, class, found)) }
}

fn print_points(options: Points) {
  io.with_stdout(add => {
    for at in Sphere(options.level).directions {
      add("{at.x.to_fixed(9)} {at.y.to_fixed(9)} {at.z.to_fixed(9)}\n")
    }
  })
}

// Prints `count` pieces in order, making a batch of them at a time on all cores.
inline fn print_pieces<E>(count: Size, piece: pure fn(Int) -> List<u8> fails E) {
  io.with_stdout(add => {
    for start in 0..count by batch_size {
      for bytes in parallel.filled_by(min(batch_size, count - start), i => piece(start + i)) {
        add(bytes)
      }
    }
  })
}

fn print_samples(options: Sample) {
  sphere = Sphere(options.level)
  print_pieces(options.count, i => {
    scans.format("P{(i + 1).zero_pad(4)}", samples.random_scan(sphere, options.seed, i))
  })
}

fn run(command: Command) {
  claim before pack(_, _, tolerance, thresholds, may_replace, _) {
    command is :pack(_, options, given)
      and tolerance == options.tolerance
      and thresholds == given
      and may_replace == options.replace
  }

  claim before lighten(_, _, tolerance, _) {
    command is :lighten(_, options) and tolerance == options.tolerance
  }

  claim if command is :lighten(_, _) { pack never called }
  claim before print_sheet(_, filters) {
    command is :sheet(_, given) and filters == given.filters()
  }

  claim before print_pairs(_, options, filters) {
    command is :pairs(_, asked, given) and options == asked and filters == given.filters()
  }

  match command {
    :pack(input, options, thresholds) => pack(
      input.path(),
      options.out.path(),
      options.tolerance,
      thresholds,
      options.replace,
      options.quiet,
    )
    :lighten(input, options) =>
      lighten(input.path(), options.out.path(), options.tolerance, options.quiet)
    :unpack(input, names) => unpack(input.path(), names)
    :model(input, name) => print_model(input.path(), name)
    :list(input) => list(input.path())
    :sheet(input, given) => print_sheet(input.path(), given.filters())
    :pairs(input, options, given) => print_pairs(input.path(), options, given.filters())
    :classify(input, options, thresholds) if options.sheet => print_grades(input.path(), thresholds)
    :classify(input, _, thresholds) => print_classes(input.path(), thresholds)
    :points(options) => print_points(options)
    :sample(options) => print_samples(options)
  }
}

fn main() -> u8 {
  command = command_line.read() catch e { return command_line.report(e) }
  run(command) catch e { return io.report(1, "pearls: {e}") }
  0
}
