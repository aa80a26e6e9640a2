// Reads a file of scans, and works through them on all cores.
import cores
import io
import ./grid { Grid }
import ./scans { Name, Scan }
import ./sphere { Level }

const byte_order_mark = "\u{feff}"

pub type Problem =
  | no_line_ending
  | scan_in_comment
  | malformed(scans.Malformed)
  | other_level(Level, first: Level)
  | repeated_name(Name)

pub data BadScan { line: Int, problem: Problem }
pub data NoScans {}

pub BadScan is Shown {
  fn text(self) -> LogLine {
    match @problem {
      :no_line_ending => "line {@line}: this line has no line ending, so the file may be cut short"
      :scan_in_comment =>
        "line {@line}: this begins with #, as a comment does, but it looks like a scan"
      :malformed(reason) => "line {@line}: {reason}"
      :other_level(level, first) =>
        "line {@line}: this scan has level {level}, and the first has level {first}"
      :repeated_name(name) => "line {@line}: there's already a pearl named {name}"
    }
  }
}

pub NoScans is Shown {
  fn text(self) -> LogLine { "there are no scans in the input" }
}

data Line { number: Int, bytes: List<u8> }

type Lines { reader: io.Reader, count: Int = 0 }

fn Lines.next(edit self) -> Line? {
  loop {
    start = @reader.position()
    var bytes = try @reader.read_until('\n')
    @count += 1
    has_ending = @reader.position() - start > bytes.size
    if has_ending and bytes.last() == '\r' { _ = bytes.pop() }

    // Each file may begin with a mark, and files may have been joined, and some be empty.
    var marks_end: Size = 0
    while bytes[marks_end..].starts_with(byte_order_mark) { marks_end += byte_order_mark.size }
    bytes.remove_range(0, marks_end)
    if scans.is_ignored(bytes) {
      // It could be a scan that's named like #12, or was joined to a comment that had no ending.
      if scans.ends_like_scan(bytes) { fail BadScan { line: @count, problem: :scan_in_comment } }
      continue
    }

    // What's left of a line that was cut may still look like a scan.
    if not has_ending { fail BadScan { line: @count, problem: :no_line_ending } }
    return Line { number: @count, bytes }
  }
}

fn Line.parse(self) -> Scan {
  scans.parse(@bytes) catch e { fail BadScan { line: @number, problem: :malformed(e) } }
}

type Results<R> { by_name: Map<Name, R> = Map(), appearances: Set<Text> = Set() }

fn Results.add(edit self, line: Int, name: Name, take outcome: R) {
  if not @appearances.add(scans.appearance(name)) {
    fail BadScan { line, problem: :repeated_name(name) }
  }

  @by_name[name] = outcome
}

// Returns the level of the scans, and the result of `work` for each, by name and in their order.
// Only a few scans are in memory at a time.
pub inline fn map<R: Copy + Owned>(
  take reader: io.Reader,
  work: pure fn(Grid, Scan) -> R,
) -> (Level, Map<Name, R>) {
  var lines = Lines { reader }
  first_line = lines.next() else fail NoScans {}
  first = first_line.parse()
  grid = Grid(first.level)
  var initial = Results<R> {}
  initial.add(first_line.number, first.name, work(grid, first))
  (results, _) = cores.fold_stream(
    lines,
    Lines.next,
    :in_order,
    initial,
    line => {
      scan = line.parse()
      if scan.level != grid.sphere.level {
        fail BadScan { line: line.number, problem: :other_level(scan.level, grid.sphere.level) }
      }

      (line.number, scan.name, work(grid, scan))
    },
    (edit results, take done) => {
      (line, name, outcome) = take done
      results.add(line, name, outcome)
    },
  )

  (grid.sphere.level, results.by_name)
}
