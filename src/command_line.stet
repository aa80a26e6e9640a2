// The commands and their options. The comments beside them are what --help prints.
import cli
import ./shapes { Class, Hundredths, Thresholds }
import ./sheet { Filters }
import ./sphere { Level }
import ./wavelet { Tolerance }

// Stores scanned pearl surfaces in a compact catalog, and suggests matching pairs.
data CommandLine { command: Command }

pub type Command =
  | pack(scans: cli.FileOrDash, Pack, Thresholds)  // store scans in a catalog
  | lighten(catalog: cli.FileOrDash, Lighten)  // copy a catalog with a looser tolerance
  | unpack(catalog: cli.FileOrDash, names: List<Text>)  // print the named pearls as scans, or all
  | model(catalog: cli.FileOrDash, name: Text)  // print one pearl as a 3D model, in OBJ format
  | list(catalog: cli.FileOrDash)  // print each pearl's class and diameter
  | sheet(catalog: cli.FileOrDash, FilterOptions)  // print each pearl's size, rings and dimples
  | pairs(catalog: cli.FileOrDash, Pairs, FilterOptions)  // suggest matching pairs, closest first
  | classify(scans: cli.FileOrDash, Classify, Thresholds)  // print the shape class of each scan
  | points(Points)  // print the direction of each point of a scan, in order
  | sample(Sample)  // print made-up scans, to try the other commands on

pub data Pack {
  out: cli.File,              // the catalog to write
  tolerance: Tolerance = 20,  // how many micrometers a radius may be off
  replace: Bool,              // replace a catalog that's already there
  quiet: Bool,                // print no summary
}

pub data Lighten {
  out: cli.File,         // the copy to write, which mustn't exist yet
  tolerance: Tolerance,  // how many micrometers a radius may be off from its scan
  quiet: Bool,           // print no summary
}

pub data Pairs {
  within: u32 = 100,  // how many micrometers a pair may differ by
  same_rings: Bool,   // pair only pearls with the same number of rings
}

pub data Classify {
  sheet: Bool,  // print size, length, rings and dimples too
}

pub data Points {
  level: Level = 5,  // how many times the solid is subdivided
}

pub data Sample {
  count: Size = 100,  // how many pearls
  level: Level = 5,   // how many times the solid is subdivided
  seed: Int = 1,      // which harvest
}

CommandLine is cli.Cli { command as "COMMAND" }
Pack is cli.Cli { out as "-o --out CATALOG", tolerance as "-t --tolerance N" }
Lighten is cli.Cli { out as "-o --out COPY", tolerance as "-t --tolerance N" }
Pairs is cli.Cli
Classify is cli.Cli
Points is cli.Cli
Sample is cli.Cli

// It fails if the command line is wrong, or asks for help. Pass either to `report`.
pub fn read() -> Command { cli.read<CommandLine>("pearls", prints_help: false).command }

// Prints the mistake or the help, and returns the exit code.
pub fn report(stop: cli.Error) -> u8 {
  if stop.reason is not :help { return cli.report(stop) }
  print_help(stop.help)
  0
}

// ## Filters

pub data FilterOptions {
  class: Once<Class> = [],       // only round, semi-round, semi-baroque, baroque or circled
  from: Once<Limit> = [],        // only a size of at least this
  under: Once<Limit> = [],       // only a size below this
  max_rings: Once<Size> = [],    // only this many rings or fewer
  max_dimples: Once<Size> = [],  // only this many dimples or fewer
}
  where from.all(low => under.all(high => low.millimeters < high.millimeters)),
    "--from has to be below --under"

FilterOptions is cli.Cli {
  class as "--class NAME", from as "--from MM", under as "--under MM"
}

pub fn FilterOptions.filters(self) -> Filters {
  // Each filter is the one that was typed, or none if it wasn't.
  claim @class == uses_of(result.class)
  claim @from.map(limit => limit.millimeters) == uses_of(result.from)
  claim @under.map(limit => limit.millimeters) == uses_of(result.under)
  claim @max_rings == uses_of(result.max_rings) and @max_dimples == uses_of(result.max_dimples)

  Filters {
    class: @class.first(),
    from: @from.first()?.millimeters,
    under: @under.first()?.millimeters,
    max_rings: @max_rings.first(),
    max_dimples: @max_dimples.first(),
  }
}

spec fn uses_of<T: Copy>(filter: T?) -> List<T> {
  if filter is some(value) { [value] } else { [] }
}

// The uses of one filter. If it were read as a single value, all but the last would be dropped.
pub type Once<T> = List<T> where it.size <= 1, "a filter can't be given twice"

// Stet's help says that any list can be repeated, which isn't so of a `Once`.
fn print_help(lines: [LogLine]) {
  for line in lines { Console.print("{line}".trim_suffix(" (can be repeated)")) }
}

// A size on the command line. Unlike a plain decimal, it can't be written as 10.500 or 1e1.
pub data Limit { millimeters: Hundredths } where millimeters >= 0

pub Limit is Shown {
  fn text(self) -> Text { "{@millimeters}" }
}

pub Limit is FromText {
  misfit = "has to be millimeters, 0 or more, with at most two decimals"

  fn read(text: Str) -> Limit? {
    (_, decimals) = text.cut('.')
    if (decimals else "").size > 2 or not text.bytes.all(c => c.is_digit() or c == '.') {
      return none
    }

    millimeters = try Hundredths.read(text)
    if millimeters >= 0 { Limit { millimeters } } else { none }
  }
}
