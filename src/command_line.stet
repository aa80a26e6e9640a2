// The commands and their options. The comments beside them are what --help prints.
import cli
import ./shapes { Thresholds }
import ./sheet { Filters }
import ./sphere { Level }
import ./wavelet { Tolerance }

// Stores scanned pearl surfaces in a compact catalog, and suggests matching pairs.
data CommandLine { command: Command }

pub type Command =
  | pack(scans: cli.FileOrDash, Pack, Thresholds)  // store scans in a catalog
  | lighten(catalog: cli.FileOrDash, Lighten)  // copy a catalog with a looser tolerance
  | unpack(catalog: cli.FileOrDash, names: List<Text>)  // print the named pearls as scans, or all
  | model(catalog: cli.FileOrDash, name: Text)  // print one pearl as a 3D model, in OBJ format
  | list(catalog: cli.FileOrDash)  // print each pearl's class and diameter
  | sheet(catalog: cli.FileOrDash, Filters)  // print each pearl's size, rings and dimples
  | pairs(catalog: cli.FileOrDash, Pairs, Filters)  // suggest matching pairs, closest first
  | classify(scans: cli.FileOrDash, Classify, Thresholds)  // print the shape class of each scan
  | points(Points)  // print the direction of each point of a scan, in order
  | sample(Sample)  // print made-up scans, to try the other commands on

pub data Pack {
  out: cli.File,              // the catalog to write
  tolerance: Tolerance = 20,  // how many micrometers a radius may be off
  replace: Bool,              // replace a catalog that's already there
  quiet: Bool,                // print no summary
}

pub data Lighten {
  out: cli.File,         // the copy to write, which mustn't exist yet
  tolerance: Tolerance,  // how many micrometers a radius may be off from its scan
  quiet: Bool,           // print no summary
}

pub data Pairs {
  within: u32 = 100,  // how many micrometers a pair may differ by
  same_rings: Bool,   // pair only pearls with the same number of rings
}

pub data Classify {
  sheet: Bool,  // print size, length, rings and dimples too
}

pub data Points {
  level: Level = 5,  // how many times the solid is subdivided
}

pub data Sample {
  count: Size = 100,  // how many pearls
  level: Level = 5,   // how many times the solid is subdivided
  seed: Int = 1,      // which harvest
}

CommandLine is cli.Cli { command as "COMMAND" }
Pack is cli.Cli { out as "-o --out CATALOG", tolerance as "-t --tolerance N" }
Lighten is cli.Cli { out as "-o --out COPY", tolerance as "-t --tolerance N" }
Pairs is cli.Cli
Classify is cli.Cli
Points is cli.Cli
Sample is cli.Cli

// It fails if the command line is wrong, or asks for help. Pass either to `report`.
pub fn read() -> Command { cli.read<CommandLine>("pearls", prints_help: false).command }

// Prints the mistake or the help, and returns the exit code.
pub fn report(stop: cli.Error) -> u8 {
  if stop.reason is not :help { return cli.report(stop) }
  print_help(stop.help)
  0
}

// Stet says that any option that's read as a list can be repeated, but a filter's list is only
// there so that a repeat is refused.
fn print_help(lines: [LogLine]) {
  for line in lines { Console.print("{line}".trim_suffix(" (can be repeated)")) }
}
