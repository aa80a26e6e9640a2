// The command line.
import cli
import io
import parallel
import ./harvest
import ./samples
import ./scans
import ./shapes { Thresholds }
import ./sphere { Level, Sphere }

const batch_size = 64

// Stores scanned pearl surfaces in a compact catalog, and suggests matching pairs.
data Pearls { command: Command }

type Command =
  | classify(scans: cli.FileOrDash, Thresholds)  // print the shape class of each scan
  | points(Points)  // print the direction of each point of a scan, in order
  | sample(Sample)  // print made-up scans, to try the other commands on

data Points {
  level: Level = 5,  // how many times the solid is subdivided
}

data Sample {
  count: Size = 100,  // how many pearls
  level: Level = 5,   // how many times the solid is subdivided
  seed: Int = 1,      // which harvest
}

Pearls is cli.Cli { command as "COMMAND" }
Points is cli.Cli
Sample is cli.Cli

fn print_classes(input: Path?, thresholds: Thresholds) {
  (_, classes) = harvest.map(io.reader_or_stdin(input), (sphere, scan) => {
    shapes.classify(sphere, scan.radii, thresholds)
  })

  for name, class in classes { Console.print("{name} {class.label}") }
}

fn print_points(options: Points) {
  io.with_stdout(add => {
    for at in Sphere(options.level).directions {
      add("{at.x.to_fixed(9)} {at.y.to_fixed(9)} {at.z.to_fixed(9)}\n")
    }
  })
}

// Prints `count` pieces in order, making a batch of them at a time on all cores.
inline fn print_pieces<E>(count: Size, piece: pure fn(Int) -> List<u8> fails E) {
  io.with_stdout(add => {
    for start in 0..count by batch_size {
      for bytes in parallel.filled_by(min(batch_size, count - start), i => piece(start + i)) {
        add(bytes)
      }
    }
  })
}

fn print_samples(options: Sample) {
  sphere = Sphere(options.level)
  print_pieces(options.count, i => {
    scans.format("P{(i + 1).zero_pad(4)}", samples.random_scan(sphere, options.seed, i))
  })
}

fn run(command: Command) {
  match command {
    :classify(input, thresholds) => print_classes(input.path(), thresholds)
    :points(options) => print_points(options)
    :sample(options) => print_samples(options)
  }
}

fn main() -> u8 {
  pearls = cli.read<Pearls>("pearls") catch e { return cli.report(e) }
  run(pearls.command) catch e { return io.report(1, "pearls: {e}") }
  0
}
