// The command line. Only this module reads and writes files.
import cli
import io
import ./sphere { Level, Sphere }

// Stores scanned pearl surfaces in a compact catalog, and suggests matching pairs.
data Pearls { command: Command }

type Command =
  | points(Points)  // print the direction of each point of a scan, in order

data Points {
  level: Level = 5,  // how many times the solid is subdivided
}

Pearls is cli.Cli { command as "COMMAND" }
Points is cli.Cli

fn print_points(options: Points) {
  io.with_stdout(add => {
    for at in Sphere(options.level).directions {
      add("{at.x.to_fixed(9)} {at.y.to_fixed(9)} {at.z.to_fixed(9)}\n")
    }
  })
}

fn run(command: Command) {
  match command {
    :points(options) => print_points(options)
  }
}

fn main() -> u8 {
  pearls = cli.read<Pearls>("pearls") catch e { return cli.report(e) }
  run(pearls.command) catch e { return io.report(1, "pearls: {e}") }
  0
}
