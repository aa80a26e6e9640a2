// Lets a test act between any two of a command's file operations.
import sim
import server/scenarios { CommandResult, run_command, write_file }
import ../main { output_of, scan_line }

// What's at the name that a command saves to, when the command starts.
pub type Start = missing | empty | catalog

// `seen` is what was returned by the step that ran during the pause.
pub data PausedRun<T> { operation: Int, out: Text, ran: CommandResult, seen: T }

// Runs a command once for each of its file operations, and pauses it just before that one. Each run
// saves to a new name, which is `stem` and a number. `meanwhile` is given that name and the paused
// process, and `check` is called once the run has ended.
pub fn pause_at_each_operation<T: Owned>(
  command: Str,
  stem: Str,
  start: Start,
  meanwhile: concurrent fn(Str, Int) -> T,
  check: fn(PausedRun<T>),
) {
  var operation = 0
  loop {
    operation += 1
    out = "{stem}{operation}"
    match start {
      :missing => {}
      :empty => write_file(out, "")
      :catalog => _ = output_of("pack - -o {out}", scan_line("old"))
    }

    (ran, seen) = sim.pause_at_file_operation(
      operation,
      1m,
      () => run_command("{command} -o {out}"),
      process => meanwhile(out, process),
    )

    check(PausedRun { operation, out, ran, seen: seen else break })
  }
}
