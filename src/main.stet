// The command line. This is the only module that reads or prints anything.
import cli
import io
import system
import ./generate
import ./office { Office }
import ./printing { safe_line }
import ./report { Receipts }
import ./script { Script }
import ./timeline

// Simulates an office whose devices apply updates in causal order, behind ethical walls.
type Command =
  | run(script: cli.FileOrDash, RunOptions)  // play a script, or standard input for -
  | generate(generate.Options)               // print a random script

data RunOptions {
  seed: Int = 1,  // chooses the random faults
  trace: Bool,    // also print each message, write and crash as it happens
}

Command is cli.Cli
RunOptions is cli.Cli

fn play(script: Script, options: RunOptions, print: fn(Str) fails io.Error) {
  proved require script.plan.is_valid()

  var office = Office(script.plan, options.seed), receipts = Receipts()
  var steps = copy script.steps
  if steps.last() != :show { steps.push(:show) }

  for step in steps {
    match step {
      :act(action) => office.perform(action, (tick, event) => {
        receipts.record(event)

        // The report doesn't show a refused write, or when a wall changed, so they're always
        // printed.
        if options.trace or event is :refused(_, _, _) | :changed_wall(_, _) {
          print(timeline.line(tick, event))
        }
      })
      :show => {
        for line in report.describe(office, receipts) { print(line) }
        print("")
      }
    }
  }
}

fn run_script(file: cli.FileOrDash, options: RunOptions) -> u8 {
  bytes = io.reader_or_stdin(file.path()).read_all() catch e { return complain(2, "{e}") }
  text = bytes.utf8() else return complain(1, "the script isn't UTF-8")
  parsed = script.parse(text) catch bad { return complain(1, bad.message()) }

  print_lines(print => play(parsed, options, print))
}

// Gives `produce` a way to print lines, and returns the exit code.
fn print_lines(produce: fn(fn(Str) fails io.Error) fails io.Error) -> u8 {
  io.with_stdout(add => produce(line => add("{safe_line(line)}\n"))) catch e {
    return complain(3, "the output is incomplete: {e}")
  }

  0
}

fn complain(exit_code: u8, message: Str) -> u8 {
  io.report(exit_code, "walls: {system.unquoted_line(message)}")
}

fn main() -> u8 {
  command = cli.read<Command>("walls") catch e { return cli.report(e) }
  match command {
    :run(file, options) => run_script(file, options)
    :generate(options) => print_lines(print => generate.write_script(options, print))
  }
}
