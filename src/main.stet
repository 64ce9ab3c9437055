// The command line. README.md describes the files that it reads.
import cli
import io
import system
import ./account { Account }
import ./balance_report
import ./farm { BadFile, Farm }

// Totals a season of center pivot irrigation into water depth for each wedge of each field.
// FARM is a folder that holds fields.csv and log.csv.
data Options {
  field: Text?,    // report on this field alone
  gap: Gap = 90m,  // a longer silence than this is a gap in the log
  command: Command,
}

Options is cli.Cli {
  field as "--field NAME", gap as "--gap TIME", command as "COMMAND"
}

type Gap = Duration where it >= 0s, "can't be negative"

type Command =
  | balance(farm: cli.File)  // check the gallons against the meter, and list unplaced water

// The files are sound, but don't have what was asked for.
data NothingToReport { message: Text }

fn run(options: Options) -> Text {
  match options.command {
    :balance(folder) => balance_report.write(load_accounts(folder, options))
  }
}

fn load_accounts(folder: cli.File, options: Options) -> List<Account> {
  loaded = farm.load(folder.path())
  if options.field is some(name) {
    pivot = loaded.pivots.first_where(pivot => pivot.field.name == name)
      else fail NothingToReport { message: "log.csv has no readings for {name}" }
    return [Account(pivot, options.gap)]
  }

  if loaded.pivots.is_empty() { fail NothingToReport { message: "log.csv has no readings" } }
  for name in loaded.unlogged {
    Log.line("wedges: {name} is left out, since log.csv has no readings for it")
  }

  loaded.pivots.map(pivot => Account(pivot, options.gap))
}

// Prints the message on standard error, with any control characters escaped, and returns the code.
fn report_error(exit_code: u8, message: Str) -> u8 {
  io.report(exit_code, "wedges: {system.unquoted_line(message)}")
}

fn main() -> u8 {
  options = cli.read<Options>("wedges") catch e { return cli.report(e) }
  report = run(options) catch failure {
    return match failure {
      BadFile(bad) => report_error(1, bad.message())
      NothingToReport(nothing) => report_error(1, nothing.message)
      io.Error(e) => report_error(2, "{e}")
    }
  }

  io.with_stdout(add => add(report)) catch e {
    return report_error(3, "the output is incomplete: {e}")
  }

  0
}
