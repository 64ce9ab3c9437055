// The command line. README.md describes the files that it reads.
import cli
import io
import system
import time
import ./account { Account }
import ./balance_report
import ./farm { BadFile, Farm }
import ./season_report
import ./verdict { Tolerance }
import ./weekly_report

// Totals a season of center pivot irrigation into water depth for each wedge of each field.
// FARM is a folder that holds fields.csv, spans.csv, log.csv, rain.csv and need.csv.
data Options {
  field: Text?,               // report on this field alone
  gap: Duration = 90m,        // a longer silence than this is a gap in the log
  tolerance: Tolerance = 10,  // water within this percentage of the need is enough
  command: Command,
}

Options is cli.Cli {
  field as "--field NAME",
  gap as "--gap TIME",
  tolerance as "--tolerance PERCENT",
  command as "COMMAND"
}

type Command =
  | season(farm: cli.File, SeasonOptions)  // total the season, and rank the shortchanged patches
  | weeks(farm: cli.File, WeekOptions)  // compare each wedge with the crop's need, week by week
  | balance(farm: cli.File)  // check the gallons against the meter, and list unplaced water

data SeasonOptions {
  top: Top = 10,  // how many patches to rank
}

SeasonOptions is cli.Cli { top as "--top N" }

data WeekOptions {
  week: time.Date?,  // show only the week that holds this date
  top: Top = 3,      // how many of the driest and most soaked patches to list
}

WeekOptions is cli.Cli { week as "--week DATE", top as "--top N" }

type Top = Int where it >= 1, "has to be 1 or more"

// The files are sound, but don't have what was asked for.
data NothingToReport { message: Text }

fn run(options: Options) -> Text {
  match options.command {
    :season(folder, season) => season_report.write(load_accounts(folder, options), season.top)
    :weeks(folder, weeks) => {
      report = weekly_report.write(load_accounts(folder, options), weeks.week, weeks.top)
      if report.is_empty() {
        fail NothingToReport { message: "log.csv doesn't reach that week" }
      }

      report
    }
    :balance(folder) => balance_report.write(load_accounts(folder, options))
  }
}

fn load_accounts(folder: cli.File, options: Options) -> List<Account> {
  claim if succeeds and options.field is some(name) {
    result.size == 1 and result[0].field.name == name
  }

  loaded = farm.load(folder.path())
  if options.field is some(name) {
    pivot = loaded.pivots.first_where(pivot => pivot.field.name == name)
      else fail NothingToReport { message: "log.csv has no readings for {name}" }
    return [Account(pivot, options.gap, options.tolerance)]
  }

  if loaded.pivots.is_empty() { fail NothingToReport { message: "log.csv has no readings" } }
  for name in loaded.unlogged {
    Log.line("wedges: {name} is left out, since log.csv has no readings for it")
  }

  loaded.pivots.map(pivot => Account(pivot, options.gap, options.tolerance))
}

// Prints the message on standard error, with any control characters escaped, and returns the code.
fn report_error(exit_code: u8, message: Str) -> u8 {
  io.report(exit_code, "wedges: {system.unquoted_line(message)}")
}

fn main() -> u8 {
  options = cli.read<Options>("wedges") catch e { return cli.report(e) }
  report = run(options) catch failure {
    return match failure {
      BadFile(bad) => report_error(1, bad.message())
      NothingToReport(nothing) => report_error(1, nothing.message)
      io.Error(e) => report_error(2, "{e}")
    }
  }

  io.with_stdout(add => add(report)) catch e {
    return report_error(3, "the output is incomplete: {e}")
  }

  0
}
