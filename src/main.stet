// The command line. README.md describes the files that it reads.
import cli
import io
import system
import time
import ./account { Account }
import ./balance_report
import ./diary { Diary }
import ./farm { BadFile, Pivot }
import ./point { Point }
import ./season_report
import ./soil_report
import ./verdict { Tolerance }
import ./weekly_report

// Totals a season of center pivot irrigation into water depth for each wedge of each field.
// FARM is a folder that holds fields.csv, spans.csv, log.csv, rain.csv and need.csv.
data Options {
  field: Text?,               // report on this field alone
  gap: Duration = 90m,        // a longer silence than this is a gap in the log
  tolerance: Tolerance = 10,  // water within this percentage of the need is enough
  command: Command,
}

Options is cli.Cli {
  field as "--field NAME",
  gap as "--gap TIME",
  tolerance as "--tolerance PERCENT",
  command as "COMMAND"
}

type Command =
  | season(farm: cli.File, SeasonOptions)  // total the season, and rank the shortchanged patches
  | weeks(farm: cli.File, WeekOptions)  // compare each wedge with the crop's need, week by week
  | balance(farm: cli.File)  // check the gallons against the meter, and list unplaced water
  | soil(farm: cli.File, SoilOptions)  // follow the soil's water, and rank the patches that ran dry

data SeasonOptions {
  top: Top = 10,  // how many patches to rank
}

SeasonOptions is cli.Cli { top as "--top N" }

data WeekOptions {
  week: time.Date?,  // show only the week that holds this date
  top: Top = 3,      // how many of the driest and most soaked patches to list
}

WeekOptions is cli.Cli { week as "--week DATE", top as "--top N" }

data SoilOptions {
  at: Point?,     // show the daily checkbook of the patch at this point, such as 215,700
  top: Top = 10,  // how many patches to rank
}

SoilOptions is cli.Cli { at as "--at DEGREES,FEET", top as "--top N" }

type Top = Int where it >= 1, "has to be 1 or more"

// The files are sound, but don't have what was asked for.
data NothingToReport { message: Text }

fn run(options: Options) -> Text {
  match options.command {
    :season(folder, season) => season_report.write(load_accounts(folder, options), season.top)
    :weeks(folder, weeks) => {
      report = weekly_report.write(load_accounts(folder, options), weeks.week, weeks.top)
      if report.is_empty() {
        fail NothingToReport { message: "log.csv doesn't reach that week" }
      }

      report
    }
    :balance(folder) => balance_report.write(load_accounts(folder, options))
    :soil(folder, soil) => {
      diaries = load_diaries(folder, options)
      point = soil.at else return soil_report.write(diaries, soil.top)
      report = soil_report.write_at(diaries, point)
      if report.is_empty() {
        fail NothingToReport { message: "there's no patch at {point}" }
      }

      report
    }
  }
}

fn load_accounts(folder: cli.File, options: Options) -> List<Account> {
  claim if succeeds and options.field is some(name) {
    result.size == 1 and result[0].field.name == name
  }

  load_pivots(folder, options).map(pivot => Account(pivot, options.gap, options.tolerance))
}

fn load_diaries(folder: cli.File, options: Options) -> List<Diary> {
  claim if succeeds and options.field is some(name) {
    result.size == 1 and result[0].field.name == name
  }

  var diaries = List<Diary>()
  for pivot in load_pivots(folder, options) {
    if pivot.field.soil is some(soil) {
      diaries.push(Diary(pivot, soil, options.gap))
    } else {
      Log.line("wedges: {pivot.field.name} is left out, since fields.csv has no soil_inches for it")
    }
  }

  if diaries.is_empty() {
    fail NothingToReport { message: "no field with soil_inches is left to report" }
  }

  diaries
}

fn load_pivots(folder: cli.File, options: Options) -> List<Pivot> {
  claim if succeeds and options.field is some(name) {
    result.size == 1 and result[0].field.name == name
  }

  var loaded = farm.load(folder.path())
  if options.field is some(name) {
    index = loaded.pivots.find_where(pivot => pivot.field.name == name)
      else fail NothingToReport { message: "log.csv has no readings for {name}" }
    return [loaded.pivots.swap_remove(index)]
  }

  if loaded.pivots.is_empty() { fail NothingToReport { message: "log.csv has no readings" } }
  for name in loaded.unlogged {
    Log.line("wedges: {name} is left out, since log.csv has no readings for it")
  }

  take loaded.pivots
}

// Prints the message on standard error, with any control characters escaped, and returns the code.
fn report_error(exit_code: u8, message: Str) -> u8 {
  io.report(exit_code, "wedges: {system.unquoted_line(message)}")
}

fn main() -> u8 {
  options = cli.read<Options>("wedges") catch e { return cli.report(e) }
  report = run(options) catch failure {
    return match failure {
      BadFile(bad) => report_error(1, bad.message())
      NothingToReport(nothing) => report_error(1, nothing.message)
      io.Error(e) => report_error(2, "{e}")
    }
  }

  io.with_stdout(add => add(report)) catch e {
    return report_error(3, "the output is incomplete: {e}")
  }

  0
}
