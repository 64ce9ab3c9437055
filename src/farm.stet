// Loads the folder that holds a farm's files.
import io
import ./fields { Field }
import ./logs
import ./readings { Logbook }
import ./sheet { Problem }

// All that's known about one field.
pub data Pivot { field: Field, log: Logbook }

// `unlogged` names the fields that have no readings yet.
pub data Farm { pivots: List<Pivot>, unlogged: List<Text> }

pub data BadFile { name: Text, problem: Problem }

pub fn BadFile.message(self) -> Text {
  place = if @problem.line is some(line) { "{@name} line {line}" } else { @name }
  "{place}: {@problem.message}"
}

pub fn load(folder: Path) -> Farm {
  known = read_file(folder, "fields.csv", text => fields.read(text))
  var logs_by_field = read_file(folder, "log.csv", text => logs.read(text, known))

  var farm = Farm { pivots: [], unlogged: [] }
  for name, field in known {
    if logs_by_field.swap_remove(name) is some(log) {
      farm.pivots.push(Pivot { field, log })
    } else {
      farm.unlogged.push(name)
    }
  }

  farm
}

fn read_file<T: Owned>(folder: Path, name: Str, parse: fn(Str) -> T fails Problem) -> T {
  text = io.read_text("{folder}/{name}")
  parse(text) catch problem { fail BadFile { name, problem } }
}
