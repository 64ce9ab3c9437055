// Loads the folder that holds a farm's files.
import io
import ./arm { Arm }
import ./fields { Field }
import ./logs
import ./need { Need }
import ./rain { Rain }
import ./readings { Logbook }
import ./sheet { Problem }

// All that's known about one field.
pub data Pivot { field: Field, arm: Arm, log: Logbook, rain: Rain, need: Need }

// `unlogged` names the fields that have no readings yet.
pub data Farm { pivots: List<Pivot>, unlogged: List<Text> }

pub data BadFile { name: Text, problem: Problem }

pub fn BadFile.message(self) -> Text {
  place = if @problem.line is some(line) { "{@name} line {line}" } else { @name }
  "{place}: {@problem.message}"
}

pub fn load(folder: Path) -> Farm {
  known = read_file(folder, "fields.csv", text => fields.read(text))
  arms = read_file(folder, "spans.csv", text => arm.read(text, known))
  gauges = read_file(folder, "rain.csv", text => rain.read(text, known))
  crops = read_file(folder, "need.csv", text => need.read(text, known))
  var logs_by_field = read_file(folder, "log.csv", text => logs.read(text, known))

  var farm = Farm { pivots: [], unlogged: [] }
  for name, field in known {
    log = logs_by_field.swap_remove(name) else {
      farm.unlogged.push(name)
      continue
    }

    farm.pivots.push(Pivot {
      field,
      arm: arms.get(name) else panic("every field has spans"),
      log,
      rain: if field.gauge is some(gauge) {
        gauges.get(gauge) else panic("every gauge has readings")
      } else {
        Rain()
      },
      need: crops.get(field.crop) else panic("every crop has a need"),
    })
  }

  farm
}

fn read_file<T: Owned>(folder: Path, name: Str, parse: fn(Str) -> T fails Problem) -> T {
  bytes = io.read("{folder}/{name}")
  parse(sheet.text_of(bytes)) catch problem { fail BadFile { name, problem } }
}
