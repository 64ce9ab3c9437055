// Choosing a field, the exit codes, and the example in README.md.
import server/scenarios { CommandResult, start_command }
import ../main { Files, refused }
import ./farms { fields_header, spans_header, three_weeks }

const sample_folder = embed "../../sample/"

fn sample() -> Files {
  farms.from_lines(sample_folder.map(((name, bytes)) => {
    (copy name, bytes.utf8_lossy().lines().map(line => copy line))
  }))
}

const readme: Str = embed "../../README.md"

test "the example in README.md prints just what's shown" with scenarios {
  options = "--field Creek --top 3"
  lines = sample().run("season farm {options}").stdout.lines()
  shown = lines.map(line => if line.is_empty() { "\n" } else { "    {line}\n" }).join("")
  expect readme.contains("    tmp/main season sample {options}\n\nIt prints:\n\n{shown}\nDepths")
}

test "the sample's three weeks and its dry patches are ranked" with scenarios {
  season = sample().printed("season farm")
  expect season.has("Home 210-240 0-330 ft 3 of 3 0.96")
  expect season.has("Creek 270-300 300-600 ft 2 of 3 0.36")
  expect sample().printed("soil farm").has("Creek 330-360 300-600 ft 1-7 0.04-1.04")
}

test "a field with no readings is left out, with a warning" with scenarios {
  alone = three_weeks.run("balance farm").stdout
  files = Files {
    ..three_weeks,
    fields: three_weeks.fields + "New,cotton,barn,90,18\n",
    spans: three_weeks.spans + "New,0,100,50\n",
  }

  warning = "wedges: New is left out, since log.csv has no readings for it\n"
  expect files.run("balance farm") == CommandResult { stdout: alone, stderr: warning }
  expect files.run("balance farm --field Home") == CommandResult { stdout: alone }
  expect files.run("balance farm --field New") == refused(1, "log.csv has no readings for New")
}

test "--field picks the field of exactly that name" with scenarios {
  names = ["Home", "Barn", "home", "Home2", "Hom"]
  var fields = "{fields_header}\n", spans = "{spans_header}\n"
  var log = "field,time,angle,direction,meter\n"
  for index, name in names {
    fields.add("{name},cotton,barn,90,18\n")
    spans.add("{name},0,600,200\n")
    log.add("{name},2026-06-01 00:00,0,cw,0\n{name},2026-06-01 01:00,9,cw,{index}\n")
  }

  files = Files { ..three_weeks, fields, spans, log }
  for index, name in names {
    rows = files.run("balance farm --field {name}").stdout.lines()
    expect rows[2].words().list().join(" ")
      == "{name} 2026-06-01 00:00 2026-06-01 01:00 {index} 0 {index}"
    expect rows[3] == ""
  }

  expect files.run("balance farm --field Hill") == refused(1, "log.csv has no readings for Hill")
}

test "a missing folder or a wrong option exits with 2" with scenarios {
  expect three_weeks.run("balance x") == refused(2, "\"x/fields.csv\": no such file or folder")
  expect three_weeks.run("balance farm --gap {each("soon", "-1h")}").exit_code == 2
  expect three_weeks.run("--help").stdout.contains("usage")
}

test "a reader that goes away ends the tool with 141" with scenarios {
  three_weeks.play(() => {
    process = start_command("balance farm")
    process.close_output()
    expect process.wait_for_exit(1m) == 141
  })
}
