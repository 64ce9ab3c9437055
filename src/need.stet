// What each crop needs as it grows, from need.csv.
import time
import ./arm { Inches }
import ./fields { Fields }
import ./sheet { Problem }

// A stage lasts until the next one begins.
data Stage { from: time.Date, weekly: Inches }

pub type Need { stages: List<Stage> }

// Each day needs a seventh of its stage's weekly depth, or nothing before the first stage.
pub fn Need.over(self, dates: [time.Date]) -> Inches {
  of_days(dates.map(date => @weekly_on(date)))
}

// The need of some days, given the weekly depth on each.
pub fn of_days(weekly: [Inches]) -> Inches { weekly.sum().div(7, :half_even) }

pub fn Need.weekly_on(self, date: time.Date) -> Inches {
  begun = @stages.filter(stage => stage.from <= date)
  begun.max_by(stage => stage.from)?.weekly else 0
}

// Returns each crop's need. The names have to match both ways, or a typo would lose a stage.
pub fn read(text: Str, known: Fields) -> Map<Text, Need> {
  var crops = Map<Text, Need>()
  sheet.each_row(text, ["crop", "from", "inches_per_week"], row => {
    name = row.name("crop")
    if not known.any((_, field) => field.crop == name) { fail row.problem("no field grows {name}") }

    from = row.date("from")
    edit need = crops.get_or_insert(name, Need { stages: [] })
    if need.stages.any(stage => stage.from == from) {
      fail row.problem("{name} already has a need from {from}")
    }

    weekly = Inches.units(row.scaled("inches_per_week", 0, 100, 100))
    need.stages.push(Stage { from, weekly })
  })

  for _, field in known {
    if not crops.has(field.crop) {
      fail Problem { line: none, message: "{field.crop} has no stated need" }
    }
  }

  crops
}
