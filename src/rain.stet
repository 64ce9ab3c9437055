// Rain gauge readings, from rain.csv.
import time
import ./arm { Inches }
import ./fields { Fields }
import ./sheet { Problem }

// A gauge may log many depths of under a hundredth of an inch, so only their total is rounded.
type FineInches = Decimal(6)

// One gauge's rain by date. A date that isn't listed was dry.
pub type Rain { by_date: Map<time.Date, FineInches> }

pub fn Rain.new() -> Rain { Rain { by_date: Map() } }

pub fn Rain.over(self, dates: [time.Date]) -> Inches {
  total = dates.sum(date => @by_date.get(date) else 0)
  Inches.from_decimal(total, :half_even) else panic("fewer places always fit")
}

// Returns each gauge's rain. The names have to match both ways, or a typo would pass for a drought.
pub fn read(text: Str, known: Fields) -> Map<Text, Rain> {
  var gauges = Map<Text, Rain>()
  sheet.each_row(text, ["gauge", "date", "inches"], row => {
    name = row.name("gauge")
    if not known.any((_, field) => field.gauge == name) {
      fail row.problem("no field uses the gauge {name}")
    }

    edit rain = gauges.get_or_insert(name, Rain())
    depth = FineInches.units(row.scaled("inches", 0, 100, 1_000_000))
    rain.by_date.get_or_insert(row.date("date"), 0) += depth
  })

  for _, field in known {
    if field.gauge is some(name) and not gauges.has(name) {
      fail Problem { line: none, message: "the gauge {name} has no readings" }
    }
  }

  gauges
}
