// Farms that the tests of several subjects share.
import ../drawn_farm
import ../main { Files }

// The columns that fields.csv and spans.csv have to have.
pub const fields_header = "field,crop,gauge,wedge_degrees,fastest_turn_hours"
pub const spans_header = "field,from_feet,to_feet,gpm"

pub const three_weeks = Files {
  fields: "{fields_header}\nHome,cotton,barn,90,18\n",

  // The spans have rings of 1 and 3 parts, and flows of 1 and 2 parts. On a quarter of this circle,
  // 600,000 gallons make a depth of 0.85 inches.
  spans: "{spans_header}\nHome,0,600,200\nHome,600,1200,400\n",

  // In the first week the arm makes one lap from north and stalls in the first wedge. In the second
  // it runs back through north, and then moves dry. In the third, the log has a gap. Its rows are
  // up to 10 hours apart as the arm waters, so that water is only placed with --gap 10h.
  log: """
    field,time,angle,direction,meter
    Home,2026-06-01 00:00,0,forward,1000000
    Home,2026-06-01 10:00,120,forward,1800000
    Home,2026-06-01 20:00,240,forward,2600000
    Home,2026-06-02 06:00,0,forward,3400000
    Home,2026-06-02 09:00,45,forward,3700000
    Home,2026-06-02 09:00,45,stopped,3700000
    Home,2026-06-02 19:00,45,stopped,4500000
    Home,2026-06-09 00:00,45,reverse,4500000
    Home,2026-06-09 09:00,270,reverse,5400000
    Home,2026-06-09 15:00,180,reverse,5400000
    Home,2026-06-16 00:00,180,forward,5400000
    Home,2026-06-18 00:00,200,forward,7000001
    Home,2026-06-22 00:00,200,stopped,7000001
    """,
  rain: "gauge,date,inches\nbarn,2026-06-03,0.20\nbarn,2026-06-30,2\n",
  need: "crop,from,inches_per_week\ncotton,2026-05-01,1.00\n",
}

// Each field in the log is a full circle of cotton with one span, and has no rain gauge.
pub fn cotton_circles(log: Str, wedge_degrees: Int) -> Files {
  var names = List<Str>()
  for row in log.lines()[1..] { names.push_unique(row.cut(',').0) }
  Files {
    fields: "{fields_header}\n" + names.map(name => "{name},cotton,,{wedge_degrees},18\n").join(""),
    spans: "{spans_header}\n" + names.map(name => "{name},0,1320,800\n").join(""),
    log,
    need: "crop,from,inches_per_week\ncotton,2026-06-01,1.40\n",
  }
}

// Takes the name and the lines of each of the five files.
pub fn from_lines(files: [(Text, List<Text>)]) -> Files {
  Files {
    fields: text_of(files, "fields.csv"),
    spans: text_of(files, "spans.csv"),
    log: text_of(files, "log.csv"),
    rain: text_of(files, "rain.csv"),
    need: text_of(files, "need.csv"),
  }
}

fn text_of(files: [(Text, List<Text>)], name: Str) -> Text {
  (_, lines) = files.first_where(file => file.0 == name) else panic("a farm has that file")
  lines.join("\n") + "\n"
}

// A log of rates for one week. Moved turns 170 degrees in a gap that begins at 0 gpm, and Parked
// turns only 2. Then each waters for an hour.
pub const moved_and_parked = """
  field,time,angle,direction,gpm
  Moved,2026-07-06 00:00,0,stopped,0
  Moved,2026-07-08 06:00,170,forward,800
  Moved,2026-07-08 07:00,175,stopped,0
  Moved,2026-07-13 00:00,175,stopped,0
  Parked,2026-07-06 00:00,359,stopped,0
  Parked,2026-07-08 06:00,1,forward,800
  Parked,2026-07-08 07:00,6,stopped,0
  Parked,2026-07-13 00:00,6,stopped,0
  """

// The meter is changed on June 3, while the arm is parked between two laps.
pub const changed_meter = Files {
  fields: """
    field,crop,gauge,wedge_degrees,fastest_turn_hours,soil_inches
    Home,cotton,barn,90,4,0.60
    """,
  spans: "field,from_feet,to_feet,gpm\nHome,0,300,400",
  log: """
    field,time,angle,direction,meter,gpm,new_meter
    Home,2026-06-01 00:00,0,stopped,8400000,0,
    Home,2026-06-01 06:00,0,forward,8400000,400,
    Home,2026-06-01 07:00,90,forward,8424000,400,
    Home,2026-06-01 08:00,180,forward,8448000,100,
    Home,2026-06-01 09:00,270,forward,8454000,400,
    Home,2026-06-01 10:00,0,stopped,8478000,0,
    Home,2026-06-03 09:00,0,stopped,8478000,0,
    Home,2026-06-03 09:30,0,stopped,150,0,yes
    Home,2026-06-05 06:00,0,forward,150,400,
    Home,2026-06-05 07:00,90,forward,24150,400,
    Home,2026-06-05 08:00,180,forward,48150,100,
    Home,2026-06-05 09:00,270,forward,54150,400,
    Home,2026-06-05 10:00,0,stopped,78150,0,
    Home,2026-06-08 00:00,0,stopped,78150,0,
    """,
  rain: "gauge,date,inches\nbarn,2026-06-04,0.10",
  need: "crop,from,inches_per_week\ncotton,2026-06-01,1.12",
}

// What a command prints about a drawn farm, whose usual time between rows mustn't be a gap.
pub fn drawn_report(files: Files, command: Str) -> List<Text> {
  files.printed("{command} --gap {drawn_farm.gap_hours}h")
}
