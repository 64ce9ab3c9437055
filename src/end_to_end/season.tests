// The season's totals and rankings.
import server/scenarios { CommandResult }
import ./farms { three_weeks }

test "season totals each wedge and span, and ranks the patches" with scenarios {
  expected = """
    == Home, whole season ==
    Need 3.00 in, rain 0.20 in.

    Wedge      Gallons  Irrigation  With rain  Vs need
    000-090  2,000,000        2.84       3.04    +0.04
    090-180    600,000        0.85       1.05    -1.95
    180-270    600,000        0.85       1.05    -1.95
    270-360  1,200,000        1.70       1.90    -1.10

    Span         Irrigation  With rain  Vs need
    0-600 ft           2.08       2.28    -0.72
    600-1200 ft        1.39       1.59    -1.41

    == Gallons ==
    Field  From              To                On wedges   Unplaced    Metered
    Home   2026-06-01 00:00  2026-06-22 00:00  4,400,000  1,600,001  6,000,001

    == Most often short ==
    Field  Wedge    Span          Weeks  Inches short
    Home   090-180  0-600 ft     1 of 3          1.00
    Home   090-180  600-1200 ft  1 of 3          1.00
    Home may have been short in more places: unplaced water leaves 1 week in doubt.

    == Most often soaked ==
    Field  Wedge    Span       Weeks  Inches over
    Home   270-360  0-600 ft  2 of 3         0.46
    Home   000-090  0-600 ft  1 of 3         2.42

    """
  expect three_weeks.run("season farm --top 2 --gap 10h") == CommandResult { stdout: expected }
  expect three_weeks.run("season farm --top 9223372036854775807").exit_code == 0
  expect three_weeks.run("season farm --top 0").exit_code == 2
}

test "--tolerance says how near the need is enough" with scenarios {
  expect three_weeks.run("season farm --tolerance 0 --gap 10h").stdout
    .contains("600-1200 ft  2 of 3          1.04")
  expect three_weeks.run("season farm --tolerance 100 --gap 10h").stdout
    .contains("short ==\nNone.\n\n")
}
