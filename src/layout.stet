// Pieces of text that the reports share.
import printf
import time
import unicode
import ./arm { Inches }
import ./readings { Instant }

// The first `text_columns` columns are aligned left, and the rest hold numbers.
pub fn columns(header: [Str], rows: [List<Text>], text_columns: Int) -> Text {
  alignments = List.filled_by(header.size, index => {
    if index < text_columns { unicode.Align.left } else { unicode.Align.right }
  })

  var lines: List<List<Text>> = [header.map(title => copy title)]
  lines.extend(rows)
  unicode.format_table(lines, alignments)
}

// The same table, or a word to say that it has no rows.
pub fn columns_or_none(header: [Str], rows: [List<Text>], text_columns: Int) -> Text {
  if rows.is_empty() { "None.\n" } else { columns(header, rows, text_columns) }
}

// A title may hold a field's name, which mustn't be able to control the terminal.
pub fn heading(title: Str) -> Text { "== {printf.replace_control_chars(title)} ==\n" }

// The row, if any, that makes a table of wedges add up to the gallons that were placed.
pub fn outside_rows(gallons: Int) -> List<List<Text>> {
  if gallons == 0 { [] } else { [["outside", gallons.with_commas()]] }
}

pub fn signed(depth: Inches) -> Text {
  if depth > 0 { "+{depth}" } else { "{depth}" }
}

pub fn clock(at: Instant) -> Text {
  moment = Moment.from_seconds(at)
  day = time.time_of_day(moment)
  "{time.date(moment)} {day.hour.zero_pad(2)}:{day.minute.zero_pad(2)}"
}
