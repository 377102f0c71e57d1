fn numbers(text: Str) -> List<Int?> {
  var found = List<Int?>()
  each_row(text, ["n"], row => found.push(row.hundredths("n")))
  found
}

fn minute(cell: Str) -> Minute {
  var found = 0
  each_row("time\n{cell}\n", ["time"], row => found = row.minute("time"))
  found
}

test "numbers are read in hundredths, and later digits are dropped" {
  expect numbers("n\n7\n7.5\n 0.05 \n24.999999999999999999999\n") == [700, 750, 5, 2499]
}

test "anything else isn't a number" {
  cell = each("", "-1", "+1", "1.", ".5", "1.2.3", "1.2x", "1e3", "NaN", "92233720368547758.08")
  expect numbers("n,other\n{cell},x\n") == [none]
}

test "a comma is a decimal mark only where it doesn't separate cells" {
  expect numbers("Other; N \r\nx;7,5\r\nx;7.5\r\n") == [750, 750]
  expect numbers("other,n\nx,\"1,200\"\n") == [none]
}

test "a file that isn't the expected table is refused" {
  expect numbers(each("", "m\n1\n", `"a";"b"`)) fails Invalid {
    message: "the header has no column 'n'",
  }

  expect numbers("n,m\n1,2\n3\n") fails Invalid { .. }
}

test "a time outside the years 0 to 9999 is refused" {
  cell = each("0000-01-01T00:00+00:01", "9999-12-31T23:59-00:02", "9999-12-31T24:00Z")
  expect minute(cell) fails Invalid { .. }
}

test "a time has an offset, and is on a whole minute" {
  expect minute(each("1970-01-01T01:10Z", "1970-01-01 02:10:00.000+01:00")) == 70
  expect minute("9999-12-31T23:59Z") - minute("0000-01-01T00:00Z") == 3_652_425 * 1440 - 1
  expect minute("1969-12-31T23:59:00Z") == -1
  expect minute(each("1970-01-01T01:10", "1970-01-01T01:10:30Z", "noon")) fails Invalid { .. }
}

test "a column that's needed can't be given twice, since one of the two would be lost" {
  expect numbers("n,x, N\n1,2,3\n") fails Invalid {
    message: "the header has more than one column 'n'",
  }
}

test "a row with too few or too many cells is refused, with its line" {
  expect numbers("n,m\n1,2\n\n{each("3", "3,5,4")}\n") fails Invalid {
    message: "{csv.ParseError { line: 4, kind: :wrong_cell_count }}",
  }
}

test "the column that's missing is the one that's named, with any separator" {
  header = "time,wind,direction\n".replace(",", each(",", ";", "\t", "|"))
  expect each_row(header, ["time", "speed", "direction"], _ => {}) fails Invalid {
    message: "the header has no column 'speed'",
  }
}

test "among tabs, a column whose name is another separator is ignored too" {
  var found = List<Text>()
  each_row("from\t{each(",", ";", "|")}\tto\n1\t\t2\n", ["from", "to"], row => {
    found.push("{row.cell("from")} {row.cell("to")}")
  })

  expect found == ["1 2"]
}

// What a person might type in an ignored column.
table Note | text: Str                | is_stray: Bool {
  empty    | ""                       | false
  plain    | "wind"                   | false
  quoted   | `"gusty, ""steady"" ;|"` | false
  ditto    | `"`                      | true
  unclosed | `"gusty`                 | true
}

test "each row is read, or the first with a stray quote is named" (
  heading: Note,
  rows: List<(Note, Bool)>,
  has_crlf: Bool,
) {
  separator = each(",", ";", "\t", "|")
  var lines = List<Text>(), written = List<Int?>(), stray_lines = List<Int>()
  for index, (note, follows_blank_line) in [(heading, false)] + rows {
    if follows_blank_line { lines.push("") }
    lines.push("{if index == 0 { "n" } else { "{index}" }}{separator}{note.text}")
    if index > 0 { written.push(100 * index) }
    if note.is_stray { stray_lines.push(lines.size) }
  }

  text = lines.join(if has_crlf { "\r\n" } else { "\n" })
  if stray_lines.first() is some(line) {
    expect numbers(text) fails Invalid {
      message: "line {line}: a cell holds a line break or has no closing quote. "
        + "A stray quote may be the cause",
    }
  } else {
    expect numbers(text) == written
  }
}

table Piece | text: Str {
  quote     | "\""
  lf        | "\n"
  cr        | "\r"
  comma     | ","
  letter    | "a"
}

test "each line of any table is a row of its own, unless it's blank or the file is refused" (
  cells: List<List<Piece>>,
  is_quoted: Bool,
) {
  quote = if is_quoted { "\"" } else { "" }
  rows = cells.map(pieces => "1,{quote}{pieces.map(piece => piece.text).join("")}{quote}\n")
  text = "n,note\n{rows.join("")}"
  found = numbers(text) catch _ { return }
  lines = text.replace("\r", "\n").lines()
  expect 1 + found.size == lines.count(line => not line.is_empty())
}

test "a mistake within one line isn't blamed on a line break" {
  (cell, kind) = each((`a"`, csv.ErrorKind.bare_quote), (`"a"b`, csv.ErrorKind.text_after_quote))
  expect numbers("n,m\n1,2\n\n3,{cell}\n") fails Invalid {
    message: "{csv.ParseError { line: 4, kind }}",
  }
}

type MinuteOfDay = Int where 0 <= it < 1440

// The ways of writing a time of day, or an offset.
table Notation | date: Str     | colon: Str | has_minutes: Bool {
  extended     | "1970-01-01T" | ":"        | true
  spaced       | "1970-01-01 " | ":"        | true
  basic        | "19700101T"   | ""         | true
  hours        | "1970-01-01 " | ""         | false
}

fn Notation.write(self, minutes: Int) -> Text {
  (minutes / 60).zero_pad(2)
    + if @has_minutes { "{@colon}{(minutes % 60).zero_pad(2)}" } else { "" }
}

test "a time is read at its offset, unless that's behind UTC and so could end a stretch" (
  notation: Notation,
  times: (MinuteOfDay, MinuteOfDay),
) {
  step = if notation.has_minutes { 1 } else { 60 }
  (clock, offset) = (times.0 / step * step, times.1 / step * step)
  start = "{notation.date}{notation.write(clock)}"
  expect minute("{start}+{notation.write(offset)}") == clock - offset
  expect minute("{start}-{notation.write(0)}") == clock
  if offset > 0 {
    expect minute("{start}-{notation.write(offset)}") fails Invalid { .. }
  }
}
