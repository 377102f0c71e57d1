// Reads the rows and cells of a CSV file, and says where a mistake is.
import csv
import zone
import ../period { Minute }

// What's wrong with an input, in words for the person who supplied it.
pub data Invalid { message: Text }

pub Invalid is Shown {
  fn text(self) -> Text { @message }
}

pub type Row { reader: csv.Reader, names: List<Text>, separator: csv.Separator }

// A Norwegian spreadsheet separates cells by semicolons, and writes 12,5 for 12.5. The first wins a
// tie, and is the tab because another separator can trim tabs off the names and find them too.
const separators: List<csv.Separator> = ['\t', ',', ';', '|']

// Calls `visit` on each row below the header, which has to name each of these columns once. Any
// others are ignored, so they have no say in the separator, and may share a name.
pub fn each_row(text: Str, columns: [Str], visit: fn(Row) fails Invalid) {
  separator = separators.max_by(tried => columns_found(text, tried, columns))
    else panic("there are four separators")
  {
    var row = header(text, separator)
    for column in columns {
      match row.names.count(name => name == column) {
        0 => fail Invalid { message: "the header has no column '{column}'" }
        1 => {}
        else => fail Invalid { message: "the header has more than one column '{column}'" }
      }
    }

    while next_line(edit row.reader) {
      // A decimal comma among commas would otherwise move the later cells into the wrong columns.
      if row.reader.row.size != row.names.size {
        fail csv.ParseError { line: row.reader.line, kind: :wrong_cell_count }
      }

      visit(row)
    }
  } catch csv.ParseError(e) {
    fail Invalid { message: "{e}" }
  }
}

// Reads the next row, which has to end on the line that it starts on. CSV lets a quoted cell run
// on, so a ditto mark would otherwise swallow the rows up to the next one.
fn next_line(edit reader: csv.Reader) -> Bool {
  has_row = reader.next() catch e {
    if e.kind == :unclosed_quote or e.line > reader.line { fail stray_quote(reader.line) }
    fail e
  }

  if has_row and reader.row.any(cell => cell.has('\n') or cell.has('\r')) {
    fail stray_quote(reader.line)
  }

  has_row
}

fn stray_quote(line: Int) -> Invalid {
  Invalid {
    message: "line {line}: a cell holds a line break or has no closing quote. "
      + "A stray quote may be the cause",
  }
}

fn header(text: Str, separator: csv.Separator) -> Row {
  var reader = csv.reader(text, separator)
  names: List<Text> = if next_line(edit reader) {
    reader.row.map(name => name.trim().lower_ascii())
  } else {
    []
  }

  Row { reader, names, separator }
}

// With the wrong separator, the header may not be valid CSV, which ranks below finding no column.
// One that runs past its line is refused at once, since no separator would mend that.
fn columns_found(text: Str, separator: csv.Separator, columns: [Str]) -> Int {
  row = header(text, separator) catch csv.ParseError(_) { return -1 }
  columns.count(column => row.names.has(column))
}

pub fn Row.cell(self, column: Str) -> Str {
  @reader.row[@names.find(column) else panic("each_row wasn't told of this column")].trim()
}

pub fn Row.invalid(self, reason: Str) -> Invalid {
  Invalid { message: "line {@reader.line}: {reason}" }
}

pub fn Row.expected(self, column: Str, what: Str) -> Invalid {
  @invalid("{column} is '{@cell(column)}', but has to be {what}")
}

// The offset is required because weather is usually logged in UTC and ferries in local time, so a
// guess would move closures into or out of rush hour.
pub fn Row.minute(self, column: Str) -> Minute {
  parsed = zone.parse_iso8601(@cell(column))
  moment = parsed?.moment()
    else fail @expected(column, "a time with its offset, such as 2024-01-31T08:10+01:00")

  // Norway is never behind UTC, and a stretch such as 07:00-07:10 reads as if it were.
  if parsed?.offset is some(seconds) and seconds < 0 {
    fail @expected(column, "a single time, with an offset that isn't behind UTC")
  }

  if moment.micros() % 60_000_000 != 0 { fail @expected(column, "on a whole minute") }
  moment.seconds() / 60
}

// Reads a number that isn't negative, as a count of hundredths. Any later digits are dropped.
pub fn Row.hundredths(self, column: Str) -> Int? { @thousandths(column).map(units => units / 10) }

// The same, but rounded to the nearest hundredth, and a half up.
pub fn Row.nearest_hundredths(self, column: Str) -> Int? {
  @thousandths(column).map(units => units / 10 + Int(units % 10 >= 5))
}

// The mark that a number's decimals would follow. It's a point, unless the number has a comma and
// commas don't separate the cells.
fn Row.mark_of(self, number: Str) -> Ascii {
  if @separator != ',' and number.has(',') { ',' } else { '.' }
}

fn Row.thousandths(self, column: Str) -> Int? {
  text = @cell(column)
  (whole, after_mark) = text.cut(@mark_of(text))
  var units = try Int.of(try whole.parse_digits(10))?.checked_mul(1000)
  if after_mark is some(fraction) {
    if fraction.is_empty() or not fraction.bytes.all(byte => byte.is_digit()) { return none }
    units = try units.checked_add(try fraction.first_bytes(3).pad_end(3, '0').to_int())
  }

  units
}

// Whether a number that `hundredths` has read, such as 1.200, could mean 1200. A point is surely a
// decimal mark only where commas separate the cells, and a comma only where semicolons do.
pub fn Row.may_mark_thousands(self, column: Str) -> Bool {
  text = @cell(column)
  mark = @mark_of(text)
  if (@separator, mark) is (',', '.') | (';', ',') { return false }
  (whole, some(rest)) = text.cut(mark) else return false
  whole.size <= 3 and not whole.starts_with("0") and rest.size == 3
}
