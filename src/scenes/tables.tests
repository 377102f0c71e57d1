// The forms that a table may take: its other columns, separators, quotes and encoding.
import server/scenarios
import ./files { Encoding, Files, light, mistake, records, two_days }

with scenarios

fn with_ferry(ferry: Str, encoding: Encoding = :utf8) -> Files {
  Files { ..two_days(), ferry, encoding }
}

fn expect_same_ferry(study: Files) {
  expect study.rows("--ferry ferry") == two_days().rows("--ferry ferry")
}

const cancellation = "2024-05-31T07:10+02:00;2024-05-31T10:10+02:00"

test "other columns may share a name" {
  expect_same_ferry(with_ferry("from;to;quay;quay\n{cancellation};Halhjem;Sandvikvåg\n"))
}

test "commas in another column don't change the separator" {
  ferry = "from;to;cause, ship, quay, route\n{cancellation};wind, Lysefjord, Halhjem\n"
  expect_same_ferry(with_ferry(ferry))
}

test "a table may be in Windows-1252, as Excel saves it in Norway" {
  expect_same_ferry(with_ferry("from;to;årsak\r\n{cancellation};vær\r\n", :windows_1252))
}

test "a class in Windows-1252 is the plan's class in UTF-8" {
  study = Files {
    ..two_days(),
    plan: two_days().plan.replace("car", "høy bil"),
    traffic: two_days().traffic.replace("car", "høy bil"),
    encoding: :windows_1252,
  }

  expect study.rows()[0] == "høy bil,bridge (A),2520,240,120,8.70,465,30,,2,150,yes"
}

const stray_quote =
  "a cell holds a line break or has no closing quote. A stray quote may be the cause"

test "ditto marks in a ferry log are refused, and don't swallow a cancellation" {
  study = Files {
    wind: records([(9, "23:00", light)]),
    ferry: `
      from,to,reason
      2024-01-10T01:00+01:00,2024-01-10T02:00+01:00,wind
      2024-01-10T03:00+01:00,2024-01-10T04:00+01:00,"
      2024-01-10T05:00+01:00,2024-01-10T06:00+01:00,"
      `,
  }

  expect study.run("plan wind traffic --ferry ferry --csv")
    == mistake("ferry: line 3: {stray_quote}")
}

// Gives the table one more column, which is empty but for this line.
fn add_note(edit text: Text, line: Int, note: Str) {
  var lines = text.lines().map(row => "{row},")
  lines[line - 1].add(note)
  text = lines.join("\n")
}

type Table = wind | traffic | ferry

test "a line break is refused in any table, in its header or in an ignored column" {
  (input, line) = (each(Table.all), each(1, 2))
  note = each("\"a\nb\"", "\"a\r\nb\"", "\"a\rb\"")
  var study = two_days()
  match input {
    :wind => add_note(edit study.wind, line, note)
    :traffic => add_note(edit study.traffic, line, note)
    :ferry => add_note(edit study.ferry, line, note)
  }

  expect study.run("plan wind traffic --ferry ferry")
    == mistake("{input.name}: line {line}: {stray_quote}")
}

table Mark  | text: Str {
  comma     | ","
  semicolon | ";"
  tab       | "\t"
  bar       | "|"
  quote     | "\""
  newline   | "\n"
  space     | " "
  digit     | "1"
  letter    | "å"
}

type Separator = Mark where it is :comma | :semicolon | :tab | :bar
data OtherColumn { position: u8, name: List<Mark>, cell: List<Mark> }

fn OtherColumn.on_one_line(self) -> OtherColumn {
  OtherColumn {
    position: @position,
    name: @name.filter(mark => mark != :newline),
    cell: @cell.filter(mark => mark != :newline),
  }
}

// Writes the ferry's log as a spreadsheet would, with other columns around its own.
fn log_among(others: [OtherColumn], separator: Separator) -> Text {
  var lines = two_days().ferry.lines().map(line => line.split(',').map(cell => Text(cell)))
  for other in others {
    at = Int(other.position) % (lines[0].size + 1)
    for index, marks in [other.name, other.cell] {
      text = marks.map(mark => mark.text).join("")
      is_quoted = marks.any(mark => mark == separator or mark is :quote | :newline)
      lines[index].insert(at, if is_quoted { "\"{text.replace("\"", "\"\"")}\"" } else { text })
    }
  }

  lines.map(cells => cells.join(separator.text) + "\r\n").join("")
}

test "other columns make no difference, unless they hold a line break" (
  others: List<OtherColumn>,
  separator: Separator,
  encoding: Encoding,
) {
  unbroken = others.map(other => other.on_one_line())
  expect_same_ferry(with_ferry(log_among(unbroken, separator), encoding))
  if others == unbroken { return }

  line = if others.any(other => other.name.has(:newline)) { 1 } else { 2 }
  expect with_ferry(log_among(others, separator), encoding).run("plan wind traffic --ferry ferry")
    == mistake("ferry: line {line}: {stray_quote}")
}
