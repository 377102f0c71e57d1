// A table of results, written for people or as CSV.
import csv
import unicode

// A column's cells, other than blank ones, are of its own kind.
pub type Kind = words | number | time
pub data Column { title: Text, kind: Kind }
pub type Cell = words(Text) | number(Text) | time(minutes: Int) | blank

pub data Grid { columns: List<Column>, rows: List<List<Cell>> }

// A time is written as hours and minutes, so that nothing is rounded and a row adds up.
pub fn Grid.to_text(self) -> Text {
  header = @columns.map(column => column.title)
  rows = @rows.map(row => row.map(cell => match cell {
    :words(text) | :number(text) => text
    :time(minutes) => "{minutes / 60}:{(minutes % 60).zero_pad(2)}"
    :blank => "-"
  }))

  alignments: List<unicode.Align> =
    @columns.map(column => if column.kind == :words { :left } else { :right })
  unicode.format_table([header] + rows, alignments)
}

// A time is written in minutes, which the column's name says.
pub fn Grid.to_csv(self) -> Text {
  var writer = csv.Writer.for_people(',', line_ending: :lf)
  writer.write_row(@columns.map(column => {
    column.title.replace(" ", "_") + if column.kind == :time { "_minutes" } else { "" }
  }))

  for row in @rows {
    writer.write_row(row.map(cell => match cell {
      :words(text) | :number(text) => text
      :time(minutes) => "{minutes}"
      :blank => ""
    }))
  }

  writer.take_text()
}
