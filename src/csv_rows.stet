// Reads a CSV's rows as records, finding each field's column by the header.
import csv

pub data MissingColumn { name: Text }

// A quoted heading may have line breaks, and empty lines may come before the header.
data Header { headings: List<Text>, last_line: Size }

// If the text is empty, there are no headings.
fn read_header(text: Str) -> Header {
  var reader = csv.reader(text, ',')
  if not reader.next() { return Header { headings: [], last_line: 0 } }
  last_line = reader.line + reader.row.sum(heading => heading.count("\n"))
  Header { headings: reader.row, last_line }
}

// All the rules about columns are here. Returns the headings that are read, each with its column.
fn Header.find_columns(self, columns: [Text], optional_columns: [Str]) -> Map<Text, Text> {
  var column_of = Map<Text, Text>(), found = Set<Text>()
  for heading in @headings {
    name = heading.trim().lower_ascii()
    if not columns.has(name) { continue }

    // Either one could be the right one.
    if not found.add(name) {
      fail csv.ParseError { line: @last_line, kind: :duplicate_column }
    }

    column_of[heading] = name
  }

  // Otherwise an empty file, or the wrong one, could pass for a road with no defects.
  for name in columns {
    if not found.has(name) and not optional_columns.has(name) { fail MissingColumn { name } }
  }

  column_of
}

// csv.named_reader refuses any heading that's repeated, except an empty one. So if there's a
// repeat, this returns a copy of the text with the unread headings erased, and each row on its old
// line.
fn Header.erase_unread_headings(self, text: Str, column_of: Map<Text, Text>) -> Text? {
  if Set.of(@headings).size == @headings.size { return none }

  var writer = csv.Writer.for_programs(',', line_ending: :lf)
  writer.write_row(@headings.map(heading => if column_of.has(heading) { heading } else { "" }))
  header = writer.take_text()

  var rows = text
  for _ in 0..@last_line { rows = rows.cut('\n').1 else "" }
  "\n".repeat(@last_line - header.count("\n")) + header + rows
}

// Passes on each row after the header, with its line number.
pub fn read<Row: csv.Csv + Owned, E>(
  text: Str,
  optional_columns: [Str],
  handle: fn(Row, Int) fails E,
) {
  header = read_header(text)
  column_of = header.find_columns(csv.column_names<Row>(), optional_columns)
  erased = header.erase_unread_headings(text, column_of)
  var reader = csv.named_reader(erased else text, ',')
  reader.rename_columns(heading => column_of.get(heading) else "")

  options = csv.RecordOptions { allow_missing: optional_columns, trim_cells: true }
  while reader.next() { handle(reader.decode<Row>(options), reader.line) }
}
