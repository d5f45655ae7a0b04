// How names are written outside the report's tables.
import unicode

// A name as it's written among others, so that a comma in it can't be taken for its end.
pub fn as_list_item(name: Str) -> Text {
  if not name.has(',') and not name.has('"') { return name }
  "\"" + name.replace("\"", "\"\"") + "\""
}

// Ends each line with a newline. The lines may have names in them, so they're laid out as a table
// of one column, which treats control characters and direction marks just as the other tables do.
pub fn printable(lines: [Text]) -> Text {
  rows: List<List<Text>> = lines.map(line => [line])
  unicode.format_table(rows, [])
}
