// Reads each line of a CSV file as its own row, or refuses the file at the first line that's bad.
import csv
import settings
import ./data_files { DataFile, Files }

const line_breaks = ascii_set("\r\n")
const line_break_message = "a cell has a line break in it, perhaps after a stray quote"

// If `add` fails, its failure is given as the reason for refusing that line.
pub fn each_row<Row: csv.Csv + Owned, Problem: Shown>(
  files: Files,
  file: DataFile,
  add: fn(take Row) fails Problem,
) fails settings.Invalid {
  text = files.get(file)
  check_header_line(file, text)
  var reader = csv.named_reader(text, ',') catch e { fail file.invalid("{e}") }

  // Without this, an empty file or a lone row with no header would pass for a table with no rows.
  for column in csv.column_names<Row>() {
    if not reader.names.any(name => name.trim() == column) {
      fail file.invalid("the header has no column named {column}")
    }
  }

  while next_row(file, edit reader) {
    row = reader.decode<Row>(csv.RecordOptions { trim_cells: true }) catch e {
      fail file.invalid("{e}")
    }

    add(row) catch problem { fail file.invalid_at(reader.line, "{problem}") }
  }
}

// To a reader with no column names, the header is a row like any other.
fn check_header_line(file: DataFile, text: Str) fails settings.Invalid {
  var reader = csv.reader(text, ',')
  _ = next_row(file, edit reader)
}

// CSV lets a quoted cell span lines, so two stray quotes would swallow the rows between them.
fn next_row(file: DataFile, edit reader: csv.Reader) -> Bool fails settings.Invalid {
  has_row = reader.next() catch e {
    // `reader.line` is where the row begins. The reader only gets to a later line by following an
    // open quote, so that quote is the fault, and the line where it gave up may be good.
    if e.line > reader.line { fail file.invalid_at(reader.line, line_break_message) }
    fail file.invalid("{e}")
  }

  if has_row and reader.row.any(cell => cell.find_in(line_breaks) is not none) {
    fail file.invalid_at(reader.line, line_break_message)
  }

  has_row
}
