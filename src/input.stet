// Reads requirements from JSON, and a log of courses from CSV.
import csv
import json
import time { Date }
import unicode
import ./courses { Course, CourseLog }
import ./requirements { Credential }
import ./units { Hours, Name }

// An unknown field is refused, since a misspelled "minimums" would otherwise excuse them all.
pub fn read_credentials(text: Str) -> List<Credential> {
  json.decode_strict<List<Credential>>(text)
}

// Every column has to be there, for the same reason. Any others are ignored.
data Row { date: Date, title: Name, hours: Hours, format: Name, subjects: Text, credentials: Text }

Row is csv.Csv

pub fn read_log(text: Str) -> CourseLog {
  var reader = csv.named_reader(text, ','), taken = List<Course>()
  reader.rename_columns(name => units.key(name))
  check_header(reader)

  while reader.next() {
    // Spreadsheets often export rows of empty cells.
    if reader.row.all(cell => cell.is_blank()) { continue }

    row = reader.decode<Row>(csv.RecordOptions { trim_cells: true })
    taken.push(Course {
      date: row.date,
      title: row.title,
      hours: row.hours,
      format: row.format,
      subjects: names_in(row.subjects),
      credentials: names_in(row.credentials),
    })
  }

  CourseLog(taken)
}

// Decoding a row finds a missing column too, but a file of one line or none has no row to decode.
fn check_header(reader: csv.Reader) {
  wanted = csv.column_names<Row>()
  for column in wanted {
    if reader.names.has(column) { continue }
    fail csv.RecordError {
      column,
      line: reader.line,
      message: "there's no column with this name",
      hint: "the first row has to name {wanted.join(", ")}",
    }
  }
}

fn names_in(cell: Str) -> List<Name> {
  cell.split(';').filter_map(part => Name.of(Text(unicode.trim(part))))
}
