// Reads requirements from JSON, and a log of courses from CSV.

pub module

import csv
import json
import time { Date }
import unicode
import ./src/naming { NameSet }
import ./upkeep { Course, CourseLog, Credential, Hours, Name, RepeatedCourse }

// An unknown field is refused, since a misspelled "minimums" would otherwise excuse them all.
pub fn read_credentials(text: Str) -> List<Credential> fails json.Error {
  json.decode_strict<List<Credential>>(text)
}

// Every column has to be there, for the same reason. Any others are ignored.
data Row { date: Date, title: Name, hours: Hours, format: Name, subjects: Text, credentials: Text }

Row is csv.Csv

const columns: List<Text> = csv.column_names<Row>()

pub fn read_log(text: Str) -> CourseLog fails RepeatedCourse | csv.ParseError | csv.RecordError {
  var reader = csv.named_reader(with_other_columns_numbered(text), ','), taken = List<Course>()
  reader.rename_columns(name => naming.key(name))
  check_header(reader)

  while reader.next() {
    // Spreadsheets often export rows with no course in them.
    if columns.all(column => reader.get(column) is some(cell) and cell.is_blank()) { continue }

    row = reader.decode<Row>(csv.RecordOptions { trim_cells: true })
    taken.push(Course {
      date: row.date,
      title: row.title,
      hours: row.hours,
      format: row.format,
      subjects: names_in(row.subjects),
      credentials: names_in(row.credentials),
    })
  }

  CourseLog(taken)
}

// A named reader refuses any heading that's repeated, but only a repeat of one of ours is a
// mistake. The headings are added to and not replaced, so that every row stays on its line.
fn with_other_columns_numbered(text: Str) -> Text {
  var header = csv.reader(text, ','), changes = List<csv.Change>()
  if not header.next() { return text }

  for at, heading in header.row {
    if columns.has(naming.key(heading)) { continue }
    changes.push(:set(header.row_number, at, "{at}: {heading}"))
  }

  csv.with_changes(text, csv.Writer.for_programs(','), changes) catch csv.MissingRow(_) {
    panic("the header was just read")
  }
}

// Decoding a row finds a missing column too, but a file of one line or none has no row to decode.
fn check_header(reader: csv.Reader) {
  for column in columns {
    if reader.names.has(column) { continue }
    fail csv.RecordError {
      column,
      line: reader.line,
      message: "there's no column with this name",
      hint: "the first row has to name {columns.join(", ")}",
    }
  }
}

fn names_in(cell: Str) -> List<Name> {
  cell.split(';').filter_map(part => Name.of(Text(unicode.trim(part))))
}

// A name in one of a row's lists that looks like several, with commas between them.
pub data JoinedNames { title: Name, date: Date, name: Name }

JoinedNames is Shown {
  fn text(self) -> Text {
    "{@title} on {@date} lists \"{@name}\" as one name: separate names with ;"
  }
}

// Fails if a comma hides one of the requirements' credentials or subjects, since the row would then
// silently miss it. This is for a log that was typed, and `upkeep.statements` doesn't ask it.
pub fn check_lists(log: CourseLog, credentials: [Credential]) fails JoinedNames {
  known_credentials = NameSet(credentials.map(credential => credential.name))
  known_subjects = NameSet(credentials.flat_map(credential => credential.subjects_named()))
  for row in log.courses {
    joined = first_joined(row.subjects, known_subjects)
      else first_joined(row.credentials, known_credentials)
    if joined is some(name) { fail JoinedNames { title: row.title, date: row.date, name } }
  }
}

// Returns the first name that isn't known, though a part of it between commas is.
fn first_joined(names: [Name], known: NameSet) -> Name? {
  names.first_where(name => {
    name.has(',') and not known.has(name) and name.split(',').any(part => known.has(part))
  })
}
