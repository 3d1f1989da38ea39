import ./src/samples { day, header, limits, yearly }
import ./upkeep { Change, Exception }

// A list of one credential, with the required fields and then `more`. The JSON is written by hand
// only here, where reading it is what's tested. Other tests build a Credential, and encode that.
fn credential_json(more: Str) -> Text {
  `[{"name": "CPA", "start": "2020-01-01", "cycle_months": 12, "hours": 10` + more + `}]`
}

test "requirements are read, with their defaults" {
  expect read_credentials(credential_json("")) == [Credential { ..yearly(10), grace_days: 0 }]
  more = `, "minimums": {"law": 1.5}, "caps": {"web": 4}, "carryover": 2, "grace_days": 31`
  expect read_credentials(credential_json(more)) == [yearly(10, [("law", 1.5)], [("web", 4)], 2)]
}

test "a mistake in the requirements is refused" {
  more = each(
    `, "minimum": {"law": 1}`,
    `, "minimums": {"law": 1, "law": 2}`,
    `, "minimums": {" ": 1}`,
    `, "caps": {"web": -1}`,
    `, "carryover": 0.125`,
    `, "grace_days": -1`,
  )
  expect read_credentials(credential_json(more)) fails json.Error { .. }
}

test "an entry is read with the fields that it gives, and a null list is one of those" {
  more = `, "changes": [{"from": "2021-01-01", "cycle_months": 6, "caps": {}, "formats": null}]`
    + `, "exceptions": [{"cycle": "2020-01-01", "ends": "2020-06-30", "minimums": {"law": 1}}]`
  credential = read_credentials(credential_json(more))[0]
  expect credential.changes
    == [Change { from: day("2021-01-01"), cycle_months: 6, caps: Map(), formats: some(none) }]
  expect credential.exceptions == [
    Exception { cycle: day("2020-01-01"), ends: day("2020-06-30"), minimums: limits([("law", 1)]) },
  ]
}

test "every term is read, of a credential and of its entries, with minimums in their order" {
  fields = `"minimums": {"law": 0, "ethics": 2}, "caps": {"web": 4}, "carryover": 3,`
    + ` "grace_days": 9, "subjects": ["tax"], "formats": []`
  changes = `"changes": [{"from": "2021-01-01", "hours": 10, ` + fields + "}]"
  exceptions = `"exceptions": [{"cycle": "2020-01-01", "hours": 10, ` + fields + "}]"
  found = read_credentials(credential_json(", {fields}, {changes}, {exceptions}"))[0]

  entry = Change {
    from: day("2021-01-01"),
    hours: 10,
    minimums: limits([("law", 0), ("ethics", 2)]),
    caps: limits([("web", 4)]),
    carryover: 3,
    grace_days: 9,
    subjects: ["tax"],
    formats: some(some([])),
  }

  Change { hours, minimums, caps, carryover, grace_days, subjects, formats, .. } = entry
  cycle = day("2020-01-01")
  expect found == Credential {
    ..yearly(10, [("law", 0), ("ethics", 2)], [("web", 4)], 3),
    grace_days: 9,
    subjects: ["tax"],
    formats: some([]),
    changes: [entry],
    exceptions: [
      Exception { cycle, hours, minimums, caps, carryover, grace_days, subjects, formats },
    ],
  }

  for given in [some(found.minimums), found.changes[0].minimums, found.exceptions[0].minimums] {
    expect given?.keys() == ["law", "ethics"]
  }
}

test "empty lists of entries are read as none at all" {
  expect read_credentials(credential_json(`, "changes": [], "exceptions": []`))
    == read_credentials(credential_json(""))
}

test "an unknown, missing or null field in an entry is refused" {
  more = each(
    `, "changes": [{"from": "2021-01-01", "minimum": {}}]`,
    `, "changes": [{"from": "2021-01-01", "ends": "2021-06-30"}]`,
    `, "changes": [{"from": "2021-01-01", "caps": null}]`,
    `, "changes": [{"hours": 5}]`,
    `, "exceptions": [{"cycle": "2021-01-01", "cycle_months": 6}]`,
    `, "exceptions": [{"cycle": "2021-01-01", "hours": null}]`,
    `, "exceptions": [{"hours": 5}]`,
  )
  expect read_credentials(credential_json(more)) fails json.Error { .. }
}

test "a log is read as a spreadsheet writes it" {
  text = "Title,Date,Notes,Hours,Format,Subjects,Credentials\r\n"
    + "\"Tax, again\", 2020-03-01 ,dull,1.5,web,tax; ethics;,\r\n,,,,,,\r\n"
  expect read_log(text).courses == [
    Course {
      date: day("2020-03-01"),
      title: "Tax, again",
      hours: 1.5,
      format: "web",
      subjects: ["tax", "ethics"],
    },
  ]
}

expect read_log(header).courses.is_empty()

test "a bad cell is refused, with its line and column" {
  hours = each("-1", "", "two", "0.125", "1000000.01")
  expect read_log("{header}2020-03-01,Tax,{hours},web,,\n") fails csv.RecordError {
    column: "hours",
    line: 2,
    ..,
  }

  expect read_log("{header}2021-02-29,Tax,1,web,,\n") fails csv.RecordError { column: "date", .. }
  expect read_log("{header}2020-03-01,Tax,1,,,\n") fails csv.RecordError { column: "format", .. }
}

test "a misspelled column is refused" {
  expect read_log(
    "date,title,hours,format,subjects,credential\n2020-03-01,Tax,1,web,,Bar\n"
  ) fails csv.RecordError { column: "credentials", .. }
}

test "a course that stands where the header should be isn't dropped" {
  expect read_log("2020-03-01,Tax,10,live,ethics,\n") fails _
}

const headings: List<Text> = ["date", "title", "hours", "format", "subjects", "credentials"]

fn cells_of_course(number: Int) -> List<Text> {
  ["2020-03-01", "Part {number}", "1", "web", "tax", "Bar"]
}

fn as_csv(rows: [List<Text>]) -> Text {
  var writer = csv.Writer.for_programs(',')
  for row in rows { writer.write_row(row) }
  writer.take_text()
}

test "a log is read in full if its first row names every column, and is otherwise refused" {
  columns = [0, 1, 2, 3, 4, 5].filter(_ => each(true, false))
  has_header = each(true, false)
  course_count = each(0..3)
  var rows = List.filled_by(course_count, cells_of_course)
  if has_header { rows.insert(0, headings) }

  text = as_csv(rows.map(row => columns.map(column => row[column])))
  if has_header and columns.size == headings.size {
    expect read_log(text).courses.size == course_count
  } else {
    expect read_log(text) fails _
  }
}

test "two columns of notes are ignored, and so is a row that has only a note" {
  with_notes = "date,title,hours,format,subjects,credentials,Notes"
  taken = read_log("{header}2020-03-01,Tax,1,web,,\n").courses
  expect read_log(
    each(
      "{with_notes},Notes\n2020-03-01,Tax,1,web,,,dull,long\n",
      "{with_notes}\n2020-03-01,Tax,1,web,,,\n,,,,,,ask for the certificate\n",
    )
  ).courses == taken
}

// A column that isn't the log's, with its place and its cells.
data OtherColumn { place: u8, heading: Text, filling: Text, is_repeated: Bool }

test "no other columns change what a log says" (others: List<OtherColumn>) {
  var rows: List<List<Text>> = [
    headings,
    cells_of_course(1),
    List.filled(6, ""),
    cells_of_course(2),
  ]
  taken = read_log(as_csv(rows)).courses
  for other in others {
    if headings.has(naming.key(other.heading)) { continue }

    for _ in 0..(if other.is_repeated { 2 } else { 1 }) {
      place = Int(other.place) % (rows[0].size + 1)
      for number, edit row in rows {
        row.insert(place, if number == 0 { other.heading } else { other.filling })
      }
    }
  }

  expect read_log(as_csv(rows)).courses == taken
}

test "one of the log's own columns can't be given twice, since either might be meant" {
  heading = headings[each(0..headings.size)]
  again = each(heading, " {heading.upper_ascii()}")
  expect read_log(as_csv([headings + [again]])) fails csv.ParseError { kind: :duplicate_column, .. }
}
