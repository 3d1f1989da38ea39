import ./src/courses { Course }
import ./src/samples { course, day, yearly }

test "a refusal names its credential" {
  log = CourseLog([])
  today = day("2020-06-01")
  expect statements(
    [yearly(1), Credential { ..yearly(2), name: "cpa" }],
    log,
    today,
  ) fails Refusal { credential: "cpa", reason: :repeated_name }
  expect statements([yearly(1, [("law", 2)])], log, today) fails Refusal {
    credential: "CPA",
    reason: :contradiction(:minimums_above_total),
  }

  expect statements([yearly(1)], log, day("9999-12-31")) fails Refusal {
    credential: "CPA",
    reason: :past_calendar,
  }
}

test "a credential is refused exactly if plenty of every course wouldn't pay it" {
  lists: List<List<Name>?> = [none, some([]), some(["tax"])]
  formats: List<List<Name>?> = [
    none,
    some([]),
    ["live"],
    ["WEB"],
    ["video", "web"],
    ["web", "live"],
  ]
  credential = Credential {
    ..yearly(each(0, 3)),
    minimums: each(Map(), Map.of_pairs([("ethics", 0)])),
    caps: each(Map(), Map.of_pairs([("web", 1), ("video", each(0, 1.99, 2))])),
    subjects: lists[each(0..3)],
    formats: formats[each(0..formats.size)],
  }

  today = day("2020-06-01")
  var plenty = List<Course>()
  for format in ["live", "web", "video"] {
    for subject in ["tax", "ethics"] { plenty.push(course("2020-03-01", 9, subject, Name(format))) }
  }

  // With no lists it can't be refused, and its caps still bind the courses that the lists allow.
  allowed = plenty.filter(
    taken => eligibility.exclusion(credential, credential.terms(), taken, today) is none
  )
  open = Credential { ..credential, subjects: none, formats: none }
  if statements([open], CourseLog(allowed), today)[0].cycles[0].needs.is_empty() {
    expect statements([credential], CourseLog(plenty), today)[0].cycles[0].needs == []
  } else {
    expect statements([credential], CourseLog(plenty), today) fails Refusal {
      credential: "CPA",
      reason: :contradiction(:unpayable),
    }
  }
}

test "any input gets statements or a refusal" (
  credentials: List<Credential>,
  taken: List<Course>,
  age: u8,
) {
  log = CourseLog(taken) catch _ { return }
  for credential in credentials {
    today = credential.start.plus_months(age) else credential.start
    _ = statements([credential], log, today) catch Refusal(_) { continue }
  }
}

test "a caller's lists are taken as given, commas and all" {
  log = CourseLog([Course { ..course("2020-03-01", 10), credentials: ["CPA, Bar"] }])
  expect statements([yearly(10)], log, day("2020-12-31"))[0].uncounted
    == [Uncounted { course: 0, hours: 10, exclusion: :not_approved }]
}
