import ./eligibility
import ./naming { Name }
import ./samples { course, day, limits, yearly }
import ./terms { Rules }

fn terms_in(credential: Credential, year: Int) -> Terms {
  Schedule(credential).terms(day("{year}-01-01"))
}

test "changes apply in order of date, and then the cycle's exception" {
  changes: List<Change> = [
    Change { from: day("2022-01-01"), hours: 40 },
    Change { from: day("2021-01-02"), hours: 30, minimums: limits([("law", 3)]) },
  ]
  base = yearly(20, [("ethics", 2)], carryover: 5)
  credential = Credential {
    ..base,
    changes: each(changes, changes.reversed()),
    exceptions: [Exception { cycle: day("2023-01-01"), carryover: 0, grace_days: 9 }],
  }

  changed = Terms { ..base.terms(), hours: 40, minimums: limits([("law", 3)]) }
  expect terms_in(credential, 2021) == base.terms()
  expect terms_in(credential, 2022) == changed and terms_in(credential, 2024) == changed
  expect terms_in(credential, 2023) == Terms { ..changed, carryover: 0, grace_days: 9 }
}

fn accepts_in(credential: Credential, year: Int, subject: Str, format: Name) -> Bool {
  taken = course("{year}-05-01", 1, subject, format)
  eligibility.exclusion(credential, terms_in(credential, year), taken, taken.date) is none
}

test "a dropped cap or minimum is still accepted, until there's a new list" {
  credential = Credential {
    ..yearly(10, [("ethics", 2)], [("web", 4)]),
    subjects: ["tax"],
    formats: ["live"],
    changes: [
      Change { from: day("2021-01-01"), minimums: Map(), caps: Map() },
      Change { from: day("2022-01-01"), minimums: limits([("law", 1)]) },
      Change { from: day("2023-01-01"), formats: ["live"] },
      Change { from: day("2024-01-01"), subjects: ["tax"] },
      Change { from: day("2025-01-01"), subjects: some(none), formats: some(none) },
    ],
  }

  years = [2020, 2021, 2022, 2023, 2024, 2025]
  expect years.filter(year => not accepts_in(credential, year, "tax", "Web")) == [2023, 2024]
  expect years.filter(year => not accepts_in(credential, year, "Ethics", "live")) == [2024]
  expect years.filter(year => accepts_in(credential, year, "art", "video")) == [2025]
}

test "what only an exception caps is accepted in its cycle alone" {
  credential = Credential {
    ..yearly(10),
    formats: ["live"],
    exceptions: [Exception { cycle: day("2021-01-01"), caps: limits([("web", 4)]) }],
  }

  expect [2020, 2021, 2022].filter(year => accepts_in(credential, year, "", "web")) == [2021]
}

test "a dropped cap or minimum can pay a cycle, unless the cap has come back" {
  credential = Credential {
    ..yearly(10, [("ethics", 2)], [("web", 10)]),
    subjects: [],
    formats: [],
    changes: [
      Change { from: day("2021-01-01"), minimums: Map(), caps: Map() },
      Change { from: day("2022-01-01"), caps: limits([("WEB", 4)]) },
    ],
  }

  expect Rules(terms_in(credential, 2021)).elective == 10
  expect Rules(terms_in(credential, 2022)) fails :unpayable
}

test "a dropped cap can pay a cycle whose listed formats can't, until there's a new list" {
  credential = Credential {
    ..yearly(10, caps: [("web", 4), ("video", 6)]),
    formats: ["web"],
    changes: [
      Change { from: day("2021-01-01"), caps: limits([("web", 4)]) },
      Change { from: day("2022-01-01"), formats: ["web"] },
    ],
  }

  expect Rules(terms_in(credential, each(2020, 2021))).elective == 10
  expect Rules(terms_in(credential, 2022)) fails :unpayable
}

test "of the dates that are given twice, the earliest is named" {
  dates = [2023, 2022, 2021, 2023, 2022].map(year => day("{year}-01-01"))
  changed = Credential { ..yearly(1), changes: dates.map(from => Change { from }) }
  expect Schedule(changed) fails :repeated_change(from) and from == dates[1]

  excepted = Credential { ..yearly(1), exceptions: dates.map(cycle => Exception { cycle }) }
  expect Schedule(excepted) fails :repeated_exception(cycle) and cycle == dates[1]
}
