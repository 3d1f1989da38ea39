// These tests run the real main on a simulated machine.
import json
import random
import server/scenarios { CommandResult, run_command, write_file }
import ../requirements { Change, Credential, Exception }
import ../samples { cpa, day, header, limits }
import ../worlds { World, plain, world_count }

const example_requirements: [u8] = embed "../../example/requirements.json"
const example_log: [u8] = embed "../../example/courses.csv"

fn with_example(scene: fn()) {
  scenarios.run(main, autostart: false, () => {
    write_file("r.json", example_requirements)
    write_file("c.csv", example_log)
    scene()
  })
}

fn write_requirements(credentials: List<Credential>) {
  write_file("r.json", json.encode(credentials))
}

fn refusal(exit_code: u8, message: Str) -> CommandResult {
  CommandResult { exit_code, stderr: "upkeep: {message}\n" }
}

test "the example" with scenarios {
  stdout = """
    As of 2027-01-06

    CPA: in grace
      2025-01-01 to 2025-12-31: met
      2026-01-01 to 2026-12-31: short, in grace through 2027-03-01
        needs 2 h in ethics
        formats accepted: live, online
        room under caps: 0 h online
      2027-01-01 to 2027-12-31: in progress
        needs 2 h in ethics, 16 h in any subject
        formats accepted: live, online
        room under caps: 8 h online
        check again whenever you log more: an older cycle may take it

    Bar: current
      2023-07-01 to 2025-06-30: made up on 2025-11-03
      2025-07-01 to 2027-06-30: in progress
        needs 2.5 h in ethics, 5 h in any accepted subject
        subjects accepted: ethics, law
        formats accepted: live, online

    """
  with_example(() => {
    expect run_command("r.json c.csv --on 2027-01-06") == CommandResult { stdout }
    expect run_command("r.json c.csv --on 2025-09-01").stdout.contains("Bar: lapsed\n")
    expect run_command("r.json c.csv --on 2027-01-06 --details").stdout
      .contains("Fraud cases (live): 3 h of make-up toward the total\n")
  })
}

test "each mistake has its message and its exit code" with scenarios {
  with_example(() => {
    expect run_command("r.json nope") == refusal(2, `"nope": no such file or folder`)
    expect run_command("r.json c.csv --on 2027-02-30").exit_code == 2

    write_file("twice.csv", concat([example_log, "2027-01-04,fraud cases,5,live,audit,\n"]))
    expect run_command("r.json twice.csv --on 2027-01-06")
      == refusal(1, "in the log: fraud cases is logged twice on 2027-01-04")

    write_requirements([cpa(), Credential { ..cpa(), name: "Bar", hours: 1 }])
    expect run_command("r.json c.csv --on 2027-01-06")
      == refusal(1, "in the requirements: Bar: its minimums add up to more than its hours")
  })
}

fn capping_online() -> Credential {
  Credential { ..cpa(), hours: 10, minimums: Map(), caps: limits([("online", 4)]), grace_days: 0 }
}

const misspelled_log = """
  date,title,hours,format,subjects,credentials
  2025-02-01,Audit,2,live,,
  2025-03-01,Tax,7,on-line,,
  2025-04-01,Fraud,1,Live,,
  """

test "a misspelled format is named under the heading, if the credential lists none" with scenarios {
  with_example(() => {
    write_requirements([capping_online()])
    write_file("c.csv", misspelled_log)
    expect run_command("r.json c.csv --on 2026-01-05").stdout
      .contains("\nCPA: current\n  no cap applied to: live, on-line\n  2025-01-01 to")
  })
}

test "a misspelled format counts for nothing, if the credential lists its own" with scenarios {
  stdout = """
    As of 2026-01-05

    CPA: lapsed
      2025-01-01 to 2025-12-31: short, lapsed after 2025-12-31
        needs 7 h in any subject
        formats accepted: LIVE, online
        room under caps: 4 h online
        - 2025-02-01 Audit (live): 2 h earned toward the total
        - 2025-04-01 Fraud (Live): 1 h earned toward the total
      2026-01-01 to 2026-12-31: in progress
        needs 10 h in any subject
        formats accepted: LIVE, online
        room under caps: 4 h online
        check again whenever you log more: an older cycle may take it
      not counted
        - 2025-03-01 Tax (on-line): 7 h in no format that this credential accepts

    """
  with_example(() => {
    write_requirements([Credential { ..capping_online(), formats: ["LIVE"] }])
    write_file("c.csv", misspelled_log)
    expect run_command("r.json c.csv --on 2026-01-05 --details") == CommandResult { stdout }
  })
}

test "a credential that no course could pay is refused, and one that's just payable isn't"
    with scenarios {
  simple = Credential { ..cpa(), hours: 10, minimums: Map() }
  with_example(() => {
    for unpayable in [
      Credential { ..simple, subjects: some([]) },
      Credential { ..simple, formats: some([]), caps: limits([("online", 4), ("live", 5.99)]) },
    ] {
      write_requirements([unpayable])
      expect run_command("r.json c.csv --on 2026-01-05")
        == refusal(1, "in the requirements: CPA: no course could ever pay it")
    }

    for payable in [
      Credential { ..simple, formats: some([]), caps: limits([("online", 4), ("live", 6)]) },
      Credential { ..simple, subjects: some([]), minimums: limits([("ethics", 1)]) },
      Credential { ..simple, subjects: some([]), hours: 0 },
    ] {
      write_requirements([payable])
      expect run_command("r.json c.csv --on 2026-01-05").exit_code == 0
    }
  })
}

test "terms that cap every format they accept are refused, unless the caps reach the hours"
    with scenarios {
  caps = limits([("online", 8)])
  with_example(() => {
    write_file("c.csv", header)
    online_only = Credential { ..cpa(), formats: ["online"] }
    for credential in [online_only, Credential { ..online_only, carryover: 20 }] {
      write_requirements([Credential { ..credential, caps }])
      expect run_command("r.json c.csv --on 2025-06-01")
        == refusal(1, "in the requirements: CPA: no course could ever pay it")

      later = Change { from: day("2027-01-01"), caps }
      write_requirements([Credential { ..credential, changes: [later] }])
      expect run_command("r.json c.csv --on 2025-06-01") == refusal(
        1,
        "in the requirements: CPA: in the cycle from 2027-01-01, no course could ever pay it",
      )
    }

    for payable in [
      Credential { ..online_only, caps: limits([("online", 20)]) },
      Credential { ..cpa(), formats: ["online", "live"], caps },
    ] {
      write_requirements([payable])
      result = run_command("r.json c.csv --on 2025-06-01")
      expect result.exit_code == 0 and result.stdout.contains("CPA: current\n")
    }
  })
}

test "a mistake in a change or an exception is refused, whatever the day of the report"
    with scenarios {
  (cycle, from) = (day("2026-01-01"), day("2027-01-01"))
  mistakes: List<(Credential, Text)> = [
    (
      Credential { ..cpa(), changes: [Change { from: day("2030-06-01"), hours: 1 }] },
      "in the cycle from 2031-01-01, its minimums add up to more than its hours",
    ),
    (
      Credential { ..cpa(), exceptions: [Exception { cycle, formats: some(some([])) }] },
      "in the cycle from 2026-01-01, no course could ever pay it",
    ),
    (
      Credential { ..cpa(), changes: [Change { from }, Change { from, hours: 24 }] },
      "it has two changes from 2027-01-01",
    ),
    (
      Credential { ..cpa(), exceptions: [Exception { cycle }, Exception { cycle, hours: 5 }] },
      "it has two exceptions for 2026-01-01",
    ),
    (
      Credential { ..cpa(), exceptions: [Exception { cycle: day("2026-01-02") }] },
      "no cycle begins on 2026-01-02",
    ),
    (
      Credential { ..cpa(), exceptions: [Exception { cycle, ends: day("2025-12-31") }] },
      "the cycle from 2026-01-01 ends before it begins",
    ),
    (
      Credential { ..cpa(), changes: [Change { from: day("2030-01-01"), grace_days: 3_000_000 }] },
      "in the cycle from 2030-01-01, a cycle or its grace period runs to the end of the year 9999",
    ),
  ]
  with_example(() => {
    for (entered, why) in mistakes {
      write_requirements([entered])
      for today in ["2025-06-01", "2001-01-01", "2040-01-01"] {
        expect run_command("r.json c.csv --on {today}")
          == refusal(1, "in the requirements: CPA: {why}")
      }
    }
  })
}

test "a list that's separated by commas is refused" with scenarios {
  lists: List<(Text, Text)> = [
    (`ethics,"CPA, Bar"`, "CPA, Bar"),
    (`ethics,"CFE,cpa"`, "CFE,cpa"),
    (`"ethics, tax",`, "ethics, tax"),
    (`"audit;tax, Ethics",`, "tax, Ethics"),
  ]
  with_example(() => {
    write_requirements([cpa(), Credential { ..cpa(), name: "Bar" }])
    for (cells, name) in lists {
      write_file("c.csv", "{header}2025-03-01,Forum,20,live,{cells}\n")
      expect run_command("r.json c.csv --on 2026-03-15") == refusal(
        1,
        "in the log: Forum on 2025-03-01 lists \"{name}\" as one name: separate names with ;",
      )
    }
  })
}

test "any other name may hold a comma" with scenarios {
  diverse = Credential {
    ..cpa(),
    minimums: limits([("diversity, equity", 2)]),
    subjects: ["equity"],
  }

  cases: List<(Credential, Text)> = [
    (cpa(), "ethics;wills, trusts and estates"),
    (diverse, "Diversity, equity"),
  ]
  with_example(() => {
    for (entered, subjects) in cases {
      write_requirements([entered])
      write_file("c.csv", "{header}2025-03-01,Forum,20,live,\"{subjects}\",\n")
      result = run_command("r.json c.csv --on 2026-03-15")
      expect result.exit_code == 0 and result.stdout.contains("2025-12-31: met\n")
    }
  })
}

test "a name that holds a comma isn't looked for within a longer one" with scenarios {
  with_example(() => {
    write_requirements([Credential { ..cpa(), minimums: limits([("diversity, equity", 2)]) }])
    write_file("c.csv", header + `2025-03-01,Forum,20,live,"tax, diversity, equity",`)
    result = run_command("r.json c.csv --on 2025-07-01")
    expect result.exit_code == 0 and result.stdout.ends_with("    needs 2 h in diversity, equity\n")
  })
}

test "of several lists with commas, I'm told of the first by date and title, subjects first"
    with scenarios {
  rows = """
    2025-06-01,Audit,2,live,"ethics, audit",
    2025-03-01,Tax,2,live,"tax, ethics",
    2025-03-01,Forum,0,live,"law, ethics","CPA, Bar"
    """
  with_example(() => {
    write_requirements([cpa()])
    write_file("c.csv", header + rows)
    expect run_command("r.json c.csv --on 2025-01-15") == refusal(
      1,
      `in the log: Forum on 2025-03-01 lists "law, ethics" as one name: separate names with ;`,
    )
  })
}

const subject_names: List<Text> = ["ethics", " Law", "TAX ", "art", "music"]
const credential_names: List<Text> = ["CPA", " bar", "Notary ", "pilot"]

// Returns a cell's names, in the groups that semicolons separate. Some are of the wrong kind.
fn any_groups(edit rng: random.Rng) -> List<List<Text>> {
  names = subject_names + credential_names + ["web"]
  List.filled_by(
    rng.below(3),
    _ => List.filled_by(1 + rng.below(3), _ => names[rng.below(names.size)]),
  )
}

test "commas in a list are refused if they hide one of the requirements' names, or else harmless"
    with scenarios {
  seed = each(0..world_count)
  var rng = random.new(u64(seed))
  world = World(seed)
  mentioned = json.encode(world.credentials).split('"').map(word => plain(word))

  is_subjects = rng.below(2) == 0
  kind = if is_subjects { subject_names } else { credential_names }
  groups = any_groups(edit rng)
  hiding = groups.first_where(
    group => group.size > 1 and group.any(name => kind.has(name) and mentioned.has(plain(name)))
  )

  with_example(() => {
    write_requirements(world.credentials)
    results = [",", ";"].map(separator => {
      cell = "\"{groups.map(group => group.join(separator)).join(";")}\""
      cells = if is_subjects { "{cell}," } else { "ethics,{cell}" }
      write_file("c.csv", "{header}{world.today},Forum,1,live,{cells}\n")
      run_command("r.json c.csv --on {world.today}")
    })

    expect results[1].exit_code == 0
    if hiding is some(group) {
      expect results[0].exit_code == 1 and results[0].stdout == ""
      expect results[0].stderr.contains("Forum on {world.today} lists \"{group.join(",").trim()}\"")
    } else {
      expect results[0] == results[1]
    }
  })
}

test "two rows of a course that would serve one credential are refused" with scenarios {
  cells: List<(Text, Text)> = [
    ("CPA", "CPA"),
    ("", ""),
    ("CPA;Bar", "bar; cpa"),
    ("CPA;CPA", "C\u{200b}PA;"),

    // These differ, but CPA would count the forum twice.
    ("CPA;Bar", "CPA"),
    ("CPA;Bar", "CFE;CPA"),
    ("", "CPA"),

    // No row wins, though the requirements have no CFE.
    ("CPA;CFE", "Bar;CFE"),
  ]
  with_example(() => {
    for (one, other) in cells {
      tax = "2025-03-01,Tax forum,6,live,tax,{one}\n"
      law = "2025-03-01,Tax forum,5,live,law,{other}\n"
      for rows in [tax + law, law + tax] {
        write_file("c.csv", "{header}{rows}")
        expect run_command("r.json c.csv --on 2025-06-01")
          == refusal(1, "in the log: Tax forum is logged twice on 2025-03-01")
      }
    }
  })
}

// A log with 10 hours of tax under each title, on one day. The titles are CSV cells.
fn titled(titles: [Text]) -> Text {
  header + titles.map(title => "2025-03-01,{title},10,live,tax,\n").join("")
}

test "a row that's pasted in again is refused, even with its quotes curled" with scenarios {
  titles: List<(Text, Text)> = [
    ("Auditor's duties", "Auditor’s duties"),
    (`"The ""new"" rules"`, "The “new” rules"),
  ]
  with_example(() => {
    write_requirements([Credential { ..cpa(), minimums: Map() }])
    for (straight, curly) in titles {
      write_file("c.csv", titled([straight, curly]))
      expect run_command("r.json c.csv --on 2026-03-15")
        == refusal(1, "in the log: {curly} is logged twice on 2025-03-01")
    }

    write_file("c.csv", titled(["Auditor's duties", "Auditors duties"]))
    expect run_command("r.json c.csv --on 2026-03-15").stdout.contains("2025-12-31: met\n")
  })
}

test "two ditto marks make one quoted cell, which swallows a row" with scenarios {
  log = """
    date,title,hours,format,subjects,credentials,notes
    2025-03-01,Ethics,2,live,ethics,,"
    2025-06-01,Tax,18,live,tax,,"
    """
  stdout = """
    As of 2025-07-01

    CPA: current
      2025-01-01 to 2025-12-31: in progress
        needs 18 h in any subject
        - 2025-03-01 Ethics (live): 2 h earned toward ethics

    """
  with_example(() => {
    write_requirements([cpa()])
    write_file("c.csv", log)
    expect run_command("r.json c.csv --on 2025-07-01 --details") == CommandResult { stdout }
  })
}

test "a subject meets its minimum, even with its apostrophe curled" with scenarios {
  with_example(() => {
    write_requirements([Credential { ..cpa(), minimums: limits([("lawyers' ethics", 2)]) }])
    write_file("c.csv", "{header}2025-03-01,Forum,20,live,lawyers’ ethics,\n")
    expect run_command("r.json c.csv --on 2026-03-15").stdout.contains("2025-12-31: met\n")
  })
}

test "a cycle that needs something says which subjects and formats it accepts" with scenarios {
  change = Change { from: day("2026-01-01"), subjects: some(none), formats: ["online", "live"] }
  credential = Credential {
    ..cpa(),
    subjects: ["tax", "Audit"],
    formats: ["live"],
    changes: [change],
  }

  stdout = """
    As of 2026-01-05

    CPA: in grace
      2025-01-01 to 2025-12-31: short, in grace through 2026-03-01
        requires 20 h, with 2 h in ethics
        needs 2 h in any accepted subject
        subjects accepted: Audit, ethics, tax
        formats accepted: live
      2026-01-01 to 2026-12-31: in progress
        requires 20 h, with 2 h in ethics
        needs 2 h in ethics, 18 h in any subject
        formats accepted: live, online
        check again whenever you log more: an older cycle may take it

    """
  with_example(() => {
    write_requirements([credential])
    write_file("c.csv", "{header}2025-03-01,Ethics,2,live,ethics,\n2025-06-01,Tax,16,live,tax,\n")
    expect run_command("r.json c.csv --on 2026-01-05") == CommandResult { stdout }
  })
}

test "a format that's accepted by its cap is listed, ahead of the room under it" with scenarios {
  credential = Credential {
    ..cpa(),
    minimums: limits([("ethics", 4)]),
    caps: limits([("online", 2)]),
    formats: ["live"],
  }

  rows = """
    2025-03-01,Webinar,2,online,tax,
    2025-06-01,Tax,14,live,tax,
    2026-01-10,Conflicts,4,online,ethics,
    """
  stdout = """
    As of 2026-01-25

    CPA: in grace
      2025-01-01 to 2025-12-31: short, in grace through 2026-03-01
        needs 2 h in ethics, 2 h in any subject
        formats accepted: live, online
        room under caps: 0 h online
      2026-01-01 to 2026-12-31: in progress
        needs 2 h in ethics, 16 h in any subject
        formats accepted: live, online
        room under caps: 0 h online
        check again whenever you log more: an older cycle may take it

    """
  with_example(() => {
    write_requirements([credential])
    write_file("c.csv", header + rows)
    expect run_command("r.json c.csv --on 2026-01-25") == CommandResult { stdout }
  })
}
