import ./samples { yearly }

fn credit(course: Size, subject: Name?, hours: Hours) -> Credit {
  Credit { course, subject, hours, basis: :earned }
}

test "what's needed is listed by subject, and adds up to what the total lacks" {
  rules = Rules(yearly(10, [("ethics", 2), ("law", 3)]))
  expect needs(rules, [credit(0, "ethics", 0.5), credit(1, "law", 3), credit(1, none, 1)])
    == [Need { subject: "ethics", hours: 1.5 }, Need { subject: none, hours: 4 }]
}

test "a surplus doesn't excuse a minimum" {
  rules = Rules(yearly(10, [("ethics", 2)]))
  expect needs(rules, [credit(0, none, 500)]) == [Need { subject: "ethics", hours: 2 }]
  expect needs(rules, [credit(0, none, 8), credit(1, "ethics", 2)]).is_empty()
}

test "spending takes hours from each course" {
  var unspent: List<Hours> = [5, 3]
  spend(edit unspent, [credit(0, "ethics", 2), credit(0, none, 2.5)])
  expect unspent == [0.5, 3]
}
