import sim
import tasks
import ./samples { course, yearly }

fn credit(position: Size, subject: Name?, hours: Hours) -> Credit {
  Credit { course: position, subject, hours, basis: :earned }
}

test "what's needed is listed by subject, and adds up to what the total lacks" {
  rules = Rules(yearly(10, [("ethics", 2), ("law", 3)]).terms())
  expect needs(rules, [credit(0, "ethics", 0.5), credit(1, "law", 3), credit(1, none, 1)])
    == [Need { subject: "ethics", hours: 1.5 }, Need { subject: none, hours: 4 }]
}

test "a surplus doesn't excuse a minimum" {
  rules = Rules(yearly(10, [("ethics", 2)]).terms())
  expect needs(rules, [credit(0, none, 500)]) == [Need { subject: "ethics", hours: 2 }]
  expect needs(rules, [credit(0, none, 8), credit(1, "ethics", 2)]).is_empty()
}

test "spending takes hours from each course" {
  var unspent: List<Hours> = [5, 3]
  spend(edit unspent, [credit(0, "ethics", 2), credit(0, none, 2.5)])
  expect unspent == [0.5, 3]
}

test "spending an hour twice panics" {
  sim.allow_panics(1)
  expect tasks.isolated(() => {
    var unspent: List<Hours> = [5]
    spend(edit unspent, [credit(0, "ethics", 3), credit(0, none, 2.01)])
    unspent
  }) fails tasks.StopReport { .. }
}

test "credits over a cap panic, even carried ones" {
  caps = [Cap { format: "web", hours: 4 }]
  log = CourseLog([course("2020-05-01", 9, "tax", "Web")])
  fitting = Credit { ..credit(0, none, 4), basis: each(Basis.all) }
  expect room_under_caps(caps, log, [fitting]) == [Cap { format: "web", hours: 0 }]

  sim.allow_panics(1)
  over = Credit { ..fitting, hours: 4.01 }
  expect tasks.isolated(() => room_under_caps(caps, log, [over])) fails tasks.StopReport { .. }
}
