import ./samples { yearly }

test "the minimums are part of the total" {
  expect Rules(yearly(10, [("ethics", 2.5), ("law", 3)]).terms()).elective == 4.5
  expect Rules(yearly(10, [("ethics", 10)]).terms()).elective == 0
  expect Rules(yearly(10, [("ethics", 7.01), ("law", 3)]).terms()) fails :minimums_above_total
}

test "a subject or a format can't be given twice, however it's spelled" {
  expect Rules(yearly(10, [("ethics", 1), ("Ethics", 2)]).terms()) fails :repeated_subject("Ethics")
  expect Rules(yearly(10, caps: [("web", 1), ("web ", 2)]).terms()) fails :repeated_format("web ")
}
