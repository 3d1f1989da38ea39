import ./samples { yearly }

test "the minimums are part of the total" {
  expect Rules(yearly(10, [("ethics", 2.5), ("law", 3)])).elective == 4.5
  expect Rules(yearly(10, [("ethics", 10)])).elective == 0
  expect Rules(yearly(10, [("ethics", 7.01), ("law", 3)])) fails :minimums_above_total
}

test "a subject or a format can't be given twice, however it's spelled" {
  expect Rules(yearly(10, [("ethics", 1), ("Ethics", 2)])) fails :repeated_subject("Ethics")
  expect Rules(yearly(10, caps: [("web", 1), ("web ", 2)])) fails :repeated_format("web ")
}
