fn answer(id: Str, start: clock.Minute, end: clock.Minute) -> Answer {
  Answer { id, span: Span { start, end }, task: Task { matter: "ACME-1", name: "" } }
}

test "answers may touch but not overlap, and withdrawing one frees its time" {
  var sheet = Sheet()
  sheet.settle(answer("a", 60, 90))
  sheet.settle(answer("b", 90, 100))
  sheet.settle(answer("c", 50, 60))
  expect sheet.settle(answer("d", 99, 120)) fails :already_settled
  expect sheet.settle(answer("d", 0, 200)) fails :already_settled

  expect sheet.withdraw("b").span.start == 90
  expect sheet.withdraw("b") fails :no_such_answer
  sheet.settle(answer("d", 99, 120))
  expect sheet.answers.map(kept => kept.span.start) == [60, 50, 99]
}

test "a confirmed task can't gain or lose a fragment until it's recalled" {
  var sheet = Sheet()
  task = Task { matter: "ACME-1", name: "" }
  expect sheet.confirm(task, "e", 6) fails :nothing_to_bill
  sheet.settle(answer("a", 0, 2))
  expect sheet.confirm(task, "e", 6) == Charge { worked: 2, rounding: 4, increment: 6 }

  expect sheet.confirm(task, "f", 6) fails :already_confirmed
  expect sheet.settle(answer("b", 10, 13)) fails :already_confirmed
  expect sheet.withdraw("a") fails :already_confirmed
  sheet.settle(Answer { ..answer("c", 20, 30), task: none })

  expect not sheet.recall("f") and sheet.recall("e")
  sheet.settle(answer("b", 10, 13))
  expect sheet.confirm(task, "f", 6) == Charge { worked: 5, rounding: 1, increment: 6 }
}
