fn answer(id: Str, start: clock.Minute, end: clock.Minute) -> Answer {
  Answer { id, span: Span { start, end }, task: Task { matter: "ACME-1", name: "" } }
}

test "answers may touch but not overlap, and withdrawing one frees its time" {
  var sheet = Sheet()
  sheet.settle(answer("a", 60, 90))
  sheet.settle(answer("b", 90, 100))
  sheet.settle(answer("c", 50, 60))
  expect sheet.settle(answer("d", 99, 120)) fails :already_settled
  expect sheet.settle(answer("d", 0, 200)) fails :already_settled

  expect sheet.withdraw("b").span.start == 90
  expect sheet.withdraw("b") fails :no_such_answer
  sheet.settle(answer("d", 99, 120))
  expect sheet.answers.map(kept => kept.span.start) == [60, 50, 99]
}
