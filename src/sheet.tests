fn answer(id: Str, start: clock.Minute, end: clock.Minute) -> Answer {
  Answer { id, span: Span { start, end }, task: Task { matter: "ACME-1", name: "" } }
}

test "answers may touch but not overlap, and withdrawing one frees its time" {
  var sheet = Sheet()
  sheet.settle(answer("a", 60, 90))
  sheet.settle(answer("b", 90, 100))
  sheet.settle(answer("c", 50, 60))
  expect sheet.settle(answer("d", 99, 120)) fails :already_settled
  expect sheet.settle(answer("d", 0, 200)) fails :already_settled

  expect sheet.withdraw("b").span.start == 90
  expect sheet.withdraw("b") fails :no_such_answer
  sheet.settle(answer("d", 99, 120))
  expect sheet.answers.map(kept => kept.span.start) == [60, 50, 99]
}

test "a confirmed task can't gain or lose a fragment until it's recalled" {
  var sheet = Sheet()
  task = Task { matter: "ACME-1", name: "" }
  expect sheet.confirm(task, "e", 6) fails :nothing_to_bill
  sheet.settle(answer("a", 0, 2))
  expect sheet.confirm(task, "e", 6) == Charge { worked: 2, rounding: 4, increment: 6 }

  expect sheet.confirm(task, "f", 6) fails :already_confirmed
  expect sheet.settle(answer("b", 10, 13)) fails :already_confirmed
  expect sheet.withdraw("a") fails :already_confirmed
  sheet.settle(Answer { ..answer("c", 20, 30), task: none })

  expect not sheet.recall("f") and sheet.recall("e")
  sheet.settle(answer("b", 10, 13))
  expect sheet.confirm(task, "f", 6) == Charge { worked: 5, rounding: 1, increment: 6 }
}

fn spelled(name: Str) -> Task { Task { matter: "ACME-1", name } }

fn outline(sheet: Sheet) -> List<Text> {
  sheet.lines().map(line => {
    "{line.task.name} {line.entry_id else "draft"} {line.fragments.map(each => each.id).join("")}"
  })
}

test "an entry that an earlier release made for one spelling stays as it is, until it's recalled" {
  (straight, curly) = (spelled("client's"), spelled("client’s"))
  (billed, left) = each((straight, curly), (curly, straight))
  var sheet = Sheet {
    answers: [
      Answer { ..answer("a", 0, 2), task: billed },
      Answer { ..answer("b", 5, 7), task: left },
    ],
    confirmed: [Confirmation { task: billed, entry_id: "e", worked: 2 }],
  }

  expect outline(sheet) == ["{billed.name} e a", "client's draft b"]
  expect sheet.confirm(straight, "f", 6) fails :already_confirmed
  expect sheet.settle(Answer { ..answer("c", 9, 10), task: straight }) fails :already_confirmed
  expect sheet.withdraw("a") fails :already_confirmed
  var without_draft = copy sheet
  expect without_draft.withdraw("b") succeeds

  expect sheet.recall("e") and outline(sheet) == ["client's draft ab"]
  expect sheet.confirm(straight, "f", 6) == Charge { worked: 4, rounding: 2, increment: 6 }
  expect outline(sheet) == ["client's f ab"]
}

// Whatever name she may give a task, the one that's shown for it is accepted, and is the same task.
fn expect_round_trip(typed: Str) {
  name = TaskName.of(copy typed) else panic("a name of up to 200 bytes is accepted")
  task = task_named("M", name)
  expect TaskName.of(task.name).map(shown => task_named("M", shown)) == task
}

test "a task is found by the name that's shown for it" (typed: Text) {
  expect_round_trip(typed.first_bytes(200))
}

test "that holds for the longest name in each character" {
  for code in 0..=0x10ffff {
    c = Char.of(u32(code)) else continue
    if task_named("M", "{c}").name != "{c}" { expect_round_trip("{c}".repeat(200 / c.utf8_size())) }
  }
}

expect TaskName.of("é".repeat(200)) is not none
expect TaskName.of("é".repeat(201)) is none
