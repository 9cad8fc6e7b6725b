// Whatever name she may give a task, the one that's shown for it is accepted, and is the same task.
fn expect_round_trip(typed: Str) {
  name = TaskName.of(copy typed) else panic("a name of up to 200 bytes is accepted")
  task = task_named("M", name)
  expect TaskName.of(task.name).map(shown => task_named("M", shown)) == task
}

test "a task is found by the name that's shown for it" (typed: Text) {
  expect_round_trip(typed.first_bytes(200))
}

test "that holds for the longest name in each character" {
  for code in 0..=0x10ffff {
    c = Char.of(u32(code)) else continue
    if task_named("M", "{c}").name != "{c}" { expect_round_trip("{c}".repeat(200 / c.utf8_size())) }
  }
}

expect TaskName.of("é".repeat(200)) is not none
expect TaskName.of("é".repeat(201)) is none
