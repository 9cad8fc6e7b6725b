// Giving and undoing many answers together.
import tasks
import server/scenarios { kill }
import ./firm { hire_lawyer, in_firm, log_in, plain_firm }
import ./replies { all_seen, refusal }
import ./requests { answer, confirm, dated, send_batch, submit_lease_morning, tuesday }

test "a batch saves its answers in order, on any days, and they teach as any do" with scenarios {
  in_firm(plain_firm, (ann, _) => {
    submit_lease_morning(ann)
    _ = answer(ann, "10:03", "10:33", "BIRCH-1")
    saved = send_batch(ann, [
      dated("10:00", "10:03", ""),
      dated("22T09:00", "22T09:10", "BIRCH-1"),
      dated("09:00", "09:40", "ACME-1", "Draft  Lease"),
    ])
    expect saved.status() == 201 and saved.int_at("answers.size") == 3
    expect saved.text_at("answers.2.task") == "draft lease"
    expect saved.text_at("answers.2.batch") == saved.text_at("id")

    day = ann.get(tuesday)
    expect day.json_at("stretches.0.answer") == saved.json_at("answers.2")
    expect day.json_at("stretches.3.answer") == saved.json_at("answers.0")
    expect ann.get("/days/2027-02-22").json_at("stretches.0.answer") == saved.json_at("answers.1")
    expect not day.json_at("stretches.4.answer").contains("batch")
    expect day.json_at("stretches.2.guesses") == `[{"matter":"ACME-1","confidence":80}]`
  })
}

test "a batch with a refused answer saves none, and says which was the first" with scenarios {
  in_firm(plain_firm, (ann, _) => {
    submit_lease_morning(ann)
    _ = answer(ann, "08:00", "08:10", "ACME-1", "billed")
    _ = confirm(ann, "ACME-1", 10, "Advice", "billed")
    before = ann.get(tuesday).body
    good = [dated("09:00", "09:40", "ACME-1"), dated("10:03", "10:33", "BIRCH-1")]
    free = dated("09:46", "10:00", "ACME-1")
    future = `{"date":"2027-03-02","start":"2027-03-02T15:00:00Z","end":"2027-03-02T16:00:00Z","matter":"12"}`
    for (bad, expected) in [
      (dated("09:30", "09:35", "BIRCH-1"), "409 already_settled"),
      (dated("09:30", "09:50", "BIRCH-1"), "409 already_settled"),
      (dated("09:40", "09:50", "ACME-1", "Billed"), "409 already_confirmed"),
      (dated("09:40", "09:50", "ACME-1"), "409 several_stretches"),
      (copy future, "409 not_over"),
      (dated("09:30", "09:35", "NOPE"), "400 unknown_matter"),
      (dated("09:46", "24T09:00", "ACME-1"), "400 bad_times"),
      (dated("09:46", "10:00", "ACME-1", "x".repeat(201)), "400 bad_request"),
      (free.replace("false", "true"), "400 bad_request"),
      (free.replace("date", "day"), "400 bad_request"),
      (free.replace("task", "tusk"), "400 unknown_name"),
      ("null", "400 bad_request"),
    ] {
      expect refusal(send_batch(ann, good + [bad, "\{}"])) == "{expected} at 2"
    }

    for size in [0, 501] {
      expect send_batch(ann, List.filled(size, free)).status() == 400
    }

    for other in [log_in("clerk"), log_in("boss")] {
      expect send_batch(other, good).status() == 403
    }

    expect ann.get(tuesday).body == before
  })
}

test "when two batches race for a minute, one is saved whole and the other not at all"
    with scenarios {
  in_firm(plain_firm, (ann, _) => {
    replies = simulate(only: [], () => tasks.map_index(2, i => {
      send_batch(ann, [
        dated("2{4 + i}T09:00", "2{4 + i}T10:00", ""),
        dated("09:00", "09:0{i + 1}", ""),
      ])
    }))

    expect replies.count(reply => reply.status() == 201) == 1
    for i, reply in replies {
      expect ann.get("/days/2027-02-2{4 + i}").contains("batch") == (reply.status() == 201)
    }
  })
}

test "undoing a batch withdraws all that remain of it, or none if one is in an entry"
    with scenarios {
  in_firm(plain_firm, (ann, _) => {
    submit_lease_morning(ann)
    _ = answer(ann, "09:00", "09:40", "ACME-1", "draft lease")
    _ = send_batch(ann, [dated("10:03", "10:13", "BIRCH-1")])
    before = all_seen(ann)
    saved = send_batch(ann, [
      dated("22T09:00", "22T09:10", "BIRCH-1"),
      dated("09:46", "10:00", "ACME-1", "draft lease"),
      dated("10:00", "10:03", ""),
      dated("10:13", "10:23", "12"),
    ])

    batch = "/batches/{saved.text_at("id")}"
    entry = confirm(ann, "ACME-1", 54, "Drafting", "draft lease").text_at("confirmed.id")
    billed = all_seen(ann)
    refused = ann.delete(batch)
    expect refused.status() == 409 and refused.text_at("error") == "already_confirmed"
    expect all_seen(ann) == billed

    expect ann.delete("{tuesday}/entries/{entry}").status() == 204
    expect ann.delete("{tuesday}/answers/{saved.text_at("answers.2.id")}").status() == 204
    kill()
    scenarios.start([])
    expect hire_lawyer("bo").delete(batch).status() == 404
    for other in [log_in("clerk"), log_in("boss")] { expect other.delete(batch).status() == 403 }
    expect ann.delete(batch).status() == 204
    expect all_seen(ann) == before
    for path in [batch, "/batches/unknown"] { expect ann.delete(path).status() == 404 }
  })
}

test "a batch is gone once its last answer is, and leaves no day behind" with scenarios {
  in_firm(plain_firm, (ann, _) => {
    first = send_batch(ann, [dated("09:00", "09:10", "")])
    second = send_batch(ann, [dated("24T09:00", "24T09:10", "")])
    _ = ann.delete("{tuesday}/answers/{first.text_at("answers.0.id")}")
    expect ann.delete("/batches/{first.text_at("id")}").status() == 404
    expect ann.delete("/batches/{second.text_at("id")}").status() == 204
    expect ann.put("/time-zone", `{"name":"UTC"}`).status() == 200
  })
}

test "when an undo races with a confirmation, just one of them succeeds" with scenarios {
  in_firm(plain_firm, (ann, _) => {
    id = send_batch(ann, [dated("09:00", "09:10", "ACME-1")]).text_at("id")
    statuses = simulate(only: [], () => tasks.map_index(2, i => {
      if i == 0 {
        ann.delete("/batches/{id}").status()
      } else {
        confirm(ann, "ACME-1", 10, "Advice").status()
      }
    }))

    expect statuses == [204, 409] or statuses == [409, 201]
    expect log_in("clerk").get("/entries").contains("Advice") == ann.get(tuesday).contains(id)
  })
}
