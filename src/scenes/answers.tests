// Giving and withdrawing single answers.
import tasks
import server/scenarios
import ./firm { in_firm, plain_firm, usual_firm }
import ./replies { outcome }
import ./requests { answer, at, call_with, confirm, meeting, submit, submit_lease_morning, tuesday }

test "an answer settles a stretch or a part of one, until it's withdrawn" with scenarios {
  in_firm(usual_firm, (ann, _) => {
    _ = submit(ann, [meeting("Board", "14:00", "16:00"), call_with("Dana", "15:00", "15:10")])
    expect ann.get(tuesday).int_at("stretches.size") == 3
    expect answer(ann, "14:00", "16:00", "ACME-1").text_at("error") == "several_stretches"

    id = answer(ann, "14:00", "14:30", "ACME-1", " Draft  LEASE").text_at("id")
    day = ann.get(tuesday)
    expect day.int_at("stretches.size") == 4
    expect day.text_at("stretches.0.answer.task") == "draft lease"
    expect day.text_at("stretches.1.start") == at("14:30")
    expect answer(ann, "14:29", "15:00", "BIRCH-1").text_at("error") == "already_settled"

    expect ann.delete("{tuesday}/answers/{id}").status() == 204
    expect ann.delete("{tuesday}/answers/{id}").status() == 404
    expect answer(ann, "14:29", "15:00", "BIRCH-1").status() == 201
  })
}

test "time without a trace can be answered for, and a late trace doesn't unsettle it"
    with scenarios {
  in_firm(usual_firm, (ann, _) => {
    expect answer(ann, "23:00", "24T00:00", "BIRCH-1").status() == 201
    expect ann.put("/time-zone", `{"name":"UTC"}`).status() == 409
    _ = submit(ann, [call_with("Dana", "23:10", "23:20")])
    day = ann.get(tuesday)
    expect day.int_at("stretches.size") == 1 and day.int_at("stretches.0.minutes") == 60
  })
}

test "an answer needs a known matter, and whole minutes of its day that have passed"
    with scenarios {
  in_firm(usual_firm, (ann, _) => {
    expect answer(ann, "09:00", "10:00", "NOPE").text_at("error") == "unknown_matter"
    expect answer(ann, "09:00", "09:00", "ACME-1").text_at("error") == "bad_times"
    expect answer(ann, "23:00", "24T00:01", "ACME-1").text_at("error") == "bad_times"

    seconds = `{"start":"2027-02-23T14:00:00Z","end":"2027-02-23T14:01:30Z","matter":"ACME-1"}`
    expect ann.post("{tuesday}/answers", seconds).text_at("error") == "bad_times"
    no_matter = `{"start":"2027-02-23T14:00:00Z","end":"2027-02-23T15:00:00Z"}`
    expect ann.post("{tuesday}/answers", no_matter).status() == 400
    later = `{"start":"2027-03-01T08:00:00Z","end":"2027-03-01T10:00:00Z","matter":"ACME-1"}`
    expect ann.post("/days/2027-03-01/answers", later).text_at("error") == "not_over"
  })
}

test "an answer across several stretches is refused first for its time or its task" with scenarios {
  in_firm(plain_firm, (ann, _) => {
    submit_lease_morning(ann)
    _ = answer(ann, "09:00", "09:10", "ACME-1")
    _ = confirm(ann, "ACME-1", 10, "Advice")
    expect outcome(answer(ann, "09:05", "09:50", "ACME-1")) == "409 already_settled"
    expect outcome(answer(ann, "09:10", "09:50", "ACME-1")) == "409 already_confirmed"
    expect outcome(answer(ann, "09:10", "09:50", "BIRCH-1")) == "409 several_stretches"
  })
}

test "when two answers race for a minute, one client gets it" with scenarios {
  in_firm(usual_firm, (ann, _) => {
    statuses = simulate(only: [], () => tasks.map_index(2, i => {
      if i == 0 {
        answer(ann, "09:00", "10:00", "ACME-1").status()
      } else {
        answer(ann, "09:59", "11:00", "BIRCH-1").status()
      }
    }))

    expect statuses.has(201) and statuses.has(409)
    expect ann.get(tuesday).int_at("stretches.size") == 1
  })
}
