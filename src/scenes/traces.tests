// Submitting and deleting traces.
import time { Date }
import server/scenarios
import ../main { with_server }
import ./firm { hire, hire_lawyer, in_firm, numbered_firm, utc_firm }
import ./replies { outcome }
import ./requests { at, call_with, edit_of, meeting, submit, trace_of, tuesday }

test "traces are kept once, split at midnight, and can be deleted" with scenarios {
  with_server(() => {
    ann = hire_lawyer("ann")
    traces = [
      edit_of("lease.docx", "23:30", "24T00:20"),
      meeting("Lunch", "12:00", "13:00"),
      call_with("Dana", "09:00", "09:00"),
    ]
    expect submit(ann, traces).body == `{"added":3,"already_known":0,"too_short":1}`
    expect submit(ann, traces).body == `{"added":0,"already_known":3,"too_short":1}`

    saved = ann.get("{tuesday}/traces")
    expect saved.int_at("traces.size") == 2 and saved.text_at("traces.1.end") == at("24T00:00")
    expect ann.get("/days/2027-02-24/traces").text_at("traces.0.end") == at("24T00:20")

    lunch = "{tuesday}/traces/{saved.text_at("traces.0.id")}"
    expect hire_lawyer("bo").delete(lunch).status() == 404
    expect ann.delete(lunch).status() == 204
    expect ann.get("{tuesday}/traces").int_at("traces.size") == 1
  })
}

test "a submission with a bad trace, or too many at once, saves nothing" with scenarios {
  with_server(() => {
    ann = hire_lawyer("ann")
    expect submit(ann, [meeting("", "09:00", "10:00"), meeting("", "11:00", "10:00")]).status()
      == 400
    crowd = List.filled_by(51, i => edit_of("file {i}", "09:00", "10:00"))
    expect submit(ann, crowd).text_at("error") == "day_full"
    expect ann.get("{tuesday}/traces").int_at("traces.size") == 0
    expect submit(ann, crowd[..50]).int_at("added") == 50
  })
}

test "a submission covers at most 100 days" with scenarios {
  in_firm(utc_firm, (ann, _) => {
    dates = Date { year: 2026, month: 1, day: 1 }.through(Date { year: 2026, month: 4, day: 11 })
    calls = dates.map(date => trace_of("call", "{date}T09:00:00Z", "{date}T09:10:00Z"))
    expect outcome(submit(ann, calls)) == "400 too_many_days"
    expect ann.get("/days/2026-01-01/traces").int_at("traces.size") == 0

    accepted = submit(ann, calls[..calls.size - 1])
    expect accepted.status() == 200 and accepted.int_at("added") == 100
  })
}

test "a full day is named by its date, as the API writes dates" with scenarios {
  in_firm(numbered_firm, (ann, _) => {
    date = each("2026-01-05", "2026-10-30")
    crowd = List.filled_by(51, i => edit_of("file {i}", "{date}T09:00:00Z", "{date}T10:00:00Z"))
    reply = submit(ann, crowd)
    expect outcome(reply) == "409 day_full"
    expect reply.text_at("message") == "{date} would have over 1000 traces, or 50 at once"
  })
}

test "a lawyer sets her zone first, and keeps it once she has days" with scenarios {
  with_server(() => {
    ann = hire("ann", "lawyer")
    lunch = [meeting("Lunch", "12:00", "13:00")]
    expect submit(ann, lunch).text_at("error") == "no_time_zone"
    expect ann.put("/time-zone", `{"name":"Mars"}`).status() == 400
    expect ann.put("/time-zone", `{"name":"Europe/Paris"}`).status() == 200
    expect submit(ann, lunch).status() == 200
    expect ann.get("{tuesday}/traces").text_at("traces.0.start") == "2027-02-23T18:00:00+01:00"
    expect ann.put("/time-zone", `{"name":"Europe/Paris"}`).status() == 200
    expect ann.put("/time-zone", `{"name":"UTC"}`).status() == 409
  })
}
