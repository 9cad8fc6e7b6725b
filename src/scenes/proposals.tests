// Which likely stretches are proposed or held, and under which task.
import json
import server/scenarios { TestClient, wait }
import ./firm { in_firm, log_in, plain_firm }
import ./replies { all_seen, asked, column, proposed, refusal, time_json }
import ./requests {
  answer, at, call_with, confirm, edit_of, meeting_with, proposed_this_week, send_back, submit,
  submit_lease_morning, trial, tuesday,
}

test "she sends her proposals back as a batch, and nothing reaches billing" with scenarios {
  in_firm(plain_firm, (ann, _) => {
    submit_lease_morning(ann)
    _ = answer(ann, "09:00", "09:40", "ACME-1", "draft lease")
    before = all_seen(ann)
    expect proposed(ann) == ["09:46-10:00 ACME-1 draft lease", "10:00-10:03 not billable"]
    proposals = ann.get(proposed_this_week)
    expect proposals.json_at("more") == "false" and proposals.json_at("held") == "[]"
    expect proposals.json_at("totals")
      == `[{"date":"2027-02-23","matter":"ACME-1","task":"draft lease","minutes":14,`
        + `"pause_minutes":0,"evidence":["lease.docx"]},`
        + `{"date":"2027-02-23","matter":null,"task":"","minutes":3,"pause_minutes":3,"evidence":[]}]`
    expect all_seen(ann) == before

    expect send_back(ann, proposals).status() == 201
    sheet = ann.get("{tuesday}/entries")
    expect column(sheet, "entries", "time") == time_json(54, 0, 54, 6)
    expect log_in("clerk").get("/entries").body == `{"items":[]}`
    expect proposed(ann).is_empty()
    expect refusal(send_back(ann, proposals)) == "409 already_settled at 0"
  })
}

test "proposals that a new trace has overtaken are refused" with scenarios {
  in_firm(plain_firm, (ann, _) => {
    submit_lease_morning(ann)
    _ = answer(ann, "09:00", "09:40", "ACME-1", "draft lease")
    proposals = ann.get(proposed_this_week)
    _ = submit(ann, [call_with("Erik", "09:50", "09:52")])
    expect refusal(send_back(ann, proposals)) == "409 several_stretches at 0"
    expect ann.get(tuesday).body.count(`"answer"`) == 1
  })
}

test "a proposal takes the task of her nearest answer about the same thing" with scenarios {
  in_firm(plain_firm, (ann, _) => {
    _ = submit(ann, [
      edit_of("lease.docx", "09:00", "09:10"),
      edit_of("lease.docx", "10:00", "10:10"),
      edit_of("lease.docx", "11:00", "11:10"),
      edit_of("lease.docx", "11:30", "11:40"),
      call_with("Dana", "10:10", "10:20"),
      edit_of("ACME-1-notes.docx", "12:00", "12:10"),
      edit_of("lease.docx", "24T09:00", "24T09:10"),
    ])
    _ = answer(ann, "11:00", "11:10", "ACME-1", "revise")
    _ = answer(ann, "10:10", "10:20", "ACME-1", "phone")
    _ = answer(ann, "09:00", "09:10", "ACME-1", "draft")
    expect proposed(ann) == [
      "10:00-10:10 ACME-1 draft",
      "11:30-11:40 ACME-1 revise",
      "12:00-12:10 ACME-1",
      "09:00-09:10 ACME-1",
    ]
  })
}

test "a total adds up a day's task, with its first ten different documents and contacts"
    with scenarios {
  in_firm(plain_firm, (ann, _) => {
    _ = submit(ann, [
      edit_of("BIRCH-1 plan", "08:00", "08:10"),
      edit_of("ACME-1 Lease", "08:10", "08:20"),
      edit_of("acme-1 lease", "08:22", "08:30"),
      meeting_with(["acme-1", "+1 555 0100", "1-555-0100", "ACME-1"], "08:31", "08:40"),
      meeting_with(List.filled_by(9, i => "ACME-1 {i}"), "08:42", "09:00"),
      edit_of("ACME-1 Lease", "24T08:00", "24T08:05"),
    ])
    reply = ann.get(proposed_this_week)
    expect column(reply, "totals", "matter") == `"BIRCH-1" "ACME-1" null "ACME-1"`
    expect column(reply, "totals", "minutes") == "10 47 3 5"
    expect column(reply, "totals", "pause_minutes") == "0 2 3 0"
    first: List<Text> = ["ACME-1 Lease", "acme-1", "+1 555 0100"]
    expect reply.json_at("totals.1.evidence")
      == json.encode(first + List.filled_by(7, i => "ACME-1 {i}"))
  })
}

test "a stretch of over four hours, or of a confirmed task, is held and still asked about"
    with scenarios {
  in_firm(plain_firm, (ann, _) => {
    _ = submit(ann, [
      edit_of("ACME-1-brief.docx", "22T08:00", "22T12:01"),
      edit_of("ACME-1-brief.docx", "09:00", "10:00"),
      edit_of("ACME-1-brief.docx", "11:00", "12:00"),
      edit_of("ACME-1-brief.docx", "24T08:00", "24T12:00"),
    ])
    _ = answer(ann, "09:00", "10:00", "ACME-1")
    _ = confirm(ann, "ACME-1", 60, "Drafting")
    expect proposed(ann) == ["08:00-12:00 ACME-1"]
    expect asked(ann) == "60? 241 240 60"
    reply = ann.get(proposed_this_week)
    expect column(reply, "held", "reason") == `"too_long" "already_confirmed"`
    expect reply.json_at("held.0")
      == `{"date":"2027-02-22","start":"2027-02-22T08:00:00-05:00",`
        + `"end":"2027-02-22T12:01:00-05:00","matter":"ACME-1","reason":"too_long"}`

    // Its length is the first reason.
    _ = submit(ann, [edit_of("ACME-1-brief.docx", "12:05", "15:01")])
    expect column(ann.get(proposed_this_week), "held", "reason") == `"too_long" "too_long"`
  })
}

test "proposals are for lawyers, about at most a month, and about time that has passed"
    with scenarios {
  in_firm(plain_firm, (ann, _) => {
    for other in [log_in("clerk"), log_in("boss")] {
      expect other.get(proposed_this_week).status() == 403
    }

    expect ann.get("/proposals?first=2027-01-01&last=2027-01-31").status() == 200
    expect ann.get("/proposals?first=2027-01-01&last=2027-02-01").text_at("error") == "bad_range"
    expect ann.get("/proposals?first=2027-01-02&last=2027-01-01").text_at("error") == "bad_range"

    _ = submit(ann, [
      trial("2027-03-01T09:00:00Z", "2027-03-01T10:00:00Z"),
      trial("2027-03-01T11:00:00Z", "2027-03-01T16:00:00Z"),
    ])
    for (pause, answers, held) in [(0s, 0, 0), (1h, 1, 0), (6h, 1, 1)] {
      wait(pause)
      reply = ann.get("/proposals?first=2027-03-01&last=2027-03-01")
      expect reply.int_at("answers.size") == answers and reply.int_at("held.size") == held
    }
  })
}

// Fills the day's first minutes with traces of a minute each, every one a stretch by itself.
fn submit_minutes(lawyer: TestClient, day: Int, count: Int) {
  _ = submit(lawyer, List.filled_by(count, i => {
    edit_of("ACME-1-{i % 2}.docx", minute_of(day, i), minute_of(day, i + 1))
  }))
}

fn minute_of(day: Int, minute: Int) -> Text {
  "{day}T{(minute / 60).zero_pad(2)}:{(minute % 60).zero_pad(2)}"
}

test "the earliest 500 are proposed, and the earliest 500 held" with scenarios {
  in_firm(plain_firm, (ann, _) => {
    _ = answer(ann, "23:00", "23:10", "ACME-1")
    _ = confirm(ann, "ACME-1", 10, "Drafting")
    submit_minutes(ann, 22, 500)
    submit_minutes(ann, 23, 501)
    expect ann.get(proposed_this_week).json_at("more") == "false"

    submit_minutes(ann, 24, 1)
    reply = ann.get(proposed_this_week)
    expect reply.json_at("more") == "true"
    expect column(reply, "totals", "minutes") == "500"
    for (list, day) in [("answers", 22), ("held", 23)] {
      expect reply.int_at("{list}.size") == 500
      expect reply.text_at("{list}.499.end") == at(minute_of(day, 500))
    }

    expect send_back(ann, reply).int_at("answers.size") == 500
    expect proposed(ann) == ["00:00-00:01 ACME-1"]
  })
}
