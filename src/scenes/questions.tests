// Which stretches she's asked about, and in what order.
import server/scenarios { wait }
import ./firm { in_firm, plain_firm, usual_firm, utc_firm }
import ./replies { asked, column }
import ./requests { answer, at, call_with, edit_of, meeting, meeting_with, submit, this_week }

test "the week's largest doubtful stretch comes first, and an answer reorders the rest"
    with scenarios {
  in_firm(usual_firm, (ann, _) => {
    _ = submit(ann, [
      call_with("Dana", "12:00", "12:20"),
      edit_of("draft.docx", "13:00", "16:00"),
      edit_of("draft.docx", "25T09:00", "25T11:00"),
      meeting("BIRCH-1 closing", "26T09:00", "26T14:00"),
    ])
    expect asked(ann) == "180? 120? 40? 20? 300"

    first = ann.get("{this_week}&limit=1")
    expect first.int_at("questions.size") == 1 and first.int_at("open_stretches") == 5
    expect first.int_at("open_minutes") == 660
    expect first.text_at("questions.0.start") == at("13:00")
    expect first.text_at("questions.0.traces.0.document") == "draft.docx"

    _ = answer(ann, "13:00", "16:00", "ACME-1")
    expect asked(ann) == "40? 20? 300 120"
    _ = answer(ann, "12:20", "13:00", "")
    expect asked(ann) == "20? 300 120"
  })
}

test "her own address on an invitation doesn't make a meeting with a stranger likely"
    with scenarios {
  in_firm(plain_firm, (ann, _) => {
    _ = submit(ann, [
      meeting_with(["ann@firm.example", "dana@acme.example"], "09:00", "10:00"),
      meeting_with(["ann@firm.example", "erik@birch.example"], "10:00", "13:00"),
      call_with("Fay", "13:00", "13:05"),
      meeting_with(["ann@firm.example", "dana@acme.example"], "13:05", "13:35"),
    ])
    _ = answer(ann, "09:00", "10:00", "ACME-1")
    expect asked(ann) == "180? 5? 30"
    reply = ann.get(this_week)
    expect reply.json_at("questions.0.guesses") == `[{"matter":"ACME-1","confidence":74}]`
    expect reply.json_at("questions.2.guesses") == `[{"matter":"ACME-1","confidence":88}]`
  })
}

test "a short call doesn't make hours of drafting likely" with scenarios {
  in_firm(plain_firm, (ann, _) => {
    _ = submit(ann, [
      edit_of("draft.docx", "09:00", "12:00"),
      call_with("Dana", "10:00", "10:01"),
      call_with("Erik", "12:00", "12:05"),
      call_with("Dana", "12:05", "12:15"),
    ])
    _ = answer(ann, "10:00", "10:01", "BIRCH-1")
    expect asked(ann) == "119? 60? 5? 10"
    reply = ann.get(this_week)
    for i in 0..2 {
      expect reply.json_at("questions.{i}.guesses") == `[{"matter":"BIRCH-1","confidence":50}]`
    }

    expect reply.json_at("questions.3.guesses") == `[{"matter":"BIRCH-1","confidence":80}]`

    _ = answer(ann, "10:01", "12:00", "ACME-1")
    expect asked(ann) == "5? 60 10"
    expect ann.get(this_week).json_at("questions.1.guesses")
      == `[{"matter":"ACME-1","confidence":80}]`
  })
}

test "a sitting that was saved twice is as doubtful as one that was saved once" with scenarios {
  in_firm(usual_firm, (ann, _) => {
    _ = submit(ann, [
      edit_of("warehouse.docx", "13:00", "14:30"),
      edit_of("warehouse.docx", "14:30", "16:00"),
      call_with("Dana", "16:00", "16:05"),
    ])
    expect asked(ann) == "180? 5?"
  })
}

test "a sitting is one question, though its document's name changes case" with scenarios {
  in_firm(usual_firm, (ann, _) => {
    _ = submit(ann, [
      edit_of("Brief.docx", "09:00", "10:00"),
      edit_of("brief.docx", "10:00", "11:00"),
      call_with("Dana", "11:00", "12:30"),
    ])
    expect asked(ann) == "120? 90?"
    expect answer(ann, "09:00", "11:00", "ACME-1").status() == 201
  })
}

test "stretches of one size are asked about in order of time, whichever came in first"
    with scenarios {
  in_firm(usual_firm, (ann, _) => {
    for start in ["26T08", "23T11", "23T10", "22T15"] {
      _ = submit(ann, [call_with(start, "{start}:00", "{start}:30")])
    }

    // The gap between the Tuesday's two calls is as long as they are.
    reply = ann.get(this_week)
    expect List.filled_by(reply.int_at("questions.size"), i => reply.text_at("questions.{i}.start"))
      == ["22T15:00", "23T10:00", "23T10:30", "23T11:00", "26T08:00"].map(time => at(time))
  })
}

test "questions are about at most a month, and only about time that has passed" with scenarios {
  in_firm(usual_firm, (ann, _) => {
    expect ann.get("/questions?first=2027-01-01&last=2027-01-31").status() == 200
    expect ann.get("/questions?first=2027-01-01&last=2027-02-01").status() == 400
    expect ann.get("/questions?first=2027-01-02&last=2027-01-01").status() == 400

    _ = submit(ann, [
      `{"kind":"calendar","start":"2027-03-01T09:00:00Z","end":"2027-03-01T10:00:00Z"}`,
    ])
    today = "/questions?first=2027-03-01&last=2027-03-01"
    expect ann.get(today).int_at("open_stretches") == 0
    wait(1h)
    expect ann.get(today).int_at("open_stretches") == 1
  })
}

test "a question shows ten of its traces, and she can ask for 1 to 100 questions" with scenarios {
  in_firm(utc_firm, (ann, _) => {
    times = List.filled_by(13, i => "Dec 01 {(9 + i / 12).zero_pad(2)}:{(i % 12 * 5).zero_pad(2)}")
    _ = submit(ann, List.filled_by(12, i => edit_of("lease.docx", times[i], times[i + 1])))
    path = "/questions?first=2026-12-01&last=2026-12-01"
    reply = ann.get(path)
    expect column(reply, "questions", "minutes") == "60"
    expect reply.int_at("questions.0.traces.size") == 10
    expect reply.text_at("questions.0.traces.9.start") == "2026-12-01T09:45:00+00:00"
    expect ann.get("/days/2026-12-01").int_at("stretches.0.traces.size") == 12
    expect [100, 0, 101].map(limit => ann.get("{path}&limit={limit}").status()) == [200, 400, 400]
  })
}
