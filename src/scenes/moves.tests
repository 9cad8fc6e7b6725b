// Moving to another time zone.
import tasks
import server/scenarios { kill, TestClient }
import ./firm { Firm, hire, hire_lawyer, in_firm, plain_firm }
import ./replies { column, guessed, outcome, time_json }
import ./requests {
  answer, answer_body, call_with, edit_of, meeting, move, send_back, set_zone, submit, trial,
  tuesday,
}

// Runs a scene for a lawyer in London, and passes it her and the billing clerk.
fn in_london(scene: fn(TestClient, TestClient)) {
  in_firm(plain_firm, (ann, clerk) => {
    expect set_zone(ann, "Europe/London").body == `{"name":"Europe/London"}`
    scene(ann, clerk)
  })
}

// Returns the city of each of those days' zones, in December 2026.
fn cities(lawyer: TestClient, dates: [Int]) -> Text {
  names = dates.map(day => lawyer.get("/days/2026-12-{day.zero_pad(2)}").text_at("time_zone"))
  names.map(name => name.cut('/').1 else name).join(" ")
}

test "she moves to Los Angeles and on to New York, and her earlier days stay in London"
    with scenarios {
  in_london((ann, clerk) => {
    _ = submit(ann, [edit_of("lease.docx", "Dec 01 09:00", "Dec 01 10:00")])
    _ = answer(ann, "Dec 01 09:00", "Dec 01 10:00", "ACME-1")
    entry = `{"matter":"ACME-1","worked_minutes":60,"description":"Revised the lease"}`
    id = ann.post("/days/2026-12-01/entries", entry).text_at("confirmed.id")
    expect clerk.post("/entries/{id}/accept", "").status() == 200
    (first, billed) = (ann.get("/days/2026-12-01").body, clerk.get("/entries?status=accepted").body)

    expect outcome(set_zone(ann, "America/Los_Angeles")) == "409 time_zone_in_use"
    expect outcome(move(ann, "America/Los_Angeles", "2026-12-01")) == "409 time_zone_in_use"
    moved = move(ann, "America/Los_Angeles", "2026-12-03")
    expect moved.status() == 200
    expect moved.body == `{"name":"America/Los_Angeles","from":"2026-12-03"}`
    expect cities(ann, [1, 2, 3]) == "London London Los_Angeles"
    expect ann.get("/days/2026-12-01").body == first
    expect clerk.get("/entries?status=accepted").body == billed

    // An edit across London's midnight is now one entry, which her answer in London has taught.
    expect submit(ann, [edit_of("lease.docx", "Dec 04 23:47", "Dec 05 00:13")]).int_at("added") == 1
    open = ann.get("/questions?first=2026-12-01&last=2026-12-31")
    expect column(open, "questions", "date") == `"2026-12-04"`
    expect open.text_at("questions.0.start") == "2026-12-04T15:47:00-08:00"
    expect open.int_at("questions.0.minutes") == 26
    expect open.json_at("questions.0.guesses") == `[{"matter":"ACME-1","confidence":80}]`
    expect send_back(ann, ann.get("/proposals?first=2026-12-04&last=2026-12-04")).status() == 201
    for _ in 0..2 {
      fourth = ann.get("/days/2026-12-04/entries")
      expect column(fourth, "entries", "time.worked_minutes") == "26"
      expect column(fourth, "entries", "time.billed_minutes") == "30"
      expect cities(ann, [1, 2, 3, 4]) == "London London Los_Angeles Los_Angeles"
      expect ann.get("/days/2026-12-01").body == first
      kill()
      scenarios.start([])
    }

    call = call_with("Dana", "2026-11-30T23:30:00Z", "Dec 01 00:30")
    expect submit(ann, [call]).int_at("added") == 2
    for date in ["2026-11-30", "2026-12-01"] {
      expect ann.get("/days/{date}").int_at("stretches.0.minutes") == 30
    }

    expect move(ann, "America/Los_Angeles", "2026-12-03").status() == 200
    expect outcome(move(ann, "America/New_York", "2026-12-04")) == "409 time_zone_in_use"
    expect move(ann, "America/New_York", "2026-12-07").status() == 200
    in_court = meeting("ACME-1 trial", "Dec 10 05:00", "Dec 11 05:00")
    expect submit(ann, [in_court]).int_at("added") == 1
    tenth = ann.get("/questions?first=2026-12-07&last=2026-12-31")
    expect column(tenth, "questions", "date") == `"2026-12-10"`
    expect tenth.int_at("questions.0.minutes") == 1_440
    expect tenth.json_at("questions.0.guesses") == "[]"
  })
}

test "a move replaces those from the same or a later date, and one zone replaces them all"
    with scenarios {
  in_london((ann, _) => {
    bo = hire_lawyer("bo")
    for lawyer in [ann, bo] {
      expect move(lawyer, "America/Los_Angeles", "2026-12-10").status() == 200
      expect move(lawyer, "Asia/Tokyo", "2026-12-20").status() == 200
    }

    expect cities(ann, [9, 10, 19, 20]) == "London Los_Angeles Los_Angeles Tokyo"
    expect move(ann, "Asia/Seoul", "2026-12-20").status() == 200
    expect cities(ann, [9, 10, 19, 20]) == "London Los_Angeles Los_Angeles Seoul"
    expect move(ann, "America/New_York", "2026-12-08").status() == 200
    expect cities(ann, [7, 8, 10, 20]) == "London New_York New_York New_York"
    expect set_zone(ann, "Europe/Paris").status() == 200
    expect cities(ann, [7, 8, 10, 20]) == "Paris Paris Paris Paris"
    expect cities(bo, [7, 8, 10, 20]) == "New_York New_York Los_Angeles Tokyo"
  })
}

test "a move needs a known zone, a real date, and a lawyer who has a zone" with scenarios {
  in_london((ann, clerk) => {
    expect outcome(move(ann, "Mars/Olympus", "2026-12-03")) == "400 unknown_time_zone"
    for from in ["2026-02-30", "", "1999-12-31", "2026-12-03T00:00:00Z"] {
      expect move(ann, "Asia/Tokyo", from).status() == 400
    }

    expect cities(ann, [2, 3]) == "London London"
    bo = hire("bo", "lawyer")
    expect outcome(move(bo, "Asia/Tokyo", "2026-12-03")) == "409 no_time_zone"
    expect outcome(bo.get("/days/2026-12-03")) == "409 no_time_zone"
    expect move(clerk, "Asia/Tokyo", "2026-12-03").status() == 403
  })
}

test "a trace or an answer stops any move from its date or before that would change a day's zone"
    with scenarios {
  in_london((ann, _) => {
    _ = move(ann, "Europe/Paris", "2026-12-03")
    _ = move(ann, "Asia/Tokyo", "2026-12-20")
    if each(true, false) {
      expect submit(ann, [edit_of("lease.docx", "Dec 10 09:00", "Dec 10 10:00")]).status() == 200
    } else {
      expect answer(ann, "Dec 10 09:00", "Dec 10 10:00", "ACME-1").status() == 201
    }

    // The last two would leave the 10th as it is, but not the 20th.
    for reply in [
      set_zone(ann, "Europe/London"),
      move(ann, "Europe/London", "2026-12-02"),
      move(ann, "Asia/Tokyo", "2026-12-10"),
      move(ann, "Europe/Paris", "2026-12-03"),
      move(ann, "Europe/Paris", "2026-12-10"),
    ] {
      expect outcome(reply) == "409 time_zone_in_use"
    }

    expect cities(ann, [2, 3, 19, 20]) == "London Paris Paris Tokyo"
    for from in ["11", "10", "03"] {
      expect move(ann, "Europe/Paris", "2026-12-{from}").status() == 200
      expect cities(ann, [2, 3, 19, 20]) == "London Paris Paris Paris"
    }

    expect outcome(move(ann, "Europe/Paris", "2026-12-02")) == "409 time_zone_in_use"
    expect move(ann, "Asia/Tokyo", "2999-12-31").status() == 200
  })
}

test "a move from the first date leaves no day in the zone before it" with scenarios {
  in_london((ann, _) => {
    expect move(ann, "Europe/Paris", "2000-01-01").status() == 200
    _ = submit(ann, [edit_of("lease.docx", "Dec 10 09:00", "Dec 10 10:00")])
    expect set_zone(ann, "Europe/Paris").status() == 200
    expect outcome(set_zone(ann, "Europe/London")) == "409 time_zone_in_use"
  })
}

test "an entry from midnight to midnight in her new zone is all-day on the day that she moves"
    with scenarios {
  in_london((ann, _) => {
    _ = move(ann, "America/Los_Angeles", "2026-12-03")
    _ = submit(ann, [trial("Dec 03 08:00", "Dec 04 08:00")])
    day = ann.get("/days/2026-12-03")
    expect column(day, "stretches", "minutes") == "1440"
    expect column(day, "stretches", "guesses") == "[]"

    // Once it gives way to another trace, it doesn't cut the day at midnight. Nor does it teach.
    _ = submit(ann, [edit_of("lease.docx", "Dec 03 17:00", "Dec 03 18:00")])
    expect column(ann.get("/days/2026-12-03"), "stretches", "minutes") == "60"
    expect answer(ann, "Dec 03 07:00", "Dec 03 09:00", "ACME-1").status() == 201
    _ = submit(ann, [call_with("Fay", "09:00", "09:10")])
    expect ann.get(tuesday).json_at("stretches.0.guesses") == "[]"
  })
}

// Runs a scene for a lawyer who moves from Los Angeles to New York on the 8th.
fn moving_east(scene: fn(TestClient)) {
  in_firm(plain_firm, (ann, _) => {
    expect set_zone(ann, "America/Los_Angeles").status() == 200
    expect move(ann, "America/New_York", "2026-12-08").status() == 200
    scene(ann)
  })
}

test "an all-day entry's first hours are all-day too, when a move puts them on the day before"
    with scenarios {
  moving_east(ann => {
    entry = trial("2026-12-08T00:00:00-05:00", "2026-12-10T00:00:00-05:00")
    expect submit(ann, [entry]).int_at("added") == 3
    for _ in 0..2 {
      reply = ann.get("/questions?first=2026-12-01&last=2026-12-31")
      expect column(reply, "questions", "date") == `"2026-12-09" "2026-12-08" "2026-12-07"`
      expect column(reply, "questions", "minutes") == "1440 1260 180"
      for day in ["07", "08", "09"] { expect guessed(ann, day) == "" }
      expect submit(ann, [entry]).int_at("added") == 0
      kill()
      scenarios.start([])
    }
  })
}

test "an all-day entry's first hours stay all-day when the move is dropped" with scenarios {
  moving_east(ann => {
    entry = meeting("ACME-1 trial", "2026-12-08T00:00:00-05:00", "2026-12-09T00:00:00-05:00")
    expect submit(ann, [entry]).int_at("added") == 2
    id = ann.get("/days/2026-12-08/traces").text_at("traces.0.id")
    expect ann.delete("/days/2026-12-08/traces/{id}").status() == 204
    expect move(ann, "America/Los_Angeles", "2026-12-08").status() == 200

    open = ann.get("/questions?first=2026-12-01&last=2026-12-31")
    expect column(open, "questions", "start") == `"2026-12-07T21:00:00-08:00"`
    expect open.int_at("questions.0.minutes") == 180 and open.json_at("questions.0.guesses") == "[]"
    expect ann.get("/proposals?first=2026-12-01&last=2026-12-31").json_at("answers") == "[]"
  })
}

test "an entry for just those hours is proposed, even beside an all-day one like it"
    with scenarios {
  moving_east(ann => {
    prep = trial("2026-12-07T21:00:00-08:00", "2026-12-08T00:00:00-08:00")
    all_day = trial("2026-12-08T00:00:00-05:00", "2026-12-09T00:00:00-05:00")
    entries: List<Text> = each([prep], [prep, all_day], [all_day, prep])
    for entry in entries { expect submit(ann, [entry]).int_at("already_known") == 0 }
    expect column(ann.get("/days/2026-12-07"), "stretches", "minutes") == "180"
    expect guessed(ann, "07") == "ACME-1 80% proposed"
  })
}

test "every minute around a move is asked about, and can be answered for on just one date"
    with scenarios {
  (home, away, wanted) = each(
    ("Europe/London", "America/Los_Angeles", "720 1920 960"),
    ("America/Los_Angeles", "Europe/London", "1200 960 1440"),
    ("Pacific/Kiritimati", "Etc/GMT+12", "2880 720"),
    ("Etc/GMT+12", "Pacific/Kiritimati", "1440 1320 840"),
  )
  in_firm(plain_firm, (ann, _) => {
    expect set_zone(ann, home).status() == 200 and move(ann, away, "2026-12-03").status() == 200
    _ = submit(ann, [edit_of("lease.docx", "Dec 02 12:00", "Dec 05 00:00")])
    in_december = "/questions?first=2026-12-01&last=2026-12-31"
    open = ann.get(in_december)
    expect open.int_at("open_minutes") == 60 * 60

    var minutes = List<Text>()
    for day in 1..=6 {
      shown = ann.get("/days/2026-12-0{day}")
      if shown.int_at("stretches.size") == 0 { continue }
      minutes.push(column(shown, "stretches", "minutes"))
      (start, end) = (shown.text_at("stretches.0.start"), shown.text_at("stretches.0.end"))
      body = answer_body(start, end, "ACME-1").finish()
      for date in 1..=6 {
        expect ann.post("/days/2026-12-0{date}/answers", body).status()
          == if date == day { 201 } else { 400 }
      }
    }

    expect minutes.join(" ") == wanted
    expect ann.get(in_december).int_at("open_minutes") == 0
  })
}

test "the hours between two midnights are proposed and billed on the day that she moves"
    with scenarios {
  in_london((ann, _) => {
    _ = submit(ann, [edit_of("lease.docx", "Dec 02 23:00", "Dec 03 00:00")])
    _ = answer(ann, "Dec 02 23:00", "Dec 03 00:00", "ACME-1")
    second = ann.get("/days/2026-12-02").body
    expect move(ann, "America/Los_Angeles", "2026-12-03").status() == 200

    again = submit(ann, [
      edit_of("lease.docx", "Dec 02 23:00", "Dec 03 00:20"),
      edit_of("lease.docx", "Dec 04 07:50", "Dec 04 08:00"),
    ])
    expect again.body == `{"added":2,"already_known":1,"too_short":0}`
    proposals = ann.get("/proposals?first=2026-12-02&last=2026-12-04")
    expect column(proposals, "answers", "start")
      == `"2026-12-02T16:00:00-08:00" "2026-12-03T23:50:00-08:00"`
    expect send_back(ann, proposals).status() == 201

    entry = `{"matter":"ACME-1","worked_minutes":30,"description":"Revised the lease"}`
    expect ann.post("/days/2026-12-03/entries", entry).int_at("time.billed_minutes") == 30
    expect ann.get("/days/2026-12-02").body == second
  })
}

test "a sitting that a move east splits is rounded on each of its two days" with scenarios {
  in_firm(Firm { ..plain_firm, zone: "America/Los_Angeles" }, (ann, _) => {
    expect move(ann, "Asia/Tokyo", "2026-12-03").status() == 200
    sitting = edit_of("ACME-1 lease.docx", "2026-12-03T16:47:00+09:00", "2026-12-03T17:13:00+09:00")
    expect submit(ann, [sitting]).int_at("added") == 2
    saved = send_back(ann, ann.get("/proposals?first=2026-12-01&last=2026-12-31"))
    expect saved.int_at("answers.size") == 2
    for day in ["02", "03"] {
      sheet = ann.get("/days/2026-12-{day}/entries")
      expect column(sheet, "entries", "time") == time_json(13, 5, 18, 6)
      expect not sheet.contains("confirmed")
    }
  })
}

test "when a move races with a trace, the trace keeps its time" with scenarios {
  in_london((ann, _) => {
    statuses = simulate(only: [], () => tasks.map_index(2, i => {
      if i == 0 {
        move(ann, "America/Los_Angeles", "2026-12-03").status()
      } else {
        submit(ann, [edit_of("lease.docx", "Dec 04 12:00", "Dec 04 13:00")]).status()
      }
    }))

    expect statuses == [200, 200] or statuses == [409, 200]
    expect ann.get("/days/2026-12-04").text_at("traces.0.start")
      == if statuses[0] == 200 { "2026-12-04T04:00:00-08:00" } else { "2026-12-04T12:00:00+00:00" }
  })
}
