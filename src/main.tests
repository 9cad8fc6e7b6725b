// These tests run the real server on a simulated network, disk and clock.
import tasks
import server/access_test { Customer }
import server/request_search
import server/scenarios { anonymous, kill, move_clock, Reply, TestClient }
import server/two_worlds
import ./scenes/firm {
  change_password, Client, Firm, hire, hire_lawyer, in_firm, log_in, Matter, open_firm, plain_firm,
  usual_firm,
}
import ./scenes/model { Actions, Model }
import ./scenes/replies { column, guessed, outcome, time_json }
import ./scenes/requests {
  answer, answer_body, at, call_with, confirm, dated, edit_of, meeting, move, proposed_this_week,
  send_back, send_batch, set_zone, submit, this_week, trial, tuesday,
}

// Runs a scene on a new server, whose manager is "boss".
pub fn with_server(scene: fn()) {
  scenarios.run(main, settings: ["MANAGER_NAME=boss", "MANAGER_PASSWORD=boss password"], scene)
}

// ## Entries

test "a task's fragments are added before they're rounded to its client's increment"
    with scenarios {
  in_firm(usual_firm, (ann, _) => {
    _ = submit(ann, [meeting("ACME-2 hearing", "16:00", "17:00")])  // only a guess
    _ = answer(ann, "11:00", "11:02", "ACME-1", "Draft lease")
    _ = answer(ann, "09:00", "09:07", "ACME-1", "draft  lease")
    _ = answer(ann, "13:00", "13:01", "ACME-1", "DRAFT LEASE")
    _ = answer(ann, "10:00", "10:16", "BIRCH-1", "draft lease")
    _ = answer(ann, "12:00", "13:00", "")
    _ = answer(ann, "14:00", "14:06", "ACME-1", "call")

    sheet = ann.get("{tuesday}/entries")
    expect sheet.int_at("entries.size") == 3
    expect sheet.int_at("terms.ACME.min_words") == 3
    expect sheet.int_at("entries.0.fragments.size") == 3
    expect sheet.text_at("entries.0.fragments.0.end") == at("09:07")
    expect sheet.json_at("entries.0.time") == time_json(10, 2, 12, 6)  // and not 12 + 6 + 6
    expect sheet.json_at("entries.1.time") == time_json(16, 14, 30, 15)
    expect sheet.json_at("entries.2.time") == time_json(6, 0, 6, 6)
  })
}

test "an entry needs an answer, the minutes that she saw, and a description that suits the client"
    with scenarios {
  in_firm(usual_firm, (ann, _) => {
    _ = submit(ann, [meeting("ACME-1 talks", "09:00", "09:20")])
    expect confirm(ann, "ACME-1", 20, "Negotiated the lease").text_at("error") == "nothing_to_bill"
    expect confirm(ann, "NOPE", 20, "Negotiated the lease").text_at("error") == "unknown_matter"

    _ = answer(ann, "09:00", "09:20", "ACME-1")
    expect confirm(ann, "ACME-1", 24, "Negotiated the lease").text_at("error") == "minutes_differ"
    expect confirm(ann, "ACME-1", 20, "Attention to").json_at("problems")
      == `["write at least 3 words","leave out \"attention to\""]`
    expect confirm(ann, "ACME-1", 20, "Negotiated the lease").text_at("confirmed.status")
      == "waiting"
    expect confirm(ann, "ACME-1", 20, "Negotiated the lease").text_at("error")
      == "already_confirmed"
  })
}

test "invisible characters don't split a task, or get a description past its client's terms"
    with scenarios {
  in_firm(usual_firm, (ann, clerk) => {
    _ = answer(ann, "09:00", "09:01", "ACME-1", "draft lease")
    _ = answer(ann, "10:00", "10:01", "ACME-1", "draft\u{200b} lea\u{ad}se")
    for description in ["\u{200b} \u{200b} \u{200b}", "Attention\u{200b} to the file"] {
      expect confirm(ann, "ACME-1", 2, description, "draft lease").status() == 422
    }

    expect confirm(ann, "ACME-1", 2, "Drafted the lease", "draft lease").json_at("time")
      == time_json(2, 4, 6, 6)

    for phrase in ["\u{200b}", "...", ""] {
      terms = "\{\"increment_minutes\":6,\"banned_phrases\":[\"{phrase}\"]}"
      expect clerk.put("/clients/X", "\{\"name\":\"X\",\"terms\":{terms}}").status() == 400
    }
  })
}

test "a task is one entry, whether its apostrophe is straight or curly" with scenarios {
  in_firm(usual_firm, (ann, _) => {
    _ = answer(ann, "09:00", "09:02", "ACME-1", "client's lease")
    _ = answer(ann, "10:00", "10:02", "ACME-1", "client’s lease")
    sheet = ann.get("{tuesday}/entries")
    expect sheet.int_at("entries.size") == 1
    expect sheet.text_at("entries.0.task") == "client's lease"
    expect sheet.json_at("entries.0.time") == time_json(4, 2, 6, 6)

    expect confirm(ann, "ACME-1", 4, "Read the lease", "client’s lease").status() == 201
    for name in ["client's lease", "client’s lease"] {
      expect answer(ann, "11:00", "11:02", "ACME-1", name).text_at("error") == "already_confirmed"
    }
  })
}

test "the apostrophe ‘ doesn't get a description past its client's terms" with scenarios {
  in_firm(usual_firm, (ann, clerk) => {
    ban = each("client's file", "client‘s file")
    terms = "\{\"increment_minutes\":6,\"min_words\":3,\"banned_phrases\":[\"{ban}\",\"analyse\"]}"
    expect clerk.put("/clients/ACME", "\{\"name\":\"Acme\",\"terms\":{terms}}").status() == 200
    _ = answer(ann, "09:00", "10:00", "ACME-1")
    for description in [
      "client‘s lease",
      "Read client‘s file now",
      "Read client's file now",
      "Read ‘analyse’ notes now",
    ] {
      expect confirm(ann, "ACME-1", 60, description).status() == 422
    }

    expect confirm(ann, "ACME-1", 60, "Read client‘s lease now").status() == 201
    expect clerk.get("/entries").text_at("items.0.description") == "Read client‘s lease now"
  })
}

test "a long task can be added to and confirmed by the name that her timesheet shows"
    with scenarios {
  in_firm(usual_firm, (ann, _) => {
    // This has 200 bytes, and in lower case it has 201.
    expect answer(ann, "09:00", "09:05", "BIRCH-1", "İ" + "x".repeat(198)).status() == 201
    shown = ann.get("{tuesday}/entries").text_at("entries.0.task")
    expect answer(ann, "10:00", "10:05", "BIRCH-1", shown).status() == 201
    expect confirm(ann, "BIRCH-1", 10, "Review", shown).status() == 201
  })
}

test "a late fragment joins its task after a recall, and isn't rounded by itself" with scenarios {
  in_firm(usual_firm, (ann, _) => {
    first = answer(ann, "09:00", "09:05", "BIRCH-1").text_at("id")
    id = confirm(ann, "BIRCH-1", 5, "Calls").text_at("confirmed.id")
    expect answer(ann, "10:00", "10:05", "BIRCH-1").text_at("error") == "already_confirmed"
    expect ann.delete("{tuesday}/answers/{first}").text_at("error") == "already_confirmed"

    expect hire_lawyer("bo").delete("{tuesday}/entries/{id}").status() == 404
    expect ann.delete("{tuesday}/entries/{id}").status() == 204
    expect answer(ann, "10:00", "10:05", "BIRCH-1").status() == 201
    expect confirm(ann, "BIRCH-1", 10, "Calls").json_at("time") == time_json(10, 5, 15, 15)
  })
}

test "new terms apply to drafts, and not to what's been confirmed" with scenarios {
  in_firm(usual_firm, (ann, clerk) => {
    _ = answer(ann, "09:00", "09:05", "BIRCH-1")
    _ = answer(ann, "10:00", "10:05", "BIRCH-1", "research")
    _ = confirm(ann, "BIRCH-1", 5, "Calls")
    _ = clerk.put(
      "/clients/BIRCH",
      `{"name":"Birch","terms":{"increment_minutes":6,"activity_codes":["A102"]}}`,
    )

    sheet = ann.get("{tuesday}/entries")
    expect sheet.json_at("entries.0.time") == time_json(5, 10, 15, 15)
    expect sheet.json_at("entries.1.time") == time_json(5, 1, 6, 6)
    expect confirm(ann, "BIRCH-1", 5, "Research", "research").status() == 422
    coded = `{"matter":"BIRCH-1","task":"research","worked_minutes":5,"description":"Law","activity_code":"A102"}`
    expect ann.post("{tuesday}/entries", coded).text_at("confirmed.activity_code") == "A102"
  })
}

// ## Billing

test "billing gets an entry only once it's confirmed, and gets nothing else with it"
    with scenarios {
  in_firm(usual_firm, (ann, clerk) => {
    _ = submit(ann, [meeting("ACME-1 secret", "09:00", "09:20")])
    expect clerk.get("/entries").body == `{"items":[]}`
    _ = answer(ann, "09:00", "09:20", "ACME-1", "private name")
    expect clerk.get("/entries").body == `{"items":[]}`

    id = confirm(ann, "ACME-1", 20, "Negotiated the lease", "private name").text_at("confirmed.id")
    expect clerk.get("/entries").json_at("items.0").replace(id, "ID")
      == `{"id":"ID","date":"2027-02-23","lawyer":"ann","client":"ACME","matter":"ACME-1",`
        + `"description":"Negotiated the lease","time":`
        + time_json(20, 4, 24, 6)
        + `,"status":"waiting"}`

    for path in [tuesday, "{tuesday}/traces", "{tuesday}/entries", this_week] {
      expect clerk.get(path).status() == 403 and log_in("boss").get(path).status() == 403
    }

    expect answer(clerk, "10:00", "10:20", "ACME-1").status() == 403
    expect confirm(clerk, "ACME-1", 20, "Negotiated the lease").status() == 403
    expect ann.get("/entries").status() == 403
    expect ann.post("/entries/{id}/accept", "").status() == 403
  })
}

test "an accepted entry can't be recalled until billing releases it" with scenarios {
  in_firm(usual_firm, (ann, clerk) => {
    _ = answer(ann, "09:00", "09:20", "BIRCH-1")
    id = confirm(ann, "BIRCH-1", 20, "Calls").text_at("confirmed.id")
    expect clerk.post("/entries/{id}/accept", "").status() == 200
    expect clerk.get("/entries").int_at("items.size") == 0
    expect clerk.get("/entries?status=accepted").text_at("items.0.id") == id
    expect ann.delete("{tuesday}/entries/{id}").text_at("error") == "accepted"

    expect clerk.post("/entries/{id}/release", "").status() == 200
    expect ann.delete("{tuesday}/entries/{id}").status() == 204
    expect clerk.post("/entries/{id}/accept", "").status() == 404
  })
}

test "billing can list by client and date, a page at a time" with scenarios {
  in_firm(usual_firm, (ann, clerk) => {
    for day in [24, 22, 23] {
      for (matter, hour) in [("ACME-1", 10), ("BIRCH-1", 11)] {
        _ = answer(ann, "{day}T{hour}:00", "{day}T{hour}:05", matter)
        body = "\{\"matter\":\"{matter}\",\"worked_minutes\":5,\"description\":\"Read the file\"}"
        expect ann.post("/days/2027-02-{day}/entries", body).status() == 201
      }
    }

    expect clerk.get("/entries?first=2027-02-23&last=2027-02-23").int_at("items.size") == 2
    expect clerk.get("/entries?status=accepted&first=2027-02-23").int_at("items.size") == 0
    path = "/entries?client=BIRCH&limit=2"
    first = clerk.get(path)
    expect first.text_at("items.0.date") == "2027-02-22" and not first.contains("ACME")
    rest = clerk.get("{path}&cursor={first.text_at("next")}")
    expect rest.int_at("items.size") == 1 and rest.text_at("items.0.date") == "2027-02-24"
  })
}

test "when two acceptances race with a recall, just one of the three succeeds" with scenarios {
  in_firm(usual_firm, (ann, clerk) => {
    _ = answer(ann, "09:00", "09:20", "BIRCH-1")
    id = confirm(ann, "BIRCH-1", 20, "Calls").text_at("confirmed.id")
    statuses = simulate(only: [], () => tasks.map_index(3, i => {
      if i == 0 {
        ann.delete("{tuesday}/entries/{id}").status()
      } else {
        clerk.post("/entries/{id}/accept", "").status()
      }
    }))

    expect statuses.count(status => status < 300) == 1
    expect clerk.get("/entries?status=accepted").contains(id) == (statuses[0] == 409)
  })
}

// ## Moves

// Runs a scene for a lawyer in London, and passes it her and the billing clerk.
fn in_london(scene: fn(TestClient, TestClient)) {
  in_firm(plain_firm, (ann, clerk) => {
    expect set_zone(ann, "Europe/London").body == `{"name":"Europe/London"}`
    scene(ann, clerk)
  })
}

// Returns the city of each of those days' zones, in December 2026.
fn cities(lawyer: TestClient, dates: [Int]) -> Text {
  names = dates.map(day => lawyer.get("/days/2026-12-{day.zero_pad(2)}").text_at("time_zone"))
  names.map(name => name.cut('/').1 else name).join(" ")
}

test "she moves to Los Angeles and on to New York, and her earlier days stay in London"
    with scenarios {
  in_london((ann, clerk) => {
    _ = submit(ann, [edit_of("lease.docx", "Dec 01 09:00", "Dec 01 10:00")])
    _ = answer(ann, "Dec 01 09:00", "Dec 01 10:00", "ACME-1")
    entry = `{"matter":"ACME-1","worked_minutes":60,"description":"Revised the lease"}`
    id = ann.post("/days/2026-12-01/entries", entry).text_at("confirmed.id")
    expect clerk.post("/entries/{id}/accept", "").status() == 200
    (first, billed) = (ann.get("/days/2026-12-01").body, clerk.get("/entries?status=accepted").body)

    expect outcome(set_zone(ann, "America/Los_Angeles")) == "409 time_zone_in_use"
    expect outcome(move(ann, "America/Los_Angeles", "2026-12-01")) == "409 time_zone_in_use"
    moved = move(ann, "America/Los_Angeles", "2026-12-03")
    expect moved.status() == 200
    expect moved.body == `{"name":"America/Los_Angeles","from":"2026-12-03"}`
    expect cities(ann, [1, 2, 3]) == "London London Los_Angeles"
    expect ann.get("/days/2026-12-01").body == first
    expect clerk.get("/entries?status=accepted").body == billed

    // An edit across London's midnight is now one entry, which her answer in London has taught.
    expect submit(ann, [edit_of("lease.docx", "Dec 04 23:47", "Dec 05 00:13")]).int_at("added") == 1
    open = ann.get("/questions?first=2026-12-01&last=2026-12-31")
    expect column(open, "questions", "date") == `"2026-12-04"`
    expect open.text_at("questions.0.start") == "2026-12-04T15:47:00-08:00"
    expect open.int_at("questions.0.minutes") == 26
    expect open.json_at("questions.0.guesses") == `[{"matter":"ACME-1","confidence":80}]`
    expect send_back(ann, ann.get("/proposals?first=2026-12-04&last=2026-12-04")).status() == 201
    for _ in 0..2 {
      fourth = ann.get("/days/2026-12-04/entries")
      expect column(fourth, "entries", "time.worked_minutes") == "26"
      expect column(fourth, "entries", "time.billed_minutes") == "30"
      expect cities(ann, [1, 2, 3, 4]) == "London London Los_Angeles Los_Angeles"
      expect ann.get("/days/2026-12-01").body == first
      kill()
      scenarios.start([])
    }

    call = call_with("Dana", "2026-11-30T23:30:00Z", "Dec 01 00:30")
    expect submit(ann, [call]).int_at("added") == 2
    for date in ["2026-11-30", "2026-12-01"] {
      expect ann.get("/days/{date}").int_at("stretches.0.minutes") == 30
    }

    expect move(ann, "America/Los_Angeles", "2026-12-03").status() == 200
    expect outcome(move(ann, "America/New_York", "2026-12-04")) == "409 time_zone_in_use"
    expect move(ann, "America/New_York", "2026-12-07").status() == 200
    in_court = meeting("ACME-1 trial", "Dec 10 05:00", "Dec 11 05:00")
    expect submit(ann, [in_court]).int_at("added") == 1
    tenth = ann.get("/questions?first=2026-12-07&last=2026-12-31")
    expect column(tenth, "questions", "date") == `"2026-12-10"`
    expect tenth.int_at("questions.0.minutes") == 1_440
    expect tenth.json_at("questions.0.guesses") == "[]"
  })
}

test "a move replaces those from the same or a later date, and one zone replaces them all"
    with scenarios {
  in_london((ann, _) => {
    bo = hire_lawyer("bo")
    for lawyer in [ann, bo] {
      expect move(lawyer, "America/Los_Angeles", "2026-12-10").status() == 200
      expect move(lawyer, "Asia/Tokyo", "2026-12-20").status() == 200
    }

    expect cities(ann, [9, 10, 19, 20]) == "London Los_Angeles Los_Angeles Tokyo"
    expect move(ann, "Asia/Seoul", "2026-12-20").status() == 200
    expect cities(ann, [9, 10, 19, 20]) == "London Los_Angeles Los_Angeles Seoul"
    expect move(ann, "America/New_York", "2026-12-08").status() == 200
    expect cities(ann, [7, 8, 10, 20]) == "London New_York New_York New_York"
    expect set_zone(ann, "Europe/Paris").status() == 200
    expect cities(ann, [7, 8, 10, 20]) == "Paris Paris Paris Paris"
    expect cities(bo, [7, 8, 10, 20]) == "New_York New_York Los_Angeles Tokyo"
  })
}

test "a move needs a known zone, a real date, and a lawyer who has a zone" with scenarios {
  in_london((ann, clerk) => {
    expect outcome(move(ann, "Mars/Olympus", "2026-12-03")) == "400 unknown_time_zone"
    for from in ["2026-02-30", "", "1999-12-31", "2026-12-03T00:00:00Z"] {
      expect move(ann, "Asia/Tokyo", from).status() == 400
    }

    expect cities(ann, [2, 3]) == "London London"
    bo = hire("bo", "lawyer")
    expect outcome(move(bo, "Asia/Tokyo", "2026-12-03")) == "409 no_time_zone"
    expect outcome(bo.get("/days/2026-12-03")) == "409 no_time_zone"
    expect move(clerk, "Asia/Tokyo", "2026-12-03").status() == 403
  })
}

test "a trace or an answer stops any move from its date or before that would change a day's zone"
    with scenarios {
  in_london((ann, _) => {
    _ = move(ann, "Europe/Paris", "2026-12-03")
    _ = move(ann, "Asia/Tokyo", "2026-12-20")
    if each(true, false) {
      expect submit(ann, [edit_of("lease.docx", "Dec 10 09:00", "Dec 10 10:00")]).status() == 200
    } else {
      expect answer(ann, "Dec 10 09:00", "Dec 10 10:00", "ACME-1").status() == 201
    }

    // The last two would leave the 10th as it is, but not the 20th.
    for reply in [
      set_zone(ann, "Europe/London"),
      move(ann, "Europe/London", "2026-12-02"),
      move(ann, "Asia/Tokyo", "2026-12-10"),
      move(ann, "Europe/Paris", "2026-12-03"),
      move(ann, "Europe/Paris", "2026-12-10"),
    ] {
      expect outcome(reply) == "409 time_zone_in_use"
    }

    expect cities(ann, [2, 3, 19, 20]) == "London Paris Paris Tokyo"
    for from in ["11", "10", "03"] {
      expect move(ann, "Europe/Paris", "2026-12-{from}").status() == 200
      expect cities(ann, [2, 3, 19, 20]) == "London Paris Paris Paris"
    }

    expect outcome(move(ann, "Europe/Paris", "2026-12-02")) == "409 time_zone_in_use"
    expect move(ann, "Asia/Tokyo", "2999-12-31").status() == 200
  })
}

test "a move from the first date leaves no day in the zone before it" with scenarios {
  in_london((ann, _) => {
    expect move(ann, "Europe/Paris", "2000-01-01").status() == 200
    _ = submit(ann, [edit_of("lease.docx", "Dec 10 09:00", "Dec 10 10:00")])
    expect set_zone(ann, "Europe/Paris").status() == 200
    expect outcome(set_zone(ann, "Europe/London")) == "409 time_zone_in_use"
  })
}

test "an entry from midnight to midnight in her new zone is all-day on the day that she moves"
    with scenarios {
  in_london((ann, _) => {
    _ = move(ann, "America/Los_Angeles", "2026-12-03")
    _ = submit(ann, [trial("Dec 03 08:00", "Dec 04 08:00")])
    day = ann.get("/days/2026-12-03")
    expect column(day, "stretches", "minutes") == "1440"
    expect column(day, "stretches", "guesses") == "[]"

    // Once it gives way to another trace, it doesn't cut the day at midnight. Nor does it teach.
    _ = submit(ann, [edit_of("lease.docx", "Dec 03 17:00", "Dec 03 18:00")])
    expect column(ann.get("/days/2026-12-03"), "stretches", "minutes") == "60"
    expect answer(ann, "Dec 03 07:00", "Dec 03 09:00", "ACME-1").status() == 201
    _ = submit(ann, [call_with("Fay", "09:00", "09:10")])
    expect ann.get(tuesday).json_at("stretches.0.guesses") == "[]"
  })
}

// Runs a scene for a lawyer who moves from Los Angeles to New York on the 8th.
fn moving_east(scene: fn(TestClient)) {
  in_firm(plain_firm, (ann, _) => {
    expect set_zone(ann, "America/Los_Angeles").status() == 200
    expect move(ann, "America/New_York", "2026-12-08").status() == 200
    scene(ann)
  })
}

test "an all-day entry's first hours are all-day too, when a move puts them on the day before"
    with scenarios {
  moving_east(ann => {
    entry = trial("2026-12-08T00:00:00-05:00", "2026-12-10T00:00:00-05:00")
    expect submit(ann, [entry]).int_at("added") == 3
    for _ in 0..2 {
      reply = ann.get("/questions?first=2026-12-01&last=2026-12-31")
      expect column(reply, "questions", "date") == `"2026-12-09" "2026-12-08" "2026-12-07"`
      expect column(reply, "questions", "minutes") == "1440 1260 180"
      for day in ["07", "08", "09"] { expect guessed(ann, day) == "" }
      expect submit(ann, [entry]).int_at("added") == 0
      kill()
      scenarios.start([])
    }
  })
}

test "an entry for just those hours is proposed, even beside an all-day one like it"
    with scenarios {
  moving_east(ann => {
    prep = trial("2026-12-07T21:00:00-08:00", "2026-12-08T00:00:00-08:00")
    all_day = trial("2026-12-08T00:00:00-05:00", "2026-12-09T00:00:00-05:00")
    entries: List<Text> = each([prep], [prep, all_day], [all_day, prep])
    for entry in entries { expect submit(ann, [entry]).int_at("already_known") == 0 }
    expect column(ann.get("/days/2026-12-07"), "stretches", "minutes") == "180"
    expect guessed(ann, "07") == "ACME-1 80% proposed"
  })
}

test "every minute around a move is asked about, and can be answered for on just one date"
    with scenarios {
  (home, away, wanted) = each(
    ("Europe/London", "America/Los_Angeles", "720 1920 960"),
    ("America/Los_Angeles", "Europe/London", "1200 960 1440"),
    ("Pacific/Kiritimati", "Etc/GMT+12", "2880 720"),
    ("Etc/GMT+12", "Pacific/Kiritimati", "1440 1320 840"),
  )
  in_firm(plain_firm, (ann, _) => {
    expect set_zone(ann, home).status() == 200 and move(ann, away, "2026-12-03").status() == 200
    _ = submit(ann, [edit_of("lease.docx", "Dec 02 12:00", "Dec 05 00:00")])
    in_december = "/questions?first=2026-12-01&last=2026-12-31"
    open = ann.get(in_december)
    expect open.int_at("open_minutes") == 60 * 60

    var minutes = List<Text>()
    for day in 1..=6 {
      shown = ann.get("/days/2026-12-0{day}")
      if shown.int_at("stretches.size") == 0 { continue }
      minutes.push(column(shown, "stretches", "minutes"))
      (start, end) = (shown.text_at("stretches.0.start"), shown.text_at("stretches.0.end"))
      body = answer_body(start, end, "ACME-1").finish()
      for date in 1..=6 {
        expect ann.post("/days/2026-12-0{date}/answers", body).status()
          == if date == day { 201 } else { 400 }
      }
    }

    expect minutes.join(" ") == wanted
    expect ann.get(in_december).int_at("open_minutes") == 0
  })
}

test "the hours between two midnights are proposed and billed on the day that she moves"
    with scenarios {
  in_london((ann, _) => {
    _ = submit(ann, [edit_of("lease.docx", "Dec 02 23:00", "Dec 03 00:00")])
    _ = answer(ann, "Dec 02 23:00", "Dec 03 00:00", "ACME-1")
    second = ann.get("/days/2026-12-02").body
    expect move(ann, "America/Los_Angeles", "2026-12-03").status() == 200

    again = submit(ann, [
      edit_of("lease.docx", "Dec 02 23:00", "Dec 03 00:20"),
      edit_of("lease.docx", "Dec 04 07:50", "Dec 04 08:00"),
    ])
    expect again.body == `{"added":2,"already_known":1,"too_short":0}`
    proposals = ann.get("/proposals?first=2026-12-02&last=2026-12-04")
    expect column(proposals, "answers", "start")
      == `"2026-12-02T16:00:00-08:00" "2026-12-03T23:50:00-08:00"`
    expect send_back(ann, proposals).status() == 201

    entry = `{"matter":"ACME-1","worked_minutes":30,"description":"Revised the lease"}`
    expect ann.post("/days/2026-12-03/entries", entry).int_at("time.billed_minutes") == 30
    expect ann.get("/days/2026-12-02").body == second
  })
}

test "when a move races with a trace, the trace keeps its time" with scenarios {
  in_london((ann, _) => {
    statuses = simulate(only: [], () => tasks.map_index(2, i => {
      if i == 0 {
        move(ann, "America/Los_Angeles", "2026-12-03").status()
      } else {
        submit(ann, [edit_of("lease.docx", "Dec 04 12:00", "Dec 04 13:00")]).status()
      }
    }))

    expect statuses == [200, 200] or statuses == [409, 200]
    expect ann.get("/days/2026-12-04").text_at("traces.0.start")
      == if statuses[0] == 200 { "2026-12-04T04:00:00-08:00" } else { "2026-12-04T12:00:00+00:00" }
  })
}

// ## The whole server against a model

test "billing's entries and Ann's questions agree with a plain model" (actions: Actions)
    with scenarios {
  set_time_limit(5m)
  in_firm(usual_firm, (ann, clerk) => {
    var model = Model()
    for action in actions {
      model.act(ann, clerk, action)
      model.expect_entries(clerk)
      model.expect_questions(ann)
    }
  })
}

// ## Privacy and failures

// The searches below hire their own lawyers. Cedar's terms let them try an activity code.
fn before_hiring(scene: fn()) {
  cedar = Client { code: "CEDAR", terms: `{"increment_minutes":6,"activity_codes":["A106"]}` }
  with_server(() => {
    _ = open_firm(Firm {
      clients: usual_firm.clients + [cedar],
      matters: usual_firm.matters + [Matter { code: "CEDAR-1", client: "CEDAR" }],
    })

    scene()
  })
}

// Each lawyer is a customer, whose data is kept from the other lawyers. This takes her through
// every step, so that the generated requests have something to copy.
fn set_up_lawyer(name: Str) -> Customer {
  _ = change_password(hire_lawyer(name), "{name} password", "{name} password")
  (lawyer, spare, clerk) = (log_in(name), log_in(name), log_in("clerk"))
  _ = submit(lawyer, [
    meeting("{name} meeting", "09:00", "10:00"),
    edit_of("{name}.docx", "10:00", "11:00"),
    call_with("{name} contact", "11:00", "11:10"),
    edit_of("{name} BIRCH-1.docx", "24T09:00", "24T10:00"),
  ])
  _ = move(lawyer, "America/Los_Angeles", "2027-02-25")
  for path in [tuesday, "{tuesday}/traces", this_week, proposed_this_week] { _ = lawyer.get(path) }
  _ = answer(lawyer, "09:00", "10:00", "ACME-1", "{name} task")
  _ = answer(lawyer, "10:00", "10:30", "BIRCH-1")
  _ = answer(lawyer, "10:30", "11:00", "ACME-2")
  accepted = confirm(lawyer, "BIRCH-1", 30, "Drafting by {name}").text_at("confirmed.id")
  _ = clerk.post("/entries/{accepted}/accept", "")
  _ = confirm(lawyer, "ACME-2", 30, "More drafting by {name}")
  withdrawn = answer(lawyer, "11:00", "11:05", "").text_at("id")
  _ = lawyer.delete("{tuesday}/answers/{withdrawn}")
  _ = send_batch(lawyer, [dated("08:00", "08:10", "ACME-1", "{name} batch")])
  undone = send_batch(lawyer, [dated("08:10", "08:20", "")]).text_at("id")
  _ = lawyer.delete("/batches/{undone}")
  _ = answer(lawyer, "11:05", "11:10", "CEDAR-1")
  coded = `{"matter":"CEDAR-1","worked_minutes":5,"description":"Call","activity_code":"A106"}`
  recalled = lawyer.post("{tuesday}/entries", coded).text_at("confirmed.id")
  _ = lawyer.delete("{tuesday}/entries/{recalled}")
  _ = lawyer.get("{tuesday}/entries")

  Customer {
    people: [lawyer],
    staff: [log_in("boss"), clerk],
    staff_only: ["/people/*", "/entries/*", "PUT /clients/:code", "PUT /matters/:code"],
    refused: [
      (clerk, "/days/*"),
      (clerk, "/questions"),
      (clerk, "/proposals"),
      (clerk, "/traces"),
      (clerk, "/batches/*"),
    ],
    leavers: [(spare, spare.new_request("POST", "/logout", ""))],
  }
}

test "each route keeps lawyers apart" with scenarios {
  set_time_limit(5m)
  access_test.run(before_hiring, set_up_lawyer, [
    :shared_reply("GET /clients"),
    :shared_reply("GET /matters"),
  ])
}

test "no sequence of requests breaks a rule" (seed: request_search.Seed) with scenarios {
  request_search.run(before_hiring, seed, set_up_lawyer)
}

// Ann has traces and answers in only one of two worlds, and the others try every route in both.
test "nobody else can tell that Ann has traces or answers" with scenarios {
  set_time_limit(5m)
  two_worlds.run(before_hiring, worlds => {
    ann = hire_lawyer("ann")
    bo = hire_lawyer("bo")
    _ = submit(bo, [call_with("bo contact", "10:00", "10:10")])
    outsiders = [log_in("clerk"), log_in("boss"), bo, anonymous()]
    _ = worlds.secretly(owner: ann, outsiders: outsiders, () => {
      _ = submit(ann, [
        edit_of("bo.docx", "09:00", "10:00"),
        call_with("bo contact", "10:00", "10:10"),
      ])
      answer(ann, "10:00", "10:10", "ACME-1")
    })

    for outsider in outsiders { _ = confirm(outsider, "ACME-1", 10, "Call about the lease") }
    for outsider in outsiders {
      _ = send_batch(outsider, [dated("10:00", "10:05", "ACME-1")])
    }

    for outsider in outsiders {
      _ = change_password(outsider, "ann password", "a better secret")
    }

    worlds.also_get([
      tuesday,
      "{tuesday}/traces",
      "{tuesday}/entries",
      this_week,
      proposed_this_week,
    ])
  })
}

// In both worlds Ann confirms the same 20 minutes. All that's behind them differs: the traces, the
// task's name, the number of fragments, the time of day, and what else she answered for.
test "nobody else can tell what's behind a confirmed entry" with scenarios {
  set_time_limit(5m)
  two_worlds.run(before_hiring, worlds => {
    (ann, bo, clerk) = (hire_lawyer("ann"), hire_lawyer("bo"), log_in("clerk"))
    outsiders = [clerk, log_in("boss"), bo, anonymous()]

    // An id that's made from the time becomes a count while the clock is behind.
    _ = answer(bo, "08:00", "08:10", "")
    move_clock(-10m)
    _ = worlds.secretly_either(
      owner: ann,
      outsiders: outsiders,
      () => {
        _ = submit(ann, [meeting("ACME-1 talks", "09:00", "09:20")])
        answer(ann, "09:00", "09:20", "ACME-1", "talks")
      },
      () => {
        _ = submit(ann, [
          edit_of("lease.docx", "22:00", "22:07"),
          call_with("Dana", "15:00", "15:30"),
        ])
        _ = answer(ann, "22:00", "22:07", "ACME-1", "redraft")
        _ = answer(ann, "15:13", "15:30", "BIRCH-1")
        answer(ann, "15:00", "15:13", "ACME-1", "redraft")
      },
    )

    task = ann.get("{tuesday}/entries").text_at("entries.0.task")
    id = confirm(ann, "ACME-1", 20, "Negotiated the lease", task).text_at("confirmed.id")
    expect clerk.get("/entries").text_at("items.0.id") == id
    for step in ["accept", "release"] {
      expect clerk.post("/entries/{id}/{step}", "").status() == 200
    }

    for outsider in outsiders {
      _ = send_batch(outsider, [dated("09:00", "09:20", "ACME-1")])
    }

    for outsider in outsiders {
      _ = change_password(outsider, "ann password", "a better secret")
    }

    worlds.also_get([
      tuesday,
      "{tuesday}/traces",
      "{tuesday}/entries",
      this_week,
      proposed_this_week,
      "/entries?client=ACME&first=2027-02-23&last=2027-02-23&limit=1",
    ])
  })
}

fn confirm_once(lawyer: TestClient, i: Int) -> Reply {
  confirm(lawyer.with_header("idempotency-key", "key-{i}"), "BIRCH-1", 5, "Calls", "task {i}")
}

// This runs many times, with a crash, a power loss or a disk fault at each write in turn.
test "whatever fails, a confirmed entry reaches billing exactly once" with scenarios {
  set_time_limit(5m)
  in_firm(usual_firm, (ann, clerk) => {
    for i in 0..2 { _ = answer(ann, "1{i}:00", "1{i}:05", "BIRCH-1", "task {i}") }
    replies = simulate(() => tasks.map_index(2, i => confirm_once(ann, i)))

    handed = clerk.get("/entries")
    for reply in replies {
      if reply.end is :status(201) { expect handed.contains(reply.text_at("confirmed.id")) }
    }

    // A client that got no reply can't tell if its entry was saved, so it tries again.
    for i in 0..2 { expect confirm_once(ann, i).status() == 201 }
    expect clerk.get("/entries").int_at("items.size") == 2
  })
}

test "whatever fails, a batch is saved or undone on all of its days or on none" with scenarios {
  set_time_limit(5m)
  in_firm(plain_firm, (ann, _) => {
    earlier = send_batch(ann, [dated("09:00", "09:10", ""), dated("24T09:00", "24T09:10", "")])
    (undone, saved) = simulate(
      () => (
        ann.delete("/batches/{earlier.text_at("id")}"),
        send_batch(ann, [dated("25T09:00", "25T09:10", ""), dated("26T09:00", "26T09:10", "")]),
      )
    )

    has_answer = [23, 24, 25, 26].map(day => ann.get("/days/2027-02-{day}").contains("batch"))
    expect has_answer[0] == has_answer[1] and has_answer[2] == has_answer[3]
    if undone.end is :status(204) { expect not has_answer[0] }
    if saved.end is :status(201) { expect has_answer[2] }
  })
}
