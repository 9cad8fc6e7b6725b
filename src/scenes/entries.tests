// Adding up a task's fragments, and confirming it by its client's terms.
import server/scenarios
import ./firm { Client, hire_lawyer, in_firm, put_client, usual_firm, utc_firm }
import ./replies { time_json }
import ./requests { answer, at, confirm, meeting, submit, tuesday }

test "a task's fragments are added before they're rounded to its client's increment"
    with scenarios {
  in_firm(usual_firm, (ann, _) => {
    _ = submit(ann, [meeting("ACME-2 hearing", "16:00", "17:00")])  // only a guess
    _ = answer(ann, "11:00", "11:02", "ACME-1", "Draft lease")
    _ = answer(ann, "09:00", "09:07", "ACME-1", "draft  lease")
    _ = answer(ann, "13:00", "13:01", "ACME-1", "DRAFT LEASE")
    _ = answer(ann, "10:00", "10:16", "BIRCH-1", "draft lease")
    _ = answer(ann, "12:00", "13:00", "")
    _ = answer(ann, "14:00", "14:06", "ACME-1", "call")

    sheet = ann.get("{tuesday}/entries")
    expect sheet.int_at("entries.size") == 3
    expect sheet.int_at("terms.ACME.min_words") == 3
    expect sheet.int_at("entries.0.fragments.size") == 3
    expect sheet.text_at("entries.0.fragments.0.end") == at("09:07")
    expect sheet.json_at("entries.0.time") == time_json(10, 2, 12, 6)  // and not 12 + 6 + 6
    expect sheet.json_at("entries.1.time") == time_json(16, 14, 30, 15)
    expect sheet.json_at("entries.2.time") == time_json(6, 0, 6, 6)
  })
}

test "an entry needs an answer, the minutes that she saw, and a description that suits the client"
    with scenarios {
  in_firm(usual_firm, (ann, _) => {
    _ = submit(ann, [meeting("ACME-1 talks", "09:00", "09:20")])
    expect confirm(ann, "ACME-1", 20, "Negotiated the lease").text_at("error") == "nothing_to_bill"
    expect confirm(ann, "NOPE", 20, "Negotiated the lease").text_at("error") == "unknown_matter"

    _ = answer(ann, "09:00", "09:20", "ACME-1")
    expect confirm(ann, "ACME-1", 24, "Negotiated the lease").text_at("error") == "minutes_differ"
    expect confirm(ann, "ACME-1", 20, "Attention to").json_at("problems")
      == `["write at least 3 words","leave out \"attention to\""]`
    expect confirm(ann, "ACME-1", 20, "Negotiated the lease").text_at("confirmed.status")
      == "waiting"
    expect confirm(ann, "ACME-1", 20, "Negotiated the lease").text_at("error")
      == "already_confirmed"
  })
}

test "invisible characters don't split a task, or get a description past its client's terms"
    with scenarios {
  in_firm(usual_firm, (ann, clerk) => {
    _ = answer(ann, "09:00", "09:01", "ACME-1", "draft lease")
    _ = answer(ann, "10:00", "10:01", "ACME-1", "draft\u{200b} lea\u{ad}se")
    for description in ["\u{200b} \u{200b} \u{200b}", "Attention\u{200b} to the file"] {
      expect confirm(ann, "ACME-1", 2, description, "draft lease").status() == 422
    }

    expect confirm(ann, "ACME-1", 2, "Drafted the lease", "draft lease").json_at("time")
      == time_json(2, 4, 6, 6)

    for phrase in ["\u{200b}", "...", ""] {
      terms = "\{\"increment_minutes\":6,\"banned_phrases\":[\"{phrase}\"]}"
      expect clerk.put("/clients/X", "\{\"name\":\"X\",\"terms\":{terms}}").status() == 400
    }
  })
}

test "a task is one entry, whether its apostrophe is straight or curly" with scenarios {
  in_firm(usual_firm, (ann, _) => {
    _ = answer(ann, "09:00", "09:02", "ACME-1", "client's lease")
    _ = answer(ann, "10:00", "10:02", "ACME-1", "client’s lease")
    sheet = ann.get("{tuesday}/entries")
    expect sheet.int_at("entries.size") == 1
    expect sheet.text_at("entries.0.task") == "client's lease"
    expect sheet.json_at("entries.0.time") == time_json(4, 2, 6, 6)

    expect confirm(ann, "ACME-1", 4, "Read the lease", "client’s lease").status() == 201
    for name in ["client's lease", "client’s lease"] {
      expect answer(ann, "11:00", "11:02", "ACME-1", name).text_at("error") == "already_confirmed"
    }
  })
}

test "the apostrophe ‘ doesn't get a description past its client's terms" with scenarios {
  in_firm(usual_firm, (ann, clerk) => {
    ban = each("client's file", "client‘s file")
    terms = "\{\"increment_minutes\":6,\"min_words\":3,\"banned_phrases\":[\"{ban}\",\"analyse\"]}"
    expect clerk.put("/clients/ACME", "\{\"name\":\"Acme\",\"terms\":{terms}}").status() == 200
    _ = answer(ann, "09:00", "10:00", "ACME-1")
    for description in [
      "client‘s lease",
      "Read client‘s file now",
      "Read client's file now",
      "Read ‘analyse’ notes now",
    ] {
      expect confirm(ann, "ACME-1", 60, description).status() == 422
    }

    expect confirm(ann, "ACME-1", 60, "Read client‘s lease now").status() == 201
    expect clerk.get("/entries").text_at("items.0.description") == "Read client‘s lease now"
  })
}

test "a long task can be added to and confirmed by the name that her timesheet shows"
    with scenarios {
  in_firm(usual_firm, (ann, _) => {
    // This has 200 bytes, and in lower case it has 201.
    expect answer(ann, "09:00", "09:05", "BIRCH-1", "İ" + "x".repeat(198)).status() == 201
    shown = ann.get("{tuesday}/entries").text_at("entries.0.task")
    expect answer(ann, "10:00", "10:05", "BIRCH-1", shown).status() == 201
    expect confirm(ann, "BIRCH-1", 10, "Review", shown).status() == 201
  })
}

test "a late fragment joins its task after a recall, and isn't rounded by itself" with scenarios {
  in_firm(usual_firm, (ann, _) => {
    first = answer(ann, "09:00", "09:05", "BIRCH-1").text_at("id")
    id = confirm(ann, "BIRCH-1", 5, "Calls").text_at("confirmed.id")
    expect answer(ann, "10:00", "10:05", "BIRCH-1").text_at("error") == "already_confirmed"
    expect ann.delete("{tuesday}/answers/{first}").text_at("error") == "already_confirmed"

    expect hire_lawyer("bo").delete("{tuesday}/entries/{id}").status() == 404
    expect ann.delete("{tuesday}/entries/{id}").status() == 204
    expect answer(ann, "10:00", "10:05", "BIRCH-1").status() == 201
    expect confirm(ann, "BIRCH-1", 10, "Calls").json_at("time") == time_json(10, 5, 15, 15)
  })
}

test "new terms apply to drafts, and not to what's been confirmed" with scenarios {
  in_firm(usual_firm, (ann, clerk) => {
    _ = answer(ann, "09:00", "09:05", "BIRCH-1")
    _ = answer(ann, "10:00", "10:05", "BIRCH-1", "research")
    _ = confirm(ann, "BIRCH-1", 5, "Calls")
    _ = clerk.put(
      "/clients/BIRCH",
      `{"name":"Birch","terms":{"increment_minutes":6,"activity_codes":["A102"]}}`,
    )

    sheet = ann.get("{tuesday}/entries")
    expect sheet.json_at("entries.0.time") == time_json(5, 10, 15, 15)
    expect sheet.json_at("entries.1.time") == time_json(5, 1, 6, 6)
    expect confirm(ann, "BIRCH-1", 5, "Research", "research").status() == 422
    coded = `{"matter":"BIRCH-1","task":"research","worked_minutes":5,"description":"Law","activity_code":"A102"}`
    expect ann.post("{tuesday}/entries", coded).text_at("confirmed.activity_code") == "A102"
  })
}

test "an entry has an activity code just if its client has some, and she's told which is wrong"
    with scenarios {
  in_firm(utc_firm, (ann, clerk) => {
    _ = answer(ann, "Dec 01 09:00", "Dec 01 09:10", "ACME-1")
    path = "/days/2026-12-01/entries"
    body = `{"matter":"ACME-1","worked_minutes":10,"description":"Call","activity_code":"A101"}`
    needless = ann.post(path, body)
    expect needless.status() == 422
    expect needless.json_at("problems") == `["leave out the activity code"]`

    put_client(clerk, Client { terms: `{"increment_minutes":6,"activity_codes":["A102"]}` })
    expect ann.post(path, body).json_at("problems") == `["give one of the client's activity codes"]`
    expect ann.post(path, body.replace("A101", "A102")).status() == 201
  })
}
