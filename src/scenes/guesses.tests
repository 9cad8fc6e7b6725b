// What codes, keywords and her answers suggest about a stretch.
import server/scenarios
import ./firm {
  Firm, hire_lawyer, in_firm, Matter, numbered_firm, plain_firm, put_matter, usual_firm,
}
import ./replies { guessed }
import ./requests { answer, at, call_with, edit_of, meeting, submit, trace_of, tuesday }

test "a matter's code or keywords in a trace give a first guess" with scenarios {
  in_firm(usual_firm, (ann, _) => {
    _ = submit(ann, [
      meeting("Re: birch-1, with Acme", "09:00", "10:00"),
      edit_of("ACME-warehouse_v2.docx", "10:00", "11:00"),
      call_with("dana@acme.com", "11:00", "12:00"),
      meeting("BIRCH-10 acmeish", "12:00", "13:00"),
    ])
    day = ann.get(tuesday)
    expect day.json_at("stretches.0.guesses") == `[{"matter":"BIRCH-1","confidence":80}]`
    expect day.json_at("stretches.1.guesses")
      == `[{"matter":"ACME-1","confidence":50},{"matter":"ACME-2","confidence":16}]`
    expect day.int_at("stretches.2.guesses.size") == 2
    expect day.int_at("stretches.3.guesses.size") == 0
  })
}

test "a code is found where a hyphen joins it to a file's name, unless it has no letter"
    with scenarios {
  in_firm(plain_firm, (ann, _) => {
    for hour, (document, guesses) in [
      ("BIRCH-1-draft.docx", `[{"matter":"BIRCH-1","confidence":80}]`),
      ("2026-12-01-birch-1.docx", `[{"matter":"BIRCH-1","confidence":80}]`),
      ("ACME-1-A-draft.docx", `[{"matter":"ACME-1-A","confidence":80}]`),
      ("ACME-12-draft.docx", "[]"),
      ("2026-12-01-notes.docx", "[]"),
      ("notes 12.docx", `[{"matter":"12","confidence":66}]`),
    ] {
      _ = submit(ann, [edit_of(document, "0{hour}:00", "0{hour + 1}:00")])
      expect ann.get(tuesday).json_at("stretches.{hour}.guesses") == guesses
    }
  })
}

test "an answer improves her guesses for the same document or contact, and nobody else's"
    with scenarios {
  in_firm(usual_firm, (ann, _) => {
    traces = [
      edit_of("draft.docx", "09:00", "10:00"),
      call_with("+1 212 555 0100", "10:00", "10:10"),
      edit_of("Draft.docx", "24T09:00", "24T09:30"),
      call_with("1-212-555-0100", "24T09:30", "24T09:40"),
      edit_of("other.docx", "24T09:40", "24T10:00"),
    ]
    bo = hire_lawyer("bo")
    for lawyer in [ann, bo] { _ = submit(lawyer, traces) }
    id = answer(ann, "09:00", "10:00", "BIRCH-1").text_at("id")
    _ = answer(ann, "10:00", "10:10", "")

    wednesday = ann.get("/days/2027-02-24")
    expect wednesday.json_at("stretches.0.guesses") == `[{"matter":"BIRCH-1","confidence":80}]`
    expect wednesday.json_at("stretches.1.guesses") == `[{"matter":null,"confidence":80}]`
    expect wednesday.int_at("stretches.2.guesses.size") == 0
    expect not wednesday.contains("answer")
    expect not bo.get("/days/2027-02-24").contains("confidence")

    _ = ann.delete("{tuesday}/answers/{id}")
    expect ann.get("/days/2027-02-24").int_at("stretches.0.guesses.size") == 0
  })
}

test "half an hour teaches as much in six overlapping traces as in one" with scenarios {
  in_firm(plain_firm, (ann, _) => {
    saves = List.filled_by(6, i => edit_of("memo.docx", "09:00", "09:{(5 * i + 5).zero_pad(2)}"))
    _ = submit(ann, saves)
    _ = submit(ann, [
      edit_of("memo.docx", "09:30", "10:00"),
      edit_of("memo.docx", "24T09:00", "24T10:00"),
    ])
    answers = [answer(ann, "09:00", "09:30", "ACME-1"), answer(ann, "09:30", "10:00", "BIRCH-1")]
    equal = `[{"matter":"ACME-1","confidence":40},{"matter":"BIRCH-1","confidence":40}]`
    expect ann.get("/days/2027-02-24").json_at("stretches.0.guesses") == equal

    saved = ann.get("{tuesday}/traces")
    ends = List.filled_by(6, i => saved.text_at("traces.{i}.end"))
    id = saved.text_at("traces.{ends.find(at("09:10")) else panic("it was submitted")}.id")
    expect ann.delete("{tuesday}/traces/{id}").status() == 204
    expect ann.get("/days/2027-02-24").json_at("stretches.0.guesses") == equal

    for given in answers { _ = ann.delete("{tuesday}/answers/{given.text_at("id")}") }
    expect ann.get("/days/2027-02-24").json_at("stretches.0.guesses") == "[]"
  })
}

test "a phone number that's copied from an address book matches one that's typed" with scenarios {
  in_firm(usual_firm, (ann, _) => {
    _ = submit(ann, [
      call_with("+1 (212) 555-0100", "09:00", "09:10"),
      call_with("\u{202d}+1\u{a0}(212)\u{a0}555\u{2011}0100\u{202c}", "24T09:00", "24T09:10"),
    ])
    _ = answer(ann, "09:00", "09:10", "BIRCH-1")
    expect ann.get("/days/2027-02-24").json_at("stretches.0.guesses")
      == `[{"matter":"BIRCH-1","confidence":80}]`
  })
}

test "the end of a stranger's phone number isn't a matter's code" with scenarios {
  in_firm(usual_firm, (ann, clerk) => {
    _ = clerk.put("/matters/0142", `{"client":"BIRCH","name":"Claim"}`)
    _ = submit(ann, [call_with("+1 212 555 0142", "09:00", "10:00")])
    expect ann.get(tuesday).json_at("stretches.0.guesses") == "[]"
  })
}

test "a date, a time or a phone number is only a keyword of the matter with that number"
    with scenarios {
  in_firm(numbered_firm, (ann, _) => {
    _ = submit(ann, [
      edit_of("lease 2026_11_30.docx", "Dec 01 09:00", "Dec 01 12:00"),
      edit_of("lease 30 November 2026", "Dec 02 09:00", "Dec 02 12:00"),
      edit_of("lease 2026-11-30.docx", "Dec 03 09:00", "Dec 03 12:00"),
      meeting("Lunch at 12:30", "Dec 04 09:00", "Dec 04 12:00"),
      call_with("Dana (555) 010 2104", "Dec 05 09:00", "Dec 05 12:00"),
    ])
    for day in ["01", "02"] { expect guessed(ann, day) == "2026 33%, ACME-1 33%" }
    expect guessed(ann, "03") == "ACME-1 66%"
    expect guessed(ann, "04") == "12 66%"
    expect guessed(ann, "05") == "2104 66%"
  })
}

test "any other code outweighs a number, which becomes likely once she answers for it"
    with scenarios {
  in_firm(numbered_firm, (ann, _) => {
    for (day, document) in [
      ("01", "2026 draft.docx"),
      ("02", "2026 draft.docx"),
      ("03", "ACME-1 2026_11_30.docx"),
      ("04", "1042-001 draft.docx"),
    ] {
      _ = submit(ann, [edit_of(document, "Dec {day} 09:00", "Dec {day} 12:00")])
    }

    expect guessed(ann, "03") == "ACME-1 80% proposed"
    expect guessed(ann, "04") == "1042-001 80% proposed"
    for day in ["01", "02"] { expect guessed(ann, day) == "2026 66%" }

    expect answer(ann, "Dec 01 09:00", "Dec 01 12:00", "2026").status() == 201
    expect guessed(ann, "02") == "2026 85% proposed"
  })
}

test "all of a trace's keywords count, unless it has over 20" with scenarios {
  in_firm(numbered_firm, (ann, clerk) => {
    title = "Warehouse lease: tenant zoning appeal, court brief"
    _ = submit(ann, [meeting(title, "Dec 01 09:00", "Dec 01 10:00")])
    expect guessed(ann, "01") == "ACME-1 38%, BIRCH-1 28%"
    _ = submit(ann, [trace_of("call", "Dec 01 09:00", "Dec 01 10:00", title)])
    expect guessed(ann, "01") == "ACME-1 45%, BIRCH-1 34%"

    keywords = List.filled_by(21, i => "k{(i + 1).zero_pad(2)}")
    put_matter(clerk, Matter { code: "WORDY", keywords })
    _ = submit(ann, [
      meeting(keywords[..20].join(" "), "Dec 02 09:00", "Dec 02 12:00"),
      meeting(keywords.join(" "), "Dec 03 09:00", "Dec 03 12:00"),
    ])
    expect guessed(ann, "02") == "WORDY 66%"
    expect guessed(ann, "03") == ""
  })
}

test "a keyword's votes reach the first 20 of its matters, and no others" with scenarios {
  (title, wanted) =
    each(("zoning", "M20 41%, M01 1%, M02 1%"), ("appeal", "M21 40%, M01 1%, M02 1%"))
  var matters =
    List.filled_by(25, i => Matter { code: "M{(i + 1).zero_pad(2)}", keywords: ["lease"] })
  matters[19].keywords.push("zoning")
  matters[20].keywords.push("appeal")
  in_firm(Firm { matters, zone: "UTC" }, (ann, _) => {
    _ = submit(ann, [meeting("lease", "Dec 01 09:00", "Dec 01 10:00")])
    expect guessed(ann, "01") == "M01 2%, M02 2%, M03 2%"
    _ = submit(ann, [trace_of("call", "Dec 01 09:00", "Dec 01 10:00", title)])
    expect guessed(ann, "01") == wanted
  })
}
