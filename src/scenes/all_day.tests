// Calendar entries that fill a day. moves.tests has those that a move splits or shortens.
import server/scenarios
import ./firm { in_firm, numbered_firm, plain_firm }
import ./replies { asked, column, guessed, proposed }
import ./requests { answer, call_with, edit_of, submit, this_week, trace_of, trial, tuesday }

test "an all-day entry suggests and teaches nothing, and gives way to other traces" with scenarios {
  in_firm(plain_firm, (ann, _) => {
    _ = submit(ann, [
      trial("00:00", "25T00:00"),
      edit_of("memo.docx", "09:00", "09:30"),
      edit_of("memo.docx", "09:32", "10:00"),
      call_with("Fay", "25T09:00", "25T09:10"),
    ])
    expect asked(ann) == "1440? 60? 10?"
    reply = ann.get(this_week)
    expect column(reply, "questions", "pause_minutes") == "0 2 0"
    expect column(reply, "questions", "guesses") == "[] [] []"
    expect column(reply, "questions", "traces.0.kind") == `"calendar" "document" "call"`
    expect ann.get(tuesday).text_at("traces.0.title") == "ACME-1 trial"

    expect answer(ann, "24T09:00", "24T17:00", "ACME-1").status() == 201
    expect column(ann.get(this_week), "questions", "guesses") == "[] [] [] []"
    expect proposed(ann).is_empty()
  })
}

test "an entry that ends at 23:59 is all-day, and one that ends at 23:58 isn't" with scenarios {
  in_firm(numbered_firm, (ann, _) => {
    call = trace_of("call", "Dec 01 18:00", "Dec 01 21:00", title: "Mum")
    _ = submit(ann, [trial("Dec 01 00:00", "Dec 01 23:59"), call])
    reply = ann.get("/questions?first=2026-12-01&last=2026-12-01")
    expect column(reply, "questions", "minutes") == "180" and guessed(ann, "01") == ""

    _ = submit(ann, [trial("Dec 02 00:00", "Dec 02 23:58")])
    expect guessed(ann, "02") == "ACME-1 80%"
  })
}

test "a shorter entry still suggests its matter, even beside an all-day one like it"
    with scenarios {
  in_firm(plain_firm, (ann, _) => {
    _ = submit(ann, [trial("00:00", "24T23:58"), trial("09:00", "10:00")])
    expect asked(ann) == "1438 60"
  })
}

test "an entry is all-day by the length of its own day, when the clocks change" with scenarios {
  in_firm(plain_firm, (ann, _) => {
    for (date, start, end, guesses) in [
      ("2026-03-08", "2026-03-08T00:00:00-05:00", "2026-03-09T00:00:00-04:00", 0),
      ("2026-11-01", "2026-11-01T00:00:00-04:00", "2026-11-02T00:00:00-05:00", 0),
      // 24 of 25 hours
      ("2025-11-02", "2025-11-02T00:00:00-04:00", "2025-11-03T00:00:00-04:00", 1),
    ] {
      _ = submit(ann, [trial(start, end)])
      expect ann.get("/days/{date}").int_at("stretches.0.guesses.size") == guesses
    }
  })
}

test "each day's part of an overnight entry is judged by itself" with scenarios {
  in_firm(plain_firm, (ann, _) => {
    _ = submit(ann, [trial("21:00", "25T12:00")])
    expect asked(ann) == "1440? 720 180"
    expect proposed(ann) == ["21:00-00:00 ACME-1"]
  })
}
