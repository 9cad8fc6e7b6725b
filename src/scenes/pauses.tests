// Short gaps between traces.
import server/scenarios
import ./firm { in_firm, plain_firm }
import ./replies { asked, column }
import ./requests { answer, submit_lease_morning, this_week, tuesday }

test "a pause is part of its sitting, or else is guessed not billable" with scenarios {
  in_firm(plain_firm, (ann, _) => {
    submit_lease_morning(ann)
    expect asked(ann) == "40? 30? 14? 6? 3"
    reply = ann.get(this_week)
    expect column(reply, "questions", "pause_minutes") == "5 0 0 0 3"
    expect column(reply, "questions", "guesses") == `[] [] [] [] [{"matter":null,"confidence":80}]`
    expect column(ann.get(tuesday), "stretches", "pause_minutes") == "5 0 0 3 0"

    expect answer(ann, "09:46", "10:03", "ACME-1").text_at("error") == "several_stretches"
    expect answer(ann, "09:00", "09:40", "ACME-1").status() == 201
    expect column(ann.get(tuesday), "stretches", "pause_minutes") == "5 0 0 3 0"
  })
}

test "answers neither make nor unmake a pause, and a pause teaches nothing" with scenarios {
  in_firm(plain_firm, (ann, _) => {
    submit_lease_morning(ann)
    for (start, end) in [("09:20", "09:24"), ("09:40", "09:42"), ("10:00", "10:01")] {
      expect answer(ann, start, end, "BIRCH-1").status() == 201
    }

    expect asked(ann) == "30? 20? 16? 14? 4? 2"
    expect column(ann.get(this_week), "questions", "pause_minutes") == "0 0 1 0 0 2"
    expect not ann.get(this_week).contains("BIRCH-1")

    // The trace that makes this one stretch ends five minutes before it.
    expect answer(ann, "09:24", "09:40", "ACME-1").status() == 201
  })
}
