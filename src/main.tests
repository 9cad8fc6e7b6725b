// These tests run the real server on a simulated network, disk and clock.
import server/scenarios
import ./firm {
  appoint, at, call_with, edit_of, hire_lawyer, meeting, submit, tuesday, hire, join,
  manager_settings, open_firm,
}

fn with_server(scene: fn()) { scenarios.run(main, settings: manager_settings, scene) }

// ## People

test "only the manager gives out roles" with scenarios {
  with_server(() => {
    ann = join("ann")
    expect ann.client.put("/people/{ann.id}", `{"role":"billing"}`).status() == 403
    expect appoint(ann.id, "lawyer").text_at("role") == "lawyer"
    expect appoint(ann.id, "judge").status() == 400
    expect appoint("nobody", "lawyer").status() == 404
  })
}

// ## Clients and matters

test "billing staff keep the clients and matters, and lawyers read them" with scenarios {
  with_server(() => {
    (clerk, ann, stranger) = (open_firm(), hire("ann", "lawyer"), join("zed").client)
    expect ann.get("/clients").int_at("items.1.terms.increment_minutes") == 15
    first = ann.get("/matters?limit=2")
    expect ann.get("/matters?cursor={first.text_at("next")}").text_at("items.0.code") == "BIRCH-1"

    for path in ["/clients", "/matters"] { expect stranger.get(path).status() == 403 }
    expect ann.put("/clients/X", `{"name":"X","terms":{"increment_minutes":6}}`).status() == 403
    expect ann.put("/matters/X", `{"client":"ACME","name":"X"}`).status() == 403
    expect clerk.put("/clients/X", `{"name":"X","terms":{"increment_minutes":0}}`).status() == 400
  })
}

test "a matter needs a client, and stays with them" with scenarios {
  with_server(() => {
    clerk = open_firm()
    expect clerk.put("/matters/X", `{"client":"X","name":"X"}`).text_at("error") == "unknown_client"
    expect clerk.put("/matters/ACME-1", `{"client":"BIRCH","name":"Lease"}`).status() == 409
    expect clerk.put("/matters/ACME-1", `{"client":"ACME","name":"New lease"}`).status() == 200
  })
}

// ## Traces

test "traces are kept once, split at midnight, and can be deleted" with scenarios {
  with_server(() => {
    ann = hire_lawyer("ann")
    traces = [
      edit_of("lease.docx", "23:30", "24T00:20"),
      meeting("Lunch", "12:00", "13:00"),
      call_with("Dana", "09:00", "09:00"),
    ]
    expect submit(ann, traces).body == `{"added":3,"already_known":0,"too_short":1}`
    expect submit(ann, traces).body == `{"added":0,"already_known":3,"too_short":1}`

    saved = ann.get("{tuesday}/traces")
    expect saved.int_at("traces.size") == 2 and saved.text_at("traces.1.end") == at("24T00:00")
    expect ann.get("/days/2027-02-24/traces").text_at("traces.0.end") == at("24T00:20")

    lunch = "{tuesday}/traces/{saved.text_at("traces.0.id")}"
    expect hire_lawyer("bo").delete(lunch).status() == 404
    expect ann.delete(lunch).status() == 204
    expect ann.get("{tuesday}/traces").int_at("traces.size") == 1
  })
}

test "a submission with a bad trace, or too many at once, saves nothing" with scenarios {
  with_server(() => {
    ann = hire_lawyer("ann")
    expect submit(ann, [meeting("", "09:00", "10:00"), meeting("", "11:00", "10:00")]).status()
      == 400
    crowd = List.filled_by(51, i => edit_of("file {i}", "09:00", "10:00"))
    expect submit(ann, crowd).text_at("error") == "day_full"
    expect ann.get("{tuesday}/traces").int_at("traces.size") == 0
    expect submit(ann, crowd[..50]).int_at("added") == 50
  })
}

test "a lawyer sets her zone first, and keeps it once she has days" with scenarios {
  with_server(() => {
    ann = hire("ann", "lawyer")
    lunch = [meeting("Lunch", "12:00", "13:00")]
    expect submit(ann, lunch).text_at("error") == "no_time_zone"
    expect ann.put("/time-zone", `{"name":"Mars"}`).status() == 400
    expect ann.put("/time-zone", `{"name":"Europe/Paris"}`).status() == 200
    expect submit(ann, lunch).status() == 200
    expect ann.get("{tuesday}/traces").text_at("traces.0.start") == "2027-02-23T18:00:00+01:00"
    expect ann.put("/time-zone", `{"name":"Europe/Paris"}`).status() == 200
    expect ann.put("/time-zone", `{"name":"UTC"}`).status() == 409
  })
}
