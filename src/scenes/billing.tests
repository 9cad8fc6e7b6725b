// What billing staff see, and what they do with an entry.
import tasks
import server/scenarios
import ./firm { in_firm, log_in, plain_firm, usual_firm }
import ./replies { outcome, time_json }
import ./requests { answer, confirm, meeting, submit, this_week, tuesday }

test "billing gets an entry only once it's confirmed, and gets nothing else with it"
    with scenarios {
  in_firm(usual_firm, (ann, clerk) => {
    _ = submit(ann, [meeting("ACME-1 secret", "09:00", "09:20")])
    expect clerk.get("/entries").body == `{"items":[]}`
    _ = answer(ann, "09:00", "09:20", "ACME-1", "private name")
    expect clerk.get("/entries").body == `{"items":[]}`

    id = confirm(ann, "ACME-1", 20, "Negotiated the lease", "private name").text_at("confirmed.id")
    expect clerk.get("/entries").json_at("items.0").replace(id, "ID")
      == `{"id":"ID","date":"2027-02-23","lawyer":"ann","client":"ACME","matter":"ACME-1",`
        + `"description":"Negotiated the lease","time":`
        + time_json(20, 4, 24, 6)
        + `,"status":"waiting"}`

    for path in [tuesday, "{tuesday}/traces", "{tuesday}/entries", this_week] {
      expect clerk.get(path).status() == 403 and log_in("boss").get(path).status() == 403
    }

    expect answer(clerk, "10:00", "10:20", "ACME-1").status() == 403
    expect confirm(clerk, "ACME-1", 20, "Negotiated the lease").status() == 403
    expect ann.get("/entries").status() == 403
    expect ann.post("/entries/{id}/accept", "").status() == 403
  })
}

test "an accepted entry can't be recalled until billing releases it" with scenarios {
  in_firm(usual_firm, (ann, clerk) => {
    _ = answer(ann, "09:00", "09:20", "BIRCH-1")
    id = confirm(ann, "BIRCH-1", 20, "Calls").text_at("confirmed.id")
    expect clerk.post("/entries/{id}/accept", "").status() == 200
    expect clerk.get("/entries").int_at("items.size") == 0
    expect clerk.get("/entries?status=accepted").text_at("items.0.id") == id
    expect ann.delete("{tuesday}/entries/{id}").text_at("error") == "accepted"

    expect clerk.post("/entries/{id}/release", "").status() == 200
    expect ann.delete("{tuesday}/entries/{id}").status() == 204
    expect clerk.post("/entries/{id}/accept", "").status() == 404
  })
}

test "billing can't release an entry that's waiting, or accept one twice" with scenarios {
  in_firm(plain_firm, (ann, clerk) => {
    _ = answer(ann, "09:00", "09:10", "ACME-1")
    id = confirm(ann, "ACME-1", 10, "Call").text_at("confirmed.id")
    expect outcome(clerk.post("/entries/{id}/release", "")) == "409 same_status"
    expect clerk.post("/entries/{id}/accept", "").status() == 200
    expect outcome(clerk.post("/entries/{id}/accept", "")) == "409 same_status"
  })
}

test "billing can list by client and date, a page at a time" with scenarios {
  in_firm(usual_firm, (ann, clerk) => {
    for day in [24, 22, 23] {
      for (matter, hour) in [("ACME-1", 10), ("BIRCH-1", 11)] {
        _ = answer(ann, "{day}T{hour}:00", "{day}T{hour}:05", matter)
        body = "\{\"matter\":\"{matter}\",\"worked_minutes\":5,\"description\":\"Read the file\"}"
        expect ann.post("/days/2027-02-{day}/entries", body).status() == 201
      }
    }

    expect clerk.get("/entries?first=2027-02-23&last=2027-02-23").int_at("items.size") == 2
    expect clerk.get("/entries?status=accepted&first=2027-02-23").int_at("items.size") == 0
    path = "/entries?client=BIRCH&limit=2"
    first = clerk.get(path)
    expect first.text_at("items.0.date") == "2027-02-22" and not first.contains("ACME")
    rest = clerk.get("{path}&cursor={first.text_at("next")}")
    expect rest.int_at("items.size") == 1 and rest.text_at("items.0.date") == "2027-02-24"
  })
}

test "when two acceptances race with a recall, just one of the three succeeds" with scenarios {
  in_firm(usual_firm, (ann, clerk) => {
    _ = answer(ann, "09:00", "09:20", "BIRCH-1")
    id = confirm(ann, "BIRCH-1", 20, "Calls").text_at("confirmed.id")
    statuses = simulate(only: [], () => tasks.map_index(3, i => {
      if i == 0 {
        ann.delete("{tuesday}/entries/{id}").status()
      } else {
        clerk.post("/entries/{id}/accept", "").status()
      }
    }))

    expect statuses.count(status => status < 300) == 1
    expect clerk.get("/entries?status=accepted").contains(id) == (statuses[0] == 409)
  })
}
