// Scenes run the real server on a simulated network, disk and clock. Those here span all of it, and
// scenes/ has a file for each subject. Their helpers are there too, in firm, requests and replies.
import tasks
import server/access_test { Customer }
import server/request_search
import server/scenarios { anonymous, move_clock, Reply, TestClient }
import server/two_worlds
import ./scenes/firm {
  change_password, Client, Firm, hire_lawyer, in_firm, log_in, Matter, open_firm, plain_firm,
  usual_firm,
}
import ./scenes/model { Actions, Model }
import ./scenes/requests {
  answer, call_with, confirm, dated, edit_of, meeting, move, proposed_this_week, send_batch, submit,
  this_week, tuesday,
}

// Runs a scene on a new server, whose manager is "boss".
pub fn with_server(scene: fn()) {
  scenarios.run(main, settings: ["MANAGER_NAME=boss", "MANAGER_PASSWORD=boss password"], scene)
}

// ## The whole server against a model

test "billing's entries and Ann's questions agree with a plain model" (actions: Actions)
    with scenarios {
  set_time_limit(5m)
  in_firm(usual_firm, (ann, clerk) => {
    var model = Model()
    for action in actions {
      model.act(ann, clerk, action)
      model.expect_entries(clerk)
      model.expect_questions(ann)
    }
  })
}

// ## Privacy and failures

// The searches below hire their own lawyers. Cedar's terms let them try an activity code.
fn before_hiring(scene: fn()) {
  cedar = Client { code: "CEDAR", terms: `{"increment_minutes":6,"activity_codes":["A106"]}` }
  with_server(() => {
    _ = open_firm(Firm {
      clients: usual_firm.clients + [cedar],
      matters: usual_firm.matters + [Matter { code: "CEDAR-1", client: "CEDAR" }],
    })

    scene()
  })
}

// Each lawyer is a customer, whose data is kept from the other lawyers. This takes her through
// every step, so that the generated requests have something to copy.
fn set_up_lawyer(name: Str) -> Customer {
  _ = change_password(hire_lawyer(name), "{name} password", "{name} password")
  (lawyer, spare, clerk) = (log_in(name), log_in(name), log_in("clerk"))
  _ = submit(lawyer, [
    meeting("{name} meeting", "09:00", "10:00"),
    edit_of("{name}.docx", "10:00", "11:00"),
    call_with("{name} contact", "11:00", "11:10"),
    edit_of("{name} BIRCH-1.docx", "24T09:00", "24T10:00"),
  ])
  _ = move(lawyer, "America/Los_Angeles", "2027-02-25")
  for path in [tuesday, "{tuesday}/traces", this_week, proposed_this_week] { _ = lawyer.get(path) }
  _ = answer(lawyer, "09:00", "10:00", "ACME-1", "{name} task")
  _ = answer(lawyer, "10:00", "10:30", "BIRCH-1")
  _ = answer(lawyer, "10:30", "11:00", "ACME-2")
  accepted = confirm(lawyer, "BIRCH-1", 30, "Drafting by {name}").text_at("confirmed.id")
  _ = clerk.post("/entries/{accepted}/accept", "")
  _ = confirm(lawyer, "ACME-2", 30, "More drafting by {name}")
  withdrawn = answer(lawyer, "11:00", "11:05", "").text_at("id")
  _ = lawyer.delete("{tuesday}/answers/{withdrawn}")
  _ = send_batch(lawyer, [dated("08:00", "08:10", "ACME-1", "{name} batch")])
  undone = send_batch(lawyer, [dated("08:10", "08:20", "")]).text_at("id")
  _ = lawyer.delete("/batches/{undone}")
  _ = answer(lawyer, "11:05", "11:10", "CEDAR-1")
  coded = `{"matter":"CEDAR-1","worked_minutes":5,"description":"Call","activity_code":"A106"}`
  recalled = lawyer.post("{tuesday}/entries", coded).text_at("confirmed.id")
  _ = lawyer.delete("{tuesday}/entries/{recalled}")
  _ = lawyer.get("{tuesday}/entries")

  Customer {
    people: [lawyer],
    staff: [log_in("boss"), clerk],
    staff_only: ["/people/*", "/entries/*", "PUT /clients/:code", "PUT /matters/:code"],
    refused: [
      (clerk, "/days/*"),
      (clerk, "/questions"),
      (clerk, "/proposals"),
      (clerk, "/traces"),
      (clerk, "/batches/*"),
    ],
    leavers: [(spare, spare.new_request("POST", "/logout", ""))],
  }
}

test "each route keeps lawyers apart" with scenarios {
  set_time_limit(5m)
  access_test.run(before_hiring, set_up_lawyer, [
    :shared_reply("GET /clients"),
    :shared_reply("GET /matters"),
  ])
}

test "no sequence of requests breaks a rule" (seed: request_search.Seed) with scenarios {
  request_search.run(before_hiring, seed, set_up_lawyer)
}

// Ann has traces and answers in only one of two worlds, and the others try every route in both.
test "nobody else can tell that Ann has traces or answers" with scenarios {
  set_time_limit(5m)
  two_worlds.run(before_hiring, worlds => {
    ann = hire_lawyer("ann")
    bo = hire_lawyer("bo")
    _ = submit(bo, [call_with("bo contact", "10:00", "10:10")])
    outsiders = [log_in("clerk"), log_in("boss"), bo, anonymous()]
    _ = worlds.secretly(owner: ann, outsiders: outsiders, () => {
      _ = submit(ann, [
        edit_of("bo.docx", "09:00", "10:00"),
        call_with("bo contact", "10:00", "10:10"),
      ])
      answer(ann, "10:00", "10:10", "ACME-1")
    })

    for outsider in outsiders { _ = confirm(outsider, "ACME-1", 10, "Call about the lease") }
    for outsider in outsiders {
      _ = send_batch(outsider, [dated("10:00", "10:05", "ACME-1")])
    }

    for outsider in outsiders {
      _ = change_password(outsider, "ann password", "a better secret")
    }

    worlds.also_get([
      tuesday,
      "{tuesday}/traces",
      "{tuesday}/entries",
      this_week,
      proposed_this_week,
    ])
  })
}

// In both worlds Ann confirms the same 20 minutes. All that's behind them differs: the traces, the
// task's name, the number of fragments, the time of day, and what else she answered for.
test "nobody else can tell what's behind a confirmed entry" with scenarios {
  set_time_limit(5m)
  two_worlds.run(before_hiring, worlds => {
    (ann, bo, clerk) = (hire_lawyer("ann"), hire_lawyer("bo"), log_in("clerk"))
    outsiders = [clerk, log_in("boss"), bo, anonymous()]

    // An id that's made from the time becomes a count while the clock is behind.
    _ = answer(bo, "08:00", "08:10", "")
    move_clock(-10m)
    _ = worlds.secretly_either(
      owner: ann,
      outsiders: outsiders,
      () => {
        _ = submit(ann, [meeting("ACME-1 talks", "09:00", "09:20")])
        answer(ann, "09:00", "09:20", "ACME-1", "talks")
      },
      () => {
        _ = submit(ann, [
          edit_of("lease.docx", "22:00", "22:07"),
          call_with("Dana", "15:00", "15:30"),
        ])
        _ = answer(ann, "22:00", "22:07", "ACME-1", "redraft")
        _ = answer(ann, "15:13", "15:30", "BIRCH-1")
        answer(ann, "15:00", "15:13", "ACME-1", "redraft")
      },
    )

    task = ann.get("{tuesday}/entries").text_at("entries.0.task")
    id = confirm(ann, "ACME-1", 20, "Negotiated the lease", task).text_at("confirmed.id")
    expect clerk.get("/entries").text_at("items.0.id") == id
    for step in ["accept", "release"] {
      expect clerk.post("/entries/{id}/{step}", "").status() == 200
    }

    for outsider in outsiders {
      _ = send_batch(outsider, [dated("09:00", "09:20", "ACME-1")])
    }

    for outsider in outsiders {
      _ = change_password(outsider, "ann password", "a better secret")
    }

    worlds.also_get([
      tuesday,
      "{tuesday}/traces",
      "{tuesday}/entries",
      this_week,
      proposed_this_week,
      "/entries?client=ACME&first=2027-02-23&last=2027-02-23&limit=1",
    ])
  })
}

fn confirm_once(lawyer: TestClient, i: Int) -> Reply {
  confirm(lawyer.with_header("idempotency-key", "key-{i}"), "BIRCH-1", 5, "Calls", "task {i}")
}

// This runs many times, with a crash, a power loss or a disk fault at each write in turn.
test "whatever fails, a confirmed entry reaches billing exactly once" with scenarios {
  set_time_limit(5m)
  in_firm(usual_firm, (ann, clerk) => {
    for i in 0..2 { _ = answer(ann, "1{i}:00", "1{i}:05", "BIRCH-1", "task {i}") }
    replies = simulate(() => tasks.map_index(2, i => confirm_once(ann, i)))

    handed = clerk.get("/entries")
    for reply in replies {
      if reply.end is :status(201) { expect handed.contains(reply.text_at("confirmed.id")) }
    }

    // A client that got no reply can't tell if its entry was saved, so it tries again.
    for i in 0..2 { expect confirm_once(ann, i).status() == 201 }
    expect clerk.get("/entries").int_at("items.size") == 2
  })
}

test "whatever fails, a batch is saved or undone on all of its days or on none" with scenarios {
  set_time_limit(5m)
  in_firm(plain_firm, (ann, _) => {
    earlier = send_batch(ann, [dated("09:00", "09:10", ""), dated("24T09:00", "24T09:10", "")])
    (undone, saved) = simulate(
      () => (
        ann.delete("/batches/{earlier.text_at("id")}"),
        send_batch(ann, [dated("25T09:00", "25T09:10", ""), dated("26T09:00", "26T09:10", "")]),
      )
    )

    has_answer = [23, 24, 25, 26].map(day => ann.get("/days/2027-02-{day}").contains("batch"))
    expect has_answer[0] == has_answer[1] and has_answer[2] == has_answer[3]
    if undone.end is :status(204) { expect not has_answer[0] }
    if saved.end is :status(201) { expect has_answer[2] }
  })
}
