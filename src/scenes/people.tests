// Who has which role, and how one manager replaces another.
import tasks
import server/scenarios { checkpoint, TestClient, wait }
import ../main { with_server }
import ./firm { appoint, give_role, hire, in_firm, join, log_in, restart_with_manager, usual_firm }
import ./requests { tuesday }
import ./staffing { Events, Staffing }

test "only the manager gives out roles" with scenarios {
  with_server(() => {
    ann = join("ann")
    expect ann.client.put("/people/{ann.id}", `{"role":"billing"}`).status() == 403
    expect appoint(ann.id, "lawyer").text_at("role") == "lawyer"
    expect appoint(ann.id, "judge").status() == 400
    expect appoint("nobody", "lawyer").status() == 404
  })
}

test "the manager sees who has a role, and can take it away" with scenarios {
  in_firm(usual_firm, (ann, _) => {
    expect ann.get("/people").status() == 403
    people = log_in("boss").get("/people")
    expect people.int_at("items.size") == 3 and people.text_at("items.2.name") == "ann"
    _ = appoint(people.text_at("items.2.id"), "no_access")
    expect ann.get(tuesday).status() == 403
  })
}

// Returns each person's name and role, and whether they're a manager.
fn people_seen_by(manager: TestClient) -> List<Text> {
  reply = manager.get("/people")
  List.filled_by(reply.int_at("items.size"), i => {
    (name, role) = (reply.text_at("items.{i}.name"), reply.text_at("items.{i}.role"))
    "{name} {role} {reply.json_at("items.{i}.manager")}"
  })
}

test "a later manager removes an earlier one for good, and not the other way round" with scenarios {
  with_server(() => {
    boss = restart_with_manager("boss")
    _ = hire("ann", "lawyer")
    newboss = restart_with_manager("newboss")
    expect give_role(boss.client, newboss.id, "no_access").status() == 403
    expect people_seen_by(boss.client)
      == ["boss no_access true", "ann lawyer false", "newboss no_access true"]

    for role in ["billing", "no_access"] {
      expect give_role(newboss.client, newboss.id, role).json_at("manager") == "true"
    }

    expect give_role(newboss.client, boss.id, "no_access").json_at("manager") == "false"
    for _ in 0..2 {
      for removed in [boss.client, log_in("boss")] {
        expect removed.get("/people").status() == 403
        expect give_role(removed, boss.id, "billing").status() == 403
        expect removed.get("/entries").status() == 403
      }

      expect people_seen_by(newboss.client)
        == ["boss no_access false", "ann lawyer false", "newboss no_access true"]
      _ = restart_with_manager("boss")
    }
  })
}

test "however managers come and go, everyone can do just what they're listed for" (events: Events)
    with scenarios {
  set_time_limit(120s)
  with_server(() => {
    var staffing = Staffing()
    staffing.act(:restart(:second))
    for event in events {
      staffing.act(event)
      staffing.expect_powers()
    }
  })
}

test "a manager who fights his removal is left with nothing, even by repeating a request"
    with scenarios {
  with_server(() => {
    (boss, newboss) = (restart_with_manager("boss"), restart_with_manager("newboss"))
    repeating = boss.client.with_header("idempotency-key", "1")
    expect give_role(repeating, boss.id, "billing").status() == 200

    statuses = simulate(only: [], () => tasks.map_index(3, i => match i {
      0 => give_role(newboss.client, boss.id, "no_access").status()
      1 => give_role(boss.client, newboss.id, "no_access").status()
      else => give_role(boss.client, boss.id, "billing").status()
    }))

    expect statuses[0] == 200 and statuses[1] == 403
    expect give_role(repeating, boss.id, "billing").status() == 403
    expect people_seen_by(newboss.client) == ["boss no_access false", "newboss no_access true"]
  })
}

test "a request that a manager began before his removal gets him nothing after it" with scenarios {
  with_server(() => {
    (boss, newboss) = (restart_with_manager("boss"), restart_with_manager("newboss"))
    (method, path) = each(("GET", "/people"), ("PUT", "/people/{boss.id}"))
    statuses = tasks.map_index(2, i => {
      if i == 0 {
        return boss.client.with_slow_body(1s).call(method, path, `{"role":"billing"}`).status()
      }

      wait(200ms)
      give_role(newboss.client, boss.id, "no_access").status()
    })

    expect statuses == [403, 200]
  })
}

test "a restart warns about the manager's name only if it isn't a manager's" with scenarios {
  with_server(() => {
    boss = restart_with_manager("boss")
    _ = join("ann")
    _ = restart_with_manager("deputy")
    expect give_role(restart_with_manager("newboss").client, boss.id, "no_access").status() == 200
    for (name, is_manager) in [
      ("boss", false),
      ("ann", false),
      ("deputy", true),
      ("newboss", true),
    ] {
      since = checkpoint()
      expect (restart_with_manager(name).client.get("/people").status() == 200) == is_manager
      expect since.was_logged("no working admin") == not is_manager
    }
  })
}
