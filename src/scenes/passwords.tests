// Passwords, and the sessions that they open.
import json
import tasks
import server/scenarios { anonymous, as_user, checkpoint, kill, Reply, wait }
import ../main { with_server }
import ./firm { change_password, hire_lawyer, join, log_in, try_password }
import ./requests { answer, tuesday }

test "logging out ends just that session, also after a restart" with scenarios {
  with_server(() => {
    (desk, phone) = (hire_lawyer("ann"), log_in("ann"))
    expect desk.post("/logout", "").status() == 204
    for _ in 0..2 {
      expect desk.get(tuesday).status() == 401 and phone.get(tuesday).status() == 200
      kill()
      scenarios.start([])
    }
  })
}

test "a new password ends her sessions, and lasts through a restart, as the manager's does"
    with scenarios {
  with_server(() => {
    (desk, phone, bo) = (hire_lawyer("ann"), log_in("ann"), hire_lawyer("bo"))
    expect change_password(desk, "not her password", "a better secret").status() == 403
    expect change_password(desk, "ann password", "short").status() == 400
    expect desk.post("/password", `{"new_password":"a better secret"}`).status() == 400
    expect change_password(anonymous(), "ann password", "a better secret").status() == 401
    for client in [desk, phone] { expect client.get(tuesday).status() == 200 }
    expect try_password("ann", "a better secret").status() == 401

    changed = change_password(desk, "ann password", "a better secret")
    expect changed.text_at("id") == try_password("ann", "a better secret").text_at("id")
    fresh = as_user("ann").with_login(changed)
    expect change_password(log_in("boss"), "boss password", "a better secret 2").status() == 200

    for _ in 0..2 {
      for client in [desk, phone] { expect client.get(tuesday).status() == 401 }
      for client in [fresh, bo] { expect client.get(tuesday).status() == 200 }
      for (name, password) in [("ann", "a better secret"), ("boss", "a better secret 2")] {
        expect try_password(name, "{name} password").status() == 401
        expect try_password(name, password).status() == 200
      }

      kill()
      scenarios.start([])
    }
  })
}

test "anyone may change their own password, and not even the manager anyone else's" with scenarios {
  with_server(() => {
    ann = join("ann")
    for current in ["ann password", "boss password"] {
      body = json.object().put("id", ann.id).put("name", "ann").put("old_password", current)
      _ = log_in("boss").post("/password", body.put("new_password", "taken over now").finish())
      expect try_password("ann", "taken over now").status() == 401
    }

    // She has no role, and sends a form, as she may to log in.
    form = "old_password=ann+password&new_password=a+better+secret"
    expect ann.client.post("/password", form, :form).status() == 200
  })
}

// Guesses for a minute, with a pause only after a 429, and returns how many guesses were judged.
fn guesses_in_a_minute(guess: fn(Str) -> Reply) -> Int {
  var judged = 0
  began = checkpoint().at
  while checkpoint().at < began + 60_000 {
    reply = guess("wrong guess {judged}")
    if reply.status() == 429 {
      wait(1s)
    } else {
      expect reply.text_at("error") == "bad_password"
      judged += 1
    }

    expect judged < 100
  }

  judged
}

test "a stolen token is no quicker a way to guess her password than logging in" with scenarios {
  with_server(() => {
    (thief, _) = (join("ann").client, join("bo"))
    by_login = guesses_in_a_minute(guess => try_password("bo", guess))
    wait(1h)
    by_change = guesses_in_a_minute(guess => change_password(thief, guess, "a better secret"))
    expect 5 <= by_change <= by_login

    // The limit passes, and has changed nothing.
    wait(1m)
    expect change_password(thief, "ann password", "a better secret").status() == 200
  })
}

test "a thief who logs in as she changes her password, or repeats a request, is left outside"
    with scenarios {
  with_server(() => {
    (ann, stolen) = (hire_lawyer("ann"), log_in("ann").with_header("idempotency-key", "1"))
    form = "name=ann&password=ann+password"
    door = anonymous().with_header("idempotency-key", "2")
    expect door.post("/login", form, :form).status() == 200
    expect answer(stolen, "09:00", "10:00", "").status() == 201

    replies = simulate(only: [], () => tasks.map_index(2, i => {
      if i == 0 {
        change_password(ann, "ann password", "a better secret")
      } else {
        try_password("ann", "ann password")
      }
    }))

    expect replies[0].status() == 200
    if replies[1].status() == 200 {
      expect as_user("thief").with_login(replies[1]).get(tuesday).status() == 401
    }

    expect door.post("/login", form, :form).status() == 401
    expect answer(stolen, "09:00", "10:00", "").status() == 401
  })
}

test "when two changes of password race, only the one that succeeds opens her day" with scenarios {
  with_server(() => {
    clients = [hire_lawyer("ann"), log_in("ann")]
    replies = simulate(only: [], () => {
      tasks.map_index(2, i => change_password(clients[i], "ann password", "a better secret {i}"))
    })

    expect replies.count(reply => reply.status() == 200) == 1
    for i, reply in replies {
      expect clients[i].get(tuesday).status() == 401
      expect (try_password("ann", "a better secret {i}").status() == 200) == (reply.status() == 200)
    }
  })
}
