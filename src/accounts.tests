import tasks
import server/scenarios { TestClient, anonymous, move_clock, power_loss }
import ./network {
  add_coordinator, id_of, log_in_reply, post_tips, set_up_station, start_as, with_server,
}

test "only the admin adds and removes coordinators, and can't be removed" with scenarios {
  with_server(() => {
    admin = network.log_in("admin")
    admin_id = admin.get("/coordinators").text_at("coordinators.0.id")
    _ = add_coordinator(admin, "ann")
    bo_id = add_coordinator(admin, "bo")
    ann = network.log_in("ann")

    newcomer = `{"name":"cy","password":"cy password"}`
    expect anonymous().post("/coordinators", newcomer).status() == 401
    expect ann.post("/coordinators", newcomer).status() == 403
    expect ann.get("/coordinators").status() == 403
    expect ann.delete("/coordinators/{bo_id}").status() == 403
    expect admin.delete("/coordinators/{admin_id}").status() == 403
    expect admin.get("/coordinators").int_at("coordinators.size") == 3
  })
}

test "a removed coordinator is shut out, and the loggers that they set up go on" with scenarios {
  with_server(() => {
    admin = network.log_in("admin")
    id = add_coordinator(admin, "ann")
    ann = network.log_in("ann")
    logger = set_up_station(ann, "kew")
    expect admin.delete("/coordinators/{id}").status() == 204
    expect ann.get("/stations").status() == 401
    expect post_tips(logger, ["2027-02-01T12:00:00Z"]).int_at("added") == 1
  })
}

test "a coordinator replaces the password that the admin chose" with scenarios {
  with_server(() => {
    _ = add_coordinator(network.log_in("admin"), "ann")
    ann = network.log_in("ann")
    expect ann.post("/password", `{"old_password":"a guess","password":"only mine"}`).status()
      == 403
    expect ann.post("/password", `{"old_password":"ann password","password":"only mine"}`).status()
      == 200
    expect anonymous().post("/login", `{"name":"ann","password":"ann password"}`).status() == 401
    expect anonymous().post("/login", `{"name":"ann","password":"only mine"}`).status() == 200
  })
}

test "a new admin removes the one before, whom no restart brings back" with scenarios {
  with_server(() => {
    kew = set_up_station(network.log_in("admin"), "kew", "Europe/London", 2, "2026-06-01")
    start_as("second")
    (admin, second) = (network.log_in("admin"), network.log_in("second"))
    second_path = "/coordinators/{id_of(second, "second")}"
    expect admin.delete(second_path).status() == 403 and second.delete(second_path).status() == 403
    expect second.delete("/coordinators/{id_of(second, "admin")}").status() == 204
    expect admin.get("/stations").status() == 401 and log_in_reply("admin").status() == 401
    expect post_tips(kew, ["2027-01-07T09:00:00Z"]).int_at("added") == 1

    start_as("admin")
    expect log_in_reply("admin").status() == 401

    start_as("third")
    third = network.log_in("third")
    expect second.delete("/coordinators/{id_of(third, "third")}").status() == 403
    expect third.delete(second_path).status() == 204
  })
}

type AdminName = admin | second | third | fourth

// The store's ids, and its list of members, go by the clock. So they can't say who came first.
data Restart { name: AdminName, sets_clock_back: Bool }

// Each number picks one of the admins that there have been.
type AdminStep = restart(Restart) | remove(by: u8, whom: u8)
type AdminSteps = List<AdminStep> where it.size <= 12

data Admin { name: Text, id: Text, client: TestClient, is_removed: Bool = false }

fn signed_in_admin(name: Str) -> Admin {
  client = network.log_in(name)
  Admin { name, id: id_of(client, name), client }
}

// `admins` is in the order that they were added.
fn check_removal(edit admins: List<Admin>, by: Int, whom: Int) {
  status = match (admins[by].is_removed, admins[whom].is_removed) {
    (true, _) => 401
    (false, true) => 404
    (false, false) => if whom < by { 204 } else { 403 }
  }

  expect admins[by].client.delete("/coordinators/{admins[whom].id}").status() == status
  if status == 204 { admins[whom].is_removed = true }
}

test "an admin can remove just the earlier ones, who stay out, whatever the starts and the clock" (
  steps: AdminSteps,
) with scenarios {
  set_time_limit(120s)
  with_server(() => {
    var admins: List<Admin> = [signed_in_admin("admin")]
    for step in steps {
      match step {
        :restart(restart) => {
          name = restart.name.name
          power_loss()
          if restart.sets_clock_back { move_clock(-1h) }
          start_as(name)
          if not admins.any(it => it.name == name) { admins.push(signed_in_admin(name)) }
        }
        :remove(by, whom) =>
          check_removal(edit admins, Int(by) % admins.size, Int(whom) % admins.size)
      }
    }

    for admin in admins {
      status = if admin.is_removed { 401 } else { 200 }
      expect admin.client.get("/coordinators").status() == status
      expect log_in_reply(admin.name).status() == status
    }

    // Every pair is tried, with the earliest going first so that the others are still there.
    for by in 0..admins.size {
      for whom in 0..admins.size { check_removal(edit admins, by, whom) }
    }
  })
}

test "a removed admin's page closes, and the coordinators and keys that they made stay"
    with scenarios {
  with_server(() => {
    thief = network.log_in("admin")
    _ = add_coordinator(thief, "ann")
    logger = set_up_station(thief, "kew")
    start_as("second")
    second = network.log_in("second")
    (thief_id, events) = (id_of(second, "admin"), thief.stream("/live/events"))
    expect second.delete("/coordinators/{thief_id}").status() == 204
    _ = events.wait_for_close(1m)
    expect log_in_reply("ann").status() == 200
    expect post_tips(logger, ["2027-02-01T12:00:00Z"]).status() == 200

    // These are the rest of README.md's steps.
    expect second.delete("/coordinators/{id_of(second, "ann")}").status() == 204
    keys = second.get("/stations/kew/keys")
    expect keys.text_at("keys.0.creator") == thief_id
    expect second.delete("/stations/kew/keys/{keys.text_at("keys.0.id")}").status() == 204
    expect log_in_reply("ann").status() == 401
    expect post_tips(logger, ["2027-02-01T12:00:00Z"]).status() == 401
  })
}

test "a start doesn't make a coordinator an admin, even one with a removed admin's name"
    with scenarios {
  with_server(() => {
    _ = add_coordinator(network.log_in("admin"), "ann")
    start_as("second")
    second = network.log_in("second")
    expect second.delete("/coordinators/{id_of(second, "admin")}").status() == 204
    start_as("Admin")
    expect log_in_reply("Admin").status() == 401

    _ = add_coordinator(second, "admin")
    for name in ["ann", "admin"] {
      start_as(name)
      expect network.log_in(name).get("/coordinators").status() == 403
    }
  })
}

test "if two admins remove each other at once, the later one stays, whatever fails" with scenarios {
  with_server(() => {
    start_as("second")
    admins = [signed_in_admin("admin"), signed_in_admin("second")]
    replies = simulate(() => tasks.map_index(2, by => {
      admins[by].client.delete("/coordinators/{admins[1 - by].id}")
    }))

    power_loss()
    start_as("admin")
    expect replies[0].end is not :status(204) and log_in_reply("second").status() == 200
    if replies[1].end is :status(204) { expect log_in_reply("admin").status() == 401 }
  })
}
