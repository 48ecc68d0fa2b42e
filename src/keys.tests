import server/scenarios { wait }
import ./network { add_station, log_in, logger_for, with_server }

test "a key is shown once, listed under its own station, and revoked" with scenarios {
  with_server(() => {
    admin = log_in("admin")
    for code in ["kew", "wick"] { _ = add_station(admin, code) }
    made = admin.post("/stations/kew/keys", `{"label":"roof"}`)
    (id, key) = (made.text_at("id"), made.text_at("key"))

    listed = admin.get("/stations/kew/keys")
    expect listed.text_at("keys.0.label") == "roof" and not listed.contains(key)
    expect admin.get("/stations/wick/keys").int_at("keys.size") == 0

    expect admin.delete("/stations/wick/keys/{id}").status() == 404
    expect admin.delete("/stations/kew/keys/{id}").status() == 204
    expect admin.get("/stations/kew/keys").int_at("keys.size") == 0
  })
}

test "there's no key for a station that doesn't exist yet" with scenarios {
  with_server(() => {
    admin = log_in("admin")
    expect admin.post("/stations/kew/keys", `{"label":"roof"}`).status() == 404
    expect admin.get("/stations/kew/keys").status() == 404
    _ = add_station(admin, "kew")
    expect admin.get("/stations/kew/keys").int_at("keys.size") == 0
  })
}

test "an old session needs the password to make a key" with scenarios {
  with_server(() => {
    admin = log_in("admin")
    _ = add_station(admin, "kew")
    wait(11m)
    expect admin.post("/stations/kew/keys", `{"label":"a"}`).status() == 403
    with_password = `{"label":"a","password":"admin password"}`
    expect admin.post("/stations/kew/keys", with_password).status() == 201
  })
}

test "a logger's key can't act as a coordinator" with scenarios {
  with_server(() => {
    admin = log_in("admin")
    _ = add_station(admin, "kew")
    logger = logger_for(admin, "kew")
    expect add_station(logger, "wick").status() == 401
    expect logger.get("/stations").status() == 401
    expect logger.post("/stations/kew/keys", `{"label":"a"}`).status() == 401
  })
}

test "a station has at most ten keys" with scenarios {
  with_server(() => {
    admin = log_in("admin")
    _ = add_station(admin, "kew")
    for _ in 0..10 { _ = logger_for(admin, "kew") }
    expect admin.post("/stations/kew/keys", `{"label":"a"}`).text_at("error") == "too_many_keys"
  })
}
