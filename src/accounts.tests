import server/scenarios { anonymous }
import ./network { add_coordinator, post_tips, set_up_station, with_server }

test "only the admin adds and removes coordinators, and can't be removed" with scenarios {
  with_server(() => {
    admin = network.log_in("admin")
    admin_id = admin.get("/coordinators").text_at("coordinators.0.id")
    _ = add_coordinator(admin, "ann")
    bo_id = add_coordinator(admin, "bo")
    ann = network.log_in("ann")

    newcomer = `{"name":"cy","password":"cy password"}`
    expect anonymous().post("/coordinators", newcomer).status() == 401
    expect ann.post("/coordinators", newcomer).status() == 403
    expect ann.get("/coordinators").status() == 403
    expect ann.delete("/coordinators/{bo_id}").status() == 403
    expect admin.delete("/coordinators/{admin_id}").status() == 403
    expect admin.get("/coordinators").int_at("coordinators.size") == 3
  })
}

test "a removed coordinator is shut out, and the loggers that they set up go on" with scenarios {
  with_server(() => {
    admin = network.log_in("admin")
    id = add_coordinator(admin, "ann")
    ann = network.log_in("ann")
    logger = set_up_station(ann, "kew")
    expect admin.delete("/coordinators/{id}").status() == 204
    expect ann.get("/stations").status() == 401
    expect post_tips(logger, ["2027-02-01T12:00:00Z"]).int_at("added") == 1
  })
}

test "a coordinator replaces the password that the admin chose" with scenarios {
  with_server(() => {
    _ = add_coordinator(network.log_in("admin"), "ann")
    ann = network.log_in("ann")
    expect ann.post("/password", `{"old_password":"a guess","password":"only mine"}`).status()
      == 403
    expect ann.post("/password", `{"old_password":"ann password","password":"only mine"}`).status()
      == 200
    expect anonymous().post("/login", `{"name":"ann","password":"ann password"}`).status() == 401
    expect anonymous().post("/login", `{"name":"ann","password":"only mine"}`).status() == 200
  })
}
