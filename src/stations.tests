import tasks
import server/scenarios { anonymous, kill, start }
import ./network { add_station, log_in, post_tips, set_up_station, with_server }

test "a coordinator adds a station, and its code stays taken after a crash" with scenarios {
  with_server(() => {
    admin = log_in("admin")
    expect add_station(anonymous(), "kew").status() == 401
    expect add_station(admin, "kew", "Europe/London").text_at("time_zone") == "Europe/London"

    kill()
    start([])
    expect add_station(admin, "kew").text_at("error") == "taken"
    expect admin.get("/stations").json_at("stations")
      == `[{"code":"kew","name":"Gauge at kew","time_zone":"Europe/London","bucket_tenths_mm":2,"first_date":"2026-01-01"}]`
  })
}

test "a station needs a plain code, a zone with regular days and a bucket that holds something"
    with scenarios {
  with_server(() => {
    admin = log_in("admin")
    for code in ["", "Kew", "a/b", "-a", "a".repeat(41)[..]] {
      expect add_station(admin, code).text_at("field") == "code"
    }

    for zone in ["Europe/Kew", "", "Australia/Lord_Howe"] {
      expect add_station(admin, "kew", zone).text_at("field") == "time_zone"
    }

    for bucket in [-1, 0, 1_001] {
      expect add_station(admin, "kew", bucket: bucket).text_at("field") == "bucket_tenths_mm"
    }
  })
}

test "when two requests add the same code, only one succeeds" with scenarios {
  with_server(() => {
    admin = log_in("admin")
    statuses = simulate(only: [], () => tasks.map_index(2, _ => add_station(admin, "kew").status()))
    expect statuses.sorted() == [201, 409]
  })
}

test "a station can be removed until its first tip, and its keys go with it" with scenarios {
  with_server(() => {
    admin = log_in("admin")
    old_logger = set_up_station(admin, "kew")
    expect admin.delete("/stations/kew").status() == 204
    expect admin.delete("/stations/kew").status() == 404

    new_logger = set_up_station(admin, "kew", "Europe/London")
    expect post_tips(old_logger, ["2027-02-01T12:00:00Z"]).status() == 401
    expect post_tips(new_logger, ["2027-02-01T12:00:00Z"]).status() == 200
    expect admin.delete("/stations/kew").text_at("error") == "has_tips"
  })
}

test "when a station's first tip races its removal, just one of them happens" with scenarios {
  with_server(() => {
    admin = log_in("admin")
    logger = set_up_station(admin, "kew")
    statuses = simulate(
      only: [],
      () => tasks.all(
        () => post_tips(logger, ["2027-02-01T12:00:00Z"]).status(),
        () => admin.delete("/stations/kew").status(),
      ),
    )

    expect statuses is (200, 409) | (401, 204)
  })
}
