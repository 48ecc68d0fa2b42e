import tasks
import server/scenarios { anonymous, kill, start }
import ./network { add_station, log_in, with_server }

test "a coordinator adds a station, and its code stays taken after a crash" with scenarios {
  with_server(() => {
    admin = log_in("admin")
    expect add_station(anonymous(), "kew").status() == 401
    expect add_station(admin, "kew", "Europe/London").text_at("time_zone") == "Europe/London"

    kill()
    start([])
    expect add_station(admin, "kew").text_at("error") == "taken"
    expect admin.get("/stations").json_at("stations")
      == `[{"code":"kew","name":"Gauge at kew","time_zone":"Europe/London","bucket_tenths_mm":2}]`
  })
}

test "a station needs a plain code, a zone with regular days and a bucket that holds something"
    with scenarios {
  with_server(() => {
    admin = log_in("admin")
    for code in ["", "Kew", "a/b", "-a", "a".repeat(41)[..]] {
      expect add_station(admin, code).text_at("field") == "code"
    }

    for zone in ["Europe/Kew", "", "Australia/Lord_Howe"] {
      expect add_station(admin, "kew", zone).text_at("field") == "time_zone"
    }

    for bucket in [-1, 0, 1_001] {
      expect add_station(admin, "kew", bucket: bucket).text_at("field") == "bucket_tenths_mm"
    }
  })
}

test "when two requests add the same code, only one succeeds" with scenarios {
  with_server(() => {
    admin = log_in("admin")
    statuses = simulate(only: [], () => tasks.map_index(2, _ => add_station(admin, "kew").status()))
    expect statuses.sorted() == [201, 409]
  })
}
