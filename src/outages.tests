import tasks
import server/scenarios { TestClient, anonymous, power_loss, start }
import ./network {
  add_coordinator, add_station, day_ending, hour_statuses, log_in, mark_outage, post_period,
  set_up_station, upload_files, whole_day, with_server,
}

const noon = "2027-02-01T12:00:00Z"
const two_pm = "2027-02-01T14:00:00Z"

test "outages are listed by their start, with who marked each, until they're withdrawn"
    with scenarios {
  with_server(() => {
    admin = log_in("admin")
    ann_id = add_coordinator(admin, "ann")
    for code in ["kew", "kew-2"] { _ = add_station(admin, code) }
    later = mark_outage(log_in("ann"), "kew", "2027-02-01T13:00:00+01:00", two_pm)
    id = later.text_at("id")
    expect later.status() == 201
      and later.body
        == `{"id":"`
          + id
          + `","from":"2027-02-01T12:00:00.000Z","to":"2027-02-01T14:00:00.000Z","reason":"funnel blocked","marked_by":"ann"}`
    earlier = mark_outage(admin, "kew", "0000-01-01T00:00:00+01:00", "9999-12-31T23:59:59-01:00")
    _ = admin.delete("/coordinators/{ann_id}")

    power_loss()
    start([])
    expect admin.get("/stations/kew/outages").json_at("outages") == "[{earlier.body},{later.body}]"
    expect day_ending(admin, "kew", "2027-02-02") == "24,0,0,true,missing,0"
    expect admin.get("/stations/kew-2/outages").int_at("outages.size") == 0
    expect admin.delete("/stations/kew-2/outages/{id}").status() == 404
    expect admin.delete("/stations/kew/outages/{"x".repeat(4_000)}").status() == 404
    expect admin.delete("/stations/kew/outages/{id}").status() == 204
    expect admin.delete("/stations/kew/outages/{id}").status() == 404
    expect admin.get("/stations/kew/outages").json_at("outages") == "[{earlier.body}]"
  })
}

test "an outage needs a coordinator, a station, a later end and a reason" with scenarios {
  with_server(() => {
    admin = log_in("admin")
    logger = set_up_station(admin, "kew")
    expect mark_outage(admin, "kew", noon, noon).text_at("field") == "to"
    expect mark_outage(admin, "kew", two_pm, noon).text_at("field") == "to"
    expect mark_outage(admin, "kew", "2027-02-01T12:00:00", two_pm).text_at("field") == "from"
    for reason in ["", "é".repeat(100) + "e"] {
      expect mark_outage(admin, "kew", noon, two_pm, reason).text_at("field") == "reason"
    }

    expect mark_outage(admin, "wick", noon, two_pm).status() == 404
    expect admin.get("/stations/wick/outages").status() == 404
    id = mark_outage(admin, "kew", noon, two_pm, "é".repeat(100)).text_at("id")
    for client in [logger, anonymous()] {
      expect mark_outage(client, "kew", noon, two_pm).status() == 401
      expect client.get("/stations/kew/outages").status() == 401
      expect client.delete("/stations/kew/outages/{id}").status() == 401
    }

    expect admin.get("/stations/kew/outages").int_at("outages.size") == 1
  })
}

test "outages uncover their time together, whenever it's reported, and their tips still count"
    with scenarios {
  with_server(() => {
    admin = log_in("admin")
    logger = set_up_station(admin, "kew")
    first = mark_outage(admin, "kew", "2027-02-01T10:00:00Z", "2027-02-01T12:30:00Z")
    _ = post_period(logger, whole_day("2027-02-02"), ["2027-02-01T10:30:00Z"])
    _ = mark_outage(admin, "kew", "2027-02-01T12:30:00Z", "2027-02-01T14:00:00.000001Z")
    _ = mark_outage(admin, "kew", "2027-02-01T11:00:00Z", noon)
    expect hour_statuses(admin, "kew", "2027-02-02") == "cpmmmp" + "c".repeat(18)
    expect day_ending(admin, "kew", "2027-02-02") == "24,1,2,true,partial,19"

    // The outage that it overlapped stays.
    _ = admin.delete("/stations/kew/outages/{first.text_at("id")}")
    expect hour_statuses(admin, "kew", "2027-02-02") == "ccmpmp" + "c".repeat(18)
  })
}

fn check_blocked_day(admin: TestClient) {
  expect day_ending(admin, "kew", "2026-10-25") == "25,1,2,true,partial,22"
  expect hour_statuses(admin, "kew", "2026-10-25") == "c".repeat(17) + "pmp" + "c".repeat(5)
}

test "an outage outlasts a repeated period and a restart, until a coordinator withdraws it"
    with scenarios {
  with_server(() => {
    admin = log_in("admin")
    kew = set_up_station(admin, "kew", "Europe/London", first_date: "2026-10-24")
    file = "timestamp\n2026-10-25T01:45:00Z\n"
    _ = upload_files(kew, [file], whole_day("2026-10-25"))
    (from, to) = ("2026-10-25T01:00:00Z", "2026-10-25T03:30:00Z")
    path = "/stations/kew/outages/{mark_outage(admin, "kew", from, to).text_at("id")}"
    check_blocked_day(admin)
    expect upload_files(kew, [file], whole_day("2026-10-25")).status() == 200
    check_blocked_day(admin)
    start([])
    check_blocked_day(admin)

    expect mark_outage(kew, "kew", from, to).status() == 401
    expect kew.get("/stations/kew/outages").status() == 401 and kew.delete(path).status() == 401
    expect admin.delete(path).status() == 204
    expect day_ending(admin, "kew", "2026-10-25") == "25,1,2,true,complete,25"
    expect admin.delete(path).status() == 404
  })
}

test "a period or an outage that races its station's removal isn't left behind" with scenarios {
  with_server(() => {
    admin = log_in("admin")
    logger = set_up_station(admin, "kew")
    _ = post_period(logger, whole_day("2027-02-03"))
    _ = mark_outage(admin, "kew", noon, two_pm)
    statuses = simulate(only: [], () => tasks.map_index(3, i => match i {
      0 => post_period(logger, whole_day("2027-02-02")).status()
      1 => mark_outage(admin, "kew", noon, two_pm).status()
      else => admin.delete("/stations/kew").status()
    }))

    expect statuses is [200 | 401, 201 | 404, 204]
    _ = add_station(admin, "kew")
    expect admin.get("/stations/kew/outages").int_at("outages.size") == 0
    for date in ["2027-02-02", "2027-02-03"] {
      expect day_ending(admin, "kew", date) == "24,0,0,true,missing,0"
    }
  })
}
