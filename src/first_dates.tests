// A station's record, which is the days from its first date on that it has totals for.
import csv
import tasks
import server/scenarios { anonymous, start }
import ./network {
  add_station, daily_tips, day_ending, log_in, move_first_date, post_or_upload, post_tips,
  refusal_in, rows_in, set_clock, set_up_station, storm_figures, tenths_on, upload_files, whole_day,
  with_server,
}
import ./state { Tip }
import ./times { at }

test "a first date is from 1900 to the station's own day under way, which is the default"
    with scenarios {
  with_server(() => {
    admin = log_in("admin")
    for date in ["1899-12-31", "2027-03-02", "2026-02-30", ""] {
      refusal = add_station(admin, "boston", "America/New_York", first_date: date)
      expect refusal.status() == 400 and refusal.text_at("field") == "first_date"
    }

    added = [
      add_station(admin, "a", "America/New_York", first_date: "1900-01-01"),
      add_station(admin, "b", "America/New_York", first_date: "2027-03-01"),
      add_station(admin, "c", "America/New_York", first_date: none),
      add_station(admin, "d", "Europe/London", first_date: none),
    ]

    listed = admin.get("/stations")
    for i, date in ["1900-01-01", "2027-03-01", "2027-03-01", "2027-03-02"] {
      expect added[i].text_at("first_date") == date
      expect listed.json_at("stations.{i}") == added[i].body
    }
  })
}

const october_tips: List<Text> = ["2026-10-24T09:00:00+01:00", "2026-10-26T12:00:00Z"]

test "a record starts at 9:00 on the day before its first date" with scenarios {
  with_server(() => {
    admin = log_in("admin")
    kew = set_up_station(admin, "kew", "Europe/London", first_date: "2026-10-25")
    refusal = post_tips(kew, ["2026-10-24T08:59:59.999999+01:00"])
    expect refusal_in(refusal) == "422 before_record"
    expect refusal.text_at("message")
      == "the tip at 2026-10-24T07:59:59.999999Z is before the station's first date, 2026-10-25"
    expect post_tips(kew, october_tips).int_at("added") == 2
    day = admin.get("/stations/kew/days/2026-10-25")
    expect day.int_at("hours.size") == 25 and day.json_at("total.ended") == "true"
    expect day.int_at("total.tips") == 1 and day.int_at("total.tenths_mm") == 2
  })
}

test "a new station's record has just its day under way" with scenarios {
  with_server(() => {
    set_clock("2027-01-07T09:30:00Z")
    admin = log_in("admin")
    _ = set_up_station(admin, "new", "Europe/London", first_date: none)
    for date in ["2027-01-07", "2027-01-09"] {
      refusal = admin.get("/stations/new/days/{date}")
      expect refusal_in(refusal) == "404 no_record"
    }

    day = admin.get("/stations/new/days/2027-01-08")
    expect day.status() == 200 and day.int_at("hours.size") == 24
    expect day.json_at("total.ended") == "false"
    for hour in 0..24 { expect day.json_at("hours.{hour}.ended") == "false" }
    expect rows_in(admin.get("/").body).has("Gauge at new new 2027-01-08 0.0? – 0.0? – – – silent")
  })
}

test "a file from a logger whose clock has reset is refused, and adds no days" with scenarios {
  with_server(() => {
    admin = log_in("admin")
    logger = set_up_station(admin, "changi", "Asia/Singapore")
    refusal = upload_files(logger, ["1970-01-01T00:00:05Z\n2027-03-01T10:00:00+08:00\n"])
    expect refusal.status() == 422 and refusal.text_at("error") == "before_record"
    expect refusal.text_at("message")
      == "the tip at 1970-01-01T00:00:05.000Z is before the station's first date, 2026-01-01"
    expect admin.get("/exports/daily.csv?from=1981-01-01&to=2025-12-31").body.lines().size == 1
    expect admin.get("/stations/changi/days/2027-03-02").int_at("total.tips") == 0
  })
}

test "the network's sheet has each station's own record, which a reset clock can't lengthen"
    with scenarios {
  with_server(() => {
    set_clock("2027-01-07T09:30:00Z")
    admin = log_in("admin")
    changi = set_up_station(admin, "changi", "Asia/Singapore", first_date: "2026-12-01")
    _ = set_up_station(admin, "kew", "Europe/London", first_date: "2026-10-25")
    _ = set_up_station(admin, "new", "Europe/London", first_date: none)
    for i, date in ["2026-12-01", "2026-10-25", "2027-01-08"] {
      expect admin.get("/stations").text_at("stations.{i}.first_date") == date
    }

    refusal = upload_files(changi, ["1970-01-01T00:00:05Z\n2026-12-01T10:00:00+08:00\n"])
    expect refusal_in(refusal) == "422 before_record"
    rows = daily_tips(admin, "from=1981-01-01&to=2026-12-31")
    expect rows.size == 99 and rows.all(row => row.2 == 0)
    expect rows.count(row => row.0 == "changi") == 31 and rows.count(row => row.0 == "kew") == 68
  })
}

test "a first date moves either way and loses no tip, and a bad move changes nothing"
    with scenarios {
  with_server(() => {
    set_clock("2027-01-07T09:30:00Z")
    admin = log_in("admin")
    kew = set_up_station(admin, "kew", "Europe/London", first_date: "2026-10-25")
    october = "station=kew&from=2026-10-01&to=2026-10-31"
    _ = post_tips(kew, october_tips)
    expect move_first_date(admin, "kew", "2026-10-27").status() == 200
    shorter = daily_tips(admin, october)
    expect shorter.size == 5 and shorter.filter(row => row.2 > 0) == [("kew", "2026-10-27", 1)]
    refusal = admin.get("/stations/kew/days/2026-10-25")
    expect refusal_in(refusal) == "404 no_record"

    expect move_first_date(admin, "kew", "2026-10-28").status() == 200
    expect rows_in(admin.get("/").body)
      .has("Gauge at kew kew 2027-01-08 0.0? 0.0? 0.0? 0.0? – – silent")

    start([])
    expect move_first_date(admin, "kew", "2026-10-20").status() == 200
    longer = daily_tips(admin, october)
    expect longer.size == 12
    expect longer.filter(row => row.2 > 0) == [("kew", "2026-10-25", 1), ("kew", "2026-10-27", 1)]
    expect post_tips(kew, october_tips).body == `{"station":"kew","added":0,"duplicates":2}`

    for date in ["2027-01-09", "1899-12-31", "2026-02-30"] {
      expect move_first_date(admin, "kew", date).status() == 400
    }

    with_bucket = `{"first_date":"2026-10-21","bucket_tenths_mm":2}`
    expect admin.patch("/stations/kew", with_bucket).status() == 400
    expect move_first_date(kew, "kew", "2026-10-21").status() == 401
    expect admin.get("/stations").text_at("stations.0.first_date") == "2026-10-20"
  })
}

test "a tip that a move leaves outside the record is kept, but refused if it's sent again"
    with scenarios {
  with_server(() => {
    admin = log_in("admin")
    logger = set_up_station(admin, "kew")
    tip: List<Text> = ["2027-02-01T12:00:00Z"]
    _ = post_tips(logger, tip)
    moved = move_first_date(admin, "kew", "2027-03-02")
    expect moved.status() == 200 and moved.text_at("first_date") == "2027-03-02"
    expect admin.get("/stations").json_at("stations.0") == moved.body
    expect post_tips(logger, tip).text_at("error") == "before_record"
    expect admin.delete("/stations/kew").text_at("error") == "has_tips"

    expect move_first_date(admin, "kew", "1900-01-01").status() == 200
    expect tenths_on(admin, "kew", "2027-02-02") == 2
    expect post_tips(logger, tip).int_at("duplicates") == 1
  })
}

test "periods that a move leaves outside the record come back when it's undone" with scenarios {
  with_server(() => {
    admin = log_in("admin")
    kew = set_up_station(admin, "kew", "Europe/London", first_date: "2026-10-24")
    _ = upload_files(kew, ["timestamp\n"], whole_day("2026-10-24"))
    _ = upload_files(kew, ["timestamp\n2026-10-25T01:45:00Z\n"], whole_day("2026-10-25"))
    _ = move_first_date(admin, "kew", "2026-10-27")
    expect storm_figures(admin, "kew") == "0.0? 0.0? 0.0? 0.0? – – silent"
    _ = move_first_date(admin, "kew", "2026-10-24")
    expect day_ending(admin, "kew", "2026-10-24") == "24,0,0,true,complete,24"
    expect day_ending(admin, "kew", "2026-10-25") == "25,1,2,true,complete,25"
    expect storm_figures(admin, "kew")
      == "0.0? 0.0? 0.0? 0.0? 2026-10-25 01:45 GMT 2026-10-25 09:00 GMT silent"
  })
}

test "a move needs a coordinator, a station, a date within bounds and no other field"
    with scenarios {
  with_server(() => {
    admin = log_in("admin")
    logger = set_up_station(admin, "kew")
    for date in ["1899-12-31", "2027-03-03", "2026-02-30", "2026-02-01T00:00:00Z"] {
      refusal = move_first_date(admin, "kew", date)
      expect refusal.status() == 400 and refusal.text_at("field") == "first_date"
    }

    for body in [`{}`, `{"first_date":null}`, `{"first_date":"2026-02-01","name":"Kew"}`] {
      expect admin.patch("/stations/kew", body).status() == 400
    }

    for client in [logger, anonymous()] {
      expect move_first_date(client, "kew", "2026-02-01").status() == 401
    }

    expect move_first_date(admin, "wick", "2026-02-01").status() == 404
    expect admin.get("/stations").text_at("stations.0.first_date") == "2026-01-01"
  })
}

test "when a tip races a move past it, it's either saved or refused, and the move stands"
    with scenarios {
  with_server(() => {
    admin = log_in("admin")
    logger = set_up_station(admin, "kew")
    (posted, moved) = simulate(
      only: [],
      () => tasks.all(
        () => post_tips(logger, ["2027-02-01T12:00:00Z"]).status(),
        () => move_first_date(admin, "kew", "2027-02-03").status(),
      ),
    )

    expect (posted, moved) is (200, 200) | (422, 200)
    expect admin.get("/stations").text_at("stations.0.first_date") == "2027-02-03"
    _ = move_first_date(admin, "kew", "2027-02-02")
    expect tenths_on(admin, "kew", "2027-02-02") == if posted == 200 { 2 } else { 0 }
  })
}

test "a day outside the record has no total, and isn't reported as dry" with scenarios {
  with_server(() => {
    admin = log_in("admin")
    _ = set_up_station(admin, "kew", first_date: "2026-10-25")
    for date in ["2026-10-24", "2027-03-03", "2099-01-01"] {
      refusal = admin.get("/stations/kew/days/{date}")
      expect refusal.status() == 404 and refusal.text_at("error") == "no_record"
    }

    for date in ["2026-10-25", "2027-03-02"] { expect tenths_on(admin, "kew", date) == 0 }
  })
}

table Place  | zone: Str {
  london     | "Europe/London"
  singapore  | "Asia/Singapore"
  far_ahead  | "Pacific/Kiritimati"
  far_behind | "Pacific/Pago_Pago"
}

// What a clock may count from, once it's wrong.
table Origin | timestamp: Str {
  year_zero  | "0000-01-03T00:00:00Z"
  ntp        | "1900-01-01T00:00:00Z"
  unix       | "1970-01-01T00:00:00Z"
  gps        | "1980-01-06T00:00:00Z"
  y2k        | "2000-01-01T00:00:00Z"
  present    | "2027-03-01T09:00:00Z"
}

type Hours = Int where -48 <= it <= 48
data Batch { is_file: Bool, tips: Few<(Origin, Hours)> }
type Few<T> = List<T> where it.size <= 4
data DatedRow is csv.Csv { date: Text }

test "whatever a logger sends, its station's sheet has the same days" (
  place: Place,
  batches: Few<Batch>,
) with scenarios {
  set_time_limit(120s)
  with_server(() => {
    admin = log_in("admin")
    logger = set_up_station(admin, "gauge", place.zone, first_date: none)
    whole_sheet = "/exports/daily.csv?from=0000-01-01&to=9999-12-31"
    dates = csv.decode<DatedRow>(admin.get(whole_sheet).body, ',')
    expect not dates.is_empty()
    for batch in batches {
      timestamps =
        batch.tips.map(((origin, hours)) => time.format(at(origin.timestamp) + 1h * hours))

      _ = post_or_upload(logger, batch.is_file, [], timestamps)

      sheet = admin.get(whole_sheet)
      expect sheet.status() == 200 and csv.decode<DatedRow>(sheet.body, ',') == dates
    }
  })
}

test "an older station's record starts on the day that it was added, or of an earlier tip" {
  added_at = Moment.epoch() + 240h  // 1970-01-11, at midnight
  undated = Station { name: "Kew", zone_name: "UTC", bucket: 2, added_at }
  var state = State {}
  for code in ["dry", "early", "late"] { state.stations.put(code, undated) }
  state.stations.put("moved", Station { ..undated, first_date: time.date(added_at + 48h) })
  for code in ["early", "moved"] { state.tips.put((code, Moment.epoch() + 9h), Tip {}) }
  for code in ["early", "late"] { state.tips.put((code, added_at + 100h), Tip {}) }

  expect are_missing(state)
  fill_in(edit state)
  expect not are_missing(state)
  expect state.stations.all().map(row => "{row.key()} {row.value().record_start()}")
    == ["dry 1970-01-11", "early 1970-01-02", "late 1970-01-11", "moved 1970-01-13"]
}
