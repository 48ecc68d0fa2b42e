import tasks
import server/scenarios { Reply, TestClient, power_loss, start }
import ./network {
  day_ending, hour_statuses, log_in, pair, post_or_upload, post_period, post_tips, refusal_in,
  set_clock, set_up_station, tenths_on, upload_files, whole_day, with_server,
}

fn minutes(from: Int, to: Int) -> Period {
  Period { from: Moment.epoch() + 1m * from, to: Moment.epoch() + 1m * to }
}

test "a logger that reports every minute has one stretch, and leaves other stations' alone" {
  var state = State {}
  for code in ["ke", "kew-2"] { save(edit state, code, minutes(5, 6)) }
  for minute in 0..100 {
    save(edit state, "kew", minutes(minute, minute + 1), limit: 1)
  }

  expect meeting(state, "kew", minutes(-10, 200)) == [minutes(0, 100)]
  expect meeting(state, "kew", minutes(50, 51)) == [minutes(0, 100)]
  expect meeting(state, "kew", minutes(101, 102)) == []

  remove_all(edit state, "kew")
  expect meeting(state, "kew", minutes(0, 100)) == []
  for code in ["ke", "kew-2"] {
    expect meeting(state, code, minutes(0, 100)) == [minutes(5, 6)]
  }
}

// test/largest.py does the same with the real limit.
test "a station with all its stretches can still repeat, lengthen and join them" {
  var state = State {}
  for from in [10, 20, 30] { save(edit state, "kew", minutes(from, from + 1), limit: 3) }
  expect save(edit state, "kew", minutes(40, 41), limit: 3) fails error.Error { status: 409, .. }
  save(edit state, "wick", minutes(40, 41), limit: 3)
  for period in [
    minutes(10, 11),
    minutes(9, 10),
    minutes(31, 32),
    minutes(11, 20),
    minutes(40, 41),
  ] {
    save(edit state, "kew", period, limit: 3)
  }

  expect meeting(state, "kew", minutes(0, 50)) == [minutes(9, 21), minutes(30, 32), minutes(40, 41)]
}

test "a period is both from and a later to, or a date alone" with scenarios {
  as_file = each(false, true)
  with_server(() => {
    logger = set_up_station(log_in("admin"), "kew")
    (from, to) = ("2027-02-01T12:00:00Z", "2027-02-01T12:00:00.000001Z")
    (both, date) = (pair(from, to), whole_day("2027-02-02"))
    for fields in [both, date] {
      expect post_or_upload(logger, as_file, fields).body
        == `{"station":"kew","added":0,"duplicates":0}`
    }

    bad: List<List<(Text, Text)>> = [
      both[..1],
      both[1..],
      both[..1] + date,
      both[1..] + date,
      both + date,
      pair(from, from),
      pair(to, from),
      pair("2027-02-01T11:00:00", to),
      pair(from, "noon"),
      whole_day("2027-02-30"),
      whole_day(from),
    ]

    for fields in bad {
      expect post_or_upload(logger, as_file, fields).status() == 400
    }
  })
}

test "a period's field can't be given twice" with scenarios {
  with_server(() => {
    logger = set_up_station(log_in("admin"), "kew")
    expect logger.post("/tips", `{"date":"2027-02-02","date":"2027-02-03"}`).status() == 400
    twice = whole_day("2027-02-02") + whole_day("2027-02-03")
    expect upload_files(logger, [""], twice).status() == 400
  })
}

test "a post needs tips or a period, and an upload always needs its file" with scenarios {
  with_server(() => {
    logger = set_up_station(log_in("admin"), "kew")
    expect logger.post("/tips", `{}`).text_at("message") == "tips: is needed"
    expect logger.post("/tips", `{"tips":null}`).text_at("field") == "tips"
    expect logger.post("/tips", `{"date":"2027-02-02","from":null}`).int_at("added") == 0
    expect upload_files(logger, [], whole_day("2027-02-02")).text_at("error") == "bad_file"
    blank = pair("", "") + whole_day("") + [("volts", "3.1")]
    expect upload_files(logger, ["2027-02-01T12:00:00Z"], blank).int_at("added") == 1
  })
}

test "a period is in the record, at most 15 minutes ahead, and has all its tips" with scenarios {
  as_file = each(false, true)
  with_server(() => {
    admin = log_in("admin")
    logger = set_up_station(admin, "apia", "Pacific/Apia", first_date: "2011-12-01")
    (earliest, soon) = ("2011-11-30T09:00:00-10:00", "2027-03-01T09:15:00Z")
    for (fields, code) in [
      (pair(earliest, "2027-03-01T09:16:00Z"), "future_period"),
      (pair(earliest, "9999-12-31T23:59:59Z"), "future_period"),
      (whole_day("2027-03-02"), "future_period"),
      (whole_day("9999-12-31"), "future_period"),
      (pair("2011-11-30T08:59:59.999999-10:00", soon), "before_record"),
      (pair("0000-01-01T00:00:00Z", soon), "before_record"),
      (whole_day("2011-11-30"), "before_record"),
      (whole_day("0000-01-01"), "before_record"),
      (whole_day("2011-12-30"), "irregular_day"),
    ] {
      refusal = post_or_upload(logger, as_file, fields)
      expect refusal.status() == 422 and refusal.text_at("error") == code
    }

    (first, last) = ("2027-01-31T20:00:00.000Z", "2027-02-01T19:59:59.999999Z")
    for stray in ["2027-01-31T19:59:59.999999Z", "2027-02-01T20:00:00.000Z"] {
      refusal = post_or_upload(logger, as_file, whole_day("2027-02-02"), [first, stray])
      expect refusal.status() == 422 and refusal.text_at("error") == "outside_period"
      expect refusal.text_at("message") == "the tip at {stray} is outside the period"
    }

    expect tenths_on(admin, "apia", "2027-02-02") == 0
    expect post_or_upload(logger, as_file, whole_day("2027-02-02"), [first, last]).int_at("added")
      == 2
    expect post_or_upload(logger, as_file, whole_day("2011-12-01")).status() == 200

    // This spans the day that Samoa skipped.
    expect post_or_upload(logger, as_file, pair(earliest, soon), [first]).int_at("duplicates") == 1
  })
}

test "a refused period covers nothing, and nor does a tip that comes without one" with scenarios {
  with_server(() => {
    set_clock("2027-01-07T09:30:00Z")
    admin = log_in("admin")
    wick = set_up_station(admin, "wick", "Europe/London", first_date: "2026-10-24")
    (noon, nine_am, date) =
      ("2026-10-26T12:00:00Z", "2026-10-27T09:00:00Z", whole_day("2026-10-27"))
    outside = post_period(wick, date, [noon, nine_am])
    expect refusal_in(outside) == "422 outside_period"
    expect outside.contains("2026-10-27T09:00:00")
    for (fields, status, code) in [
      (pair("1970-01-01T00:00:00Z", nine_am), 422, "before_record"),
      (pair("2027-01-07T09:00:00Z", "2027-01-07T09:46:00Z"), 422, "future_period"),
      (whole_day("2027-01-08"), 422, "future_period"),
      (copy pair(noon, nine_am)[..1], 400, "bad_request"),
      (pair(noon, noon), 400, "bad_request"),
      (pair(noon, nine_am) + date, 400, "bad_request"),
    ] {
      refusal = post_period(wick, fields)
      expect refusal.status() == status and refusal.text_at("error") == code
    }

    bad_file = upload_files(wick, ["{noon}\nnoon\n"], date)
    expect bad_file.status() == 400 and bad_file.text_at("error") == "bad_file"
    rows =
      admin.get("/exports/daily.csv?station=wick&from=2026-10-24&to=2027-01-08").body.lines()[1..]
    expect rows.size == 77 and rows.all(row => row.ends_with(",missing,0"))

    _ = post_tips(wick, [noon])
    expect day_ending(admin, "wick", "2026-10-27") == "24,1,2,true,partial,0"
    expect hour_statuses(admin, "wick", "2026-10-27") == "mmmp" + "m".repeat(20)
  })
}

test "a period isn't saved if one of its tips is refused" with scenarios {
  with_server(() => {
    admin = log_in("admin")
    logger = set_up_station(admin, "apia", "Pacific/Apia", first_date: "2011-12-01")
    weeks = pair("2011-12-20T00:00:00Z", "2012-01-10T00:00:00Z")
    refusal = post_period(logger, weeks, ["2012-01-05T00:00:00Z", "2011-12-29T12:00:00-10:00"])
    expect refusal.text_at("error") == "irregular_day"
    expect day_ending(admin, "apia", "2012-01-06") == "24,0,0,true,missing,0"
    _ = post_period(logger, weeks)
    for date in ["2011-12-29", "2012-01-06"] {
      expect day_ending(admin, "apia", date) == "24,0,0,true,complete,24"
    }
  })
}

// Three hours in a row, each with one tip. The middle one is a file.
fn send_hour(logger: TestClient, hour: Int) -> Reply {
  fields = pair("2027-02-01T1{hour}:00:00Z", "2027-02-01T1{hour + 1}:00:00Z")
  post_or_upload(logger, hour == 1, fields, ["2027-02-01T1{hour}:30:00Z"])
}

test "periods that arrive together are all kept" with scenarios {
  with_server(() => {
    admin = log_in("admin")
    logger = set_up_station(admin, "kew")
    _ = simulate(only: [], () => tasks.map_index(3, hour => send_hour(logger, hour)))
    expect hour_statuses(admin, "kew", "2027-02-02") == "mccc" + "m".repeat(20)
  })
}

test "whatever fails, tips and their period are saved together, and kept once acknowledged"
    with scenarios {
  with_server(() => {
    admin = log_in("admin")
    logger = set_up_station(admin, "kew")
    replies = simulate(() => tasks.map_index(3, hour => send_hour(logger, hour)))
    power_loss()
    start([])
    day = admin.get("/stations/kew/days/2027-02-02")
    for hour, reply in replies {
      saved = (day.text_at("hours.{hour + 1}.status"), day.int_at("hours.{hour + 1}.tips"))
      expect saved == ("complete", 1) or (saved == ("missing", 0) and reply.end is not :status(200))
    }
  })
}
