import server/scenarios
import ./network {
  log_in, pair, post_or_upload, set_up_station, tenths_on, upload_files, whole_day, with_server,
}

fn minutes(from: Int, to: Int) -> Period {
  Period { from: Moment.epoch() + 1m * from, to: Moment.epoch() + 1m * to }
}

test "a logger that reports every minute has one stretch, and leaves other stations' alone" {
  var state = State {}
  for code in ["ke", "kew-2"] { record(edit state, code, minutes(5, 6)) }
  for minute in 0..100 {
    record(edit state, "kew", minutes(minute, minute + 1), limit: 1)
  }

  expect meeting(state, "kew", minutes(-10, 200)) == [minutes(0, 100)]
  expect meeting(state, "kew", minutes(50, 51)) == [minutes(0, 100)]
  expect meeting(state, "kew", minutes(101, 102)) == []

  remove_all(edit state, "kew")
  expect meeting(state, "kew", minutes(0, 100)) == []
  for code in ["ke", "kew-2"] {
    expect meeting(state, code, minutes(0, 100)) == [minutes(5, 6)]
  }
}

// test/largest.py does the same with the real limit.
test "a station with all its stretches can still repeat, lengthen and join them" {
  var state = State {}
  for from in [10, 20, 30] { record(edit state, "kew", minutes(from, from + 1), limit: 3) }
  expect record(edit state, "kew", minutes(40, 41), limit: 3) fails error.Error { status: 409, .. }
  record(edit state, "wick", minutes(40, 41), limit: 3)
  for period in [
    minutes(10, 11),
    minutes(9, 10),
    minutes(31, 32),
    minutes(11, 20),
    minutes(40, 41),
  ] {
    record(edit state, "kew", period, limit: 3)
  }

  expect meeting(state, "kew", minutes(0, 50)) == [minutes(9, 21), minutes(30, 32), minutes(40, 41)]
}

test "a period is both from and a later to, or a date alone" with scenarios {
  as_file = each(false, true)
  with_server(() => {
    logger = set_up_station(log_in("admin"), "kew")
    (from, to) = ("2027-02-01T12:00:00Z", "2027-02-01T12:00:00.000001Z")
    (both, date) = (pair(from, to), whole_day("2027-02-02"))
    for fields in [both, date] {
      expect post_or_upload(logger, as_file, fields).body
        == `{"station":"kew","added":0,"duplicates":0}`
    }

    bad: List<List<(Text, Text)>> = [
      both[..1],
      both[1..],
      both[..1] + date,
      both[1..] + date,
      both + date,
      pair(from, from),
      pair(to, from),
      pair("2027-02-01T11:00:00", to),
      pair(from, "noon"),
      whole_day("2027-02-30"),
      whole_day(from),
    ]

    for fields in bad {
      expect post_or_upload(logger, as_file, fields).status() == 400
    }
  })
}

test "a period's field can't be given twice" with scenarios {
  with_server(() => {
    logger = set_up_station(log_in("admin"), "kew")
    expect logger.post("/tips", `{"date":"2027-02-02","date":"2027-02-03"}`).status() == 400
    twice = whole_day("2027-02-02") + whole_day("2027-02-03")
    expect upload_files(logger, [""], twice).status() == 400
  })
}

test "a post needs tips or a period, and an upload always needs its file" with scenarios {
  with_server(() => {
    logger = set_up_station(log_in("admin"), "kew")
    expect logger.post("/tips", `{}`).text_at("message") == "tips: is needed"
    expect logger.post("/tips", `{"tips":null}`).text_at("field") == "tips"
    expect logger.post("/tips", `{"date":"2027-02-02","from":null}`).int_at("added") == 0
    expect upload_files(logger, [], whole_day("2027-02-02")).text_at("error") == "bad_file"
    blank = pair("", "") + whole_day("") + [("volts", "3.1")]
    expect upload_files(logger, ["2027-02-01T12:00:00Z"], blank).int_at("added") == 1
  })
}

test "a period is in the record, at most 15 minutes ahead, and has all its tips" with scenarios {
  as_file = each(false, true)
  with_server(() => {
    admin = log_in("admin")
    logger = set_up_station(admin, "apia", "Pacific/Apia", first_date: "2011-12-01")
    (start, soon) = ("2011-11-30T09:00:00-10:00", "2027-03-01T09:15:00Z")
    for (fields, code) in [
      (pair(start, "2027-03-01T09:16:00Z"), "future_period"),
      (pair(start, "9999-12-31T23:59:59Z"), "future_period"),
      (whole_day("2027-03-02"), "future_period"),
      (whole_day("9999-12-31"), "future_period"),
      (pair("2011-11-30T08:59:59.999999-10:00", soon), "before_record"),
      (pair("0000-01-01T00:00:00Z", soon), "before_record"),
      (whole_day("2011-11-30"), "before_record"),
      (whole_day("0000-01-01"), "before_record"),
      (whole_day("2011-12-30"), "irregular_day"),
    ] {
      refusal = post_or_upload(logger, as_file, fields)
      expect refusal.status() == 422 and refusal.text_at("error") == code
    }

    (first, last) = ("2027-01-31T20:00:00.000Z", "2027-02-01T19:59:59.999999Z")
    for stray in ["2027-01-31T19:59:59.999999Z", "2027-02-01T20:00:00.000Z"] {
      refusal = post_or_upload(logger, as_file, whole_day("2027-02-02"), [first, stray])
      expect refusal.status() == 422 and refusal.text_at("error") == "outside_period"
      expect refusal.text_at("message") == "the tip at {stray} is outside the period"
    }

    expect tenths_on(admin, "apia", "2027-02-02") == 0
    expect post_or_upload(logger, as_file, whole_day("2027-02-02"), [first, last]).int_at("added")
      == 2
    expect post_or_upload(logger, as_file, whole_day("2011-12-01")).status() == 200

    // This spans the day that Samoa skipped.
    expect post_or_upload(logger, as_file, pair(start, soon), [first]).int_at("duplicates") == 1
  })
}
