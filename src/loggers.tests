import tasks
import time
import server/scenarios { Reply, TestClient, anonymous, power_loss, start }
import ./network {
  clock_field, counts, day_ending, log_in, logger_for, move_first_date, post_or_upload, post_tips,
  refusal_in, set_clock, set_up_station, tenths_on, upload_files, whole_day, with_server,
}
import ./times { at }

test "tips go to their own hour and day, in a day of 25 hours" with scenarios {
  with_server(() => {
    admin = log_in("admin")
    logger = set_up_station(admin, "kew", "Europe/London", 2)
    receipt = post_tips(logger, [
      "2026-10-25T09:00:00Z",
      "2026-10-25T08:59:59.999999Z",
      "2026-10-25T01:30:00+00:00",
      "2026-10-25T01:30:00+01:00",
      "2026-10-24T09:00:00+01:00",
      "2026-10-24T08:59:59+01:00",
    ])

    expect receipt.body == `{"station":"kew","added":6,"duplicates":0}`
    day = admin.get("/stations/kew/days/2026-10-25")
    expect day.json_at("total")
      == `{"start":"2026-10-24T09:00:00+01:00","end":"2026-10-25T09:00:00+00:00","tips":4,"tenths_mm":8,"ended":true,"status":"partial","complete_hours":0}`
    expect day.int_at("hours.size") == 25
    for hour in 0..25 {
      expect day.int_at("hours.{hour}.tenths_mm") == if hour is 0 | 16 | 17 | 24 { 2 } else { 0 }
    }

    expect tenths_on(admin, "kew", "2026-10-24") == 2 and tenths_on(admin, "kew", "2026-10-26") == 2
  })
}

test "a tip counts once, however it's written and whichever key sends it" with scenarios {
  with_server(() => {
    admin = log_in("admin")
    logger = set_up_station(admin, "kew")
    noon = "2027-02-01T12:00:00Z"
    expect post_tips(logger, [noon, noon]).body == `{"station":"kew","added":1,"duplicates":1}`

    respelled: List<Text> = ["2027-02-01T13:00:00+01:00", "2027-02-01 12:00:00.000Z"]
    expect post_tips(logger_for(admin, "kew"), respelled).int_at("duplicates") == 2
    expect tenths_on(admin, "kew", "2027-02-02") == 2

    // A microsecond later is another tip, and so is the same moment at another gauge.
    expect post_tips(logger, ["2027-02-01T12:00:00.000001Z"]).int_at("added") == 1
    expect post_tips(set_up_station(admin, "kew-2", bucket: 5), [noon]).int_at("added") == 1
    expect tenths_on(admin, "kew", "2027-02-02") == 4
      and tenths_on(admin, "kew-2", "2027-02-02") == 5
  })
}

test "a tip counts twice if its post and its file differ in precision" with scenarios {
  with_server(() => {
    set_clock("2027-01-07T09:30:00Z")
    admin = log_in("admin")
    kew = set_up_station(admin, "kew", "Europe/London", 2, "2026-06-01")
    expect counts(post_tips(kew, ["2026-07-22T10:00:00.250Z"])) == (1, 0)
    expect counts(upload_files(kew, ["2026-07-22T10:00:00Z\n"], whole_day("2026-07-23"))) == (1, 0)
    expect day_ending(admin, "kew", "2026-07-23") == "24,2,4,true,complete,24"
  })
}

test "a leap second is the same tip as the second after it, and is in that one's day"
    with scenarios {
  with_server(() => {
    set_clock("2027-01-07T09:30:00Z")
    admin = log_in("admin")
    tokyo = set_up_station(admin, "tokyo", "Asia/Tokyo", 5, "2017-01-01")
    expect counts(post_tips(tokyo, ["2017-01-01T08:59:60+09:00"])) == (1, 0)
    expect counts(post_tips(tokyo, ["2017-01-01T09:00:00+09:00"])) == (0, 1)
    expect day_ending(admin, "tokyo", "2017-01-01") == "24,0,0,true,missing,0"
    expect day_ending(admin, "tokyo", "2017-01-02") == "24,1,5,true,partial,0"
  })
}

test "one bad tip refuses the whole request" with scenarios {
  with_server(() => {
    admin = log_in("admin")
    logger = set_up_station(admin, "apia", "Pacific/Apia", first_date: "2011-01-01")
    good = "2027-02-01T12:00:00+13:00"
    expect post_tips(logger, [good, "2027-02-01T12:30:00"]).text_at("field") == "tips[1]"
    expect post_tips(logger, [good, "2027-03-01T09:16:00Z"]).text_at("error") == "future_tip"
    expect post_tips(logger, [good, "2011-12-29T12:00:00-10:00"]).text_at("error")
      == "irregular_day"
    expect tenths_on(admin, "apia", "2027-02-02") == 0
    expect admin.get("/stations/apia/days/2011-12-30").text_at("error") == "irregular_day"

    // Before the record, it doesn't matter that a day is irregular.
    _ = move_first_date(admin, "apia", "2012-01-01")
    expect post_tips(logger, ["2011-12-29T12:00:00-10:00"]).text_at("error") == "before_record"
    expect admin.get("/stations/apia/days/2011-12-30").text_at("error") == "no_record"

    // In UTC, this one's day would begin before the year 0. It's also before any record.
    utc_logger = set_up_station(admin, "kew")
    expect post_tips(utc_logger, [good, "0000-01-01T00:00:00Z"]).text_at("error") == "before_record"

    // A logger's clock may be a little fast.
    expect post_tips(logger, [good, "2027-03-01T09:14:00Z"]).int_at("added") == 2
  })
}

test "only a logger whose key is live sends tips, and it can't read totals" with scenarios {
  with_server(() => {
    admin = log_in("admin")
    logger = set_up_station(admin, "kew")
    expect logger.get("/stations/kew/days/2027-02-02").status() == 401

    id = admin.get("/stations/kew/keys").text_at("keys.0.id")
    expect admin.delete("/stations/kew/keys/{id}").status() == 204
    for client in [logger, admin, anonymous()] {
      expect post_tips(client, ["2027-02-01T12:00:00Z"]).status() == 401
    }
  })
}

// Three batches of two tips, each of which shares one with the next. The middle one is a file.
fn post_batch(logger: TestClient, batch: Int) -> Reply {
  timestamps: List<Text> = ["2027-02-01T12:0{batch}:00Z", "2027-02-01T12:0{batch + 1}:00Z"]
  post_or_upload(logger, batch == 1, [], timestamps)
}

test "overlapping batches that arrive together count each tip once" with scenarios {
  with_server(() => {
    admin = log_in("admin")
    logger = set_up_station(admin, "kew", bucket: 1)
    replies = simulate(only: [], () => tasks.map_index(3, batch => post_batch(logger, batch)))
    expect replies.sum(reply => reply.int_at("added")) == 4
    expect tenths_on(admin, "kew", "2027-02-02") == 4
  })
}

test "whatever fails, an acknowledged tip is kept and a retry doesn't count it twice"
    with scenarios {
  with_server(() => {
    admin = log_in("admin")
    logger = set_up_station(admin, "kew", bucket: 1)
    replies = simulate(() => tasks.map_index(3, batch => post_batch(logger, batch)))
    power_loss()
    start([])
    for batch, reply in replies {
      if reply.end is :status(200) { expect post_batch(logger, batch).int_at("added") == 0 }
    }

    for batch in 0..3 { expect post_batch(logger, batch).status() == 200 }
    expect tenths_on(admin, "kew", "2027-02-02") == 4
  })
}

test "a file adds only the tips that weren't posted live or uploaded before" with scenarios {
  with_server(() => {
    admin = log_in("admin")
    logger = set_up_station(admin, "kew")
    _ = post_tips(logger, ["2027-02-01T12:00:00Z"])
    file = "timestamp\n2027-02-01T12:00:00Z\n2027-02-01T12:05:00Z\n2027-02-02T09:00:00Z\n"
    expect upload_files(logger, [file]).body == `{"station":"kew","added":2,"duplicates":1}`
    expect upload_files(logger, [file]).body == `{"station":"kew","added":0,"duplicates":3}`
    expect tenths_on(admin, "kew", "2027-02-02") == 4 and tenths_on(admin, "kew", "2027-02-03") == 2
  })
}

test "an upload is one file, which may be empty, and a bad one saves nothing" with scenarios {
  with_server(() => {
    admin = log_in("admin")
    logger = set_up_station(admin, "kew")
    good = "2027-02-01T12:00:00Z\n"
    expect upload_files(logger, [""]).int_at("added") == 0
    expect upload_files(logger, []).status() == 400
    expect upload_files(logger, [good, good]).status() == 400
    expect upload_files(logger, ["{good}noon\n"]).text_at("message").starts_with("line 2:")
    expect upload_files(logger, [good.repeat(20_001)]).status() == 413
    expect upload_files(admin, [good]).status() == 401
    expect tenths_on(admin, "kew", "2027-02-02") == 0
  })
}

test "a date or a clock in an upload's URL is ignored" with scenarios {
  with_server(() => {
    set_clock("2027-01-07T09:30:00Z")
    admin = log_in("admin")
    kew = set_up_station(admin, "kew", "Europe/London", 2, "2026-06-01")
    dated = upload_files(kew, ["2026-08-10T10:00:00Z\n"], path: "/uploads?date=2026-08-11")
    expect counts(dated) == (1, 0)
    expect day_ending(admin, "kew", "2026-08-11") == "24,1,2,true,partial,0"

    clocked = upload_files(kew, ["2026-08-10 10:00:00\n"], path: "/uploads?clock=local")
    expect refusal_in(clocked) == "400 bad_file at line 1"
    expect clocked.text_at("message").contains("clock")
  })
}

test "an upload is refused for its clock, then its date, then its file, and then its period"
    with scenarios {
  with_server(() => {
    set_clock("2027-01-07T09:30:00Z")
    admin = log_in("admin")
    kew = set_up_station(admin, "kew", "Europe/London", 2, "2026-06-01")
    for (fields, expected) in [
      (clock_field("BST") + whole_day("x"), "400 bad_request for clock"),
      (whole_day("x"), "400 bad_request for date"),
      (whole_day("2030-01-01"), "400 bad_file at line 1"),
    ] {
      expect refusal_in(upload_files(kew, ["noon\n"], fields)) == expected
    }
  })
}

test "a form that's cut short saves nothing, wherever it ends" with scenarios {
  with_server(() => {
    admin = log_in("admin")
    logger =
      set_up_station(admin, "kew").with_header("content-type", "multipart/form-data; boundary=edge")
    form = "--edge\r\nContent-Disposition: form-data; name=\"file\"; filename=\"a.csv\"\r\n\r\n"
      + "2027-02-01T12:00:00Z\r\n2027-02-01T12:05:00Z\r\n--edge--"
    for size in 0..form.size {
      expect logger.call_with_bytes("POST", "/uploads", form.bytes[..size]).status() == 400
    }

    expect logger.call_with_bytes("POST", "/uploads", form).int_at("added") == 2
  })
}

test "a batch that would overfill a day saves none of its tips, by either route" with scenarios {
  set_time_limit(120s)
  with_server(() => {
    admin = log_in("admin")
    logger = set_up_station(admin, "kew", bucket: 1)
    nine_am = at("2027-02-01T09:00:00Z")
    all_but_one = List.filled_by(19_999, i => time.format(nine_am + 1s * i))
    expect upload_files(logger, [all_but_one.join("\n")]).int_at("added") == 19_999

    batch: List<Text> = ["2027-02-02T08:00:00Z", "2027-02-02T08:01:00Z", "2027-02-02T09:00:00Z"]
    expect post_tips(logger, batch).text_at("error") == "too_many_tips"
    expect upload_files(logger, [batch.join("\n")]).text_at("error") == "too_many_tips"
    expect post_tips(logger, batch[1..]).int_at("added") == 2
  })
}
