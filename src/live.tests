import server/scenarios { OpenStream, anonymous, move_clock }
import ./network {
  add_station, day_ending, log_in, mark_outage, move_first_date, pair, post_period, post_tips,
  rows_in, server_time, set_clock, set_up_station, storm_figures, with_server,
}

test "the page shows each station's hours and days, with the wettest first" with scenarios {
  with_server(() => {
    admin = log_in("admin")
    expect admin.get("/").contains("There are no stations yet.")
    _ = set_up_station(admin, "alice", "Australia/Darwin")
    _ = post_tips(set_up_station(admin, "kew", "Europe/London", 2), [
      "2027-03-01T07:59:00Z",
      "2027-03-01T08:00:00Z",
      "2027-03-01T08:59:59Z",
      "2027-03-01T09:00:00Z",
    ])

    _ = post_tips(set_up_station(admin, "paris", "Europe/Paris", 5), [
      "2027-03-01T09:10:00+01:00",
      "2027-03-01T09:20:00+01:00",
      "2027-03-01T10:00:00+01:00",
    ])

    // This hour, the last hour, the day so far and the day before.
    expect rows_in(admin.get("/").body) == [
      "Gauge at paris paris 2027-03-02 0.5? 1.0? 1.5? 0.0? 2027-03-01 10:00 CET – silent",
      "Gauge at kew kew 2027-03-02 0.2? 0.4? 0.2? 0.6? 2027-03-01 09:00 GMT – silent",
      "Gauge at alice alice 2027-03-02 0.0? 0.0? 0.0? 0.0? – – silent",
    ]
  })
}

// The values of an attribute, in the order that the page has them.
fn attributes_in(html: Str, name: Str) -> List<Text> {
  html.split_text(" {name}=\"").list()[1..].map(rest => copy rest.cut('"').0)
}

// The only station's `viewBox`, and then each bar's `x`, `y` and `height`.
fn chart_on(page: Str) -> List<Text> {
  (x, y, height) =
    (attributes_in(page, "x"), attributes_in(page, "y"), attributes_in(page, "height"))
  attributes_in(page, "viewBox") + List.filled_by(x.size, i => "{x[i]}, {y[i]}, {height[i]}")
}

test "a chart has a bar for each wet hour, and is as tall as 10 mm or its wettest hour"
    with scenarios {
  with_server(() => {
    set_clock("2027-01-07T09:30:00Z")
    admin = log_in("admin")
    tokyo = set_up_station(admin, "tokyo", "Asia/Tokyo", 5, "2017-01-01")
    _ = post_tips(tokyo, ["2027-01-07T09:10:00+09:00"])
    expect chart_on(admin.get("/").body) == ["0 0 96 100", "0, 95, 5"]
    _ = post_tips(
      tokyo,
      List.filled_by(24, minute => "2027-01-07T11:{minute.zero_pad(2)}:00+09:00"),
    )
    expect chart_on(admin.get("/").body) == ["0 0 96 120", "0, 115, 5", "8, 0, 120"]
  })
}

test "a day or an hour before the record has a dash, and isn't shown as dry" with scenarios {
  with_server(() => {
    admin = log_in("admin")
    _ = add_station(admin, "kew", first_date: none)
    expect rows_in(admin.get("/").body) == ["Gauge at kew kew 2027-03-02 0.0? – 0.0? – – – silent"]
    move_clock(1h)
    expect rows_in(admin.get("/").body)
      == ["Gauge at kew kew 2027-03-02 0.0? 0.0? 0.0? – – – silent"]
    _ = move_first_date(admin, "kew", "2027-03-01")
    expect rows_in(admin.get("/").body)
      == ["Gauge at kew kew 2027-03-02 0.0? 0.0? 0.0? 0.0? – – silent"]

    // If the server's clock is set back, even the day under way can be before the record.
    move_clock(-48h)
    expect rows_in(admin.get("/").body) == ["Gauge at kew kew – – – – – – – silent"]
  })
}

test "a station's name can't add markup to the page" with scenarios {
  with_server(() => {
    admin = log_in("admin")
    _ = admin.post("/stations", `{"code":"a","name":"<i>A","time_zone":"UTC","bucket_tenths_mm":1}`)
    expect admin.get("/").body.contains("&lt;i&gt;A")
  })
}

test "a browser is sent to sign in, and comes back to the page" with scenarios {
  with_server(() => {
    var browser = anonymous().with_cookies()
    expect browser.get("/").status() == 200 and browser.path == "/sign-in"
    refused = browser.post("/sign-in", "name=admin&password=wrong+password")
    expect refused.status() == 401 and refused.contains("<form")
    expect browser.post("/sign-in", "name=admin&password=admin+password").contains("Rain now")
    expect browser.post_cross_site("/sign-out", "").status() == 403
    _ = browser.post("/sign-out", "")
    expect browser.get("/").status() == 200 and browser.path == "/sign-in"
  })
}

fn is_told(events: OpenStream) -> Bool {
  events.read_for(3s).any(event => event.contains("changed"))
}

test "an open page hears of each new tip, station and hour, and not of a duplicate" with scenarios {
  with_server(() => {
    admin = log_in("admin")
    logger = set_up_station(admin, "kew")
    events = admin.stream("/live/events")
    expect is_told(events) and not is_told(events)

    _ = post_tips(logger, ["2027-03-01T09:00:00Z"])
    expect is_told(events)
    expect rows_in(admin.get("/live/table").body)
      == ["Gauge at kew kew 2027-03-02 0.2? 0.0? 0.2? 0.0? 2027-03-01 09:00 UTC – silent"]

    _ = post_tips(logger, ["2027-03-01T09:00:00Z"])
    expect not is_told(events)
    _ = add_station(admin, "wick")
    expect is_told(events)

    move_clock(1h)
    expect is_told(events)
    expect rows_in(admin.get("/live/table").body)[0].contains("2027-03-02 0.0? 0.2? 0.2? 0.0?")
  })
}

test "an open page hears of a move, and a tip that's left outside the record isn't the last tip"
    with scenarios {
  with_server(() => {
    admin = log_in("admin")
    _ = post_tips(set_up_station(admin, "kew"), ["2027-02-01T12:00:00Z"])
    events = admin.stream("/live/events")
    expect is_told(events) and not is_told(events)
    for (date, last_tip) in [("2027-02-03", "–"), ("2027-02-02", "2027-02-01 12:00 UTC")] {
      _ = move_first_date(admin, "kew", date)
      expect is_told(events)
      expect rows_in(admin.get("/live/table").body)
        == ["Gauge at kew kew 2027-03-02 0.0? 0.0? 0.0? 0.0? {last_tip} – silent"]
    }
  })
}

test "a page hears nothing more once its coordinator has signed out" with scenarios {
  with_server(() => {
    admin = log_in("admin")
    events = admin.stream("/live/events")
    expect admin.post("/logout", "").status() == 204
    _ = events.wait_for_close(1m)
    expect admin.stream("/live/events").response.status() == 401
    expect admin.get("/live/table").status() == 401
  })
}

test "a figure is marked if any of its own time so far isn't covered" with scenarios {
  with_server(() => {
    move_clock(90m)
    admin = log_in("admin")
    logger = set_up_station(admin, "kew")
    expect admin.get("/").contains("A question mark means")

    // A logger that isn't silent is only trusted from its latest end.
    _ = post_period(logger, pair("2027-03-01T10:10:00Z", "2027-03-01T10:20:00Z"))
    for (from, to, expected) in [
      ("2027-03-01T10:00:00.000001Z", "2027-03-01T10:10:00Z", "0.0? 0.0? 0.0? 0.0?"),
      ("2027-03-01T10:00:00Z", "2027-03-01T10:10:00Z", "0.0 0.0? 0.0? 0.0?"),
      ("2027-02-28T09:00:00.000001Z", "2027-03-01T10:00:00Z", "0.0 0.0 0.0 0.0?"),
      ("2027-02-28T09:00:00Z", "2027-02-28T10:00:00Z", "0.0 0.0 0.0 0.0"),
    ] {
      _ = post_period(logger, pair(from, to))
      expect storm_figures(admin, "kew") == "{expected} – 2027-03-01 10:20 UTC"
    }

    // An outage that's still to come marks nothing, and one that's over only marks its own time.
    _ = mark_outage(admin, "kew", "2027-03-01T10:31:00Z", "2027-03-01T11:00:00Z")
    _ = mark_outage(admin, "kew", "2027-03-01T09:59:00Z", "2027-03-01T10:00:00Z")
    expect storm_figures(admin, "kew") == "0.0 0.0? 0.0? 0.0 – 2027-03-01 10:20 UTC"
    _ = mark_outage(admin, "kew", "2027-03-01T10:25:00Z", "2027-03-01T10:26:00Z")
    expect storm_figures(admin, "kew") == "0.0? 0.0? 0.0? 0.0 – 2027-03-01 10:20 UTC"
  })
}

test "a row's marks follow its station through a report, a silence and an outage" with scenarios {
  with_server(() => {
    set_clock("2027-01-07T09:30:00Z")
    admin = log_in("admin")
    kew = set_up_station(admin, "kew", "Europe/London", first_date: "2026-10-24")
    _ = set_up_station(admin, "wick", "Europe/London", first_date: "2026-10-24")
    _ = post_period(kew, pair("2027-01-06T09:00:00Z", "2027-01-07T09:20:00Z"))
    expect storm_figures(admin, "kew") == "0.0 0.0 0.0 0.0 – 2027-01-07 09:20 GMT"
    expect storm_figures(admin, "wick") == "0.0? 0.0? 0.0? 0.0? – – silent"
    expect day_ending(admin, "kew", "2027-01-08") == "24,0,0,false,partial,0"

    events = admin.stream("/live/events")
    _ = events.read_for(3s)
    set_clock("2027-01-07T09:52:00Z")
    expect is_told(events)
    expect storm_figures(admin, "kew") == "0.0? 0.0 0.0? 0.0 – 2027-01-07 09:20 GMT silent"
    _ = post_period(kew, pair("2027-01-07T09:20:00Z", "2027-01-07T09:52:00Z"))
    expect storm_figures(admin, "kew") == "0.0 0.0 0.0 0.0 – 2027-01-07 09:52 GMT"
    _ = mark_outage(admin, "kew", "2027-01-07T08:30:00Z", "2027-01-07T12:00:00Z")
    expect storm_figures(admin, "kew") == "0.0? 0.0? 0.0? 0.0? – 2027-01-07 09:52 GMT out of order"
  })
}

test "a station is reported to its latest end in local time, if that's in its record"
    with scenarios {
  with_server(() => {
    admin = log_in("admin")
    logger = set_up_station(admin, "paris", "Europe/Paris")
    _ = post_period(logger, pair("2027-02-01T07:00:00Z", "2027-02-01T08:00:00Z"))
    _ = post_period(logger, pair("2027-01-01T07:00:00Z", "2027-01-01T08:00:00Z"))
    expect storm_figures(admin, "paris").ends_with("? – 2027-02-01 09:00 CET silent")

    // The period ends just as this record starts.
    _ = move_first_date(admin, "paris", "2027-02-02")
    expect storm_figures(admin, "paris").ends_with("? – – silent")
    _ = post_period(logger, pair("2027-02-01T08:00:00Z", "2027-02-01T08:00:00.000001Z"))
    expect storm_figures(admin, "paris").ends_with("? – 2027-02-01 09:00 CET silent")
    _ = post_period(logger, pair("2027-02-28T08:00:00Z", "2027-03-01T09:10:00Z"))
    expect storm_figures(admin, "paris") == "0.0 0.0 0.0 0.0 – 2027-03-01 10:10 CET"
  })
}

test "an open page hears of each new period and outage, and not of a repeat" with scenarios {
  with_server(() => {
    admin = log_in("admin")
    logger = set_up_station(admin, "kew")
    events = admin.stream("/live/events")
    expect is_told(events) and not is_told(events)
    for is_new in [true, false] {
      _ = post_period(logger, pair("2027-03-01T08:00:00Z", "2027-03-01T09:00:00Z"))
      expect is_told(events) == is_new
    }

    outage = mark_outage(admin, "kew", "2027-03-01T08:00:00Z", "2027-03-01T10:00:00Z")
    expect is_told(events)
    _ = admin.delete("/stations/kew/outages/{outage.text_at("id")}")
    expect is_told(events)
  })
}

test "an open page hears within a minute of a silence, and of an outage's start and end"
    with scenarios {
  with_server(() => {
    admin = log_in("admin")
    _ = post_period(
      set_up_station(admin, "kew"),
      pair("2027-02-28T09:00:00Z", "2027-03-01T08:32:01Z"),
    )
    _ = mark_outage(admin, "kew", "2027-03-01T09:04:01Z", "2027-03-01T09:06:01Z")
    events = admin.stream("/live/events")
    var shown = "08:32 UTC"
    for (minute, ending) in [(2, "UTC silent"), (4, "UTC silent out of order"), (6, "UTC silent")] {
      // This reads up to just before the change, and then to 40 seconds after it.
      nine_am = server_time().round_down(1h)
      _ = events.read_for(nine_am + 1m * minute + 900ms - server_time())
      expect storm_figures(admin, "kew").ends_with(shown)
      _ = events.read_for(1s)
      expect events.read_for(39s).any(event => event.contains("changed"))
      expect storm_figures(admin, "kew").ends_with(ending)
      shown = ending
    }
  })
}
