import server/scenarios { anonymous, move_clock }
import ./network {
  add_station, log_in, post_tips, refusal_in, set_clock, set_up_station, with_server,
}
import ./station { Station }
import ./times { at }

const header = "station,date,start,end,hours,tips,tenths_mm,ended,status,complete_hours"

test "the daily sheet has each day's length and total, and dry days too" with scenarios {
  with_server(() => {
    admin = log_in("admin")
    logger = set_up_station(admin, "kew", "Europe/London", 2)
    _ = post_tips(logger, ["2026-03-28T08:59:59Z", "2026-03-28T09:00:00Z", "2026-03-29T07:59:59Z"])
    sheet = admin.get("/exports/daily.csv?station=kew&from=2026-03-28&to=2026-03-30")
    expect sheet.header("content-type") == "text/csv; charset=utf-8"
    expect sheet.header("content-disposition").contains("kew-daily-2026-03-28-to-2026-03-30.csv")
    expect sheet.body.lines() == [
      header,
      "kew,2026-03-28,2026-03-27T09:00:00+00:00,2026-03-28T09:00:00+00:00,24,1,2,true,partial,0",
      "kew,2026-03-29,2026-03-28T09:00:00+00:00,2026-03-29T09:00:00+01:00,23,2,4,true,partial,0",
      "kew,2026-03-30,2026-03-29T09:00:00+01:00,2026-03-30T09:00:00+01:00,24,0,0,true,missing,0",
    ]
  })
}

test "the hourly sheet has a row for each time that the clocks show an hour" with scenarios {
  with_server(() => {
    admin = log_in("admin")
    logger = set_up_station(admin, "kew", "Europe/London", 5)
    _ = post_tips(logger, ["2026-10-25T00:10:00Z", "2026-10-25T01:10:00Z", "2026-10-25T01:20:00Z"])
    sheet = admin.get("/exports/hourly.csv?from=2026-10-25&to=2026-10-25")
    lines = sheet.body.lines()
    expect lines.size == 26 and lines[0] == header
    expect lines[17]
      == "kew,2026-10-25,2026-10-25T01:00:00+01:00,2026-10-25T01:00:00+00:00,1,1,5,true,partial,0"
    expect lines[18]
      == "kew,2026-10-25,2026-10-25T01:00:00+00:00,2026-10-25T02:00:00+00:00,1,2,10,true,partial,0"
  })
}

test "the network's sheet runs from each station's first day to the one under way" with scenarios {
  with_server(() => {
    admin = log_in("admin")
    _ = post_tips(set_up_station(admin, "kew", first_date: "2027-02-28"), ["2027-02-28T12:00:00Z"])
    _ = set_up_station(admin, "boston", "America/New_York", first_date: none)
    expect admin.get("/exports/daily.csv?station=&from=0000-01-01&to=9999-12-31").body.lines() == [
      header,
      "boston,2027-03-01,2027-02-28T09:00:00-05:00,2027-03-01T09:00:00-05:00,24,0,0,false,missing,0",
      "kew,2027-02-28,2027-02-27T09:00:00+00:00,2027-02-28T09:00:00+00:00,24,0,0,true,missing,0",
      "kew,2027-03-01,2027-02-28T09:00:00+00:00,2027-03-01T09:00:00+00:00,24,1,2,true,partial,0",
      "kew,2027-03-02,2027-03-01T09:00:00+00:00,2027-03-02T09:00:00+00:00,24,0,0,false,missing,0",
    ]
  })
}

test "a day's JSON says which of its hours have ended, as the hourly sheet does" with scenarios {
  with_server(() => {
    admin = log_in("admin")
    _ = add_station(admin, "kew")
    move_clock(2h)
    day = admin.get("/stations/kew/days/2027-03-02")
    rows = admin.get("/exports/hourly.csv?from=2027-03-02&to=2027-03-02").body.lines()[1..]
    expect day.json_at("total.ended") == "false"
    for hour in 0..24 {
      ended = "{hour < 2}"
      expect day.json_at("hours.{hour}.ended") == ended
        and rows[hour].ends_with("{ended},missing,0")
    }
  })
}

test "an export that can't be made is refused, and never cut short" with scenarios {
  with_server(() => {
    admin = log_in("admin")
    _ = add_station(admin, "apia", "Pacific/Apia", first_date: "1990-01-01")
    hourly = "/exports/hourly.csv"
    expect anonymous().get("{hourly}?from=2026-01-01&to=2026-01-01").status() == 401
    expect admin.get("{hourly}?from=2026-01-02&to=2026-01-01").text_at("field") == "to"
    expect admin.get("{hourly}?from=2026-02-30&to=2026-03-01").text_at("field") == "from"
    expect admin.get("{hourly}?from=2026-01-01&to=2026-01-01&station=kew").status() == 404
    expect admin.get("{hourly}?from=1990-01-01&to=2026-01-01").text_at("error") == "too_many_rows"
    expect admin.get("{hourly}?from=2011-12-01&to=2012-01-01").text_at("field")
      == "apia/days/2011-12-30"
  })
}

test "one station's irregular day refuses the network's sheet, but not one that leaves it out"
    with scenarios {
  with_server(() => {
    set_clock("2027-01-07T09:30:00Z")
    admin = log_in("admin")
    _ = set_up_station(admin, "kew", "Europe/London", 2, "2026-06-01")
    _ = set_up_station(admin, "caracas", "America/Caracas", first_date: "2016-04-01")
    three_days = "/exports/daily.csv?from=2016-04-30&to=2016-05-02"
    expect refusal_in(admin.get(three_days)) == "422 irregular_day for caracas/days/2016-05-01"
    just_kew = admin.get("{three_days}&station=kew")
    expect just_kew.status() == 200 and just_kew.body.lines() == [header]

    sheet = admin.get("/exports/daily.csv?from=2016-05-02&to=2016-05-02")
    expect sheet.header("content-disposition")
      .contains(`"network-daily-2016-05-02-to-2016-05-02.csv"`)
    expect sheet.body.lines() == [
      header,
      "caracas,2016-05-02,2016-05-01T09:00:00-04:00,2016-05-02T09:00:00-04:00,24,0,0,true,missing,0",
    ]
  })
}

test "a sheet's limit is on the days that it has, added up over the stations" with scenarios {
  with_server(() => {
    admin = log_in("admin")
    for i in 0..10 { _ = add_station(admin, "kew-{i}", first_date: "1900-01-01") }
    _ = add_station(admin, "wick", first_date: "1968-06-12")

    // These are one day over: 10 × 1,000 + 1, and 10 × 25,000 + 1. test/largest.py has full sheets.
    hourly = admin.get("/exports/hourly.csv?from=1965-09-17&to=1968-06-12")
    daily = admin.get("/exports/daily.csv?from=1900-01-01&to=1968-06-12")
    expect hourly.text_at("error") == "too_many_rows" and daily.text_at("error") == "too_many_rows"
  })
}

data Row is csv.Csv { date: Date, start: Moment, end: Moment, tips: Int, tenths_mm: Int }

// Each is 9 a.m. on the day before a change of the clocks.
table Place | zone_name: Str       | eve: Str {
  spring    | "America/New_York"   | "2026-03-07T09:00:00-05:00"
  autumn    | "Europe/London"      | "2026-10-24T09:00:00+01:00"
  midnight  | "America/Santiago"   | "2026-09-05T09:00:00-04:00"
  half_past | "Australia/Adelaide" | "2026-04-04T09:00:00+10:30"
  quarter   | "Pacific/Chatham"    | "2026-04-04T09:00:00+13:45"
}

// Few values, so that tips repeat, and fall on both sides of an hour's edge.
data DrawnTip { half_hours: HalfHours, is_just_before: Bool }
type HalfHours = Int where -4 <= it <= 54

test "both sheets agree with a plain count by the wall clock" (
  place: Place,
  batches: List<List<DrawnTip>>,
  bucket: station.Bucket,
) {
  eve = at(place.eve)
  now = eve + 240h
  first_date = time.date(eve - 240h)
  gauge = Station { name: "Gauge", zone_name: place.zone_name, bucket, added_at: now, first_date }
  var state = State {}, sent = Set<Moment>()
  state.stations.put("gauge", gauge)
  for batch in batches {
    moments =
      batch.map(tip => eve + 30m * tip.half_hours - if tip.is_just_before { 1us } else { 0s })
    known = sent.size
    sent.extend(moments)
    expect tips.save(edit state, "gauge", moments, now) == sent.size - known
  }

  wanted = Wanted { from: time.date(eve - 48h), to: time.date(eve + 72h), station: none }
  var daily_sheet = sheet_of(state, :daily, wanted, now)
  var hourly_sheet = sheet_of(state, :hourly, wanted, now)
  daily = csv.decode<Row>(daily_sheet.take_text(), ',')
  hourly = csv.decode<Row>(hourly_sheet.take_text(), ',')
  expect daily.sum(row => row.tips) == sent.size

  zone = gauge.zone()
  for day in daily {
    // Fifteen hours after 9 a.m., a clock that's left alone shows the next date.
    tip_count = sent.count(tip => zone.to_local(tip).plus(15h)?.date == day.date)
    expect day.tenths_mm == tip_count * bucket
    expect hourly.filter(hour => hour.date == day.date).sum(hour => hour.tenths_mm) == day.tenths_mm
  }

  for hour in hourly {
    expect hour.tenths_mm == sent.count(tip => hour.start <= tip < hour.end) * bucket
  }
}
