// Runs generated posts, uploads, periods, outages, moves of a first date and power cuts on the
// server and on plain lists, and compares each receipt and both sheets. The model uses none of the
// program's code.
import csv
import time
import server/scenarios { Reply, TestClient, power_loss, start }
import ./network {
  clock_field, file_of, log_in, mark_outage, move_first_date, pair, post_period, set_up_station,
  upload_files, whole_day, with_server,
}

// One code starts with the other, so their tips are next to each other in the table. `edges` are
// the four 9 a.m.s around the days from 2026-10-24 to 2026-10-26, in hours after `midnight`.
table Gauge | code: Str | zone: Str          | bucket: Int | edges: [Int; 4] {
  london    | "kew"     | "Europe/London"    | 2           | [8, 32, 57, 81]
  boston    | "kew-2"   | "America/New_York" | 5           | [13, 37, 61, 85]
}

const midnight = Moment.from_seconds(1_792_713_600)  // 2026-10-23, in UTC

// Few values, so that tips repeat. They fall on both sides of the edges of hours and days.
type Hour = Int where 30 <= it <= 38 or 47 <= it <= 50 or 56 <= it <= 62
data DrawnTip { hour: Hour, is_just_before: Bool }
type DrawnTips = List<DrawnTip> where it.size <= 6

table Flaw  | timestamp: Str         | status: Int {
  no_offset | "2026-10-25T01:30:00"  | 400
  future    | "2030-01-01T00:00:00Z" | 422
}

table Dial | field: Str {
  local    | "local"
  utc      | "Z"
  east     | "+10:00"
  west     | "-03:30"
}

// A logger's clock, and which of its times it gives an offset anyway.
data Clocked { dial: Dial, has_offset_on_the_hour: Bool }

type Route = live | file | file_with_header | file_by(Clocked)
data Batch { gauge: Gauge, route: Route, tips: DrawnTips }
type FirstDay = Int where 0 <= it <= 3   // in days after 2026-10-24
type DayNumber = Int where 0 <= it <= 2  // the same
type DrawnTime = between(DrawnTip, DrawnTip) | day(DayNumber)

type Action =
  | send(Batch)
  | send_flawed(Batch, Flaw, DrawnTime?)
  | report(Batch, DrawnTime)
  | report_with_strays(Batch, DrawnTime)
  | mark(Gauge, DrawnTime)
  | withdraw(u8)
  | move(Gauge, FirstDay)
  | cut_power

type Actions = List<Action> where it.size <= 24

fn DrawnTip.moment(self) -> Moment {
  midnight + 1h * @hour - if @is_just_before { 1us } else { 0s }
}

fn Batch.moments(self) -> List<Moment> { @tips.map(tip => tip.moment()) }

const london_goes_back = midnight + 49h

// Returns none for a time that the logger writes with its offset.
fn Batch.offset_left_out(self, moment: Moment) -> Duration? {
  :file_by(clocked) = @route else return none
  if clocked.has_offset_on_the_hour and moment.micros() % 3_600_000_000 == 0 { return none }
  match (clocked.dial, @gauge) {
    (:local, :london) => if moment < london_goes_back { 1h } else { 0h }
    (:local, :boston) => -4h
    (:utc, _) => 0h
    (:east, _) => 10h
    (:west, _) => -210m
  }
}

fn Batch.written(self, moment: Moment) -> Text {
  offset = @offset_left_out(moment) else return time.format(moment)
  time.format(moment + offset).trim_suffix("Z").replace("T", " ")
}

// Whether the moment is written in a way that could mean another.
fn Batch.is_unclear(self, moment: Moment) -> Bool {
  @route is :file_by(Clocked { dial: :local, .. })
    and @gauge == :london
    and @offset_left_out(moment) is not none
    and london_goes_back - 1h <= moment < london_goes_back + 1h
}

data Span { gauge: Gauge, from: Moment, to: Moment }

fn Span.has(self, gauge: Gauge, moment: Moment) -> Bool {
  @gauge == gauge and @from <= moment < @to
}

fn DrawnTime.span(self, gauge: Gauge) -> Span {
  (a, b) = match self {
    :between(one, other) => (one.moment(), other.moment())
    :day(day) => (midnight + 1h * gauge.edges[day], midnight + 1h * gauge.edges[day + 1])
  }

  Span { gauge, from: min(a, b), to: max(a, b) }
}

fn DrawnTime.fields(self, batch: Batch) -> List<(Text, Text)> {
  if self is :day(day) { return whole_day("2026-10-{24 + day}") }
  pair(batch.written(@span(batch.gauge).from), batch.written(@span(batch.gauge).to))
}

data Model {
  tips: Set<(Gauge, Moment)> = Set(),
  periods: List<Span> = [],
  outages: List<(Text, Span)> = [],  // with their ids
  first_days: List<Int> = [0, 0],
}

// Returns the code of the 400, if the request can't be read.
fn Batch.misreading(self, period: DrawnTime?) -> Str? {
  if period is some(:between(one, other)) {
    ends = [one.moment(), other.moment()]
    if ends[0] == ends[1] or ends.any(end => @is_unclear(end)) { return "bad_request" }
  }

  if @moments().any(tip => @is_unclear(tip)) { "bad_file" } else { none }
}

fn Model.refusal(self, batch: Batch, period: Span?) -> Str? {
  record_start = midnight + 1h * batch.gauge.edges[@first_days[Int(batch.gauge)]]
  if period is some(span) {
    if span.from < record_start { return "before_record" }
    if batch.moments().any(tip => not span.has(batch.gauge, tip)) { return "outside_period" }
  }

  if batch.moments().any(tip => tip < record_start) { "before_record" } else { none }
}

fn Model.check_send(edit self, logger: TestClient, batch: Batch, drawn: DrawnTime?) {
  period = drawn.map(it => it.span(batch.gauge))
  reply = send(logger, batch, drawn)
  if (batch.misreading(drawn) else @refusal(batch, period)) is some(code) {
    expect reply.text_at("error") == code
    return
  }

  known = @tips.size
  for moment in batch.moments() { @tips.add((batch.gauge, moment)) }
  if period is some(span) { @periods.push(span) }
  expect reply.int_at("added") == @tips.size - known
  expect reply.int_at("duplicates") == batch.tips.size - (@tips.size - known)
}

// Every day here has ended. Cover only changes where a period or an outage begins or ends, so those
// moments stand for all the others.
fn Model.status(self, span: Span) -> Str {
  outages = @outages.map(outage => outage.1)
  edges = (@periods + outages + [span]).flat_map(it => [it.from, it.to])
  is_covered = edges.filter(edge => span.has(span.gauge, edge)).map(moment => {
    @periods.any(period => period.has(span.gauge, moment))
      and not outages.any(outage => outage.has(span.gauge, moment))
  })

  if not is_covered.has(false) { return "complete" }
  has_tips = @tips.any(((owner, tip)) => span.has(owner, tip))
  if is_covered.has(true) or has_tips { "partial" } else { "missing" }
}

fn send(logger: TestClient, batch: Batch, period: DrawnTime?, last_rows: List<Text> = []) -> Reply {
  rows = batch.moments().map(moment => batch.written(moment)) + last_rows
  fields = period.map(it => it.fields(batch)) else []
  match batch.route {
    :live => post_period(logger, fields, rows)
    :file => upload_files(logger, [rows.join("\n")], fields)
    :file_by(clocked) => {
      upload_files(logger, [file_of(rows)], fields + clock_field(clocked.dial.field))
    }
    :file_with_header => {
      lines = rows.map(row => "{row},3.1\r\n")
      upload_files(logger, ["timestamp,volts\r\n{lines.join("")}"], fields)
    }
  }
}

data Row is csv.Csv {
  station: Text,
  date: Text,
  start: Moment,
  end: Moment,
  hours: Int,
  tips: Int,
  tenths_mm: Int,
  status: Text,
  complete_hours: Int,
}

fn expected_row(model: Model, gauge: Gauge, day: Int, from: Int, to: Int) -> Row {
  (begins, end) = (midnight + 1h * from, midnight + 1h * to)
  tips = model.tips.count(((owner, tip)) => owner == gauge and begins <= tip < end)
  hours =
    List.filled_by(to - from, i => Span { gauge, from: begins + 1h * i, to: begins + 1h * (i + 1) })
  Row {
    station: gauge.code,
    date: "2026-10-{24 + day}",
    start: begins,
    end,
    hours: to - from,
    tips,
    tenths_mm: tips * gauge.bucket,
    status: model.status(Span { gauge, from: begins, to: end }),
    complete_hours: hours.count(hour => model.status(hour) == "complete"),
  }
}

fn check_sheets(coordinator: TestClient, model: Model) {
  var daily = List<Row>(), hourly = List<Row>()
  for gauge in Gauge.all {
    for day in model.first_days[Int(gauge)]..3 {
      (from, to) = (gauge.edges[day], gauge.edges[day + 1])
      daily.push(expected_row(model, gauge, day, from, to))
      for hour in from..to { hourly.push(expected_row(model, gauge, day, hour, hour + 1)) }
    }
  }

  dates = "from=2026-10-24&to=2026-10-26"
  expect csv.decode<Row>(coordinator.get("/exports/daily.csv?{dates}").body, ',') == daily
  expect csv.decode<Row>(coordinator.get("/exports/hourly.csv?{dates}").body, ',') == hourly
}

test "the server agrees with plain lists of tips, periods and outages" (actions: Actions)
    with scenarios {
  set_time_limit(120s)
  with_server(() => {
    admin = log_in("admin")
    loggers = Gauge.all.map(gauge => {
      set_up_station(admin, gauge.code, gauge.zone, gauge.bucket, "2026-10-24")
    })

    var model = Model {}
    for action in actions {
      match action {
        :send(batch) => model.check_send(loggers[Int(batch.gauge)], batch, none)
        :send_flawed(batch, flaw, period) => {
          // With a clock, a missing offset is no flaw.
          if flaw == :no_offset and batch.route is :file_by(_) { continue }
          refusal = send(loggers[Int(batch.gauge)], batch, period, [flaw.timestamp])
          expect refusal.status()
            == if batch.misreading(period) is none { flaw.status } else { 400 }
        }
        :report(batch, period) => {
          tips = batch.tips.filter(tip => period.span(batch.gauge).has(batch.gauge, tip.moment()))
          model.check_send(loggers[Int(batch.gauge)], Batch { ..batch, tips }, period)
        }
        :report_with_strays(batch, period) => {
          model.check_send(loggers[Int(batch.gauge)], batch, period)
        }
        :mark(gauge, drawn) => {
          span = drawn.span(gauge)
          reply = mark_outage(admin, gauge.code, time.format(span.from), time.format(span.to))
          expect reply.status() == if span.from == span.to { 400 } else { 201 }
          if span.from < span.to { model.outages.push((reply.text_at("id"), span)) }
        }
        :withdraw(which) => if not model.outages.is_empty() {
          (id, span) = model.outages.remove(Int(which) % model.outages.size)
          expect admin.delete("/stations/{span.gauge.code}/outages/{id}").status() == 204
        }
        :move(gauge, day) => {
          model.first_days[Int(gauge)] = day
          expect move_first_date(admin, gauge.code, "2026-10-{24 + day}").status() == 200
        }
        :cut_power => {
          power_loss()
          start([])
        }
      }
    }

    check_sheets(admin, model)

    // Moving the dates back shows every tip and period that was ever saved.
    for gauge in Gauge.all { _ = move_first_date(admin, gauge.code, "2026-10-24") }
    check_sheets(admin, Model { ..model, first_days: [0, 0] })
  })
}
