// Runs generated posts, uploads, moves of a first date and power cuts on the server and on a plain
// set of tips, and compares each receipt and both sheets. The model uses none of the program's
// code.
import csv
import time
import server/scenarios { Reply, TestClient, power_loss, start }
import ./network { log_in, move_first_date, post_tips, set_up_station, upload_files, with_server }

// One code starts with the other, so their tips are next to each other in the table. `edges` are
// the four 9 a.m.s around the days from 2026-10-24 to 2026-10-26, in hours after `midnight`.
table Gauge | code: Str | zone: Str          | bucket: Int | edges: [Int; 4] {
  london    | "kew"     | "Europe/London"    | 2           | [8, 32, 57, 81]
  boston    | "kew-2"   | "America/New_York" | 5           | [13, 37, 61, 85]
}

const midnight = Moment.from_seconds(1_792_713_600)  // 2026-10-23, in UTC

// Few values, so that tips repeat. They fall on both sides of the edges of hours and days.
type Hour = Int where 30 <= it <= 38 or 47 <= it <= 50 or 56 <= it <= 62
data DrawnTip { hour: Hour, is_just_before: Bool }
type DrawnTips = List<DrawnTip> where it.size <= 6

table Flaw  | timestamp: Str         | status: Int {
  no_offset | "2026-10-25T01:30:00"  | 400
  future    | "2030-01-01T00:00:00Z" | 422
}

type Route = live | file | file_with_header
data Batch { gauge: Gauge, route: Route, tips: DrawnTips }
type FirstDay = Int where 0 <= it <= 3  // in days after 2026-10-24
type Action = send(Batch) | send_flawed(Batch, Flaw) | move(Gauge, FirstDay) | cut_power
type Actions = List<Action> where it.size <= 12

fn Batch.moments(self) -> List<Moment> {
  @tips.map(tip => midnight + 1h * tip.hour - if tip.is_just_before { 1us } else { 0s })
}

fn Batch.is_before(self, first_days: [Int]) -> Bool {
  record_start = midnight + 1h * @gauge.edges[first_days[Int(@gauge)]]
  @moments().any(moment => moment < record_start)
}

fn send(logger: TestClient, batch: Batch, last_rows: List<Text> = []) -> Reply {
  rows = batch.moments().map(moment => time.format(moment)) + last_rows
  match batch.route {
    :live => post_tips(logger, rows)
    :file => upload_files(logger, [rows.join("\n")])
    :file_with_header => {
      lines = rows.map(row => "{row},3.1\r\n")
      upload_files(logger, ["timestamp,volts\r\n{lines.join("")}"])
    }
  }
}

data Row is csv.Csv {
  station: Text,
  date: Text,
  start: Moment,
  end: Moment,
  hours: Int,
  tips: Int,
  tenths_mm: Int,
}

fn expected_row(saved: Set<(Gauge, Moment)>, gauge: Gauge, day: Int, from: Int, to: Int) -> Row {
  (begins, end) = (midnight + 1h * from, midnight + 1h * to)
  tips = saved.count(((owner, tip)) => owner == gauge and begins <= tip < end)
  Row {
    station: gauge.code,
    date: "2026-10-{24 + day}",
    start: begins,
    end,
    hours: to - from,
    tips,
    tenths_mm: tips * gauge.bucket,
  }
}

fn check_sheets(coordinator: TestClient, saved: Set<(Gauge, Moment)>, first_days: [Int]) {
  var daily = List<Row>(), hourly = List<Row>()
  for gauge in Gauge.all {
    for day in first_days[Int(gauge)]..3 {
      (from, to) = (gauge.edges[day], gauge.edges[day + 1])
      daily.push(expected_row(saved, gauge, day, from, to))
      for hour in from..to { hourly.push(expected_row(saved, gauge, day, hour, hour + 1)) }
    }
  }

  dates = "from=2026-10-24&to=2026-10-26"
  expect csv.decode<Row>(coordinator.get("/exports/daily.csv?{dates}").body, ',') == daily
  expect csv.decode<Row>(coordinator.get("/exports/hourly.csv?{dates}").body, ',') == hourly
}

test "the server agrees with a plain set of tips" (actions: Actions) with scenarios {
  set_time_limit(120s)
  with_server(() => {
    admin = log_in("admin")
    loggers = Gauge.all.map(gauge => {
      set_up_station(admin, gauge.code, gauge.zone, gauge.bucket, "2026-10-24")
    })

    var saved = Set<(Gauge, Moment)>(), first_days = [0, 0]
    for action in actions {
      match action {
        :send(batch) if batch.is_before(first_days) => {
          expect send(loggers[Int(batch.gauge)], batch).text_at("error") == "before_record"
        }
        :send(batch) => {
          known = saved.size
          for moment in batch.moments() { saved.add((batch.gauge, moment)) }
          receipt = send(loggers[Int(batch.gauge)], batch)
          expect receipt.int_at("added") == saved.size - known
          expect receipt.int_at("duplicates") == batch.tips.size - (saved.size - known)
        }
        :send_flawed(batch, flaw) => {
          expect send(loggers[Int(batch.gauge)], batch, [flaw.timestamp]).status() == flaw.status
        }
        :move(gauge, day) => {
          first_days[Int(gauge)] = day
          expect move_first_date(admin, gauge.code, "2026-10-{24 + day}").status() == 200
        }
        :cut_power => {
          power_loss()
          start([])
        }
      }
    }

    check_sheets(admin, saved, first_days)

    // Moving the dates back shows every tip that was ever saved.
    for gauge in Gauge.all { _ = move_first_date(admin, gauge.code, "2026-10-24") }
    check_sheets(admin, saved, [0, 0])
  })
}
