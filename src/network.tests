// Helpers for the tests that run the real server on a simulated network, disk and clock. The clock
// starts on 2027-03-01, just after 09:00 UTC.
import csv
import json
import multipart
import server/scenarios { Reply, TestClient, anonymous, as_user, checkpoint, move_clock }
import ./main
import ./times { at }

pub fn with_server(scene: fn()) {
  scenarios.run(main.main, settings: ["ADMIN_NAME=admin", "ADMIN_PASSWORD=admin password"], scene)
}

pub fn server_time() -> Moment { Moment.from_ms(checkpoint().at) }

pub fn set_clock(timestamp: Str) { move_clock(at(timestamp) - server_time()) }

// Restarts the server with this ADMIN_NAME.
pub fn start_as(name: Str) {
  scenarios.start(["ADMIN_NAME={name}", "ADMIN_PASSWORD={name} password"])
}

fn login_of(name: Str) -> Text {
  json.object().put("name", name).put("password", "{name} password").finish()
}

pub fn log_in_reply(name: Str) -> Reply { anonymous().post("/login", login_of(name)) }

pub fn log_in(name: Str) -> TestClient { as_user(name).with_login(log_in_reply(name)) }

// Returns the new coordinator's id.
pub fn add_coordinator(admin: TestClient, name: Str) -> Text {
  admin.post("/coordinators", login_of(name)).text_at("id")
}

pub fn id_of(admin: TestClient, name: Str) -> Text {
  listed = admin.get("/coordinators")
  for i in 0..listed.int_at("coordinators.size") {
    if listed.text_at("coordinators.{i}.name") == name {
      return listed.text_at("coordinators.{i}.id")
    }
  }

  panic("there's no such coordinator")
}

// Early enough for the tips that most tests send.
const usual_first_date = "2026-01-01"

pub fn add_station(
  coordinator: TestClient,
  code: Str,
  zone: Str = "UTC",
  bucket: Int = 2,
  first_date: Str? = usual_first_date,
) -> Reply {
  var station =
    json.object().put("code", code).put("name", "Gauge at {code}").put("time_zone", zone)
  if first_date is some(date) { station = station.put("first_date", date) }
  coordinator.post("/stations", station.put("bucket_tenths_mm", bucket).finish())
}

// Returns a client that signs in with a new key of this station's.
pub fn logger_for(coordinator: TestClient, code: Str) -> TestClient {
  key = coordinator.post("/stations/{code}/keys", `{"label":"logger"}`).text_at("key")
  as_user("{code} logger").with_header("authorization", "Bearer {key}")
}

// Adds a station, and returns its logger.
pub fn set_up_station(
  coordinator: TestClient,
  code: Str,
  zone: Str = "UTC",
  bucket: Int = 2,
  first_date: Str? = usual_first_date,
) -> TestClient {
  expect add_station(coordinator, code, zone, bucket, first_date).status() == 201
  logger_for(coordinator, code)
}

pub fn move_first_date(coordinator: TestClient, code: Str, date: Str) -> Reply {
  coordinator.patch("/stations/{code}", json.object().put("first_date", date).finish())
}

pub fn post_tips(logger: TestClient, timestamps: [Text]) -> Reply {
  post_period(logger, [], timestamps)
}

// Posts the tips with fields that give a period, as `pair` and `whole_day` do.
pub fn post_period(logger: TestClient, fields: [(Text, Text)], timestamps: [Text] = []) -> Reply {
  var body = json.object().put("tips", timestamps)
  for (name, value) in fields { body = body.put(name, value) }
  logger.post("/tips", body.finish())
}

pub fn pair(from: Str, to: Str) -> List<(Text, Text)> { [("from", from), ("to", to)] }

pub fn whole_day(date: Str) -> List<(Text, Text)> { [("date", date)] }

pub fn clock_field(clock: Str) -> List<(Text, Text)> { [("clock", clock)] }

// Returns a file with these rows, each of which has its line end.
pub fn file_of(rows: [Text]) -> Text { rows.map(row => "{row}\n").join("") }

pub fn upload_files(
  logger: TestClient,
  files: [Str],
  fields: [(Text, Text)] = [],
  path: Str = "/uploads",
) -> Reply {
  var parts = files.map(file => multipart.Part.file("file", "tips.csv", "text/csv", file))
  for (name, value) in fields { parts.push(:field(name, value)) }
  form = multipart.encode(parts) catch _ { panic("these parts can be encoded") }
  logger.with_header("content-type", form.content_type).call_with_bytes("POST", path, form.body)
}

// Uploads one file with this `clock`, and any fields that give a period.
pub fn upload_by(
  logger: TestClient,
  clock: Str,
  file: Str,
  period: List<(Text, Text)> = [],
) -> Reply {
  upload_files(logger, [file], clock_field(clock) + period)
}

// For a test that tries both of a logger's routes. The file's last row has no line end.
pub fn post_or_upload(
  logger: TestClient,
  as_file: Bool,
  period: [(Text, Text)],
  timestamps: [Text] = [],
) -> Reply {
  if as_file { return upload_files(logger, [timestamps.join("\n")], period) }
  post_period(logger, period, timestamps)
}

// Returns how many tips were added, and how many were duplicates.
pub fn counts(receipt: Reply) -> (Int, Int) {
  (receipt.int_at("added"), receipt.int_at("duplicates"))
}

// Returns a refusal's status and code, and the line or the field that it names, if any. Examples
// are "422 future_tip", "400 bad_file at line 2" and "400 bad_request for clock".
pub fn refusal_in(reply: Reply) -> Text {
  (summary, message) = ("{reply.status()} {reply.text_at("error")}", reply.text_at("message"))
  if message.starts_with("line ") { return "{summary} at {message.cut(':').0}" }
  if reply.body.contains(`"field":`) { "{summary} for {reply.text_at("field")}" } else { summary }
}

pub fn mark_outage(
  coordinator: TestClient,
  code: Str,
  from: Str,
  to: Str,
  reason: Str = "funnel blocked",
) -> Reply {
  outage = json.object().put("from", from).put("to", to).put("reason", reason)
  coordinator.post("/stations/{code}/outages", outage.finish())
}

pub fn tenths_on(coordinator: TestClient, code: Str, date: Str) -> Int {
  coordinator.get("/stations/{code}/days/{date}").int_at("total.tenths_mm")
}

// Returns a day's row in the daily sheet, from its `hours` column on. It also checks that the day's
// JSON agrees.
pub fn day_ending(coordinator: TestClient, code: Str, date: Str) -> Text {
  sheet = coordinator.get("/exports/daily.csv?station={code}&from={date}&to={date}")
  cells = sheet.body.lines()[1].split(',').list()
  day = coordinator.get("/stations/{code}/days/{date}")
  expect day.text_at("total.status") == cells[8] and day.json_at("total.complete_hours") == cells[9]
  cells[4..].join(",")
}

// Returns the first letter of each hour's status, and checks the hourly sheet against the JSON.
pub fn hour_statuses(coordinator: TestClient, code: Str, date: Str) -> Text {
  sheet = coordinator.get("/exports/hourly.csv?station={code}&from={date}&to={date}")
  day = coordinator.get("/stations/{code}/days/{date}")
  var letters = ""
  for hour, row in sheet.body.lines()[1..] {
    status = day.text_at("hours.{hour}.status")
    complete_hours = day.int_at("hours.{hour}.complete_hours")
    expect complete_hours == if status == "complete" { 1 } else { 0 }
    expect row.ends_with(",{status},{complete_hours}")
    letters.add(status.first_bytes(1))
  }

  letters
}

data DailyRow is csv.Csv { station: Text, date: Text, tips: Int }

// Returns the station, the date and the number of tips on each row of a daily sheet.
pub fn daily_tips(coordinator: TestClient, query: Str) -> List<(Text, Text, Int)> {
  sheet = coordinator.get("/exports/daily.csv?{query}")
  expect sheet.status() == 200
  csv.decode<DailyRow>(sheet.body, ',').map(row => (row.station, row.date, row.tips))
}

// The text of each of the storm page's table rows, with a space between its cells.
pub fn rows_in(html: Str) -> List<Text> {
  html.split_text("<th scope=\"row\">").list()[1..].map(row => {
    pieces = row.cut_text("</tr>").0.split('<').map(piece => (piece.cut('>').1 else piece).trim())
    pieces.filter(piece => not piece.is_empty()).join(" ")
  })
}

// What follows the date in a station's row on the storm page: its four figures, its last tip, and
// how far it has reported.
pub fn storm_figures(coordinator: TestClient, code: Str) -> Text {
  rows = rows_in(coordinator.get("/live/table").body)
  row = rows.first_where(it => it.starts_with("Gauge at {code} ")) else panic("no such row")
  row.words().list()[5..].join(" ")
}
