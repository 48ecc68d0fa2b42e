// The routes by which a station's logger sends its tips, and says when it was recording. Its key
// says which station it is.
import error
import json { Json }
import multipart
import time { Date }
import zone { Zone }
import server/api_keys
import server/http { Request, Response, SignedIn }
import server/rules
import server/saved_state { Tx }
import server/verbs { Verbs }
import ./logger_clock { LoggerClock }
import ./logger_file
import ./period { Period }
import ./reported_time { Given }
import ./state { State, database }
import ./tips

// `:finish` saves the tips even if a logger hangs up, as one that never retries may.
const options = http.Options { caller_kinds: ["team_key"], max_body: 2_000_000, slow: :finish }

pub fn add_routes(edit router: http.Router<Text>) {
  router.with(options, group => {
    group.write("POST /tips", post)
    group.write("POST /uploads", upload)
  })
}

data PostedTips is Json { tips: List<Moment>?, from: Moment?, to: Moment?, date: Date? }

fn post(logger: SignedIn<Text>, request: Request, posted: PostedTips) -> Response {
  given = period_given(posted.from, posted.to, posted.date)
  if given is none { _ = error.check_field("tips", posted.tips, "is needed") }
  batch = Batch.of(posted.tips else [], given)
  database.write(request, logger, (state, tx) => save(edit state, tx, logger, batch))
}

fn upload(logger: SignedIn<Text>, request: Request, form: multipart.Form) -> Response {
  [file] = form.files else fail error.bad_request("send exactly one file", code: "bad_file")
  clock = clock_in(form, logger)
  given = period_given(time_in(form, "from", clock), time_in(form, "to", clock), date_in(form))
  moments = logger_file.read_tips(file.content, clock)
  batch = Batch.of(moments, given)

  // The library can't tell one form from another, so it would call any file under a used key done.
  // A repeat is harmless, since neither a tip nor a period counts twice.
  author = rules.caller(logger).ignore_idempotency_key()
  database.write(request, author, (state, tx) => save(edit state, tx, logger, batch))
}

// An empty field counts as left out. Fails with 400 if it's repeated.
fn field_of(form: multipart.Form, name: Str) -> Text? {
  text = try form.fields.get(name)
  if text.is_empty() { none } else { text }
}

fn clock_in(form: multipart.Form, logger: SignedIn<Text>) -> LoggerClock? {
  text = try field_of(form, "clock")
  if text == "local" { return LoggerClock.local(zone_of(logger)) }
  rule: Literal = "must be local, Z or an offset, such as +10:00 or -03:30"
  LoggerClock.fixed(error.check_field("clock", logger_clock.parse_offset(text), rule))
}

// A file is read before its change begins, so that other writers don't wait. The zone can't be
// stale by then, since a station keeps its zone, and its keys go when it does.
fn zone_of(logger: SignedIn<Text>) -> Zone {
  state = database.state()  // This comes first, so it has the station of any key that's still live.
  code = api_keys.team_of(database.members(), logger)
    else fail error.new(401, "the key has ended", code: "key_ended")

  state.station(code).zone()
}

fn time_in(form: multipart.Form, name: Str, clock: LoggerClock?) -> Moment? {
  text = try field_of(form, name)
  logger_clock.read(text, clock) catch e {
    fail error.with_field(error.bad_request("must be {e.wanted(clock)}"), name)
  }
}

fn date_in(form: multipart.Form) -> Date? {
  text = try field_of(form, "date")
  error.check_field("date", Date.parse(text), "must be a date, such as 2026-10-25")
}

fn period_given(from: Moment?, to: Moment?, date: Date?) -> Given? {
  match (from, to, date) {
    (none, none, none) => none
    (some(start), some(end), none) => :pair(Period.between(start, end))
    (none, none, some(day)) => :day(day)
    else => fail error.bad_request("give a period by both from and to, or by date alone")
  }
}

// What one request brings, by either route.
data Batch { moments: [Moment], given: Given? }

// Fails with 413 if there are too many tips.
fn Batch.of(moments: [Moment], given: Given?) -> Batch {
  if moments.size > tips.max_per_day {
    fail error.new(413, "send at most {tips.max_per_day} tips at a time", code: "too_many_tips")
  }

  Batch { moments, given }
}

data Receipt is Json { station: Text, added: Int, duplicates: Int }

// The period and the tips are in one change, so they're saved together or not at all.
fn save(edit state: State, tx: Tx, logger: SignedIn<Text>, batch: Batch) -> Response {
  code = api_keys.team_of(tx.members, logger) else panic("a change checks its key first")
  if batch.given is some(given) {
    period = reported_time.checked_period(code, state.station(code), given, batch.moments, tx.now)
    reported_time.save(edit state, code, period)
  }

  added = tips.save(edit state, code, batch.moments, tx.now)
  http.json_of(200, Receipt { station: code, added, duplicates: batch.moments.size - added })
}
