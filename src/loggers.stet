// The routes by which a station's logger sends its tips, and says when it was recording. Its key
// says which station it is.
import error
import json { Json }
import multipart
import time { Date }
import server/api_keys
import server/http { Request, Response, SignedIn }
import server/verbs { Verbs }
import ./logger_file
import ./period { Period }
import ./periods { Given }
import ./state { database }
import ./tips

// `:finish` saves the tips even if a logger hangs up, as one that never retries may.
const options = http.Options { caller_kinds: ["team_key"], max_body: 2_000_000, slow: :finish }

pub fn add_routes(edit router: http.Router<Text>) {
  router.with(options, group => {
    group.write("POST /tips", post)
    group.write("POST /uploads", upload)
  })
}

data PostedTips is Json { tips: List<Moment>?, from: Moment?, to: Moment?, date: Date? }

fn post(logger: SignedIn<Text>, request: Request, posted: PostedTips) -> Response {
  given = period_given(posted.from, posted.to, posted.date)
  if given is none { _ = error.check_field("tips", posted.tips, "is needed") }
  save(logger, request, posted.tips else [], given)
}

fn upload(logger: SignedIn<Text>, request: Request, form: multipart.Form) -> Response {
  [file] = form.files else fail error.bad_request("send exactly one file", code: "bad_file")
  bad_time: Literal = "must be a time and its offset, such as 2026-10-25T01:30:00+01:00"
  given = period_given(
    field_of(form, "from", text => time.parse(text), bad_time),
    field_of(form, "to", text => time.parse(text), bad_time),
    field_of(form, "date", text => Date.parse(text), "must be a date, such as 2026-10-25"),
  )
  save(logger, request, logger_file.read_tips(file.content), given)
}

// An empty field counts as left out. Fails with 400 if it's repeated or can't be read.
fn field_of<T: Plain>(form: multipart.Form, name: Str, parse: fn(Str) -> T?, rule: Literal) -> T? {
  text = form.fields.get(name) else ""
  if text.is_empty() { none } else { error.check_field(name, parse(text), rule) }
}

fn period_given(from: Moment?, to: Moment?, date: Date?) -> Given? {
  match (from, to, date) {
    (none, none, none) => none
    (some(start), some(end), none) => :pair(Period.between(start, end))
    (none, none, some(day)) => :day(day)
    else => fail error.bad_request("give a period by both from and to, or by date alone")
  }
}

data Receipt is Json { station: Text, added: Int, duplicates: Int }

fn save(logger: SignedIn<Text>, request: Request, moments: [Moment], given: Given?) -> Response {
  if moments.size > tips.max_per_day {
    fail error.new(413, "send at most {tips.max_per_day} tips at a time", code: "too_many_tips")
  }

  database.write(request, logger, (state, tx) => {
    code = api_keys.team_of(tx.members, logger) else panic("a change checks its key first")
    if given is some(period) {
      found = state.station(code)
      periods.record(edit state, code, periods.checked(code, found, period, moments, tx.now))
    }

    added = tips.record(edit state, code, moments, tx.now)
    http.json_of(200, Receipt { station: code, added, duplicates: moments.size - added })
  })
}
