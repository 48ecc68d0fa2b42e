// The routes by which a station's logger sends its tips. Its key says which station it is.
import error
import json { Json }
import multipart
import server/api_keys
import server/http { Request, Response, SignedIn }
import server/verbs { Verbs }
import ./logger_file
import ./state { database }
import ./tips

// `:finish` saves the tips even if a logger hangs up, as one that never retries may.
const options = http.Options { caller_kinds: ["team_key"], max_body: 2_000_000, slow: :finish }

pub fn add_routes(edit router: http.Router<Text>) {
  router.with(options, group => {
    group.write("POST /tips", post)
    group.write("POST /uploads", upload)
  })
}

data PostedTips is Json { tips: List<Moment> }

fn post(logger: SignedIn<Text>, request: Request, posted: PostedTips) -> Response {
  save(logger, request, posted.tips)
}

fn upload(logger: SignedIn<Text>, request: Request, form: multipart.Form) -> Response {
  [file] = form.files else fail error.bad_request("send exactly one file", code: "bad_file")
  save(logger, request, logger_file.read_tips(file.content))
}

data Receipt is Json { station: Text, added: Int, duplicates: Int }

fn save(logger: SignedIn<Text>, request: Request, moments: [Moment]) -> Response {
  if moments.size > tips.max_per_day {
    fail error.new(413, "send at most {tips.max_per_day} tips at a time", code: "too_many_tips")
  }

  database.write(request, logger, (state, tx) => {
    code = api_keys.team_of(tx.members, logger) else panic("a change checks its key first")
    added = tips.record(edit state, code, moments, tx.now)
    http.json_of(200, Receipt { station: code, added, duplicates: moments.size - added })
  })
}
