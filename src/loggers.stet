// The routes by which a station's logger sends its tips. Its key says which station it is.
import error
import json { Json }
import server/api_keys
import server/http { Request, Response, SignedIn }
import server/verbs { Verbs }
import ./state { database }
import ./tips

// `:finish` saves the tips even if a logger hangs up, as one that never retries may.
const options = http.Options { caller_kinds: ["team_key"], max_body: 2_000_000, slow: :finish }

pub fn add_routes(edit router: http.Router<Text>) {
  router.with(options, group => group.write("POST /tips", post))
}

data PostedTips is Json { tips: List<Moment> }

fn post(logger: SignedIn<Text>, request: Request, posted: PostedTips) -> Response {
  save(logger, request, posted.tips)
}

data Receipt is Json { station: Text, added: Int, duplicates: Int }

fn save(logger: SignedIn<Text>, request: Request, moments: [Moment]) -> Response {
  if moments.size > tips.max_per_day {
    fail error.new(413, "send at most {tips.max_per_day} tips at a time", code: "too_many_tips")
  }

  database.write(request, logger, (state, tx) => {
    code = api_keys.team_of(tx.members, logger) else panic("a change checks its key first")
    added = tips.record(edit state, code, moments, tx.now)
    http.json_of(200, Receipt { station: code, added, duplicates: moments.size - added })
  })
}
