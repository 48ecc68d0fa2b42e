// The routes by which coordinators give out and revoke the keys of a station's logger.
//
// To the library, a station is a team whose id is its code. So a logger in the field keeps working
// after the coordinator who set it up has left.
import json { Json }
import server/account
import server/api_keys
import server/http { Request, Response, SignedIn }
import server/members
import server/verbs { Verbs }
import ./state { database }
import ./station { Code }

// `State.rules` looks through a station's keys for each new tip, so many would slow a large upload.
const max_keys = 10

pub fn add_routes(edit router: http.Router<Text>) {
  router.read("GET /stations/:code/keys", list)
  router.write("DELETE /stations/:code/keys/:id", revoke)
  router.with(members.slow, group => group.write("POST /stations/:code/keys", create))
}

data KeyList is Json { keys: List<api_keys.Key> }

fn list(_: SignedIn<Text>, code: Code) -> KeyList {
  _ = database.state().station(code)
  KeyList { keys: api_keys.list(database.members(), :team(code)) }
}

data NewKey is Json { label: Text, password: account.Password? }

// A key outlasts the session that made it, so ten minutes after logging in this needs the password.
fn create(caller: SignedIn<Text>, request: Request, code: Code, new: NewKey) -> Response {
  api_keys.create(
    request,
    caller,
    new.password,
    new.label,
    database,
    password_grace: 10m,
    (state, _, key) => {
      _ = state.station(code)
      http.json_of(201, key)
    },
    rights: :team(code),
    max_keys: max_keys,
    prefix: "gauge_",
  )
}

fn revoke(caller: SignedIn<Text>, request: Request, code: Code, id: Str) -> Response {
  database.write(request, caller, (_, tx) => {
    api_keys.revoke(edit tx, :team(code), id)
    http.empty(204)
  })
}
