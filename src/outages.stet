// The times when a gauge was faulty, and the routes by which coordinators mark them.
import error
import json { Json }
import server/http { Created, Reply, Request, Response, SignedIn }
import server/verbs { Verbs }
import ./period { Period }
import ./state { Outage, Reason, State, database }
import ./station { Code }

// A station's outages are all read for each sheet, and for each load of the storm page.
const max_outages = 1_000

pub fn add_routes(edit router: http.Router<Text>) {
  router.read("GET /stations/:code/outages", list)
  router.write("POST /stations/:code/outages", mark)
  router.write("DELETE /stations/:code/outages/:id", withdraw)
}

data OutageJson is Json { id: Text, from: Moment, to: Moment, reason: Text, marked_by: Text }

fn json_for(id: Str, outage: Outage) -> OutageJson {
  Outage { period, reason, marked_by } = outage
  OutageJson { id, from: period.from, to: period.to, reason, marked_by }
}

data OutageList is Json { outages: List<OutageJson> }

fn list(_: SignedIn<Text>, request: Request, code: Code) -> OutageList {
  database.read(request, state => {
    _ = state.station(code)
    outages = state.outages.all().under(code).map(row => json_for(row.key().1, row.value()))
    OutageList { outages: outages.sorted_by(outage => outage.from) }
  })
}

data NewOutage is Json { from: Moment, to: Moment, reason: Reason }

fn mark(caller: SignedIn<Text>, request: Request, code: Code, new: NewOutage) -> Response {
  period = Period.between(new.from, new.to)
  database.write(request, caller, (state, tx) => {
    _ = state.station(code)
    if state.outages.count_under(code) >= max_outages {
      fail error.conflict("it already has {max_outages} outages", code: "too_many_outages")
    }

    coordinator = tx.members.get(tx.user_id) else panic("a change checks its caller first")
    outage = Outage { period, reason: new.reason, marked_by: coordinator.name }
    id = tx.new_id()
    state.outages.insert((code, id), outage)
    Created(json_for(id, outage)).respond()
  })
}

fn withdraw(caller: SignedIn<Text>, request: Request, code: Code, id: Str) -> Response {
  database.write(request, caller, (state, _) => {
    if not state.outages.has((code, id)) { fail error.not_found("there's no such outage") }
    state.outages.remove((code, id))
    http.empty(204)
  })
}

pub fn periods_of(state: State, code: Str) -> List<Period> {
  claim every moment: Moment {
    state.is_faulty(code, moment) == any period in result { period.has(moment) }
  }

  rows = state.outages.all().under(code).to_list()
  prove every row in rows { state.outages.row((code, row.0.1)) == row.1 }
  rows.map(row => row.1.period)
}

pub fn remove_all(edit state: State, code: Str) { _ = state.outages.remove_range(:under(code)) }
