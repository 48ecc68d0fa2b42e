// The stored data, and the rules that every change to it has to pass.
import error
import server/saved_state { Tx }
import server/store
import ./station { Station }

pub type State {
  pub stations: store.Table<Text, Station> = store.Table(),  // by code
}

pub State is store.Tables

pub const database = saved_state.Database<State>.new()

// Fails with 404 if there's no such station.
pub fn State.station(self, code: Str) -> Station {
  @stations.get(code) else fail error.not_found("there's no such station")
}

pub State is saved_state.Stored {
  keeps_members = true

  fn rules(before: State, after: State, edit tx: Tx) {
    // A new table won't compile until it's listed here.
    State { stations } = after

    gauges_are_fixed = stations.all_changes(before.stations, (_, was, now) => match (was, now) {
      (some(a), some(b)) => a.bucket == b.bucket and a.zone_name == b.zone_name
      else => true
    })

    tx.guard_rule("a station keeps its bucket size and its time zone", gauges_are_fixed)
  }
}
