// The stored data, and the rules that every change to it has to pass.
import server/saved_state { Tx }
import server/store
import ./station { Station }

pub type State {
  pub stations: store.Table<Text, Station> = store.Table(),  // by code
}

pub State is store.Tables

pub const database = saved_state.Database<State>.new()

pub State is saved_state.Stored {
  keeps_members = true

  fn rules(before: State, after: State, edit tx: Tx) {
    // A new table won't compile until it's listed here.
    State { stations } = after

    gauges_are_fixed = stations.all_changes(before.stations, (_, was, now) => match (was, now) {
      (some(a), some(b)) => a.bucket == b.bucket and a.zone_name == b.zone_name
      else => true
    })

    tx.guard_rule("a station keeps its bucket size and its time zone", gauges_are_fixed)
  }
}
