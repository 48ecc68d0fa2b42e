// The stored data, and the rules that every change to it has to pass.
import error
import time { Date }
import tzdata
import zone as zones { Zone }
import server/api_keys
import server/saved_state { Tx }
import server/store
import ./days { Day }
import ./period { Period }
import ./station { Station }

// A tip is nothing but its key, so a gauge can't have two with the same timestamp.
pub data Tip {}

// Time that a logger has reported with no gap, from the moment in its key until just before `to`.
pub data Stretch { to: Moment }

pub type Reason = Text where 1 <= it.size <= 200

// `marked_by` is a name and not an id, so that it still says who once that coordinator has left.
pub data Outage { period: Period, reason: Reason, marked_by: Text }

pub type State {
  pub stations: store.Table<Text, Station> = store.Table(),                  // by code
  pub tips: store.Table<(Text, Moment), Tip, store.OnDisk> = store.Table(),  // by code and time

  // By code and start. A station's stretches never meet, since its periods are joined as they come.
  pub stretches: store.Table<(Text, Moment), Stretch, store.OnDisk> = store.Table(),

  pub outages: store.Table<(Text, Text), Outage, store.OnDisk> = store.Table(),  // by code and id

  // Rises with each change to a table, which is how live pages hear of one.
  pub revision: Int = 0,
}

pub State is store.Tables

pub const database = saved_state.Database<State>.new()

// Fails with 404 if there's no such station.
pub fn State.station(self, code: Str) -> Station {
  @stations.get(code) else {
    refusal = error.not_found("there's no such station")
    fail error.with_sentence(refusal, "There's no station with that code.")
  }
}

// A claim's view of a station and its zone. The size and each `returns` only tell the prover that
// these calls can be made.
pub spec fn State.station_row(self, code: Str) -> Station? {
  if code.size <= Size.max_items() { @stations.row(code) } else { none }
}

pub spec fn State.zone_of(self, code: Str) -> Zone? {
  found = try @station_row(code)
  if tzdata.load(found.zone_name) returns _ { tzdata.load(found.zone_name) } else { none }
}

// The observation day that carries `date` in the station's own zone.
pub spec fn State.day_of(self, code: Str, date: Date) -> Day? {
  zone = try @zone_of(code)
  if days.ending_on(zone, date) returns _ { days.ending_on(zone, date) } else { none }
}

// Whether `moment` is in such a day.
pub spec fn State.has_day_for(self, code: Str, moment: Moment) -> Bool {
  @zone_of(code) is some(zone)
    and days.containing(zone, moment) returns _
    and days.containing(zone, moment) is not none
}

// Whether `moment` is in such a day, and that day isn't before the station's first date.
pub spec fn State.is_from_first_date(self, code: Str, moment: Moment) -> Bool {
  @has_day_for(code, moment)
    and @zone_of(code) is some(zone)
    and days.containing(zone, moment) is some(day)
    and @station_row(code)?.first_date is some(first_date)
    and first_date <= day.date
}

// Whether `date` is from the station's first date to that of its day under way.
pub spec fn State.has_in_record(self, code: Str, date: Date, now: Moment) -> Bool {
  @station_row(code)?.first_date is some(first_date)
    and @zone_of(code) is some(zone)
    and days.date_at(zone, now) is some(today)
    and first_date <= date <= today
}

// A tip without a day would be acknowledged, and then be in no total.
spec fn State.every_tip_has_a_day(self) -> Bool {
  every code: Text, moment: Moment {
    if @tips.row((code, moment)) is not none { @has_day_for(code, moment) }
  }
}

spec fn State.has_no_early_tip_since(self, before: State) -> Bool {
  every code: Text, moment: Moment {
    if @tips.row((code, moment)) is not none and before.tips.row((code, moment)) is none {
      @is_from_first_date(code, moment)
    }
  }
}

// Whether a logger has reported `moment` for this station.
pub spec fn State.is_reported(self, code: Str, moment: Moment) -> Bool {
  any from: Moment {
    @stretches.row((code, from)) is some(stretch) and from <= moment < stretch.to
  }
}

// Whether `moment` is in one of this station's outages.
pub spec fn State.is_faulty(self, code: Str, moment: Moment) -> Bool {
  any id: Text {
    @outages.row((code, id)) is some(outage) and outage.period.has(moment)
  }
}

// Reads rely on this to find a moment's stretch without going through all the earlier ones.
pub spec fn State.has_stretches_apart(self) -> Bool {
  every code: Text, from: Moment, later: Moment {
    if @stretches.row((code, from)) is some(stretch) and @stretches.row((code, later)) is not none {
      from < stretch.to and (later <= from or stretch.to < later)
    }
  }
}

// Time that was reported stays reported, for as long as its station is there.
spec fn State.keeps_periods_of(self, before: State) -> Bool {
  every code: Text, moment: Moment {
    if before.is_reported(code, moment) and @station_row(code) is not none {
      @is_reported(code, moment)
    }
  }
}

pub proof fn new_state_is_valid() {
  claim State {}.every_tip_has_a_day() and State {}.has_stretches_apart()
}

pub State is saved_state.Stored {
  keeps_members = true

  fn add_to_change(before: State, edit after: State, edit _tx: Tx) {
    is_same = after.stations.all_changes(before.stations, (_, _, _) => false)
      and after.tips.all_changes(before.tips, (_, _, _) => false)
      and after.stretches.all_changes(before.stretches, (_, _, _) => false)
      and after.outages.all_changes(before.outages, (_, _, _) => false)
    if not is_same { after.revision += 1 }
  }

  // These are the last defence against a route's bug, so they call none of the routes' code.
  fn rules(before: State, after: State, edit tx: Tx) {
    // A new table won't compile until it's listed here, which is the time to give it rules.
    State { stations: _, tips: _, stretches: _, outages: _, revision: _ } = after

    // What may change. `keeps_rule` checks these on every write, and `proved require` also proves
    // that no route can break them.
    gauge_rule = tx.keeps_rule(
      "a station keeps its bucket size and its time zone",
      keeps_gauges(before, after),
    )
    proved require gauge_rule

    tip_rule = tx.keeps_rule("a saved tip is never removed", keeps_tips(before, after))
    proved require tip_rule

    station_rule = tx.keeps_rule(
      "a station that has tips is never removed",
      keeps_stations_with_tips(before, after),
    )
    proved require station_rule

    leftover_rule = tx.keeps_rule(
      "a removed station leaves nothing for the next with its code",
      leaves_no_leftovers(before, after),
    )
    proved require leftover_rule

    // Who may change it. `guard_rule` only checks these on every write, since a proof doesn't know
    // which callers a route lets in.
    tx.guard_rule("only a station's own logger adds its tips", adds_own_tips(before, after, tx))
    tx.guard_rule(
      "only a station's own logger changes its periods",
      changes_own_periods(before, after, tx),
    )

    is_logger = logger_key_id(tx) is not none
    tx.guard_rule("no logger moves a first date", not is_logger or keeps_first_dates(before, after))
    tx.guard_rule(
      "no logger marks or withdraws an outage",
      not is_logger or keeps_outages(before, after),
    )

    // What's true of every row. These are proved and never run, since they would read all the rows,
    // and load a zone for each tip.
    if not tx.skips_proof {
      proved require if before.every_tip_has_a_day() { after.every_tip_has_a_day() }
      proved require after.has_no_early_tip_since(before)
      proved require if before.has_stretches_apart() {
        after.has_stretches_apart() and after.keeps_periods_of(before)
      }
    }
  }
}

fn keeps_gauges(before: State, after: State) -> Bool {
  after.stations.all_changes(before.stations, (_, was, now) => match (was, now) {
    (some(a), some(b)) => a.bucket == b.bucket and a.zone_name == b.zone_name
    else => true
  })
}

fn keeps_tips(before: State, after: State) -> Bool {
  after.tips.all_old_rows(before.tips, _ => false)
}

// This and the next are `inline` because their rules aren't proved otherwise.
inline fn keeps_stations_with_tips(before: State, after: State) -> Bool {
  after.stations.all_changes(before.stations, (code, _, now) => {
    now is not none or after.tips.count_under(code) == 0
  })
}

inline fn leaves_no_leftovers(before: State, after: State) -> Bool {
  after.stations.all_changes(before.stations, (code, _, now) => {
    now is not none
      or (after.stretches.count_under(code) == 0 and after.outages.count_under(code) == 0)
  })
}

fn adds_own_tips(before: State, after: State, tx: Tx) -> Bool {
  after.tips.all_changes(before.tips, ((code, _), _, _) => is_made_by_logger_of(tx, code))
}

// Whoever removes a station removes its periods too.
fn changes_own_periods(before: State, after: State, tx: Tx) -> Bool {
  after.stretches.all_changes(before.stretches, ((code, _), _, now) => {
    if after.stations.has(code) { is_made_by_logger_of(tx, code) } else { now is none }
  })
}

fn keeps_first_dates(before: State, after: State) -> Bool {
  after.stations.all_changes(before.stations, (_, was, now) => was?.first_date == now?.first_date)
}

fn keeps_outages(before: State, after: State) -> Bool {
  after.outages.all_changes(before.outages, (_, _, _) => false)
}

// Returns none unless the change is a logger's. Only loggers have keys, and the server library
// names a caller who has one "key:" and then that key's id.
fn logger_key_id(tx: Tx) -> Str? { tx.caller_id.strip_prefix("key:") }

fn is_made_by_logger_of(tx: Tx, code: Str) -> Bool {
  key_id = logger_key_id(tx) else return false
  api_keys.list(tx.members, :team(code)).any(key => key.id == key_id)
}
