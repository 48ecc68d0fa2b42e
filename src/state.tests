// These tests break each rule in `State.rules` on purpose. The routes never do, so nothing else
// would notice if a rule were weakened or removed.

const kew = Station { name: "Kew", zone_name: "Europe/London", bucket: 2, added_at: Moment.epoch() }

const outage = Outage {
  period: Period { from: Moment.epoch(), to: Moment.epoch() + 1h },
  reason: "frozen",
  marked_by: "ann",
}

// Returns the rule that refuses this edit of a State that has "kew" and one tip, "wick" and one
// stretch, and "yell" and one outage, or "" if none does.
fn broken_rule(caller: Str = "ann", make_edit: fn(edit State)) -> Text {
  var before = State {}
  before.stations.put("kew", kew)
  before.tips.put(("kew", Moment.epoch()), Tip {})
  before.stations.put("wick", kew)
  before.stretches.put(("wick", Moment.epoch()), Stretch { to: Moment.epoch() + 1h })
  before.stations.put("yell", kew)
  before.outages.put(("yell", "1"), outage)
  var after = copy before, tx = saved_state.fake_tx(caller, Moment.epoch())
  make_edit(edit after)
  saved_state.run_rules(before, after, edit tx)
  broken = tx.broken_rule else return ""
  "{broken.text()}"
}

test "a station keeps its bucket size and its time zone" {
  rule = "a station keeps its bucket size and its time zone"
  expect broken_rule(state => state.stations.put("kew", Station { ..kew, name: "Kew Gardens" }))
    == ""
  expect broken_rule(state => state.stations.put("kew", Station { ..kew, bucket: 5 })) == rule
  expect broken_rule(state => state.stations.put("kew", Station { ..kew, zone_name: "UTC" }))
    == rule
}

test "a saved tip is never removed" {
  expect broken_rule(state => state.tips.remove(("kew", Moment.epoch())))
    == "a saved tip is never removed"
}

test "only a station's own logger adds its tips" {
  expect broken_rule(state => state.tips.put(("kew", Moment.epoch() + 1s), Tip {}))
    == "only a station's own logger adds its tips"
}

test "a station that has tips is never removed" {
  expect broken_rule(state => state.stations.remove("kew"))
    == "a station that has tips is never removed"
}

test "no logger moves a first date" {
  moved = Station { ..kew, first_date: time.date(Moment.epoch()) }
  expect broken_rule(state => state.stations.put("kew", moved)) == ""
  expect broken_rule("key:1", state => state.stations.put("kew", moved))
    == "no logger moves a first date"
}

test "only a station's own logger changes its periods" {
  rule = "only a station's own logger changes its periods"
  longer = Stretch { to: Moment.epoch() + 2h }
  for code in ["kew", "wick", "gone"] {
    expect broken_rule("key:1", state => state.stretches.put((code, Moment.epoch()), longer))
      == rule
  }

  expect broken_rule(state => state.stretches.remove(("wick", Moment.epoch()))) == rule
}

test "a removed station leaves nothing for the next with its code" {
  for code in ["wick", "yell"] {
    expect broken_rule(state => state.stations.remove(code))
      == "a removed station leaves nothing for the next with its code"
  }

  expect broken_rule(state => {
    state.stations.remove("wick")
    state.stretches.remove(("wick", Moment.epoch()))
  }) == ""
}

test "no logger marks or withdraws an outage" {
  rule = "no logger marks or withdraws an outage"
  expect broken_rule(state => state.outages.put(("kew", "2"), outage)) == ""
  expect broken_rule("key:1", state => state.outages.put(("kew", "2"), outage)) == rule
  expect broken_rule("key:1", state => state.outages.remove(("yell", "1"))) == rule
}
