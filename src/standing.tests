import time
import ./state { Outage }

test "a logger is silent after more than 30 minutes, and an outage includes only its start" {
  first_date = time.date(Moment.epoch())
  kew = Station { name: "Kew", zone_name: "UTC", bucket: 1, added_at: Moment.epoch(), first_date }
  period = Period { from: Moment.epoch(), to: Moment.epoch() + 1h }
  var state = State {}
  reported_time.save(edit state, "kew", period)
  state.outages.put(("kew", "1"), Outage { period, reason: "frozen", marked_by: "ann" })
  expect not Standing.of(state, "kew", kew, period.to + 30m).is_silent
  expect Standing.of(state, "kew", kew, period.to + 30m + 1us).is_silent
  edges = [period.from - 1us, period.from, period.to - 1us, period.to]
  expect edges.map(now => Standing.of(state, "kew", kew, now).is_out_of_order)
    == [false, true, true, false]
}
