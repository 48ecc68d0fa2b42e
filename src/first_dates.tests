import ./state { Tip }

test "an older station's record starts on the day that it was added, or of an earlier tip" {
  added_at = Moment.epoch() + 240h  // 1970-01-11, at midnight
  undated = Station { name: "Kew", zone_name: "UTC", bucket: 2, added_at }
  var state = State {}
  for code in ["dry", "early", "late"] { state.stations.put(code, undated) }
  state.stations.put("moved", Station { ..undated, first_date: time.date(added_at + 48h) })
  for code in ["early", "moved"] { state.tips.put((code, Moment.epoch() + 9h), Tip {}) }
  for code in ["early", "late"] { state.tips.put((code, added_at + 100h), Tip {}) }

  expect are_missing(state)
  fill_in(edit state)
  expect not are_missing(state)
  expect state.stations.all().map(row => "{row.key()} {row.value().record_start()}")
    == ["dry 1970-01-11", "early 1970-01-02", "late 1970-01-11", "moved 1970-01-13"]
}
