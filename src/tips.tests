import time

const kew = Station {
  name: "Kew",
  zone_name: "UTC",
  bucket: 1,
  added_at: Moment.epoch(),
  first_date: time.date(Moment.epoch()),
}

test "a day holds 20,000 tips, and takes them again when it's full" {
  var state = State {}
  nine_am = Moment.epoch() + 9h
  now = nine_am + 48h
  state.stations.put("kew", kew)
  full_day = List.filled_by(20_000, i => nine_am + 1s * i)
  expect save(edit state, "kew", full_day, now) == 20_000
  expect save(edit state, "kew", [nine_am, nine_am - 1us, nine_am + 24h], now) == 2
  expect save(edit state, "kew", [nine_am + 1us], now) fails error.Error { status: 409, .. }
}

// slow/fullest_station.py does the same with the real limit of 10 million.
test "a full station takes its own tips again but no new one, and leaves room at the others" {
  var state = State {}
  now = Moment.epoch() + 240h
  for code in ["kew", "kew-2"] { state.stations.put(code, kew) }
  daily = List.filled_by(4, i => now - 24h * i)
  expect save(edit state, "kew-2", daily[..3], now, max_in_all: 3) == 3
  expect save(edit state, "kew", daily[..2], now, max_in_all: 3) == 2
  expect save(edit state, "kew", daily[..3], now, max_in_all: 3) == 1
  expect save(edit state, "kew", daily[..3], now, max_in_all: 3) == 0
  expect save(edit state, "kew", daily, now, max_in_all: 3) fails error.Error { status: 409, .. }
}

// `save`'s claim has the limit as a parameter, so this is what ties it to NOTES.md.
expect max_per_station == 10_000_000
