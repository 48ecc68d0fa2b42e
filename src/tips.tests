import ./station { Station }

test "a day holds 20,000 tips, and takes them again when it's full" {
  var state = State {}
  nine_am = Moment.epoch() + 9h
  now = nine_am + 48h
  state.stations.put("kew", Station { name: "Kew", zone_name: "UTC", bucket: 1, added_at: now })
  full_day = List.filled_by(20_000, i => nine_am + 1s * i)
  expect record(edit state, "kew", full_day, now) == 20_000
  expect record(edit state, "kew", [nine_am, nine_am - 1us, nine_am + 24h], now) == 2
  expect record(edit state, "kew", [nine_am + 1us], now) fails error.Error { status: 409, .. }
}
