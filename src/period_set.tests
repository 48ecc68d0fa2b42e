fn micros(from: Int, to: Int) -> Period {
  Period { from: Moment.epoch() + 1us * from, to: Moment.epoch() + 1us * to }
}

test "periods that meet are joined, and a gap of a microsecond keeps them apart" {
  var set = PeriodSet()
  for period in [micros(21, 30), micros(0, 10), micros(10, 20)] { set.add(period) }
  expect set.pieces == [micros(0, 20), micros(21, 30)]
  expect not set.has_all(micros(0, 30)) and not set.has_any(micros(20, 21))
  set.add(micros(20, 21))
  expect set.pieces == [micros(0, 30)]
}

// Few values, so that periods repeat, meet and nest.
type Start = Int where 0 <= it <= 20
type Length = Int where 1 <= it <= 8

test "a set of periods agrees with a plain set of moments" (
  added: List<(Start, Length)>,
  start: Start,
  length: Length,
) {
  var set = PeriodSet(), plain = Set<Int>()
  for (from, size) in added {
    set.add(micros(from, from + size))
    for at in from..from + size { plain.add(at) }
  }

  count = plain.count(at => start <= at < start + length)
  expect set.has_all(micros(start, start + length)) == (count == length)
  expect set.has_any(micros(start, start + length)) == (count > 0)
}
