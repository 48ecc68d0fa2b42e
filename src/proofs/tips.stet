// The step by which `count_on` is proved.
part of tips

// Distinct keys of a day's saved tips can't outnumber those tips.
proof fn keys_are_counted(state: State, code: Str, day: Day, listed: [(Text, Moment)]) {
  require listed.all_distinct(key => key)
  require every key in listed {
    key.0 == code and day.start <= key.1 < day.end and state.tips.row(key) is not none
  }

  claim listed.size <= saved_count(state, code, day.start, day.end)

  keys = state.tips.entries()
    .filter(row => row.0.0 == code and day.start <= row.0.1 < day.end)
    .map(row => row.0)
  pigeonhole(listed, key => key, keys)
}
