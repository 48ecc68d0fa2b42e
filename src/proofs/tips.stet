// The step by which `count_on` is proved.
part of tips

// Distinct keys of a day's saved tips can't outnumber those tips.
proof fn keys_are_counted(state: State, code: Str, day: Day, listed: [(Text, Moment)]) {
  require listed.all_distinct(key => key)
  require every key in listed {
    key.0 == code and day.period.from <= key.1 < day.period.to and state.tips.row(key) is not none
  }

  claim listed.size <= saved_count(state, code, day.period)

  keys = state.tips.entries()
    .filter(row => row.0.0 == code and day.period.from <= row.0.1 < day.period.to)
    .map(row => row.0)
  pigeonhole(listed, key => key, keys)
}
