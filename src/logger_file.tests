fn seconds_in(file: Str) -> List<Int> { read_tips(file).map(moment => moment.seconds()) }

fn complaint_about(file: [u8]) -> Text {
  _ = read_tips(file) catch e { return e.public_message() }
  "none"
}

test "a file is a timestamp on each line, with or without a header and other columns" {
  expect seconds_in("1970-01-01T00:00:07Z\n1970-01-01T01:00:05+01:00") == [7, 5]
  expect seconds_in("\u{feff}Timestamp,volts\r\n\"1970-01-01 00:00:07Z\",3.1\r\n,\r\n") == [7]
  expect seconds_in("\n 1970-01-01T00:00:07Z \n  \n") == [7]
}

test "a dry day's file has no tips" {
  expect seconds_in("") == [] and seconds_in("timestamp\n") == []
}

test "a row that isn't a tip is refused by its line" {
  // Without an offset, 01:30 could be either of two hours when the clocks go back.
  expect complaint_about("timestamp\n\n2026-10-25T01:30:00\n").starts_with("line 3: must start")
  expect complaint_about("2026-02-30T00:00:00Z").starts_with("line 1: must start")
  expect complaint_about("2026-02-01T00:00:00Z\ntimestamp").starts_with("line 2: must start")
  expect complaint_about("2026-02-01T00:00:00Z\n,3.1").starts_with("line 2: must start")
  expect complaint_about("timestamp\n\"2026").starts_with("line 2: a quote")
  expect complaint_about([0xff, 0xfe]) == "the file isn't UTF-8 text"
}

test "a tip that has run into the row before it refuses the file" {
  // The power failed partway through 3.1, and the logger then carried on where it had stopped.
  torn = "2026-02-01T00:00:00Z,3.1\n2026-02-01T00:01:00Z,3.2026-02-01T00:09:00Z,3.1\n"
  expect complaint_about(torn).starts_with("line 2: two rows")
}

test "a tip that a stray quote has taken into the row before it refuses the file" {
  dittos = "2026-02-01T00:00:00Z,hail\n2026-02-01T00:01:00Z,\"\n2026-02-01T00:02:00Z,\"\n"
  expect complaint_about(dittos).starts_with("line 2: a quoted cell")
}

type Micros = Int where 0 <= it <= 4_000_000_000_000_000

test "every tip that's written is read back" (tips: List<Micros>, has_header: Bool) {
  moments = tips.map(micros => Moment.epoch() + 1us * micros)
  header = if has_header { "timestamp\n" } else { "" }
  expect read_tips(header + moments.map(moment => time.format(moment)).join("\n")) == moments
}

test "no file causes a panic" (file: List<u8>) { _ = complaint_about(file) }
