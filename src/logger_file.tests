import time
import server/scenarios
import ./network {
  day_ending, log_in, post_tips, refusal_in, set_clock, set_up_station, upload_by, upload_files,
  whole_day, with_server,
}

fn seconds_in(file: Str) -> List<Int> { read_tips(file, none).map(moment => moment.seconds()) }

fn complaint_about(file: [u8], clock: LoggerClock? = none) -> Text {
  _ = read_tips(file, clock) catch e { return e.public_message() }
  "none"
}

test "a file is a timestamp on each line, with or without a header and other columns" {
  expect seconds_in("1970-01-01T00:00:07Z\n1970-01-01T01:00:05+01:00") == [7, 5]
  expect seconds_in("\u{feff}Timestamp,volts\r\n\"1970-01-01 00:00:07Z\",3.1\r\n,\r\n") == [7]
  expect seconds_in("\n 1970-01-01T00:00:07Z \n  \n") == [7]
}

test "a dry day's file has no tips" {
  expect seconds_in("") == [] and seconds_in("timestamp\n") == []
}

test "a row that isn't a tip is refused by its line" {
  // Without an offset, 01:30 could be either of two hours when the clocks go back.
  expect complaint_about("timestamp\n\n2026-10-25T01:30:00\n").starts_with("line 3: must start")
  expect complaint_about("2026-02-30T00:00:00Z").starts_with("line 1: must start")
  expect complaint_about("2026-02-01T00:00:00Z\ntimestamp").starts_with("line 2: must start")
  expect complaint_about("2026-02-01T00:00:00Z\n,3.1").starts_with("line 2: must start")
  expect complaint_about("timestamp\n\"2026").starts_with("line 2: a quote")
  expect complaint_about([0xff, 0xfe]) == "the file isn't UTF-8 text"
}

test "a tip that has run into the row before it refuses the file" {
  // The power failed partway through 3.1, and the logger then carried on where it had stopped.
  torn = "2026-02-01T00:00:00Z,3.1\n2026-02-01T00:01:00Z,3.2026-02-01T00:09:00Z,3.1\n"
  expect complaint_about(torn).starts_with("line 2: two rows")

  after_header = "timestamp,local2026-02-01T00:00:00Z,20\n2026-02-01T00:01:00Z,2026-02-01 01:01:00"
  expect complaint_about(after_header).starts_with("line 1: two rows")
}

test "a tip that a stray quote has taken into the row before it refuses the file" {
  dittos = "2026-02-01T00:00:00Z,hail\n2026-02-01T00:01:00Z,\"\n2026-02-01T00:02:00Z,\"\n"
  expect complaint_about(dittos).starts_with("line 2: a quoted cell")
}

type Micros = Int where 0 <= it <= 4_000_000_000_000_000

test "every tip that's written is read back" (tips: List<Micros>, has_header: Bool) {
  moments = tips.map(micros => Moment.epoch() + 1us * micros)
  header = if has_header { "timestamp\n" } else { "" }
  expect read_tips(header + moments.map(moment => time.format(moment)).join("\n"), none) == moments
}

// What a logger writes after each timestamp.
table Layout | header: Str               | rest: Str {
  bare       | "timestamp"               | ""
  volts      | "timestamp,volts"         | ",3.1"
  blank      | "timestamp,note"          | ","
  quoted     | "timestamp,volts,note"    | `,3.1,"wet, cold"`
  two_clocks | "timestamp,local,checked" | ",2026-02-01 01:00:00,2026-01-31T09:00:00Z"
}

type Damage = intact | no_line_break | cut_off_after(Kept) | stray_quote
type Kept = Int where 0 <= it <= 64

fn damaged(row: Str, damage: Damage) -> Text {
  match damage {
    :intact => "{row}\r\n"
    :no_line_break => row
    :cut_off_after(kept) => row.first_bytes(kept)
    :stray_quote => "{row.cut_last(',').0},\"\r\n"
  }
}

fn tip_in_minute(minute: Int) -> Moment { Moment.from_seconds(1_769_904_000) + 1m * minute }

// A logger that has an offset leaves it out.
fn stamp(tip: Moment, offset: Duration?) -> Text {
  ahead = offset else return time.format(tip)
  time.format(tip + ahead).trim_suffix(".000Z").replace("T", " ")
}

test "a damaged file is refused, or else gives every tip that can be told from its other cells" (
  layout: Layout,
  header_damage: Damage?,
  damages: List<Damage>,
) {
  offset = each(none, some(10h))
  tips = List.filled_by(damages.size + 1, minute => tip_in_minute(minute))
  rows = tips.map(tip => "{stamp(tip, offset)}{layout.rest}")
  var file = header_damage.map(damage => damaged(layout.header, damage)) else ""

  // A row that's cut off, and is on the same line as another, may look like that one's last cell.
  var may_be_missed = List<Moment>()
  for i, damage in damages {
    is_cut_off = damage is :cut_off_after(kept) and kept < rows[i].size
    is_mid_line = not file.is_empty() and not file.ends_with("\n")
    if is_cut_off and is_mid_line { may_be_missed.push(tips[i]) }
    file.add(damaged(rows[i], damage))
  }

  // Without one whole row, nothing says what the others should look like.
  file.add("\r\n{rows[damages.size]}\r\n")
  var found = read_tips(file, offset.map(it => LoggerClock.fixed(it))) catch _ { return }

  // A torn timestamp and the start of the next can make a line that's a whole timestamp itself.
  whole_lines =
    file.lines().filter_map(line => time.parse(if offset is none { line } else { "{line}+10:00" }))
  found.retain(tip => tips.has(tip) or not whole_lines.has(tip))

  missed = may_be_missed.filter(tip => not found.has(tip))
  expect found == tips.filter(tip => file.contains(stamp(tip, offset)) and not missed.has(tip))
}

table Fraction | written: Str | length: Duration {
  whole        | ""           | 0s
  tenths       | ".5"         | 500ms
  millis       | ".250"       | 250ms
  nanos        | ".123456789" | 123_456us
}

// The logger's own clock is ten hours ahead.
table Suffix | written: Str | ahead: Duration {
  left_out   | ""           | 10h
  utc        | "Z"          | 0h
  small_utc  | "z"          | 0h
  hours      | "+09"        | 9h
  packed     | "+0930"      | 570m
  east       | "+09:30"     | 570m
  west       | "-03:30"     | -210m
}

table Wrapping | before: Str | after: Str {
  plain        | ""          | ""
  quotes       | "\""        | "\""
  spaces       | " "         | " "
}

data Spelling { fraction: Fraction, suffix: Suffix, wrapping: Wrapping }

fn Spelling.cell(self, minute: Int) -> Text {
  timestamp = "{stamp(tip_in_minute(minute), @suffix.ahead)}{@fraction.written}{@suffix.written}"
  "{@wrapping.before}{timestamp}{@wrapping.after}"
}

fn Spelling.tip(self, minute: Int) -> Moment { tip_in_minute(minute) + @fraction.length }

const ten_ahead = LoggerClock.fixed(10h)

type Spellings = List<Spelling> where it.size <= 4

test "a good file that's cut off at any byte is refused, or gives just its first tips" (
  layout: Layout,
  spellings: Spellings,
  has_byte_order_mark: Bool,
) {
  line_end = each("\n", "\r\n")
  var file = if has_byte_order_mark { "\u{feff}" } else { "" }, tips = List<Moment>()
  if layout != :bare { file.add("{layout.header}{line_end}") }
  for minute, spelling in spellings {
    file.add("{spelling.cell(minute)}{layout.rest}{line_end}")
    tips.push(spelling.tip(minute))
    expect read_tips(file, ten_ahead) == tips
  }

  for size in 0..file.size {
    found = read_tips(file.bytes[..size], ten_ahead) catch _ { continue }
    expect found == tips.first_items(found.size)
  }
}

test "a last row needs no line end, unless its timestamp is bare and could go on" {
  spelling = Spelling {
    fraction: each(Fraction.all),
    suffix: each(Suffix.all),
    wrapping: each(Wrapping.all),
  }

  // The first row is the same, so that it could be mistaken for the last.
  (cell, tip) = (spelling.cell(0), spelling.tip(0))
  file = "{cell}\n{cell}"
  for after in ["\n", "\r\n", "\n ", ",", ",3.1"] {
    expect read_tips("{file}{after}", ten_ahead) == [tip, tip]
  }

  if spelling.wrapping == :plain and spelling.suffix is :left_out | :hours {
    complaint = complaint_about(file, ten_ahead)
    expect complaint.starts_with("line 2: the file may be cut off")
      and complaint.contains("line end")
  } else {
    expect read_tips(file, ten_ahead) == [tip, tip]
  }
}

test "a last row may end with a cell that repeats its timestamp" {
  row = "2026-02-01T09:00:00+09"
  expect read_tips("{row},{row}", none) == [tip_in_minute(0)]
}

test "a file with decimal commas is refused, or gives the tips that its logger meant" (
  layout: Layout,
  spellings: Spellings,
) {
  (header, separator) = each(("", ","), ("", ";"), ("", "\t"), ("{layout.header}\n"[..], ","))
  rest = layout.rest.replace(",", separator).replace(".", each(".", ","))
  var file = copy header, tips = List<Moment>()
  for minute, spelling in spellings {
    file.add("{spelling.cell(minute).replace(".", ",")}{rest}\n")
    tips.push(spelling.tip(minute))
  }

  found = read_tips(file, ten_ahead) catch _ { return }
  expect found == tips
}

test "digits after a time in whole seconds need a point, or a header as wide as their row" {
  (bare, tip) = (stamp(tip_in_minute(0), 10h), tip_in_minute(0))
  for next in [
    "250", "0", "250Z", "250+10:00", "250;3.1", "3 volts", "\"250\"", "250,3.1", "250,",
  ] {
    row = "{bare},{next}\n"
    narrow = "timestamp{",x".repeat(next.count(","))}"
    for first_line in ["", bare, narrow] {
      complaint = complaint_about("{first_line}\n{row}{row}", ten_ahead)
      expect complaint.starts_with("line 2: the comma") and complaint.contains("header")
    }

    for header in ["{narrow},x", "{narrow},x,y"] {
      expect read_tips("{header}\n{row}", ten_ahead) == [tip]
    }

    for ending in [".0", "+10", "+10:00"] {
      expect read_tips("{bare}{ending},{next}\n", ten_ahead) == [tip]
    }
  }

  for next in ["", "3.1", "12.", " 250", "-250", "hail", "é", ",250"] {
    expect read_tips("{bare},{next}\n", ten_ahead) == [tip]
  }
}

table Heading | written: Str   | counts_tips: Bool {
  tips        | "tips"         | true
  count       | "count"        | true
  padded      | " Tips "       | true
  quoted      | "\"COUNT\""    | true
  running     | "tips_to_date" | false
  record      | "record"       | false
}

table Cell | written: Str | number: Int? {
  one      | "1"          | 1
  padded   | " 1 "        | 1
  quoted   | "\"1\""      | 1
  zero     | "0"          | 0
  seven    | "7"          | 7
  ten      | "10"         | 10
  negative | "-1"         | -1
  decimal  | "1.5"        | none
  empty    | ""           | none
}

type Headings = List<Heading> where it.size <= 3
type Cells = List<Cell> where it.size <= 4
type CellRows = List<Cells> where it.size <= 3

test "a file is read just if each of its counts says that its row is one tip" (
  headings: Headings,
  rows: CellRows,
) {
  var file = "timestamp{headings.map(it => ",{it.written}").join("")}\n", tips = List<Moment>()
  for minute, cells in rows {
    tips.push(tip_in_minute(minute))
    file.add("{time.format(tips[minute])}{cells.map(it => ",{it.written}").join("")}\n")
  }

  for row, cells in rows {
    for column, heading in headings {
      if heading.counts_tips and cells.get(column)?.number != 1 {
        expect complaint_about(file).starts_with("line {row + 2}: each row must be one tip")
        expect complaint_about(file).contains("a running count needs another heading")
        return
      }
    }
  }

  expect read_tips(file, none) == tips
}

test "a blank row needs no count, and a file is refused at its first bad row" {
  (good, seven) = ("2026-02-01 10:00:00,1\n", "2026-02-01 10:01:00,7\n")
  (comma, cut) = ("2026-02-01 10:02:00,1,1\n", "2026-02-01 10:03:00.2")
  expect read_tips("timestamp,tips\n,\n{good} \n", ten_ahead) == [tip_in_minute(0)]
  for rows in ["{seven}{comma}{cut}", "{comma}{seven}{cut}", cut] {
    expect complaint_about("timestamp,tips\n{good}{rows}", ten_ahead).starts_with("line 3:")
  }
}

test "a torn timestamp that looks whole is read as it stands, if its line ends" {
  expect read_tips("2026-02-01T00:00:00." + "2026-02\n", none) == [tip_in_minute(120) + 202_600us]

  utc = LoggerClock.fixed(0s)
  expect read_tips("2026-02-01 00:00:" + "20\n", utc) == [tip_in_minute(0) + 20s]
  expect read_tips("2026-02-01 00:00:00.2\n", utc) == [tip_in_minute(0) + 200ms]
  expect read_tips("2026-02-01 00:00:00" + "2026-02-01 00:01:00\n", utc) fails error.Error { .. }
}

test "whole rows are read, whatever their other columns hold" {
  layout = each(Layout.all)
  header = each("", "{layout.header},remark\n"[..])

  // A row may leave out its last column, or else use it for a time.
  (usual, remark) =
    each(("", ",hail"), ("", ",\"hail,\nthen sleet\""), (",", ",cleaned at 2026-02-01T00:00:30Z"))

  tips = List.filled_by(3, minute => tip_in_minute(minute))
  rows = tips.map(tip => {
    "{time.format(tip)}{layout.rest}{if tip == tips[1] { remark } else { usual }}"
  })

  expect read_tips("{header}{rows.join("\n")}", none) == tips
}

test "no file causes a panic" (file: List<u8>) { _ = complaint_about(file) }

// The rest send their files to the server, and check what it then has.

test "a file that's cut off in a fraction saves nothing, and the whole one then counts once"
    with scenarios {
  with_server(() => {
    admin = log_in("admin")
    kew = set_up_station(admin, "kew", "Europe/London", 2, "2026-06-01")
    date = whole_day("2026-08-02")
    cut = "2026-08-01 10:30:00.250\n2026-08-01 11:30:00.2"
    expect refusal_in(upload_by(kew, "local", cut, date)) == "400 bad_file at line 2"
    expect day_ending(admin, "kew", "2026-08-02") == "24,0,0,true,missing,0"
    expect upload_by(kew, "local", "{cut}50\n2026-08-01 12:30:00.250\n", date).int_at("added") == 3
    expect day_ending(admin, "kew", "2026-08-02") == "24,3,6,true,complete,24"
  })
}

test "a file that's cut off in an offset puts no tip in the wrong day" with scenarios {
  with_server(() => {
    admin = log_in("admin")
    kew = set_up_station(admin, "kew", "Europe/London", 2, "2026-06-01")
    adelaide = set_up_station(admin, "adelaide", "Australia/Adelaide", 5, "2026-06-01")
    cut = "2026-06-01T08:10:00Z\n2026-06-01T08:30:00"
    expect refusal_in(upload_by(kew, "local", cut)) == "400 bad_file at line 2"
    expect upload_by(kew, "local", "{cut}Z").int_at("added") == 2
    expect day_ending(admin, "kew", "2026-06-01") == "24,0,0,true,missing,0"
    expect day_ending(admin, "kew", "2026-06-02") == "24,2,4,true,partial,0"

    expect refusal_in(upload_files(adelaide, ["2026-07-13T08:45:00+09"]))
      == "400 bad_file at line 1"
    expect upload_files(adelaide, ["2026-07-13T08:45:00+09:30"]).int_at("added") == 1
    expect day_ending(admin, "adelaide", "2026-07-13") == "24,1,5,true,partial,0"
    expect day_ending(admin, "adelaide", "2026-07-14") == "24,0,0,true,missing,0"
  })
}

test "a file is saved if its ending shows that its last timestamp is whole" with scenarios {
  with_server(() => {
    admin = log_in("admin")
    kew = set_up_station(admin, "kew", "Europe/London", 2, "2026-06-01")
    for file in [
      "2026-06-03T10:00:00+01\n",
      "2026-06-03T10:01:00+0100",
      "2026-06-03 10:02:00,3.1",
      "\"2026-06-03 10:03:00\"",
      "2026-06-03 10:04:00\r\n",
    ] {
      expect upload_by(kew, "local", file).int_at("added") == 1
    }

    expect day_ending(admin, "kew", "2026-06-04") == "24,5,10,true,partial,0"
  })
}

test "a file that may have decimal commas saves nothing" with scenarios {
  with_server(() => {
    admin = log_in("admin")
    kew = set_up_station(admin, "kew", "Europe/London", 2, "2026-06-01")
    rows = "2026-07-12 10:30:00,250\n2026-07-12 10:30:00,750\n"
    expect refusal_in(upload_by(kew, "local", rows)) == "400 bad_file at line 1"
    expect refusal_in(upload_by(kew, "local", "timestamp\n{rows}")) == "400 bad_file at line 2"
    expect refusal_in(upload_by(kew, "local", "timestamp,volts\n2026-07-12 10:30:00,250,3.1\n"))
      == "400 bad_file at line 2"
    expect refusal_in(upload_by(kew, "local", "2026-07-12 10:30:00,250;3,1\n"))
      == "400 bad_file at line 1"

    with_offset = "2026-07-10T08:30:00,250000000+01:00\n"
    expect refusal_in(upload_by(kew, "Z", with_offset)) == "400 bad_file at line 1"
    for day in 10..=13 {
      expect day_ending(admin, "kew", "2026-07-{day}") == "24,0,0,true,missing,0"
    }
  })
}

test "a comma that can't be a decimal one starts a column" with scenarios {
  with_server(() => {
    admin = log_in("admin")
    kew = set_up_station(admin, "kew", "Europe/London", 2, "2026-06-01")
    for file in [
      "timestamp,record\n2026-07-14 10:30:00,250\n",
      "2026-07-14 10:31:00.5,250\n",
      "2026-07-14T10:32:00+01:00,250\n",
      "2026-07-14 10:33:00,hail\n",
    ] {
      expect upload_by(kew, "local", file).int_at("added") == 1
    }

    expect post_tips(kew, ["2026-07-14T09:30:00Z"]).int_at("duplicates") == 1
    expect day_ending(admin, "kew", "2026-07-15") == "24,4,8,true,partial,0"
  })
}

test "a file with counts is only saved if each of them is 1" with scenarios {
  with_server(() => {
    admin = log_in("admin")
    kew = set_up_station(admin, "kew", "Europe/London", 2, "2026-06-01")
    (ten, eleven, noon) = ("2026-07-20T10:00:00Z", "2026-07-20T11:00:00Z", "2026-07-20T12:00:00Z")
    date = whole_day("2026-07-21")
    for (file, line) in [
      ("timestamp,tips\n{ten},0\n{eleven},0\n{noon},7\n", 2),
      ("timestamp,volts, Count\n{ten},3.1, 1\n{eleven},3.1,2\n", 3),
      ("timestamp,tips\n{ten},1\n{eleven}\n", 3),
    ] {
      expect refusal_in(upload_files(kew, [file], date)) == "400 bad_file at line {line}"
    }

    expect day_ending(admin, "kew", "2026-07-21") == "24,0,0,true,missing,0"
    ones = "timestamp,tips,record\n{ten},1,41\n{eleven},1,42\n"
    expect upload_files(kew, [ones], date).int_at("added") == 2
    expect day_ending(admin, "kew", "2026-07-21") == "24,2,4,true,complete,24"
  })
}

test "a file with two faults is refused for the one that's checked first" with scenarios {
  with_server(() => {
    set_clock("2027-01-07T09:30:00Z")
    admin = log_in("admin")
    kew = set_up_station(admin, "kew", "Europe/London", 2, "2026-06-01")
    comma_and_count = "timestamp,tips\n2026-09-01 10:00:00,7,1\n"
    count_and_cut = "timestamp,tips\n2026-09-01 10:00:00"
    joined_and_cut = "2026-09-01T10:00:00Z,3.1\n"
      + "2026-09-01T10:01:00Z,3.2026-09-01T10:02:00Z,3.1\n2026-09-01T10:03:00+01"
    for (reply, reason) in [
      (upload_by(kew, "local", comma_and_count), "the comma after the time"),
      (upload_files(kew, [comma_and_count]), "must start with a time and its offset"),
      (upload_by(kew, "local", count_and_cut), "each row must be one tip"),
      (upload_files(kew, [joined_and_cut]), "two rows have run together"),
    ] {
      expect refusal_in(reply) == "400 bad_file at line 2"
      expect reply.text_at("message").starts_with("line 2: {reason}")
    }
  })
}
