// Reads a logger's file, which is CSV with one tip on each row and its timestamp in the first
// column. The first row may be a header, whose first column is called "timestamp".
import csv
import error
import ./logger_clock { LoggerClock }
import ./timestamps

// A file with any other row is refused whole, since skipping the row could lose rain unnoticed. So
// is one that seems to have a tip in another column, or whose timestamps may not be whole.
pub fn read_tips(content: [u8], clock: LoggerClock?) -> List<Moment> {
  text = content.utf8() else fail error.bad_request("the file isn't UTF-8 text", code: "bad_file")
  var rows = csv.reader(text, ','), moments = List<Moment>(), is_first = true
  var header = Header {}, shapes = List<Shape>()
  while (rows.next() catch e { fail bad_line(e.line, e.kind.message()) }) {
    may_be_header = replace(edit is_first, false)
    if rows.row.all(cell => cell.is_blank()) { continue }
    if rows.row.any(cell => timestamps.count_in(cell.cut('\n').1 else "") > 0) {
      fail bad_line(rows.line, "a quoted cell runs on into a line that has a time")
    }

    first_cell = rows.row[0].trim()
    times = rows.row.sum(cell => timestamps.count_in(cell))
    if may_be_header and first_cell.equals_no_case_ascii("timestamp") {
      if times > 0 { fail joined_rows(rows.line) }
      header = Header.of(rows.row)
      continue
    }

    moment = logger_clock.read(first_cell, clock) catch e {
      fail bad_line(rows.line, "must start with {e.wanted(clock)}")
    }

    if rows.row.size > header.columns and may_have_decimal_comma(first_cell, rows.row.get(1)) {
      fail bad_line(
        rows.line,
        "the comma after the time may start a fraction or a column, so write a fraction with a point, or give the file a header that names every column",
      )
    }

    if not header.is_one_tip(rows.row) {
      fail bad_line(
        rows.line,
        "each row must be one tip, with 1 under tips or count, and a running count needs another heading",
      )
    }

    moments.push(moment)
    shapes.push(Shape { line: rows.line, timestamp: first_cell, columns: rows.row.size, times })
  }

  if find_joined_rows(shapes) is some(line) { fail joined_rows(line) }
  if shapes.last() is some(last) and may_be_cut_off(text, last) {
    fail bad_line(
      last.line,
      "the file may be cut off here, so send all of it, with a line end after its last row",
    )
  }

  moments
}

// A file without a header has the default.
data Header { columns: Int = 0, count_columns: List<Int> = [] }

fn Header.of(headings: [Text]) -> Header {
  var count_columns = List<Int>()
  for column, heading in headings {
    if heading.trim().lower_ascii() is "tips" | "count" { count_columns.push(column) }
  }

  Header { columns: headings.size, count_columns }
}

// Any other count can't be saved, since it doesn't say when each tip fell.
fn Header.is_one_tip(self, row: [Text]) -> Bool {
  @count_columns.all(column => row.get(column) is some(cell) and cell.trim() == "1")
}

data Shape { line: Int, timestamp: Text, columns: Int, times: Int }

const digits = ascii_set("0123456789")

// Digits with a point of their own, as in 3.1, can't be a fraction of a second.
fn may_have_decimal_comma(timestamp: Str, next_cell: Str?) -> Bool {
  next = next_cell else return false
  run = next.bytes.skip(0, digits)
  timestamps.ends_at_second(timestamp) and run > 0 and not next[run..].starts_with(".")
}

// A timestamp that has lost its offset, its offset's minutes or some of its fraction still looks
// whole. Only what follows it shows that it is.
fn may_be_cut_off(file: Str, last_row: Shape) -> Bool {
  timestamp = last_row.timestamp
  timestamps.could_go_on(timestamp) and last_row.columns == 1 and file.ends_with(timestamp)
}

// A logger that loses power partway through a row writes its next on the same line. A whole row may
// have an extra column, or an extra time, so it takes both to tell.
fn find_joined_rows(shapes: [Shape]) -> Int? {
  fewest_columns = try shapes.map(shape => shape.columns).min()
  fewest_times = try shapes.map(shape => shape.times).min()
  shapes.first_where(shape => shape.columns > fewest_columns and shape.times > fewest_times)?.line
}

fn joined_rows(line: Int) -> error.Error { bad_line(line, "two rows have run together") }

fn bad_line(line: Int, reason: error.Sentence) -> error.Error {
  error.bad_request("line {line}: {reason}", code: "bad_file")
}
