// Reads a logger's file, which is CSV with one tip on each row and its timestamp in the first
// column. The first row may be a header, whose first column is called "timestamp".
import csv
import error
import ./logger_clock { LoggerClock }
import ./timestamps

// A file with any fault is refused whole, since skipping a row could lose rain unnoticed, and a
// false tip would stay for good. If it has several, the first of these is the one that's named:
// 1. It isn't UTF-8.
// 2. A row has a fault of its own. The earliest such row is named.
// 3. Two rows have run together, which only shows beside the others.
// 4. It may be cut off.
pub fn read_tips(content: [u8], clock: LoggerClock?) -> List<Moment> {
  text = content.utf8() else fail error.bad_request("the file isn't UTF-8 text", code: "bad_file")
  Contents { tips, shapes, cut_off_line } = take read_rows(text, clock)
  if find_joined_rows(shapes) is some(line) { fail joined_rows(line) }
  if cut_off_line is some(line) { fail cut_off(line) }
  tips
}

// A file's tips, and what the checks of the whole file need to know about their rows.
data Contents { tips: List<Moment> = [], shapes: List<Shape> = [], cut_off_line: Int? = none }

// A row that isn't blank. `line` is the one on which it starts, and `first_cell` is trimmed.
data Row { line: Int, cells: [Text], first_cell: Str }

fn Row.count_times(self) -> Int { @cells.sum(cell => timestamps.count_in(cell)) }

// Fails at the first row that has a fault of its own.
fn read_rows(file: Str, clock: LoggerClock?) -> Contents {
  var reader = csv.reader(file, ','), is_first = true, header = Header {}, contents = Contents {}
  while (reader.next() catch e { fail bad_line(e.line, e.kind.message()) }) {
    may_be_header = replace(edit is_first, false)
    if reader.row.all(cell => cell.is_blank()) { continue }

    row = Row { line: reader.line, cells: reader.row, first_cell: reader.row[0].trim() }
    if has_stray_quote(row) { fail stray_quote(row.line) }
    if may_be_header and row.first_cell.equals_no_case_ascii("timestamp") {
      header = header_in(row)
    } else {
      contents.tips.push(tip_in(row, header, clock))
      contents.shapes.push(Shape.of(row))

      // Each row replaces this, since only the last can be cut off.
      contents.cut_off_line = if may_be_cut_off(row, file) { row.line } else { none }
    }
  }

  contents
}

// A file without a header has the default.
data Header { columns: Int = 0, count_columns: List<Int> = [] }

fn header_in(row: Row) -> Header {
  if row.count_times() > 0 { fail joined_rows(row.line) }

  var count_columns = List<Int>()
  for column, heading in row.cells {
    if heading.trim().lower_ascii() is "tips" | "count" { count_columns.push(column) }
  }

  Header { columns: row.cells.size, count_columns }
}

fn tip_in(row: Row, header: Header, clock: LoggerClock?) -> Moment {
  tip = logger_clock.read(row.first_cell, clock) catch e {
    fail bad_line(row.line, "must start with {e.wanted(clock)}")
  }

  if may_have_decimal_comma(row, header) { fail decimal_comma(row.line) }
  if not is_one_tip(row, header) { fail not_one_tip(row.line) }
  tip
}

// Each rule below is followed by its refusal.

// A stray quote takes the rows after it into its own cell.
fn has_stray_quote(row: Row) -> Bool {
  row.cells.any(cell => cell.cut('\n').1 is some(rest) and timestamps.count_in(rest) > 0)
}

fn stray_quote(line: Int) -> error.Error {
  bad_line(line, "a quoted cell runs on into a line that has a time")
}

const digits = ascii_set("0123456789")

// In 10:30:00,250 the 250 could be a fraction of a second, unless the header has a column for it.
// Digits with a point of their own, as in 3.1, can't be one.
fn may_have_decimal_comma(row: Row, header: Header) -> Bool {
  if row.cells.size <= header.columns { return false }
  next = row.cells.get(1) else return false
  run = next.bytes.skip(0, digits)
  timestamps.ends_at_second(row.first_cell) and run > 0 and not next[run..].starts_with(".")
}

fn decimal_comma(line: Int) -> error.Error {
  bad_line(
    line,
    "the comma after the time may start a fraction or a column, so write a fraction with a point, or give the file a header that names every column",
  )
}

// Any other count can't be saved, since it doesn't say when each tip fell.
fn is_one_tip(row: Row, header: Header) -> Bool {
  header.count_columns.all(column => row.cells.get(column) is some(cell) and cell.trim() == "1")
}

fn not_one_tip(line: Int) -> error.Error {
  bad_line(
    line,
    "each row must be one tip, with 1 under tips or count, and a running count needs another heading",
  )
}

data Shape { line: Int, columns: Int, times: Int }

fn Shape.of(row: Row) -> Shape {
  Shape { line: row.line, columns: row.cells.size, times: row.count_times() }
}

// A logger that loses power partway through a row writes its next on the same line. A whole row may
// have an extra column, or an extra time, so it takes both to tell.
fn find_joined_rows(shapes: [Shape]) -> Int? {
  fewest_columns = try shapes.map(shape => shape.columns).min()
  fewest_times = try shapes.map(shape => shape.times).min()
  shapes.first_where(shape => shape.columns > fewest_columns and shape.times > fewest_times)?.line
}

fn joined_rows(line: Int) -> error.Error { bad_line(line, "two rows have run together") }

// A timestamp that has lost its offset, its offset's minutes or some of its fraction still looks
// whole. Only what follows it shows that it is.
fn may_be_cut_off(row: Row, file: Str) -> Bool {
  row.cells.size == 1 and file.ends_with(row.first_cell) and timestamps.could_go_on(row.first_cell)
}

fn cut_off(line: Int) -> error.Error {
  bad_line(
    line,
    "the file may be cut off here, so send all of it, with a line end after its last row",
  )
}

fn bad_line(line: Int, reason: error.Sentence) -> error.Error {
  error.bad_request("line {line}: {reason}", code: "bad_file")
}
