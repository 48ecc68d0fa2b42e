// Reads a logger's file, which is CSV with one tip on each row and its timestamp in the first
// column. The first row may be a header, whose first column is called "timestamp".
import csv
import error
import time

// A file with any other row is refused whole, since skipping the row could lose rain unnoticed.
pub fn read_tips(content: [u8]) -> List<Moment> {
  text = content.utf8() else fail error.bad_request("the file isn't UTF-8 text", code: "bad_file")
  var rows = csv.reader(text, ','), moments = List<Moment>(), is_first = true
  while (rows.next() catch e { fail bad_line(e.line, e.kind.message()) }) {
    may_be_header = replace(edit is_first, false)
    if rows.row.all(cell => cell.is_blank()) { continue }
    first_cell = rows.row[0].trim()
    if may_be_header and first_cell.equals_no_case_ascii("timestamp") { continue }
    moment = time.parse(first_cell) else fail bad_line(
      rows.line,
      "must start with a time and its offset, such as 2026-10-25T01:30:00+01:00",
    )
    moments.push(moment)
  }

  moments
}

fn bad_line(line: Int, reason: error.Sentence) -> error.Error {
  error.bad_request("line {line}: {reason}", code: "bad_file")
}
