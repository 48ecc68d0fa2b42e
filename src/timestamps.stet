// Where the parts of a timestamp are, as in 2026-10-25T01:30:00.250+01:00. Each part up to the
// second has a fixed place, and a fraction and an offset may follow.
import time { Date, TimeOfDay }

const date_end = "2026-10-25".size
const hour_start = "2026-10-25T".size
const minute_end = "2026-10-25T01:30".size
const second_start = "2026-10-25T01:30:".size
const second_end = "2026-10-25T01:30:00".size

const in_fraction = ascii_set(".0123456789")

// How often something like 2026-10-25T01:30 is in the text, whatever is on either side of it.
// It's `inline` because a file can have a million cells, most of them too short to look at.
pub inline fn count_in(text: [u8]) -> Int {
  var count = 0
  for start in 0..=text.size - minute_end {
    found = text[start..start + minute_end]
    has_date = Date.parse(found[..date_end]) is not none
    if has_date and TimeOfDay.parse(found[hour_start..]) is not none { count += 1 }
  }

  count
}

// The claims' own term for a leap second. It doesn't use the places above, so that a slip in those
// can't change what's claimed.
pub spec fn shows_second_60(text: Str) -> Bool { text.slice(17, 19) == "60" }

pub fn is_leap_second(text: Str) -> Bool {
  claim result == shows_second_60(text)

  text.slice(second_start, second_end) == "60"
}

// The rest take a timestamp that's known to reach its second.

pub fn with_second(timestamp: Str, second: Str) -> Text {
  "{timestamp[..second_start]}{second}{timestamp[second_end..]}"
}

// Whether it has neither a fraction nor an offset.
pub fn ends_at_second(timestamp: Str) -> Bool { timestamp.size == second_end }

// Whether it could be the start of a longer one, since it has no offset or just an offset's hours.
pub fn could_go_on(timestamp: Str) -> Bool {
  offset = timestamp[timestamp.bytes.skip(second_end, in_fraction)..]
  offset.is_empty() or offset.size == "+09".size
}
