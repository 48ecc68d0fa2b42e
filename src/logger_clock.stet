// Reads a logger's timestamps, which may leave out their offset if we know what its clock shows.
import error
import time
import zone as zones { LocalTime, Zone }
import ./days
import ./timestamps

// How far a clock is ahead of UTC.
pub type Offset = Duration where -24h < it < 24h

// A clock either stays at one offset from UTC, or follows a zone's local time.
pub type LoggerClock = fixed(Offset) | local(Zone)

// Reads "Z", or an offset written like "+10:00" or "-03:30". Unlike a timestamp's own offset, it
// has no shorter forms.
pub fn parse_offset(text: Str) -> Offset? {
  if text == "Z" { return 0s }
  if text.size != "+10:00".size or text[0] is not '+' | '-' or text[3] != ':' { return none }
  Moment.epoch() - try time.parse("1970-01-01T00:00:00{text}")
}

// Why a timestamp names no one moment.
pub type Misreading = malformed | no_offset | repeated | skipped

// What the volunteer has to do about it, in words that follow "must be" or "must start with".
pub fn Misreading.wanted(self, clock: LoggerClock?) -> error.Sentence {
  match self {
    :malformed if clock is none => "a time and its offset, such as 2026-10-25T01:30:00+01:00"
    :malformed => "a date and a time with its seconds, such as 2026-07-10 08:59:59"
    :no_offset => "a time and its offset, unless the form has a clock field, such as clock=local or clock=+10:00"
    :repeated => "a time and its offset, since the station's clocks show this time twice"
    :skipped => "a time and its offset, since the station's clocks skip this time"
  }
}

// Returns the moment that an RFC 3339 timestamp names. With a clock, it may leave out its offset.
pub fn read(text: Str, clock: LoggerClock?) -> Moment {
  // A time that has its own offset means what it says, whatever the clock.
  claim if time.parse(text) is some(moment) { succeeds and result == moment }

  // Without a clock, no other time is accepted.
  claim if clock is none and time.parse(text) is none { fails }

  // Apart from a leap second, any other is only read as the one moment when the clock showed it.
  claim if succeeds and time.parse(text) is none and not timestamps.shows_second_60(text) {
    clock is some(known) and shown_in(text) is some(shown) and known.only_shows(shown, result)
  }

  if time.parse(text) is some(moment) { return moment }
  if not timestamps.is_leap_second(text) { return read_by_clock(text, clock) }

  // Whether there can be a leap second depends on the time in UTC, so find the second before it.
  before = read_by_clock(timestamps.with_second(text, "59"), clock)
  in_utc = timestamps.with_second(time.format(before), "60")
  if time.parse(in_utc) is none { fail Misreading.malformed }
  before + 1s
}

// Reads a timestamp that has no offset, as if it were in UTC.
fn shown_in(text: Str) -> Moment? { time.parse("{text}Z") }

fn read_by_clock(text: Str, clock: LoggerClock?) -> Moment {
  shown = shown_in(text) else fail Misreading.malformed
  known = clock else fail Misreading.no_offset
  known.when_showing(shown)
}

// Whether this clock shows at `moment`, and at no other, what a clock in UTC shows at `shown`. The
// zone library works in whole milliseconds.
spec fn LoggerClock.only_shows(self, shown: Moment, moment: Moment) -> Bool {
  match self {
    :fixed(offset) => moment.micros() + offset.micros() == shown.micros()
    :local(zone) => if days.is_in_proved_years(time.date(shown)) {
      wall = LocalTime { date: time.date(shown), time: time.time_of_day(shown) }
      finer = shown - wall.date.at(wall.time)
      0s <= finer < 1ms and zone.shows(moment - finer, wall) and every other: Moment {
        if zone.shows(other, wall) { other == moment - finer }
      }
    }
  }
}

// Returns the moment at which this clock shows what a clock in UTC shows at `shown`. It never
// guesses, since a wrong guess could count a tip twice, or take two tips for one.
fn LoggerClock.when_showing(self, shown: Moment) -> Moment {
  proved require time.min_millis <= shown.ms() <= time.max_millis
  claim if succeeds { @only_shows(shown, result) }

  // A time that the clock shows just once is never refused.
  claim every moment: Moment {
    if days.is_in_proved_years(time.date(shown)) and @only_shows(shown, moment) { succeeds }
  }

  match self {
    :fixed(offset) => shown - offset
    :local(zone) => {
      wall = LocalTime { date: time.date(shown), time: time.time_of_day(shown) }
      match zone.to_moment(wall) {
        // A LocalTime has no microseconds, so they're put back.
        :unique(moment) => moment + (shown - wall.date.at(wall.time))
        :ambiguous(_, _) => fail Misreading.repeated
        :skipped(_, _) => fail Misreading.skipped
      }
    }
  }
}
