// A station, which has one rain gauge.
import time { Date }
import tzdata
import zone { Zone }
import ./days

const code_characters = ascii_set("abcdefghijklmnopqrstuvwxyz0123456789-")

// What the network calls a station in paths and exports, such as "hobart-01".
pub type Code = Text
  where 1 <= it.size <= 40
      and it.bytes.all(byte => code_characters.has(byte))
      and not it.starts_with("-"),
    "must be 1 to 40 lower-case letters, digits or hyphens, and can't start with a hyphen"

pub type Name = Text where 1 <= it.size <= 200

// The rain that one tip stands for, in tenths of a millimetre.
pub type Bucket = Int where 1 <= it <= 1_000

pub data Station {
  name: Name,
  zone_name: Text,
  bucket: Bucket,
  added_at: Moment,

  // This is only none in older data, until `main` has filled it in. Read it by `record_start`.
  first_date: Date? = none,
}

pub fn Station.zone(self) -> Zone {
  tzdata.load(@zone_name) else panic("a station's zone was looked up when it was added")
}

// The date of the first observation day in its record.
pub fn Station.record_start(self) -> Date {
  @first_date else panic("every station has a first date once the server has started")
}

// The date of its observation day under way, which is the last in its record.
pub fn Station.today(self, now: Moment) -> Date {
  days.date_at(@zone(), now) else panic("the clock is before the year 10000")
}

pub fn Station.has_in_record(self, date: Date, now: Moment) -> Bool {
  @record_start() <= date <= @today(now)
}

// Whether `moment` is in a day before its first date. `zone` is its own, which the caller passes
// since loading one is too slow to repeat for each tip.
pub fn Station.is_before_record(self, moment: Moment, zone: Zone) -> Bool {
  days.date_at(zone, moment) is some(date) and date < @record_start()
}
