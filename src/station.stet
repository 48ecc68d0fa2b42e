// A station, which has one rain gauge.
import tzdata
import zone { Zone }

const code_characters = ascii_set("abcdefghijklmnopqrstuvwxyz0123456789-")

// What the network calls a station in paths and exports, such as "hobart-01".
pub type Code = Text
  where 1 <= it.size <= 40
      and it.bytes.all(byte => code_characters.has(byte))
      and not it.starts_with("-"),
    "must be 1 to 40 lower-case letters, digits or hyphens, and can't start with a hyphen"

pub type Name = Text where 1 <= it.size <= 200

// The rain that one tip stands for, in tenths of a millimetre.
pub type Bucket = Int where 1 <= it <= 1_000

pub data Station { name: Name, zone_name: Text, bucket: Bucket, added_at: Moment }

pub fn Station.zone(self) -> Zone {
  tzdata.load(@zone_name) else panic("a station's zone was looked up when it was added")
}
