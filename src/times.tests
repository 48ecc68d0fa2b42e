// Helpers for the tests that spell out a time or a zone.
import time
import tzdata
import zone { Zone }

pub fn at(timestamp: Str) -> Moment { time.parse(timestamp) else panic("not a timestamp") }

pub fn zone_named(name: Str) -> Zone { tzdata.load(name) else panic("no such zone") }
