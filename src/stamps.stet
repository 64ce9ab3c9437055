// The times in log.csv.
import time

// A time as it was written, and how many seconds ahead of UTC it is, if it says.
pub data Stamp { clock: Int, offset: Int? }

// Reads 2026-06-01 14:30, with optional seconds, a T for the space, and Z or an offset at the end.
pub fn parse(text: [u8]) -> Stamp? {
  if text.get(10) is not some(' ' | 'T') { return none }
  date = try time.Date.parse(text[..10])
  rest = text[11..]
  zone_at = rest.find_where(byte => byte is 'Z' | '+' | '-') else rest.size
  clock = date.at(try time.TimeOfDay.parse(rest[..zone_at])).seconds()
  zone = rest[zone_at..]
  if zone.is_empty() { return Stamp { clock, offset: none } }
  if zone == "Z" { return Stamp { clock, offset: 0 } }
  if zone.size != "+00:00".size or zone[0] == 'Z' { return none }
  seconds = (try time.TimeOfDay.parse(zone[1..])).ms_since_midnight() / 1000
  Stamp { clock, offset: if zone[0] == '-' { -seconds } else { seconds } }
}

// Seconds since 1970 in UTC, or on its own clock if it has no offset.
pub fn Stamp.universal(self) -> Int { @clock - (@offset else 0) }
