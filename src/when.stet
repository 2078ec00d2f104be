// The times that an entry's age is compared with.
import system { FileTime }
import time

// Nanoseconds since 1970. Counting back can lead to before any time that a file can have.
pub type When = i128

const nanos_per_second = 1_000_000_000

table Unit | seconds: u32 {
  s        | 1
  m        | 60
  h        | 3600
  d        | 86_400
}

pub fn of_file_time(at: FileTime) -> When {
  i128(at.seconds) * nanos_per_second + at.subsecond_nanos
}

// Reads "30d", which is counted back from `now`, "2026-12-01" or "2026-12-01T08:30:00Z".
pub fn parse(text: Str, now: Moment) -> When? {
  if time.Date.parse(text) is some(date) { return of_file_time(FileTime.of(date.start_of_day())) }
  if text.ends_with("Z") { return parse_time(text) }

  unit = try Unit.from_name(text.last_bytes(1))
  digits = text.trim_suffix(unit.name)
  if digits.is_empty() or not digits.bytes.all(byte => byte.is_digit()) { return none }

  // The largest u64 already goes back past every file's time, so a larger count chooses the same.
  count = digits.to_u64() else u64.max_value()
  of_file_time(FileTime.of(now)) - i128(count) * unit.seconds * nanos_per_second
}

const longest_time = "2026-12-01T08:30:00.123456789Z"

// The library also takes a space or a small t, and drops digits past the ninth.
fn parse_time(text: Str) -> When? {
  if not text.has('T') or text.size > longest_time.size { return none }
  (seconds, nanos) = time.Timestamp.parse(text).to_parts() catch _ { return none }
  of_file_time(FileTime.from_seconds(seconds, nanos))
}
