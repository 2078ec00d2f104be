import ./lines { Format }
import ./order { Order }

const now = Moment.from_ms(1_000_000_500)

fn at(seconds: Int, nanos: Int = 0) -> When { i128(seconds) * 1_000_000_000 + nanos }

test "a count is taken back from now" {
  expect parse("0s", now) == at(1_000_000, 500_000_000)
  expect parse("90s", now) == at(999_910, 500_000_000)
  expect parse("2m", now) == at(999_880, 500_000_000)
  expect parse("01h", now) == at(996_400, 500_000_000)
  expect parse("30d", now) == at(-1_592_000, 500_000_000)
}

test "a huge count goes back past the earliest time that a file can have" {
  earliest = of_file_time(FileTime.from_seconds(Int.min_value()))
  huge = each("18446744073709551615s", "18446744073709551616s", "{"9".repeat(50)}d")
  expect parse(huge, now) is some(cutoff) and cutoff < earliest
}

test "a date means its start, and a time is exact" {
  expect parse("2026-12-01", now) == at(1_796_083_200)
  expect parse("0000-01-01", now) == at(-62_167_219_200)
  expect parse("2026-12-01T08:30:00Z", now) == at(1_796_113_800)
  expect parse("2026-12-01T08:30:00.5Z", now) == at(1_796_113_800, 500_000_000)
  expect parse("1969-12-31T23:59:59.000000001Z", now) == at(-1, 1)
}

test "anything else is refused" {
  counts = ["", "d", "30", "-1d", "+1d", "1.5h", "1w", "1D", "1 d", "1h30m", "1ms", "1dd", "1é"]
  dates = ["2026-02-30", "2026-2-3", "2026-12-01Z", "2026-12-01T", "20261201", "2026-12-01 "]
  times = ["08:30Z", "08:30:00", "08:30:00z", "24:00:00Z", "08:30:60Z", "08:30:00+00:00"]
  fractions = [".Z", ",5Z", ".1234567891Z"]
  for text in counts { expect parse(text, now) is none }
  for text in dates { expect parse(text, now) is none }
  for text in times { expect parse("2026-12-01T{text}", now) is none }
  for text in fractions { expect parse("2026-12-01T08:30:00{text}", now) is none }
  expect parse(each("2026-12-01 08:30:00Z", "2026-12-01t08:30:00Z"), now) is none
}

type Seconds = Int where -62_167_219_200 <= it < 253_402_300_800  // The years 0 to 9999.
type Nanos = Int where 0 <= it < 1_000_000_000

test "a time that the listing prints is read back exactly" (seconds: Seconds, nanos: Nanos) {
  format = Format.new(Order { by: :age }, "t")
  var key = List<u8>(), line = List<u8>()
  format.order.write_key(:modified(FileTime.from_seconds(seconds, nanos)), "a", edit key)
  format.add_line(key, edit line)
  expect parse(line.cut('\t').0.utf8_lossy(), now) == at(seconds, nanos)
}
