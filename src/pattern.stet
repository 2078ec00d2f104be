// The patterns that choose or exclude entries by name. They match bytes, where the library's match
// characters, since a name needn't be UTF-8.
part proofs/pattern

type Part = any_run | any_byte | plain(u8)

pub type Pattern { parts: List<Part> }

pub table Flaw   | message: LogLine {
  empty          | "can't be empty"
  slash          | "can't have a /, since it matches a name without its folders"
  bracket        | "can't have a [ without a backslash before it"
  lone_backslash | "can't end in a lone backslash"
}

pub fn Pattern.parse(text: [u8]) -> Pattern {
  if text.is_empty() { fail Flaw.empty }
  if text.has('/') { fail Flaw.slash }

  var parts = List<Part>(), is_escaped = false
  parts.reserve_exact(text.size)
  for byte in text {
    match byte {
      _ if is_escaped => parts.push(:plain(byte))
      '\\' => {}
      '[' => fail Flaw.bracket
      '*' => parts.push(:any_run)
      '?' => parts.push(:any_byte)
      else => parts.push(:plain(byte))
    }

    is_escaped = byte == '\\' and not is_escaped
  }

  if is_escaped { fail Flaw.lone_backslash }
  Pattern { parts }
}

// What matching means, with no thought for speed.
pub spec fn Pattern.fits(self, name: [u8]) -> Bool { fits_from(@parts, 0, name, 0) }

// Whether the parts from `next` on match the whole of the name from `at` on.
spec fn fits_from(parts: [Part], next: Int, name: [u8], at: Int) -> Bool {
  decreases parts.size - next + name.size - at

  if not (0 <= next <= parts.size and 0 <= at <= name.size) { return false }
  if next == parts.size { return at == name.size }
  has_byte = at < name.size
  match parts[next] {
    :any_run =>
      fits_from(parts, next + 1, name, at) or (has_byte and fits_from(parts, next, name, at + 1))
    :any_byte => has_byte and fits_from(parts, next + 1, name, at + 1)
    :plain(byte) => has_byte and name[at] == byte and fits_from(parts, next + 1, name, at + 1)
  }
}

// On a mismatch, only the latest `*` has to take another byte, since it can also take whatever an
// earlier one would. So the time is at worst the product of the two sizes.
pub fn Pattern.matches(self, name: [u8]) -> Bool {
  claim result == @fits(name)

  var next = 0, at = 0
  var star: Int? = none, run_end = 0
  while next < @parts.size or at < name.size {
    invariant 0 <= next <= @parts.size and 0 <= run_end <= at <= name.size
    invariant if star is some(latest) {
      0 <= latest < next
        and @parts[latest] == :any_run
        and at - run_end == next - latest - 1
        and every i in latest + 1..next { @parts[i] != :any_run }
    }

    // Either the rest matches from here, or the latest star has to take more.
    invariant @fits(name)
      == (fits_from(@parts, next, name, at)
        or (star is some(latest) and fits_from(@parts, latest, name, run_end + 1)))

    if next < @parts.size and @parts[next] == :any_run {
      if star is some(latest) and run_end < name.size {
        proof next_star_suffices(@parts, latest, next, name, run_end + 1, at)
      }

      star = next
      run_end = at
      next += 1
    } else if next < @parts.size and at < name.size and @parts[next].takes(name[at]) {
      next += 1
      at += 1
    } else if star is some(latest) and run_end < name.size {
      run_end += 1
      next = latest + 1
      at = run_end
    } else {
      return false
    }
  }

  true
}

fn Part.takes(self, byte: u8) -> Bool { self == :any_byte or self == :plain(byte) }
