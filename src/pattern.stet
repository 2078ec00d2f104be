// The patterns that choose or exclude entries by name. They match bytes, where the library's match
// characters, since a name needn't be UTF-8.

type Part = any_run | any_byte | plain(u8)

pub type Pattern { parts: List<Part> }

pub table Flaw   | message: LogLine {
  empty          | "can't be empty"
  slash          | "can't have a /, since it matches a name without its folders"
  bracket        | "can't have a [ without a backslash before it"
  lone_backslash | "can't end in a lone backslash"
}

pub fn Pattern.parse(text: [u8]) -> Pattern {
  if text.is_empty() { fail Flaw.empty }
  if text.has('/') { fail Flaw.slash }

  var parts = List<Part>(), is_escaped = false
  parts.reserve_exact(text.size)
  for byte in text {
    match byte {
      _ if is_escaped => parts.push(:plain(byte))
      '\\' => {}
      '[' => fail Flaw.bracket
      '*' => parts.push(:any_run)
      '?' => parts.push(:any_byte)
      else => parts.push(:plain(byte))
    }

    is_escaped = byte == '\\' and not is_escaped
  }

  if is_escaped { fail Flaw.lone_backslash }
  Pattern { parts }
}

// On a mismatch, only the latest `*` has to take another byte, since it can also take whatever an
// earlier one would. So the time is at worst the product of the two sizes.
pub fn Pattern.matches(self, name: [u8]) -> Bool {
  var next = 0, at = 0
  var star: Int? = none, run_end = 0
  while next < @parts.size or at < name.size {
    if next < @parts.size and @parts[next] == :any_run {
      star = next
      run_end = at
      next += 1
    } else if next < @parts.size and at < name.size and @parts[next].takes(name[at]) {
      next += 1
      at += 1
    } else if star is some(latest) and run_end < name.size {
      run_end += 1
      next = latest + 1
      at = run_end
    } else {
      return false
    }
  }

  true
}

fn Part.takes(self, byte: u8) -> Bool { self == :any_byte or self == :plain(byte) }
