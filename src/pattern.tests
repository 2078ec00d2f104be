fn is_match(pattern: Str, name: Str) -> Bool { Pattern.parse(pattern).matches(name) }

test "a pattern matches the whole name, and minds its case" {
  expect is_match("app.log", "app.log")
  expect not is_match("app.log", each("app.log.1", "my-app.log", "app.lo", "APP.LOG"))
}

test "a star is any run of bytes, even none or a leading dot" {
  expect is_match("*.log", each("app.log", ".log", ".hidden.log", "a.log.log", "two\nlines.log"))
  expect not is_match("*.log", each("app.log.1", "log"))
}

test "a question mark is one byte, and not one character" {
  expect is_match("??.c", each("ee.c", "é.c"))
  expect not is_match("?.c", each(".c", "é.c"))
}

test "a backslash makes the next byte plain" {
  expect is_match(`a\*b`, "a*b") and not is_match(`a\*b`, "axb")
  expect is_match(`\?`, "?") and not is_match(`\?`, "x")
  expect is_match(`\[?].txt`, "[1].txt") and not is_match(`\[?].txt`, "1.txt")
  expect is_match(`\a\\`, `a\`) and is_match(`\\*`, `\x`)
}

test "a flawed pattern is refused" {
  expect Pattern.parse("") fails Flaw.empty
  expect Pattern.parse(each("shop/keep", "keep/", `a\/b`)) fails Flaw.slash
  expect Pattern.parse(each("[ab]", `\\[`)) fails Flaw.bracket
  expect Pattern.parse(each(`\`, `a\\\`)) fails Flaw.lone_backslash
}

test "many stars don't make a mismatch slow" {
  expect not is_match("{"*a".repeat(100)}b", "a".repeat(255))
}

// Tries every way to match, straight from the pattern's text.
fn model_matches(pattern: [u8], name: [u8]) -> Bool {
  match pattern {
    [] => name.is_empty()
    ['*', ..] => any skipped in 0..=name.size { model_matches(pattern[1..], name[skipped..]) }
    ['?', ..] => name.size > 0 and model_matches(pattern[1..], name[1..])
    ['\\', byte, ..] => name.first() == byte and model_matches(pattern[2..], name[1..])
    [byte, ..] => name.first() == byte and model_matches(pattern[1..], name[1..])
  }
}

// All the ways to join one to `most` of the pieces.
fn words_of(pieces: [Str], most: Int) -> List<Text> {
  shorter: List<Text> = if most == 1 { [""] } else { [""] + words_of(pieces, most - 1) }
  shorter.flat_map(word => pieces.map(piece => "{word}{piece}"))
}

test "every short pattern matches the names that a plain search says" {
  names = words_of(["a", "b", "*"], 4)
  for text in words_of(["a", "b", "*", "?", `\*`], 4) {
    pattern = Pattern.parse(text)
    for name in names { expect pattern.matches(name) == model_matches(text, name) }
  }
}
