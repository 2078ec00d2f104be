import system { FileTime }
import ./order { Field, Order, Rank }

fn line(top: Str, by: Field, rank: Rank, path: [u8], is_raw: Bool = false) -> List<u8> {
  format = Format.new(Order { by }, top, is_raw)
  var key = List<u8>(), out = List<u8>()
  format.order.write_key(rank, path, edit key)
  format.add_line(key, edit out)
  out
}

fn age_line(seconds: Int) -> List<u8> {
  line("t", :age, :modified(FileTime.from_seconds(seconds, 5)), "a")
}

test "a line has the rank, and the path from the top as it was written" {
  expect line(".", :name, :unranked, "a/b") == "./a/b\n".bytes
  expect line("/", :size, :size(12), "a") == "12\t/a\n".bytes
  expect age_line(86_400) == "1970-01-02T00:00:00.000000005Z\tt/a\n".bytes
  expect age_line(-1) == "1969-12-31T23:59:59.000000005Z\tt/a\n".bytes
  expect age_line(1 << 40) == "@1099511627776+0.000000005\tt/a\n".bytes
}

test "only what's unsafe or ambiguous is escaped, and nothing in a raw line" {
  path = concat(["é \\\n\u{9b}", [u8(0xff)]])
  expect line("t", :name, :unranked, path) == concat([`t/é \\\x0a\xc2\x9b\xff`, "\n"])
  expect line("t", :name, :unranked, path, is_raw: true) == concat(["t/", path, [u8(0)]])
}

fn unescaped(text: [u8]) -> List<u8> {
  match text {
    [] => []
    ['\\', '\\', ..] => concat([`\`, unescaped(text[2..])])
    ['\\', 'x', _, _, ..] => {
      byte = text[2..4].parse_digits(16) else panic("bad escape")
      concat([[u8(byte)], unescaped(text[4..])])
    }
    else => concat([text[..1], unescaped(text[1..])])
  }
}

test "an escaped path is safe to print, and reads back" (path: List<u8>) {
  text = Format.new(Order { by: :name }, "/").path_text(path)
  expect not text.char_list().any(char => char.is_unsafe_to_print())
  expect unescaped(text) == concat(["/", path])
}

test "a folder's slash ends its path, in a line and in a note" {
  expect line("t/", :size, :size(12), "a/") == "12\tt/a/\n".bytes
  expect line("t", :name, :unranked, concat([[u8(0xc3)], "/"])) == concat([`t/\xc3/`, "\n"])

  format = Format.new(Order { by: :size, is_reversed: each(false, true) }, "t")
  var key = List<u8>()
  format.order.write_key(:size(12), "a/", edit key)
  expect format.key_text(key) == "t/a/ (12)"
}
