import random
import sim
import system { FakeStdout }
import tasks
import ./lines { Format }
import ./order { Order }

with Stdout = FakeStdout.new()

fn new_printer() -> Printer { Printer.new(Format.new(Order { by: :name }, "t")) }

test "a repeated key is printed once" {
  var printer = new_printer()
  expect ["a", "a", "b"].map(key => printer.print(key)) == [true, false, true]
  printer.flush()
  expect Stdout.out == "t/a\nt/b\n".bytes and printer.count == 2
}

test "it stops before it would go backward" {
  sim.allow_panics(1)
  expect tasks.isolated(() => {
    var printer = new_printer()
    printer.print("b") and printer.print("a")
  }) fails tasks.StopReport { .. }
}

test "a long listing is written as it goes" {
  var printer = new_printer()
  for number in 0..10_000 { expect printer.print(number.zero_pad(7)) }
  expect Stdout.out.size > 100_000 - chunk_size
}

// From many lines in each write to lines that are too long for one.
type NameSize = Int where 0 <= it <= 5000

// Linux puts a write of up to 4,096 bytes in a pipe whole or not at all, even if its writer is
// killed. It may cut a longer one anywhere.
test "each write is of whole lines, and one that a pipe could cut is of a single line" (
  seed: u32,
  longest: NameSize,
  is_raw: Bool,
) {
  var rng = random.new(seed), expected = List<u8>()
  format = Format.new(Order { by: :name }, "t", is_raw)
  var printer = Printer.new(format)
  for number in 0..100 {
    key = "{number.zero_pad(2)}{["x", "\n"][rng.below(2)].repeat(rng.below(longest + 1))}"
    expect printer.print(key)
    format.add_line(key, edit expected)
    if rng.below(50) == 0 { printer.flush() }
  }

  printer.flush()
  expect Stdout.out == expected

  ending: u8 = if is_raw { 0 } else { '\n' }
  for call in Stdout.write_unbuffered.calls {
    written = call.args.data
    expect written.last() == ending
    expect written.size <= 4096 or written.count(byte => byte == ending) == 1
  }
}
