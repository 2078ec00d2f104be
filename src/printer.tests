import sim
import system { FakeStdout }
import tasks
import ./lines { Format }
import ./order { Order }

with Stdout = FakeStdout.new()

fn new_printer() -> Printer { Printer.new(Format.new(Order { by: :name }, "t")) }

test "a repeated key is printed once" {
  var printer = new_printer()
  expect ["a", "a", "b"].map(key => printer.print(key)) == [true, false, true]
  printer.flush()
  expect Stdout.out == "t/a\nt/b\n".bytes and printer.count == 2
}

test "it stops before it would go backward" {
  sim.allow_panics(1)
  expect tasks.isolated(() => {
    var printer = new_printer()
    printer.print("b") and printer.print("a")
  }) fails tasks.StopReport { .. }
}

test "a long listing is written as it goes" {
  var printer = new_printer()
  for number in 0..10_000 { expect printer.print(number.zero_pad(7)) }
  expect Stdout.out.size > 100_000 - chunk_size
}
