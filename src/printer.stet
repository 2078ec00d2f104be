// Writes the listing to standard output. Every line goes through here, so this is where its order
// is enforced.
import io
import ./lines { Format }

// A pipe takes a write of this much (PIPE_BUF) whole or not at all, even if we're killed meanwhile.
const chunk_size = 4096

pub type Printer {
  pub readonly format: Format,
  pub readonly count: Int = 0,
  last_key: List<u8> = [],
  line: List<u8> = [],                                               // the latest
  unwritten: List<u8> = [],                                          // whole lines
  pub readonly printed: ProofOnly<List<List<u8>>> = proof_only([]),  // the key of each line so far
}
  // The listing never goes backward or repeats a line.
  claim every later in 0..@printed.size, earlier in 0..later { @printed[earlier] < @printed[later] }
  claim @count == @printed.size and @last_key == (@printed.last() else [])
  claim @unwritten.size <= 4096

pub fn Printer.new(take format: Format) -> Printer {
  claim result.printed.size == 0

  Printer { format }
}

// Returns false, and prints nothing, if the key is the same as the last. That happens when an entry
// is removed and made again while its folder is being read.
pub fn Printer.print(edit self, key: [u8]) -> Bool {
  require key >= @last_key[..]
  claim if succeeds {
    @printed == if result { old @printed + [key] } else { old @printed }
  }

  claim key.size == 0 or @printed.has(key)

  if key == @last_key[..] { return false }
  @make_line(key)
  @send_line()
  true
}

fn Printer.make_line(edit self, key: [u8]) {
  proved require key > @last_key[..]
  claim @last_key[..] == key
  claim @printed == old @printed + [key]
  claim Format.add_line.calls.size == 1 and Format.add_line(_, key, _) called

  @line.clear()
  @format.add_line(key, edit @line)
  @count += 1
  @last_key.clear()
  @last_key.extend(key)
  @printed = proof_only(@printed + [key])
}

fn Printer.send_line(edit self) {
  // A write that a pipe could cut has nothing but the one line that's too long.
  claim before io.write_stdout(data) { data.size <= 4096 or data == old @line }

  if @unwritten.size + @line.size > chunk_size { @flush() }
  if @line.size > chunk_size { io.write_stdout(@line) } else { @unwritten.extend(@line) }
}

pub fn Printer.flush(edit self) {
  claim before io.write_stdout(data) { data.size <= 4096 }

  if @unwritten.is_empty() { return }
  io.write_stdout(@unwritten)
  @unwritten.clear()
}
