import file_details
import io
import system { FakeDisk, FileTime }
import unix
import ./budget
import ./pattern { Pattern }

fn sample_disk() -> FakeDisk {
  var disk = FakeDisk.new()
  for path in ["top/a", "top/b/c", "top/b/d/e", "elsewhere/f"] { disk.write_file(path, "12345") }
  disk
}

with Fs, Disk, FileInfo, FileControl = sample_disk()

const roomy = Limits { longest_path: 100, waiting: 100, open_paths: 1000, crowded: 1 }

// Walks "top", and returns its entries and problems in order of path. `enters` is asked about each
// folder.
fn walk<E>(
  by: Field,
  limits: Limits,
  enters: fn(Str) -> Bool fails E | io.Error,
  choices: Choices = Choices {},
  has_slashes: Bool = false,
) -> List<Text> {
  var walker = Walker.new("top", by, limits, choices, has_slashes: has_slashes)
  var seen = List<Text>(), depth = 0
  walker.start()
  while walker.next() is some(step) {
    path = walker.path.utf8_lossy()
    match step {
      :entry(_, _) => seen.push(path)
      :unchosen => {}
      :folder => if enters(path) and walker.enter() { depth += 1 }
      :left => depth -= 1
      :vanished => seen.push("{path}: vanished")
      :problem(problem) => seen.push("{path}: {problem}")
    }
  }

  expect depth == 0
  seen.sorted()
}

test "it finds every entry, and follows no link" {
  file_details.make_symlink("../elsewhere", "top/link")
  expect walk(each(Field.all), Limits { ..roomy, open_paths: each(0, 300, 1000) }, _ => true)
    == ["a", "b", "b/c", "b/d", "b/d/e", "link"]
}

test "a folder that isn't entered is skipped" {
  expect walk(:name, roomy, path => path != "b/d") == ["a", "b", "b/c", "b/d"]
}

test "a folder that can't be read is a problem" {
  file_details.chmod("top/b/d", 0)
  expect walk(:name, roomy, _ => true)
    == ["a", "b", "b/c", "b/d", "b/d: unreadable(access is denied)"]
}

test "a failing read is a problem, and isn't taken for the end of the folder" {
  FileInfo.read_names.answer_next(:failed(:other))
  expect walk(:name, roomy, _ => true) == [": unreadable(the system reported an error)"]
}

test "a folder that's removed while it's open has vanished" {
  FileInfo.read_names.answer_next(:failed(:missing))
  expect walk(:name, roomy, _ => true) == [": vanished"]
}

test "what's over a limit is a problem" {
  expect walk(:name, Limits { ..roomy, longest_path: 3 }, _ => true)
    == ["a", "b", "b/c", "b/d", "b/d/e: too_deep"]
  expect walk(:name, Limits { ..roomy, waiting: 1 }, _ => true) == ["a", "b: too_deep"]
}

test "an entry of unknown kind is examined, and may have been a folder if it has gone" {
  FileInfo.read_names.answer_next(:ok([
    unix.Entry { name: copy "b".bytes, kind: :unknown },
    unix.Entry { name: copy "gone".bytes, kind: :unknown },
  ]))
  FileInfo.read_names.answer_next(:ok([]))
  FileInfo.read_names.answer_next(:ok([]))
  var folders = List<Text>()
  expect walk(:name, roomy, path => {
    folders.push(path)
    true
  }) == ["b", "gone: vanished"]

  expect folders == ["", "b"]
}

test "a file that has gone is only left out" {
  FileInfo.read_names.answer_next(:ok([unix.Entry { name: copy "gone".bytes, kind: :file }]))
  FileInfo.read_names.answer_next(:ok([]))
  expect walk(:size, roomy, _ => true) == []
}

test "a deep tree is walked with few folders open" {
  name = "d".repeat(100)
  var folder = io.Folder.open_to_edit("top")
  for _ in 0..90 {
    for subfolder in [name, "side"] { folder.make_folders(subfolder, durable: false) }
    folder = folder.subfolder(name)
  }

  var most_open = 0
  limits = Limits { ..roomy, longest_path: 10_000, waiting: 1000, crowded: each(1, 1024) }
  seen = walk(:name, limits, _ => {
    most_open = max(most_open, Disk.open_count())
    true
  })

  expect seen.size == 5 + 2 * 90 and not seen.any(line => line.has(':'))
  expect most_open <= 5
}

type Replacement = nothing | file | link

fn replace_folder(path: Path, replacement: Replacement) {
  io.remove_tree(path)
  match replacement {
    :nothing => {}
    :file => io.save(path, "")
    :link => file_details.make_symlink("../elsewhere", path)
  }
}

test "a folder that's replaced just before it's entered has vanished" {
  replacement = each(Replacement.all)
  expect walk(:name, roomy, path => {
    if path == "b" { replace_folder("top/b", replacement) }
    true
  }) == ["a", "b", "b: vanished"]
}

test "so has one that's replaced after it's closed, while its subfolders wait" {
  replacement = each(Replacement.all)
  expect walk(:name, Limits { ..roomy, crowded: 1024 }, path => {
    if path == "b/d" { replace_folder("top/b", replacement) }
    true
  }) == ["a", "b", "b/c", "b/d", "b/d: vanished"]
}

test "a crowded folder is listed whole, even a long way down" {
  bottom = "top{"/down".repeat(30)}"
  for number in 0..3000 { Fs.folders["{bottom}/order-{number.zero_pad(4)}"] = true }

  seen = walk(:name, Limits { longest_path: 200, waiting: 20_000, open_paths: 1000 }, _ => true)
  expect seen.count(line => line.has(':')) == 0
  expect seen.size == 5 + 30 + 3000
}

type Depth = Int where 0 <= it <= 60
type NameSize = Int where 1 <= it <= 60

test "the least allowance finds everything, however crowded some folders are and wherever they lie" (
  name_size: NameSize,
  crowded: [Depth; 2],
) {
  limits = budget.Budget.of(budget.min_allowance).walk
  subfolders = limits.waiting / 200 + 1  // More than can wait at once.
  var path = "top", made = 0
  for depth in 0..=60 {
    path.add("/{"x".repeat(name_size)}")
    Fs.folders[path] = true
    made += 1
    if crowded.has(depth) {
      for number in 0..subfolders { Fs.folders["{path}/{number.zero_pad(200)}"] = true }
      made += subfolders
    }
  }

  seen = walk(:name, limits, folder => not folder.contains("/0"))
  expect seen.count(line => line.has(':')) == 0
  expect Set.of(seen).size == seen.size == 5 + made
}

// Choices

fn chosen(choices: Choices, by: Field = :name, limits: Limits = roomy) -> List<Text> {
  walk(by, limits, _ => true, choices)
}

fn named(pattern: Str) -> Choices { Choices { names: [Pattern.parse(pattern)] } }
fn excluding(pattern: Str) -> Choices { Choices { excluded: [Pattern.parse(pattern)] } }

test "each kind can be chosen, and a link is judged as itself" {
  file_details.make_symlink("b", "top/link")
  file_details.make_pipe("top/pipe", 0o600)
  by = each(Field.all)
  expect chosen(Choices { kinds: [:file] }, by) == ["a", "b/c", "b/d/e"]
  expect chosen(Choices { kinds: [:folder] }, by) == ["b", "b/d"]
  expect chosen(Choices { kinds: [:link] }, by) == ["link"]
  expect chosen(Choices { kinds: [:other] }, by) == ["pipe"]
}

test "an entry is judged by the kind that it turns out to be" {
  file_details.make_symlink("a", "top/link")
  kind: system.FileKind = each(:unknown, :file)
  FileInfo.read_names.answer_next(:ok(["a", "link"].map(name => unix.Entry {
    name: copy name.bytes,
    kind,
  })))

  FileInfo.read_names.answer_next(:ok([]))
  expect chosen(Choices { kinds: [:file] }, :size) == ["a"]
}

test "an excluded folder is never opened, but one that isn't chosen has to be" {
  file_details.chmod("top/b", 0)
  expect chosen(excluding("b"), each(Field.all)) == ["a"]
  expect chosen(named("a")) == ["a", "b: unreadable(access is denied)"]
}

test "the top is never excluded" { expect chosen(excluding("top")).size == 5 }

test "an entry that's ruled out by its name or kind needn't be readable" {
  Fs.denied = ["top/a"]
  expect chosen(
    each(named("b*"), Choices { kinds: [:folder], excluded: [Pattern.parse("d")] }),
    :size,
  ) == ["b"]
}

test "a path that's too long is only a problem if it's chosen, or may hold what is" {
  expect chosen(named("c"), limits: Limits { ..roomy, longest_path: 3 }) == ["b/c"]
  expect chosen(named("a"), limits: Limits { ..roomy, longest_path: 2 }) == ["a", "b/d: too_deep"]
  expect chosen(excluding("d"), limits: Limits { ..roomy, longest_path: 2 })
    == ["a", "b", "b/c: too_deep"]
}

test "sizes and times are compared strictly" {
  for number in 1..=3 {
    Fs.write_file("top/n{number}", "x".repeat(number))
    modified = FileTime.from_nanos(number)
    file_details.set_times("top/n{number}", modified, modified)
  }

  (by, numbered) = (each(Field.all), named("n?"))
  expect chosen(Choices { ..numbered, larger_than: [2] }, by) == ["n3"]
  expect chosen(Choices { ..numbered, smaller_than: [2] }, by) == ["n1"]
  expect chosen(Choices { ..numbered, older_than: [2] }, by) == ["n1"]
  expect chosen(Choices { ..numbered, newer_than: [2] }, by) == ["n3"]
}

test "an entry is only examined if a choice needs that" {
  Fs.denied = ["top/a"]
  expect chosen(Choices { ..named("a"), kinds: [:file] }) == ["a"]
  expect FileInfo.stat never called
  expect chosen(Choices { ..named("a"), larger_than: [0] }) == ["a: unreadable(access is denied)"]
}

// Slashes

fn with_slashes(by: Field = :name, limits: Limits = roomy) -> List<Text> {
  walk(by, limits, _ => true, has_slashes: true)
}

test "each folder's entry has a slash, even if it's empty, and no other has" {
  io.make_folders("top/empty")
  file_details.make_symlink("b", "top/link")
  file_details.make_pipe("top/pipe", 0o600)
  expect with_slashes(each(Field.all))
    == ["a", "b/", "b/c", "b/d/", "b/d/e", "empty/", "link", "pipe"]
}

test "a folder that can't be read has a slash, but its problem hasn't" {
  file_details.chmod("top/b/d", 0)
  expect with_slashes(each(Field.all))
    == ["a", "b/", "b/c", "b/d/", "b/d: unreadable(access is denied)"]
}

test "slashes need no call for each entry" {
  expect with_slashes().size == 5
  expect FileInfo.stat never called
}

test "a slash doesn't count toward a limit" {
  expect with_slashes(limits: Limits { ..roomy, longest_path: 3 })
    == ["a", "b/", "b/c", "b/d/", "b/d/e: too_deep"]
  expect with_slashes(limits: Limits { ..roomy, waiting: 2 }) == with_slashes()
}

test "an entry gets its slash by the kind that it turns out to be" {
  (by, kind) = each((Field.name, system.FileKind.unknown), (:size, :file), (:size, :folder))
  FileInfo.read_names.answer_next(:ok(["a", "b"].map(name => unix.Entry {
    name: copy name.bytes,
    kind,
  })))

  FileInfo.read_names.answer_next(:ok([]))
  expect walk(by, roomy, path => path == "", has_slashes: true)
    == if kind == :folder { ["a", "a: vanished", "b/"] } else { ["a", "b/"] }
}

test "a folder's time of change is its own, though it has a slash" {
  var walker = Walker.new("top", :name, roomy, has_slashes: true)
  walker.start()
  while walker.next() is some(step) {
    if step is :folder { expect walker.enter() }
    if step is :entry(_, _) {
      path = system.any_path("top/{walker.path.utf8_lossy()}")
      file_details.chmod(path, 0o700)  // Now no other entry has its time.
      metadata = file_details.metadata(path, false) else panic("it was just changed")
      expect walker.changed_at() == metadata.changed
    }
  }
}
