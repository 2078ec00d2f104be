// What a listing of "t" should be: a plain filter and sort of what the library's own walk finds.
// It's written apart from the program, and calls none of its choosing, ordering or adding.
import file_details
import file_trees
import io
import system
import unix
import ../choices { Choices, Kind }
import ../order { Order }
import ../pattern { Pattern }
import ../room { Total }

// Rows compare as the listing should: by size or time, and then by path.
pub type Row = (Int, Text)

// Choices that each rule out a part of the random trees, and whether folders have slashes.
pub data Wish {
  kind: Kind? = none,
  wants_names: Bool = false,
  excludes: Bool = false,
  size: Side = :either,  // of one byte
  time: Side = :either,  // of the start of 1970
  has_slashes: Bool = false,
}

pub const slashes = Wish { has_slashes: true }

pub type Side = either | below | above

pub fn Wish.choices(self) -> Choices {
  Choices {
    kinds: if @kind is some(kind) { [kind] } else { [] },
    names: if @wants_names { patterns(["a*", "?"]) } else { [] },
    excluded: if @excludes { patterns(["b", "a."]) } else { [] },
    larger_than: if @size == :above { [1] } else { [] },
    smaller_than: if @size == :below { [1] } else { [] },
    older_than: if @time == :below { [0] } else { [] },
    newer_than: if @time == :above { [0] } else { [] },
  }
}

fn patterns(texts: [Str]) -> List<Pattern> {
  texts.map(text => Pattern.parse(text)) catch flaw { panic("a test's pattern is {flaw}") }
}

fn Wish.is_met(self, path: Str, metadata: unix.Metadata) -> Bool {
  names = path.split('/').list()
  own = names[names.size - 1]
  not (@excludes and (names.has("b") or names.has("a.")))
    and (not @wants_names or own.starts_with("a") or own.size == 1)
    and (@kind is none or @kind?.name == metadata.kind.name)
    and @size.has(metadata.size - 1)
    and @time.has(metadata.modified.to_nanos() else panic("the tests' times are recent"))
}

fn Side.has(self, number: Int) -> Bool {
  match self {
    :either => true
    :below => number < 0
    :above => number > 0
  }
}

pub fn rows_on_disk(order: Order, wish: Wish = Wish {}) -> List<Row> {
  var rows = List<Row>()
  file_trees.walk_in(io.Folder.open_to_read("t"), entry => {
    if entry.event is :found(_)
        and file_trees.metadata_of(entry) is some(metadata)
        and wish.is_met(entry.relative_path.utf8_lossy(), metadata) {
      rank = match order.by {
        :name => 0
        :size => metadata.size
        :age => metadata.modified.to_nanos() else panic("the tests' times are recent")
      }

      slash = if wish.has_slashes and metadata.kind == :folder { "/" } else { "" }
      rows.push((rank, "t/{entry.relative_path.utf8_lossy()}{slash}"))
    }

    :enter
  })

  rows
}

pub fn in_order(order: Order, rows: [Row]) -> List<Row> {
  if order.is_reversed { rows.sorted().reversed() } else { rows.sorted() }
}

pub fn total_on_disk(rows: [Row]) -> Total {
  all = rows.map(
    row => file_details.metadata(system.any_path(row.1), false) else panic("it's gone")
  )
  linked = all.filter(found => found.kind != :folder and found.links >= 2)
  Total {
    entries: all.size,
    length: all.sum(found => found.size),
    on_disk: 512 * all.sum(found => found.blocks),
    hard_linked: 512 * linked.sum(found => found.blocks),
  }
}
