// Which entries the operator wants listed.
import system { FileKind }
import unix
import ./pattern { Pattern }
import ./when { When }

pub type Kind = file | folder | link | other

// An empty list asks nothing of an entry.
pub data Choices {
  kinds: List<Kind> = [],        // It has to be of each.
  names: List<Pattern> = [],     // Any may match.
  excluded: List<Pattern> = [],  // None may match, and nor may they match a folder above it.

  // It has to be strictly so, for each.
  larger_than: List<Int> = [],
  smaller_than: List<Int> = [],
  older_than: List<When> = [],
  newer_than: List<When> = [],
}

// What the choices mean, for one entry by itself. These three specify `excludes`, `allows` and
// `chooses`, so they're written apart from them.
pub spec fn Choices.should_exclude(self, name: [u8]) -> Bool {
  any pattern in @excluded { pattern.fits(name) }
}

pub spec fn Choices.should_allow(self, name: [u8], kind: FileKind) -> Bool {
  (@names.size == 0 or any pattern in @names { pattern.fits(name) }) and every wanted in @kinds {
    match wanted {
      :file => kind == :file
      :folder => kind == :folder
      :link => kind == :link
      :other => kind is not :file | :folder | :link
    }
  }
}

pub spec fn Choices.should_choose(self, name: [u8], found: unix.Metadata) -> Bool {
  nanos = found.modified.seconds * 1_000_000_000 + found.modified.subsecond_nanos
  @should_allow(name, found.kind)
    and (every size in @larger_than { size < found.size })
    and (every size in @smaller_than { found.size < size })
    and (every time in @older_than { nanos < time })
    and (every time in @newer_than { time < nanos })
}

pub fn Choices.excludes(self, name: [u8]) -> Bool {
  claim result == @should_exclude(name)

  matches_any(@excluded, name)
}

// Whether an entry that isn't excluded meets the choices that reading its folder can settle.
pub fn Choices.allows(self, name: [u8], kind: FileKind) -> Bool {
  claim result == @should_allow(name, kind)

  @kinds.all(wanted => wanted == kind_of(kind)) and (@names.is_empty() or matches_any(@names, name))
}

// Whether there are other choices than those.
pub fn Choices.needs_metadata(self) -> Bool {
  claim every name: [u8], found: unix.Metadata {
    if not result {
      @should_choose(name, found) == @should_allow(name, found.kind)
    }
  }

  @larger_than.size + @smaller_than.size + @older_than.size + @newer_than.size > 0
}

// Whether an entry that isn't excluded meets every choice.
pub fn Choices.chooses(self, name: [u8], metadata: unix.Metadata) -> Bool {
  claim result == @should_choose(name, metadata)

  modified = when.of_file_time(metadata.modified)
  @larger_than.all(bound => metadata.size > bound)
    and @smaller_than.all(bound => metadata.size < bound)
    and @older_than.all(bound => modified < bound)
    and @newer_than.all(bound => modified > bound)
    and @allows(name, metadata.kind)
}

fn matches_any(patterns: [Pattern], name: [u8]) -> Bool {
  patterns.any(pattern => pattern.matches(name))
}

table kind_of(kind: FileKind) -> Kind {
  :file   => :file
  :folder => :folder
  :link   => :link
  else    => :other
}
