// Which entries the operator wants listed.
import system { FileKind }
import ./pattern { Pattern }

pub type Kind = file | folder | link | other

// An empty list asks nothing of an entry.
pub data Choices {
  kinds: List<Kind> = [],        // It has to be of each.
  names: List<Pattern> = [],     // Any may match.
  excluded: List<Pattern> = [],  // None may match, and nor may they match a folder above it.
}

pub fn Choices.excludes(self, name: [u8]) -> Bool { matches_any(@excluded, name) }

// For an entry that isn't excluded.
pub fn Choices.allows(self, name: [u8], kind: FileKind) -> Bool {
  @kinds.all(wanted => wanted == kind_of(kind)) and (@names.is_empty() or matches_any(@names, name))
}

fn matches_any(patterns: [Pattern], name: [u8]) -> Bool {
  patterns.any(pattern => pattern.matches(name))
}

table kind_of(kind: FileKind) -> Kind {
  :file   => :file
  :folder => :folder
  :link   => :link
  else    => :other
}
