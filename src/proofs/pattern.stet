// The lemmas behind the claim about matching.
part of pattern

// If a star and what follows it match from some byte on, they match from any before it.
proof fn star_takes_more(parts: [Part], star: Int, name: [u8], from: Int, later: Int) {
  require 0 <= star < parts.size, parts[star] == :any_run, 0 <= from <= later <= name.size
  claim if fits_from(parts, star, name, later) { fits_from(parts, star, name, from) }
  decreases later - from

  if from < later { star_takes_more(parts, star, name, from + 1, later) }
}

// Parts that aren't stars take one byte each.
proof fn one_byte_each(parts: [Part], first: Int, end: Int, name: [u8], at: Int) {
  require 0 <= first <= end <= parts.size, 0 <= at <= name.size
  require every i in first..end { parts[i] != :any_run }
  claim if fits_from(parts, first, name, at) {
    at + end - first <= name.size and fits_from(parts, end, name, at + end - first)
  }

  decreases end - first

  if first < end and at < name.size { one_byte_each(parts, first + 1, end, name, at + 1) }
}

// Whatever could be matched by letting a star run on to `from` or beyond, the next star can match.
proof fn next_star_suffices(parts: [Part], star: Int, next: Int, name: [u8], from: Int, at: Int) {
  require 0 <= star < next < parts.size, parts[star] == :any_run, parts[next] == :any_run
  require every i in star + 1..next { parts[i] != :any_run }
  require 0 <= from <= name.size, 0 <= at <= from + next - star - 1
  claim if fits_from(parts, star, name, from) { fits_from(parts, next, name, at) }
  decreases name.size - from

  one_byte_each(parts, star + 1, next, name, from)
  if from + next - star - 1 <= name.size {
    star_takes_more(parts, next, name, at, from + next - star - 1)
  }

  if from < name.size { next_star_suffices(parts, star, next, name, from + 1, at) }
}
