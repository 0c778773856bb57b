// Whether a name is properly hidden.
import ./pattern { Bead, Pattern }
import ./trails { Trail, spells }

pub type Verdict =
  | missing
  // The only copy lies along one vine, and so never crosses a place where two touch.
  | in_plain_sight(Trail)
  | hidden(Trail)
  | repeated(List<Trail>)

// A name such as ANNA can be traced from either end of the same beads, which is still one path.
pub fn is_same_path(a: [Bead], b: [Bead]) -> Bool { a == b or a == b.reversed() }

pub spec fn is_only_copy(pattern: Pattern, letters: [u8], name: [u8], path: [Bead]) -> Bool {
  spells(pattern, letters, path, name) and every other: Trail {
    if spells(pattern, letters, other, name) { is_same_path(other, path) }
  }
}

pub fn judge(pattern: Pattern, letters: [u8], name: [u8]) -> Verdict {
  require letters.size == pattern.bead_count() and name.size >= 1
  claim match result {
    :missing => every trail: Trail { not spells(pattern, letters, trail, name) }
    :in_plain_sight(path) => is_only_copy(pattern, letters, name, path)
      and every bead in path { pattern.vine_of[bead] == pattern.vine_of[path[0]] }
    :hidden(path) => is_only_copy(pattern, letters, name, path)
      and any bead in path { pattern.vine_of[bead] != pattern.vine_of[path[0]] }
    :repeated(copies) => copies.size >= 2 and lists_each_copy(pattern, letters, name, copies)
  }

  claim lists_each_copy(pattern, letters, name, result.copies())

  copies = without_reversals(trails.spelling(pattern, letters, name))
  if copies.size > 1 { return :repeated(copies) }
  path = copies.first() else return :missing
  if crosses_vines(pattern, path) { :hidden(path) } else { :in_plain_sight(path) }
}

// The list has every copy of the name, once each, and nothing else.
pub spec fn lists_each_copy(pattern: Pattern, letters: [u8], name: [u8], copies: [Trail]) -> Bool {
  (every path in copies { spells(pattern, letters, path, name) })
    and are_different(copies)
    and every trail: Trail {
      if spells(pattern, letters, trail, name) {
        any path in copies { is_same_path(trail, path) }
      }
    }
}

pub spec fn are_different(paths: [Trail]) -> Bool {
  every later in 0..paths.size {
    every earlier in 0..later { not is_same_path(paths[later], paths[earlier]) }
  }
}

fn without_reversals(found: [Trail]) -> List<Trail> {
  claim every path in result { found.has(path) }
  claim every trail in found {
    any path in result { is_same_path(trail, path) }
  }

  claim are_different(result)

  var paths = List<Trail>()
  for trail in found {
    if not paths.any(path => is_same_path(trail, path)) { paths.push(trail) }
  }

  paths
}

pub fn crosses_vines(pattern: Pattern, trail: [Bead]) -> Bool {
  trail.any(bead => pattern.vine_of[bead] != pattern.vine_of[trail[0]])
}

// Every path along which the name can be traced.
pub fn Verdict.copies(self) -> List<Trail> {
  match self {
    :missing => []
    :in_plain_sight(path) | :hidden(path) => [path]
    :repeated(paths) => paths
  }
}
