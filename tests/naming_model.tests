// A slow, plain model of which parts, ranges and exceptions a phrase names. It's written from the
// rules in README.md and NOTES.md, and shares no code with the package.

import secref { Role, Style }
import ./reader { Document }

// The parts that are, or are inside, one of `parts`, and that say something themselves.
fn content(document: Document, parts: [Int]) -> List<Int> {
  document.all().filter(part => {
    document.lineage(part).any(outer => parts.has(outer))
      and (document.parts[part].has_own_text or document.children(part).is_empty())
  })
}

pub fn content_less(document: Document, parts: [Int], left_out: [Int]) -> List<Int> {
  removed = content(document, left_out)
  content(document, parts).filter(part => not removed.has(part))
}

// The parts whose content is all wanted, when their parent's isn't.
fn largest_parts(document: Document, wanted: [Int]) -> List<Int> {
  whole = document.all().filter(part => content(document, [part]).all(inner => wanted.has(inner)))
  whole.filter(part => not (document.parent(part) is some(parent) and whole.has(parent)))
}

// The sizes of the runs of neighbors at one level, among `parts`.
fn run_sizes(document: Document, parts: [Int]) -> List<Int> {
  var sizes = List<Int>()
  for at, part in parts {
    before = document.children(document.parent(part)).filter(sibling => sibling < part).last()
    if at > 0
        and before == parts[at - 1]
        and document.parts[parts[at - 1]].level == document.parts[part].level {
      sizes[sizes.size - 1] += 1
    } else {
      sizes.push(1)
    }
  }

  sizes
}

// The role of each label that it takes to name `parts`.
fn roles(document: Document, parts: [Int], style: Style) -> List<Role> {
  run_sizes(document, parts).flat_map(size => {
    if size >= style.shortest_range {
      [Role.range_start, Role.range_end]
    } else {
      List.filled(size, Role.single)
    }
  })
}

// What should be named. `exceptions` has what's taken out of each part that has one.
pub data Naming { parts: List<Int> = [], exceptions: Map<Int, List<Int>> = Map() }

pub fn name(document: Document, targets: [Int], left_out: [Int], style: Style) -> Naming {
  removed = content(document, left_out)
  var naming = Naming {}
  for part in largest_parts(document, content(document, targets)) {
    lost = content(document, [part]).filter(inner => removed.has(inner))
    left = content(document, [part]).filter(inner => not removed.has(inner))
    (exception, rest) = (largest_parts(document, lost), largest_parts(document, left))
    if content(document, rest) == left
        and roles(document, rest, style).size <= 1 + roles(document, exception, style).size {
      naming.parts.extend(rest)
    } else {
      naming.parts.push(part)
      naming.exceptions[part] = exception
    }
  }

  naming
}

// The role of each label but the containers', and whether it's left out.
pub fn Naming.roles(self, document: Document, style: Style) -> List<(Role, Bool)> {
  var all = List<(Role, Bool)>(), whole = List<Int>()
  for part in @parts {
    if @exceptions.get(part) is some(lost) {
      all.append(roles(document, replace(edit whole, []), style).map(role => (role, false)))
      all.push((:single, false))
      all.append(roles(document, lost, style).map(role => (role, true)))
    } else {
      whole.push(part)
    }
  }

  all + roles(document, whole, style).map(role => (role, false))
}
