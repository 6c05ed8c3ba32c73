// What a caller says of a document: its levels and its rows, and so which rows are inside which.

// How the parts of one level are cited.
pub type Numbering =
  // "section 5". The label is unique in the whole document, so its container is never named.
  | continuous
  // "section 5 of article II". The labels start again in each container.
  | restarting
  // "section 5.1". The label follows its parent's, and is never printed without it.
  | dotted
  // "section 5(a)". The label follows its parent's, which is dropped where it's understood.
  | parenthesized

// Whether a label is written straight after its parent's.
internal fn Numbering.is_attached(self) -> Bool { self is :dotted | :parenthesized }

pub data Level { name: Text, plural: Text, numbering: Numbering }

// One row of an outline. Its parent is the nearest row above it that has a lower level.
pub data Part {
  // The caller's own name for the part, such as its anchor in a page.
  id: Text,
  // An index into the outline's levels.
  level: Int,
  // Without the punctuation that its level adds, so "a" and not "(a)".
  label: Text,
  // False if the part is only a heading over its children, with no lead-in or closing words.
  has_own_text: Bool = true,
}

// Whether the row `inner` is `outer` or is inside it, going by the caller's levels alone.
pub spec fn is_within(parts: [Part], inner: Int, outer: Int) -> Bool {
  0 <= outer <= inner < parts.size
    and every row in outer + 1..=inner { parts[row].level > parts[outer].level }
}

// Whether a row has text of its own or has no children.
pub spec fn says_something(parts: [Part], row: Int) -> Bool {
  0 <= row < parts.size and (parts[row].has_own_text or not is_within(parts, row + 1, row))
}

// Whether `end` is the first row after `part` that isn't inside it.
pub spec fn is_end(parts: [Part], part: Int, end: Int) -> Bool {
  0 <= part < end <= parts.size
    and (every row in part + 1..end { parts[row].level > parts[part].level })
    and (end == parts.size or parts[end].level <= parts[part].level)
}

// Whether `parent` is the nearest row above `part` that has a lower level, or none if no row has.
pub spec fn is_parent(parts: [Part], part: Int, parent: Size?) -> Bool {
  0 <= part < parts.size
    and if parent is some(above) {
      above < part
        and parts[above].level < parts[part].level
        and every row in above + 1..part { parts[row].level >= parts[part].level }
    } else {
      every row in 0..part { parts[row].level >= parts[part].level }
    }
}

pub fn find_parents(parts: [Part]) -> List<Size?> {
  claim result.size == parts.size
  claim every part, parent in result { is_parent(parts, part, parent) }

  var parents = List<Size?>()
  for at, part in parts {
    var above = Size.of(at - 1)
    while above is some(candidate) and parts[candidate].level >= part.level {
      spec passed = if above is some(row) { row + 1 } else { 0 }

      decreases passed

      // None of the rows that were passed over could be the parent.
      invariant passed <= at and every row in passed..at { parts[row].level >= part.level }

      above = parents[candidate]
    }

    parents.push(above)
  }

  parents
}

// A part is passed over once for each of its ancestors, so this isn't quadratic in the parts.
pub fn find_ends(parts: [Part]) -> List<Size> {
  claim result.size == parts.size and every part, end in result { is_end(parts, part, end) }

  var ends = List<Size>()
  for at, part in parts {
    var end = at + 1
    while end < parts.size and parts[end].level > part.level { end += 1 }
    ends.push(end)
  }

  ends
}
