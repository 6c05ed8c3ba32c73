// What a caller says of a document: its levels and its rows, and so which rows are inside which.

import ./appearance

// How the parts of one level are cited.
pub type Numbering =
  // "section 5". The label is unique in the whole document, so its container is never named.
  | continuous
  // "section 5 of article II". The labels start again in each container.
  | restarting
  // "section 5.1". The label follows its parent's, and is never printed without it.
  | dotted
  // "section 5(a)". The label follows its parent's, which is dropped where it's understood.
  | parenthesized

// Whether a label is written straight after its parent's.
internal fn Numbering.is_attached(self) -> Bool { self is :dotted | :parenthesized }

pub data Level { name: Text, plural: Text, numbering: Numbering }

// One row of an outline. Its parent is the nearest row above it that has a lower level.
pub data Part {
  // The caller's own name for the part, such as its anchor in a page.
  id: Text,
  // An index into the outline's levels.
  level: Int,
  // Without the punctuation that its level adds, so "a" and not "(a)".
  label: Text,
  // False if the part is only a heading over its children, with no lead-in or closing words.
  has_own_text: Bool = true,
}

// A part's own label, with the punctuation that its level adds.
pub fn printed_label(levels: [Level], part: Part, parent: Size?) -> Text {
  proved require 0 <= part.level < levels.size

  match levels[part.level].numbering {
    :continuous | :restarting => part.label
    :dotted => if parent is none { part.label } else { ".{part.label}" }
    :parenthesized => "({part.label})"
  }
}

// How that looks to a reader.
pub fn seen_label(levels: [Level], part: Part, parent: Size?) -> Text {
  proved require 0 <= part.level < levels.size

  appearance.of(printed_label(levels, part, parent))
}

pub spec fn have_levels(parts: [Part], levels: [Level]) -> Bool {
  every part in parts { 0 <= part.level < levels.size }
}

// Whether the row `inner` is `outer` or is inside it, going by the caller's levels alone.
pub spec fn is_within(parts: [Part], inner: Int, outer: Int) -> Bool {
  0 <= outer <= inner < parts.size
    and every row in outer + 1..=inner { parts[row].level > parts[outer].level }
}

// Whether a row has text of its own or has no children.
pub spec fn says_something(parts: [Part], row: Int) -> Bool {
  0 <= row < parts.size and (parts[row].has_own_text or not is_within(parts, row + 1, row))
}

// Whether `end` is the first row after `part` that isn't inside it.
spec fn is_end(parts: [Part], part: Int, end: Int) -> Bool {
  0 <= part < end <= parts.size
    and (every row in part + 1..end { parts[row].level > parts[part].level })
    and (end == parts.size or parts[end].level <= parts[part].level)
}

// Whether `parent` is the nearest row above `part` that has a lower level, or none if no row has.
pub spec fn is_parent(parts: [Part], part: Int, parent: Size?) -> Bool {
  0 <= part < parts.size
    and if parent is some(above) {
      above < part
        and parts[above].level < parts[part].level
        and every row in above + 1..part { parts[row].level >= parts[part].level }
    } else {
      every row in 0..part { parts[row].level >= parts[part].level }
    }
}

// The rows of the first and last labels that come before any parenthesis, when a part is cited in
// full. In "Section 2.1(a)", they're Article 2 and Section 2.1. If the citation begins with a
// parenthesis, both are the row of that label.
pub data Number { first: Size, last: Size }

// What follows from the rows' levels. Each list has an entry for each row.
pub data RowIndex {
  parents: List<Size?>,
  // The position just past the last of a part's descendants.
  ends: List<Size>,
  numbers: List<Number>,
}

pub spec fn RowIndex.is_of(self, parts: [Part]) -> Bool {
  @ends.size == parts.size
    and (every part, end in @ends { is_end(parts, part, end) })
    and @parents.size == parts.size
    and (every part, parent in @parents { is_parent(parts, part, parent) })
    and @numbers.size == parts.size
    and every part, number in @numbers { number.first <= number.last <= part }
}

pub fn RowIndex.new(levels: [Level], parts: [Part]) -> RowIndex {
  proved require have_levels(parts, levels)
  claim result.is_of(parts)

  parents = find_parents(parts)
  numbers = find_numbers(levels, parts, parents)
  RowIndex { parents, ends: find_ends(parts), numbers }
}

fn find_parents(parts: [Part]) -> List<Size?> {
  claim result.size == parts.size
  claim every part, parent in result { is_parent(parts, part, parent) }

  var parents = List<Size?>()
  for at, part in parts {
    var above = Size.of(at - 1)
    while above is some(candidate) and parts[candidate].level >= part.level {
      spec passed = if above is some(row) { row + 1 } else { 0 }

      decreases passed

      // None of the rows that were passed over could be the parent.
      invariant passed <= at and every row in passed..at { parts[row].level >= part.level }

      above = parents[candidate]
    }

    parents.push(above)
  }

  parents
}

// A part is passed over once for each of its ancestors, so this isn't quadratic in the parts.
fn find_ends(parts: [Part]) -> List<Size> {
  claim result.size == parts.size and every part, end in result { is_end(parts, part, end) }

  var ends = List<Size>()
  for at, part in parts {
    var end = at + 1
    while end < parts.size and parts[end].level > part.level { end += 1 }
    ends.push(end)
  }

  ends
}

fn find_numbers(levels: [Level], parts: [Part], parents: [Size?]) -> List<Number> {
  proved require have_levels(parts, levels) and parents.size == parts.size
  proved require every part, parent in parents { is_parent(parts, part, parent) }
  claim result.size == parts.size
  claim every part, number in result { number.first <= number.last <= part }

  var numbers = List<Number>()
  for at, part in parts {
    numbering = levels[part.level].numbering
    if numbering.is_attached() and parents[at] is some(parent) {
      outer = numbers[parent]
      is_parent_bare =
        outer.last == parent and levels[parts[parent].level].numbering != :parenthesized
      last = if numbering == :dotted and is_parent_bare { at } else { outer.last }
      numbers.push(Number { first: outer.first, last })
    } else {
      numbers.push(Number { first: at, last: at })
    }
  }

  numbers
}
