// A document's outline: its levels, its parts, and which parts are inside which.

import ./checks { OutlineError }
import ./level_names { LevelName }
import ./or_terms { OrTerms }
import ./rivals { Rivals }
import ./structure { Level, Numbering, Part, RowIndex, is_parent, is_within, says_something }

// Inside the package, a part is known by its position in `parts`.
pub type Outline {
  pub readonly levels: List<Level>,
  pub readonly parts: List<Part>,
  internal readonly names: List<LevelName>,
  index: RowIndex,
  positions: Map<Text, Size>,
  internal readonly rivals: Rivals,
  internal readonly or_terms: OrTerms,
}
  claim @names.size == @levels.size
  claim every part in @parts { 0 <= part.level < @levels.size }
  claim @index.is_of(@parts)
  claim every at, part in @parts { @positions.get(part.id) == at }
  claim every id, at in @positions { at < @parts.size and @parts[at].id == id }

// Checks and indexes an outline, whose parts are in the order of the document.
pub fn Outline.new(take levels: List<Level>, take parts: List<Part>) -> Outline fails OutlineError {
  claim if succeeds { result.levels == old levels and result.parts == old parts }
  claim terminates
  claim never panics

  names = level_names.of(levels)
  checks.check_levels(levels, names)
  reserved = checks.reserved_words(levels)
  positions = checks.check_parts(levels, parts, reserved)
  index = RowIndex.new(levels, parts)
  cited = checks.check_citations(levels, names, parts, index, reserved)

  rivals = Rivals.new(levels, names, parts, index, cited)
  or_terms = OrTerms.new(names, cited)
  Outline { levels, parts, names, index, positions, rivals, or_terms }
}

// Returns the position in `parts` of the part that has this id.
pub fn Outline.find(self, id: Str) -> Size? {
  claim if result is some(at) {
    at < @parts.size and @parts[at].id == id
  } else {
    @parts.all(part => part.id != id)
  }

  claim every at, part in @parts {
    if part.id == id { result == at }
  }

  @positions.get(id)
}

internal fn Outline.parent(self, part: Size) -> Size? {
  proved require part < @parts.size
  claim is_parent(@parts, part, result)

  // The wording goes by parents, and the selection by what's within what. They agree, since the
  // parts around a part are just its parent and the parts around that.
  claim every outer in 0..part {
    is_within(@parts, part, outer) == (result is some(parent) and is_within(@parts, parent, outer))
  }

  @index.parents[part]
}

// The position just past the last of a part's descendants.
internal fn Outline.end(self, part: Size) -> Size {
  proved require part < @parts.size
  claim part < result <= @parts.size
  claim every row in 0..@parts.size { is_within(@parts, row, part) == (part <= row < result) }

  @index.ends[part]
}

// Whether a part says anything that its children don't. One with no children always does, even if
// it's only marked "Reserved", so that no range or parent can take it in unasked.
internal fn Outline.is_content(self, part: Size) -> Bool {
  proved require part < @parts.size
  claim result == says_something(@parts, part)

  @parts[part].has_own_text or @end(part) == part + 1
}

internal fn Outline.level(self, part: Size) -> read Level {
  proved require part < @parts.size

  @levels[@parts[part].level]
}

internal fn Outline.numbering(self, part: Size) -> Numbering {
  proved require part < @parts.size
  claim result == @levels[@parts[part].level].numbering

  @level(part).numbering
}

// A part's own label, with the punctuation that its level adds.
internal fn Outline.printed_label(self, part: Size) -> Text {
  proved require part < @parts.size

  structure.printed_label(@levels, @parts[part], @parent(part))
}

internal fn Outline.seen_label(self, part: Size) -> Text {
  proved require part < @parts.size

  structure.seen_label(@levels, @parts[part], @parent(part))
}

// The last part before any parenthesis in a citation that runs from `head` to `part`, as the 1 is
// in "2.1(a)". It's `head` if that's in parentheses itself.
internal fn Outline.last_bare_part(self, head: Size, part: Size) -> Size {
  proved require head < @parts.size and part < @parts.size
  claim result < @parts.size

  if @numbering(head) == :parenthesized { head } else { @index.numbers[part].last }
}

// The level whose name comes before a citation that runs from `head` to `part`. In "Section
// 2.1(a)", the head is Article 2.
internal fn Outline.noun_level(self, head: Size, part: Size) -> Int {
  proved require head < @parts.size and part < @parts.size
  claim 0 <= result < @levels.size

  level_names.noun_level(@names, @parts[head].level, @parts[@last_bare_part(head, part)].level)
}

// Whether citations with these two levels' nouns can be in one list. A label in parentheses is read
// as one of the same level as the label before it.
internal fn Outline.can_share_noun(self, level: Int, other: Int) -> Bool {
  proved require 0 <= level < @levels.size and 0 <= other < @levels.size

  level == other
    or (@names[level].nouns == @names[other].nouns
      and @levels[level].numbering != :parenthesized
      and @levels[other].numbering != :parenthesized)
}

// Whether `inner` is `outer` or is somewhere inside it.
internal fn Outline.holds(self, outer: Size, inner: Size) -> Bool {
  proved require outer < @parts.size
  claim result == is_within(@parts, inner, outer)

  outer <= inner < @end(outer)
}

// Whether a part of the first level is cited just as an inner one could be, as "rule (1)" is if
// rules have rules inside them.
internal fn Outline.top_looks_inner(self) -> Bool {
  proved require @levels.size > 0

  @levels[0].numbering == :parenthesized and @names[0].is_shared()
}
