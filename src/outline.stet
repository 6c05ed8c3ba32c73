// A document's outline: its levels, its parts, and which parts are inside which.

import ./checks { OutlineError }
import ./full_citation { FullCitation, are_cited }
import ./level_names { LevelName, any_opening }
import ./or_terms { OrTerms }
import ./phrase { Phrase }
import ./phrase_words
import ./structure { Level, Numbering, Part, RowIndex, is_parent, is_within, says_something }

// Inside the package, a part is known by its position in `parts`.
pub type Outline {
  pub readonly levels: List<Level>,
  pub readonly parts: List<Part>,
  internal readonly names: List<LevelName>,
  index: RowIndex,
  positions: Map<Text, Size>,
  // Each part's parent, and how its printed label looks.
  labels_in_use: Set<(Size?, Text)> = Set(),
  // The parts whose level and label come back deeper in their parent, as 2(1)'s do in 2(a)(1).
  echoed: Set<Size> = Set(),
  // The parts that have another's noun and number, though their first labels are of different
  // levels, and whose containers overlap. Only those tell Chapter 1's "Section 1.1" from that of an
  // Article 1 inside it.
  twins: Set<Size> = Set(),
  or_terms: OrTerms = OrTerms(),
}
  claim @names.size == @levels.size
  claim every part in @parts { 0 <= part.level < @levels.size }
  claim @index.is_of(@parts)
  claim every at, part in @parts { @positions.get(part.id) == at }
  claim every id, at in @positions { at < @parts.size and @parts[at].id == id }

// Checks and indexes an outline, whose parts are in the order of the document.
pub fn Outline.new(take levels: List<Level>, take parts: List<Part>) -> Outline fails OutlineError {
  claim if succeeds { result.levels == old levels and result.parts == old parts }
  claim terminates
  claim never panics

  names = level_names.of(levels)
  checks.check_levels(levels, names)
  reserved = checks.reserved_words(levels)
  positions = checks.check_parts(levels, parts, reserved)
  index = RowIndex.new(levels, parts)
  cited = checks.check_citations(levels, names, parts, index, reserved)

  var outline = Outline { levels, parts, names, index, positions }
  for citation, _ in cited { outline.or_terms.add(citation.labels) }
  for noun in extended_nouns(outline.names) { outline.or_terms.add(noun) }
  for at in 0..outline.parts.size {
    outline.labels_in_use.add((outline.parent(at), outline.seen_label(at)))
  }

  outline.echoed = outline.find_echoed()
  outline.twins = outline.find_twins(cited)
  outline
}

// The nouns that go on from another, or from "this". With one called "part 1 or schedule", "part 1
// or schedule 2" could be read in two ways, but "term or condition 2" can't unless there are terms.
fn extended_nouns(names: [LevelName]) -> List<Text> {
  names.flat_map(name => [name.nouns[0], name.nouns[1]]).filter(noun => {
    any_opening(
      names,
      start => noun.starts_with("{start} ") and not noun.starts_with("{start} {phrase_words.of} "),
    )
  })
}

fn Outline.find_twins(self, cited: Map<FullCitation, Size>) -> Set<Size> {
  proved require are_cited(@names, @parts, cited)

  var twins = Set<Size>()
  for citation, part in cited {
    if citation.container is none or not citation.labels.has('.') or citation.labels.has('(') {
      continue
    }

    // Tries the same words with each container that's further out, and then with none.
    var container = citation.container
    while container is some(inner) {
      decreases if container is some(row) { row + 1 } else { 0 }

      container = @parent(inner)
      for noun_level in @names[citation.noun_level].namesakes {
        if cited.get(FullCitation { ..citation, container, noun_level }) is some(other)
            and @parts[@index.numbers[other].first].level
              != @parts[@index.numbers[part].first].level {
          twins.extend([part, other])
        }
      }
    }
  }

  twins
}

// Only a part that skips a level can be echoed, and the echo is in a later sibling.
fn Outline.find_echoed(self) -> Set<Size> {
  var echoed = Set<Size>(), last_to_skip = Map<(Int, Text), Size>()
  for at, part in @parts {
    invariant every _, earlier in last_to_skip { earlier < at }

    parent = @parent(at) else continue
    skips_level = @parts[parent].level + 1 < part.level
    if not skips_level and last_to_skip.is_empty() { continue }

    key = (part.level, @seen_label(at))
    if last_to_skip.get(key) is some(earlier)
        and @parent(earlier) is some(outer)
        and @holds(outer, at) {
      echoed.add(earlier)
    }

    if skips_level { last_to_skip[key] = at }
  }

  echoed
}

// Returns the position in `parts` of the part that has this id.
pub fn Outline.find(self, id: Str) -> Size? {
  claim if result is some(at) {
    at < @parts.size and @parts[at].id == id
  } else {
    @parts.all(part => part.id != id)
  }

  claim every at, part in @parts {
    if part.id == id { result == at }
  }

  @positions.get(id)
}

internal fn Outline.parent(self, part: Size) -> Size? {
  proved require part < @parts.size
  claim is_parent(@parts, part, result)

  // The wording goes by parents, and the selection by what's within what. They agree, since the
  // parts around a part are just its parent and the parts around that.
  claim every outer in 0..part {
    is_within(@parts, part, outer) == (result is some(parent) and is_within(@parts, parent, outer))
  }

  @index.parents[part]
}

// The position just past the last of a part's descendants.
internal fn Outline.end(self, part: Size) -> Size {
  proved require part < @parts.size
  claim part < result <= @parts.size
  claim every row in 0..@parts.size { is_within(@parts, row, part) == (part <= row < result) }

  @index.ends[part]
}

// Whether a part says anything that its children don't. One with no children always does, even if
// it's only marked "Reserved", so that no range or parent can take it in unasked.
internal fn Outline.is_content(self, part: Size) -> Bool {
  proved require part < @parts.size
  claim result == says_something(@parts, part)

  @parts[part].has_own_text or @end(part) == part + 1
}

internal fn Outline.level(self, part: Size) -> read Level {
  proved require part < @parts.size

  @levels[@parts[part].level]
}

internal fn Outline.numbering(self, part: Size) -> Numbering {
  proved require part < @parts.size
  claim result == @levels[@parts[part].level].numbering

  @level(part).numbering
}

// A part's own label, with the punctuation that its level adds.
internal fn Outline.printed_label(self, part: Size) -> Text {
  proved require part < @parts.size

  structure.printed_label(@levels, @parts[part], @parent(part))
}

internal fn Outline.seen_label(self, part: Size) -> Text {
  proved require part < @parts.size

  structure.seen_label(@levels, @parts[part], @parent(part))
}

// The last part before any parenthesis in a citation that runs from `head` to `part`, as the 1 is
// in "2.1(a)". It's `head` if that's in parentheses itself.
fn Outline.last_bare_part(self, head: Size, part: Size) -> Size {
  proved require head < @parts.size and part < @parts.size
  claim result < @parts.size

  if @numbering(head) == :parenthesized { head } else { @index.numbers[part].last }
}

// The level whose name comes before a citation that runs from `head` to `part`. In "Section
// 2.1(a)", the head is Article 2.
internal fn Outline.noun_level(self, head: Size, part: Size) -> Int {
  proved require head < @parts.size and part < @parts.size
  claim 0 <= result < @levels.size

  level_names.noun_level(@names, @parts[head].level, @parts[@last_bare_part(head, part)].level)
}

// Whether a citation that runs from `head` to `part` begins with a twin's noun and number.
internal fn Outline.has_twin(self, head: Size, part: Size) -> Bool {
  proved require head < @parts.size and part < @parts.size

  @twins.has(@last_bare_part(head, part))
}

internal fn Outline.has_any_twins(self) -> Bool { not @twins.is_empty() }

// Whether citations with these two levels' nouns can be in one list. A label in parentheses is read
// as one of the same level as the label before it.
internal fn Outline.can_share_noun(self, level: Int, other: Int) -> Bool {
  proved require 0 <= level < @levels.size and 0 <= other < @levels.size

  level == other
    or (@names[level].nouns == @names[other].nouns
      and @levels[level].numbering != :parenthesized
      and @levels[other].numbering != :parenthesized)
}

// Whether a part or one of its siblings has `label` as its `seen_label`.
internal fn Outline.has_sibling_labeled(self, part: Size, label: Str) -> Bool {
  proved require part < @parts.size

  @labels_in_use.has((@parent(part), label))
}

// Whether a part that's directly in `part` has `label` as its `seen_label`.
internal fn Outline.has_child_labeled(self, part: Size, label: Str) -> Bool {
  @labels_in_use.has((part, label))
}

// Whether a deeper part in this one's parent has its level and label.
internal fn Outline.is_echoed(self, part: Size) -> Bool { @echoed.has(part) }

// Returns a label or a name that one of the phrase's "or"s could be taken to belong to.
pub fn find_or_term(outline: Outline, phrase: Phrase) -> Text? { outline.or_terms.find_in(phrase) }

// Whether `inner` is `outer` or is somewhere inside it.
internal fn Outline.holds(self, outer: Size, inner: Size) -> Bool {
  proved require outer < @parts.size
  claim result == is_within(@parts, inner, outer)

  outer <= inner < @end(outer)
}

// Whether a part of the first level is cited just as an inner one could be, as "rule (1)" is if
// rules have rules inside them.
internal fn Outline.top_looks_inner(self) -> Bool {
  proved require @levels.size > 0

  @levels[0].numbering == :parenthesized and @names[0].is_shared()
}
