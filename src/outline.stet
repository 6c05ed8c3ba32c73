// A document's outline: its levels, its parts, and which parts are inside which.

import unicode
import ./appearance
import ./level_names { LevelName, any_opening }
import ./or_terms { OrTerms }
import ./phrase { Phrase }
import ./phrase_words { comma, exception_start, joints, semicolon }
import ./structure { Level, Numbering, Part, RowIndex, is_parent, is_within, says_something }

// A case about a level holds its index, and one about a part holds its id.
pub type OutlineError =
  | blank_name(Int)
  | bad_name(Int)
  | repeated_name(Int)
  | unknown_level(Text)
  | repeated_id(Text)
  | bad_label(Text)
  | needs_parent(Text)
  | cited_alike(Text, Text)

pub OutlineError is Shown {
  fn text(self) -> Text {
    match self {
      :blank_name(level) => "level {level} needs a name and a plural"
      :bad_name(level) => "the name or plural of level {level} wouldn't read as one name"
      :repeated_name(level) =>
        "level {level} shares a name with an earlier one, so it has to be dotted or parenthesized"
      :unknown_level(id) => "the level of part \"{id}\" isn't one of the outline's levels"
      :repeated_id(id) => "two parts have the id \"{id}\""
      :bad_label(id) => "the label of part \"{id}\" is blank, or wouldn't read as one label"
      :needs_parent(id) => "part \"{id}\" is cited through its parent, and has none"
      :cited_alike(first, second) => "parts \"{first}\" and \"{second}\" would be cited alike"
    }
  }
}

// Inside the package, a part is known by its position in `parts`.
pub type Outline {
  pub readonly levels: List<Level>,
  pub readonly parts: List<Part>,
  internal readonly names: List<LevelName>,
  index: RowIndex,
  positions: Map<Text, Size>,
  // Each part's parent, and how its printed label looks.
  labels_in_use: Set<(Size?, Text)> = Set(),
  // The parts whose level and label come back deeper in their parent, as 2(1)'s do in 2(a)(1).
  echoed: Set<Size> = Set(),
  // The parts that have another's noun and number, though their first labels are of different
  // levels, and whose containers overlap. Only those tell Chapter 1's "Section 1.1" from that of an
  // Article 1 inside it.
  twins: Set<Size> = Set(),
  or_terms: OrTerms = OrTerms(),
}
  claim @names.size == @levels.size
  claim every part in @parts { 0 <= part.level < @levels.size }
  claim @index.is_of(@parts)
  claim every at, part in @parts { @positions.get(part.id) == at }
  claim every id, at in @positions { at < @parts.size and @parts[at].id == id }

// Checks and indexes an outline, whose parts are in the order of the document.
pub fn Outline.new(take levels: List<Level>, take parts: List<Part>) -> Outline fails OutlineError {
  claim if succeeds { result.levels == old levels and result.parts == old parts }
  claim terminates
  claim never panics

  names = level_names.of(levels)
  check_levels(levels, names)

  reserved = reserved_words(levels)
  var positions = Map<Text, Size>()
  for at, part in parts {
    if not 0 <= part.level < levels.size { fail :unknown_level(part.id) }
    if positions.has(part.id) { fail :repeated_id(part.id) }
    if not is_label(part.label, reserved) { fail :bad_label(part.id) }
    positions[part.id] = at
  }

  index = RowIndex.new(levels, parts)
  var outline = Outline { levels, parts, names, index, positions }
  cited = outline.check_citations(reserved)
  for citation, _ in cited { outline.or_terms.add(citation.labels) }
  for noun in extended_nouns(outline.names) { outline.or_terms.add(noun) }
  for at in 0..outline.parts.size {
    outline.labels_in_use.add((outline.parent(at), outline.seen_label(at)))
  }

  outline.echoed = outline.find_echoed()
  outline.twins = outline.find_twins(cited)
  outline
}

fn check_levels(levels: [Level], names: [LevelName]) fails OutlineError {
  proved require names.size == levels.size

  for at, level in levels {
    if names[at].nouns.has("") { fail :blank_name(at) }
    if [level.name, level.plural].any(appearance.is_disruptive) { fail :bad_name(at) }
    if names[at].nouns.any(noun => passes_for_citation(noun, names)) { fail :bad_name(at) }

    // "Clause 3" may hold "clause 3.1", but if both were bare numbers, "clause 1" could be either.
    if not level.numbering.is_attached() and names[at].namesakes.any(other => other < at) {
      fail :repeated_name(at)
    }
  }
}

// With a level called "part 1 of schedule", "part 1 of schedule 2" could be read in two ways.
fn passes_for_citation(noun: Str, names: [LevelName]) -> Bool {
  any_opening(names, start => goes_on_from(noun, start, names))
}

// Whether `noun` begins with the words `start`, and then has a joint or an exception. "Schedule of
// fees" is safe, since an "of" only ever follows a label.
fn goes_on_from(noun: Str, start: Str, names: [LevelName]) -> Bool {
  rest = "{noun.strip_prefix(start) else return false} "
  (rest[0] == ' ' or phrase_words.list_marks.has(rest[0]))
    and not rest.starts_with(" {phrase_words.of} ")
    and (joints.any(joint => rest.contains(joint)) or has_exception(rest, names))
}

// The nouns that go on from another, or from "this". With one called "part 1 or schedule", "part 1
// or schedule 2" could be read in two ways, but "term or condition 2" can't unless there are terms.
fn extended_nouns(names: [LevelName]) -> List<Text> {
  names.flat_map(name => [name.nouns[0], name.nouns[1]]).filter(noun => {
    any_opening(
      names,
      start => noun.starts_with("{start} ") and not noun.starts_with("{start} {phrase_words.of} "),
    )
  })
}

fn has_exception(words: Str, names: [LevelName]) -> Bool {
  words.contains(exception_start)
    and any_opening(names, opening => words.contains("{exception_start}{opening} "))
}

// The words that a phrase has besides its labels. Of a name such as "statement of work", the first
// and last are enough, since a label can't spell out the name, or either end of it, without one.
fn reserved_words(levels: [Level]) -> List<Text> {
  var reserved = copy phrase_words.reserved
  for level in levels {
    for name in [level.name, level.plural] {
      seen = appearance.visible(name).replace(comma, " ").replace(semicolon, " ")
      words = unicode.words(seen)
      for word in words.first_items(1) + words.last_items(1) { reserved.push_unique(word) }
    }
  }

  reserved
}

// A label may have several words, as "6 bis" does. But one such as "3 and 4", "article 2" or "3(a)"
// would be read as a reference to other parts.
fn is_label(given: Str, reserved: [Text]) -> Bool {
  label = appearance.visible(given)
  words = unicode.words(label)
  if words.is_empty() or unicode.trim(label) != label { return false }
  if appearance.is_disruptive(given) or label.find_in(phrase_words.marks) is not none {
    return false
  }

  words.size == 1
    or not words.any(word => reserved.any(other => unicode.equals_no_case(word, other)))
}

// Whether labels that are printed together spell a reserved word, with or without the prefix that
// may be dropped before a parenthesis. "Sections 1 and and" is no phrase, but "item (to)" and
// "Schedule TO" are plain enough.
fn spell_reserved_word(labels: Str, reserved: [Text]) -> Bool {
  labels.words().any(word => {
    reserved.any(other => word == other or (other.starts_with("(") and word.ends_with(other)))
  })
}

// All that a reader is told of a part that's cited in full. For "section 3(a) of article II",
// that's the position of the article, the level of sections, and "3(a)".
type Citation { container: Size?, noun_level: Int, labels: Text }

spec fn Citation.fits(self, outline: Outline) -> Bool {
  0 <= @noun_level < outline.levels.size
    and if @container is some(part) { part < outline.parts.size }
}

// Whether the citations and their parts are all in the outline.
spec fn Outline.are_citations(self, cited: Map<Citation, Size>) -> Bool {
  every citation, part in cited { citation.fits(self) and part < @parts.size }
}

// Comparing siblings' labels wouldn't be enough, since a label "3.1" is cited like a dotted "1" in
// "3". Returns the part that each citation is of.
fn Outline.check_citations(self, reserved: [Text]) -> Map<Citation, Size> fails OutlineError {
  claim if succeeds { @are_citations(result) }

  var citations = List<Citation>(), cited = Map<Citation, Size>()
  for at, part in @parts {
    invariant citations.size == at and every earlier in citations { earlier.fits(self) }
    invariant @are_citations(cited)

    label = @seen_label(at)
    citation = if part.level == 0 or @numbering(at) == :continuous {
      Citation { container: none, noun_level: part.level, labels: label }
    } else {
      parent = @parent(at) else fail :needs_parent(part.id)
      if @numbering(at).is_attached() {
        Citation {
          container: citations[parent].container,
          noun_level: @noun_level(@index.numbers[at].first, at),
          labels: citations[parent].labels + label,
        }
      } else {
        Citation { container: parent, noun_level: part.level, labels: label }
      }
    }

    if spell_reserved_word(citation.labels, reserved) { fail :bad_label(part.id) }
    for noun_level in @names[citation.noun_level].namesakes {
      if cited.get(Citation { ..citation, noun_level }) is some(earlier) {
        fail :cited_alike(@parts[earlier].id, part.id)
      }
    }

    cited[citation] = at
    citations.push(citation)
  }

  cited
}

fn Outline.find_twins(self, cited: Map<Citation, Size>) -> Set<Size> {
  proved require @are_citations(cited)

  var twins = Set<Size>()
  for citation, part in cited {
    if citation.container is none or not citation.labels.has('.') or citation.labels.has('(') {
      continue
    }

    // Tries the same words with each container that's further out, and then with none.
    var container = citation.container
    while container is some(inner) {
      decreases if container is some(row) { row + 1 } else { 0 }

      container = @parent(inner)
      for noun_level in @names[citation.noun_level].namesakes {
        if cited.get(Citation { ..citation, container, noun_level }) is some(other)
            and @parts[@index.numbers[other].first].level
              != @parts[@index.numbers[part].first].level {
          twins.extend([part, other])
        }
      }
    }
  }

  twins
}

// Only a part that skips a level can be echoed, and the echo is in a later sibling.
fn Outline.find_echoed(self) -> Set<Size> {
  var echoed = Set<Size>(), last_to_skip = Map<(Int, Text), Size>()
  for at, part in @parts {
    invariant every _, earlier in last_to_skip { earlier < at }

    parent = @parent(at) else continue
    skips_level = @parts[parent].level + 1 < part.level
    if not skips_level and last_to_skip.is_empty() { continue }

    key = (part.level, @seen_label(at))
    if last_to_skip.get(key) is some(earlier)
        and @parent(earlier) is some(outer)
        and @holds(outer, at) {
      echoed.add(earlier)
    }

    if skips_level { last_to_skip[key] = at }
  }

  echoed
}

// Returns the position in `parts` of the part that has this id.
pub fn Outline.find(self, id: Str) -> Size? {
  claim if result is some(at) {
    at < @parts.size and @parts[at].id == id
  } else {
    @parts.all(part => part.id != id)
  }

  claim every at, part in @parts {
    if part.id == id { result == at }
  }

  @positions.get(id)
}

internal fn Outline.parent(self, part: Size) -> Size? {
  proved require part < @parts.size
  claim is_parent(@parts, part, result)

  // The wording goes by parents, and the selection by what's within what. They agree, since the
  // parts around a part are just its parent and the parts around that.
  claim every outer in 0..part {
    is_within(@parts, part, outer) == (result is some(parent) and is_within(@parts, parent, outer))
  }

  @index.parents[part]
}

// The position just past the last of a part's descendants.
internal fn Outline.end(self, part: Size) -> Size {
  proved require part < @parts.size
  claim part < result <= @parts.size
  claim every row in 0..@parts.size { is_within(@parts, row, part) == (part <= row < result) }

  @index.ends[part]
}

// Whether a part says anything that its children don't. One with no children always does, even if
// it's only marked "Reserved", so that no range or parent can take it in unasked.
internal fn Outline.is_content(self, part: Size) -> Bool {
  proved require part < @parts.size
  claim result == says_something(@parts, part)

  @parts[part].has_own_text or @end(part) == part + 1
}

internal fn Outline.level(self, part: Size) -> read Level {
  proved require part < @parts.size

  @levels[@parts[part].level]
}

internal fn Outline.numbering(self, part: Size) -> Numbering {
  proved require part < @parts.size
  claim result == @levels[@parts[part].level].numbering

  @level(part).numbering
}

// A part's own label, with the punctuation that its level adds.
internal fn Outline.printed_label(self, part: Size) -> Text {
  proved require part < @parts.size

  structure.printed_label(@levels, @parts[part], @parent(part))
}

internal fn Outline.seen_label(self, part: Size) -> Text {
  proved require part < @parts.size

  structure.seen_label(@levels, @parts[part], @parent(part))
}

// The last part before any parenthesis in a citation that runs from `head` to `part`, as the 1 is
// in "2.1(a)". It's `head` if that's in parentheses itself.
fn Outline.last_bare_part(self, head: Size, part: Size) -> Size {
  proved require head < @parts.size and part < @parts.size
  claim result < @parts.size

  if @numbering(head) == :parenthesized { head } else { @index.numbers[part].last }
}

// The level whose name comes before a citation that runs from `head` to `part`. In "Section
// 2.1(a)", the head is Article 2.
internal fn Outline.noun_level(self, head: Size, part: Size) -> Int {
  proved require head < @parts.size and part < @parts.size
  claim 0 <= result < @levels.size

  level_names.noun_level(@names, @parts[head].level, @parts[@last_bare_part(head, part)].level)
}

// Whether a citation that runs from `head` to `part` begins with a twin's noun and number.
internal fn Outline.has_twin(self, head: Size, part: Size) -> Bool {
  proved require head < @parts.size and part < @parts.size

  @twins.has(@last_bare_part(head, part))
}

internal fn Outline.has_any_twins(self) -> Bool { not @twins.is_empty() }

// Whether citations with these two levels' nouns can be in one list. A label in parentheses is read
// as one of the same level as the label before it.
internal fn Outline.can_share_noun(self, level: Int, other: Int) -> Bool {
  proved require 0 <= level < @levels.size and 0 <= other < @levels.size

  level == other
    or (@names[level].nouns == @names[other].nouns
      and @levels[level].numbering != :parenthesized
      and @levels[other].numbering != :parenthesized)
}

// Whether a part or one of its siblings has `label` as its `seen_label`.
internal fn Outline.has_sibling_labeled(self, part: Size, label: Str) -> Bool {
  proved require part < @parts.size

  @labels_in_use.has((@parent(part), label))
}

// Whether a part that's directly in `part` has `label` as its `seen_label`.
internal fn Outline.has_child_labeled(self, part: Size, label: Str) -> Bool {
  @labels_in_use.has((part, label))
}

// Whether a deeper part in this one's parent has its level and label.
internal fn Outline.is_echoed(self, part: Size) -> Bool { @echoed.has(part) }

// Returns a label or a name that one of the phrase's "or"s could be taken to belong to.
pub fn find_or_term(outline: Outline, phrase: Phrase) -> Text? { outline.or_terms.find_in(phrase) }

// Whether `inner` is `outer` or is somewhere inside it.
internal fn Outline.holds(self, outer: Size, inner: Size) -> Bool {
  proved require outer < @parts.size
  claim result == is_within(@parts, inner, outer)

  outer <= inner < @end(outer)
}

// Whether a part of the first level is cited just as an inner one could be, as "rule (1)" is if
// rules have rules inside them.
internal fn Outline.top_looks_inner(self) -> Bool {
  proved require @levels.size > 0

  @levels[0].numbering == :parenthesized and @names[0].is_shared()
}
