// Refuses an outline whose names, labels or citations could be misread. `Outline.new` checks the
// levels, then the parts, and then their citations, and fails with the first fault that it finds.

import unicode
import ./appearance
import ./full_citation { FullCitation, are_cited }
import ./level_names { LevelName, any_opening }
import ./phrase_words { comma, exception_start, joints, semicolon }
import ./structure { Level, Part, RowIndex, have_levels }

// A case about a level holds its index, and one about a part holds its id.
pub type OutlineError =
  | blank_name(Int)
  | bad_name(Int)
  | repeated_name(Int)
  | unknown_level(Text)
  | repeated_id(Text)
  | bad_label(Text)
  | needs_parent(Text)
  | cited_alike(Text, Text)

pub OutlineError is Shown {
  fn text(self) -> Text {
    match self {
      :blank_name(level) => "level {level} needs a name and a plural"
      :bad_name(level) => "the name or plural of level {level} wouldn't read as one name"
      :repeated_name(level) =>
        "level {level} shares a name with an earlier one, so it has to be dotted or parenthesized"
      :unknown_level(id) => "the level of part \"{id}\" isn't one of the outline's levels"
      :repeated_id(id) => "two parts have the id \"{id}\""
      :bad_label(id) => "the label of part \"{id}\" is blank, or wouldn't read as one label"
      :needs_parent(id) => "part \"{id}\" is cited through its parent, and has none"
      :cited_alike(first, second) => "parts \"{first}\" and \"{second}\" would be cited alike"
    }
  }
}

pub fn check_levels(levels: [Level], names: [LevelName]) fails OutlineError {
  proved require names.size == levels.size

  for at, level in levels {
    if names[at].nouns.has("") { fail :blank_name(at) }
    if [level.name, level.plural].any(appearance.is_disruptive) { fail :bad_name(at) }
    if names[at].nouns.any(noun => passes_for_citation(noun, names)) { fail :bad_name(at) }

    // "Clause 3" may hold "clause 3.1", but if both were bare numbers, "clause 1" could be either.
    if not level.numbering.is_attached() and names[at].namesakes.any(other => other < at) {
      fail :repeated_name(at)
    }
  }
}

// With a level called "part 1 of schedule", "part 1 of schedule 2" could be read in two ways.
fn passes_for_citation(noun: Str, names: [LevelName]) -> Bool {
  any_opening(names, start => start.size < noun.size and goes_on_from(noun, start, names))
}

// Whether `noun` begins with the words `start`, and then has a joint or an exception. "Schedule of
// fees" is safe, since an "of" only ever follows a label.
fn goes_on_from(noun: Str, start: Str, names: [LevelName]) -> Bool {
  rest = "{noun.strip_prefix(start) else return false} "
  (rest[0] == ' ' or phrase_words.list_marks.has(rest[0]))
    and not rest.starts_with(" {phrase_words.of} ")
    and (joints.any(joint => rest.contains(joint)) or has_exception(rest, names))
}

fn has_exception(words: Str, names: [LevelName]) -> Bool {
  words.contains(exception_start)
    and any_opening(names, opening => words.contains("{exception_start}{opening} "))
}

// The words that a phrase has besides its labels. Of a name such as "statement of work", the first
// and last are enough, since a label can't spell out the name, or either end of it, without one.
pub fn reserved_words(levels: [Level]) -> List<Text> {
  var reserved = copy phrase_words.reserved
  for level in levels {
    for name in [level.name, level.plural] {
      seen = appearance.visible(name).replace(comma, " ").replace(semicolon, " ")
      words = unicode.words(seen)
      for word in words.first_items(1) + words.last_items(1) { reserved.push_unique(word) }
    }
  }

  reserved
}

// Returns the position of the part that has each id.
pub fn check_parts(levels: [Level], parts: [Part], reserved: [Text]) -> Map<Text, Size>
    fails OutlineError {
  claim if succeeds { have_levels(parts, levels) }
  claim if succeeds {
    (every at, part in parts { result.get(part.id) == at })
      and every id, at in result { at < parts.size and parts[at].id == id }
  }

  var positions = Map<Text, Size>()
  for at, part in parts {
    if not 0 <= part.level < levels.size { fail :unknown_level(part.id) }
    if positions.has(part.id) { fail :repeated_id(part.id) }
    if not is_label(part.label, reserved) { fail :bad_label(part.id) }
    positions[part.id] = at
  }

  positions
}

// A label may have several words, as "6 bis" does. But one such as "3 and 4", "article 2" or "3(a)"
// would be read as a reference to other parts.
fn is_label(given: Str, reserved: [Text]) -> Bool {
  label = appearance.visible(given)
  words = unicode.words(label)
  if words.is_empty() or unicode.trim(label) != label { return false }
  if appearance.is_disruptive(given) or label.find_in(phrase_words.marks) is not none {
    return false
  }

  words.size == 1
    or not words.any(word => reserved.any(other => unicode.equals_no_case(word, other)))
}

// Comparing siblings' labels wouldn't be enough, since a label "3.1" is cited like a dotted "1" in
// "3". Returns the part that each citation is of.
pub fn check_citations(
  levels: [Level],
  names: [LevelName],
  parts: [Part],
  index: RowIndex,
  reserved: [Text],
) -> Map<FullCitation, Size> fails OutlineError {
  proved require names.size == levels.size and have_levels(parts, levels) and index.is_of(parts)
  claim if succeeds { are_cited(names, parts, result) }

  var citations = List<FullCitation>(), cited = Map<FullCitation, Size>()
  for at, part in parts {
    invariant are_cited(names, parts, cited)

    if part.level > 0
        and levels[part.level].numbering != :continuous
        and index.parents[at] is none {
      fail :needs_parent(part.id)
    }

    citation = full_citation.after(citations, levels, names, parts, index)
    if spell_reserved_word(citation.labels, reserved) { fail :bad_label(part.id) }
    for noun_level in names[citation.noun_level].namesakes {
      if cited.get(FullCitation { ..citation, noun_level }) is some(earlier) {
        fail :cited_alike(parts[earlier].id, part.id)
      }
    }

    cited[citation] = at
    citations.push(citation)
  }

  cited
}

// Whether labels that are printed together spell a reserved word, with or without the prefix that
// may be dropped before a parenthesis. "Sections 1 and and" is no phrase, but "item (to)" and
// "Schedule TO" are plain enough.
fn spell_reserved_word(labels: Str, reserved: [Text]) -> Bool {
  labels.words().any(word => {
    reserved.any(other => word == other or (other.starts_with("(") and word.ends_with(other)))
  })
}
