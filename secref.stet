// Writes a set of places in a numbered outline as a compact phrase, such as "sections 3(a) through
// (c) and 5".

pub module

// A caller that says this proves it again. Its proof gives up if a `proved require` here calls code
// that has a guard, so those go by the rows alone. slow/strict_caller.sh is such a caller.
must not panic

import ./src/checks
import ./src/exception_links
import ./src/meaning {
  follow_their_parts, has_whole_ranges, is_asked_for, is_linked, is_needed, is_outermost, is_wanted,
  matches_link, names_each_once,
}
import ./src/or_terms
import ./src/outline as outlines
import ./src/phrase as phrases
import ./src/selection
import ./src/structure
import ./src/style as styles
import ./src/wording

pub type Level = structure.Level
pub type Numbering = structure.Numbering
pub type Outline = outlines.Outline
pub type OutlineError = checks.OutlineError
pub type Part = structure.Part

pub type Link = phrases.Link
pub type Phrase = phrases.Phrase
pub type Piece = phrases.Piece
pub type Role = phrases.Role

pub type Conjunction = styles.Conjunction
pub type RangeSize = styles.RangeSize
pub type RangeWord = styles.RangeWord
pub type Style = styles.Style

// The levels of a United States statute, as in "section 3(a)(1)(A)(i)(I)".
pub const statute_levels: List<Level> = [
  Level { name: "section", plural: "sections", numbering: :continuous },
  Level { name: "subsection", plural: "subsections", numbering: :parenthesized },
  Level { name: "paragraph", plural: "paragraphs", numbering: :parenthesized },
  Level { name: "subparagraph", plural: "subparagraphs", numbering: :parenthesized },
  Level { name: "clause", plural: "clauses", numbering: :parenthesized },
  Level { name: "subclause", plural: "subclauses", numbering: :parenthesized },
]

// `ambiguous_or` holds a label or a name, such as "3 or 4", that has an "or" of its own.
pub type PhraseError = no_targets | unknown_part(Text) | nothing_left | ambiguous_or(Text)

pub PhraseError is Shown {
  fn text(self) -> Text {
    match self {
      :no_targets => "a phrase needs at least one target"
      :unknown_part(id) => "no part has the id \"{id}\""
      :nothing_left => "all of the targets' content is left out"
      :ambiguous_or(term) =>
        "an \"or\" that joins parts couldn't be told from the one in \"{term}\""
    }
  }
}

// Writes a reference to the parts whose ids are `targets`, each with all that's inside it. They may
// be in any order, and may overlap. `place` is the id of the part whose text the phrase will stand
// in. Without one, the phrase reads the same from anywhere. The parts whose ids are in `left_out`
// are taken out of the targets, each with all that's inside it.
pub fn phrase(
  outline: Outline,
  targets: [Text],
  place: Str? = none,
  style: Style = Style {},
  left_out: [Text] = [],
) -> Phrase fails PhraseError {
  spec rows = outline.parts
  spec are_known = targets.all(id => has_id(outline, id))
    and left_out.all(id => has_id(outline, id))
    and (if place is some(id) { has_id(outline, id) })
  spec is_any_left = any row in 0..rows.size { is_wanted(outline, targets, left_out, row) }
  claim (succeeds or fails :ambiguous_or(_))
    == (not targets.is_empty() and are_known and is_any_left)
  claim if fails :ambiguous_or(_) { style.conjunction == :or }

  claim terminates
  claim never panics

  // The links, less those that are left out, cover all that's wanted and no other content.
  claim if succeeds {
    every row in 0..rows.size {
      if structure.says_something(rows, row) {
        (is_linked(outline, named(result), row) and not is_linked(outline, excepted(result), row))
          == is_wanted(outline, targets, left_out, row)
      }
    }
  }

  // An exception takes out only what the caller left out.
  claim if succeeds {
    every row in 0..rows.size {
      if structure.says_something(rows, row) and is_linked(outline, excepted(result), row) {
        is_asked_for(outline, targets, row) and is_asked_for(outline, left_out, row)
      }
    }
  }

  claim if succeeds { follow_their_parts(outline, phrases.cited(result.pieces)) }
  claim if succeeds {
    has_whole_ranges(outline, named(result)) and has_whole_ranges(outline, excepted(result))
  }

  // Nothing is named twice, or with nothing left of it, or if a part around it could have been.
  claim if succeeds {
    names_each_once(outline, named(result)) and names_each_once(outline, excepted(result))
  }

  claim if succeeds {
    every link in named(result) { is_needed(outline, targets, left_out, link) }
  }

  claim if succeeds {
    every link in excepted(result) { is_outermost(outline, left_out, link) }
  }

  // The links depend on no choice of style but the shortest range.
  claim if succeeds {
    phrases.cited(result.pieces) == links_of(outline, targets, left_out, style.shortest_range)
  }

  // Each label is that of the part that it links to, and "this" is only said of one that holds the
  // reader. A capital changes the first piece's text.
  claim if succeeds {
    every at, piece in result.pieces {
      (at == 0 and style.starts_sentence)
        or matches_link(
          outline,
          if place is some(id) { meaning.row_of(outline, id) } else { -1 },
          piece,
        )
    }
  }

  if targets.is_empty() { fail :no_targets }
  parts = targets.map(id => find(outline, id))
  position = place.map(id => find(outline, id))
  lost = left_out.map(id => find(outline, id))
  prove every row in 0..rows.size {
    selection.is_under(rows, parts, row) == is_asked_for(outline, targets, row)
  }

  prove parts == rows_of(outline, targets) and lost == rows_of(outline, left_out)

  chosen = selection.select(outline, parts, lost, style.shortest_range)
  if chosen.spans.is_empty() { fail :nothing_left }

  spec spans = chosen.spans
  proof selection.only_targets_are_covered(rows, parts, lost, spans)
  proof meaning.links_cover_spans(outline, spans)
  proof meaning.links_follow_spans(outline, spans)
  proof meaning.links_are_needed(outline, targets, left_out, parts, lost, spans)
  proof exception_links.links_match_selection(outline, left_out, lost, chosen)
  written = wording.write(outline, position, chosen, style)

  // With one part or range there's nothing to join, and the phrase is the same as with "and".
  if style.conjunction == :or
      and chosen.spans.size > 1
      and or_terms.find_clash(outline, written) is some(term) {
    fail :ambiguous_or(term)
  }

  written
}

fn find(outline: Outline, id: Str) -> Size fails PhraseError {
  outline.find(id) else fail :unknown_part(id)
}

spec fn has_id(outline: Outline, id: Str) -> Bool {
  any part in outline.parts { part.id == id }
}

// It's only used for ids that are known.
spec fn rows_of(outline: Outline, ids: [Text]) -> [Size] { ids.map(id => outline.find(id) else 0) }

spec fn links_of(
  outline: Outline,
  targets: [Text],
  left_out: [Text],
  shortest_range: Int,
) -> [Link] {
  chosen =
    selection.select(outline, rows_of(outline, targets), rows_of(outline, left_out), shortest_range)
  exception_links.with_left_out(
    outline,
    chosen.exceptions,
    meaning.links_for(outline.parts, chosen.spans),
  )
}

spec fn named(phrase: Phrase) -> [Link] { meaning.named(phrases.cited(phrase.pieces)) }

spec fn excepted(phrase: Phrase) -> [Link] { meaning.excepted(phrases.cited(phrase.pieces)) }
