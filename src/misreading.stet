// Decides whether a short form would send a reader to a rival. rivals.stet explains that term, and
// twins, echoes and namesakes. A phrase is kept from each in these ways:
//
// - A label in a list keeps more of its prefix, unless it `reads_in_place`.
// - An exception is cited in full, if one of its parts `has_rival_in_exception`.
// - A twin's container is never implied by its noun. See `Citation.implies_container`.
// - Groups get semicolons, if an "of" could be taken to reach another. See punctuation.stet.

import unicode
import ./appearance
import ./citing { Citation, Labels, are_rows, last_citation }
import ./outline { Outline }

// Whether a reader who meets `part`'s label after `previous` is sure to put it in place of the
// label at `at`, and of no other.
pub fn reads_in_place(outline: Outline, previous: Labels, at: Size, part: Size) -> Bool {
  proved require are_rows(outline, previous) and at < previous.size and part < outline.parts.size

  // A bare number always starts a citation afresh.
  if outline.numbering(part) != :parenthesized { return at == 0 }
  if outline.parts[previous[at]].level != outline.parts[part].level { return false }

  // After "3(h)(1)(A)", "(i)" would be a clause of (A) if it has one.
  label = outline.seen_label(part)
  before = previous[previous.size - 1]
  if outline.rivals.has_label_in(before, label) { return false }

  // After "rules 1.2(a)", "(b)" could be a rule of the first level.
  if outline.top_looks_inner()
      and outline.numbering(previous[0]) != :parenthesized
      and has_rival_at_top(outline, outline.noun_level(previous[0], before), label) {
    return false
  }

  for index, other in previous {
    if index == at { continue }

    // After "3(u)(1)(A)(iv)", "(v)" is no use if there's both a clause (v) and a subsection (v).
    if outline.rivals.has_label_in(outline.parent(other), label) { return false }

    // Even if there's no clause (v), it's where the reader would look.
    if index > at and are_of_one_series(outline, other, part) { return false }
  }

  true
}

// Whether the noun of `level`, with `label`, also fits a part that has no parent.
fn has_rival_at_top(outline: Outline, level: Int, label: Str) -> Bool {
  proved require 0 <= level < outline.levels.size

  outline.names[level].is_name_of(0) and outline.rivals.has_label_at_top(label)
}

// Whether two parts' labels could be from one run of labels, as "(iv)" and "(v)" could.
fn are_of_one_series(outline: Outline, a: Size, b: Size) -> Bool {
  proved require a < outline.parts.size and b < outline.parts.size

  outline.numbering(a) == outline.numbering(b)
    and series(outline.parts[a].label) == series(outline.parts[b].label)
}

// Roman numerals can't be told from letters, so they're in the same series.
type Series = digits | capitals | other

fn series(label: Str) -> Series {
  initial = appearance.visible(label).first_chars(1).char_list()
  if initial.any(unicode.is_digit) {
    :digits
  } else if initial.any(unicode.is_upper) {
    :capitals
  } else {
    :other
  }
}

// Whether `part` could be taken for another in the exception of `whole`, which has no "of this" to
// tell them apart.
pub fn has_rival_in_exception(outline: Outline, whole: Size, part: Size) -> Bool {
  proved require whole < outline.parts.size and part < outline.parts.size

  if is_cited_through_echoed_child(outline, whole, part) { return true }

  // The other two kinds only matter where a container goes unsaid.
  last = last_citation(outline, whole, part)
  last.container is not none
    and (last.has_twin(outline) or has_namesake_rival(outline, whole, last))
}

// In "section 2 (other than paragraph (1))", the paragraph could be 2(a)(1) as well as 2(1). This
// holds even if `whole` shares its name, and so is named after an "of".
fn is_cited_through_echoed_child(outline: Outline, whole: Size, part: Size) -> Bool {
  proved require whole < outline.parts.size and part < outline.parts.size

  citation = last_citation(outline, whole, part, inside: whole)
  citation.container == whole and outline.rivals.has_echo(citation.labels[0])
}

// In "item (a) (other than rule (1))", the rule could be one of the first level.
fn has_namesake_rival(outline: Outline, whole: Size, citation: Citation) -> Bool {
  proved require whole < outline.parts.size and citation.fits(outline)

  head = citation.labels[0]
  level = outline.parts[head].level
  name = outline.names[level]
  if outline.numbering(head) != :parenthesized or not name.is_shared() { return false }

  // A reader might look at the first level, directly in `whole`, or at a part that holds it.
  label = outline.seen_label(head)
  if has_rival_at_top(outline, level, label) { return true }
  if citation.container != whole and outline.rivals.has_label_in(whole, label) { return true }

  var next: Size? = whole
  while next is some(outer) {
    decreases if next is some(row) { row + 1 } else { 0 }

    if outer != head
        and name.is_name_of(outline.parts[outer].level)
        and outline.seen_label(outer) == label {
      return true
    }

    next = outline.parent(outer)
  }

  false
}
