// Decides what stands between the entries of a list, whether they're labels or groups.

import ./citing { is_here, last_citation }
import ./grouping { Group, named_part }
import ./outline { Outline }
import ./passage { Passage }
import ./phrase_words
import ./style { Style }

// What comes before the entry at `at`, in a list of `count`.
pub fn separator(at: Size, count: Size, has_semicolons: Bool, style: Style) -> Text {
  mark = if has_semicolons { phrase_words.semicolon } else { phrase_words.comma }
  if at < count - 1 { return "{mark} " }

  conjunction = phrase_words.for_conjunction(style.conjunction)
  has_mark = has_semicolons or (count > 2 and style.has_serial_comma)
  if has_mark { "{mark} {conjunction} " } else { " {conjunction} " }
}

// Whether a passage's groups are set apart by semicolons.
pub fn needs_semicolons(outline: Outline, passage: Passage) -> Bool {
  proved require passage.fits(outline)

  // Commas between three groups would be lost among the commas and the "and" inside one.
  (passage.groups.size > 2 and passage.groups.any(group => group.items.size > 1))
    or could_regroup(outline, passage)
    or (passage.is_exception() and could_reach_back(outline, passage))
}

// Whether an "of" in one group could be taken to reach another, if no semicolon stood between them.
// This goes by levels and not by labels, since a reader can't tell which parts there are.
fn could_regroup(outline: Outline, passage: Passage) -> Bool {
  proved require passage.fits(outline)

  // Whether an earlier group is cited just as a part inside a container could be.
  var follows_inner = false
  for at, group in passage.groups {
    if passage.called_this(outline, group) is not none { continue }
    if group.container is some(container)
        and not (passage.is_exception() and is_here(outline, passage.origin, container)) {
      // "Section 1 of article I and article II" could be section 1 of each. But with no "of",
      // "Section 1.1 and this Article" is as plain as "Article 1 and this Article".
      has_of = passage.of_this == :said or not is_here(outline, passage.origin, container)
      level = if has_of { group.level } else { outline.parts[group.latest[0]].level }
      if passage.groups.get(at + 1) is some(next) and could_hold(outline, next, level) {
        return true
      }

      // In "rule (1) and item (a) of this part", the rule could be one that's inside the part.
      if follows_inner { return true }
    }

    follows_inner = follows_inner
      or outline.top_looks_inner()
      or names_twin_without_container(outline, passage.origin, group)
  }

  false
}

// Whether one of `outer`'s parts could hold something that's called by the name of `level`, or
// of a level above it.
fn could_hold(outline: Outline, outer: Group, level: Int) -> Bool {
  proved require outer.fits(outline) and 0 <= level < outline.levels.size

  deepest = outline.names[level].deepest_namesake
  outer.items.any(item => outline.parts[named_part(item.first)].level < deepest)
}

// In "Section 1.1 and Chapter 2 of Title B", the section could be a twin that's in the title.
fn names_twin_without_container(outline: Outline, origin: Size?, group: Group) -> Bool {
  proved require group.fits(outline)

  outline.rivals.has_any_twins() and group.items.any(item => {
    citation = last_citation(outline, origin, named_part(item.first))
    citation.container is none and citation.has_twin(outline)
  })
}

// Whether an "of" in an exception could be taken for an earlier group's, which was left unsaid. In
// "section 1 and section 2 of article I", the first section would seem to be the article's too.
fn could_reach_back(outline: Outline, exception: Passage) -> Bool {
  proved require exception.fits(outline)

  // The deepest level that could be meant by a noun whose container was left unsaid.
  var deepest = 0
  for group in exception.groups {
    part = named_part(group.latest)
    last = last_citation(outline, exception.origin, part)
    outermost = named_part(last.labels)
    if outermost != part and outline.parts[outermost].level < deepest { return true }
    if last.container is not none {
      deepest = max(deepest, outline.names[last.noun_level(outline)].deepest_namesake)
    }
  }

  false
}
