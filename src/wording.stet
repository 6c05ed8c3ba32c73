// Puts the chosen parts and ranges into words.

import ./citing { Labels, are_rows, cite, is_here, last_citation }
import ./exception_links { with_left_out }
import ./grouping { Group, group_links, item_links, make_groups, named_part }
import ./meaning { link_to, links_for, matches_link }
import ./misreading { has_rival_in_exception }
import ./outline { Outline }
import ./phrase { Link, Phrase, Piece, Role, cited, cited_link }
import ./phrase_words
import ./selection { Selection, Span }
import ./structure { is_within }
import ./style { Style }

spec fn all_match(outline: Outline, place: Size?, pieces: [Piece]) -> Bool {
  every piece in pieces { matches_link(outline, place else -1, piece) }
}

// Whether each exception's spans are rows of the outline that come after its part.
spec fn are_inside(outline: Outline, exceptions: Map<Size, List<Span>>) -> Bool {
  every part, lost in exceptions {
    every span in lost { part < span.first <= span.last < outline.parts.size }
  }
}

// What's done about "of this section", for a container that holds the place. It's `implied` by the
// noun, or else `unsaid` because it's in an exception.
type OfThis = said | implied | unsaid

// `place` is the part that the phrase will stand in.
pub fn write(outline: Outline, place: Size?, selection: Selection, style: Style) -> Phrase {
  proved require every span in selection.spans { span.first <= span.last < outline.parts.size }
  proved require are_inside(outline, selection.exceptions)
  claim cited(result.pieces)
    == with_left_out(outline, selection.exceptions, links_for(outline.parts, selection.spans))

  claim every at, piece in result.pieces {
    (at == 0 and style.starts_sentence) or matches_link(outline, place else -1, piece)
  }

  var phrase = write_spans(outline, place, selection.spans, style)
  proof exception_links.no_exceptions_add_nothing(
    outline,
    selection.exceptions,
    cited(phrase.pieces),
  )
  if not selection.exceptions.is_empty() {
    phrase = with_exceptions(outline, place, phrase, selection.exceptions, style)
  }

  if style.starts_sentence { phrase.capitalize() }
  phrase
}

// The exceptions go into a finished phrase, so they can't change how the rest of it reads.
fn with_exceptions(
  outline: Outline,
  place: Size?,
  plain: Phrase,
  exceptions: Map<Size, List<Span>>,
  style: Style,
) -> Phrase {
  proved require are_inside(outline, exceptions)
  claim cited(result.pieces) == with_left_out(outline, exceptions, cited(plain.pieces))
  claim if all_match(outline, place, plain.pieces) { all_match(outline, place, result.pieces) }

  // Every part that an exception names is left out, and not just one of them.
  exception_style = Style { ..style, conjunction: :and }

  var phrase = Phrase {}
  for at, piece in plain.pieces {
    invariant cited(phrase.pieces) == with_left_out(outline, exceptions, cited(plain.pieces[..at]))
    invariant if all_match(outline, place, plain.pieces) {
      all_match(outline, place, phrase.pieces)
    }

    link = piece.link else {
      phrase.add_words(piece.text)
      continue
    }

    phrase.add_label(piece.text, link)
    if link.role == :single
        and outline.find(link.id) is some(part)
        and exceptions.get(part) is some(lost) {
      exception = write_exception(outline, place, part, lost, exception_style)
      proof exception_links.copies_match(outline, place else -1, exception.pieces)
      phrase.add_exception(exception)
    }
  }

  phrase
}

// Writes what follows "other than", for the spans that `part` loses.
fn write_exception(
  outline: Outline,
  place: Size?,
  part: Size,
  lost: [Span],
  style: Style,
) -> Phrase {
  proved require every span in lost { part < span.first <= span.last < outline.parts.size }
  claim never panics
  claim cited(result.pieces) == links_for(outline.parts, lost)
  claim all_match(outline, place, result.pieces)

  var phrase = Phrase {}
  if lost is [span] and span.first == span.last and is_here(outline, place, span.first) {
    write_this(edit phrase, outline, span.first, :single)
    return phrase
  }

  // The reader may not be at `from`, so nothing is called "this". With none, citations are in full.
  from: Size? = if lost.any(span => has_rival_in_exception(outline, part, span.first)) {
    none
  } else {
    part
  }

  groups = make_groups(outline, from, lost)
  has_semicolons =
    needs_semicolons(outline, from, groups, :unsaid) or could_reach_back(outline, from, groups)

  for at, group in groups {
    invariant cited(phrase.pieces) == group_links(outline.parts, groups[..at])
    invariant all_match(outline, place, phrase.pieces)

    if at > 0 {
      phrase.add_words(separator(at, groups.size, has_semicolons, style))
    }

    write_items(edit phrase, outline, group, style)
    write_containers(edit phrase, outline, from, group, :unsaid)
  }

  phrase
}

fn write_spans(outline: Outline, place: Size?, spans: [Span], style: Style) -> Phrase {
  proved require every span in spans { span.first <= span.last < outline.parts.size }
  claim never panics
  claim cited(result.pieces) == links_for(outline.parts, spans)
  claim all_match(outline, place, result.pieces)

  groups = make_groups(outline, place, spans)

  // In "section 2 and subsection (b)", the subsection would seem to be section 2's.
  is_implied = not style.always_says_this
    and groups.count(group => just_here(outline, place, group) is none) == 1
    and groups.all(group => implies_container(outline, place, group))
  of_this: OfThis = if is_implied { :implied } else { :said }
  has_semicolons = needs_semicolons(outline, place, groups, of_this)

  var phrase = Phrase {}
  for at, group in groups {
    // The phrase so far has the links of the groups so far.
    invariant cited(phrase.pieces) == group_links(outline.parts, groups[..at])
    invariant all_match(outline, place, phrase.pieces)

    if at > 0 {
      phrase.add_words(separator(at, groups.size, has_semicolons, style))
    }

    write_group(edit phrase, outline, place, group, style, of_this)
  }

  phrase
}

// Returns the group's part if it has just one, and that can be called "this section" or the like.
// In a list or a range a part keeps its label, which is shorter than breaking the list around it.
fn just_here(outline: Outline, place: Size?, group: Group) -> Size? {
  proved require group.fits(outline)
  claim if result is some(here) { is_within(outline.parts, place else -1, here) }
  claim if group.is_sound() and result is some(here) {
    item_links(outline.parts, group.items) == [link_to(outline.parts, here, :single)]
  }

  part = named_part(group.latest)
  if not group.names_several() and is_here(outline, place, part) { part } else { none }
}

// Whether the group would be understood without any "of this section", or the like.
fn implies_container(outline: Outline, place: Size?, group: Group) -> Bool {
  proved require group.fits(outline)

  if group.container is none or just_here(outline, place, group) is not none { return true }
  group.items.all(
    item => last_citation(outline, place, named_part(item.first)).implies_container(outline)
  )
}

fn needs_semicolons(outline: Outline, place: Size?, groups: [Group], of_this: OfThis) -> Bool {
  proved require every group in groups { group.fits(outline) }

  // Commas between three groups would be lost among the commas and the "and" inside one.
  (groups.size > 2 and groups.any(group => group.items.size > 1))
    or could_regroup(outline, place, groups, of_this)
}

// Whether an "of" in one group could be taken to reach another, if no semicolon stood between them.
// This goes by levels and not by labels, since a reader can't tell which parts there are.
fn could_regroup(outline: Outline, place: Size?, groups: [Group], of_this: OfThis) -> Bool {
  proved require every group in groups { group.fits(outline) }

  // Whether an earlier group is cited just as a part inside a container could be.
  var follows_inner = false
  for at, group in groups {
    if just_here(outline, place, group) is not none { continue }
    if group.container is some(container)
        and not (of_this == :unsaid and is_here(outline, place, container)) {
      // "Section 1 of article I and article II" could be section 1 of each. But with no "of",
      // "Section 1.1 and this Article" is as plain as "Article 1 and this Article".
      has_of = of_this == :said or not is_here(outline, place, container)
      level = if has_of { group.level } else { outline.parts[group.latest[0]].level }
      if groups.get(at + 1) is some(next) and could_hold(outline, next, level) { return true }

      // In "rule (1) and item (a) of this part", the rule could be one that's inside the part.
      if follows_inner { return true }
    }

    follows_inner = follows_inner
      or outline.top_looks_inner()
      or names_twin_without_container(outline, place, group)
  }

  false
}

// In "Section 1.1 and Chapter 2 of Title B", the section could be a twin that's in the title.
fn names_twin_without_container(outline: Outline, place: Size?, group: Group) -> Bool {
  proved require group.fits(outline)

  outline.rivals.has_any_twins() and group.items.any(item => {
    citation = last_citation(outline, place, named_part(item.first))
    citation.container is none and citation.has_twin(outline)
  })
}

// Whether an "of" in an exception could be taken for an earlier group's, which was left unsaid. In
// "section 1 and section 2 of article I", the first section would seem to be the article's too.
fn could_reach_back(outline: Outline, from: Size?, groups: [Group]) -> Bool {
  proved require every group in groups { group.fits(outline) }

  // The deepest level that could be meant by a noun whose container was left unsaid.
  var deepest = 0
  for group in groups {
    part = named_part(group.latest)
    last = last_citation(outline, from, part)
    outermost = named_part(last.labels)
    if outermost != part and outline.parts[outermost].level < deepest { return true }
    if last.container is not none {
      deepest = max(deepest, outline.names[last.noun_level(outline)].deepest_namesake)
    }
  }

  false
}

// Whether one of `outer`'s parts could hold something that's called by the name of `level`, or
// of a level above it.
fn could_hold(outline: Outline, outer: Group, level: Int) -> Bool {
  proved require outer.fits(outline) and 0 <= level < outline.levels.size

  deepest = outline.names[level].deepest_namesake
  outer.items.any(item => outline.parts[named_part(item.first)].level < deepest)
}

// What comes before the entry at `at`, in a list of `count`.
fn separator(at: Int, count: Int, has_semicolons: Bool, style: Style) -> Text {
  mark = if has_semicolons { phrase_words.semicolon } else { phrase_words.comma }
  if at < count - 1 { return "{mark} " }

  conjunction = phrase_words.for_conjunction(style.conjunction)
  has_mark = has_semicolons or (count > 2 and style.has_serial_comma)
  if has_mark { "{mark} {conjunction} " } else { " {conjunction} " }
}

fn write_group(
  edit phrase: Phrase,
  outline: Outline,
  place: Size?,
  group: Group,
  style: Style,
  of_this: OfThis,
) {
  proved require group.is_sound() and group.fits(outline)
  claim cited(phrase.pieces) == cited(old phrase.pieces) + item_links(outline.parts, group.items)
  claim if all_match(outline, place, old phrase.pieces) { all_match(outline, place, phrase.pieces) }

  if just_here(outline, place, group) is some(part) {
    write_this(edit phrase, outline, part, :single)
  } else {
    write_items(edit phrase, outline, group, style)
    write_containers(edit phrase, outline, place, group, of_this)
  }
}

fn write_items(edit phrase: Phrase, outline: Outline, group: Group, style: Style) {
  proved require group.fits(outline)
  claim cited(phrase.pieces) == cited(old phrase.pieces) + item_links(outline.parts, group.items)
  claim every place: Size? {
    if all_match(outline, place, old phrase.pieces) { all_match(outline, place, phrase.pieces) }
  }

  level = outline.levels[group.level]
  phrase.add_words("{if group.is_plural(style.conjunction) { level.plural } else { level.name }} ")

  for at, item in group.items {
    invariant cited(phrase.pieces)
      == cited(old phrase.pieces) + item_links(outline.parts, group.items[..at])
    invariant every place: Size? {
      if all_match(outline, place, old phrase.pieces) { all_match(outline, place, phrase.pieces) }
    }

    if at > 0 {
      phrase.add_words(separator(at, group.items.size, has_semicolons: false, style: style))
    }

    if item.last is some(last) {
      write_labels(edit phrase, outline, item.first, :range_start)
      phrase.add_words(" {phrase_words.for_range(style.range_word)} ")
      write_labels(edit phrase, outline, last, :range_end)
    } else {
      write_labels(edit phrase, outline, item.first, :single)
    }
  }
}

// A container may need one of its own, as in "of article II of part 1".
fn write_containers(
  edit phrase: Phrase,
  outline: Outline,
  place: Size?,
  group: Group,
  of_this: OfThis,
) {
  proved require group.fits(outline)
  claim cited(phrase.pieces) == cited(old phrase.pieces)

  // If nothing is called "this", it doesn't matter where the reader really is.
  claim every reader: Size? {
    if (reader == place or of_this == :unsaid) and all_match(outline, reader, old phrase.pieces) {
      all_match(outline, reader, phrase.pieces)
    }
  }

  var next = group.container
  while next is some(container) {
    invariant every reader: Size? {
      if all_match(outline, reader, old phrase.pieces) { all_match(outline, reader, phrase.pieces) }
    }

    decreases if next is some(row) { row + 1 } else { 0 }

    if is_here(outline, place, container) {
      if of_this == :said {
        phrase.add_words(" {phrase_words.of} ")
        write_this(edit phrase, outline, container, :container)
      }

      return
    }

    citation = cite(outline, place, container)
    phrase.add_words(" {phrase_words.of} {outline.levels[citation.noun_level(outline)].name} ")
    write_labels(edit phrase, outline, citation.labels, :container)
    next = citation.container
  }
}

fn write_this(edit phrase: Phrase, outline: Outline, part: Size, role: Role) {
  proved require part < outline.parts.size
  claim cited(phrase.pieces)
    == cited(old phrase.pieces) + cited_link(link_to(outline.parts, part, role))
  claim every place: Size? {
    if is_within(outline.parts, place else -1, part)
        and all_match(outline, place, old phrase.pieces) {
      all_match(outline, place, phrase.pieces)
    }
  }

  phrase.add_label("{phrase_words.this} {outline.level(part).name}", Link {
    id: outline.parts[part].id,
    role,
  })
}

fn write_labels(edit phrase: Phrase, outline: Outline, labels: Labels, role: Role) {
  proved require are_rows(outline, labels)
  claim cited(phrase.pieces)
    == cited(old phrase.pieces) + cited_link(link_to(outline.parts, named_part(labels), role))
  claim every place: Size? {
    if all_match(outline, place, old phrase.pieces) { all_match(outline, place, phrase.pieces) }
  }

  text = labels.map(part => outline.printed_label(part)).join("")
  phrase.add_label(text, Link { id: outline.parts[named_part(labels)].id, role })
}
