// Prints the chosen parts and ranges. grouping.stet says which share a noun, passage.stet what goes
// unsaid, and punctuation.stet what stands between them. `place` is always where the reader is.

import ./citing { Labels, are_rows, cite, is_here }
import ./exception_links { with_left_out }
import ./grouping { Group, group_links, item_links, named_part }
import ./meaning { link_to, links_for, matches_link }
import ./outline { Outline }
import ./passage { Passage }
import ./phrase { Link, Phrase, Piece, Role, cited, cited_link }
import ./phrase_words
import ./punctuation { needs_semicolons, separator }
import ./selection { Selection, Span }
import ./structure { is_within }
import ./style { Style }

spec fn all_match(outline: Outline, place: Size?, pieces: [Piece]) -> Bool {
  every piece in pieces { matches_link(outline, place else -1, piece) }
}

// Whether each exception's spans are rows of the outline that come after its part.
spec fn are_inside(outline: Outline, exceptions: Map<Size, List<Span>>) -> Bool {
  every part, lost in exceptions {
    every span in lost { part < span.first <= span.last < outline.parts.size }
  }
}

// `place` is the part that the phrase will stand in.
pub fn write(outline: Outline, place: Size?, selection: Selection, style: Style) -> Phrase {
  proved require every span in selection.spans { span.first <= span.last < outline.parts.size }
  proved require are_inside(outline, selection.exceptions)
  claim cited(result.pieces)
    == with_left_out(outline, selection.exceptions, links_for(outline.parts, selection.spans))

  claim every at, piece in result.pieces {
    (at == 0 and style.starts_sentence) or matches_link(outline, place else -1, piece)
  }

  var phrase = write_spans(outline, place, selection.spans, style)
  proof exception_links.no_exceptions_add_nothing(
    outline,
    selection.exceptions,
    cited(phrase.pieces),
  )
  if not selection.exceptions.is_empty() {
    phrase = with_exceptions(outline, place, phrase, selection.exceptions, style)
  }

  if style.starts_sentence { phrase.capitalize() }
  phrase
}

// The exceptions go into a finished phrase, so they can't change how the rest of it reads.
fn with_exceptions(
  outline: Outline,
  place: Size?,
  plain: Phrase,
  exceptions: Map<Size, List<Span>>,
  style: Style,
) -> Phrase {
  proved require are_inside(outline, exceptions)
  claim cited(result.pieces) == with_left_out(outline, exceptions, cited(plain.pieces))
  claim if all_match(outline, place, plain.pieces) { all_match(outline, place, result.pieces) }

  // Every part that an exception names is left out, and not just one of them.
  exception_style = Style { ..style, conjunction: :and }

  var phrase = Phrase {}
  for at, piece in plain.pieces {
    invariant cited(phrase.pieces) == with_left_out(outline, exceptions, cited(plain.pieces[..at]))
    invariant if all_match(outline, place, plain.pieces) {
      all_match(outline, place, phrase.pieces)
    }

    link = piece.link else {
      phrase.add_words(piece.text)
      continue
    }

    phrase.add_label(piece.text, link)
    if link.role == :single
        and outline.find(link.id) is some(part)
        and exceptions.get(part) is some(lost) {
      exception = write_exception(outline, place, part, lost, exception_style)
      proof exception_links.copies_match(outline, place else -1, exception.pieces)
      phrase.add_exception(exception)
    }
  }

  phrase
}

// Writes what follows "other than", for the spans that `whole` loses.
fn write_exception(
  outline: Outline,
  place: Size?,
  whole: Size,
  lost: [Span],
  style: Style,
) -> Phrase {
  proved require every span in lost { whole < span.first <= span.last < outline.parts.size }
  claim never panics
  claim cited(result.pieces) == links_for(outline.parts, lost)
  claim all_match(outline, place, result.pieces)

  // This is all that the reader's place can change in an exception.
  if lost is [span] and span.first == span.last and is_here(outline, place, span.first) {
    var phrase = Phrase {}
    write_this(edit phrase, outline, span.first, :single)
    return phrase
  }

  write_passage(outline, Passage.for_exception(outline, whole, lost), style)
}

fn write_spans(outline: Outline, place: Size?, spans: [Span], style: Style) -> Phrase {
  proved require every span in spans { span.first <= span.last < outline.parts.size }
  claim never panics
  claim cited(result.pieces) == links_for(outline.parts, spans)
  claim all_match(outline, place, result.pieces)

  write_passage(outline, Passage.for_phrase(outline, place, spans, style), style)
}

fn write_passage(outline: Outline, passage: Passage, style: Style) -> Phrase {
  proved require passage.fits(outline)
  claim cited(result.pieces) == group_links(outline.parts, passage.groups)
  claim every place: Size? {
    if passage.is_read_from(place) { all_match(outline, place, result.pieces) }
  }

  has_semicolons = needs_semicolons(outline, passage)

  var phrase = Phrase {}
  for at, group in passage.groups {
    // The phrase so far has the links of the groups so far.
    invariant cited(phrase.pieces) == group_links(outline.parts, passage.groups[..at])
    invariant every place: Size? {
      if passage.is_read_from(place) { all_match(outline, place, phrase.pieces) }
    }

    if at > 0 {
      phrase.add_words(separator(at, passage.groups.size, has_semicolons, style))
    }

    write_group(edit phrase, outline, passage, group, style)
  }

  phrase
}

fn write_group(
  edit phrase: Phrase,
  outline: Outline,
  passage: Passage,
  group: Group,
  style: Style,
) {
  proved require group.is_sound() and group.fits(outline)
  claim cited(phrase.pieces) == cited(old phrase.pieces) + item_links(outline.parts, group.items)
  claim every place: Size? {
    if passage.is_read_from(place) and all_match(outline, place, old phrase.pieces) {
      all_match(outline, place, phrase.pieces)
    }
  }

  if passage.called_this(outline, group) is some(part) {
    write_this(edit phrase, outline, part, :single)
  } else {
    write_items(edit phrase, outline, group, style)
    write_containers(edit phrase, outline, passage, group)
  }
}

fn write_items(edit phrase: Phrase, outline: Outline, group: Group, style: Style) {
  proved require group.fits(outline)
  claim cited(phrase.pieces) == cited(old phrase.pieces) + item_links(outline.parts, group.items)
  claim every place: Size? {
    if all_match(outline, place, old phrase.pieces) { all_match(outline, place, phrase.pieces) }
  }

  level = outline.levels[group.level]
  phrase.add_words("{if group.is_plural(style.conjunction) { level.plural } else { level.name }} ")

  for at, item in group.items {
    invariant cited(phrase.pieces)
      == cited(old phrase.pieces) + item_links(outline.parts, group.items[..at])
    invariant every place: Size? {
      if all_match(outline, place, old phrase.pieces) { all_match(outline, place, phrase.pieces) }
    }

    if at > 0 {
      phrase.add_words(separator(at, group.items.size, has_semicolons: false, style: style))
    }

    if item.last is some(last) {
      write_labels(edit phrase, outline, item.first, :range_start)
      phrase.add_words(" {phrase_words.for_range(style.range_word)} ")
      write_labels(edit phrase, outline, last, :range_end)
    } else {
      write_labels(edit phrase, outline, item.first, :single)
    }
  }
}

// A container may need one of its own, as in "of article II of part 1".
fn write_containers(edit phrase: Phrase, outline: Outline, passage: Passage, group: Group) {
  proved require group.fits(outline)
  claim cited(phrase.pieces) == cited(old phrase.pieces)
  claim every place: Size? {
    if passage.is_read_from(place) and all_match(outline, place, old phrase.pieces) {
      all_match(outline, place, phrase.pieces)
    }
  }

  var next = group.container
  while next is some(container) {
    invariant every place: Size? {
      if all_match(outline, place, old phrase.pieces) { all_match(outline, place, phrase.pieces) }
    }

    decreases if next is some(row) { row + 1 } else { 0 }

    if is_here(outline, passage.origin, container) {
      if passage.of_this == :said {
        phrase.add_words(" {phrase_words.of} ")
        write_this(edit phrase, outline, container, :container)
      }

      return
    }

    citation = cite(outline, passage.origin, container)
    phrase.add_words(" {phrase_words.of} {outline.levels[citation.noun_level(outline)].name} ")
    write_labels(edit phrase, outline, citation.labels, :container)
    next = citation.container
  }
}

fn write_this(edit phrase: Phrase, outline: Outline, part: Size, role: Role) {
  proved require part < outline.parts.size
  claim cited(phrase.pieces)
    == cited(old phrase.pieces) + cited_link(link_to(outline.parts, part, role))
  claim every place: Size? {
    if is_within(outline.parts, place else -1, part)
        and all_match(outline, place, old phrase.pieces) {
      all_match(outline, place, phrase.pieces)
    }
  }

  text = "{phrase_words.this} {outline.level(part).name}"
  phrase.add_label(text, Link { id: outline.parts[part].id, role })
}

fn write_labels(edit phrase: Phrase, outline: Outline, labels: Labels, role: Role) {
  proved require are_rows(outline, labels)
  claim cited(phrase.pieces)
    == cited(old phrase.pieces) + cited_link(link_to(outline.parts, named_part(labels), role))
  claim every place: Size? {
    if all_match(outline, place, old phrase.pieces) { all_match(outline, place, phrase.pieces) }
  }

  text = labels.map(part => outline.printed_label(part)).join("")
  phrase.add_label(text, Link { id: outline.parts[named_part(labels)].id, role })
}
