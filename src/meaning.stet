// What a phrase's links mean to the caller, who has only their ids and roles. Nothing here runs.

import ./outline { Outline }
import ./phrase { Link, Piece }
import ./selection { Span, are_in_order, is_collapsed, is_covered, is_nameable, is_past, is_under }
import ./structure { Part, is_within, says_something }

// The row that has an id, or else -1, which has nothing within it.
pub spec fn row_of(outline: Outline, id: Str) -> Int { outline.find(id) else -1 }

// Whether a row is one of the targets, or is inside one.
pub spec fn is_asked_for(outline: Outline, targets: [Text], row: Int) -> Bool {
  any id in targets { is_within(outline.parts, row, row_of(outline, id)) }
}

// Whether a row is content of the targets that isn't left out.
pub spec fn is_wanted(outline: Outline, targets: [Text], left_out: [Text], row: Int) -> Bool {
  says_something(outline.parts, row)
    and is_asked_for(outline, targets, row)
    and not is_asked_for(outline, left_out, row)
}

// The links outside any exception.
pub spec fn named(links: [Link]) -> [Link] { links.filter(link => not link.is_left_out) }

// The links inside the exceptions.
pub spec fn excepted(links: [Link]) -> [Link] { links.filter(link => link.is_left_out) }

// Whether a row is within a linked part, or lies between the two ends of a range.
pub spec fn is_linked(outline: Outline, links: [Link], row: Int) -> Bool {
  any at in 0..links.size { takes_in(outline, links, at, row) }
}

spec fn takes_in(outline: Outline, links: [Link], at: Int, row: Int) -> Bool {
  0 <= at < links.size
    and (is_within(outline.parts, row, row_of(outline, links[at].id))
      or (at > 0
        and links[at].role == :range_end
        and row_of(outline, links[at - 1].id) <= row <= row_of(outline, links[at].id)))
}

// Whether each range's start is followed by its end, which is a later sibling.
pub spec fn has_whole_ranges(outline: Outline, links: [Link]) -> Bool {
  every at, link in links {
    (if link.role == :range_start { at + 1 < links.size and links[at + 1].role == :range_end })
      and if link.role == :range_end {
        at > 0 and links[at - 1].role == :range_start and is_range(outline, links[at - 1], link)
      }
  }
}

spec fn is_range(outline: Outline, start: Link, end: Link) -> Bool {
  outline.find(start.id) is some(first)
    and outline.find(end.id) is some(last)
    and first < last
    and Span { first, last }.is_of_siblings(outline.parts)
}

// Whether the links follow the document, with none inside another.
pub spec fn names_each_once(outline: Outline, links: [Link]) -> Bool {
  every at in 1..links.size {
    is_past(outline.parts, row_of(outline, links[at].id), row_of(outline, links[at - 1].id))
  }
}

// Whether each left-out part is inside the last part that was named before it, and that's a single
// part and not the end of a range.
pub spec fn follow_their_parts(outline: Outline, links: [Link]) -> Bool {
  every at, link in links {
    if link.is_left_out {
      named(links[..at]).last() is some(whole) and is_taken_from(outline, link, whole)
    }
  }
}

pub spec fn is_taken_from(outline: Outline, link: Link, whole: Link) -> Bool {
  whole.role == :single
    and row_of(outline, whole.id) < row_of(outline, link.id)
    and is_within(outline.parts, row_of(outline, link.id), row_of(outline, whole.id))
}

// Whether some of a linked part is wanted, and each part around it has content that isn't.
pub spec fn is_needed(outline: Outline, targets: [Text], left_out: [Text], link: Link) -> Bool {
  parts = outline.parts
  part = row_of(outline, link.id)
  (any row in 0..parts.size {
    is_within(parts, row, part) and is_wanted(outline, targets, left_out, row)
  })
    and every outer in 0..part {
      if is_within(parts, part, outer) {
        any row in 0..parts.size {
          is_within(parts, row, outer)
            and says_something(parts, row)
            and not is_wanted(outline, targets, left_out, row)
        }
      }
    }
}

// Whether each part around a linked one has some content that wasn't asked for.
pub spec fn is_outermost(outline: Outline, targets: [Text], link: Link) -> Bool {
  parts = outline.parts
  every outer in 0..row_of(outline, link.id) {
    if is_within(parts, row_of(outline, link.id), outer) {
      any row in 0..parts.size {
        is_within(parts, row, outer)
          and says_something(parts, row)
          and not is_asked_for(outline, targets, row)
      }
    }
  }
}

// Whether a piece that has a link ends with the linked part's own label, or else is "this section",
// or the like, for a part that the reader is in.
pub spec fn matches_link(outline: Outline, place: Int, piece: Piece) -> Bool {
  opaque

  link = piece.link else return true
  row = outline.find(link.id) else return false
  part = outline.parts[row]
  level = outline.levels.get(part.level) else return false
  piece.text.ends_with(
    if level.numbering == :parenthesized { "({part.label})" } else { part.label }
  ) or (piece.text == "this {level.name}" and is_within(outline.parts, place, row))
}

pub spec fn link_to(parts: [Part], part: Size, role: phrase.Role) -> Link {
  Link { id: if part < parts.size { parts[part].id } else { "" }, role }
}

// The links that a phrase has to have for these spans.
pub spec fn links_for(parts: [Part], spans: [Span]) -> [Link] {
  span = spans.last() else return []
  links_for(parts, spans[..spans.size - 1]) + span_links(parts, span)
}

pub spec fn span_links(parts: [Part], span: Span) -> [Link] {
  if span.first == span.last {
    [link_to(parts, span.first, :single)]
  } else {
    [link_to(parts, span.first, :range_start), link_to(parts, span.last, :range_end)]
  }
}

pub proof fn links_cover_spans(outline: Outline, spans: [Span]) {
  spec parts = outline.parts

  require every span in spans { span.is_of_siblings(parts) }

  claim has_whole_ranges(outline, links_for(parts, spans))
  claim every row in 0..parts.size {
    is_linked(outline, links_for(parts, spans), row) == is_covered(parts, spans, row)
  }

  if spans.size > 0 { links_cover_spans(outline, spans[..spans.size - 1]) }
}

pub proof fn links_follow_spans(outline: Outline, spans: [Span]) {
  spec parts = outline.parts
  spec links = links_for(parts, spans)

  require are_in_order(parts, spans), every span in spans { span.is_of_siblings(parts) }

  claim names_each_once(outline, links)
  claim if spans.last() is some(span) {
    links.last() is some(link) and row_of(outline, link.id) == span.last
  } else {
    links.size == 0
  }

  claim every link in links {
    any span in spans {
      row_of(outline, link.id) == span.first or row_of(outline, link.id) == span.last
    }
  }

  if spans.size > 0 { links_follow_spans(outline, spans[..spans.size - 1]) }
}

pub proof fn links_are_outermost(outline: Outline, targets: [Text], found: [Size], spans: [Span]) {
  spec parts = outline.parts

  require are_in_order(parts, spans), every span in spans { span.is_of_siblings(parts) }
  require every row in 0..parts.size {
    is_under(parts, found, row) == is_asked_for(outline, targets, row)
  }

  require every span in spans {
    is_collapsed(parts, found, span.first) and is_collapsed(parts, found, span.last)
  }

  claim every link in links_for(parts, spans) { is_outermost(outline, targets, link) }

  links_follow_spans(outline, spans)
  prove every link in links_for(parts, spans) {
    is_collapsed(parts, found, row_of(outline, link.id))
  }
}

pub proof fn links_are_needed(
  outline: Outline,
  targets: [Text],
  left_out: [Text],
  found: [Size],
  lost: [Size],
  spans: [Span],
) {
  spec parts = outline.parts

  require are_in_order(parts, spans), every span in spans { span.is_of_siblings(parts) }
  require every row in 0..parts.size {
    selection.is_meant(parts, found, lost, row) == is_wanted(outline, targets, left_out, row)
  }

  require every span in spans {
    is_nameable(parts, found, lost, span.first) and is_nameable(parts, found, lost, span.last)
  }

  claim every link in links_for(parts, spans) { is_needed(outline, targets, left_out, link) }

  links_follow_spans(outline, spans)
  prove every link in links_for(parts, spans) {
    is_nameable(parts, found, lost, row_of(outline, link.id))
  }
}
