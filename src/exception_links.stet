// Shows that the links of a phrase with exceptions come apart into two lists, each of which is just
// the links for some spans. So what meaning.stet proves of spans holds for both. Nothing here runs.

import ./meaning {
  excepted, follow_their_parts, has_whole_ranges, is_linked, is_outermost, is_taken_from, link_to,
  links_for, matches_link, named, names_each_once,
}
import ./outline { Outline }
import ./phrase { Link, Piece, as_left_out, is_copy }
import ./selection {
  Selection, Span, are_in_order, is_collapsed, is_covered, is_exception, is_under,
}
import ./structure { Part, is_within, says_something }

type Exceptions = Map<Size, List<Span>>

// The spans of the exception that follows a link, if one does.
pub spec fn lost_after(outline: Outline, exceptions: Exceptions, link: Link) -> [Span] {
  if link.role == :single
      and outline.find(link.id) is some(part)
      and exceptions.get(part) is some(lost) {
    lost
  } else {
    []
  }
}

// The links of a phrase, once each exception has been put in after its part.
pub spec fn with_left_out(outline: Outline, exceptions: Exceptions, links: [Link]) -> [Link] {
  link = links.last() else return []
  with_left_out(outline, exceptions, links[..links.size - 1])
    + [link]
    + as_left_out(links_for(outline.parts, lost_after(outline, exceptions, link)))
}

pub proof fn no_exceptions_add_nothing(outline: Outline, exceptions: Exceptions, links: [Link]) {
  claim if exceptions.is_empty() { with_left_out(outline, exceptions, links) == links }

  if links.size > 0 {
    no_exceptions_add_nothing(outline, exceptions, links[..links.size - 1])
  }
}

pub proof fn copies_match(outline: Outline, place: Int, pieces: [Piece]) {
  require every piece in pieces { matches_link(outline, place, piece) }
  claim every piece: Piece {
    if piece.link is none or is_copy(piece, pieces) { matches_link(outline, place, piece) }
  }
}

spec fn lost_from(exceptions: Exceptions, span: Span) -> [Span] {
  if span.first == span.last and exceptions.get(span.first) is some(lost) { lost } else { [] }
}

// The spans of all the exceptions, in the order of the phrase.
pub spec fn all_lost(exceptions: Exceptions, spans: [Span]) -> [Span] {
  span = spans.last() else return []
  all_lost(exceptions, spans[..spans.size - 1]) + lost_from(exceptions, span)
}

pub proof fn losses_are_gathered(
  outline: Outline,
  left_out: [Size],
  exceptions: Exceptions,
  spans: [Span],
) {
  spec parts = outline.parts
  spec lost = all_lost(exceptions, spans)

  require are_in_order(parts, spans), every span in spans { span.is_of_siblings(parts) }
  require every part, exception in exceptions { is_exception(parts, left_out, part, exception) }
  require every span in spans {
    span.is_whole(parts, left_out) or (span.first == span.last and exceptions.has(span.first))
  }

  claim are_in_order(parts, lost)
  claim every span in lost {
    span.is_of_siblings(parts)
      and is_collapsed(parts, left_out, span.first)
      and is_collapsed(parts, left_out, span.last)
  }

  claim if lost.last() is some(inner) {
    spans.last() is some(span) and outline.end(inner.last) <= outline.end(span.last)
  }

  claim every row in 0..parts.size {
    if says_something(parts, row) {
      is_covered(parts, lost, row)
        == (is_covered(parts, spans, row) and is_under(parts, left_out, row))
    }
  }

  if spans.size > 0 {
    losses_are_gathered(outline, left_out, exceptions, spans[..spans.size - 1])
  }
}

pub proof fn links_come_apart(outline: Outline, exceptions: Exceptions, spans: [Span]) {
  spec parts = outline.parts
  spec links = with_left_out(outline, exceptions, links_for(parts, spans))

  require every span in spans { span.first <= span.last < parts.size }
  require every part, lost in exceptions {
    every span in lost {
      part < span.first <= span.last and is_within(parts, span.last, part)
    }
  }

  claim named(links) == links_for(parts, spans)
  claim excepted(links) == as_left_out(links_for(parts, all_lost(exceptions, spans)))
  claim follow_their_parts(outline, links)

  if spans.last() is some(span) {
    earlier = spans[..spans.size - 1]
    before = with_left_out(outline, exceptions, links_for(parts, earlier))
    links_come_apart(outline, exceptions, earlier)
    if span.first == span.last {
      link = link_to(parts, span.first, :single)
      lost = lost_from(exceptions, span)
      prove links == before + [link] + as_left_out(links_for(parts, lost))
      links_are_inside(outline, span.first, lost)
      one_more_link(outline, before, link, links_for(parts, lost))
      links_join(parts, all_lost(exceptions, earlier), lost)
    } else {
      start = link_to(parts, span.first, :range_start)
      end = link_to(parts, span.last, :range_end)
      prove with_left_out(outline, exceptions, links_for(parts, earlier) + [start])
        == before + [start]
      prove links == before + [start] + [end]
      one_more_link(outline, before, start, [])
      one_more_link(outline, before + [start], end, [])
    }
  }
}

proof fn links_join(parts: [Part], earlier: [Span], later: [Span]) {
  claim links_for(parts, earlier + later) == links_for(parts, earlier) + links_for(parts, later)

  if later.size > 0 { links_join(parts, earlier, later[..later.size - 1]) }
}

proof fn links_are_inside(outline: Outline, part: Size, lost: [Span]) {
  spec parts = outline.parts

  require every span in lost {
    part < span.first <= span.last and is_within(parts, span.last, part)
  }

  claim every link in links_for(parts, lost) {
    is_taken_from(outline, link, link_to(parts, part, :single))
  }

  if lost.size > 0 { links_are_inside(outline, part, lost[..lost.size - 1]) }
}

proof fn one_more_link(outline: Outline, before: [Link], link: Link, lost: [Link]) {
  spec links = before + [link] + as_left_out(lost)

  require follow_their_parts(outline, before), not link.is_left_out
  require every inner in lost { is_taken_from(outline, inner, link) }

  claim named(links) == named(before) + [link]
  claim excepted(links) == excepted(before) + as_left_out(lost)
  claim follow_their_parts(outline, links)

  if lost.size > 0 { one_more_link(outline, before, link, lost[..lost.size - 1]) }
}

// What's said of links goes by their ids and roles alone.
pub proof fn marks_change_nothing(outline: Outline, ids: [Text], links: [Link]) {
  spec marked = as_left_out(links)

  require has_whole_ranges(outline, links), names_each_once(outline, links)
  require every link in links { is_outermost(outline, ids, link) }

  claim has_whole_ranges(outline, marked) and names_each_once(outline, marked)
  claim every link in marked { is_outermost(outline, ids, link) }
  claim every row in 0..outline.parts.size {
    is_linked(outline, marked, row) == is_linked(outline, links, row)
  }
}

// `ids` are the caller's for the parts that are left out, and `left_out` has their rows.
pub proof fn links_match_selection(
  outline: Outline,
  ids: [Text],
  left_out: [Size],
  chosen: Selection,
) {
  spec parts = outline.parts
  spec links = with_left_out(outline, chosen.exceptions, links_for(parts, chosen.spans))

  require every row in 0..parts.size {
    is_under(parts, left_out, row) == meaning.is_asked_for(outline, ids, row)
  }

  require are_in_order(parts, chosen.spans),
    every span in chosen.spans { span.is_of_siblings(parts) }
  require chosen.has_each_exception(parts, left_out)
  require every part, spans in chosen.exceptions { is_exception(parts, left_out, part, spans) }

  claim named(links) == links_for(parts, chosen.spans) and follow_their_parts(outline, links)
  claim has_whole_ranges(outline, excepted(links)) and names_each_once(outline, excepted(links))
  claim every link in excepted(links) { is_outermost(outline, ids, link) }
  claim every row in 0..parts.size {
    if says_something(parts, row) {
      is_linked(outline, excepted(links), row)
        == (is_covered(parts, chosen.spans, row) and is_under(parts, left_out, row))
    }
  }

  lost = all_lost(chosen.exceptions, chosen.spans)
  links_come_apart(outline, chosen.exceptions, chosen.spans)
  losses_are_gathered(outline, left_out, chosen.exceptions, chosen.spans)
  meaning.links_cover_spans(outline, lost)
  meaning.links_follow_spans(outline, lost)
  meaning.links_are_outermost(outline, ids, left_out, lost)
  marks_change_nothing(outline, ids, links_for(parts, lost))
}
