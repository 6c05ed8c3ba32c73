// Finds what's left of a part that loses something, in case that can be named with no exception.

import ./outline { Outline }
import ./selection { Span, are_disjoint, are_in_order, is_covered, is_under }
import ./structure { is_within, says_something }

// `losses` are inside `part`, in order, with none inside another. Returns none if what's left has a
// lead-in, which can only be named along with all that it leads in to.
pub fn find(outline: Outline, part: Size, losses: [Size], shortest_range: Int) -> List<Span>? {
  spec rows = outline.parts
  proved require part < rows.size and are_disjoint(rows, losses)
  proved require every loss in losses { is_within(rows, loss, part) }
  claim never panics
  claim if result is some(spans) {
    every row in 0..rows.size {
      if says_something(rows, row) {
        is_covered(rows, spans, row)
          == (is_within(rows, row, part) and not is_under(rows, losses, row))
      }
    }
  }

  claim if result is some(spans) {
    are_in_order(rows, spans) and every span in spans { is_piece(outline, part, losses, span) }
  }

  var spans = List<Span>(), at = part, next = 0
  while at < outline.end(part) {
    invariant part <= at <= outline.end(part) and 0 <= next <= losses.size
    invariant every i in 0..next { outline.end(losses[i]) <= at }
    invariant every i in next..losses.size { at <= losses[i] }

    // The spans so far are already what's claimed of the result.
    invariant are_in_order(rows, spans)
      and every span in spans { is_piece(outline, part, losses, span) }
    invariant if spans.last() is some(span) { outline.end(span.last) <= at }
    invariant every row in 0..rows.size {
      if says_something(rows, row) {
        is_covered(rows, spans, row) == (part <= row < at and not is_under(rows, losses, row))
      }
    }

    // A heading is entered only if it loses something.
    invariant every outer in part..at {
      if is_within(rows, at, outer) {
        any loss in losses { is_within(rows, loss, outer) }
      }
    }

    stop = losses.get(next) else outline.end(part)
    if at == stop {
      at = outline.end(at)
      next += 1
    } else if outline.holds(at, stop) {
      if outline.is_content(at) { return none }
      at += 1
    } else {
      run = Span { first: at, last: last_sibling(outline, at, stop) }
      spans.append(split_if_short(outline, run, shortest_range))
      at = outline.end(run.last)
    }
  }

  spans
}

// Whether a span is in `part`, and each part around it that's in `part` too loses something.
pub spec fn is_piece(outline: Outline, part: Size, losses: [Size], span: Span) -> Bool {
  rows = outline.parts
  span.is_of_siblings(rows)
    and part <= span.first
    and is_within(rows, span.last, part)
    and every outer in part..span.first {
      if is_within(rows, span.first, outer) {
        any loss in losses { is_within(rows, loss, outer) }
      }
    }
}

// The last part that a range from `first` can reach before the row `stop`. It's a binary search, so
// that a short phrase stays cheap under a heading with very many children.
fn last_sibling(outline: Outline, first: Size, stop: Size) -> Size {
  proved require first < stop <= outline.parts.size and not is_within(outline.parts, stop, first)
  claim Span { first, last: result }.is_of_siblings(outline.parts) and outline.end(result) <= stop

  var last = first, limit = stop
  while outline.end(last) < limit {
    invariant Span { first, last }.is_of_siblings(outline.parts) and outline.end(last) <= stop
    invariant limit <= stop
    decreases max(limit - outline.end(last), 0)

    middle = (outline.end(last) + limit) / 2
    if sibling_holding(outline, first, middle) is some(sibling) and outline.end(sibling) <= stop {
      last = sibling
    } else {
      limit = middle
    }
  }

  last
}

// The part that holds `row`, and has the same parent and level as `first`.
fn sibling_holding(outline: Outline, first: Size, row: Size) -> Size? {
  proved require first <= row < outline.parts.size
  claim if result is some(last) {
    Span { first, last }.is_of_siblings(outline.parts) and is_within(outline.parts, row, last)
  }

  level = outline.parts[first].level
  var part = row
  while outline.parts[part].level > level { part = try outline.parent(part) }

  if outline.parts[part].level == level and outline.parent(part) == outline.parent(first) {
    part
  } else {
    none
  }
}

// A run that's too short for a range is a span for each of its parts.
fn split_if_short(outline: Outline, run: Span, shortest_range: Int) -> List<Span> {
  spec rows = outline.parts
  proved require run.is_of_siblings(rows)
  claim every row in 0..rows.size { is_covered(rows, result, row) == run.covers(rows, row) }
  claim are_in_order(rows, result)
  claim every span in result {
    span.is_of_siblings(rows)
      and run.first <= span.first
      and span.last <= run.last
      and rows[span.first].level == rows[run.first].level
  }

  var singles = List<Span>(), at = run.first
  while at <= run.last {
    invariant run.first <= at <= outline.end(run.last)
    invariant at > run.last or rows[at].level == rows[run.first].level
    invariant at <= run.last or at == outline.end(run.last)
    invariant every row in 0..rows.size {
      is_covered(rows, singles, row) == (run.first <= row < at)
    }

    invariant if singles.last() is some(span) {
      span.last <= run.last and outline.end(span.last) == at
    }

    singles.push(Span { first: at, last: at })
    if singles.size >= shortest_range { return [run] }
    at = outline.end(at)
  }

  singles
}
