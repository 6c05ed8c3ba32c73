// Finds what's left of a part that loses something, in case that can be named with no exception.

import ./outline { Outline }
import ./selection { Span }

// `losses` are inside `part`, in order, with none inside another. Returns none if what's left has a
// lead-in, which can only be named along with all that it leads in to.
pub fn find(outline: Outline, part: Size, losses: [Size], shortest_range: Int) -> List<Span>? {
  var spans = List<Span>(), at = part, next = 0
  while at < outline.end(part) {
    stop = losses.get(next) else outline.end(part)
    if at == stop {
      at = outline.end(at)
      next += 1
    } else if outline.holds(at, stop) {
      if outline.is_content(at) { return none }
      at += 1
    } else {
      run = Span { first: at, last: last_sibling(outline, at, stop) }
      spans.append(split_if_short(outline, run, shortest_range))
      at = outline.end(run.last)
    }
  }

  spans
}

// The last part that a range from `first` can reach before the row `stop`. It's a binary search, so
// that a short phrase stays cheap under a heading with very many children.
fn last_sibling(outline: Outline, first: Size, stop: Size) -> Size {
  var last = first, limit = stop
  while outline.end(last) < limit {
    middle = (outline.end(last) + limit) / 2
    if sibling_holding(outline, first, middle) is some(sibling) and outline.end(sibling) <= stop {
      last = sibling
    } else {
      limit = middle
    }
  }

  last
}

// The part that holds `row`, and has the same parent and level as `first`.
fn sibling_holding(outline: Outline, first: Size, row: Size) -> Size? {
  level = outline.parts[first].level
  var part = row
  while outline.parts[part].level > level { part = try outline.parent(part) }
  if outline.parts[part].level == level and outline.parent(part) == outline.parent(first) {
    part
  } else {
    none
  }
}

// A run that's too short for a range is a span for each of its parts.
fn split_if_short(outline: Outline, run: Span, shortest_range: Int) -> List<Span> {
  var singles = List<Span>(), at = run.first
  while at <= run.last {
    singles.push(Span { first: at, last: at })
    if singles.size >= shortest_range { return [run] }
    at = outline.end(at)
  }

  singles
}
