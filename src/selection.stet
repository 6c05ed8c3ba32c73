// Decides which parts a phrase names. Nothing here looks at a label, so the answer follows the
// actual outline, whatever its numbering seems to say.

import ./outline { Outline }

// The siblings from `first` through `last`, with all that's inside them. One part is a span too.
pub data Span { first: Size, last: Size }

// Returns what a phrase has to name to cover the targets, in the order of the document. A run of at
// least `shortest_range` siblings is one span.
pub fn select(outline: Outline, targets: [Size], shortest_range: Int) -> List<Span> {
  find_ranges(outline, collapse(outline, targets), shortest_range)
}

fn find_ranges(outline: Outline, parts: [Size], shortest_range: Int) -> List<Span> {
  var spans = List<Span>(), start = 0
  while start < parts.size {
    var end = start + 1
    while end < parts.size and is_next_sibling(outline, parts[end - 1], parts[end]) { end += 1 }

    if end - start >= shortest_range {
      spans.push(Span { first: parts[start], last: parts[end - 1] })
    } else {
      for at in start..end { spans.push(Span { first: parts[at], last: parts[at] }) }
    }

    start = end
  }

  spans
}

// A range keeps to one level, since it has only one noun.
fn is_next_sibling(outline: Outline, part: Size, next: Size) -> Bool {
  outline.end(part) == next and outline.parts[part].level == outline.parts[next].level
}

// Returns the fewest parts that hold exactly the targets' content, in the order of the document.
fn collapse(outline: Outline, targets: [Size]) -> List<Size> {
  var parts = List<Size>()
  for stretch in find_stretches(outline, targets) {
    var at = stretch.start
    while at < stretch.end {
      if outline.end(at) <= stretch.end {
        parts.push(at)
        at = outline.end(at)
      } else {
        // This is a heading over more than was asked for, so only some of its children are named.
        at += 1
      }
    }
  }

  parts
}

// Consecutive rows of the outline, all of whose content was asked for.
type Stretch { start: Size, end: Size }

// A stretch takes in the bare headings above a target. They add no content, and so they join up
// targets that have nothing else between them.
fn find_stretches(outline: Outline, targets: [Size]) -> List<Stretch> {
  var stretches = List<Stretch>()
  for target in targets.sorted() {
    var start = target
    while start > 0 and not outline.is_content(start - 1) { start -= 1 }

    end = outline.end(target)
    if edit stretches.last() is some(last) and start <= last.end {
      last.end = max(last.end, end)
    } else {
      stretches.push(Stretch { start, end })
    }
  }

  stretches
}
