// Decides which parts a phrase names. Nothing here looks at a label, so the answer follows the
// actual outline, whatever its numbering seems to say.

part selection_lemmas

import ./outline { Outline }
import ./remainder
import ./structure { Part, is_within, says_something }

// The siblings from `first` through `last`, with all that's inside them. One part is a span too.
pub data Span { first: Size, last: Size }

// What a phrase names, in the order of the document.
pub data Selection {
  spans: List<Span> = [],
  // What a part loses, for each one that's named with an exception. It's a span by itself.
  exceptions: Map<Size, List<Span>> = Map(),
}

// Whether a row is one of `named`, or is inside one.
pub spec fn is_under(parts: [Part], named: [Size], row: Int) -> Bool {
  any outer in named { is_within(parts, row, outer) }
}

// A reader takes a span to run from the start of its first part to the end of its last.
pub spec fn Span.covers(self, parts: [Part], row: Int) -> Bool {
  @first <= row <= @last or is_within(parts, row, @last)
}

pub spec fn is_covered(parts: [Part], spans: [Span], row: Int) -> Bool {
  any span in spans { span.covers(parts, row) }
}

// Whether a span's ends are at one level, with no row between them that would start a new parent.
pub spec fn Span.is_of_siblings(self, parts: [Part]) -> Bool {
  @first <= @last < parts.size
    and parts[@last].level == parts[@first].level
    and every row in @first..=@last { parts[row].level >= parts[@first].level }
}

// Whether the row `later` comes after `earlier` and all that's inside it.
pub spec fn is_past(parts: [Part], later: Int, earlier: Int) -> Bool {
  earlier < later and not is_within(parts, later, earlier)
}

pub spec fn are_in_order(parts: [Part], spans: [Span]) -> Bool {
  every at in 1..spans.size { is_past(parts, spans[at].first, spans[at - 1].last) }
}

pub spec fn are_disjoint(parts: [Part], named: [Size]) -> Bool {
  (every part in named { part < parts.size }) and every later in 0..named.size {
    every earlier in 0..later { is_past(parts, named[later], named[earlier]) }
  }
}

// Whether a part has some content that wasn't asked for.
pub spec fn has_more(parts: [Part], targets: [Size], part: Int) -> Bool {
  any row in 0..parts.size {
    is_within(parts, row, part) and says_something(parts, row) and not is_under(parts, targets, row)
  }
}

// Whether no part around this one could be named in its place.
pub spec fn is_collapsed(parts: [Part], targets: [Size], part: Int) -> Bool {
  every outer in 0..part {
    if is_within(parts, part, outer) { has_more(parts, targets, outer) }
  }
}

// Whether a row is content of the targets that isn't left out.
pub spec fn is_meant(parts: [Part], targets: [Size], left_out: [Size], row: Int) -> Bool {
  says_something(parts, row)
    and is_under(parts, targets, row)
    and not is_under(parts, left_out, row)
}

// Whether some of a part is meant, and each part around it has content that isn't.
pub spec fn is_nameable(parts: [Part], targets: [Size], left_out: [Size], part: Int) -> Bool {
  (any row in 0..parts.size {
    is_within(parts, row, part) and is_meant(parts, targets, left_out, row)
  })
    and every outer in 0..part {
      if is_within(parts, part, outer) {
        any row in 0..parts.size {
          is_within(parts, row, outer)
            and says_something(parts, row)
            and not is_meant(parts, targets, left_out, row)
        }
      }
    }
}

// Whether a span covers only the targets' content, and has ends that are fit to be named.
pub spec fn is_well_chosen(parts: [Part], targets: [Size], left_out: [Size], span: Span) -> Bool {
  span.is_of_siblings(parts)
    and is_nameable(parts, targets, left_out, span.first)
    and is_nameable(parts, targets, left_out, span.last)
    and every row in 0..parts.size {
      if says_something(parts, row) and span.covers(parts, row) { is_under(parts, targets, row) }
    }
}

// Whether a span loses nothing.
pub spec fn Span.is_whole(self, parts: [Part], left_out: [Size]) -> Bool {
  every row in 0..parts.size {
    if says_something(parts, row) and @covers(parts, row) { not is_under(parts, left_out, row) }
  }
}

// Whether each span that loses something is a part by itself, with an exception.
pub spec fn Selection.has_each_exception(self, parts: [Part], left_out: [Size]) -> Bool {
  every span in @spans {
    span.is_whole(parts, left_out) or (span.first == span.last and @exceptions.has(span.first))
  }
}

// Whether `spans` are inside `part`, collapsed and in order, and cover just what it loses.
pub spec fn is_exception(parts: [Part], left_out: [Size], part: Int, spans: [Span]) -> Bool {
  are_in_order(parts, spans)
    and (every span in spans {
      span.is_of_siblings(parts)
        and part < span.first
        and is_within(parts, span.last, part)
        and is_collapsed(parts, left_out, span.first)
        and is_collapsed(parts, left_out, span.last)
    })
    and every row in 0..parts.size {
      if says_something(parts, row) {
        is_covered(parts, spans, row)
          == (is_within(parts, row, part) and is_under(parts, left_out, row))
      }
    }
}

// Returns what a phrase has to name to cover the targets, less the parts that are left out. A run
// of at least `shortest_range` siblings is one span.
pub fn select(
  outline: Outline,
  targets: [Size],
  left_out: [Size],
  shortest_range: Int,
) -> Selection {
  spec parts = outline.parts

  proved require every part in targets + left_out { part < parts.size }
  claim never panics

  // All that's meant is covered.
  claim every row in 0..parts.size {
    if is_meant(parts, targets, left_out, row) { is_covered(parts, result.spans, row) }
  }

  claim are_in_order(parts, result.spans)
  claim every span in result.spans { is_well_chosen(parts, targets, left_out, span) }
  claim result.has_each_exception(parts, left_out)
  claim every part, spans in result.exceptions { is_exception(parts, left_out, part, spans) }

  asked = collapse(outline, targets)
  lost = collapse(outline, left_out)

  // The parts from `start` on have lost nothing, and are waiting to be made into ranges.
  var selection = Selection {}, start = 0
  for at, part in asked {
    // No part that's waiting has lost anything.
    invariant start <= at and every i in start..at { is_intact(parts, left_out, asked[i]) }
    invariant every row in 0..parts.size {
      if is_meant(parts, targets, left_out, row) and is_under(parts, asked[..start], row) {
        is_covered(parts, selection.spans, row)
      }
    }

    invariant are_in_order(parts, selection.spans)
    invariant if selection.spans.last() is some(span) {
      start > 0
        and span.last < parts.size
        and outline.end(span.last) <= outline.end(asked[start - 1])
    }

    invariant every span in selection.spans { is_well_chosen(parts, targets, left_out, span) }
    invariant selection.has_each_exception(parts, left_out)

    losses = overlapping(outline, lost, part)
    if losses.is_empty() { continue }

    ranges = find_ranges(outline, asked[start..at], shortest_range)
    proof intact_parts_are_well_chosen(outline, targets, left_out, asked[start..at], ranges)
    proof stay_in_order(outline, selection.spans, ranges, asked[start])
    selection.spans.append(ranges)
    prove if selection.spans.last() is some(span) {
      span.last < parts.size and outline.end(span.last) <= part
    }

    start = at + 1

    // The losses are collapsed, so if they're all of a part's content, one of them holds it.
    if outline.holds(losses[0], part) { continue }

    exception = find_ranges(outline, losses, shortest_range)
    if remainder.find(outline, part, losses, shortest_range) is some(rest)
        and label_count(rest) <= 1 + label_count(exception) {
      proof remainder_is_well_chosen(outline, targets, left_out, part, losses, rest)
      proof stay_in_order(outline, selection.spans, rest, part)
      selection.spans.extend(rest)
    } else {
      proof exception_is_well_chosen(outline, targets, left_out, part, losses, exception)
      selection.spans.push(Span { first: part, last: part })
      selection.exceptions[part] = exception
    }
  }

  ranges = find_ranges(outline, asked[start..], shortest_range)
  proof intact_parts_are_well_chosen(outline, targets, left_out, asked[start..], ranges)
  selection.spans.append(ranges)
  selection
}

fn label_count(spans: [Span]) -> Int { spans.size + spans.count(span => span.first != span.last) }

// Returns those of `parts` that hold `part` or are inside it.
fn overlapping(outline: Outline, parts: [Size], part: Size) -> [Size] {
  spec rows = outline.parts
  proved require part < rows.size and are_disjoint(rows, parts)
  claim are_disjoint(rows, result)
  claim every other in result {
    parts.has(other) and (is_within(rows, other, part) or is_within(rows, part, other))
  }

  claim every row in 0..rows.size {
    if is_within(rows, row, part) { is_under(rows, result, row) == is_under(rows, parts, row) }
  }

  later = parts[parts.partition_point(other => outline.end(other) <= part)..]
  later[..later.partition_point(other => other < outline.end(part))]
}

fn find_ranges(outline: Outline, parts: [Size], shortest_range: Int) -> List<Span> {
  spec rows = outline.parts
  proved require every part in parts { part < rows.size }
  proved require every at in 1..parts.size { is_past(rows, parts[at], parts[at - 1]) }
  claim every row in 0..rows.size { is_covered(rows, result, row) == is_under(rows, parts, row) }
  claim every span in result { span.is_of_siblings(rows) }
  claim are_in_order(rows, result)
  claim every span in result { parts.has(span.first) and parts.has(span.last) }

  var spans = List<Span>(), start = 0
  while start < parts.size {
    // The spans so far cover just the parts so far.
    invariant every row in 0..rows.size {
      is_covered(rows, spans, row) == is_under(rows, parts[..start], row)
    }

    invariant if spans.last() is some(span) { start > 0 and span.last == parts[start - 1] }

    var end = start + 1
    while end < parts.size and is_next_sibling(outline, parts[end - 1], parts[end]) {
      spec run = Span { first: parts[start], last: parts[end - 1] }

      // Each part begins where the one before it ends, so a range over them sweeps in nothing else.
      invariant every row in 0..rows.size {
        run.covers(rows, row) == is_under(rows, parts[start..end], row)
      }

      end += 1
    }

    if end - start >= shortest_range {
      spans.push(Span { first: parts[start], last: parts[end - 1] })
    } else {
      for at in start..end {
        // Too few for a range, so each part is a span that covers just itself.
        invariant every row in 0..rows.size {
          is_covered(rows, spans, row) == is_under(rows, parts[..at], row)
        }

        invariant if spans.last() is some(span) { at > 0 and span.last == parts[at - 1] }

        spans.push(Span { first: parts[at], last: parts[at] })
      }
    }

    start = end
  }

  spans
}

// A range keeps to one level, since it has only one noun.
fn is_next_sibling(outline: Outline, part: Size, next: Size) -> Bool {
  proved require part < outline.parts.size and next < outline.parts.size

  outline.end(part) == next and outline.parts[part].level == outline.parts[next].level
}

// Returns the fewest parts that hold exactly the targets' content, in the order of the document.
fn collapse(outline: Outline, targets: [Size]) -> List<Size> {
  spec rows = outline.parts
  proved require every part in targets { part < rows.size }
  claim every row in 0..rows.size {
    if says_something(rows, row) { is_under(rows, result, row) == is_under(rows, targets, row) }
  }

  claim are_disjoint(rows, result)
  claim every part in result { is_collapsed(rows, targets, part) }

  var parts = List<Size>()
  stretches = find_stretches(outline, targets)
  for index, stretch in stretches {
    // The parts so far are in order, with none inside another.
    invariant are_disjoint(rows, parts)
    invariant if parts.last() is some(last) {
      index > 0 and last < rows.size and outline.end(last) <= stretches[index - 1].end
    }

    invariant every part in parts { is_collapsed(rows, targets, part) }

    proof edges_have_more(outline, targets, stretches, index)
    var at = stretch.start
    while at < stretch.end {
      invariant if parts.last() is some(last) { last < rows.size and outline.end(last) <= at }

      // A heading is passed over only if it goes on beyond the stretch.
      invariant every outer in stretch.start..at {
        if is_within(rows, at, outer) { is_within(rows, stretch.end, outer) }
      }

      invariant every row in 0..rows.size {
        if says_something(rows, row) {
          is_under(rows, parts, row)
            == (is_in(stretches[..index], row) or stretch.start <= row < at)
        }
      }

      if outline.end(at) <= stretch.end {
        parts.push(at)
        at = outline.end(at)
      } else {
        // This is a heading over more than was asked for, so only some of its children are named.
        at += 1
      }
    }
  }

  parts
}

// Consecutive rows of the outline, all of whose content was asked for.
type Stretch { start: Size, end: Size }

spec fn is_in(stretches: [Stretch], row: Int) -> Bool {
  any stretch in stretches { stretch.start <= row < stretch.end }
}

// Whether each part in a stretch that says something ends within it.
spec fn Stretch.is_closed(self, rows: [Part]) -> Bool {
  @start < @end <= rows.size and every row in @start..@end {
    if says_something(rows, row) { not is_within(rows, @end, row) }
  }
}

// Whether some content that's in no stretch comes before each one, unless it starts the document.
spec fn are_apart(rows: [Part], stretches: [Stretch]) -> Bool {
  (every stretch in stretches {
    stretch.start == 0 or says_something(rows, stretch.start - 1)
  })
    and every later in 0..stretches.size {
      every earlier in 0..later { stretches[earlier].end < stretches[later].start }
    }
}

// A part that crosses either edge of a stretch has content that wasn't asked for.
proof fn edges_have_more(outline: Outline, targets: [Size], stretches: [Stretch], index: Size) {
  spec rows = outline.parts

  require index < stretches.size, are_apart(rows, stretches)
  require every stretch in stretches { stretch.is_closed(rows) }
  require every row in 0..rows.size {
    if says_something(rows, row) { is_in(stretches, row) == is_under(rows, targets, row) }
  }

  claim every outer in 0..stretches[index].start {
    if is_within(rows, stretches[index].start, outer) { has_more(rows, targets, outer) }
  }

  claim every outer in 0..stretches[index].end {
    if is_within(rows, stretches[index].end, outer) { has_more(rows, targets, outer) }
  }

  prove every outer in 0..stretches[index].end {
    if is_within(rows, stretches[index].end, outer) { has_more(rows, targets, outer) }
  } by {
    // What wasn't asked for is the row just before the next stretch, or else the part's last row.
    leaf = outline.end(outer) - 1
    row = if stretches.get(index + 1) is some(next) { min(next.start - 1, leaf) } else { leaf }
    prove is_within(rows, row, outer) and says_something(rows, row) and not is_in(stretches, row)
  }
}

// A stretch takes in the bare headings above a target. They add no content, and so they join up
// targets that have nothing else between them.
fn find_stretches(outline: Outline, targets: [Size]) -> List<Stretch> {
  spec rows = outline.parts
  proved require every part in targets { part < rows.size }
  claim every stretch in result { stretch.is_closed(rows) }
  claim are_apart(rows, result)
  claim every row in 0..rows.size {
    if says_something(rows, row) { is_in(result, row) == is_under(rows, targets, row) }
  }

  var stretches = List<Stretch>()
  in_order = targets.sorted()
  for index, target in in_order {
    invariant every stretch in stretches { stretch.is_closed(rows) }
    invariant every stretch in stretches { index > 0 and stretch.start <= in_order[index - 1] }
    invariant every row in 0..rows.size {
      if says_something(rows, row) {
        is_in(stretches, row) == is_under(rows, in_order[..index], row)
      }
    }

    var start = target
    while start > 0 and not outline.is_content(start - 1) {
      invariant start <= target and every row in start..target { not says_something(rows, row) }

      start -= 1
    }

    end = outline.end(target)
    if edit stretches.last() is some(last) and start <= last.end {
      last.end = max(last.end, end)
    } else {
      stretches.push(Stretch { start, end })
    }
  }

  stretches
}
