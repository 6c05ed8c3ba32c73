// Why each kind of span that `select` adds is the right one. Nothing here runs.

part of selection

spec fn is_intact(parts: [Part], left_out: [Size], part: Int) -> Bool {
  every row in 0..parts.size {
    if says_something(parts, row) and is_within(parts, row, part) {
      not is_under(parts, left_out, row)
    }
  }
}

// Whether a part is one of those that the targets collapse into.
spec fn is_asked(parts: [Part], targets: [Size], part: Int) -> Bool {
  0 <= part < parts.size
    and is_collapsed(parts, targets, part)
    and not has_more(parts, targets, part)
}

// Whether `losses` are inside `part`, are collapsed, and hold just what it loses.
spec fn are_losses(parts: [Part], left_out: [Size], part: Int, losses: [Size]) -> Bool {
  losses.size > 0
    and (every loss in losses {
      part < loss and is_within(parts, loss, part) and is_collapsed(parts, left_out, loss)
    })
    and every row in 0..parts.size {
      if says_something(parts, row) and is_within(parts, row, part) {
        is_under(parts, losses, row) == is_under(parts, left_out, row)
      }
    }
}

proof fn has_content(outline: Outline, part: Size) {
  require part < outline.parts.size
  claim any row in 0..outline.parts.size {
    is_within(outline.parts, row, part) and says_something(outline.parts, row)
  }

  leaf = outline.end(part) - 1

  // A part's last row has no children, so it's content.
  prove is_within(outline.parts, leaf, part) and says_something(outline.parts, leaf)
}

proof fn intact_parts_are_well_chosen(
  outline: Outline,
  targets: [Size],
  left_out: [Size],
  intact: [Size],
  spans: [Span],
) {
  spec rows = outline.parts

  require every part in intact {
    is_asked(rows, targets, part) and is_intact(rows, left_out, part)
  }

  require every row in 0..rows.size { is_covered(rows, spans, row) == is_under(rows, intact, row) }
  require every span in spans {
    span.is_of_siblings(rows) and intact.has(span.first) and intact.has(span.last)
  }

  claim every span in spans {
    is_well_chosen(rows, targets, left_out, span) and span.is_whole(rows, left_out)
  }

  prove every part in intact { is_nameable(rows, targets, left_out, part) } by {
    has_content(outline, part)
  }
}

proof fn remainder_is_well_chosen(
  outline: Outline,
  targets: [Size],
  left_out: [Size],
  part: Size,
  losses: [Size],
  rest: [Span],
) {
  spec rows = outline.parts

  require is_asked(rows, targets, part), are_losses(rows, left_out, part, losses)
  require every span in rest { remainder.is_piece(outline, part, losses, span) }
  require every row in 0..rows.size {
    if says_something(rows, row) {
      is_covered(rows, rest, row)
        == (is_within(rows, row, part) and not is_under(rows, losses, row))
    }
  }

  claim every span in rest {
    is_well_chosen(rows, targets, left_out, span) and span.is_whole(rows, left_out)
  }

  prove every loss in losses {
    any row in 0..rows.size {
      is_within(rows, row, loss) and says_something(rows, row) and is_under(rows, left_out, row)
    }
  } by {
    has_content(outline, loss)
  }

  prove every span in rest { is_well_chosen(rows, targets, left_out, span) } by {
    has_content(outline, span.first)
    has_content(outline, span.last)
  }
}

proof fn exception_is_well_chosen(
  outline: Outline,
  targets: [Size],
  left_out: [Size],
  part: Size,
  losses: [Size],
  exception: [Span],
) {
  spec rows = outline.parts

  require is_asked(rows, targets, part), are_losses(rows, left_out, part, losses)
  require are_in_order(rows, exception)
  require every row in 0..rows.size {
    is_covered(rows, exception, row) == is_under(rows, losses, row)
  }

  require every span in exception {
    span.is_of_siblings(rows) and losses.has(span.first) and losses.has(span.last)
  }

  claim is_well_chosen(rows, targets, left_out, Span { first: part, last: part })
  claim is_exception(rows, left_out, part, exception)

  // The losses would have been collapsed further if nothing were left.
  prove has_more(rows, left_out, part) by { prove is_within(rows, losses[0], part) }
}

// Spans that come after the row `boundary` can follow those that end before it.
proof fn stay_in_order(outline: Outline, earlier: [Span], later: [Span], boundary: Int) {
  spec rows = outline.parts

  require are_in_order(rows, earlier), are_in_order(rows, later)
  require if earlier.last() is some(span) {
    span.last < rows.size and outline.end(span.last) <= boundary
  }

  require every span in later { boundary <= span.first }

  claim are_in_order(rows, earlier + later)
}

pub proof fn only_targets_are_covered(
  parts: [Part],
  targets: [Size],
  left_out: [Size],
  spans: [Span],
) {
  require every span in spans { is_well_chosen(parts, targets, left_out, span) }
  claim every row in 0..parts.size {
    if says_something(parts, row) and is_covered(parts, spans, row) {
      is_under(parts, targets, row)
    }
  }
}
