// Decides which parts a phrase names. Nothing here looks at a label, so the answer follows the
// actual outline, whatever its numbering seems to say.

import ./outline { Outline }

// Returns the fewest parts that hold exactly the targets' content, in the order of the document.
internal fn collapse(outline: Outline, targets: [Size]) -> List<Size> {
  var parts = List<Size>()
  for stretch in find_stretches(outline, targets) {
    var at = stretch.start
    while at < stretch.end {
      if outline.end(at) <= stretch.end {
        parts.push(at)
        at = outline.end(at)
      } else {
        // This is a heading over more than was asked for, so only some of its children are named.
        at += 1
      }
    }
  }

  parts
}

// Consecutive rows of the outline, all of whose content was asked for.
type Stretch { start: Size, end: Size }

// A stretch takes in the bare headings above a target. They add no content, and so they join up
// targets that have nothing else between them.
fn find_stretches(outline: Outline, targets: [Size]) -> List<Stretch> {
  var stretches = List<Stretch>()
  for target in targets.sorted() {
    var start = target
    while start > 0 and not outline.is_content(start - 1) { start -= 1 }

    end = outline.end(target)
    if edit stretches.last() is some(last) and start <= last.end {
      last.end = max(last.end, end)
    } else {
      stretches.push(Stretch { start, end })
    }
  }

  stretches
}
