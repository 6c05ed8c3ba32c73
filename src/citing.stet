// Decides which labels a reader needs in order to find a part.
//
// Citations are made from an *origin*, which is the part whose surroundings can go unsaid. That's
// the reader's place, or in an exception, the part that it follows. With none, they're in full.

import ./outline { Outline }
import ./structure { is_parent, is_within }

// The parts whose labels are printed together, outermost first, as in "3(a)(1)".
pub type Labels = List<Size> where it.size > 0

pub spec fn are_rows(outline: Outline, labels: [Size]) -> Bool {
  every part in labels { part < outline.parts.size }
}

// One noun's worth of a reference. In "section 3(a) of article II", the labels are those of 3 and
// (a), and the container is the article.
pub data Citation { labels: Labels, container: Size? }

pub spec fn Citation.fits(self, outline: Outline) -> Bool {
  are_rows(outline, @labels) and if @container is some(part) { part < outline.parts.size }
}

pub fn Citation.noun_level(self, outline: Outline) -> Int {
  proved require @fits(outline)
  claim 0 <= result < outline.levels.size

  outline.noun_level(@labels[0], @labels[@labels.size - 1])
}

// Whether only its container, or its lack of one, tells it from a citation of another part.
pub fn Citation.has_twin(self, outline: Outline) -> Bool {
  proved require @fits(outline)

  outline.rivals.has_twin(outline.last_bare_part(@labels[0], @labels[@labels.size - 1]))
}

// "Paragraph (2)" by itself is read as "of this subsection", the level just above. So a paragraph
// that's directly in a section has to say so. "Section 2.1" goes by the level of Article 2.
pub fn Citation.implies_container(self, outline: Outline) -> Bool {
  proved require @fits(outline)

  level = outline.parts[@labels[0]].level
  @container is some(container)
    and outline.parts[container].level == level - 1
    and not outline.names[level].is_shared()
    and not outline.names[@noun_level(outline)].is_shared()
    and not @has_twin(outline)
}

// Whether "this section", or the like, means `part` to someone who is reading at `origin`. It
// doesn't if two levels are called sections.
pub fn is_here(outline: Outline, origin: Size?, part: Size) -> Bool {
  proved require part < outline.parts.size

  origin is some(inner)
    and outline.holds(part, inner)
    and not outline.names[outline.parts[part].level].is_shared()
}

// Leaves out the labels that the origin supplies.
pub fn cite(outline: Outline, origin: Size?, part: Size) -> Citation {
  spec rows = outline.parts
  spec first = result.labels[0]

  proved require part < rows.size

  // The labels lead down to the part with none missed out, from its container if it needs one.
  claim result.labels.last() == part
  claim every at in 1..result.labels.size {
    is_parent(rows, result.labels[at], result.labels[at - 1])
  }

  claim if outline.numbering(first) != :continuous { is_parent(rows, first, result.container) }

  // A container comes before what's in it, so a chain of them ends.
  claim if result.container is some(outer) { outer < part }
  claim result.fits(outline)

  // A prefix is left off only if the origin is inside the part that it names.
  claim if outline.numbering(first) is :dotted | :parenthesized
      and result.container is some(outer) {
    origin is some(inner) and is_within(rows, inner, outer)
  }

  var labels: List<Size> = [part], head = part
  while outline.numbering(head).is_attached() and outline.parent(head) is some(parent) {
    invariant labels.first() == part and labels.last() == head
    invariant every at in 1..labels.size { is_parent(rows, labels[at - 1], labels[at]) }

    if outline.numbering(head) == :parenthesized and is_here(outline, origin, parent) { break }
    labels.push(parent)
    head = parent
  }

  labels.reverse()
  container = if outline.numbering(head) == :continuous { none } else { outline.parent(head) }
  Citation { labels, container }
}

// The last citation in a reference to `part`, which is its own unless it needs an "of". If this has
// a container, that's one that holds the origin. With `inside`, which is a part around `part`, it's
// the last before the reference would name a container that isn't inside that one.
pub fn last_citation(
  outline: Outline,
  origin: Size?,
  part: Size,
  inside: Size? = none,
) -> Citation {
  proved require part < outline.parts.size
  claim result.fits(outline)

  var citation = cite(outline, origin, part)
  while citation.container is some(container) and not is_here(outline, origin, container) {
    decreases if citation.container is some(row) { row + 1 } else { 0 }

    if inside is some(outer) and container <= outer { break }
    citation = cite(outline, origin, container)
  }

  citation
}
