// Decides which labels a reader needs in order to find a part.

import ./outline { Outline }

// The parts whose labels are printed together, outermost first, as in "3(a)(1)".
pub type Labels = List<Size> where it.size > 0

// One noun's worth of a reference. In "section 3(a) of article II", the labels are those of 3 and
// (a), and the container is the article.
pub data Citation { labels: Labels, container: Size? }

pub fn cite(outline: Outline, part: Size) -> Citation {
  var labels: List<Size> = [part], head = part
  while outline.numbering(head).is_attached() and outline.parent(head) is some(parent) {
    labels.push(parent)
    head = parent
  }

  labels.reverse()
  container = if outline.numbering(head) == :continuous { none } else { outline.parent(head) }
  Citation { labels, container }
}
