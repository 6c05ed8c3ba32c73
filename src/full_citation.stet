// How a part looks when it's cited in full. These are only made along with an outline, to find the
// parts that would be cited alike or nearly so. What a phrase prints is citing.stet's `Citation`.

import ./level_names { LevelName }
import ./structure { Level, Part, RowIndex, have_levels }

// All that a reader is told of a part. For "section 3(a) of article II", that's the position of the
// article, the level of sections, and "3(a)".
pub data FullCitation { container: Size?, noun_level: Int, labels: Text }

pub spec fn FullCitation.fits(self, names: [LevelName], parts: [Part]) -> Bool {
  0 <= @noun_level < names.size and if @container is some(part) { part < parts.size }
}

// Whether the citations and their parts are all in the outline.
pub spec fn are_cited(names: [LevelName], parts: [Part], cited: Map<FullCitation, Size>) -> Bool {
  every citation, part in cited { citation.fits(names, parts) and part < parts.size }
}

// The citation of the next part, where `earlier` has one for each row above it.
pub fn after(
  earlier: [FullCitation],
  levels: [Level],
  names: [LevelName],
  parts: [Part],
  index: RowIndex,
) -> FullCitation {
  proved require names.size == levels.size and have_levels(parts, levels) and index.is_of(parts)
  proved require earlier.size < parts.size
  proved require every citation in earlier { citation.fits(names, parts) }
  claim result.fits(names, parts)

  at = earlier.size
  parent = index.parents[at]
  numbering = levels[parts[at].level].numbering
  label = structure.seen_label(levels, parts[at], parent)
  number = index.numbers[at]
  noun_level = level_names.noun_level(names, parts[number.first].level, parts[number.last].level)
  if numbering.is_attached() and parent is some(outer) {
    FullCitation {
      container: earlier[outer].container,
      noun_level,
      labels: earlier[outer].labels + label,
    }
  } else {
    FullCitation {
      container: if numbering == :continuous { none } else { parent },
      noun_level,
      labels: label,
    }
  }
}
