// Finds, once for each outline, the parts that a reader could confuse. misreading.stet says what a
// phrase does about them.
//
// No two parts are cited alike in full, or the outline would have been refused. But a phrase leaves
// off prefixes and containers, and what's left may fit another part too. These are the terms:
//
// - A *rival* is any such other part. It may simply have the same label, as clause (i) and
//   subsection (i) do, or be one of the three kinds below.
// - A *twin* has the same noun and number as a part whose first label is of another level, so only
//   their containers tell them apart. Chapter 1 and an Article 1 inside it can each have a "Section
//   1.1". Each is the other's twin, if one has no container or its container holds the other's.
// - An *echo* has a part's level and label, and is deeper in that part's parent. With 2(1) and
//   2(a)(1), the second is an echo of the first, and either is a "paragraph (1)" in section 2.
// - A *namesake rival* has the same label at another level that goes by the same name, as a "rule
//   (1)" inside an item and a "rule (1)" at the top do. *Namesakes* by themselves are levels and
//   not parts, and level_names.stet finds them.

import ./full_citation { FullCitation, are_cited }
import ./level_names { LevelName }
import ./structure { Level, Part, RowIndex, have_levels }

pub type Rivals {
  // Each part's parent, and its `seen_label`.
  labels_in_use: Set<(Size?, Text)>,
  // The parts that have an echo.
  echoed: Set<Size>,
  // The parts that have a twin. Each is the last part of its number.
  twins: Set<Size>,
}

pub fn Rivals.new(
  levels: [Level],
  names: [LevelName],
  parts: [Part],
  index: RowIndex,
  cited: Map<FullCitation, Size>,
) -> Rivals {
  proved require have_levels(parts, levels)
    and index.is_of(parts)
    and are_cited(names, parts, cited)

  var labels_in_use = Set<(Size?, Text)>()
  for at, parent in index.parents {
    labels_in_use.add((parent, structure.seen_label(levels, parts[at], parent)))
  }

  Rivals {
    labels_in_use,
    echoed: find_echoed(levels, parts, index),
    twins: find_twins(names, parts, index, cited),
  }
}

// Whether a part that's directly in `parent` has `label` as its `seen_label`.
pub fn Rivals.has_label_in(self, parent: Size?, label: Str) -> Bool {
  @labels_in_use.has((parent, label))
}

// The same, for the parts that have no parent.
pub fn Rivals.has_label_at_top(self, label: Str) -> Bool { @has_label_in(none, label) }

pub fn Rivals.has_echo(self, part: Size) -> Bool { @echoed.has(part) }

pub fn Rivals.has_twin(self, part: Size) -> Bool { @twins.has(part) }

pub fn Rivals.has_any_twins(self) -> Bool { not @twins.is_empty() }

// Only a part that skips a level can have an echo, and the echo is in a later sibling.
fn find_echoed(levels: [Level], parts: [Part], index: RowIndex) -> Set<Size> {
  proved require have_levels(parts, levels) and index.is_of(parts)

  var echoed = Set<Size>(), last_to_skip = Map<(Int, Text), Size>()
  for at, part in parts {
    invariant every _, earlier in last_to_skip { earlier < at }

    parent = index.parents[at] else continue
    skips_level = parts[parent].level + 1 < part.level
    if not skips_level and last_to_skip.is_empty() { continue }

    key = (part.level, structure.seen_label(levels, part, parent))
    if last_to_skip.get(key) is some(earlier)
        and index.parents[earlier] is some(outer)
        and at < index.ends[outer] {
      echoed.add(earlier)
    }

    if skips_level { last_to_skip[key] = at }
  }

  echoed
}

// Each pair is found from the twin whose container is further in.
fn find_twins(
  names: [LevelName],
  parts: [Part],
  index: RowIndex,
  cited: Map<FullCitation, Size>,
) -> Set<Size> {
  proved require index.is_of(parts) and are_cited(names, parts, cited)

  var twins = Set<Size>()
  for citation, part in cited {
    if citation.container is none or not is_dotted_number(citation.labels) { continue }

    // Tries the same words with each container that's further out, and then with none.
    var container = citation.container
    while container is some(inner) {
      decreases if container is some(row) { row + 1 } else { 0 }

      container = index.parents[inner]
      for noun_level in names[citation.noun_level].namesakes {
        if cited.get(FullCitation { ..citation, container, noun_level }) is some(other)
            and parts[index.numbers[other].first].level != parts[index.numbers[part].first].level {
          twins.extend([part, other])
        }
      }
    }
  }

  twins
}

// Whether a part with these full labels could be a twin.
//
// Two levels with bare labels never share a name, so one of each pair of twins has its noun from a
// dotted level. The other may just have a label such as "1.1", so this goes by the text and not by
// the levels. No label holds a parenthesis, so one in the text means that the part is past the end
// of its number. "Section 1.1(a)" goes by whether Section 1.1 has a twin.
fn is_dotted_number(labels: Str) -> Bool { labels.has('.') and not labels.has('(') }
