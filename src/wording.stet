// Puts the chosen parts and ranges into words.

import ./citing { Labels, cite, shorten }
import ./outline { Outline }
import ./phrase { Link, Phrase, Role }
import ./selection { Span }

// The items that share a noun and a container, as in "sections 1 and 3 through 5 of article II".
type Group {
  level: Int,
  container: Size?,
  items: List<Item>,
  // The last part that was named, with none of its labels dropped.
  latest: Labels,
}

// The labels that are printed for one part, or for the two ends of a range.
type Item { first: Labels, last: Labels? }

pub fn write(outline: Outline, spans: [Span]) -> Phrase {
  groups = make_groups(outline, spans)

  // Commas between groups would be lost among the commas and the "and" inside one.
  mark = if groups.any(group => group.items.size > 1) { ";" } else { "," }

  var phrase = Phrase {}
  for at, group in groups {
    if at > 0 { phrase.add_words(separator(at, groups.size, mark)) }
    write_items(edit phrase, outline, group)
    write_containers(edit phrase, outline, group.container)
  }

  phrase
}

fn make_groups(outline: Outline, spans: [Span]) -> List<Group> {
  var groups = List<Group>()
  for span in spans {
    citation = cite(outline, span.first)
    level = outline.parts[citation.labels[0]].level
    end = cite(outline, span.last).labels

    // The end of a range is known to be a sibling of its start, so in full it can't be misread.
    last: Labels? = if span.last == span.first {
      none
    } else {
      shorten(outline, citation.labels, end) else end
    }

    if edit groups.last() is some(group)
        and group.level == level
        and group.container == citation.container
        and shorten(outline, group.latest, citation.labels) is some(first) {
      group.items.push(Item { first, last })
      group.latest = end
    } else {
      items: List<Item> = [Item { first: citation.labels, last }]
      groups.push(Group { level, container: citation.container, items, latest: end })
    }
  }

  groups
}

// What comes before the entry at `at`, in a list of `count`.
fn separator(at: Int, count: Int, mark: Str) -> Text {
  if at < count - 1 { "{mark} " } else if count == 2 { " and " } else { "{mark} and " }
}

fn write_items(edit phrase: Phrase, outline: Outline, group: Group) {
  level = outline.levels[group.level]
  is_plural = group.items.size > 1 or group.items.any(item => item.last is not none)
  phrase.add_words("{if is_plural { level.plural } else { level.name }} ")

  for at, item in group.items {
    if at > 0 { phrase.add_words(separator(at, group.items.size, ",")) }
    if item.last is some(last) {
      write_labels(edit phrase, outline, item.first, :range_start)
      phrase.add_words(" through ")
      write_labels(edit phrase, outline, last, :range_end)
    } else {
      write_labels(edit phrase, outline, item.first, :single)
    }
  }
}

// A container may need one of its own, as in "of article II of part 1".
fn write_containers(edit phrase: Phrase, outline: Outline, innermost: Size?) {
  var next = innermost
  while next is some(container) {
    citation = cite(outline, container)
    phrase.add_words(" of {outline.level(citation.labels[0]).name} ")
    write_labels(edit phrase, outline, citation.labels, :container)
    next = citation.container
  }
}

fn write_labels(edit phrase: Phrase, outline: Outline, labels: Labels, role: Role) {
  text = labels.map(part => outline.printed_label(part)).join("")
  phrase.add_label(text, Link { id: outline.parts[labels[labels.size - 1]].id, role })
}
