// Sorts the chosen parts and ranges into groups that share a noun, and shortens their labels.

import ./citing { Labels, are_rows, cite }
import ./meaning { link_to, links_for }
import ./misreading { reads_in_place }
import ./outline { Outline }
import ./phrase { Link }
import ./selection { Span }
import ./structure { Part }
import ./style { Conjunction }

// The items that share a noun and a container, as in "sections 1 and 3 through 5 of article II".
pub data Group {
  // The level whose name is the noun.
  level: Int,
  container: Size?,
  items: List<Item>,
  // The last part that was named, with none of its labels dropped.
  latest: Labels,
}

// Whether `latest` names the part that the last item ends with.
pub spec fn Group.is_sound(self) -> Bool {
  @items.last() is some(item) and @latest.last() == (item.last else item.first).last()
}

// Whether its level and its parts are all in the outline.
pub spec fn Group.fits(self, outline: Outline) -> Bool {
  0 <= @level < outline.levels.size
    and (if @container is some(part) { part < outline.parts.size })
    and are_rows(outline, @latest)
    and every item in @items {
      are_rows(outline, item.first) and if item.last is some(last) { are_rows(outline, last) }
    }
}

fn Group.has_range(self) -> Bool { @items.any(item => item.last is not none) }

pub fn Group.names_several(self) -> Bool { @items.size > 1 or @has_range() }

pub fn Group.is_plural(self, conjunction: Conjunction) -> Bool {
  match conjunction {
    :and => @names_several()
    :or => @has_range()
  }
}

// The labels that are printed for one part, or for the two ends of a range.
pub data Item { first: Labels, last: Labels? }

spec fn Item.links(self, parts: [Part]) -> [Link] {
  if @last is some(last) {
    [link_to(parts, named_part(@first), :range_start), link_to(parts, named_part(last), :range_end)]
  } else {
    [link_to(parts, named_part(@first), :single)]
  }
}

pub spec fn item_links(parts: [Part], items: [Item]) -> [Link] {
  item = items.last() else return []
  item_links(parts, items[..items.size - 1]) + item.links(parts)
}

pub spec fn group_links(parts: [Part], groups: [Group]) -> [Link] {
  group = groups.last() else return []
  group_links(parts, groups[..groups.size - 1]) + item_links(parts, group.items)
}

pub fn make_groups(outline: Outline, place: Size?, spans: [Span]) -> List<Group> {
  proved require every span in spans { span.first <= span.last < outline.parts.size }
  claim every group in result { group.is_sound() and group.fits(outline) }
  claim group_links(outline.parts, result) == links_for(outline.parts, spans)

  var groups = List<Group>()
  for at, span in spans {
    invariant every group in groups { group.is_sound() and group.fits(outline) }
    invariant group_links(outline.parts, groups) == links_for(outline.parts, spans[..at])

    citation = cite(outline, place, span.first)
    level = citation.noun_level(outline)
    end = cite(outline, place, span.last).labels

    // The end of a range is known to be a sibling of its start, so in full it can't be misread.
    last: Labels? = if span.last == span.first {
      none
    } else {
      shorten(outline, citation.labels, end) else end
    }

    if edit groups.last() is some(group)
        and outline.can_share_noun(group.level, level)
        and group.container == citation.container
        and shorten(outline, group.latest, citation.labels) is some(first) {
      group.items.push(Item { first, last })
      group.latest = end
    } else {
      items: List<Item> = [Item { first: citation.labels, last }]
      groups.push(Group { level, container: citation.container, items, latest: end })
    }
  }

  groups
}

// Drops as many labels as the reader can put back from `previous`, which comes just before in the
// same list. Returns none if they would be misread there even with none dropped.
fn shorten(outline: Outline, previous: Labels, labels: Labels) -> Labels? {
  proved require are_rows(outline, previous) and are_rows(outline, labels)

  // Putting back the start of `previous` gives the whole citation again.
  claim if result is some(short) {
    0 <= labels.size - short.size < previous.size
      and previous[..labels.size - short.size] + short == labels
  }

  claim if result is some(short) { are_rows(outline, short) }

  var shared = 0
  while shared + 1 < min(previous.size, labels.size) and previous[shared] == labels[shared] {
    shared += 1
  }

  for dropped in reverse 0..=shared {
    if reads_in_place(outline, previous, dropped, labels[dropped]) { return copy labels[dropped..] }
  }

  none
}

pub fn named_part(labels: Labels) -> Size {
  claim result == labels.last()

  labels[labels.size - 1]
}
