// A passage is one list of groups: a whole phrase less its exceptions, or what's in one exception.
// This decides where each is cited from, and so what goes unsaid in it.

import ./citing { is_here, last_citation }
import ./grouping { Group, group_links, item_links, make_groups, named_part }
import ./meaning { link_to, links_for }
import ./misreading { has_rival_in_exception }
import ./outline { Outline }
import ./selection { Span }
import ./structure { is_within }
import ./style { Style }

// What's done about "of this section", for a container that holds the origin.
pub type OfThis =
  | said
  // The noun is enough, as in "subsection (b)".
  | implied
  // The reader may not be at the origin, so nothing is called "this".
  | in_exception

pub data Passage {
  // The reader's place, or in an exception, the part that it follows. With none, every citation is
  // in full.
  origin: Size?,
  of_this: OfThis,
  groups: List<Group>,
}

pub spec fn Passage.fits(self, outline: Outline) -> Bool {
  every group in @groups { group.is_sound() and group.fits(outline) }
}

// Whether the passage's words hold for a reader at `place`. An exception's hold anywhere, since
// nothing in it is called "this".
pub spec fn Passage.is_read_from(self, place: Size?) -> Bool { @is_exception() or @origin == place }

pub fn Passage.for_phrase(outline: Outline, place: Size?, spans: [Span], style: Style) -> Passage {
  proved require every span in spans { span.first <= span.last < outline.parts.size }
  claim result.fits(outline) and result.origin == place
  claim group_links(outline.parts, result.groups) == links_for(outline.parts, spans)

  groups = make_groups(outline, place, spans)

  // In "section 2 and subsection (b)", the subsection would seem to be section 2's.
  is_implied = not style.always_says_this
    and groups.count(group => just_here(outline, place, group) is none) == 1
    and groups.all(group => implies_container(outline, place, group))
  Passage { origin: place, of_this: if is_implied { :implied } else { :said }, groups }
}

// `lost` has the spans that `whole` loses.
pub fn Passage.for_exception(outline: Outline, whole: Size, lost: [Span]) -> Passage {
  proved require every span in lost { whole < span.first <= span.last < outline.parts.size }
  claim result.fits(outline) and result.is_exception()
  claim group_links(outline.parts, result.groups) == links_for(outline.parts, lost)

  has_rival = lost.any(span => has_rival_in_exception(outline, whole, span.first))
  origin: Size? = if has_rival { none } else { whole }
  Passage { origin, of_this: :in_exception, groups: make_groups(outline, origin, lost) }
}

pub fn Passage.is_exception(self) -> Bool { @of_this == :in_exception }

// Returns the group's part, if the group is written as just "this section" or the like.
pub fn Passage.called_this(self, outline: Outline, group: Group) -> Size? {
  proved require group.fits(outline)

  if @is_exception() { none } else { just_here(outline, @origin, group) }
}

// Returns the group's part if it has just one, and that can be called "this section" or the like.
// In a list or a range a part keeps its label, which is shorter than breaking the list around it.
fn just_here(outline: Outline, place: Size?, group: Group) -> Size? {
  proved require group.fits(outline)
  claim if result is some(here) { is_within(outline.parts, place else -1, here) }
  claim if group.is_sound() and result is some(here) {
    item_links(outline.parts, group.items) == [link_to(outline.parts, here, :single)]
  }

  part = named_part(group.latest)
  if not group.names_several() and is_here(outline, place, part) { part } else { none }
}

// Whether the group would be understood without any "of this section", or the like.
fn implies_container(outline: Outline, place: Size?, group: Group) -> Bool {
  proved require group.fits(outline)

  if group.container is none or just_here(outline, place, group) is not none { return true }
  group.items.all(
    item => last_citation(outline, place, named_part(item.first)).implies_container(outline)
  )
}
