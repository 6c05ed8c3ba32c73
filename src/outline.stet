// A document's outline: its levels, its parts, and which parts are inside which.

// How the parts of one level are cited.
pub type Numbering
  // "section 5". The label is unique in the whole document, so its container is never named.
  =
    | continuous
    // "section 5 of article II". The labels start again in each container.
    | restarting
    // "section 5.1". The label follows its parent's, and is never printed without it.
    | dotted
    // "section 5(a)". The label follows its parent's, which is dropped where it's understood.
    | parenthesized

pub data Level { name: Text, plural: Text, numbering: Numbering }

// One row of an outline. Its parent is the nearest row above it that has a lower level.
pub data Part {
  // The caller's own name for the part, such as its anchor in a page.
  id: Text,
  // An index into the outline's levels.
  level: Int,
  // Without the punctuation that its level adds, so "a" and not "(a)".
  label: Text,
  // False if the part is only a heading over its children, with no lead-in or closing words.
  has_own_text: Bool = true,
}

pub type OutlineError = unknown_level(Text) | repeated_id(Text)

pub OutlineError is Shown {
  fn text(self) -> Text {
    match self {
      :unknown_level(id) => "the level of part \"{id}\" isn't one of the outline's levels"
      :repeated_id(id) => "two parts have the id \"{id}\""
    }
  }
}

// Inside the package, a part is known by its position in `parts`.
pub type Outline {
  pub readonly levels: List<Level>,
  pub readonly parts: List<Part>,
  parents: List<Size?>,
  ends: List<Size>,
  positions: Map<Text, Size>,
}

// Checks and indexes an outline, whose parts are in the order of the document.
pub fn Outline.new(take levels: List<Level>, take parts: List<Part>) -> Outline fails OutlineError {
  var positions = Map<Text, Size>()
  for at, part in parts {
    if not 0 <= part.level < levels.size { fail :unknown_level(part.id) }
    if positions.has(part.id) { fail :repeated_id(part.id) }
    positions[part.id] = at
  }

  parents = find_parents(parts)
  ends = find_ends(parts)
  Outline { levels, parts, parents, ends, positions }
}

fn find_parents(parts: [Part]) -> List<Size?> {
  var parents = List<Size?>()
  for at, part in parts {
    var above = Size.of(at - 1)
    while above is some(candidate) and parts[candidate].level >= part.level {
      above = parents[candidate]
    }

    parents.push(above)
  }

  parents
}

// A part is passed over once for each of its ancestors, so this isn't quadratic in the parts.
fn find_ends(parts: [Part]) -> List<Size> {
  var ends = List<Size>()
  for at, part in parts {
    var end = at + 1
    while end < parts.size and parts[end].level > part.level { end += 1 }
    ends.push(end)
  }

  ends
}

internal fn Outline.find(self, id: Str) -> Size? { @positions.get(id) }

internal fn Outline.parent(self, part: Size) -> Size? { @parents[part] }

// The position just past the last of a part's descendants.
internal fn Outline.end(self, part: Size) -> Size { @ends[part] }

// Whether a part says anything that its children don't. One with no children always does, even if
// it's only marked "Reserved", so that no range or parent can take it in unasked.
internal fn Outline.is_content(self, part: Size) -> Bool {
  @parts[part].has_own_text or @end(part) == part + 1
}
