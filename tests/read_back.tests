// Writes phrases for made-up outlines, and checks what the reader makes of them.

import random { Rng }
import secref { Conjunction, Outline, Part, Piece, Role, Style }
import ./made_up { make_dense_document, make_document, make_dotted_document, pick }
import ./reader { Document, read_phrase }
import ./samples { charter, level, nested_rules, sketch, statute_with_reused_labels }

// The parts that are, or are inside, one of `parts`, and that say something themselves.
fn content(document: Document, parts: [Int]) -> List<Int> {
  document.all().filter(part => {
    document.lineage(part).any(outer => parts.has(outer))
      and (document.parts[part].has_own_text or document.children(part).is_empty())
  })
}

fn content_less(document: Document, parts: [Int], left_out: [Int]) -> List<Int> {
  removed = content(document, left_out)
  content(document, parts).filter(part => not removed.has(part))
}

// The parts whose content is all wanted, when their parent's isn't.
fn largest_parts(document: Document, wanted: [Int]) -> List<Int> {
  whole = document.all().filter(part => content(document, [part]).all(inner => wanted.has(inner)))
  whole.filter(part => not (document.parent(part) is some(parent) and whole.has(parent)))
}

// The sizes of the runs of neighbors at one level, among `parts`.
fn run_sizes(document: Document, parts: [Int]) -> List<Int> {
  var sizes = List<Int>()
  for at, part in parts {
    before = document.children(document.parent(part)).filter(sibling => sibling < part).last()
    if at > 0
        and before == parts[at - 1]
        and document.parts[parts[at - 1]].level == document.parts[part].level {
      sizes[sizes.size - 1] += 1
    } else {
      sizes.push(1)
    }
  }

  sizes
}

// The role of each label that it takes to name `parts`.
fn roles(document: Document, parts: [Int], style: Style) -> List<Role> {
  run_sizes(document, parts).flat_map(size => {
    if size >= style.shortest_range {
      [Role.range_start, Role.range_end]
    } else {
      List.filled(size, Role.single)
    }
  })
}

// What should be named, going by the rules in NOTES.md. A part with an exception is a key of it.
data Naming { parts: List<Int> = [], exceptions: Map<Int, List<Int>> = Map() }

fn model(document: Document, targets: [Int], left_out: [Int], style: Style) -> Naming {
  removed = content(document, left_out)
  var naming = Naming {}
  for part in largest_parts(document, content(document, targets)) {
    lost = content(document, [part]).filter(inner => removed.has(inner))
    left = content(document, [part]).filter(inner => not removed.has(inner))
    (exception, rest) = (largest_parts(document, lost), largest_parts(document, left))
    if content(document, rest) == left
        and roles(document, rest, style).size <= 1 + roles(document, exception, style).size {
      naming.parts.extend(rest)
    } else {
      naming.parts.push(part)
      naming.exceptions[part] = exception
    }
  }

  naming
}

// The role of each label but the containers', and whether it's left out.
fn Naming.roles(self, document: Document, style: Style) -> List<(Role, Bool)> {
  var all = List<(Role, Bool)>(), whole = List<Int>()
  for part in @parts {
    if @exceptions.get(part) is some(lost) {
      all.append(roles(document, replace(edit whole, []), style).map(role => (role, false)))
      all.push((:single, false))
      all.append(roles(document, lost, style).map(role => (role, true)))
    } else {
      whole.push(part)
    }
  }

  all + roles(document, whole, style).map(role => (role, false))
}

// Chooses parts to leave out, and adds some parts around them to the targets.
fn choose_left_out(edit rng: Rng, document: Document, edit targets: List<Int>) -> List<Int> {
  share = pick(edit rng, [0.05, 0.2, 0.5])
  var left_out: List<Int> = [rng.below(document.parts.size)]
  for part in document.all() {
    if rng.chance(if document.parent(part) is none { 0.05 } else { share }) { left_out.push(part) }
  }

  for part in left_out {
    if rng.chance(0.5) { targets.push(pick(edit rng, document.lineage(part))) }
  }

  rng.shuffle(edit left_out)
  left_out
}

// A piece without any nouns or joining words.
fn skeleton(piece: Piece) -> Piece {
  if piece.link is not none { return piece }
  Piece { text: piece.text.char_list().filter(c => c is ',' | ';').map(c => "{c}").join("") }
}

// Makes one request of a document, checks the phrase and returns its text, which is empty if
// nothing was left.
fn check_request(
  edit rng: Rng,
  document: Document,
  leaves_out: Bool = false,
  conjunction: Conjunction = :and,
) -> Text {
  share = pick(edit rng, [0.05, 0.3, 0.7])
  var targets: List<Int> = [rng.below(document.parts.size)]
  for part in document.all() {
    if rng.chance(if document.children(part).is_empty() { share } else { 0.05 }) {
      targets.push(part)
    }
  }

  left_out: List<Int> = if leaves_out {
    choose_left_out(edit rng, document, edit targets)
  } else {
    []
  }

  rng.shuffle(edit targets)
  place: Int? = if rng.chance(0.2) { none } else { rng.below(document.parts.size) }
  style = Style {
    range_word: if rng.chance(0.5) { :through } else { :to },
    shortest_range: 2 + rng.below(3),
    has_serial_comma: rng.chance(0.5),
    always_says_this: rng.chance(0.2),
    conjunction,
  }

  outline = Outline.new(document.levels, document.parts)
  place_id: Str? = if place is some(part) { document.parts[part].id } else { none }
  ids = targets.map(part => document.parts[part].id)
  lost_ids = left_out.map(part => document.parts[part].id)
  wanted = content_less(document, targets, left_out)
  if wanted.is_empty() {
    expect secref.phrase(outline, ids, place_id, style, lost_ids) fails :nothing_left
    return ""
  }

  phrase = secref.phrase(outline, ids, place_id, style, lost_ids)
  reading = read_phrase(document, place, phrase.text(), style)

  // It covers exactly what was asked for, and each link goes where the reader went.
  expect content_less(document, reading.parts, reading.exceptions.values().join([])) == wanted
  expect phrase.pieces.filter_map(piece => piece.link) == reading.links

  // An exception is inside its own part, and leaves some of it.
  for whole, lost in reading.exceptions {
    expect lost.all(part => document.lineage(part)[1..].has(whole))
    expect not content_less(document, [whole], lost).is_empty()
  }

  // Without a place, it reads the same from anywhere.
  if place is none {
    expect read_phrase(document, rng.below(document.parts.size), phrase.text(), style) == reading
  }

  // A capital changes the first letter, and nothing else.
  opening =
    secref.phrase(outline, ids, place_id, Style { ..style, starts_sentence: true }, lost_ids)
  expect opening.text() == phrase.text()[..1].upper_ascii() + phrase.text()[1..]
  expect opening.pieces.map(piece => piece.link) == phrase.pieces.map(piece => piece.link)

  // An "or" changes no label or link, and no comma or semicolon.
  if conjunction == :or {
    plain = secref.phrase(outline, ids, place_id, Style { ..style, conjunction: :and }, lost_ids)
    expect phrase.pieces.map(skeleton) == plain.pieces.map(skeleton)
  }

  // It's collapsed, in order, and has a range for each long run and for nothing else.
  naming = model(document, targets, left_out, style)
  expect reading.parts == naming.parts and reading.exceptions == naming.exceptions
  cited = reading.links.filter(link => link.role != :container)
  expect cited.map(link => (link.role, link.is_left_out)) == naming.roles(document, style)

  phrase.text()
}

test "a phrase is read back as exactly what was asked for" (seed: Int) {
  var rng = random.new(seed)
  document = make_document(edit rng)
  for _ in 0..4 { _ = check_request(edit rng, document) }
}

test "the made-up requests reach every kind of wording" {
  var rng = random.new(1), phrases = List<Text>()
  for _ in 0..100 {
    document = make_document(edit rng)
    for _ in 0..6 { phrases.push(check_request(edit rng, document)) }
  }

  for wording in [
    " through ", ") to (", ") and (", ")(", " of this ", " of part ", " and this ", "; ", " bis",
  ] {
    expect phrases.count(phrase => phrase.contains(wording)) >= 5
  }
}

test "a phrase with parts left out is read back as exactly what's left" (seed: Int) {
  var rng = random.new(seed)
  for document in [make_document(edit rng), make_dense_document(edit rng)] {
    for _ in 0..4 { _ = check_request(edit rng, document, leaves_out: true) }
  }
}

test "the made-up requests reach every kind of exception" {
  var rng = random.new(1), phrases = List<Text>()
  for _ in 0..100 {
    document = make_dense_document(edit rng)
    for _ in 0..6 {
      phrases.push(check_request(edit rng, document, leaves_out: true))
    }
  }

  expect phrases.count(phrase => phrase.is_empty()) >= 5
  for wording in [" (other than this ", ")) of ", ")), ", ")) and ", ")); "] {
    expect phrases.count(phrase => phrase.contains(wording)) >= 5
  }
}

test "a phrase with or is read back, and has the links of the one with and" (seed: Int) {
  var rng = random.new(seed)
  for document in [make_document(edit rng), make_dense_document(edit rng)] {
    for leaves_out in [false, true] { _ = check_request(edit rng, document, leaves_out, :or) }
  }
}

test "the made-up requests reach every kind of or" {
  var rng = random.new(1), phrases = List<Text>()
  for _ in 0..100 {
    document = make_dense_document(edit rng)
    for _ in 0..6 {
      phrases.push(check_request(edit rng, document, rng.chance(0.5), :or))
    }
  }

  for wording in [") or (", ", or ", "; or ", " or this ", ")) or ", " and ", " through "] {
    expect phrases.count(phrase => phrase.contains(wording)) >= 5
  }
}

test "a phrase is read back where dotted parts have the same number" (seed: Int) {
  var rng = random.new(seed)
  document = make_dotted_document(edit rng)
  for leaves_out in [false, true] {
    for _ in 0..4 { _ = check_request(edit rng, document, leaves_out) }
  }

  // A container is most often left off when there's just one part to cite.
  outline = Outline.new(document.levels, document.parts)
  for _ in 0..8 {
    (target, place) = (pick(edit rng, document.parts), rng.below(document.parts.size))
    phrase = secref.phrase(outline, [target.id], document.parts[place].id)
    expect read_phrase(document, place, phrase.text()).links
      == phrase.pieces.filter_map(piece => piece.link)
  }
}

test "the reader notices a label with two meanings, or none" {
  rows = [(0, "3"), (1, "h"), (2, "i"), (2, "ii"), (1, "i")]
  document = Document {
    levels: secref.statute_levels,
    parts: rows.map(((depth, label)) => Part { id: "{depth}{label}", level: depth, label }),
  }

  expect read_phrase(document, none, "sections 3(h)(ii) and 3(i)").parts == [3, 4]
  expect read_phrase(document, none, "sections 3(h)(ii) and (i)") fails reader.Misread { .. }
  expect read_phrase(document, none, "sections 3(h) and (i)") fails reader.Misread { .. }
  expect read_phrase(document, none, "sections 3(h) through (i)") fails reader.Misread { .. }
  expect read_phrase(document, none, "subsection (h)") fails reader.Misread { .. }
}

test "the reader notices a phrase that groups in two ways" {
  outline = charter()
  document = Document { levels: outline.levels, parts: outline.parts }
  place = outline.find("A")
  (before, after) = each(
    ("section 1 of article I of this title", "article II of this title"),
    ("section 1 of article I of title A", "title B"),
  )

  expect read_phrase(document, place, "{before}; and {after}").parts.size == 2
  expect read_phrase(document, place, "{before} and {after}") fails reader.Misgrouped { .. }
}

test "the reader notices a container that could reach back" {
  outline = nested_rules()
  document = Document { levels: outline.levels, parts: outline.parts }
  expect read_phrase(
    document,
    outline.find("2/A"),
    "rule (1); and item (b) of this part",
  ).parts.size == 2
  expect read_phrase(
    document,
    outline.find("2/A"),
    "rule (1) and item (b) of this part",
  ) fails reader.Misgrouped { .. }
}

test "the reader looks for an exception's parts from the part that it follows" {
  outline = charter()
  document = Document { levels: outline.levels, parts: outline.parts }
  text = "article I (other than section 2(a) and this section) of title A"
  reading = read_phrase(document, outline.find("B/I/1"), text)
  expect reading.links.map(link => (link.id, link.is_left_out))
    == [("A/I", false), ("A/I/2/a", true), ("B/I/1", true), ("A", false)]

  expect read_phrase(
    document,
    outline.find("A/I/1"),
    "title A (other than section 2)",
  ) fails reader.Misread { .. }
}

test "the reader notices an exception that could mean a deeper part" {
  outline = statute_with_reused_labels()
  document = Document { levels: outline.levels, parts: outline.parts }
  expect read_phrase(document, none, "section 2 (other than paragraph (3))").exceptions[0] == [3]
  expect read_phrase(document, none, "section 2 (other than paragraph (1))") fails reader.Misread {
    meanings: [1, 5],
    ..,
  }
}

test "the reader notices a noun that isn't the part's own" {
  levels = [level("Article", :continuous), level("Section", :dotted), level("item", :parenthesized)]
  document = Document { levels, parts: sketch(levels, "1 2 2/1 2/1/a").parts }
  expect read_phrase(document, none, "Article 1 and Section 2.1(a)").parts == [0, 3]
  text = each("Article 2.1", "Articles 1 and 2.1", "Section 2", "item 2.1(a)")
  expect read_phrase(document, none, text) fails reader.Misread { .. }
}
