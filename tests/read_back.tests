// Writes phrases for made-up outlines, and checks what the reader makes of them.

import random { Rng }
import secref { Conjunction, Outline, Piece, Style }
import ./made_up_outlines { make_dense_document, make_document, make_dotted_document, pick }
import ./naming_model { content_less }
import ./reader { Document, read_phrase }

// Chooses parts to leave out, and adds some parts around them to the targets.
fn choose_left_out(edit rng: Rng, document: Document, edit targets: List<Int>) -> List<Int> {
  share = pick(edit rng, [0.05, 0.2, 0.5])
  var left_out: List<Int> = [rng.below(document.parts.size)]
  for part in document.all() {
    if rng.chance(if document.parent(part) is none { 0.05 } else { share }) { left_out.push(part) }
  }

  for part in left_out {
    if rng.chance(0.5) { targets.push(pick(edit rng, document.lineage(part))) }
  }

  rng.shuffle(edit left_out)
  left_out
}

// A piece without any nouns or joining words.
fn skeleton(piece: Piece) -> Piece {
  if piece.link is not none { return piece }
  Piece { text: piece.text.char_list().filter(c => c is ',' | ';').map(c => "{c}").join("") }
}

// Makes one request of a document, checks the phrase and returns its text, which is empty if
// nothing was left.
fn check_request(
  edit rng: Rng,
  document: Document,
  leaves_out: Bool = false,
  conjunction: Conjunction = :and,
) -> Text {
  share = pick(edit rng, [0.05, 0.3, 0.7])
  var targets: List<Int> = [rng.below(document.parts.size)]
  for part in document.all() {
    if rng.chance(if document.children(part).is_empty() { share } else { 0.05 }) {
      targets.push(part)
    }
  }

  left_out: List<Int> = if leaves_out {
    choose_left_out(edit rng, document, edit targets)
  } else {
    []
  }

  rng.shuffle(edit targets)
  place: Int? = if rng.chance(0.2) { none } else { rng.below(document.parts.size) }
  style = Style {
    range_word: if rng.chance(0.5) { :through } else { :to },
    shortest_range: 2 + rng.below(3),
    has_serial_comma: rng.chance(0.5),
    always_says_this: rng.chance(0.2),
    conjunction,
  }

  outline = Outline.new(document.levels, document.parts)
  place_id: Str? = if place is some(part) { document.parts[part].id } else { none }
  ids = targets.map(part => document.parts[part].id)
  lost_ids = left_out.map(part => document.parts[part].id)
  wanted = content_less(document, targets, left_out)
  if wanted.is_empty() {
    expect secref.phrase(outline, ids, place_id, style, lost_ids) fails :nothing_left
    return ""
  }

  phrase = secref.phrase(outline, ids, place_id, style, lost_ids)
  reading = read_phrase(document, place, phrase.text(), style)

  // It covers exactly what was asked for, and each link goes where the reader went.
  expect content_less(document, reading.parts, reading.exceptions.values().join([])) == wanted
  expect phrase.pieces.filter_map(piece => piece.link) == reading.links

  // An exception is inside its own part, and leaves some of it.
  for whole, lost in reading.exceptions {
    expect lost.all(part => document.lineage(part)[1..].has(whole))
    expect not content_less(document, [whole], lost).is_empty()
  }

  // Without a place, it reads the same from anywhere.
  if place is none {
    expect read_phrase(document, rng.below(document.parts.size), phrase.text(), style) == reading
  }

  // A capital changes the first letter, and nothing else.
  opening =
    secref.phrase(outline, ids, place_id, Style { ..style, starts_sentence: true }, lost_ids)
  expect opening.text() == phrase.text()[..1].upper_ascii() + phrase.text()[1..]
  expect opening.pieces.map(piece => piece.link) == phrase.pieces.map(piece => piece.link)

  // An "or" changes no label or link, and no comma or semicolon.
  if conjunction == :or {
    plain = secref.phrase(outline, ids, place_id, Style { ..style, conjunction: :and }, lost_ids)
    expect phrase.pieces.map(skeleton) == plain.pieces.map(skeleton)
  }

  // It's collapsed, in order, and has a range for each long run and for nothing else.
  naming = naming_model.name(document, targets, left_out, style)
  expect reading.parts == naming.parts and reading.exceptions == naming.exceptions
  cited = reading.links.filter(link => link.role != :container)
  expect cited.map(link => (link.role, link.is_left_out)) == naming.roles(document, style)

  phrase.text()
}

test "a phrase is read back as exactly what was asked for" (seed: Int) {
  var rng = random.new(seed)
  document = make_document(edit rng)
  for _ in 0..4 { _ = check_request(edit rng, document) }
}

test "the made-up requests reach every kind of wording" {
  var rng = random.new(1), phrases = List<Text>()
  for _ in 0..100 {
    document = make_document(edit rng)
    for _ in 0..6 { phrases.push(check_request(edit rng, document)) }
  }

  for wording in [
    " through ", ") to (", ") and (", ")(", " of this ", " of part ", " and this ", "; ", " bis",
  ] {
    expect phrases.count(phrase => phrase.contains(wording)) >= 5
  }
}

test "a phrase with parts left out is read back as exactly what's left" (seed: Int) {
  var rng = random.new(seed)
  for document in [make_document(edit rng), make_dense_document(edit rng)] {
    for _ in 0..4 { _ = check_request(edit rng, document, leaves_out: true) }
  }
}

test "the made-up requests reach every kind of exception" {
  var rng = random.new(1), phrases = List<Text>()
  for _ in 0..100 {
    document = make_dense_document(edit rng)
    for _ in 0..6 {
      phrases.push(check_request(edit rng, document, leaves_out: true))
    }
  }

  expect phrases.count(phrase => phrase.is_empty()) >= 5
  for wording in [" (other than this ", ")) of ", ")), ", ")) and ", ")); "] {
    expect phrases.count(phrase => phrase.contains(wording)) >= 5
  }
}

test "a phrase with or is read back, and has the links of the one with and" (seed: Int) {
  var rng = random.new(seed)
  for document in [make_document(edit rng), make_dense_document(edit rng)] {
    for leaves_out in [false, true] { _ = check_request(edit rng, document, leaves_out, :or) }
  }
}

test "the made-up requests reach every kind of or" {
  var rng = random.new(1), phrases = List<Text>()
  for _ in 0..100 {
    document = make_dense_document(edit rng)
    for _ in 0..6 {
      phrases.push(check_request(edit rng, document, rng.chance(0.5), :or))
    }
  }

  for wording in [") or (", ", or ", "; or ", " or this ", ")) or ", " and ", " through "] {
    expect phrases.count(phrase => phrase.contains(wording)) >= 5
  }
}

test "a phrase is read back where dotted parts have the same number" (seed: Int) {
  var rng = random.new(seed)
  document = make_dotted_document(edit rng)
  for leaves_out in [false, true] {
    for _ in 0..4 { _ = check_request(edit rng, document, leaves_out) }
  }

  // A container is most often left off when there's just one part to cite.
  outline = Outline.new(document.levels, document.parts)
  for _ in 0..8 {
    (target, place) = (pick(edit rng, document.parts), rng.below(document.parts.size))
    phrase = secref.phrase(outline, [target.id], document.parts[place].id)
    expect read_phrase(document, place, phrase.text()).links
      == phrase.pieces.filter_map(piece => piece.link)
  }
}
