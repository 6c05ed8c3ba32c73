// Writes phrases for made-up outlines and requests, and checks what the reader makes of them. The
// other files that take part are:
// - made_up_outlines.tests and made_up_requests.tests, which draw the inputs.
// - reader.tests and grammar.tests, which work out what a phrase means from its text.
// - naming_model.tests, which says what the reader should find.

import random
import secref { Outline, Phrase, Piece, Style }
import ./made_up_outlines { make_dense_document, make_document, make_dotted_document, pick }
import ./made_up_requests { Request, make_request }
import ./naming_model { content_less }
import ./reader { Document, Reading, read_phrase }

// Makes every check on a request's phrase. Returns its text, which is empty if nothing was left.
fn check(request: Request) -> Text {
  document = request.document
  outline = Outline.new(document.levels, document.parts)
  wanted = content_less(document, request.targets, request.left_out)
  if wanted.is_empty() {
    expect request.phrase_in(outline, request.style) fails :nothing_left
    return ""
  }

  phrase = request.phrase_in(outline, request.style)
  reading = read_phrase(document, request.place, phrase.text(), request.style)

  // It covers exactly what was asked for, and each link goes where the reader went.
  expect content_less(document, reading.parts, reading.exceptions.values().join([])) == wanted
  expect phrase.pieces.filter_map(piece => piece.link) == reading.links

  check_exceptions(document, reading)
  check_naming(request, reading)
  check_capital(request, outline, phrase)
  if request.place is none { check_from_anywhere(request, phrase, reading) }
  if request.style.conjunction == :or { check_or(request, outline, phrase) }
  phrase.text()
}

// An exception is inside its own part, and leaves some of it.
fn check_exceptions(document: Document, reading: Reading) {
  for whole, lost in reading.exceptions {
    expect lost.all(part => document.lineage(part)[1..].has(whole))
    expect not content_less(document, [whole], lost).is_empty()
  }
}

// It's collapsed, in order, and has a range for each long run and for nothing else.
fn check_naming(request: Request, reading: Reading) {
  naming = naming_model.name(request.document, request.targets, request.left_out, request.style)
  expect reading.parts == naming.parts and reading.exceptions == naming.exceptions

  cited = reading.links.filter(link => link.role != :container)
  expect cited.map(link => (link.role, link.is_left_out))
    == naming.roles(request.document, request.style)
}

// A capital changes the first letter, and nothing else.
fn check_capital(request: Request, outline: Outline, phrase: Phrase) {
  opening = request.phrase_in(outline, Style { ..request.style, starts_sentence: true })
  expect opening.text() == phrase.text()[..1].upper_ascii() + phrase.text()[1..]
  expect opening.pieces.map(piece => piece.link) == phrase.pieces.map(piece => piece.link)
}

// Without a place, it reads the same from anywhere.
fn check_from_anywhere(request: Request, phrase: Phrase, reading: Reading) {
  expect read_phrase(request.document, request.anywhere, phrase.text(), request.style) == reading
}

// An "or" changes no label or link, and no comma or semicolon.
fn check_or(request: Request, outline: Outline, phrase: Phrase) {
  plain = request.phrase_in(outline, Style { ..request.style, conjunction: :and })
  expect phrase.pieces.map(skeleton) == plain.pieces.map(skeleton)
}

// A piece without any nouns or joining words.
fn skeleton(piece: Piece) -> Piece {
  if piece.link is not none { return piece }
  Piece { text: piece.text.char_list().filter(c => c is ',' | ';').map(c => "{c}").join("") }
}

test "a phrase is read back as exactly what was asked for" (seed: Int) {
  var rng = random.new(seed)
  document = make_document(edit rng)
  for _ in 0..4 { _ = check(make_request(edit rng, document)) }
}

test "the made-up requests reach every kind of wording" {
  var rng = random.new(1), phrases = List<Text>()
  for _ in 0..100 {
    document = make_document(edit rng)
    for _ in 0..6 { phrases.push(check(make_request(edit rng, document))) }
  }

  for wording in [
    " through ", ") to (", ") and (", ")(", " of this ", " of part ", " and this ", "; ", " bis",
  ] {
    expect phrases.count(phrase => phrase.contains(wording)) >= 5
  }
}

test "a phrase with parts left out is read back as exactly what's left" (seed: Int) {
  var rng = random.new(seed)
  for document in [make_document(edit rng), make_dense_document(edit rng)] {
    for _ in 0..4 {
      _ = check(make_request(edit rng, document, leaves_out: true))
    }
  }
}

test "the made-up requests reach every kind of exception" {
  var rng = random.new(1), phrases = List<Text>()
  for _ in 0..100 {
    document = make_dense_document(edit rng)
    for _ in 0..6 {
      phrases.push(check(make_request(edit rng, document, leaves_out: true)))
    }
  }

  expect phrases.count(phrase => phrase.is_empty()) >= 5
  for wording in [" (other than this ", ")) of ", ")), ", ")) and ", ")); "] {
    expect phrases.count(phrase => phrase.contains(wording)) >= 5
  }
}

test "a phrase with or is read back, and has the links of the one with and" (seed: Int) {
  var rng = random.new(seed)
  for document in [make_document(edit rng), make_dense_document(edit rng)] {
    for leaves_out in [false, true] { _ = check(make_request(edit rng, document, leaves_out, :or)) }
  }
}

test "the made-up requests reach every kind of or" {
  var rng = random.new(1), phrases = List<Text>()
  for _ in 0..100 {
    document = make_dense_document(edit rng)
    for _ in 0..6 {
      phrases.push(check(make_request(edit rng, document, rng.chance(0.5), :or)))
    }
  }

  for wording in [") or (", ", or ", "; or ", " or this ", ")) or ", " and ", " through "] {
    expect phrases.count(phrase => phrase.contains(wording)) >= 5
  }
}

test "a phrase is read back where dotted parts have the same number" (seed: Int) {
  var rng = random.new(seed)
  document = make_dotted_document(edit rng)
  for leaves_out in [false, true] {
    for _ in 0..4 { _ = check(make_request(edit rng, document, leaves_out)) }
  }

  // A container is most often left off when there's just one part to cite.
  outline = Outline.new(document.levels, document.parts)
  for _ in 0..8 {
    (target, place) = (pick(edit rng, document.parts), rng.below(document.parts.size))
    phrase = secref.phrase(outline, [target.id], document.parts[place].id)
    expect read_phrase(document, place, phrase.text()).links
      == phrase.pieces.filter_map(piece => piece.link)
  }
}
