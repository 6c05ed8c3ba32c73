// Makes up requests for a document's parts. read_back.tests checks the phrases that they get.

import random { Rng }
import secref { Conjunction, Outline, Phrase, Style }
import ./made_up_outlines { pick }
import ./reader { Document }

// Its parts are rows of its document.
pub data Request {
  document: Document,
  targets: List<Int>,
  left_out: List<Int>,
  place: Int?,
  style: Style,
  // Somewhere to read the phrase from, if it has no place.
  anywhere: Int,
}

// Asks the package for the phrase. `outline` is the document's, and `style` may differ from the
// request's own.
pub fn Request.phrase_in(self, outline: Outline, style: Style) -> Phrase {
  place: Str? = if @place is some(part) { @document.parts[part].id } else { none }
  secref.phrase(outline, @ids(@targets), place, style, @ids(@left_out))
}

fn Request.ids(self, parts: [Int]) -> List<Text> { parts.map(part => @document.parts[part].id) }

pub fn make_request(
  edit rng: Rng,
  document: Document,
  leaves_out: Bool = false,
  conjunction: Conjunction = :and,
) -> Request {
  var targets = choose_targets(edit rng, document)
  left_out: List<Int> = if leaves_out {
    choose_left_out(edit rng, document, edit targets)
  } else {
    []
  }

  rng.shuffle(edit targets)
  has_no_place = rng.chance(0.2)
  anywhere = rng.below(document.parts.size)
  place: Int? = if has_no_place { none } else { anywhere }
  Request { document, targets, left_out, place, style: make_style(edit rng, conjunction), anywhere }
}

fn choose_targets(edit rng: Rng, document: Document) -> List<Int> {
  share = pick(edit rng, [0.05, 0.3, 0.7])
  var targets: List<Int> = [rng.below(document.parts.size)]
  for part in document.all() {
    if rng.chance(if document.children(part).is_empty() { share } else { 0.05 }) {
      targets.push(part)
    }
  }

  targets
}

// Chooses parts to leave out, and adds some parts around them to the targets.
fn choose_left_out(edit rng: Rng, document: Document, edit targets: List<Int>) -> List<Int> {
  share = pick(edit rng, [0.05, 0.2, 0.5])
  var left_out: List<Int> = [rng.below(document.parts.size)]
  for part in document.all() {
    if rng.chance(if document.parent(part) is none { 0.05 } else { share }) { left_out.push(part) }
  }

  for part in left_out {
    if rng.chance(0.5) { targets.push(pick(edit rng, document.lineage(part))) }
  }

  rng.shuffle(edit left_out)
  left_out
}

fn make_style(edit rng: Rng, conjunction: Conjunction) -> Style {
  Style {
    range_word: if rng.chance(0.5) { :through } else { :to },
    shortest_range: 2 + rng.below(3),
    has_serial_comma: rng.chance(0.5),
    always_says_this: rng.chance(0.2),
    conjunction,
  }
}
