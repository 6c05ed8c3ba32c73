// Spells a made-up outline's labels and names in other ways that look the same. That mustn't change
// what's refused, or anything that a reader sees of a phrase.

import random { Rng }
import secref { Link, Outline, OutlineError, Style }
import ./made_up_outlines { make_document, odd_labels, pick }
import ./reader { Document }

const invisibles: List<Text> = ["\u{200b}", "\u{ad}", "\u{feff}", "\u{2060}", "\u{fe0f}"]
const spaces: List<Text> = [" ", "  ", "\u{a0}", "\u{2009}", "\u{3000}", " \u{200b} "]

// These letters, which none of a phrase's own words has, stand in for accented ones. Each can be
// typed as one character or as two.
const accented: List<(Text, Text, Text)> = [
  ("b", "\u{1e03}", "b\u{307}"),
  ("l", "\u{1e37}", "l\u{323}"),
  ("v", "\u{1e7d}", "v\u{303}"),
]

fn respell(edit rng: Rng, plain: Str) -> Text {
  var text = ""
  for c in plain.chars {
    if rng.chance(0.2) { text.add(pick(edit rng, invisibles)) }
    if c == ' ' {
      text.add(pick(edit rng, spaces))
    } else if accented.first_where(((letter, _, _)) => letter == "{c}") is some((_, one, two)) {
      text.add(pick(edit rng, [one, two]))
    } else {
      text.push_char(c)
    }
  }

  if rng.chance(0.2) { text.add(pick(edit rng, invisibles)) }
  text
}

// Unlike a label, a name may have space around it.
fn respell_name(edit rng: Rng, plain: Str) -> Text {
  (before, after) = pick(edit rng, [("", ""), ("", ""), (" ", ""), ("", " ")])
  respell(edit rng, before + plain + after)
}

fn respell_document(edit rng: Rng, take document: Document) -> Document {
  for edit part in document.parts { part.label = respell(edit rng, part.label) }
  for edit level in document.levels {
    level.name = respell_name(edit rng, level.name)
    level.plural = respell_name(edit rng, level.plural)
  }

  document
}

// Undoes `respell`, and leaves out all spaces.
fn letters(respelled: Str) -> Text {
  var text: Text = respelled
  for blank in invisibles + spaces { text = text.replace(blank, "") }
  for (letter, one, two) in accented { text = text.replace(one, letter).replace(two, letter) }
  text
}

// Changes a label or a name, often to one that's refused.
fn disturb(edit rng: Rng, edit document: Document) {
  (part, level) = (rng.below(document.parts.size), rng.below(document.levels.size))
  match rng.below(4) {
    0 => document.parts[part].label = pick(edit rng, document.parts).label
    1 => document.parts[part].label = pick(edit rng, odd_labels)
    2 => document.levels[level].name = pick(edit rng, document.levels).plural
    else => document.levels[level].plural = pick(edit rng, ["", "top", "a b"])
  }
}

type Outcome = refused(OutlineError) | written(List<(Text, Link?)>)

fn outcome(document: Document, targets: [Text], place: Str, style: Style) -> Outcome {
  outline = Outline.new(document.levels, document.parts) catch error { return :refused(error) }
  pieces = secref.phrase(outline, targets, place, style).pieces
  :written(pieces.map(piece => (letters(piece.text), piece.link)))
}

test "an outline that looks the same is refused or cited in the same way" (seed: Int) {
  var rng = random.new(seed)
  sound = make_document(edit rng)
  for _ in 0..8 {
    var plain = copy sound
    if rng.chance(0.5) { disturb(edit rng, edit plain) }

    targets = List.filled_by(1 + rng.below(8), _ => pick(edit rng, plain.parts).id)
    place = pick(edit rng, plain.parts).id
    style = Style { starts_sentence: rng.chance(0.3) }
    respelled = respell_document(edit rng, plain)
    expect outcome(respelled, targets, place, style) == outcome(plain, targets, place, style)
  }
}
