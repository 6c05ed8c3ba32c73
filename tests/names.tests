// A level's name may have several words, but mustn't be mistaken for more of the phrase.

import random { Rng }
import secref { Level, Numbering, Outline, Phrase, Style }
import ./made_up_outlines { make_dense_document, make_document, pick }
import ./reader { Document, read_phrase }
import ./samples { either, level, part }

fn schedules(name: Str) -> List<Level> {
  [level("Schedule", :continuous), level("Part", :restarting), level(name, :continuous)]
}

// With the first, "Part 1 of Schedule 2" would be the phrase for two different parts.
test "a name can't spell out a citation, and then go on with the phrase" {
  name = each("Part 1 of Schedule", "Schedule 1, Part", "Parts 1 to", "this Part and Schedule")
  expect Outline.new(schedules(name), []) fails :bad_name(2)
}

// With the first, "this Part (other than Part 1)" could be that level's part, or an exception.
test "nor can it go on with an exception" {
  name = each("Part (other than Part 1)", "Schedule 1 (Other Than this Part)")
  expect Outline.new(schedules(name), []) fails :bad_name(2)
}

test "a name or a label may have the words other than, if it can't pass for an exception" {
  name = each(
    "Part (other than a repealed one)",
    "Fee (other than Schedule fees)",
    "Part other than Part",
  )
  label = each("other", "than", "Other Provisions", "other than 2")
  expect Outline.new(schedules(name), [part("x", 0, "1"), part("y", 1, label)]).parts.size == 2
}

test "other names may have the words of a phrase, or another level's name" {
  name = each("Schedule of Fees", "Term and Condition", "Schedule 1 rule", "Party to the Deed")
  expect Outline.new(schedules(name), []).levels.size == 3
}

// With the first, "rule A.band 1" would be both the second part and the third.
test "labels that are printed together can't spell either end of a name" {
  (name, numbering, label) = each(
    ("rule A.band", Numbering.dotted, "band 1"),
    ("A(a) and rule", Numbering.parenthesized, "a"),
    ("A(a), rule", Numbering.parenthesized, "a"),
    ("(a) and rule", Numbering.parenthesized, "a"),
  )

  levels = [level("rule", :continuous), level("item", numbering), level(name, :continuous)]
  parts = [part("x", 0, "A"), part("y", 1, label), part("z", 2, "1")]
  expect Outline.new(levels, parts) fails :bad_label("y")
  expect Outline.new(levels, [parts[0], part("y", 1, "b"), parts[2]]).parts.size == 3
}

// The runs of a phrase's words that begin with a noun, "this" or a label.
fn excerpts(levels: [Level], phrase: Phrase) -> List<Text> {
  var words = List<Text>(), starts = List<Int>()
  for piece in phrase.pieces {
    if piece.link is not none { starts.push(words.size) }
    for word in piece.text.words() {
      if word is "," | ";" | ")" | ")," | ");" {
        words[words.size - 1].add(word)
        continue
      }

      if levels.any(it => it.name.starts_with(word) or it.plural.starts_with(word)) {
        starts.push_unique(words.size)
      }

      words.push(word)
    }
  }

  var found = List<Text>()
  for start in starts {
    for end in start + 1..=words.size { found.push(words[start..end].join(" ")) }
  }

  found
}

test "no name that's accepted gives a phrase a second reading" (seed: Int) {
  var rng = random.new(seed)
  document = make_document(edit rng)
  targets = List.filled_by(1 + rng.below(3), _ => pick(edit rng, document.parts).id)
  check_excerpts(document, targets, [], rng.below(document.parts.size))
}

test "nor does one give an exception a second reading" (seed: Int) {
  var rng = random.new(seed)
  document = make_dense_document(edit rng)
  lost = rng.below(document.parts.size)
  whole = pick(edit rng, document.lineage(lost))
  targets: List<Text> = [document.parts[whole].id, pick(edit rng, document.parts).id]
  place = if rng.chance(0.5) { whole } else { rng.below(document.parts.size) }
  check_excerpts(document, targets, [document.parts[lost].id], place) catch secref.PhraseError(e) {
    expect e == :nothing_left
  }
}

fn check_excerpts(document: Document, targets: [Text], left_out: [Text], place: Int) {
  place_id = document.parts[place].id
  phrase = secref.phrase(
    Outline.new(document.levels, document.parts),
    targets,
    place_id,
    left_out: left_out,
  )
  reading = read_phrase(document, place, phrase.text())

  for name in excerpts(document.levels, phrase) {
    levels = document.levels + [Level { name, plural: name, numbering: :continuous }]
    outline = Outline.new(levels, document.parts) catch _ { continue }
    again = secref.phrase(outline, targets, place_id, left_out: left_out).text()
    expect read_phrase(Document { ..document, levels }, place, again) == reading
  }
}

// Cites some parts with "or". Then it makes a name or a label of each excerpt of the phrase, and
// cites them again, with and without the new part. Returns how many of the requests were refused.
fn check_excerpts_with_or(edit rng: Rng) -> Int {
  document = if rng.chance(0.5) { make_document(edit rng) } else { make_dense_document(edit rng) }
  targets = List.filled_by(2 + rng.below(2), _ => pick(edit rng, document.parts).id)
  place = rng.below(document.parts.size)
  outline = Outline.new(document.levels, document.parts)
  phrase = secref.phrase(outline, targets, document.parts[place].id, either)

  var refused = 0
  for excerpt in excerpts(document.levels, phrase) {
    if not excerpt.words().has("or") { continue }

    new_level = Level { name: excerpt, plural: excerpt, numbering: :continuous }
    named = Document {
      levels: document.levels + [new_level],
      parts: document.parts + [part("new", document.levels.size, "9")],
    }

    // A label may stand for just the end of the first word, which the labels above it begin.
    label = if rng.chance(0.5) { excerpt } else { excerpt.cut('.').1 else excerpt }
    labeled = Document {
      ..document,
      parts: document.parts + [part("new", rng.below(document.levels.size), label)],
    }

    for changed in [named, labeled] {
      for ids in [targets, targets + ["new"]] {
        if is_refused_or_read_back(changed, ids, place) { refused += 1 }
      }
    }
  }

  refused
}

// Returns true if the phrase is refused. If it's written, it has to have just one reading.
fn is_refused_or_read_back(document: Document, targets: [Text], place: Int) -> Bool {
  outline = Outline.new(document.levels, document.parts) catch _ { return false }
  place_id = document.parts[place].id
  plain = secref.phrase(outline, targets, place_id)
  phrase = secref.phrase(outline, targets, place_id, either) catch :ambiguous_or(_) { return true }

  // A phrase with nothing to join is the one that any style has.
  style = if phrase == plain { Style {} } else { either }
  expect read_phrase(document, place, phrase.text(), style).links
    == plain.pieces.filter_map(piece => piece.link)

  false
}

test "no name or label gives a phrase with or a second reading" (seed: Int) {
  var rng = random.new(seed)
  _ = check_excerpts_with_or(edit rng)
}

test "the made-up names and labels do clash with an or" {
  var rng = random.new(1), clashes = 0
  for _ in 0..40 {
    if check_excerpts_with_or(edit rng) > 0 { clashes += 1 }
  }

  expect clashes >= 5
}
