// A slow, plain model of which outlines are refused. It's written from the rules in README.md and
// NOTES.md, and shares no code with the package. made_up_outlines.tests compares the two.

import secref { Level, OutlineError }
import ./reader { Document, share_a_name }

// Every reason to refuse a document's last level, if the others are sound.
pub fn level_faults(levels: [Level]) -> List<OutlineError> {
  at = levels.size - 1
  names = nouns(levels[at..]).map(noun => noun.lower_ascii())
  var faults = List<OutlineError>()
  if names.any(name => name.is_blank()) { faults.push(:blank_name(at)) }

  // A new name can show up an earlier one.
  for index in 0..levels.size {
    if nouns([levels[index]]).any(noun => spells_citation(noun, nouns(levels))) {
      faults.push(:bad_name(index))
    }
  }

  if levels[at].numbering is :continuous | :restarting
      and nouns(levels[..at]).any(noun => names.has(noun.lower_ascii())) {
    faults.push(:repeated_name(at))
  }

  faults
}

fn nouns(levels: [Level]) -> List<Text> { levels.flat_map(level => [level.name, level.plural]) }

// Whether the first words of `noun` are "this" or a noun, and a later one joins up a phrase or
// begins an exception.
fn spells_citation(noun: Str, all_nouns: [Text]) -> Bool {
  spaced = noun.lower_ascii().replace(",", " ,").replace(";", " ;")
  words = spaced.words().list()
  for size in 1..words.size {
    start = words[..size].join(" ")
    rest = " {words[size..].join(" ")} "
    has_exception =
      (["this"] + all_nouns).any(other => rest.contains(" (other than {other.lower_ascii()} "))

    if (start == "this" or all_nouns.any(other => other.equals_no_case_ascii(start)))
        and words[size] != "of"
        and (has_exception
          or words[size..].any(word => word is "and" | "of" | "through" | "to" | "," | ";")) {
      return true
    }
  }

  false
}

// Every reason to refuse a document's last part, if all else is sound.
pub fn part_faults(document: Document) -> List<OutlineError> {
  at = document.parts.size - 1
  part = document.parts[at]
  if not 0 <= part.level < document.levels.size { return [:unknown_level(part.id)] }

  var faults = List<OutlineError>()
  if document.parts[..at].any(other => other.id == part.id) { faults.push(:repeated_id(part.id)) }
  if is_bad_label(document, at) { faults.push(:bad_label(part.id)) }
  if part.level > 0
      and document.level(at).numbering != :continuous
      and document.parent(at) is none {
    faults.push(:needs_parent(part.id))
  }

  (noun, words) = citation(document, at)
  for other in 0..at {
    (other_noun, other_words) = citation(document, other)
    if other_words == words and share_a_name(other_noun, noun) {
      faults.push(:cited_alike(document.parts[other].id, part.id))
    }
  }

  faults
}

const marks = ascii_set(",;")

fn is_bad_label(document: Document, part: Int) -> Bool {
  label = document.parts[part].label
  if label.is_blank() or label.starts_with(" ") or label.ends_with(" ") { return true }
  if label.bytes.any(byte => byte is 0..=31 | '(' | ')' | ',' | ';') { return true }

  var reserved: List<Text> = ["and", "of", "this", "through", "to"]
  for noun in nouns(document.levels) {
    (before, after) = noun.cut_last(' ')
    reserved.extend([before.cut(' ').0, after else noun].map(word => word.trim_chars(marks)))
  }

  // The label may be printed after any number of those that it's attached to.
  var printed = ""
  for outer in document.lineage(part) {
    printed = document.printed(outer) + printed
    if printed.words().any(word => reserved.has(word)) { return true }
    if not document.is_attached(outer) { break }
  }

  label.contains(" ")
    and reserved.any(word => " {label} ".lower_ascii().contains(" {word.lower_ascii()} "))
}

// A part's whole citation, as the level that it's called by and the rest: "3(a) of article II".
fn citation(document: Document, part: Int) -> (Level, Text) {
  var head = part, labels = document.printed(part)
  while document.is_attached(head) and document.parent(head) is some(parent) {
    head = parent
    labels = document.printed(head) + labels
  }

  if document.level(head).numbering != :continuous and document.parent(head) is some(container) {
    (noun, words) = citation(document, container)
    labels.add(" of {noun.name} {words}")
  }

  (document.cited_level(head, part), labels)
}
