// The labels and names that have the word "or", as "3 or 4" does. Unlike "3 and 4", that's accepted
// in an outline. So each phrase that's joined by "or" has to be checked against them.

import unicode
import ./appearance
import ./full_citation { FullCitation }
import ./level_names { LevelName, any_opening }
import ./outline { Outline }
import ./phrase { Phrase }
import ./phrase_words { closing_marks }

const or_word: Str = phrase_words.for_conjunction(:or)

// The words on either side of an "or". One is blank if the text begins or ends there.
type Neighbors = (Text, Text)

pub type OrTerms {
  by_neighbors: Map<Neighbors, Text>,
  // Whether a term is just "or", which has no neighbors to be known by. "OR" is plainly a label.
  has_bare_or: Bool,
}

pub fn OrTerms.new(names: [LevelName], cited: Map<FullCitation, Size>) -> OrTerms {
  var terms = OrTerms { by_neighbors: Map(), has_bare_or: false }
  for citation, _ in cited { terms.add(citation.labels) }
  for noun in extended_nouns(names) { terms.add(noun) }
  terms
}

// The nouns that go on from another, or from "this". With one called "part 1 or schedule", "part 1
// or schedule 2" could be read in two ways, but "term or condition 2" can't unless there are terms.
fn extended_nouns(names: [LevelName]) -> List<Text> {
  names.flat_map(name => [name.nouns[0], name.nouns[1]]).filter(noun => {
    any_opening(
      names,
      start => noun.starts_with("{start} ") and not noun.starts_with("{start} {phrase_words.of} "),
    )
  })
}

// Keeps `term`, which is how a label or a name looks, if it has an "or".
fn OrTerms.add(edit self, term: Str) {
  if term == or_word { @has_bare_or = true }
  if term.has(' ') {
    for neighbors in neighbors_of_each_or(term) { @by_neighbors[neighbors] = term }
  }
}

// Returns a label or a name that one of the phrase's "or"s could be taken to belong to.
pub fn find_clash(outline: Outline, phrase: Phrase) -> Text? {
  terms = outline.or_terms
  if terms.has_bare_or
      and phrase.pieces.any(
        piece => piece.link is not none and appearance.of(piece.text) == or_word
      ) {
    return or_word
  }

  if terms.by_neighbors.is_empty() { return none }
  for (before, after) in neighbors_of_each_or(appearance.of(phrase.text())) {
    term = terms.by_neighbors.get((before, after))
      else terms.by_neighbors.get((before, ""))
      else terms.by_neighbors.get(("", after))

    if term is some(found) { return found }
  }

  none
}

fn neighbors_of_each_or(text: Str) -> List<Neighbors> {
  folded = unicode.fold_simple(text)
  words = unicode.words(folded)
  var found = List<Neighbors>()
  for at, word in words {
    if word.trim_chars(closing_marks) != or_word { continue }
    before = without_prefix(words.get(at - 1) else "")
    after = (words.get(at + 1) else "").trim_chars(closing_marks)
    found.push((before, after))
  }

  found
}

// A phrase may drop any of the labels that come before a parenthesis.
fn without_prefix(labels: Str) -> Text {
  if labels.cut_last('(').1 is some(rest) { "({rest}" } else { labels }
}
