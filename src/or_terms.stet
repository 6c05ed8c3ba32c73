// The labels and names that have the word "or", as "3 or 4" does. Unlike "3 and 4", that's accepted
// in an outline. So each phrase that's joined by "or" has to be checked against them.

import unicode
import ./appearance
import ./phrase { Phrase }
import ./phrase_words { closing_marks }

const or_word: Str = phrase_words.for_conjunction(:or)

// The words on either side of an "or". One is blank if the text begins or ends there.
type Neighbors = (Text, Text)

pub type OrTerms {
  by_neighbors: Map<Neighbors, Text> = Map(),
  // Whether a term is just "or", which has no neighbors to be known by. "OR" is plainly a label.
  has_bare_or: Bool = false,
}

pub fn OrTerms.new() -> OrTerms { OrTerms {} }

// Keeps `term`, which is how a label or a name looks, if it has an "or".
pub fn OrTerms.add(edit self, term: Str) {
  if term == or_word { @has_bare_or = true }
  if term.has(' ') {
    for neighbors in neighbors_of_each_or(term) { @by_neighbors[neighbors] = term }
  }
}

// Returns a term that one of the phrase's "or"s could be taken to belong to.
pub fn OrTerms.find_in(self, phrase: Phrase) -> Text? {
  if @has_bare_or
      and phrase.pieces.any(
        piece => piece.link is not none and appearance.of(piece.text) == or_word
      ) {
    return or_word
  }

  if @by_neighbors.is_empty() { return none }
  for (before, after) in neighbors_of_each_or(appearance.of(phrase.text())) {
    term = @by_neighbors.get((before, after))
      else @by_neighbors.get((before, ""))
      else @by_neighbors.get(("", after))

    if term is some(found) { return found }
  }

  none
}

fn neighbors_of_each_or(text: Str) -> List<Neighbors> {
  folded = unicode.fold_simple(text)
  words = unicode.words(folded)
  var found = List<Neighbors>()
  for at, word in words {
    if word.trim_chars(closing_marks) != or_word { continue }
    before = without_prefix(words.get(at - 1) else "")
    after = (words.get(at + 1) else "").trim_chars(closing_marks)
    found.push((before, after))
  }

  found
}

// A phrase may drop any of the labels that come before a parenthesis.
fn without_prefix(labels: Str) -> Text {
  if labels.cut_last('(').1 is some(rest) { "({rest}" } else { labels }
}
