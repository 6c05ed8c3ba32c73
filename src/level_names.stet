// How the levels' names look, and which levels share one. It's worked out once for each outline.

import unicode
import ./appearance
import ./phrase_words
import ./structure { Level }

// There's one for each level, in the same order.
pub data LevelName {
  // How the name and the plural look, in one case of letters.
  nouns: [Text; 2],
  // The levels that have either of those nouns, in order, with this one among them.
  namesakes: List<Int>,
  // The deepest level that goes by the name of this one, or of a level above it.
  deepest_namesake: Int,
}

// Whether the name isn't enough to tell its level from the others.
pub fn LevelName.is_shared(self) -> Bool { @namesakes.size > 1 }

// Whether `level` goes by this name too, as its own level does.
pub fn LevelName.is_name_of(self, level: Int) -> Bool {
  @namesakes.get(@namesakes.partition_point(other => other < level)) == level
}

pub fn of(levels: [Level]) -> List<LevelName> {
  claim result.size == levels.size

  all_nouns = levels.map(level => [folded(level.name), folded(level.plural)])

  // These are plain loops, since a caller that says `must not panic` proves them again, and
  // closures here took a long search.
  var names = List<LevelName>(), deepest_namesake = 0
  for nouns in all_nouns {
    var namesakes = List<Int>()
    for level, others in all_nouns {
      if others.has(nouns[0]) or others.has(nouns[1]) {
        namesakes.push(level)
        deepest_namesake = max(deepest_namesake, level)
      }
    }

    names.push(LevelName { nouns, namesakes, deepest_namesake })
  }

  names
}

fn folded(noun: Str) -> Text { unicode.fold_simple(appearance.of(noun)) }

// The level whose name comes before a number such as "2.1", whose labels are of the levels from
// `first` to `last`. Where the two share a name, it's spelled as the first has it.
pub fn noun_level(names: [LevelName], first: Int, last: Int) -> Int {
  proved require 0 <= first < names.size
  claim result == first or result == last

  if last == first or names[first].is_name_of(last) { first } else { last }
}

// Whether `holds` is true of any of the words that a phrase or an exception can begin with.
pub fn any_opening(names: [LevelName], holds: fn(Str) -> Bool) -> Bool {
  holds(phrase_words.this) or names.any(name => name.nouns.any(noun => holds(noun)))
}
