// The choices on which house styles differ. None of them changes what a phrase covers.

pub type Conjunction = and | or

pub type RangeWord = through | to

pub type RangeSize = Int where it >= 2

pub data Style {
  range_word: RangeWord = :through,
  // The fewest siblings in a row that are written as a range.
  shortest_range: RangeSize = 3,
  // "1, 3, and 5", or else "1, 3 and 5".
  has_serial_comma: Bool = true,
  // Writes "subsection (b) of this section" even where "subsection (b)" would be understood.
  always_says_this: Bool = false,
  // Begins the phrase with a capital.
  starts_sentence: Bool = false,
  // "Sections 3 and 6", or else "section 3 or 6", which means any one of them.
  conjunction: Conjunction = :and,
}
