// The words and marks that a phrase has besides its nouns and labels. Each is spelled only here,
// and what the checks look for is made from them, so a change to one reaches its checks too. The
// claims, and the tests' grammar and models, spell them for themselves, and so will notice it.

import ./style { Conjunction, RangeWord }

// What's printed.

pub const of: Str = "of"
pub const this: Str = "this"
pub const comma: Str = ","
pub const semicolon: Str = ";"
pub const exception_start: Str = " (other than "
pub const exception_end: Str = ")"

pub table for_conjunction(conjunction: Conjunction) -> Str {
  :and => "and"
  :or  => "or"
}

pub table for_range(word: RangeWord) -> Str {
  :through => "through"
  :to      => "to"
}

// What the checks look for.

// "Or" isn't among these, since a label or a name may have it. See or_terms.stet.
const joining_words: List<Text> =
  [for_conjunction(:and), of] + RangeWord.all.map(word => for_range(word))

// The words that a label could be taken for.
pub const reserved: List<Text> = joining_words + [this]

// What can stand between two labels, or between a label and a noun.
pub const joints: List<Text> = joining_words.map(word => " {word} ") + ["{comma} ", "{semicolon} "]

// The marks that follow an entry in a list.
pub const list_marks = set_of("{comma}{semicolon}")

// The marks that can come straight after a label.
pub const closing_marks = set_of("{comma}{semicolon}{exception_end}")

// The marks that no label may hold. Parentheses go around labels, as well as exceptions.
pub const marks = set_of("(){comma}{semicolon}{exception_end}")

fn set_of(chars: Str) -> AsciiSet { ascii_set_where(c => chars.bytes.has(c)) }
