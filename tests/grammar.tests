// Takes a phrase's text apart, with none of its words or marks thrown away. It tries every way to
// split the text into nouns, labels and the words between them, and fails unless there's just one.

import secref { Level, Style }

// The labels of one part, or of the two ends of a range. `exception` is what follows "other than".
pub data Item { first: Text, last: Text? = none, exception: List<Group> = [] }

// A noun and its labels, as in "sections 1 and 3". "This section" has no items, and so holds
// its own exception.
pub data Mention { noun: Text, items: List<Item>, exception: List<Group> = [] }

// `joint` is what stands between it and the group before. Each mention but the first follows "of".
pub data Group { joint: Text, mentions: List<Mention> }

pub data BadGrammar { text: Text, why: Text }

// `labels` has all that could be printed as a label, such as "3", "3(a)" and "(a)".
pub data Vocabulary { levels: List<Level>, labels: Set<Text> }

// "Section 3" has a noun and a label, "this section" only a noun, and "3" only a label.
data Term { joint: Text, noun: Text?, label: Text?, exception: List<Term> = [] }

const joints: List<Text> = [", ", " and ", ", and ", "; ", "; and ", " of ", " through ", " to "]

// Only a style that asks for them has these, and never inside an exception.
const or_joints: List<Text> = [" or ", ", or ", "; or "]

pub fn parse(vocabulary: Vocabulary, text: Str, style: Style) -> List<Group> {
  allowed = if style.conjunction == :or { joints + or_joints } else { joints }
  ways = splits(vocabulary, allowed, "", text)
  if ways.size != 1 {
    fail BadGrammar { text, why: "it splits in {ways.size} ways" }
  }

  check_terms(vocabulary, text, ways[0], style)
}

// `terms` are those of the whole of `text`, or of one of its exceptions.
fn check_terms(vocabulary: Vocabulary, text: Str, terms: [Term], style: Style) -> List<Group> {
  inside = Style { ..style, conjunction: :and }
  for term in terms {
    if not term.exception.is_empty() { _ = check_terms(vocabulary, text, term.exception, inside) }
  }

  groups = group_terms(terms, style) else fail BadGrammar { text, why: "a term is out of place" }
  if not is_punctuated(terms, groups, style) { fail BadGrammar { text, why: "its punctuation" } }
  if not groups.all(group => group.mentions.all(mention => agrees(vocabulary, mention, style))) {
    fail BadGrammar { text, why: "a noun is of the wrong number" }
  }

  groups
}

// Every list of terms that spells `text`, which comes after `joint`.
fn splits(vocabulary: Vocabulary, allowed: [Text], joint: Str, text: Str) -> List<List<Term>> {
  var ways = List<List<Term>>()
  for (term, size) in first_terms(vocabulary, joint, text) {
    if size == text.size { ways.push([term]) }
    for next in allowed {
      rest = text[size..].strip_prefix(next) else continue
      for later in splits(vocabulary, allowed, next, rest) { ways.push([term] + later) }
    }
  }

  ways
}

// Each term that `text` could begin with, and its size.
fn first_terms(vocabulary: Vocabulary, joint: Str, text: Str) -> List<(Term, Int)> {
  var terms = List<(Term, Int)>()
  for label in vocabulary.labels {
    if text.starts_with(label) { terms.push((Term { joint, noun: none, label }, label.size)) }
  }

  for noun in Set.of(vocabulary.levels.flat_map(level => [level.name, level.plural])) {
    this = "this {noun}"
    if text.starts_with(this) { terms.push((Term { joint, noun, label: none }, this.size)) }

    rest = text.strip_prefix("{noun} ") else continue
    for label in vocabulary.labels {
      if rest.starts_with(label) {
        terms.push((Term { joint, noun, label }, noun.size + 1 + label.size))
      }
    }
  }

  terms + terms.flat_map(((term, size)) => with_exceptions(vocabulary, term, size, text))
}

// Each way that an exception could follow a term, which takes up `size` bytes of `text`.
fn with_exceptions(vocabulary: Vocabulary, term: Term, size: Int, text: Str) -> List<(Term, Int)> {
  rest = text[size..].strip_prefix(" (other than ") else return []
  var terms = List<(Term, Int)>()
  for close in 0..rest.size {
    if rest[close] != ')' { continue }
    for exception in splits(vocabulary, joints, "", rest[..close]) {
      terms.push((Term { ..term, exception }, text.size - rest.size + close + 1))
    }
  }

  terms
}

fn is_range_word(joint: Str) -> Bool { joint is " through " | " to " }

fn group_terms(terms: [Term], style: Style) -> List<Group>? {
  var groups = List<Group>()
  for term in terms {
    // Exceptions don't nest, and neither a container nor a range has one.
    exception = try group_terms(term.exception, style)
    if term.exception.any(inner => not inner.exception.is_empty()) { return none }
    if not exception.is_empty() and (term.joint == " of " or is_range_word(term.joint)) {
      return none
    }

    if term.noun is some(noun) {
      if is_range_word(term.joint) { return none }
      if term.joint != " of " { groups.push(Group { joint: term.joint, mentions: [] }) }
      edit group = groups.last() else return none
      if group.mentions.any(mention => mention.items.is_empty()) { return none }
      group.mentions.push(
        if term.label is some(first) {
          Mention { noun, items: [Item { first, exception }] }
        } else {
          Mention { noun, items: [], exception }
        }
      )

      continue
    }

    // A bare label goes on with a list, which a container never is.
    edit group = groups.last() else return none
    if group.mentions.size > 1 or term.joint == " of " { return none }
    edit item = group.mentions[0].items.last() else return none
    if is_range_word(term.joint) {
      if item.last is not none or term.joint != " {style.range_word.name} " { return none }
      if not item.exception.is_empty() { return none }
      item.last = term.label
    } else {
      group.mentions[0].items.push(Item { first: try term.label, exception })
    }
  }

  groups
}

// Each list of labels is a list in English, and so is the list of groups.
fn is_punctuated(terms: [Term], groups: [Group], style: Style) -> Bool {
  between_groups = groups[1..].map(group => group.joint)
  may_use_commas = groups.size <= 2 or groups.all(group => group.mentions[0].items.size <= 1)
  are_groups_listed = (may_use_commas and is_comma_list(between_groups, style))
    or is_list(between_groups, "; ", "; {style.conjunction.name} ")

  are_groups_listed and terms.split_where(term => term.noun is not none).all(labels => {
    is_comma_list(labels.map(term => term.joint).filter(joint => not is_range_word(joint)), style)
  })
}

fn is_comma_list(between: [Text], style: Style) -> Bool {
  comma = if between.size > 1 and style.has_serial_comma { "," } else { "" }
  is_list(between, ", ", "{comma} {style.conjunction.name} ")
}

fn is_list(between: [Text], inner: Str, last: Str) -> Bool {
  between.is_empty()
    or (between[between.size - 1] == last and between[..between.size - 1].all(it => it == inner))
}

fn agrees(vocabulary: Vocabulary, mention: Mention, style: Style) -> Bool {
  is_plural = (mention.items.size > 1 and style.conjunction == :and)
    or mention.items.any(item => item.last is not none)
  vocabulary.levels.any(level => mention.noun == if is_plural { level.plural } else { level.name })
}

fn parse_with(labels: [Text], text: Str, style: Style = Style {}) -> List<Group> {
  parse(Vocabulary { levels: secref.statute_levels, labels: Set.of(labels) }, text, style)
}

test "a phrase is taken apart into its groups" {
  groups = parse_with(["1", "3", "6 bis"], "clauses 1 through 3 and 6 bis of this section")
  expect groups == [
    Group {
      joint: "",
      mentions: [
        Mention {
          noun: "clauses",
          items: [Item { first: "1", last: "3" }, Item { first: "6 bis" }],
        },
        Mention { noun: "section", items: [] },
      ],
    },
  ]
}

test "a wrong mark, word or number is noticed" {
  text = each(
    "sections 1, 2",
    "sections 1 2",
    "sections 1, and 2",
    "sections 1, 2 and 3",
    "sections 1 and 2 and 3",
    "sections 1; 2; and 3",
    "sections 1 to 3",
    "sections 1 through 2 through 3",
    "section 1, clause 2",
    "sections 1 and 2, clause 3, and section 3",
    "section 1; clause 2, and section 3",
    "clause 1 of sections 2 and 3",
    "this clause of section 1",
    "section 1 and 2",
    "sections 1",
  )

  expect parse_with(["1", "2", "3"], text) fails BadGrammar { .. }
}

test "a wrong word or number is noticed in a phrase with or" {
  text = each(
    "sections 1 or 2",
    "section 1 and 2",
    "section 1, 2 or 3",
    "section 1 or 2 through 3",
    "section 1; and clause 2",
    "section 1 (other than clause 2 or 3)",
    "section 1 (other than clause 2 and 3)",
  )

  expect parse_with(["1", "2", "3"], text, Style { conjunction: :or }) fails BadGrammar { .. }
}

test "a label that could be taken for more of the phrase is noticed" {
  text = "sections 1 through 2 and clause 3"
  expect parse_with(["1", "2", "3"], text).size == 2
  expect parse_with(["1", "2", "3", each("clause 3", "1 through 2")], text) fails BadGrammar {
    why: "it splits in 2 ways",
    ..,
  }
}

test "an exception belongs to the label before it" {
  groups = parse_with(["1", "2", "(a)"], "sections 1 (other than clause (a)) and 2")
  lost = Group { joint: "", mentions: [Mention { noun: "clause", items: [Item { first: "(a)" }] }] }
  expect groups[0].mentions[0].items
    == [Item { first: "1", exception: [lost] }, Item { first: "2" }]
}

test "an exception that's out of place or badly written is noticed" {
  text = each(
    "sections 1 through 3 (other than clause 2)",
    "sections 1 (other than clause 2) through 3",
    "clause 1 of section 3 (other than clause 2)",
    "section 1 (other than clause 2 (other than clause 3))",
    "section 1 (other than clause 2) (other than clause 3)",
    "section 1 (other than clause 2",
    "section 1 (other than 2)",
    "section 1 (other than clauses 2)",
    "section 1 (other than clauses 2, 3)",
  )

  expect parse_with(["1", "2", "3"], text) fails BadGrammar { .. }
}
