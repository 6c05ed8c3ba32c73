// Reads a phrase as a careful person would, from its text and the caller's rows alone. It shares no
// code with the package. It looks for every part that a label could mean, however the phrase is
// grouped, and fails unless there's exactly one.

import secref { Level, Link, Part, Role, Style }
import ./grammar { Group, Item, Mention, Vocabulary }
import ./samples { charter, level, nested_rules, part, sketch, statute_with_reused_labels }

pub data Document { levels: List<Level>, parts: List<Part> }

pub fn Document.all(self) -> List<Int> { List.filled_by(@parts.size, part => part) }

pub fn Document.parent(self, part: Int) -> Int? {
  @parts[..part].find_last_where(above => above.level < @parts[part].level)
}

// A part, and then each part that it's inside.
pub fn Document.lineage(self, part: Int) -> List<Int> {
  var lineage: List<Int> = [part]
  while @parent(lineage[lineage.size - 1]) is some(parent) { lineage.push(parent) }
  lineage
}

pub fn Document.children(self, parent: Int?) -> List<Int> {
  @all().filter(part => @parent(part) == parent)
}

pub fn Document.level(self, part: Int) -> read Level { @levels[@parts[part].level] }

// A reader doesn't tell "Rule" from "rule".
fn goes_by(level: Level, noun: Str) -> Bool {
  level.name.equals_no_case_ascii(noun) or level.plural.equals_no_case_ascii(noun)
}

fn Document.is_called(self, part: Int, noun: Str) -> Bool { goes_by(@level(part), noun) }

// The level whose name `part` goes by, in a citation that begins with the label of `head`.
pub fn Document.cited_level(self, head: Int, part: Int) -> Level {
  path = @lineage(part).filter(outer => outer >= head).reversed()
  number = path[..path.find_where(step => @level(step).numbering == :parenthesized) else path.size]
  last = @level(number.last() else head)
  if share_a_name(last, @level(head)) { @level(head) } else { last }
}

pub fn share_a_name(a: Level, b: Level) -> Bool { goes_by(a, b.name) or goes_by(a, b.plural) }

// Whether the part's label could come straight after `noun`. "Section 2.1" begins with an
// article's.
fn Document.could_lead(self, part: Int, noun: Str) -> Bool {
  if @level(part).numbering == :parenthesized {
    @is_called(part, noun)
  } else {
    not @is_attached(part)
  }
}

pub fn Document.is_attached(self, part: Int) -> Bool {
  @level(part).numbering is :dotted | :parenthesized and @parent(part) is not none
}

pub fn Document.printed(self, part: Int) -> Text {
  label = @parts[part].label
  match @level(part).numbering {
    :parenthesized => "({label})"
    :dotted if @parent(part) is not none => ".{label}"
    else => label
  }
}

// A part's label may be printed after any number of those that it's attached to.
fn Document.vocabulary(self) -> Vocabulary {
  var labels = Set<Text>()
  for part in @all() {
    var text = ""
    for outer in @lineage(part) {
      text = @printed(outer) + text
      labels.add(text)
      if not @is_attached(outer) { break }
    }
  }

  Vocabulary { levels: @levels, labels }
}

// The parts that `text` leads to, if it begins with the label of one of `heads`.
fn Document.follow(self, heads: [Int], text: Str) -> List<Int> {
  var found = List<Int>()
  for head in heads {
    rest = text.strip_prefix(@printed(head)) else continue
    if rest.is_empty() {
      found.push(head)
    } else {
      found.append(@follow(@children(head).filter(child => @is_attached(child)), rest))
    }
  }

  found
}

// Those of them that go by `noun`.
fn Document.find(self, heads: [Int], noun: Str, text: Str) -> List<Int> {
  heads.flat_map(
    head => @follow([head], text).filter(part => goes_by(@cited_level(head, part), noun))
  )
}

// After "3(a)", a label in parentheses may seem to carry on into that part.
fn Document.continuations(self, previous: Int?, text: Str) -> List<Int> {
  if previous is none or not text.starts_with("(") { return [] }
  @children(previous).filter(child => text.starts_with(@printed(child)))
}

pub data Misread { word: Text, meanings: List<Int> }

fn only(meanings: [Int], word: Str) -> Int {
  if Set.of(meanings).size != 1 { fail Misread { word, meanings } }
  meanings[0]
}

// `parts` has each part that the phrase names or takes into a range, and `links` has what each
// label was taken to mean. `exceptions` has the parts that are taken out of each that has one.
pub data Reading {
  parts: List<Int> = [],
  links: List<Link> = [],
  exceptions: Map<Int, List<Int>> = Map(),
}

// The citation that begins with `noun` and `label` could also be taken for the part `rival`.
pub data Misgrouped { noun: Text, label: Text, rival: Int }

// `named` has the parts that a group names, and `containers` has those that follow its "of".
data Meaning { named: List<Int>, containers: List<Int> = [] }

// Inside an exception, `whole` is the part that it follows.
type Reader { document: read Document, place: Int?, whole: Int? = none }

pub fn read_phrase(document: Document, place: Int?, text: Str, style: Style = Style {}) -> Reading {
  Reader { document, place }.read_groups(grammar.parse(document.vocabulary(), text, style))
}

fn Reader.read_groups(self, groups: [Group]) -> Reading {
  var reading = Reading {}
  meanings = groups.map(group => @read_group(group, edit reading))

  // Only a semicolon keeps an "of" from reaching other groups.
  for earlier in 0..groups.size {
    for later in earlier + 1..groups.size {
      if groups[later].joint.starts_with(";") { break }
      if later == earlier + 1 { @check_forward(groups[earlier], meanings[later]) }
      @check_backward(groups[earlier], meanings[earlier], meanings[later])
    }
  }

  reading
}

// In "section 1 of article I and article II", there may be a section 1 of article II as well.
fn Reader.check_forward(self, group: Group, next: Meaning) {
  for mention in group.mentions[..group.mentions.size - 1] {
    @check_no_rival(mention, next.named, [])
  }
}

// In "rule (1) and item (a) of this part", the rule may be one of this part's.
fn Reader.check_backward(self, group: Group, meaning: Meaning, later: Meaning) {
  meant = meaning.named + meaning.containers
  @check_no_rival(group.mentions[group.mentions.size - 1], later.containers, meant)
}

// Looks for what a mention could mean at any depth in `containers`, other than what's `meant`.
fn Reader.check_no_rival(self, mention: Mention, containers: [Int], meant: [Int]) {
  item = mention.items.first() else return
  heads = @document.all().filter(part => {
    @document.could_lead(part, mention.noun)
      and @document.lineage(part)[1..].any(outer => containers.has(outer))
  })

  for rival in @document.find(heads, mention.noun, item.first) {
    if not meant.has(rival) {
      fail Misgrouped { noun: mention.noun, label: item.first, rival }
    }
  }
}

fn Reader.link(self, part: Int, role: Role) -> Link {
  Link {
    id: @document.parts[part].id,
    role,
    is_left_out: @whole is not none and role != :container,
  }
}

fn Reader.read_exception(self, whole: Int, groups: [Group], edit reading: Reading) {
  if groups.is_empty() { return }
  lost = Reader { document: @document, place: @place, whole }.read_groups(groups)
  reading.exceptions[whole] = lost.parts
  reading.links.extend(lost.links)
}

fn Reader.around(self) -> List<Int> {
  if @place is some(place) { @document.lineage(place) } else { [] }
}

fn Reader.read_this(self, noun: Str) -> Int {
  only(@around().filter(part => @document.is_called(part, noun)), "this {noun}")
}

fn Reader.read_group(self, group: Group, edit reading: Reading) -> Meaning {
  mention = group.mentions[0]
  if mention.items.is_empty() {
    part = @read_this(mention.noun)
    reading.parts.push(part)
    reading.links.push(@link(part, :single))
    @read_exception(part, mention.exception, edit reading)
    return Meaning { named: [part] }
  }

  var named = List<Int>(), containers = List<Int>(), previous: Int? = none
  heads = @read_heads(group.mentions, edit containers)
  for item in mention.items {
    continued = @document.continuations(previous, item.first)
    first = only(@meanings(heads, mention.noun, previous, item.first) + continued, item.first)
    previous = first
    if item.last is some(text) {
      later = @document.children(@document.parent(first)).filter(part => part >= first)
      ends = @meanings(heads, mention.noun, first, text).filter(part => later.has(part))

      // A range has just one noun, so an end with all of its labels is as plain as it can be.
      is_short = not @document.follow(heads, text).any(part => ends.has(part))
      last = only(if is_short { ends + @document.continuations(first, text) } else { ends }, text)
      previous = last
      named.append(later.filter(part => part <= last))
      reading.links.extend([@link(first, :range_start), @link(last, :range_end)])
    } else {
      named.push(first)
      reading.links.push(@link(first, :single))
      @read_exception(first, item.exception, edit reading)
    }
  }

  reading.parts.extend(named)
  reading.links.append(containers.map(container => @link(container, :container)))
  Meaning { named, containers }
}

// Reads any "of article II", and returns the parts whose labels could come straight after the first
// noun.
fn Reader.read_heads(self, mentions: [Mention], edit containers: List<Int>) -> List<Int> {
  noun = mentions[0].noun
  if mentions.size == 1 {
    heads = @document.all()
      .filter(part => @document.could_lead(part, noun) and @needs_no_container(part, noun))

    understood = @heads_of_list(heads, noun, mentions[0].items[0])
    if @whole is some(whole) {
      for item in mentions[0].items {
        @document.check_alone_in(whole, understood, noun, item.first)
      }
    }

    return understood
  }

  var outer = List<Int>()
  container = if mentions[1].items.first() is some(item) {
    heads = @read_heads(mentions[1..], edit outer)
    only(@document.find(heads, mentions[1].noun, item.first), item.first)
  } else {
    @read_this(mentions[1].noun)
  }

  containers.push(container)
  containers.append(outer)

  // A continuous part never has an "of". So it can't be what's meant, but a reader could still take
  // the words for it.
  children = @document.children(container).filter(part => @document.could_lead(part, noun))
  for item in mentions[0].items {
    @document.check_no_continuous_meaning(children, noun, item.first)
    if item.last is some(last) { @document.check_no_continuous_meaning(children, noun, last) }
  }

  children.filter(part => not @document.is_cited_alone(part))
}

// `children` are those of the container that follows `noun`, `text` and "of".
fn Document.check_no_continuous_meaning(self, children: [Int], noun: Str, text: Str) {
  heads = children.filter(child => not @find([child], noun, text).is_empty())
  for head in heads {
    if @is_cited_alone(head) and not heads.any(other => @are_told_apart_by_of(head, other, text)) {
      fail Misread { word: text, meanings: @find(heads, noun, text) }
    }
  }
}

// The one second meaning that the owner accepts. A continuous Article 2 and a restarting Chapter 2
// may each have a "Section 2.1", and then the one with an "of" is the Chapter's. `text` is that
// number, with any labels that follow it.
fn Document.are_told_apart_by_of(self, continuous: Int, other: Int, text: Str) -> Bool {
  not @is_cited_alone(other)
    and not share_a_name(@level(continuous), @level(other))
    and text.cut('(').0.has('.')
}

// A citation that's complete as it stands means what it would anywhere. If the first isn't, the
// whole list has the same container as its first part.
fn Reader.heads_of_list(self, heads: [Int], noun: Str, first: Item) -> List<Int> {
  complete = heads.filter(head => @document.is_cited_alone(head))
  if not @document.find(complete, noun, first.first).is_empty() { return complete }

  leading = heads.filter(head => not @document.find([head], noun, first.first).is_empty())
  heads.filter(head => leading.any(other => @document.parent(other) == @document.parent(head)))
}

// A reader who is deep in `whole` takes "paragraph (1)" for the nearest one. So if `text` begins
// with a child of `whole`, no other part in there can have that child's level and label.
fn Document.check_alone_in(self, whole: Int, heads: [Int], noun: Str, text: Str) {
  for head in heads {
    if @parent(head) != whole or @find([head], noun, text).is_empty() { continue }
    alike = @all().filter(part => {
      @parts[part].level == @parts[head].level
        and @printed(part) == @printed(head)
        and @lineage(part).has(whole)
    })

    _ = only(alike, text)
  }
}

fn Document.is_cited_alone(self, part: Int) -> Bool {
  @parent(part) is none or @level(part).numbering == :continuous
}

fn Document.is_own_name(self, noun: Str) -> Bool {
  @levels.count(other => goes_by(other, noun)) == 1
}

// "Paragraph (2)" is looked for in the reader's own subsection, unless other levels are paragraphs
// too.
fn Reader.needs_no_container(self, part: Int, noun: Str) -> Bool {
  if @document.is_cited_alone(part) { return true }
  parent = @document.parent(part) else return true

  // An exception leaves unsaid its own part, or one around it, if that could be called "this".
  if @whole is some(whole) {
    return (parent == whole or @document.lineage(whole).has(part))
      and @document.is_own_name(@document.level(parent).name)
      and @document.is_own_name(@document.level(parent).plural)
  }

  @around().has(parent)
    and @document.parts[parent].level + 1 == @document.parts[part].level
    and @document.is_own_name(noun)
}

// A label in parentheses might take the place of any label of the part before it.
fn Reader.meanings(self, heads: [Int], noun: Str, previous: Int?, text: Str) -> List<Int> {
  var meanings = @document.find(heads, noun, text)
  if previous is some(before) and text.starts_with("(") {
    lineage = @document.lineage(before)
    top = lineage.find_where(part => heads.has(part)) else fail Misread { word: text, meanings }
    for part in lineage[..top] {
      meanings.append(@document.follow(@document.children(@document.parent(part)), text))
    }

    // In "Section 2.1 and (a)", the last would be Article 2(a).
    if meanings is [part]
        and @document.lineage(part).has(lineage[top])
        and not goes_by(@document.cited_level(lineage[top], part), noun) {
      return []
    }
  }

  meanings
}

test "the reader notices a label with two meanings, or none" {
  rows = [(0, "3"), (1, "h"), (2, "i"), (2, "ii"), (1, "i")]
  document = Document {
    levels: secref.statute_levels,
    parts: rows.map(((depth, label)) => Part { id: "{depth}{label}", level: depth, label }),
  }

  expect read_phrase(document, none, "sections 3(h)(ii) and 3(i)").parts == [3, 4]
  expect read_phrase(document, none, "sections 3(h)(ii) and (i)") fails Misread { .. }
  expect read_phrase(document, none, "sections 3(h) and (i)") fails Misread { .. }
  expect read_phrase(document, none, "sections 3(h) through (i)") fails Misread { .. }
  expect read_phrase(document, none, "subsection (h)") fails Misread { .. }
}

test "the reader notices a phrase that groups in two ways" {
  outline = charter()
  document = Document { levels: outline.levels, parts: outline.parts }
  place = outline.find("A")
  (before, after) = each(
    ("section 1 of article I of this title", "article II of this title"),
    ("section 1 of article I of title A", "title B"),
  )

  expect read_phrase(document, place, "{before}; and {after}").parts.size == 2
  expect read_phrase(document, place, "{before} and {after}") fails Misgrouped { .. }
}

test "the reader notices a container that could reach back" {
  outline = nested_rules()
  document = Document { levels: outline.levels, parts: outline.parts }
  expect read_phrase(
    document,
    outline.find("2/A"),
    "rule (1); and item (b) of this part",
  ).parts.size == 2
  expect read_phrase(
    document,
    outline.find("2/A"),
    "rule (1) and item (b) of this part",
  ) fails Misgrouped { .. }
}

test "the reader looks for an exception's parts from the part that it follows" {
  outline = charter()
  document = Document { levels: outline.levels, parts: outline.parts }
  text = "article I (other than section 2(a) and this section) of title A"
  reading = read_phrase(document, outline.find("B/I/1"), text)
  expect reading.links.map(link => (link.id, link.is_left_out))
    == [("A/I", false), ("A/I/2/a", true), ("B/I/1", true), ("A", false)]

  expect read_phrase(
    document,
    outline.find("A/I/1"),
    "title A (other than section 2)",
  ) fails Misread { .. }
}

test "the reader notices an exception that could mean a deeper part" {
  outline = statute_with_reused_labels()
  document = Document { levels: outline.levels, parts: outline.parts }
  expect read_phrase(document, none, "section 2 (other than paragraph (3))").exceptions[0] == [3]
  expect read_phrase(document, none, "section 2 (other than paragraph (1))") fails Misread {
    meanings: [1, 5],
    ..,
  }
}

test "the reader notices a noun that isn't the part's own" {
  levels = [level("Article", :continuous), level("Section", :dotted), level("item", :parenthesized)]
  document = Document { levels, parts: sketch(levels, "1 2 2/1 2/1/a").parts }
  expect read_phrase(document, none, "Article 1 and Section 2.1(a)").parts == [0, 3]
  text = each("Article 2.1", "Articles 1 and 2.1", "Section 2", "item 2.1(a)")
  expect read_phrase(document, none, text) fails Misread { .. }
}

// The package refuses these levels, since "clause 1" could be of either.
test "the reader notices a continuous part that's a second meaning after an of" {
  label = each("1", "1.1")
  document = Document {
    levels: [
      level("title", :continuous),
      level("clause", :restarting),
      level("clause", :continuous),
    ],
    parts: [part("A", 0, "A"), part("x", 2, label), part("y", 1, "0"), part("z", 1, label)],
  }

  text = each("clause {label} of title A", "clauses 0 through {label} of title A")
  expect read_phrase(document, none, text) fails Misread { meanings: [1, 3], .. }
}

test "the reader lets an of choose between two Sections, but never choose the continuous one" {
  levels = [
    level("Title", :continuous),
    level("Chapter", :restarting),
    level("Article", :continuous),
    level("Section", :dotted),
  ]

  document = Document { levels, parts: sketch(levels, "A A//2 A//2/1 A//2/2 A/2 A/2//1").parts }
  expect read_phrase(document, none, "Section 2.1 of Title A").parts == [5]
  text = each("Section 2.2 of Title A", "Article 2 of Title A")
  expect read_phrase(document, none, text) fails Misread { .. }
}
