// Reads a phrase as a careful person would, from its text and the caller's rows alone. It shares no
// code with the package. It looks for every part that a label could mean, and fails unless there's
// exactly one.

import secref { Level, Link, Part, Role, Style }
import ./grammar { Group, Mention, Vocabulary }

pub data Document { levels: List<Level>, parts: List<Part> }

pub fn Document.all(self) -> List<Int> { List.filled_by(@parts.size, part => part) }

pub fn Document.parent(self, part: Int) -> Int? {
  @parts[..part].find_last_where(above => above.level < @parts[part].level)
}

// A part, and then each part that it's inside.
pub fn Document.lineage(self, part: Int) -> List<Int> {
  var lineage: List<Int> = [part]
  while @parent(lineage[lineage.size - 1]) is some(parent) { lineage.push(parent) }
  lineage
}

pub fn Document.children(self, parent: Int?) -> List<Int> {
  @all().filter(part => @parent(part) == parent)
}

fn Document.level(self, part: Int) -> read Level { @levels[@parts[part].level] }

fn Document.is_called(self, part: Int, noun: Str) -> Bool {
  @level(part).name == noun or @level(part).plural == noun
}

fn Document.is_attached(self, part: Int) -> Bool {
  @level(part).numbering is :dotted | :parenthesized and @parent(part) is not none
}

fn Document.printed(self, part: Int) -> Text {
  label = @parts[part].label
  match @level(part).numbering {
    :parenthesized => "({label})"
    :dotted if @parent(part) is not none => ".{label}"
    else => label
  }
}

// A part's label may be printed after any number of those that it's attached to.
fn Document.vocabulary(self) -> Vocabulary {
  var labels = Set<Text>()
  for part in @all() {
    var text = ""
    for outer in @lineage(part) {
      text = @printed(outer) + text
      labels.add(text)
      if not @is_attached(outer) { break }
    }
  }

  Vocabulary { levels: @levels, labels }
}

// The parts that `text` leads to, if it begins with the label of one of `heads`.
fn Document.follow(self, heads: [Int], text: Str) -> List<Int> {
  var found = List<Int>()
  for head in heads {
    rest = text.strip_prefix(@printed(head)) else continue
    if rest.is_empty() {
      found.push(head)
    } else {
      found.append(@follow(@children(head).filter(child => @is_attached(child)), rest))
    }
  }

  found
}

pub data Misread { word: Text, meanings: List<Int> }

fn only(meanings: [Int], word: Str) -> Int {
  if Set.of(meanings).size != 1 { fail Misread { word, meanings } }
  meanings[0]
}

// `parts` has each part that the phrase names or takes into a range, and `links` has what each
// label was taken to mean.
pub data Reading { parts: List<Int> = [], links: List<Link> = [] }

type Reader { document: read Document, place: Int? }

pub fn read_phrase(document: Document, place: Int?, text: Str, style: Style = Style {}) -> Reading {
  reader = Reader { document, place }
  var reading = Reading {}
  for group in grammar.parse(document.vocabulary(), text, style) {
    reader.read_group(group, edit reading)
  }

  reading
}

fn Reader.link(self, part: Int, role: Role) -> Link { Link { id: @document.parts[part].id, role } }

fn Reader.around(self) -> List<Int> {
  if @place is some(place) { @document.lineage(place) } else { [] }
}

fn Reader.read_this(self, noun: Str) -> Int {
  only(@around().filter(part => @document.level(part).name == noun), "this {noun}")
}

fn Reader.read_group(self, group: Group, edit reading: Reading) {
  mention = group.mentions[0]
  if mention.items.is_empty() {
    part = @read_this(mention.noun)
    reading.parts.push(part)
    reading.links.push(@link(part, :single))
    return
  }

  var containers = List<Link>(), previous: Int? = none
  heads = @read_heads(group.mentions, edit containers)
  for item in mention.items {
    first = only(@meanings(heads, previous, item.first), item.first)
    previous = first
    if item.last is some(text) {
      later = @document.children(@document.parent(first)).filter(part => part >= first)
      last = only(@meanings(heads, first, text).filter(part => later.has(part)), text)
      previous = last
      reading.parts.append(later.filter(part => part <= last))
      reading.links.extend([@link(first, :range_start), @link(last, :range_end)])
    } else {
      reading.parts.push(first)
      reading.links.push(@link(first, :single))
    }
  }

  reading.links.append(containers)
}

// Reads any "of article II", and returns the parts whose labels could come straight after the first
// noun.
fn Reader.read_heads(self, mentions: [Mention], edit containers: List<Link>) -> List<Int> {
  noun = mentions[0].noun
  if mentions.size == 1 {
    return @document.all()
      .filter(part => @document.is_called(part, noun) and @needs_no_container(part))
  }

  var outer = List<Link>()
  container = if mentions[1].items.first() is some(item) {
    only(@document.follow(@read_heads(mentions[1..], edit outer), item.first), item.first)
  } else {
    @read_this(mentions[1].noun)
  }

  containers.push(@link(container, :container))
  containers.append(outer)
  @document.children(container).filter(part => @document.is_called(part, noun))
}

// "Paragraph (2)" is looked for in the reader's own subsection, unless other levels are paragraphs
// too.
fn Reader.needs_no_container(self, part: Int) -> Bool {
  level = @document.level(part)
  parent = @document.parent(part) else return true
  level.numbering == :continuous
    or (@around().has(parent)
      and @document.parts[parent].level + 1 == @document.parts[part].level
      and @document.levels.count(other => other.name == level.name) == 1)
}

// A label in parentheses might take the place of any label of the part before it.
fn Reader.meanings(self, heads: [Int], previous: Int?, text: Str) -> List<Int> {
  var meanings = @document.follow(heads, text)
  if previous is some(before) and text.starts_with("(") {
    for part in @document.lineage(before) {
      if heads.has(part) { break }
      meanings.append(@document.follow(@document.children(@document.parent(part)), text))
    }
  }

  meanings
}
