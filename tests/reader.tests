// Reads a phrase as a careful person would, from its text and the caller's rows alone. It shares no
// code with the package. It looks for every part that a label could mean, and fails unless there's
// exactly one.

import secref { Level, Link, Part, Role }

pub data Document { levels: List<Level>, parts: List<Part> }

pub fn Document.all(self) -> List<Int> { List.filled_by(@parts.size, part => part) }

pub fn Document.parent(self, part: Int) -> Int? {
  @parts[..part].find_last_where(above => above.level < @parts[part].level)
}

// A part, and then each part that it's inside.
pub fn Document.lineage(self, part: Int) -> List<Int> {
  var lineage: List<Int> = [part]
  while @parent(lineage[lineage.size - 1]) is some(parent) { lineage.push(parent) }
  lineage
}

pub fn Document.children(self, parent: Int?) -> List<Int> {
  @all().filter(part => @parent(part) == parent)
}

fn Document.level(self, part: Int) -> read Level { @levels[@parts[part].level] }

fn Document.is_called(self, part: Int, noun: Str) -> Bool {
  @level(part).name == noun or @level(part).plural == noun
}

// The parts that `text` leads to, if it begins with the label of one of `heads`.
fn Document.follow(self, heads: [Int], text: Str) -> List<Int> {
  var found = List<Int>()
  for head in heads {
    label = @parts[head].label
    printed = match @level(head).numbering {
      :parenthesized => "({label})"
      :dotted if @parent(head) is not none => ".{label}"
      else => label
    }

    rest = text.strip_prefix(printed) else continue
    if rest.is_empty() {
      found.push(head)
    } else {
      attached =
        @children(head).filter(child => @level(child).numbering is :dotted | :parenthesized)
      found.append(@follow(attached, rest))
    }
  }

  found
}

pub data Misread { word: Text, meanings: List<Int> }

fn only(meanings: [Int], word: Str) -> Int {
  if Set.of(meanings).size != 1 { fail Misread { word, meanings } }
  meanings[0]
}

// `parts` has each part that the phrase names or takes into a range, and `links` has what each
// label was taken to mean.
pub data Reading { parts: List<Int> = [], links: List<Link> = [] }

type Reader { document: read Document, place: Int?, words: List<Text> }

pub fn read_phrase(document: Document, place: Int?, text: Str) -> Reading {
  words = text
    .replace(",", "")
    .replace(";", "")
    .words()
    .filter(word => word != "and")
    .map(word => "{word}")
  var reader = Reader { document, place, words }, reading = Reading {}
  while not reader.words.is_empty() { reader.read_group(edit reading) }
  reading
}

fn Reader.next(edit self) -> Text { @words.remove(0) }

fn Reader.eat(edit self, word: Str) -> Bool {
  is_next = @words.first() is some(first) and first == word
  if is_next { _ = @next() }
  is_next
}

fn Reader.link(self, part: Int, role: Role) -> Link { Link { id: @document.parts[part].id, role } }

fn Reader.around(self) -> List<Int> {
  if @place is some(place) { @document.lineage(place) } else { [] }
}

fn Reader.read_this(edit self) -> Int {
  noun = @next()
  only(@around().filter(part => @document.level(part).name == noun), "this {noun}")
}

fn Reader.is_label_next(self) -> Bool {
  word = @words.first() else return false
  word != "of"
    and word != "this"
    and not @document.levels.any(level => level.name == word or level.plural == word)
}

fn Reader.read_group(edit self, edit reading: Reading) {
  if @eat("this") {
    part = @read_this()
    reading.parts.push(part)
    reading.links.push(@link(part, :single))
    return
  }

  noun = @next()
  var items = List<(Text, Text?)>()
  while @is_label_next() {
    first = @next()
    last: Text? = if @eat("through") or @eat("to") { @next() } else { none }
    items.push((first, last))
  }

  var containers = List<Link>(), previous: Int? = none
  heads = @read_heads(noun, edit containers)
  for (first_text, last_text) in items {
    first = only(@meanings(heads, previous, first_text), first_text)
    previous = first
    if last_text is some(text) {
      later = @document.children(@document.parent(first)).filter(part => part >= first)
      last = only(@meanings(heads, first, text).filter(part => later.has(part)), text)
      previous = last
      reading.parts.append(later.filter(part => part <= last))
      reading.links.extend([@link(first, :range_start), @link(last, :range_end)])
    } else {
      reading.parts.push(first)
      reading.links.push(@link(first, :single))
    }
  }

  reading.links.append(containers)
}

// Reads any "of article II", and returns the parts whose labels could come straight after `noun`.
fn Reader.read_heads(edit self, noun: Str, edit containers: List<Link>) -> List<Int> {
  if not @eat("of") {
    return @document.all()
      .filter(part => @document.is_called(part, noun) and @needs_no_container(part))
  }

  var outer = List<Link>()
  container = if @eat("this") {
    @read_this()
  } else {
    container_noun = @next()
    text = @next()
    heads = @read_heads(container_noun, edit outer)
    only(@document.follow(heads, text), text)
  }

  containers.push(@link(container, :container))
  containers.append(outer)
  @document.children(container).filter(part => @document.is_called(part, noun))
}

// "Paragraph (2)" is looked for in the reader's own subsection, unless other levels are paragraphs
// too.
fn Reader.needs_no_container(self, part: Int) -> Bool {
  level = @document.level(part)
  parent = @document.parent(part) else return true
  level.numbering == :continuous
    or (@around().has(parent)
      and @document.parts[parent].level + 1 == @document.parts[part].level
      and @document.levels.count(other => other.name == level.name) == 1)
}

// A label in parentheses might take the place of any label of the part before it.
fn Reader.meanings(self, heads: [Int], previous: Int?, text: Str) -> List<Int> {
  var meanings = @document.follow(heads, text)
  if previous is some(before) and text.starts_with("(") {
    for part in @document.lineage(before) {
      if heads.has(part) { break }
      meanings.append(@document.follow(@document.children(@document.parent(part)), text))
    }
  }

  meanings
}
