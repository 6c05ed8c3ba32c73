// Cites a code of half a million parts, both all at once and a few parts at a time. Work that grew
// with the square of the outline, or with the outline for each small phrase, would never finish.

import secref { Level, Outline, Part, Style }

const section_count = 20_000
const letters: List<Text> = ["a", "b", "c", "d"]

fn code() -> Outline {
  var parts = List<Part>()
  for section in 1..=section_count {
    parts.push(Part { id: "{section}", level: 0, label: "{section}", has_own_text: false })
    for letter in letters {
      parts.push(Part { id: "{section}{letter}", level: 1, label: letter, has_own_text: false })
      for number in 1..=5 {
        parts.push(Part { id: "{section}{letter}{number}", level: 2, label: "{number}" })
      }
    }
  }

  Outline.new(secref.statute_levels, parts)
}

data WrongPhrase { start: Text }

fn verify(is_right: Bool, text: Str) {
  if not is_right { fail WrongPhrase { start: text.first_chars(200) } }
}

// Each target is a group of its own, and only the last two need a semicolon between them.
fn cite_many_groups() {
  article_count = 100_000
  levels: List<Level> = [
    Level { name: "article", plural: "articles", numbering: :continuous },
    Level { name: "section", plural: "sections", numbering: :restarting },
  ]

  var parts = List<Part>(), targets = List<Text>()
  for article in 1..=article_count {
    parts.push(Part { id: "{article}", level: 0, label: "{article}" })
    parts.push(Part { id: "{article}/1", level: 1, label: "1" })
    targets.push(if article < article_count { "{article}/1" } else { "{article}" })
  }

  text = secref.phrase(Outline.new(levels, parts), targets).text()
  verify(text.starts_with("section 1 of article 1; section 1 of article 2; "), text)
  verify(text.ends_with("; and article {article_count}"), text)
}

// What's left of a heading is worked out for each phrase, and mustn't take a step for each child.
fn cite_wide_heading() {
  count = 200_000
  var parts: List<Part> = [Part { id: "all", level: 0, label: "1", has_own_text: false }]
  for number in 1..=count {
    parts.push(Part { id: "{number}", level: 1, label: "{number}" })
  }

  outline = Outline.new(secref.statute_levels, parts)
  for number in 3..=count - 2 {
    text = secref.phrase(outline, ["all"], left_out: ["{number}"]).text()
    verify(text == "section 1 (other than subsection ({number}))", text)
  }

  most = secref.phrase(outline, ["all"], left_out: ["{count}"]).text()
  verify(most == "sections 1(1) through ({count - 1})", most)

  even = List.filled_by(count / 2 - 1, half => "{2 * half + 2}")
  long = secref.phrase(outline, ["all"], left_out: even)
  verify(long.pieces.count(piece => piece.link?.is_left_out == true) == even.size, long.text())
}

// Every section has an exception.
fn cite_many_exceptions(outline: Outline) {
  sections = outline.parts.filter(part => part.level == 0).map(part => part.id)
  text = secref.phrase(outline, sections, left_out: sections.map(id => "{id}b3")).text()
  verify(text.starts_with("sections 1 (other than subsection (b)(3)), 2 (other than "), text)
  verify(text.ends_with(", and {section_count} (other than subsection (b)(3))"), text)
}

// Every other label has an "or", and the phrase mustn't be searched once for each of them.
fn cite_many_alternatives() {
  count = 200_000
  var parts = List<Part>(), targets = List<Text>()
  for number in 1..=count {
    parts.push(Part { id: "{number}", level: 0, label: "{number}" })
    parts.push(Part { id: "{number}x", level: 0, label: "{number} or {number}A" })
    targets.push("{number}")
  }

  outline = Outline.new(secref.statute_levels, parts)
  either = Style { conjunction: :or }
  text = secref.phrase(outline, targets, style: either).text()
  verify(text.starts_with("section 1, 2, ") and text.ends_with(", or {count}"), text)

  for number in 2..=count {
    pair = secref.phrase(outline, ["1", "{number}"], style: either).text()
    verify(pair == "section 1 or {number}", pair)
  }
}

// Each Section has a twin, and each of the Title's own Articles has its label again in a Chapter. A
// phrase mustn't search for either.
fn cite_many_twins() {
  count = 50_000
  levels: List<Level> = [
    Level { name: "Title", plural: "Titles", numbering: :continuous },
    Level { name: "Chapter", plural: "Chapters", numbering: :restarting },
    Level { name: "Article", plural: "Articles", numbering: :restarting },
    Level { name: "Section", plural: "Sections", numbering: :dotted },
  ]

  var parts: List<Part> = [Part { id: "A", level: 0, label: "A" }]
  for number in 1..=count {
    parts.push(Part { id: "own{number}", level: 2, label: "{number}A" })
  }

  for number in 1..=count {
    parts.push(Part { id: "{number}", level: 1, label: "{number}" })
    parts.push(Part { id: "{number}.1", level: 3, label: "1" })
    parts.push(Part { id: "{number}/twin", level: 2, label: "{number}" })
    parts.push(Part { id: "{number}/twin.1", level: 3, label: "1" })
    parts.push(Part { id: "{number}/echo", level: 2, label: "{number}A" })
  }

  outline = Outline.new(levels, parts)
  for number in 1..=count {
    twin = secref.phrase(outline, ["{number}.1"], place: "{number}").text()
    verify(twin == "Section {number}.1 of this Title", twin)
    echoed = secref.phrase(outline, ["A"], left_out: ["own{number}"]).text()
    verify(echoed == "Title A (other than Article {number}A of Title A)", echoed)
  }

  all = secref.phrase(outline, List.filled_by(count, at => "{at + 1}.1")).text()
  verify(all.starts_with("Sections 1.1, 2.1, ") and all.ends_with(" {count}.1 of Title A"), all)
}

fn main() {
  cite_many_groups()
  cite_wide_heading()
  cite_many_alternatives()
  cite_many_twins()

  outline = code()
  cite_many_exceptions(outline)

  paragraphs = outline.parts.filter(part => part.level == 2).reversed()

  whole = secref.phrase(outline, paragraphs.map(part => part.id)).text()
  verify(whole == "sections 1 through {section_count}", whole)

  even = paragraphs.filter(part => part.label is "2" | "4").map(part => part.id)
  scattered = secref.phrase(outline, even)
  verify(scattered.text().starts_with("sections 1(a)(2), (4), (b)(2), (4), "), scattered.text())
  verify(scattered.pieces.count(piece => piece.link is not none) == even.size, scattered.text())

  for section in 1..=section_count {
    for letter in letters {
      id = "{section}{letter}"
      near = secref.phrase(outline, ["{id}1", "{id}2", "{id}3"], place: "{id}5").text()
      verify(near == "paragraphs (1) through (3)", near)
    }
  }
}
