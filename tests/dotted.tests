// A citation such as "2.1" takes the noun of its last dotted level.

import secref { Level, Link, Outline, Piece, Style }
import ./reader { Document, read_phrase }
import ./samples { either, ids, level, part, say, sketch }

fn agreement(first: Str = "Article", second: Str = "Section") -> Outline {
  levels = [level(first, :continuous), level(second, :dotted), level("subsection", :parenthesized)]
  sketch(levels, "1 1/1 1/2 2 2/1 2/1/a 2/1/b 2/2 2/3 2/4 3 3/1")
}

test "a dotted part is called by its own level's name" {
  expect secref.phrase(agreement(), ["2/1"]).pieces
    == [Piece { text: "Section " }, Piece { text: "2.1", link: Link { id: "2/1", role: :single } }]
  expect say(agreement(), "2/1/a", place: "2/2") == "Section 2.1(a)"
  expect say(agreement(), "1/2 2/1/a 2/3") == "Sections 1.2, 2.1(a), and 2.3"
  expect say(agreement(), "2", left_out: "2/1") == "Article 2 (other than Section 2.1)"
}

test "neighbors share a noun only if it's the same for both" {
  expect say(agreement(), "2/1 2/2 2/3 3") == "Sections 2.1 through 2.3 and Article 3"
  expect say(agreement(), "1 2/1") == "Article 1 and Section 2.1"
  expect say(agreement(), "1 2/1", style: either) == "Article 1 or Section 2.1"
}

test "levels that share a name go by the first one's spelling" {
  expect say(agreement("clause", each("clause", "Clause")), "1 2/1") == "clauses 1 and 2.1"
  expect say(agreement("clause", "Clause"), "2/1") == "clause 2.1"
}

fn manual(third: Str) -> Outline {
  levels = [
    level("Article", :continuous),
    level("Section", :dotted),
    level(third, :dotted),
    level("item", :parenthesized),
    level("point", :dotted),
    level("note", :restarting),
  ]

  sketch(levels, "1 1/1 1/2 1/2/1 1/2/1/a 1/2/1/a/1 1/2/1/a/1/1 1/2/2 1/2/2///1 2 2///a 2///a/1")
}

test "the noun is that of the last dotted level before any parenthesis" {
  outline = manual("Clause")
  expect say(outline, "1/1 1/2/1") == "Section 1.1 and Clause 1.2.1"
  expect say(outline, "1/2/1/a/1") == "Clause 1.2.1(a).1"
  expect say(outline, "2///a/1") == "Article 2(a).1"
  expect say(outline, "1/2/1/a/1", place: "1/2/1") == "item (a).1"
  expect say(manual("Section"), "1/1 1/2/1") == "Sections 1.1 and 1.2.1"
}

test "a container takes that noun too" {
  expect say(manual("Clause"), "1/2/2///1") == "note 1 of Clause 1.2.2"
  expect say(manual("Clause"), "1/2/1/a/1/1") == "note 1 of Clause 1.2.1(a).1"
}

fn deed_levels(sections: Str) -> List<Level> {
  [level("Schedule", :continuous), level("Article", :continuous), level(sections, :dotted)]
}

test "parts are cited alike only if their nouns are alike" {
  expect Outline.new(deed_levels("Section"), [
    part("article", 1, "1"),
    part("x", 2, "1"),
    part("schedule", 0, "1"),
    part("y", 2, "1"),
  ]) fails :cited_alike("x", "y")

  parts = [part("article", 1, "1"), part("x", 2, "1"), part("y", 0, "1.1"), part("z", 1, "1.1")]
  expect Outline.new(deed_levels("schedule"), parts) fails :cited_alike("x", "y")
  expect Outline.new(deed_levels("article"), parts) fails :cited_alike("x", "z")
  expect say(Outline.new(deed_levels("Section"), parts), "x z") == "Section 1.1 and Article 1.1"
}

test "neighbors share a noun even if their first labels are of different levels" {
  expect say(sketch(deed_levels("Section"), "/1 /1/1 A A//1"), "/1/1 A//1")
    == "Sections 1.1 and A.1"
}

fn titles(parts: Str) -> Outline {
  levels = [
    level("Title", :continuous),
    level("Chapter", :restarting),
    level("Article", :restarting),
    level("Section", :dotted),
  ]

  sketch(levels, parts)
}

test "the container is that of the first label, and is left off as it would be for that" {
  outline = titles("A A/1 A/1/1 A/1/1/1 A/1/1/2 A/1/2 A/2")
  expect say(outline, "A/1/1/1") == "Section 1.1 of Chapter 1 of Title A"
  expect say(outline, "A/1/1/1", place: "A/1/1/2") == "Section 1.1"
  expect say(outline, "A/1/1/1 A/1/2", place: "A/1/2") == "Section 1.1 and this Article"
  expect say(outline, "A/1", place: "A/2", left_out: "A/1/1/1")
    == "Chapter 1 (other than Section 1.1)"
}

test "a part that holds sections can't be taken for a second container" {
  expect say(titles("A A/1 A/1//1 A/2"), "A/1//1 A/2")
    == "Section 1.1 of Title A; and Chapter 2 of Title A"
}

test "a container is named if Sections that hang from two levels have the same number" {
  outline = titles("A A/1 A/1//1 A/1//2 A/1/1 A/1/1/1 A/1/1/3")
  expect say(outline, "A/1//1", place: "A/1") == "Section 1.1 of this Title"
  expect say(outline, "A/1/1/1", place: "A/1") == "Section 1.1 of this Chapter"
  expect say(outline, "A/1//2", place: "A/1") == "Section 1.2"
  expect say(outline, "A/1", place: "A", left_out: "A/1//1")
    == "Chapter 1 (other than Section 1.1 of Title A)"
  expect say(outline, "A/1", place: "A", left_out: "A/1/1/1")
    == "Chapter 1 (other than Section 1.1 of Chapter 1 of Title A)"
  expect say(outline, "A/1", place: "A", left_out: "A/1/1/3")
    == "Chapter 1 (other than Section 1.3)"
}

test "nor can a container reach back to such a Section that has none" {
  outline = titles("1 1///1 1///2 B B/1 B/1//1 B/2")
  expect say(outline, "1///1 B/2") == "Section 1.1; and Chapter 2 of Title B"
  expect say(outline, "1///2 B/2") == "Section 1.2 and Chapter 2 of Title B"
}

test "a Section with the same number in another Title changes nothing" {
  outline = titles("A A/1 A/1//1 B B/2 B/2/1 B/2/1/1")
  expect say(outline, "A/1//1", place: "A/1") == "Section 1.1"
  expect say(outline, "B/2", place: "B", left_out: "B/2/1/1")
    == "Chapter 2 (other than Section 1.1)"
}

test "of two Sections with one number in a Title, only the one that needs a container has it" {
  levels = [
    level("Title", :continuous),
    level("Chapter", :restarting),
    level("Article", :continuous),
    level("Section", :dotted),
  ]

  outline = sketch(levels, "A A//2 A//2/1 A/2 A/2//1")
  (id, text) = each(("A//2/1", "Section 2.1"), ("A/2//1", "Section 2.1 of this Title"))
  expect say(outline, id, place: "A") == text
  expect read_phrase(Document { levels, parts: outline.parts }, 0, text).links[0].id == id
}

test "a short label can't be taken for a part of the first level that has the same noun" {
  levels = [
    level("rule", :parenthesized),
    level("item", :continuous),
    level("rule", :dotted),
    level("note", :parenthesized),
  ]

  outline = sketch(levels, "b x x/1 x/1/2 x/1/2/a x/1/2/b x/1/2/c")
  expect say(outline, "x/1/2/a x/1/2/b") == "rules 1.2(a) and 1.2(b)"
  expect say(outline, "x/1/2/a x/1/2/c") == "rules 1.2(a) and (c)"
}

test "an Article with an exception is joined by or to a Section" {
  phrase = secref.phrase(agreement(), ids("1 2/1/a"), style: either, left_out: ["1/2"])
  expect phrase.text() == "Article 1 (other than Section 1.2) or Section 2.1(a)"
  expect phrase.pieces.filter_map(piece => piece.link) == [
    Link { id: "1", role: :single },
    Link { id: "1/2", role: :single, is_left_out: true },
    Link { id: "2/1/a", role: :single },
  ]
}

test "an exception is worded from inside a Section" {
  expect say(agreement(), "2", place: "2/1/b", left_out: "2/1")
    == "this Article (other than this Section)"
  expect say(agreement(), "2", place: "2/1/b", left_out: "2/1/a")
    == "this Article (other than Section 2.1(a))"
  expect say(agreement(), "2/1", place: "2/1/b", left_out: "2/1/a")
    == "this Section (other than subsection (a))"
}

test "a range of Sections in an exception doesn't make the Articles' noun plural" {
  expect say(agreement(), "2 3", left_out: "2/2 2/3 2/4", style: Style {
    ..either,
    range_word: :to,
  }) == "Article 2 (other than Sections 2.2 to 2.4) or 3"
}
