import secref { Link, Outline, Piece }
import ./samples { charter, contract, ids, level, say, sketch, standard, statute_with_headings }

test "a list has one noun, which is plural if it names several parts" {
  statute = statute_with_headings()
  expect say(statute, "3/a/2") == "section 3(a)(2)"
  expect say(statute, "5 1") == "sections 1 and 5"
  expect say(statute, "1 4/b 6") == "sections 1, 4(b), and 6"
  expect say(statute, "4 5 6") == "sections 4 through 6"
}

test "a range doesn't sweep in an inserted section" {
  statute = statute_with_headings()
  expect say(statute, "2 3 4 5 6") == "sections 2, 3, and 4 through 6"
  expect say(statute, "2 3 3A 4 5 6") == "sections 2 through 6"
}

test "a complete group is named by its heading" {
  expect say(statute_with_headings(), "3/a 3/b/1 3/b/2 3/c 3/d") == "section 3"
  expect say(contract(), "I/1.1 I/1.2") == "Article I"
}

test "a part that's numbered through the document is cited without its container" {
  expect say(contract(), "I/1.2 II/2.1/b") == "Sections 1.2 and 2.1(b)"
}

test "a part whose numbering restarts is cited with its containers" {
  expect say(charter(), "A/I/1 A/I/2/b") == "sections 1 and 2(b) of article I of title A"
  expect say(charter(), "A/II B/I") == "article II of title A and article I of title B"
}

test "a dotted label is always printed whole" {
  expect say(standard(), "4/1 4/2 4/3 5/1") == "clauses 4.1 through 4.3 and 5.1"
}

test "groups are set apart by semicolons if any of them is a list" {
  expect say(contract(), "I/1.2 II III/3.1") == "Section 1.2, Article II, and Section 3.1"
  expect say(charter(), "A/I/1 A/I/3 A/II B")
    == "sections 1 and 3 of article I of title A; article II of title A; and title B"
}

test "each label is tied to its part" {
  expect secref.phrase(charter(), ids("A/I/1 A/I/2 A/I/3 B")).pieces == [
    Piece { text: "sections " },
    Piece { text: "1", link: Link { id: "A/I/1", role: :range_start } },
    Piece { text: " through " },
    Piece { text: "3", link: Link { id: "A/I/3", role: :range_end } },
    Piece { text: " of article " },
    Piece { text: "I", link: Link { id: "A/I", role: :container } },
    Piece { text: " of title " },
    Piece { text: "A", link: Link { id: "A", role: :container } },
    Piece { text: "; and title " },
    Piece { text: "B", link: Link { id: "B", role: :single } },
  ]
}

test "a request for nothing, or for a part that isn't there, is refused" {
  statute = statute_with_headings()
  expect say(statute, "") fails :no_targets
  expect say(statute, "1 3B") fails :unknown_part("3B")
}

// Section 3 is reserved, so it has no text and no children.
fn statute_with_reserved_section() -> Outline { sketch(secref.statute_levels, "1 2 3: 4 5") }

test "a reserved section is in a phrase only if it was asked for" {
  statute = statute_with_reserved_section()
  expect say(statute, "1 2 4 5") == "sections 1, 2, 4, and 5"
  expect say(statute, "1 2 3 4 5") == "sections 1 through 5"
  expect say(statute, "3") == "section 3"
}

test "a request is refused for its targets before its place, and for that before what's left out" {
  statute = statute_with_reserved_section()
  expect say(statute, "x y", place: "w", left_out: "z") fails :unknown_part("x")
  expect say(statute, "1", place: "w", left_out: "z") fails :unknown_part("w")
  expect say(statute, "", place: "w", left_out: "z") fails :no_targets
}

test "an empty outline is accepted, and has no part to cite" {
  outline = Outline.new([], [])
  expect say(outline, "1") fails :unknown_part("1")
}

test "a refused request says why" {
  expect "{secref.PhraseError.no_targets}" == "a phrase needs at least one target"
  expect "{secref.PhraseError.unknown_part("3B")}" == `no part has the id "3B"`
  expect "{secref.PhraseError.nothing_left}" == "all of the targets' content is left out"
}

// Article 5 is in no chapter.
fn treaty(closing: Str) -> Outline {
  levels = [level("Chapter", :continuous), level("Article", :continuous)]
  sketch(levels, "I: I/1 I/2 II: II/3 II/4 {closing}")
}

test "an article falls into the last chapter, unless another chapter's row comes first" {
  expect say(treaty("II/5"), "II/3 II/4 II/5") == "Chapter II"

  outline = treaty("closing closing/5")
  targets = "II/3 II/4 closing/5"
  expect say(outline, targets) == "Chapter II and Article 5"
  expect say(outline, targets, place: "closing/5") == "Chapter II and this Article"
  expect say(outline, "I II closing/5") == "Chapters I and II and Article 5"
}
