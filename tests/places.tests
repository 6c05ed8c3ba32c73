import secref { Link, Piece }
import ./samples { charter, contract, ids, level, say, sketch, standard, statute_with_headings }

test "the prefix that the reader's place supplies is dropped" {
  statute = statute_with_headings()
  expect say(statute, "3/a/3", place: "3/a/1") == "paragraph (3)"
  expect say(statute, "3/a/3", place: "3/c") == "subsection (a)(3)"
  expect say(statute, "3/a/3", place: "3") == "subsection (a)(3)"
  expect say(statute, "3/a/3", place: "4/a") == "section 3(a)(3)"
  expect say(statute, "3/a 3/b 3/c", place: "3/d") == "subsections (a) through (c)"
}

test "section 3A isn't inside section 3" {
  expect say(statute_with_headings(), "3/d", place: "3A") == "section 3(d)"
}

test "a part that holds the reader is called this" {
  statute = statute_with_headings()
  expect say(statute, "3/b/1", place: "3/b/1") == "this paragraph"
  expect say(statute, "3/b/1 3/b/2", place: "3/b/1") == "this subsection"
  expect say(statute, "3", place: "3/b/1") == "this section"
  expect say(statute, "3/b/1 3/d", place: "3/b/1") == "this paragraph and subsection (d)"
  expect say(contract(), "II", place: "II/2.1/a") == "this Article"
}

test "in a list or a range, the reader's own part keeps its label" {
  statute = statute_with_headings()
  expect say(statute, "1 4 7", place: "4") == "sections 1, 4, and 7"
  expect say(statute, "4 5 6", place: "4") == "sections 4 through 6"
}

test "beside other parts, the reader's section is spelled out" {
  statute = statute_with_headings()
  expect say(statute, "2 4/b", place: "4/a") == "section 2 and subsection (b) of this section"
  expect say(statute, "3/a/1 3/b/2", place: "3/b/1")
    == "subsection (a)(1) of this section and paragraph (2) of this subsection"
}

test "a paragraph that's directly in a section says so" {
  outline = sketch(secref.statute_levels, "3 3//1 3/a 3/a/1 3/a/2")
  expect say(outline, "3/a/1", place: "3/a/2") == "paragraph (1)"
  expect say(outline, "3//1", place: "3/a/2") == "paragraph (1) of this section"
}

test "containers are named only up to the one that the reader is in" {
  expect say(charter(), "A/I/2/a", place: "A/I/1") == "section 2(a)"
  expect say(charter(), "A/I/2/a", place: "A/II/1") == "section 2(a) of article I"
  expect say(charter(), "A/I/2/a", place: "B/I/1") == "section 2(a) of article I of title A"
}

test "a dotted label keeps its prefix, wherever the reader is" {
  outline = sketch([level("clause", :continuous), level("subclause", :dotted)], "4 4/1 4/2")
  expect say(outline, "4/2", place: "4/1") == "subclause 4.2"
  expect say(outline, "4/1", place: "4/1") == "this subclause"
}

test "a name that two levels share is never called this" {
  expect say(standard(), "4/1", place: "4/1/a") == "clause 4.1"
  expect say(standard(), "4/1/b", place: "4/1/a") == "clause 4.1(b)"

  // In federal regulations, everything below a section is a paragraph.
  paragraph = level("paragraph", :parenthesized)
  outline = sketch([level("section", :continuous), paragraph, paragraph], "9 9/b 9/b/1 9/b/2")
  expect say(outline, "9/b/1", place: "9/b/2") == "paragraph (b)(1) of this section"
}

test "this section is a link too" {
  statute = statute_with_headings()
  expect secref.phrase(statute, ids("2//1 2//3"), "2").pieces.last()
    == Piece { text: "this section", link: Link { id: "2", role: :container } }

  expect secref.phrase(statute, ids("2"), "2//1").pieces
    == [Piece { text: "this section", link: Link { id: "2", role: :single } }]
}

test "a place that isn't there is refused" {
  expect say(statute_with_headings(), "1", place: "9") fails :unknown_part("9")
}
