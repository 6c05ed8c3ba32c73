// Leaving parts out with "other than".

import secref { Link, Piece, Role, Style }
import ./samples {
  charter, ids, level, nested_rules, say, sketch, standard, statute_with_lead_ins,
  statute_with_reused_labels,
}

fn left_out_link(id: Str, role: Role) -> Link { Link { id, role, is_left_out: true } }

test "an exception follows its part, which is understood inside it in every style" {
  style = Style { always_says_this: each(false, true) }
  expect secref.phrase(statute_with_lead_ins(), ["3"], "4/a", style, left_out: ["3/b"]).pieces == [
    Piece { text: "section " },
    Piece { text: "3", link: Link { id: "3", role: :single } },
    Piece { text: " (other than subsection " },
    Piece { text: "(b)", link: left_out_link("3/b", :single) },
    Piece { text: ")" },
  ]
}

test "this always means the reader's own place" {
  statute = statute_with_lead_ins()
  expect say(statute, "3", place: "3/c", left_out: "3/b")
    == "this section (other than subsection (b))"
  expect say(statute, "3", place: "3/b", left_out: "3/b")
    == "this section (other than this subsection)"
  expect say(statute, "3", place: "3/a/2", left_out: "3/a")
    == "this section (other than this subsection)"
  expect say(statute, "3", place: "3/a/2", left_out: "3/a/1")
    == "this section (other than subsection (a)(1))"
  expect say(statute, "3 4", place: "3/b", left_out: "3/b")
    == "sections 3 (other than this subsection) and 4"
  expect secref.phrase(statute, ["3"], "3/b", left_out: ["3/b"]).pieces[2]
    == Piece { text: "this subsection", link: left_out_link("3/b", :single) }
}

test "the reader's own part keeps its label if it isn't alone, or shares its name" {
  statute = statute_with_lead_ins()
  expect say(statute, "3", place: "3/b", left_out: "3/b 3/d")
    == "this section (other than subsections (b) and (d))"
  expect say(statute, "3", place: "3/b", left_out: "3/b 3/c 3/d")
    == "this section (other than subsections (b) through (d))"
  expect say(standard(), "4", place: "4/2", left_out: "4/2") == "clause 4 (other than clause 4.2)"
}

test "no range has a part that loses anything" {
  statute = statute_with_lead_ins()
  all = "1 2 3 3A 4 5 6 7"
  expect say(statute, all, left_out: "3/d 3/a/2 3/c")
    == "sections 1, 2, 3 (other than subsections (a)(2), (c), and (d)), and 3A through 7"
  expect say(statute, all, left_out: "3A") == "sections 1 through 3 and 4 through 7"
}

test "a lead-in alone is its part without any of the children" {
  phrase = secref.phrase(statute_with_lead_ins(), ["3"], left_out: ids("3/a 3/b 3/c 3/d"))
  expect phrase.text() == "section 3 (other than subsections (a) through (d))"
  expect phrase.pieces.filter_map(piece => piece.link) == [
    Link { id: "3", role: :single },
    left_out_link("3/a", :range_start),
    left_out_link("3/d", :range_end),
  ]
}

test "what's left of a heading is named if that's no longer" {
  statute = statute_with_lead_ins()
  expect say(statute, "5", left_out: "5/c") == "section 5 (other than subsection (c))"
  expect say(statute, "5", left_out: "5/f") == "sections 5(a) through (e)"
}

test "the rest of the phrase reads as if the exception weren't there" {
  statute = statute_with_lead_ins()
  expect say(statute, "3/a 3/c", left_out: "3/a/2")
    == "sections 3(a) (other than paragraph (2)) and (c)"
  expect say(statute, "3/a 6", place: "3/d", left_out: "3/a/2")
    == "subsection (a) (other than paragraph (2)) of this section; and section 6"
}

test "an exception comes before any of" {
  levels = [
    level("article", :continuous),
    level("section", :restarting),
    level("subsection", :parenthesized),
  ]

  outline = sketch(levels, "I I/1 I/2 I/3 II II/1 II/2 II/2/a II/2/b II/3")
  expect say(outline, "II", place: "I/1", left_out: "II/2") == "article II (other than section 2)"
  expect say(outline, "II/2", place: "I/1", left_out: "II/2/b")
    == "section 2 (other than subsection (b)) of article II"
}

test "a dotted label keeps its prefix in an exception" {
  outline = sketch([level("clause", :continuous), level("clause", :dotted)], "4 4/1 4/2 4/3")
  expect say(outline, "4", left_out: "4/2") == "clause 4 (other than clause 4.2)"
}

test "a part outside the targets changes nothing" {
  expect say(statute_with_lead_ins(), "4", left_out: "6") == "section 4"
}

test "a request with nothing left, or that leaves out an unknown part, is refused" {
  statute = statute_with_lead_ins()
  expect say(statute, "3/b", left_out: "3") fails :nothing_left
  expect say(statute, "5", left_out: "5/a 5/b 5/c 5/d 5/e 5/f") fails :nothing_left
  expect say(statute, "4", left_out: "9") fails :unknown_part("9")
  expect say(statute, "4", left_out: "4 9") fails :unknown_part("9")
  expect say(statute, "", left_out: "4") fails :no_targets
}

test "a container inside the part is named, and isn't left out" {
  phrase = secref.phrase(charter(), ["A"], "A/I/3", left_out: ["A/I/1"])
  expect phrase.text() == "this title (other than section 1 of article I)"
  expect phrase.pieces[4] == Piece { text: "I", link: Link { id: "A/I", role: :container } }
}

test "groups in an exception have a semicolon only for an of that's printed" {
  expect say(charter(), "A", left_out: "A/I/1 A/II")
    == "title A (other than section 1 of article I; and article II)"
  expect say(sketch(secref.statute_levels, "3 3//1 3/a 3/b"), "3", left_out: "3//1 3/a")
    == "section 3 (other than paragraph (1) and subsection (a))"
}

test "a name that two levels share is cited as it would be from the part" {
  expect say(standard(), "4/1", left_out: "4/1/b") == "clause 4.1 (other than clause 4.1(b))"

  paragraph = level("paragraph", :parenthesized)
  outline = sketch([level("section", :continuous), paragraph, paragraph], "8 9 9/b 9/b/1 9/b/2")
  expect say(outline, "9", place: "8", left_out: "9/b/1")
    == "section 9 (other than paragraph (b)(1))"
  expect say(outline, "9/b", place: "8", left_out: "9/b/1")
    == "section 9(b) (other than paragraph (b)(1))"
}

test "the style applies inside an exception, and its capital only at the start" {
  statute = statute_with_lead_ins()
  british = Style { range_word: :to, has_serial_comma: false, starts_sentence: true }
  expect say(statute, "3", left_out: "3/a/1 3/b 3/d", style: british)
    == "Section 3 (other than subsections (a)(1), (b) and (d))"
  expect say(statute, "3", place: "3/a", left_out: "3/c 3/d", style: Style {
    ..british,
    shortest_range: 2,
  }) == "This section (other than subsections (c) to (d))"
}

test "a part that would be taken for one of the first level is cited in full" {
  expect say(nested_rules(), "2/A/a", place: "2/A/b", left_out: "2/A/a/1")
    == "item (a) (other than part A(a)(1) of rule (2))"

  outline = sketch(nested_rules().levels, "1 2 2/A 2/A/a 2/A/a/3 2/A/b")
  expect say(outline, "2/A/a", place: "2/A/b", left_out: "2/A/a/3")
    == "item (a) (other than rule (3))"
}

// Cited from the point, both would be "rule (a).1.2".
test "so are a part's child and a part around it that would be cited alike" {
  (rule, dotted) = (level("rule", :parenthesized), level("rule", :dotted))
  levels = [level("part", :continuous), rule, level("point", :dotted), rule, dotted, dotted]
  outline = sketch(levels, "A A/a A/a/1 A/a/1//2 A/a/1/a A/a/1/a/1 A/a/1/a/1/2")
  expect say(outline, "A/a/1", left_out: "A/a/1//2") == "part A(a).1 (other than part A(a).1.2)"
  expect say(outline, "A/a/1", left_out: "A/a/1/a/1/2")
    == "part A(a).1 (other than part A(a).1(a).1.2)"
}

test "an of can't reach back to a group whose container is understood" {
  outline = sketch(charter().levels, "A A//1 A//3 A/I A/I/1 A/I/2 A/II A/II/1")
  expect say(outline, "A", left_out: "A//3 A/I/2")
    == "title A (other than section 3; and section 2 of article I)"
  expect say(outline, "A", left_out: "A//1 A/I/2")
    == "title A (other than section 1 of title A and section 2 of article I of title A)"
  expect say(outline, "A", left_out: "A/I A/II/1")
    == "title A (other than article I and section 1 of article II)"
  expect say(outline, "A", left_out: "A/I/1 A/II/1")
    == "title A (other than section 1 of article I and section 1 of article II)"
}

test "a part is cited in full if a deeper one has its level and label" {
  statute = statute_with_reused_labels()
  expect say(statute, "2", place: each("2/a/2", "2//3"), left_out: "2//1")
    == "this section (other than section 2(1))"
  expect say(statute, "2", left_out: "2//1") == "section 2 (other than section 2(1))"
  expect say(statute, "2", left_out: "2//1 2//3") == "section 2 (other than sections 2(1) and (3))"

  outline = sketch(charter().levels[..3], "A A//1 A/I A/I/1 A/I/2")
  expect say(outline, "A", place: "A/I/2", left_out: "A//1")
    == "this title (other than section 1 of title A)"
  expect say(outline, "A", place: "A/I/2", left_out: "A/I/1")
    == "this title (other than section 1 of article I)"
}

test "a part stays short if it's the reader's own, or no deeper part is like it" {
  statute = statute_with_reused_labels()
  expect say(statute, "2", place: "2//1", left_out: "2//1")
    == "this section (other than this paragraph)"
  expect say(statute, "2", left_out: "2//3") == "section 2 (other than paragraph (3))"
  expect say(statute, "2", left_out: "2/a/1") == "section 2 (other than subsection (a)(1))"

  // One (1) is of another level, and the other is in another section.
  outline = sketch(secref.statute_levels, "2 2//1 2/a 2/a//1 3 3/a 3/a/1")
  expect say(outline, "2", left_out: "2//1") == "section 2 (other than paragraph (1))"
}

test "one such part puts all of its exception in full, and a range goes by its start" {
  outline = sketch(secref.statute_levels, "2 2//1 2//2 2//3 2//3/A 2//4 2//5 2/a 2/a/3 2/b 3 3/a")
  expect say(outline, "2 3", left_out: "2//1 2//3/A 2/b 3/a")
    == "sections 2 (other than sections 2(1), (3)(A), and 2(b)) and 3 (other than subsection (a))"
  expect say(outline, "2", left_out: "2//3 2//4 2//5")
    == "section 2 (other than sections 2(3) through (5))"
  expect say(outline, "2", left_out: "2//1 2//2 2//3")
    == "section 2 (other than paragraphs (1) through (3))"
}

test "a container is cited in full too, if a deeper part has its level and label" {
  levels = [level("code", :continuous), level("book", :restarting)] + charter().levels[1..]
  outline = sketch(levels, "A A//I A//I/1 A/1 A/1/I A/1/I/1 A/1/II")
  expect say(outline, "A", place: "A/1/II", left_out: "A//I/1")
    == "this code (other than section 1 of article I of code A)"
}
