// An "of" in one group mustn't seem to reach another.

import secref { Outline }
import ./samples { charter, level, nested_rules, say, sketch, statute_with_headings }

fn bylaws(parts: Str) -> Outline {
  sketch([level("article", :continuous), level("section", :restarting)], parts)
}

test "a whole article can't be taken for a second container, whatever is in it" {
  outline = bylaws("I I/1 I/2 II {each("II/1 II/2", "")} III")
  expect say(outline, "I/1 II") == "section 1 of article I; and article II"
  expect say(outline, "I/1 I/2 II") == "sections 1 and 2 of article I; and article II"
  expect say(outline, "I/1 II III") == "section 1 of article I; and articles II and III"
}

test "nor can the reader's own part, or one that's further out" {
  expect say(charter(), "A/I/1 A/II", place: "A/II/1") == "section 1 of article I; and this article"
  expect say(charter(), "A/II B") == "article II of title A; and title B"
  expect say(statute_with_headings(), "3/a 5", place: "3/d")
    == "subsection (a) of this section; and section 5"
}

test "commas can't set apart three such groups" {
  expect say(charter(), "A/I/1 A/II B")
    == "section 1 of article I of title A; article II of title A; and title B"
}

test "no semicolon is needed if the next part couldn't be a container, or there's no of" {
  statute = statute_with_headings()
  outline = bylaws("I I/1 II II/1 II/2")
  expect say(outline, "I II/1") == "article I and section 1 of article II"
  expect say(outline, "I II/1 II/2") == "article I and sections 1 and 2 of article II"
  expect say(outline, "I/1 II/1") == "section 1 of article I and section 1 of article II"
  expect say(statute, "3/a 4/b", place: "3/d") == "subsection (a) of this section and section 4(b)"
  expect say(statute, "3/d 5", place: "3/d") == "this subsection and section 5"
}

test "a container can't reach back to a part that's cited like an inner one" {
  expect say(nested_rules(), "1 2/A/b", place: "2/A/a") == "rule (1); and item (b) of this part"
  expect say(nested_rules(), "2/A/a 2/A/b", place: "2/A") == "items (a) and (b)"
}

test "a noun that a deeper level shares could be inside a deeper part" {
  rule = level("rule", :parenthesized)
  levels = [level("part", :continuous), rule, level("item", :continuous), rule]
  outline = sketch(levels, "A A/a A/b A/b/1 A/b/1/a")
  expect say(outline, "A/a A/b/1", place: "A") == "rule (a) of this part; and item 1"
}

test "so could a container's noun" {
  rule = level("rule", :parenthesized)
  levels = [
    level("part", :continuous),
    rule,
    level("note", :restarting),
    level("item", :continuous),
    rule,
  ]
  outline = sketch(levels, "A A/a A/a/1 A/b A/b//1 A/b//1/a")
  expect say(outline, "A/a/1 A/b//1", place: "A") == "note 1 of rule (a) of this part; and item 1"
}

test "a container reaches back only to labels that an inner part could have" {
  note = level("note", :restarting)
  rule = level("rule", :parenthesized)
  clauses = [level("clause", :continuous), level("clause", :dotted), note]
  expect say(sketch(clauses, "3 4 4/1 4/1/1"), "3 4/1/1") == "clause 3 and note 1 of clause 4.1"
  expect say(sketch([rule, note], "1 2 2/1"), "1 2/1") == "rule (1) and note 1 of rule (2)"
  expect say(sketch([rule, rule, note], "1 1//1 2 2//1"), "1//1 2//1", place: "1//1")
    == "this note and note 1 of rule (2)"
}
