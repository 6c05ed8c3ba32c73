import secref { Link, Outline, Piece }
import ./samples {
  either, ids, level, say, sketch, standard, statute_with_headings, statute_with_reused_labels,
}

test "the example in the spec" {
  expect say(statute_with_headings(), "3/a 3/b 3/c 5") == "sections 3(a) through (c) and 5"
}

test "a prefix that's shared with the part before is dropped" {
  statute = statute_with_headings()
  expect say(statute, "3/a/1 3/a/3 3/b/2 3/d 4/a") == "sections 3(a)(1), (3), (b)(2), (d), and 4(a)"
  expect say(statute, "3/a/2 3/a/3 3/a/4 3/c") == "sections 3(a)(2) through (4) and (c)"
  expect say(standard(), "4/1/a 4/1/b 4/2") == "clauses 4.1(a), (b), and 4.2"
}

test "a shortened label still links to its own part" {
  expect secref.phrase(statute_with_headings(), ids("3/a 4/a 4/c")).pieces[5]
    == Piece { text: "(c)", link: Link { id: "4/c", role: :single } }
}

fn with_clauses(more: Str) -> Outline {
  sketch(secref.statute_levels, "3 3/u 3/u/1 3/u/1/A 3/u/1/A/iii 3/u/1/A/iv {more}")
}

test "clause (v) can't be taken for subsection (v)" {
  targets = "3/u/1/A/iv 3/u/1/A/v"
  expect say(with_clauses("3/u/1/A/v"), targets) == "sections 3(u)(1)(A)(iv) and (v)"
  expect say(with_clauses("3/u/1/A/v 3/v"), targets) == "sections 3(u)(1)(A)(iv) and (A)(v)"
}

test "subsection (v) can't be taken for clause (v), even if there isn't one" {
  outline = with_clauses(each("3/u/1/A/v 3/v", "3/v"))
  expect say(outline, "3/u/1/A/iv 3/v") == "sections 3(u)(1)(A)(iv) and 3(v)"
}

test "a label can't replace one of another level" {
  outline = sketch(secref.statute_levels, "3 3//1 3/a")
  expect say(outline, "3//1 3/a") == "sections 3(1) and 3(a)"
}

test "the noun is repeated if no prefix would be enough" {
  levels = [level("rule", :parenthesized), level("subrule", :parenthesized)]
  outline = sketch(levels, "1 1/1 1/2 1/3 2")
  expect say(outline, "1/1 2") == "rule (1)(1) and rule (2)"
}

test "a label keeps its prefix only if it looks like a deeper one" {
  outline = sketch(secref.statute_levels, "3 3/h 3/h/i 3/j 3/j/1 3/j/1/A 3/j/2")
  expect say(outline, "3/h/i 3/j") == "sections 3(h)(i) and 3(j)"
  expect say(outline, "3/j/1/A 3/j/2") == "sections 3(j)(1)(A) and (2)"

  levels = [level("rule", :continuous), level("item", :parenthesized), level("point", :dotted)]
  expect say(sketch(levels, "4 4/a 4/a/b 4/c"), "4/a/b 4/c") == "rules 4(a).b and (c)"
}

test "a label can't be taken for a child of the part before it" {
  statute = statute_with_reused_labels()
  targets = "3/h/1/A 3/i"
  expect say(statute, targets) == "sections 3(h)(1)(A) and 3(i)"
  expect say(statute, targets, style: either) == "section 3(h)(1)(A) or 3(i)"
  expect say(statute, targets, left_out: "3/h/1/A/ii")
    == "sections 3(h)(1)(A) (other than clause (ii)) and 3(i)"
}

test "a label stays short if the part before it has no such child" {
  statute = statute_with_reused_labels()
  expect say(statute, "3/h/1/B 3/i") == "sections 3(h)(1)(B) and (i)"
  expect say(statute, "3/h/1/A 3/j") == "sections 3(h)(1)(A) and (j)"
  expect say(statute, "3/h/1 3/i") == "sections 3(h)(1) and (i)"
}

test "the noun is repeated if all that's left of a label could be a child's" {
  statute = statute_with_reused_labels()
  expect say(statute, "3/h/1/A 3/i", place: "3/j")
    == "subsection (h)(1)(A) of this section and subsection (i) of this section"
  expect say(statute, "3", left_out: "3/h/1/A 3/i")
    == "section 3 (other than subsection (h)(1)(A) and subsection (i))"
}

test "a prefix is kept up to a label that no child has" {
  targets = "3/a/1 3/a/2"
  expect say(sketch(secref.statute_levels, "3 3/a 3/a/1 3/a/1/2 3/a/2"), targets)
    == "sections 3(a)(1) and (a)(2)"
  expect say(sketch(secref.statute_levels, "3 3/a 3/a/1 3/a/1/2 3/a/1/a 3/a/2"), targets)
    == "sections 3(a)(1) and 3(a)(2)"
}

test "a range's end can't be taken for a child of its start, nor the next label for one of its end" {
  outline = sketch(secref.statute_levels, "3 3/e 3/f 3/g 3/g/i 3/h 3/i")
  expect say(outline, "3/g 3/h 3/i") == "sections 3(g) through 3(i)"
  expect say(outline, "3/e 3/f 3/g 3/i") == "sections 3(e) through (g) and 3(i)"
  expect say(outline, "3/f 3/g 3/h 3/i") == "sections 3(f) through (i)"

  // Here there's no prefix to keep, and a range has only one noun.
  expect say(outline, "3/g 3/h 3/i", place: "3/e") == "subsections (g) through (i)"
}
