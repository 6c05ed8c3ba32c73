// Joining with "or".

import secref { Link, Piece, Style }
import ./samples { either, ids, level, say, sketch, statute_with_lead_ins }

test "or joins two labels under a singular noun, only if it's asked for" {
  statute = statute_with_lead_ins()
  expect secref.phrase(statute, ids("3/a 3/c"), style: either).pieces == [
    Piece { text: "section " },
    Piece { text: "3(a)", link: Link { id: "3/a", role: :single } },
    Piece { text: " or " },
    Piece { text: "(c)", link: Link { id: "3/c", role: :single } },
  ]

  expect say(statute, "3/a 3/c") == "sections 3(a) and (c)"
}

test "the place and the rest of the style work as they do with and" {
  statute = statute_with_lead_ins()
  expect say(statute, "3/a 3/c", place: "3/d", style: either) == "subsection (a) or (c)"
  formal = Style { ..either, always_says_this: true, starts_sentence: true }
  expect say(statute, "3/a 3/c", place: "3/d", style: formal)
    == "Subsection (a) or (c) of this section"
}

test "the reader's own part keeps its label in a list, though the noun is singular" {
  statute = statute_with_lead_ins()
  expect say(statute, "1 3", place: "3/d", style: either) == "section 1 or 3"
  expect say(statute, "1 3/d", place: "3/d", style: either) == "section 1 or this subsection"
}

test "the serial comma applies to or" {
  statute = statute_with_lead_ins()
  expect say(statute, "1 3 6", style: either) == "section 1, 3, or 6"
  expect say(statute, "1 3 6", style: Style { ..either, has_serial_comma: false })
    == "section 1, 3 or 6"
  expect say(statute, "6", style: either) == "section 6"
}

test "a noun is plural only if its own list has a range" {
  statute = statute_with_lead_ins()
  expect say(statute, "1 4 5 6", style: either) == "sections 1 or 4 through 6"
  expect say(statute, "4 5 6", style: either) == "sections 4 through 6"
  expect say(statute, "7 5/a 5/b 5/c 5/d 5/e 5/f", style: either) == "section 5 or 7"
  expect say(statute, "1 2 5/a 5/b 5/c", place: "5/f", style: either)
    == "section 1 or 2 or subsections (a) through (c) of this section"
  expect say(statute, "3 6", left_out: "3/b 3/c 3/d", style: either)
    == "section 3 (other than subsections (b) through (d)) or 6"
}

test "or joins groups, which keep their semicolons" {
  statute = statute_with_lead_ins()
  expect say(statute, "2 4/b", place: "4/a", style: either)
    == "section 2 or subsection (b) of this section"
  expect say(statute, "3/a 6", place: "3/d", style: either)
    == "subsection (a) of this section; or section 6"
  expect say(statute, "2 3/a/1 3/a/3 3/c", place: "3/a/2", style: either)
    == "section 2; paragraph (1) or (3) of this subsection; or subsection (c) of this section"
}

test "an exception keeps and, and its plural nouns" {
  expect say(statute_with_lead_ins(), "3 6", left_out: "3/b 3/d", style: either)
    == "section 3 (other than subsections (b) and (d)) or 6"

  outline = sketch(secref.statute_levels, "3 3//1 3/a 3/b 4")
  expect say(outline, "3 4", left_out: "3//1 3/a", style: either)
    == "section 3 (other than paragraph (1) and subsection (a)) or 4"
}

test "or joins the parts of different containers" {
  levels = [level("article", :continuous), level("section", :restarting)]
  outline = sketch(levels, "I I/1 I/2 I/3 II II/1 II/2 II/3")
  expect say(outline, "I/1 I/3 II/2", style: either)
    == "section 1 or 3 of article I or section 2 of article II"
  expect say(outline, "I/1 II", style: either) == "section 1 of article I; or article II"
}
