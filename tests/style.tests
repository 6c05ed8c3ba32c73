import secref { Level, Style }
import ./samples { charter, either, level, say, sketch, statute_with_headings }

test "a British style" {
  statute = statute_with_headings()
  style = Style { range_word: :to, has_serial_comma: false }
  expect say(statute, "1 3A 5 6 7", place: "3/d", style: style) == "sections 1, 3A and 5 to 7"
  expect say(statute, "1 3/d 5", place: "3/d", style: style)
    == "section 1, this subsection and section 5"
  expect say(statute, "1 3/a 5", place: "3/d", style: style)
    == "section 1; subsection (a) of this section; and section 5"
}

test "semicolons between groups don't depend on the serial comma" {
  style = Style { has_serial_comma: false }
  expect say(charter(), "A/I/1 A/I/3 A/II B", style: style)
    == "sections 1 and 3 of article I of title A; article II of title A; and title B"
}

test "the shortest range can be chosen" {
  statute = statute_with_headings()
  expect say(statute, "5 6", place: "3/d", style: Style { shortest_range: 2 })
    == "sections 5 through 6"
  expect say(statute, "5 6 7", place: "3/d", style: Style { shortest_range: Int.max_value() })
    == "sections 5, 6, and 7"
}

test "this section can always be spelled out" {
  expect say(statute_with_headings(), "3/a", place: "3/d", style: Style { always_says_this: true })
    == "subsection (a) of this section"
}

test "a phrase can start a sentence" {
  statute = statute_with_headings()
  style = Style { starts_sentence: true }
  expect say(statute, "1 3/a", place: "3/d", style: style)
    == "Section 1 and subsection (a) of this section"
  expect say(statute, "3", place: "3/d", style: style) == "This section"

  outline = sketch([level("étape", :continuous)], "a")
  expect say(outline, "a", style: style) == "Étape a"
}

test "a name may be a sign, which has no capital" {
  sign = Level { name: "§", plural: "§§", numbering: :continuous }
  outline = sketch([sign, level("paragraph", :parenthesized)], "1 2 3 4 5 5/a 5/b")
  expect say(outline, "1 2 3 5/b", style: Style { starts_sentence: true })
    == "§§ 1 through 3 and 5(b)"
  expect say(outline, "1 5/b", style: either) == "§ 1 or 5(b)"
}
