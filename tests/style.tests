import secref { Style }
import ./samples { charter, ids, level, sketch, statute }

fn say(targets: Str, style: Style) -> Text {
  secref.phrase(statute(), ids(targets), "3/d", style).text()
}

test "a British style" {
  style = Style { range_word: :to, has_serial_comma: false }
  expect say("1 3A 5 6 7", style) == "sections 1, 3A and 5 to 7"
  expect say("1 3/d 5", style) == "section 1, this subsection and section 5"
  expect say("1 3/a 5", style) == "section 1; subsection (a) of this section; and section 5"
}

test "semicolons between groups don't depend on the serial comma" {
  style = Style { has_serial_comma: false }
  expect secref.phrase(charter(), ids("A/I/1 A/I/3 A/II B"), style: style).text()
    == "sections 1 and 3 of article I of title A; article II of title A; and title B"
}

test "the shortest range can be chosen" {
  expect say("5 6", Style { shortest_range: 2 }) == "sections 5 through 6"
  expect say("5 6 7", Style { shortest_range: Int.max_value() }) == "sections 5, 6, and 7"
}

test "this section can always be spelled out" {
  expect say("3/a", Style { always_says_this: true }) == "subsection (a) of this section"
}

test "a phrase can start a sentence" {
  style = Style { starts_sentence: true }
  expect say("1 3/a", style) == "Section 1 and subsection (a) of this section"
  expect say("3", style) == "This section"

  outline = sketch([level("étape", :continuous)], "a")
  expect secref.phrase(outline, ["a"], style: style).text() == "Étape a"
}
