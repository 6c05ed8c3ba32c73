// Text that's copied from a document has no-break spaces, soft hyphens and the like, which a reader
// can't see. So what looks the same has to be treated the same.

import secref { Level, Outline, Style }
import ./samples { level, part, say, sketch }

test "parts whose labels look the same are cited alike" {
  (first, second) =
    each(("6 bis", "6\u{a0}bis"), ("6 bis", "6  bis"), ("3", "\u{feff}3"), ("\u{e9}", "e\u{301}"))

  parts = [part("x", 0, first), part("y", 0, second)]
  expect Outline.new(secref.statute_levels, parts) fails :cited_alike("x", "y")
}

test "an invisible character can't hide a bad label" {
  label = each("\u{200b}", "\u{200b} 3", "3 a\u{ad}nd 4", "sec\u{ad}tion 2")
  expect Outline.new(secref.statute_levels, [part("x", 0, label)]) fails :bad_label("x")
}

test "names that look the same are the same name, and one that can't be seen is blank" {
  first = level("r\u{e8}gle", :continuous)
  name = each("r\u{e8}gle ", "re\u{300}gle", "r\u{e8}\u{ad}gle")
  second = Level { name, plural: "items", numbering: :continuous }
  expect Outline.new([first, second], []) fails :repeated_name(1)
  expect Outline.new([Level { ..first, name: "\u{200b}" }], []) fails :blank_name(0)
}

test "a prefix is kept if the label looks like another part's" {
  outline = sketch(secref.statute_levels, "3 3/u 3/u/iv 3/u/v 3/v\u{200b}")
  expect say(outline, "3/u/iv 3/u/v") == "sections 3(u)(iv) and 3(u)(v)"
}

test "a prefix is kept if the label looks like one of a deeper series" {
  outline = sketch(secref.statute_levels, "3 3/1 3/1/1 3/\u{200b}2")
  expect say(outline, "3/1/1 3/\u{200b}2") == "sections 3(1)(1) and 3(\u{200b}2)"
}

test "a child or a deeper part is a rival if its label looks the same" {
  outline = sketch(secref.statute_levels, "3 3//1 3/h 3/h/1\u{200b} 3/h/2 3/h/2/\u{ad}i 3/i")
  expect say(outline, "3/h/2 3/i") == "sections 3(h)(2) and 3(i)"
  expect say(outline, "3", left_out: "3//1") == "section 3 (other than section 3(1))"
}

test "a capital goes on the first letter that can be seen" {
  before = each(" ", "\u{feff}")
  outline = sketch([level("{before}rule", :continuous)], "1")
  phrase = secref.phrase(outline, ["1"], style: Style { starts_sentence: true })
  expect phrase.text() == "{before}Rule 1"
}

// U+202E shows what follows it backward, so "21" would be seen as "12".
test "a label can't turn the phrase around, or break its line" {
  label = each("\u{202e}21", "\u{2067}1", "1\u{2028}2")
  expect Outline.new(secref.statute_levels, [part("x", 0, label)]) fails :bad_label("x")
}

test "nor can a level's name" {
  name = each("rule\u{202e}", "sub\nrule", "rule\u{1b}[8m")
  rule = level("rule", :continuous)
  spoiled = each(Level { ..rule, name }, Level { ..rule, plural: name })
  expect Outline.new([spoiled], []) fails :bad_name(0)
}
