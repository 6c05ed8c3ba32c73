// A label or a name may have an "or" of its own, but mustn't give a phrase a second meaning.

import secref { Level, Outline, PhraseError, Style }
import ./samples { either, ids, level, part, say, sketch }

// The section "x" has the label, and comes last.
fn sections_with(label: Str) -> Outline {
  parts = ids("1 3 4 5 13").map(id => part(id, 0, id)) + [part("x", 0, label), part("x/a", 1, "a")]
  Outline.new(secref.statute_levels, parts)
}

test "a label with an or is cited as ever if no or joins the phrase" {
  outline = sections_with("3 or 4")
  expect say(outline, "3 4") == "sections 3 and 4"
  expect say(outline, "1 x") == "sections 1 and 3 or 4"
  expect say(outline, "x", style: each(Style {}, either)) == "section 3 or 4"
}

test "an or can't spell a label, or join a phrase that prints one with an or" {
  (label, term) = each(("3 or 4", "3 or 4"), ("3 OR 4", "3 OR 4"), ("3\u{a0}o\u{ad}r 4", "3 or 4"))
  expect say(sections_with(label), each("3 4", "1 x"), style: either) fails :ambiguous_or(term)
  expect say(sections_with(label), "1 x/a", style: either) fails :ambiguous_or("{term}(a)")
}

test "the outline's other phrases are written" {
  outline = sections_with("3 or 4")
  expect say(outline, "3 5", style: either) == "section 3 or 5"
  expect say(outline, "1 4", style: either) == "section 1 or 4"
  expect say(outline, "1 3 4", style: Style { ..either, shortest_range: 4 }) == "section 1, 3, or 4"
  expect say(sections_with("3 or 13"), "1 13", style: either) == "section 1 or 13"
  expect say(sections_with("3 or 1"), "3 13", style: either) == "section 3 or 13"
}

test "the label or can't be joined by or, but the label OR can" {
  expect say(sections_with("or"), "1 x", style: either) fails :ambiguous_or("or")
  expect say(sections_with("or"), "1 3", style: either) == "section 1 or 3"
  expect say(sections_with("OR"), "1 x", style: either) == "section 1 or OR"
}

test "so can the label or, if another is attached to it" {
  expect say(sections_with("or"), "1 x/a", style: either) == "section 1 or or(a)"
}

test "a label that begins or ends with or is known by its other side" {
  label = each("3 or", "or 4")
  expect say(sections_with(label), each("3 4", "1 x"), style: either) fails :ambiguous_or(label)
  expect say(sections_with(label), "1 5", style: either) == "section 1 or 5"
}

test "a dotted label is known with its prefix, even if some of that is dropped" {
  levels = [level("rule", :continuous), level("item", :parenthesized), level("point", :dotted)]
  rows = [("3", 0, "3"), ("a", 1, "a"), ("1", 2, "1"), ("x", 2, "1 or 4"), ("4", 0, "4")]
  outline = Outline.new(levels, rows.map(((id, depth, label)) => part(id, depth, label)))
  expect say(outline, "1 4", style: either) fails :ambiguous_or("3(a).1 or 4")
  expect say(outline, "x 4", place: "3", style: either) fails :ambiguous_or("3(a).1 or 4")
  expect say(outline, "a 4", style: either) == "rule 3(a) or 4"
}

fn schedules(name: Str) -> Outline {
  levels: List<Level> = [
    level("Part", :continuous),
    level("Schedule", :continuous),
    level(name, :continuous),
  ]

  sketch(levels, "1 3 3/2 3//7 3//8")
}

test "an or can't spell a name that goes on from another" {
  (name, targets, place) = each(
    ("Part 1 or Schedule", "1 3/2", "3"),
    ("this Part or Schedule", "1 3/2", "1"),
    ("Part or Schedule", "1 3/2", "1"),
    ("Part 1 or", "1 3", "3/2"),
  )

  expect say(schedules(name), targets, place: place, style: either) fails :ambiguous_or(
    name.lower_ascii()
  )
}

test "other names may have an or" {
  name = each("Term or Condition", "Schedule of Fees or Costs")
  expect say(schedules(name), "3//7 3//8", style: either) == "{name} 7 or 8"
}

test "the refusal says what the or could belong to" {
  expect "{PhraseError.ambiguous_or("3 or 4")}"
    == `an "or" that joins parts couldn't be told from the one in "3 or 4"`
}
