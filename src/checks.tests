import ../tests/samples { level, part }
import ./outline { Outline }
import ./structure { Numbering }

const levels: List<Level> = [
  level("section", :continuous),
  level("subsection", :parenthesized),
  level("paragraph", :parenthesized),
]

test "a level that doesn't exist is refused" {
  expect Outline.new(levels, [part("1", each(-1, 3, Int.max_value()), "1")]) fails :unknown_level(
    "1"
  )
}

test "a repeated id is refused" {
  parts = [part("1", 0, "1"), part("1", 0, "2")]
  expect Outline.new(levels, parts) fails :repeated_id("1")
}

test "a label that wouldn't read as one label is refused" {
  label = each("", " ", " 3", "3\u{a0}", "(a)", "3(a", "3, 4", "3;4", "3\n4", "3 and 4", "3 To 5")
  expect Outline.new(levels, [part("x", 0, label)]) fails :bad_label("x")
}

test "the labels of real documents are accepted" {
  label = each("3A", "6 bis", "1.02", "77z-1", "XIV", "TO", "α")
  expect Outline.new(levels, [part("x", 0, label)]).printed_label(0) == label
}

test "a word of the phrase is a label only in parentheses or after a dot" {
  label = each("and", "of", "this", "through", "to", "rule", "items")
  numbering = each(Numbering.all)
  scheme = [level("rule", numbering), level("item", numbering)]
  top = [part("x", 0, label)]
  inner = [part("top", 0, "1"), part("x", 1, label)]
  match numbering {
    :parenthesized => expect Outline.new(scheme, top).printed_label(0) == "({label})"
    :continuous | :restarting | :dotted => expect Outline.new(scheme, top) fails :bad_label("x")
  }

  match numbering {
    :parenthesized | :dotted => expect Outline.new(scheme, inner).parts.size == 2
    :continuous | :restarting => expect Outline.new(scheme, inner) fails :bad_label("x")
  }
}

test "a label can't pass for a citation, or finish another level's name" {
  scheme = [level("annex", :continuous), level("annex section", :continuous)]
  label = each("annex 2", "Annex 2", "1 annex 2", "section 2", "sections 2")
  expect Outline.new(scheme, [part("x", each(0, 1), label)]) fails :bad_label("x")
  expect Outline.new(scheme, [part("x", 0, "annexed 2"), part("y", 0, "Annex")]).parts.size == 2
}

test "a word from the middle of a level's name can be a label" {
  scheme = [level("Schedule 1 paragraph", :continuous)]
  expect Outline.new(scheme, [part("x", 0, each("1", "1 bis"))]).parts.size == 1
}

test "a level needs both of its names" {
  (name, plural) = each(("", "rules"), ("rule", " "))
  expect Outline.new([Level { name, plural, numbering: :continuous }], []) fails :blank_name(0)
}

test "only a level that's attached to its parent may repeat a name" {
  numbering = each(Numbering.all)
  same = [level("clause", :continuous), level("Clause", numbering)]
  if numbering is :dotted | :parenthesized {
    expect Outline.new(same, []).levels.size == 2
  } else {
    expect Outline.new(same, []) fails :repeated_name(1)
  }
}

test "a part that's cited through its parent has to have one" {
  expect Outline.new(levels, [part("x", 1, "a")]) fails :needs_parent("x")

  // A contract's clauses come before its schedules, and are in none of them.
  contract = [level("schedule", :continuous), level("clause", :continuous)]
  expect Outline.new(contract, [part("x", 1, "1"), part("y", 0, "1")]).index.parents == [none, none]
}

test "siblings can't share a label, even at different levels" {
  parts = [part("top", 0, "1"), part("x", each(1, 2), "a"), part("y", 1, "a")]
  expect Outline.new(levels, parts) fails :cited_alike("x", "y")
}

test "a label may come back in another container only if the numbering restarts" {
  parts = [part("I", 0, "I"), part("x", 1, "1"), part("II", 0, "II"), part("y", 1, "1")]
  article = level("article", :continuous)
  expect Outline.new([article, level("section", :restarting)], parts).parts.size == 4
  expect Outline.new([article, level("section", :continuous)], parts) fails :cited_alike("x", "y")
}

test "a label with a dot can't pass for a dotted part" {
  dotted = [level("clause", :continuous), level("clause", :dotted)]
  parts = [part("top", 0, "3"), part("x", 1, "1"), part("y", 0, "3.1")]
  expect Outline.new(dotted, parts) fails :cited_alike("x", "y")
}

fn message(error: OutlineError) -> Text { "{error}" }

test message {
  :blank_name(1)         => "level 1 needs a name and a plural"
  :bad_name(1)           => "the name or plural of level 1 wouldn't read as one name"
  :repeated_name(2)      => "level 2 shares a name with an earlier one, so it has to be dotted or parenthesized"
  :unknown_level("x")    => `the level of part "x" isn't one of the outline's levels`
  :repeated_id("x")      => `two parts have the id "x"`
  :bad_label("x")        => `the label of part "x" is blank, or wouldn't read as one label`
  :needs_parent("x")     => `part "x" is cited through its parent, and has none`
  :cited_alike("x", "y") => `parts "x" and "y" would be cited alike`
}
