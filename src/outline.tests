const levels: List<Level> = [
  Level { name: "section", plural: "sections", numbering: :continuous },
  Level { name: "subsection", plural: "subsections", numbering: :parenthesized },
  Level { name: "paragraph", plural: "paragraphs", numbering: :parenthesized },
]

fn heading(level: Int, label: Str) -> Part { Part { id: label, level, label, has_own_text: false } }

test "a part is inside the nearest lower level above it, even if a level is skipped" {
  outline = Outline.new(levels, [
    heading(0, "1"),
    heading(2, "x"),
    heading(1, "a"),
    heading(2, "y"),
    heading(0, "2"),
  ])

  expect outline.parents == [none, 0, 0, 2, none]
  expect outline.ends == [4, 2, 4, 4, 5]
  expect outline.find("a") == 2 and outline.find("b") is none
}

test "a part is content unless it's only a heading over others" {
  outline =
    Outline.new(levels, [heading(0, "1"), Part { id: "a", level: 1, label: "a" }, heading(2, "x")])

  expect not outline.is_content(0) and outline.is_content(1) and outline.is_content(2)
}

test "a level that doesn't exist is refused" {
  expect Outline.new(levels, [heading(each(-1, 3, Int.max_value()), "1")]) fails :unknown_level("1")
}

test "a repeated id is refused" {
  parts = [heading(0, "1"), Part { id: "1", level: 0, label: "2" }]
  expect Outline.new(levels, parts) fails :repeated_id("1")
}
