import ../tests/samples { level, part, sketch }

const levels: List<Level> = [
  level("section", :continuous),
  level("subsection", :parenthesized),
  level("paragraph", :parenthesized),
]

fn heading(depth: Int, label: Str) -> Part {
  Part { ..part(label, depth, label), has_own_text: false }
}

test "a part is inside the nearest lower level above it, even if a level is skipped" {
  outline = Outline.new(levels, [
    heading(0, "1"),
    heading(2, "x"),
    heading(1, "a"),
    heading(2, "y"),
    heading(0, "2"),
  ])

  expect outline.index.parents == [none, 0, 0, 2, none]
  expect outline.index.ends == [4, 2, 4, 4, 5]
  expect outline.find("a") == 2 and outline.find("b") is none
}

test "a part's number stops before the first parenthesis" {
  scheme = [level("rule", :continuous), level("item", :parenthesized), level("point", :dotted)]
  outline = sketch(scheme + [level("note", :dotted)], "1 1//2 1//2/3 1/a 1/a/2 1/a/2/3 4")
  expect outline.index.numbers.map(number => (number.first, number.last))
    == [(0, 0), (0, 1), (0, 2), (0, 0), (0, 0), (0, 0), (6, 6)]
  expect sketch(scheme[1..], "a a/1").index.numbers[1].last == 0
}

test "a part is content unless it's only a heading over others" {
  outline =
    Outline.new(levels, [heading(0, "1"), Part { id: "a", level: 1, label: "a" }, heading(2, "x")])

  expect not outline.is_content(0) and outline.is_content(1) and outline.is_content(2)
}
