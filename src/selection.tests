// No label is used twice in an outline here, so targets and answers go by labels alone.

import ../tests/samples { level, sketch }
import ./structure { Level }

const levels: List<Level> = [
  level("section", :continuous),
  level("subsection", :continuous),
  level("paragraph", :continuous),
]

fn positions(outline: Outline, labels: Str) -> List<Size> {
  labels.words().map(label => {
    outline.parts.find_where(part => part.label == label) else panic("the sketch has no {label}")
  })
}

fn collapsed(words: Str, targets: Str) -> Text {
  outline = sketch(levels, words)
  collapse(outline, positions(outline, targets)).map(part => outline.parts[part].label).join(" ")
}

test "targets are put in order, and none is named twice" {
  expect collapsed("1 1/a 1/b 2 3", "3 b 1 3 a") == "1 3"
  expect collapsed("1", "") == ""
}

test "a complete group collapses into its heading, through any number of levels" {
  expect collapsed("1: 1/a 1/b 2", "a b") == "1"
  expect collapsed("1: 1/a: 1/a/x 1/a/y 1/b: 1/b/z 2", "x y z") == "1"
  expect collapsed("1: 1/a: 1/a/x 1/a/y 1/b: 1/b/z 2", "x y") == "a"
}

test "a parent with text of its own doesn't stand for its children" {
  expect collapsed("1 1/a 1/b 2", "a b") == "a b"
  expect collapsed("1: 1/a 1/a/x 1/a/y 1/b", "x y b") == "x y b"
}

test "a group with a part missing doesn't collapse, even if that part is empty" {
  expect collapsed("1: 1/a 1/b 1/c", "a c") == "a c"
  expect collapsed("1: 1/a: 1/b 1/c", "b c") == "b c"
  expect collapsed("1: 1/a 1/b 2: 2/c 2/d", "b c") == "b c"
}

// An exception is in brackets after its part.
fn selected(words: Str, targets: Str, left_out: Str = "", shortest_range: Int = 3) -> Text {
  outline = sketch(levels, words)
  chosen =
    select(outline, positions(outline, targets), positions(outline, left_out), shortest_range)
  chosen.spans
    .map(span => {
      exception = chosen.exceptions.get(span.first) else return shown(outline, [span])
      "{shown(outline, [span])}[{shown(outline, exception)}]"
    })
    .join(" ")
}

fn shown(outline: Outline, spans: [Span]) -> Text {
  spans
    .map(span => {
      (first, last) = (outline.parts[span.first].label, outline.parts[span.last].label)
      if first == last { first } else { "{first}..{last}" }
    })
    .join(" ")
}

test "a run is a range once it's long enough" {
  expect selected("1 2 3 4 5 6", "1 2 4 5 6") == "1 2 4..6"
  expect selected("1 2 3 4 5 6", "1 2 4 5 6", shortest_range: 2) == "1..2 4..6"
  expect selected("1 2 3 4 5 6", "1 2 4 5 6", shortest_range: 4) == "1 2 4 5 6"
}

test "an inserted section is in a range only if it was asked for" {
  expect selected("2 3 3A 4 5", "2 3 4 5") == "2 3 4 5"
  expect selected("2 3 3A 4 5", "2 3 3A 4 5") == "2..5"
}

test "a collapsed group can be in a range, and an incomplete one breaks it" {
  expect selected("1 2: 2/a 2/b 3", "1 a b 3") == "1..3"
  expect selected("1 2: 2/a 2/b 3", "1 a 3") == "1 a 3"
  expect selected("1 2 2/a 2/b 3", "1 a b 3") == "1 a b 3"
}

test "a range keeps to one parent and one level" {
  expect selected("1: 1/a 1/b 1/c 2: 2/d 2/e 2/f", "b c d e") == "b c d e"
  expect selected("1 1//x 1//y 1/a 1/b", "x y a b") == "x y a b"
}

test "a part that loses nothing is named as usual" {
  expect selected("1 2 3 4 4/a", "1 2 3", left_out: "a 4") == "1..3"
  expect selected("1 1/a 1/b", "a", left_out: "b") == "a"
}

test "a part that loses everything isn't named, and no range crosses it" {
  expect selected("1 2 3 4 5 6", "1 2 3 4 5 6", left_out: "4") == "1..3 5 6"
  expect selected("1 2: 2/a 2/b 3", "1 2 3", left_out: "a b") == "1 3"
  expect selected("1 1/a 1/b 2", "a b 2", left_out: "1") == "2"
  expect selected("1: 1/a", "1", left_out: "a") == ""
}

test "a part that loses something has an exception, and is never in a range" {
  outline = "1 1/a 2 3 3/b 4 5 5/c"
  expect selected(outline, "1 2 3 4 5", left_out: "a") == "1[a] 2..5"
  expect selected(outline, "1 2 3 4 5", left_out: "b") == "1 2 3[b] 4 5"
  expect selected(outline, "1 2 3 4 5", left_out: "c b", shortest_range: 2) == "1..2 3[b] 4 5[c]"
}

test "an exception is collapsed and in order, and has ranges" {
  expect selected("1 1/a: 1/a/x 1/a/y 1/b 1/c 1/d", "1", left_out: "c y x b x") == "1[a..c]"
  expect selected("1 1/a 1/a/x 1/a/y 1/b", "1", left_out: "b y x") == "1[x y b]"
  expect selected("1 1/a 1/a/x 1/b", "1", left_out: "x a") == "1[a]"
}

test "the targets are collapsed before anything is left out" {
  expect selected("1: 1/a 1/a/x 1/b", "a b", left_out: "x") == "1[x]"
}

test "what's left is named instead, if it takes no more labels" {
  outline = "1: 1/a 1/b 1/c 1/d 1/e 1/f 2"
  expect selected(outline, "1", left_out: "f") == "a..e"
  expect selected(outline, "1 2", left_out: "a") == "b..f 2"
  expect selected(outline, "1", left_out: "b") == "1[b]"
  expect selected(outline, "1", left_out: "c") == "1[c]"
  expect selected(outline, "1", left_out: "b c") == "a d..f"
  expect selected(outline, "1", left_out: "c d") == "1[c d]"
  expect selected(outline, "1", left_out: "b c d") == "a e f"
  expect selected("1: 1/a: 1/a/x 1/a/y 1/b", "1", left_out: "x") == "y b"
}

test "the labels are counted as the style would print them" {
  expect selected("1: 1/a 1/b 1/c 1/d", "1", left_out: "d", shortest_range: 3) == "a..c"
  expect selected("1: 1/a 1/b 1/c 1/d", "1", left_out: "d", shortest_range: 4) == "1[d]"
}

test "what's left isn't named instead if that would lose a lead-in" {
  expect selected("1 1/a 1/b", "1", left_out: "a") == "1[a]"
  expect selected("1 1/a 1/b", "1", left_out: "a b") == "1[a b]"
  expect selected("1: 1/a 1/a/x 1/a/y", "1", left_out: "x") == "1[x]"
}

test "a range of what's left keeps to one parent and one level" {
  outline = "1: 1//v 1//w 1//x 1/a 1/a/y 1/b 1/c 1/d 1/e 1/f 1/g 2 2//z"
  expect selected(outline, "1", left_out: "c d e f g") == "1[c..g]"
  expect selected(outline, "1", left_out: "b c d e f g") == "v..x a"
  expect selected("1: 1/a: 1/a/p 1/a/q 1/a/r 1/a/s 1/b: 1/b/t 1/c", "1", left_out: "p c")
    == "q..s b"
}
