// The helpers and the sample outlines that the tests share.

import secref { Level, Numbering, Outline, Part, Style }

pub const either = Style { conjunction: :or }

pub fn ids(words: Str) -> List<Text> { words.words().map(word => word) }

// The text of a phrase. `targets` and `left_out` are ids with spaces between them. Pass all that
// follows the targets by label, since a place looks just like a part that's left out.
pub fn say(
  outline: Outline,
  targets: Str,
  place: Str? = none,
  left_out: Str = "",
  style: Style = Style {},
) -> Text {
  secref.phrase(outline, ids(targets), place, style, ids(left_out)).text()
}

pub fn level(name: Str, numbering: Numbering) -> Level {
  Level { name, plural: "{name}s", numbering }
}

pub fn part(id: Str, depth: Int, label: Str) -> Part { Part { id, level: depth, label } }

// Each word is a part's id, which is its path, as in "3/a/1". An empty step skips a level. A word
// that ends in a colon is only a heading.
pub fn sketch(levels: [Level], words: Str) -> Outline {
  Outline.new(levels, words.words().map(word => {
    id = word.trim_suffix(":")
    steps = id.split('/').list()
    Part { id, level: steps.size - 1, label: steps[steps.size - 1], has_own_text: id == word }
  }))
}

// The usual sample. Section 3 and 3(b) are only headings, so their children collapse into them.
// Section 2 skips a level.
pub fn statute_with_headings() -> Outline {
  sketch(secref.statute_levels, """
    1 2 2//1 2//2 2//3
    3: 3/a 3/a/1 3/a/2 3/a/3 3/a/4 3/b: 3/b/1 3/b/2 3/c 3/d
    3A 4 4/a 4/b 4/c 5 6 7
    """)
}

// For exceptions. Section 3 has text of its own, so it's still named when its children are left
// out. Only section 5 is a heading.
pub fn statute_with_lead_ins() -> Outline {
  sketch(secref.statute_levels, """
    1 2 3 3/a 3/a/1 3/a/2 3/a/3 3/b 3/c 3/d 3A 4 4/a 4/b 5: 5/a 5/b 5/c 5/d 5/e 5/f 6 7
    """)
}

// For parts that could be confused. Its labels come back at other depths, as in 2(1) and 2(a)(1),
// or 3(h)(1)(A)(i) and 3(i).
pub fn statute_with_reused_labels() -> Outline {
  sketch(secref.statute_levels, """
    2 2//1 2//2 2//3 2/a 2/a/1 2/a/2
    3 3/g 3/h 3/h/1 3/h/1/A 3/h/1/A/i 3/h/1/A/ii 3/h/1/B 3/h/2 3/i 3/j
    4
    """)
}

// Its sections are numbered through the whole document.
pub fn contract() -> Outline {
  levels = [
    level("Article", :continuous),
    level("Section", :continuous),
    level("paragraph", :parenthesized),
  ]

  sketch(levels, "I: I/1.1 I/1.2 II: II/2.1 II/2.1/a II/2.1/b II/2.2 III: III/3.1 III/3.2")
}

// Its articles start again in each title, and its sections in each article.
pub fn charter() -> Outline {
  levels = [
    level("title", :continuous),
    level("article", :restarting),
    level("section", :restarting),
    level("paragraph", :parenthesized),
  ]

  sketch(levels, """
    A A/I A/I/1 A/I/2 A/I/2/a A/I/2/b A/I/3 A/II A/II/1 A/II/2
    B B/I B/I/1 B/I/2
    """)
}

pub fn standard() -> Outline {
  levels = [level("clause", :continuous), level("clause", :dotted), level("item", :parenthesized)]
  sketch(levels, "4 4/1 4/1/a 4/1/b 4/2 4/3 4/4 5 5/1")
}

// "Rule (1)" could be at its first level or its last.
pub fn nested_rules() -> Outline {
  rule = level("rule", :parenthesized)
  levels = [rule, level("part", :restarting), level("item", :parenthesized), rule]
  sketch(levels, "1 2 2/A 2/A/a 2/A/a/1 2/A/b")
}
