# secref
A Stet package that writes a set of places in a numbered outline as a compact phrase, such as
"sections 3(a) through (c) and 5". It collapses complete groups, finds runs, drops the prefixes that
the context supplies, and ties each printed label to its part so that you can link it.

Add it with `stet add DIR legal/secref`, where DIR is this folder.

```stet
import legal/secref { Outline, Part }

fn main() {
  outline = Outline.new(secref.statute_levels, [
    Part { id: "leave", level: 0, label: "3", has_own_text: false },
    Part { id: "annual", level: 1, label: "a" },
    Part { id: "sick", level: 1, label: "b" },
    Part { id: "parental", level: 1, label: "c" },
    Part { id: "unpaid", level: 1, label: "d" },
    Part { id: "notice", level: 0, label: "4" },
    Part { id: "appeals", level: 0, label: "5" },
  ])

  phrase = secref.phrase(outline, ["annual", "sick", "parental", "appeals"], place: "notice")
  Console.print(phrase.text())  // sections 3(a) through (c) and 5
  for piece in phrase.pieces {
    if piece.link is some(link) { Console.print("{piece.text} -> {link.id}") }  // (c) -> parental
  }

  nearby = secref.phrase(outline, ["annual", "parental"], place: "unpaid")
  Console.print(nearby.text())  // subsections (a) and (c)
}
```

demo/main.stet is a longer example, which makes Markdown links.

## The outline
`Outline.new(levels, parts)` checks and indexes a document once, for any number of phrases.

The parts are rows in the order of the document, and each is inside the nearest row above it with a
lower `level`. A level may be skipped. An `id` is any name of your own, and a `label` has no
punctuation around it. Set `has_own_text: false` on a part that's only a heading over its children.
**Only such a part stands for its children.** Any other may have a lead-in that wasn't asked for.

`statute_levels` gives "section 3(a)(1)(A)(i)(I)". For another scheme, list your own levels, outermost
first, as in `Level { name: "article", plural: "articles", numbering: :continuous }`.

| `numbering` | Cited as | For labels that |
|-|-|-|
| `:continuous` | section 5 | are unique in the document, so the article goes unsaid |
| `:restarting` | section 5 of article II | start again in each container |
| `:dotted` | section 5.1 | follow their parent's after a dot (this one is "1") |
| `:parenthesized` | section 5(a) | follow their parent's in parentheses (this one is "a") |

It fails with an `OutlineError` if the outline couldn't be cited without ambiguity, as when two parts
would be cited alike, or a label is "3 and 4".

## The phrase
`secref.phrase(outline, targets, place, style)` takes the ids of the targets, in any order. Each means
a part and all that's inside it. `place` is the id of the part that the phrase will stand in, and
without one the phrase reads the same from anywhere. It fails with a `PhraseError` if there are no
targets or an id is unknown.

| Targets | Place | Phrase |
|-|-|-|
| 2, 3, 4, 5 and 6, but not 3A | | sections 2, 3, and 4 through 6 |
| 3(a)(3) | 3(a)(1) | paragraph (3) |
| 3(a)(3) | 3(c) | subsection (a)(3) |
| 2 and 4(b) | 4(a) | section 2 and subsection (b) of this section |
| 3 | 3(b)(1) | this section |

A `Phrase` has `text()`, and `pieces` that join up to the same text. A piece that's a label, or words
such as "this section", has a `link` with the part's `id` and a `role`: `:single`, `:range_start`,
`:range_end`, or `:container` for what follows "of". The text is plain, so escape it for your format.

| `Style` field | Default | Otherwise |
|-|-|-|
| `range_word` | `:through` | `:to` |
| `shortest_range` | 3 parts | any number from 2 |
| `has_serial_comma` | `true` | "1, 3 and 5" |
| `always_says_this` | `false` | "subsection (b) of this section", even by itself |
| `starts_sentence` | `false` | "Sections 1 and 3" |

## What's proved and what's tested
Proved, for every outline and request, of the calls that return:
- The parts and ranges that are chosen for a phrase cover all of the targets' content, and no other
  content. So a range never sweeps in a part that wasn't asked for, and a parent is chosen only if all
  that it says is meant.
- The two ends of a range are siblings at one level.
- An id finds the part that has it, and a request is refused exactly when it has no targets or has an
  unknown id.

Passing the parts that were found on to that choice is only tested, and so is putting the choice into
words: the nouns, the dropped prefixes, the relative wording and the links. So are the phrase's
compactness and the refusal of ambiguous outlines. Besides worked examples, the tests write phrases for
generated outlines, and have a separate reader parse the text from the stated place. It has to find
exactly the targets' content, and just one meaning for each label, the same one as the link.

Indexes into the outline are checked at run time. An outline of 500,000 parts is tested too, and a
phrase's cost grows with its targets and their depth, and not with the size of the outline.
