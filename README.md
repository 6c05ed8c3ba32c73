# secref
Policies, standards and contracts refer to their own parts with phrases such as "sections 3(a) through (c)
and 5". This Stet package writes those phrases for you. You give it a document's outline, the parts that
you mean and the place where the reference will stand. It returns a compact phrase that covers just those
parts, with each label tied to its part so that you can link it.

## A first phrase
Make a program and add the package to it, where DIR is the full path of this folder:

```sh
stet new policy tool empty
cd policy
stet add DIR legal/secref
```

Put this in src/main.stet:

```stet
import legal/secref { Outline, Part, Style }

fn main() {
  outline = Outline.new(secref.statute_levels, [
    Part { id: "leave", level: 0, label: "3", has_own_text: false },
    Part { id: "annual", level: 1, label: "a" },
    Part { id: "sick", level: 1, label: "b" },
    Part { id: "parental", level: 1, label: "c" },
    Part { id: "unpaid", level: 1, label: "d" },
    Part { id: "notice", level: 0, label: "4" },
    Part { id: "appeals", level: 0, label: "5" },
  ])

  phrase = secref.phrase(outline, ["annual", "sick", "parental", "appeals"])
  Console.print(phrase.text())
  for piece in phrase.pieces {
    if piece.link is some(link) { Console.print("  {piece.text} links to {link.id}") }
  }

  // This one will stand in 3(d), so the reader already knows the section.
  Console.print(secref.phrase(outline, ["annual", "parental"], place: "unpaid").text())

  Console.print(secref.phrase(outline, ["leave"], left_out: ["sick"]).text())

  either = Style { conjunction: :or }
  Console.print(secref.phrase(outline, ["annual", "parental"], style: either).text())
}
```

Then `stet run` prints:

```text
sections 3(a) through (c) and 5
  3(a) links to annual
  (c) links to parental
  5 links to appeals
subsections (a) and (c)
section 3 (other than subsection (b))
section 3(a) or (c)
```

For a longer example, which makes Markdown links, run `stet run demo/main.stet` in this folder.

## Describing your document
`Outline.new(levels, parts)` checks and indexes a document once, for any number of phrases.

The parts are rows in the order of the document, and each is inside the nearest row above it with a lower
`level`. A level may be skipped. An `id` is any name of your own, and a `label` has no punctuation around
it. Set `has_own_text: false` on a part that's only a heading over its children. **Only such a part stands
for its children,** since any other may have a lead-in that you didn't ask for. A part with no children
always counts as having text, even if it's only marked "Reserved".

`statute_levels` gives citations such as "section 3(a)(1)(A)(i)(I)". For another scheme, list your own
levels, outermost first, as in `Level { name: "article", plural: "articles", numbering: :continuous }`.

| `numbering` | Cited as | For labels that |
|-|-|-|
| `:continuous` | section 5 | are unique in the document, so the article goes unsaid |
| `:restarting` | section 5 of article II | start again in each container |
| `:dotted` | section 5.1 | follow their parent's after a dot (this one is "1") |
| `:parenthesized` | section 5(a) | follow their parent's in parentheses (this one is "a") |

A dotted citation takes the name of its last dotted level before any parenthesis. So with a continuous
"Article" over a dotted "Section", you get "Article 1 and Section 2.1(a)".

`Outline.new` fails with an `OutlineError` if the outline couldn't be cited without ambiguity, as when two
parts would be cited alike. The error says which level or part is at fault. [Limits](#limits) has the
labels and names that are refused.

## Writing a phrase
`secref.phrase(outline, targets, place, style, left_out)` needs only its first two arguments. `targets` has
the ids of the parts that you mean, in any order, and each means a part with all that's inside it. `place`
is the id of the part that the phrase will stand in. Without one, the phrase reads the same from anywhere.

| Targets | Place | Phrase |
|-|-|-|
| 2, 3, 4, 5 and 6, but not 3A | | sections 2, 3, and 4 through 6 |
| 3(a)(3) | 3(a)(1) | paragraph (3) |
| 3(a)(3) | 3(c) | subsection (a)(3) |
| 3 | 3(b)(1) | this section |
| 2 and 4(b) | 4(a) | section 2 and subsection (b) of this section |
| 3(a) and 5 | 3(d) | subsection (a) of this section; and section 5 |

The semicolon in the last one keeps it from being read as subsection (a) of both sections. A phrase is
longer than usual wherever the short form could be misread, and NOTES.md has the rules for that.

The call fails with a `PhraseError` if there are no targets, an id is unknown or everything is left out. In
a few outlines, it also fails for an "or" that could be misread, as [Limits](#limits) explains.

### Links
A `Phrase` has `text()`, and `pieces` that join up to the same text. A piece that's a label, or words
such as "this section", has a `link` with the part's `id` and a `role`: `:single`, `:range_start`,
`:range_end`, or `:container` for what follows "of". The text is plain, so escape it for your format.

### House style
Pass a `Style` to change any of these choices.

| `Style` field | Default | Otherwise |
|-|-|-|
| `range_word` | `:through` | `:to` |
| `shortest_range` | 3 parts | any number from 2 |
| `has_serial_comma` | `true` | "1, 3 and 5" |
| `always_says_this` | `false` | "subsection (b) of this section", even by itself |
| `starts_sentence` | `false` | "Sections 1 and 3" |
| `conjunction` | `:and` | `:or`, as in "section 1 or 3" |

### Joining with "or"
For a reference that means any one of its parts, use `Style { conjunction: :or }`. "Or" then joins the
labels and the groups, and a noun is singular unless its own list has a range. An exception keeps "and",
since every part in it is left out. The links, commas and semicolons are the same as with "and".

| Targets | Left out | Place | Phrase |
|-|-|-|-|
| 3(a) and 3(c) | | 3(d) | subsection (a) or (c) |
| 1, 3 and 6 | | | section 1, 3, or 6 |
| 1, 4, 5 and 6 | | | sections 1 or 4 through 6 |
| 3(a) and 6 | | 3(d) | subsection (a) of this section; or section 6 |
| 3 and 6 | 3(b) and 3(d) | | section 3 (other than subsections (b) and (d)) or 6 |

### Leaving parts out
`left_out` has the ids of parts to take out of the targets, each with all that's inside it, in any order.
Leaving out always wins, and a part that shares no content with a target changes nothing. To cite a
lead-in alone, leave out all of its part's children.

| Targets | Left out | Place | Phrase |
|-|-|-|-|
| 3 | 3(b) | | section 3 (other than subsection (b)) |
| 3 | 3(b) | 3(b) | this section (other than this subsection) |
| 3 | 3(a) to 3(d) | | section 3 (other than subsections (a) through (d)) |
| 1 to 7, with 3A | 3(c) | | sections 1, 2, 3 (other than subsection (c)), and 3A through 7 |
| 1 to 7, with 3A | 3A | | sections 1 through 3 and 4 through 7 |
| 5, only a heading over (a) to (f) | 5(f) | | sections 5(a) through (e) |

As in the last one, what's left is named instead if that needs no exception and takes no more labels. A
part that's named without an exception always means all of its content.

The link of a left-out part has `is_left_out: true`, and its `role` says whether it's a single part or a
range's start or end. A container is never marked as left out, even inside the parentheses.

## Limits
**Phrases are in English,** and always name their parts in the order of the document.

**Ranges go by the rows, and never by the labels.** With no sections 3 and 4, the sections 1, 2 and 5 are
"sections 1 through 5". If 3A is printed after section 4, then "sections 2 through 4" doesn't take it in.

**A label can't hold a parenthesis, a comma or a semicolon.** So the tax regulation "1.401(k)-1" can't be a
section's label.

**A label or a name that could pass for more of the phrase refuses the whole outline.** That goes for the
labels "and", "3 and 4", "section 2" and even "Terms of Use". It also goes for a level called "part 1 of
schedule" beside "part", or "Rules and Regulations" beside "Rule". NOTES.md has the exact rules.

**Some labels that a person might mistake are accepted.** Labels and names are compared by how they look, so
a no-break space or an invisible character doesn't make one different. But "3–5", "3 or 4" and "3（a）" with
full-width parentheses are all accepted, and so is a Cyrillic "А" beside a Latin "A".

**A label or a name with an "or" can stop a phrase that's joined by "or".** An outline may have a label such
as "3 or 4", or a level called "Part 1 or Schedule" beside "Part". A phrase then fails with `ambiguous_or`
if its "or" could belong to that label or name, as the one for sections 3 and 4 would. That goes by the word
on each side of the "or", so it can happen even where there's no second reading.

**An exception at the end of a list belongs to the last part alone.** "Sections 3 and 4 (other than
subsection (b))" takes out only 4(b), and the wording doesn't spell that out.

**A range's end can look like a child of its start.** Say that 3(g) has a clause (i) directly in it. From
elsewhere, the range is "sections 3(g) through 3(i)". But inside section 3 there's no prefix to keep, so
it's "subsections (g) through (i)". The reader has to know that a range ends at a sibling of its start.

**Two parts may be told apart only by a container.** A continuous Article 2 and a restarting Chapter 2 in
one Title can each have a "Section 2.1". That outline is accepted, and one is "Section 2.1" while the other
is "Section 2.1 of Title A". The reader has to know that the first never takes an "of".

**The rows can't show that a chapter has ended.** Say that Chapter II is only a heading over Articles 3
and 4, and a closing Article 5 is in no chapter. Its row still falls into Chapter II, so Articles 3, 4 and
5 are written as "Chapter II", and a reader loses Article 5. To end the chapter, add a row at its level
that has text of its own, and never make that row a target:

```stet
Part { id: "ch2", level: 0, label: "II", has_own_text: false },
Part { id: "art3", level: 1, label: "3" },
Part { id: "art4", level: 1, label: "4" },
Part { id: "closing", level: 0, label: "closing" },
Part { id: "art5", level: 1, label: "5" },
```

With continuous articles, its label is never printed. The three articles are then "Chapter II and Article
5", or "Chapter II and this Article" from Article 5.

## What's proved and what's tested
The proofs are about a phrase's links, and don't say how a person reads its words. They don't cover
links to containers, except for the point on labels. Here, *content* is a part's own text, going by your
`has_own_text`, and a part with no children always has some. It's *wanted* if it's in a target and wasn't
left out. A range covers the rows from its start through its end, whatever their labels.

**These are proved** of `secref.phrase`, for every outline, request and style:
- The named parts and ranges, less their exceptions, cover all of the wanted content and no other. So a
  range never sweeps in a part that wasn't asked for, and a part with no exception is wanted in full.
- An exception covers only content of the targets that you left out. It's inside the part that it
  follows, and leaves some of that part. It never follows an end of a range.
- A range's start is followed by its end, which is a later sibling at the same level.
- The named parts are in the order of the document, and none is inside another. The same goes for the
  parts in exceptions.
- Complete groups are collapsed. No part is named if all of a part around it is wanted, and none is in an
  exception if all of a part around it is left out.
- Each linked piece ends with its part's own label, or else is "this section", or the like, for a part
  that holds the place. With `starts_sentence`, that isn't proved of the first piece.
- A request is refused if it has no targets, an unknown id or no wanted content. With "and", every other
  request gets a phrase. With "or", it gets a phrase or `ambiguous_or`.
- If a phrase with "or" is written, it has the same links as the one with "and", in the same order and
  roles.

**It's also proved** that every call of `Outline.new` and `secref.phrase` ends, and doesn't panic unless
memory runs out. The package says `must not panic`, and so can a program that uses it. That program's own
proof then goes over the package again, which takes about a minute the first time. slow/strict_caller.sh
tries such a program.

**These are proved** of the steps on the way, and not of the finished words:
- An outline keeps your rows, and an id finds the part that has it. Which part is inside which follows
  from the rows' levels, both for choosing the parts and for wording them.
- The labels chosen for a part, as in "3(a)(1)", lead down to it with none missed out.
- A prefix, such as the "3" of "3(a)", is dropped only if the place is in that part, or if it's shared
  with the citation that it's shortened against. Inside an exception, the part that it follows counts as
  the place.

**These are only tested:**
- The nouns, the joining words, the punctuation, the printed prefixes, and which containers are named and
  linked.
- That a dropped prefix can be put back in just one way, and that a phrase groups in just one way.
- The words "other than" and their parentheses, when an exception's parts are cited in full, and the choice
  between an exception and what's left.
- Which requests for "or" get a phrase and which get `ambiguous_or`, and that "or" keeps the links to
  containers.
- That a run is written as a range just when it's long enough.
- Which outlines are refused, and which error a refused request gets.
- That labels and names that look the same are treated the same.

Besides worked examples, the tests make up outlines, with labels of several words and labels and names
that clash. A plain model says which to refuse, and `Outline.new` has to agree at each row. A separate
reader then parses each phrase from its stated place, with all of its punctuation. It has to find exactly
the wanted content, one way to group the words, and one meaning for each label, the same one as the link.
That reader follows the conventions here and in NOTES.md, so it can't show that every person would. It
lets the range's end and the two Sections under [Limits](#limits) pass. A second model says which parts,
ranges and exceptions it should find. Other tests respell an outline so that it looks the same, and name
levels and parts after excerpts of its phrases.

Speed is only tested, by a script with an outline of 500,000 parts, a phrase of 100,000 groups, one of
20,000 exceptions, one of 200,000 parts joined by "or", a heading over 200,000 parts, and 100,000
Sections that are numbered alike in pairs. A phrase's cost grows with its targets, the parts left out
and the number of levels, and not with the number of parts. But leaving a part out of a heading adds a
binary search of its rows, and up to `shortest_range` steps for each run of its children.
