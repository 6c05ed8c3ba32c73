# Notes

## Rules that must always hold
1. Read from where it stands, my phrase covers exactly the targets' content less what I left out, and so
   do its links.
2. A range never sweeps in a part that I didn't ask for, such as an inserted section 3A.
3. A part is named without an exception only when all of its content is meant.
4. A prefix is dropped only when the reader can put it back in just one way. A range's end is read as a
   sibling of its start, so one with no prefix to keep stays "subsections (g) through (i)", even if (g)
   has a clause (i).
5. Each printed label links to the part that a reader would take it for.
6. The phrase is compact: complete groups are collapsed, runs are ranges, and nothing is named twice.
7. An outline in which two parts would be cited alike, or a request for a part that isn't there or with
   nothing left, is refused, and never guessed at. A container is enough to tell two parts apart, as it
   does "Section 2.1" from "Section 2.1 of Title A".
8. A phrase groups in just one way, and no label can be taken for its other words.
9. An outline is refused only for a fault that it has.
10. An exception names only parts inside the part that it follows, leaves some of that part, and can't be
    read as belonging to another.
11. A phrase with "or" links the same parts, in the same order and roles, as the phrase with "and". Rule
    8 comes first, though, so one whose "or" could be misread is refused.
12. A program that says `must not panic` can build an outline and write a phrase.

## Other rules that a user would notice
These are the rules that neither SPEC.md nor README.md gives.

### Nouns and ranges
- Neighbors share a noun only if it's the same for both: "Article 1 and Section 2.1", but "Sections 2.1
  and A.1", in Article 2 and Schedule A. With "and", it's plural for two or more parts.
- A citation's noun is the same after "of". If its last dotted level shares a name with its first label's,
  the first's spelling is used.
- A range joins siblings of one level, so it stops at the end of an article, even if the sections'
  numbering goes on.
- A heading with one child is named in place of that child.

### Prefixes and containers
- Only a label in parentheses is printed without its prefix. In a list, or at a range's end, it keeps as
  much of the prefix as it takes to rule out each of these. If none is enough, a list repeats the noun.
  - Another part could be meant, or it looks like a deeper label of the part before it: "3(u)(1)(A)(iv)
    and 3(v)".
  - It would begin with a label that a child of the part before it has: "3(h)(1)(A) and 3(i)", where (A)
    has a clause (i).
  - It follows a dotted citation, and a part of the first level has that noun and that label: "rules 1.2(a)
    and 1.2(b)", where there's a "rule (b)".
- The reader's own part is "this section" when it stands alone, and keeps its label in a list or a range.
- "Of this section" is left off only if the phrase has just one list of labels, and what's said to be in
  the section is of the level just below it. That goes by the first label, so "Section 2.1" is of Article
  2's level.
- A name that two levels share is never used with "this", and never implies a container. So a part with
  such a name supplies no prefix, even inside its exception: "clause 4.1 (other than clause 4.1(b))".
- Two parts are *twins* if they have one noun and number though their first labels are of different levels,
  and one has no container or its container holds the other's. A "Section 1.1" in Chapter 1 and another in
  its Article 1 are twins. A twin's container is never left off.

### Punctuation
- Three or more groups, each with its noun, are set apart by commas, or by semicolons if any is a list.
- Even two groups are set apart by a semicolon if an "of" in one could be taken to reach the other. That
  goes by the levels, so it's "section 1 of article I; and article II" whether or not article II has a
  section 1. A later "of" could also reach a twin that has no container.
- The same goes inside an exception, by each "of" that's printed. There, an "of" could also be taken for an
  earlier group's, which was understood: "title A (other than section 3; and section 2 of article I)".

### Exceptions
- The targets are collapsed first. A part that then loses everything isn't named, and one that loses
  something is named with an exception. Neither is ever in a range, at an end or in the middle.
- When what's left of a part is weighed against the part and its exception, a range counts as two labels,
  any other named part as one, and a container as none.
- An exception comes straight after its part's label or "this section", and before any "of". Exceptions
  never nest, and the rest of the phrase reads as if they weren't there.
- An exception has ranges as usual, and follows the style's range word, shortest range and serial comma.
- Its parts are cited as if the place were the part that they follow. That part, and any around it, is
  understood in every style wherever it would have been called "this".
- But all of its parts are cited in full, wherever the reader is, if one of these is true of any of them. A
  range goes by its start.
  - A shared name and a label would also fit a part of the first level, or one that's around the part that
    they follow or directly in it: "item (a) (other than part A(a)(1) of rule (2))", where "rule (1)" is
    another rule.
  - Its citation, or one after its "of", would begin with a child of the part that they follow, and a deeper
    part in there has that child's level and label: "section 2 (other than section 2(1))", where there's a
    2(a)(1).
  - A twin's container would be left off.
- "This" always means the reader's own place. A left-out part is "this subsection", or the like, only if it
  holds the reader, is alone in its parentheses, and has a name that no other level shares. Then it's never
  cited in full.

### Joining with "or"
- A range in another group, or in an exception, doesn't make a noun plural. An exception keeps its own
  plural nouns.
- A phrase that's joined by "or" is refused in these cases:
  - It prints the label "or" with no other label attached. So "section 1 or or" is refused, and "section 1
    or or(a)" is written.
  - It has an "or" with the same words on either side as one in a part's full labels, in any case of
    letters. So where "3 or 4" is a section's label, "section 3 or 4" and "section 1 or 3 or 4" are refused,
    and "section 3 or 5" isn't. If the label begins or ends with its "or", one side is enough.
  - The same is true of an "or" in a level's name that begins with "this" or another name, and doesn't go on
    with "of". So "Part 1 or Schedule" counts beside "Part", and "Term or Condition" by itself doesn't.

### Outlines and requests that are refused
- The *words of a phrase* are "and", "of", "this", "through", "to", and the first and last word of each
  level's name and plural. "Or", "other" and "than" aren't among them.
- Besides the marks that README.md lists, a label is refused in these cases:
  - It's blank, has space at either end, or holds a control character, a line separator or a direction mark.
  - It has several words, and one is a word of a phrase, in any case of letters, as in "article 2".
  - It spells a word of a phrase exactly as it's printed, with its parentheses or with the labels that it's
    joined to. So "and" is refused, and "Schedule TO", "item (to)" and "rule 1.to" can be cited.
- A level's name or plural is refused in these cases:
  - It's blank, or holds a control character, a line separator or a direction mark.
  - It begins with "this" or another name, and then has "and", "of", "through", "to", a comma, a semicolon
    or an exception, as "Part 1 of Schedule" and "Part (other than Part 1)" do. An "of" straight after the
    other name is safe, so "Schedule" and "Schedule of Fees" can both be levels.
  - It repeats an earlier level's name, in any case of letters, and its level isn't dotted or parenthesized.
- A part has to have a parent, unless its level is the first or is numbered continuously.
- Parts are cited alike only if their nouns share a name.
- Labels and names are printed as they're given, though they're checked by how they look. The kind and
  number of spaces and how an accent was typed don't count, and nor does space around a name. "3¹" and "31"
  are different labels.
- A request with several faults is refused for having no targets, or else for the first unknown id among
  its targets, its place and the parts that are left out, in that order.
