# Notes

## Rules that must always hold
1. Read from where it stands, my phrase covers exactly the targets' content less what I left out, and so
   do its links.
2. A range never sweeps in a part that I didn't ask for, such as an inserted section 3A.
3. A part is named without an exception only when all of its content is meant.
4. A prefix is dropped only when the reader can put it back in just one way. A range's end is read as a
   sibling of its start, so one with no prefix to keep stays "subsections (g) through (i)", even if (g)
   has a clause (i).
5. Each printed label links to the part that a reader would take it for.
6. The phrase is compact: complete groups are collapsed, runs are ranges, and nothing is named twice.
7. An outline in which two parts would be cited alike, or a request for a part that isn't there or with
   nothing left, is refused, and never guessed at. A container is enough to tell two parts apart, as it
   does "Section 2.1" from "Section 2.1 of Title A".
8. A phrase groups in just one way, and no label can be taken for its other words.
9. An outline is refused only for a fault that it has.
10. An exception names only parts inside the part that it follows, leaves some of that part, and can't be
    read as belonging to another.
11. A phrase with "or" links the same parts, in the same order and roles, as the phrase with "and". Rule
    8 comes first, though, so one whose "or" could be misread is refused.
12. A program that says `must not panic` can build an outline and write a phrase.

## Other rules that a user would notice
- Parts are named in the order of the document. Neighbors share a noun, which with "and" is plural for
  two or more parts, as in "sections 3(a) and (c)".
- A citation that begins with a bare label and goes on with dotted ones has the noun of the last dotted
  level before any parenthesis, after "of" too: "Section 2.1(a)", in Article 2. If that level shares a
  name with the first label's, the first's spelling is used.
- Neighbors share a noun only if it's the same for both: "Article 1 and Section 2.1", but "Sections 2.1
  and A.1", in Article 2 and Schedule A. Parts are cited alike only if their nouns share a name.
- Order comes from the rows, and never from the labels. With no sections 3 and 4, the sections 1, 2
  and 5 are "1 through 5".
- A range joins siblings of one level, so it stops at the end of an article, even if the sections'
  numbering goes on.
- A part with no children is always content, even if it's marked as having no text ("Reserved").
- A heading with one child is named in place of that child.
- Only a label in parentheses is printed without its prefix. It keeps more of the prefix if another
  part could be meant, or if it looks like a deeper label of the part before it: "3(u)(1)(A)(iv) and
  3(v)". So it does if it would begin with a label that a child of the part before it has: "3(h)(1)(A)
  and 3(i)", where (A) has a clause (i). If no prefix is enough, the noun is repeated.
- It also keeps its prefix after a dotted citation, if a part of the first level has that noun and that
  label: "rules 1.2(a) and 1.2(b)", where there's a "rule (b)".
- A range's end keeps its prefix in the same way, but never repeats the noun.
- "Of this section" is left off only if the phrase has just one list of labels, and what's said to be in
  the section is of the level just below it. That goes by the first label, so "Section 2.1" is of
  Article 2's level.
- Two parts can have one noun and number though their first labels are of different levels, as a "Section
  1.1" in Chapter 1 and another in Article 1 do. If one has no container, or its container holds the
  other's, then neither container is ever left off, and an exception that would leave one off is cited in
  full. One that has no container is set apart from a later "of" by a semicolon.
- The reader's own part is "this section" when it stands alone, and keeps its label in a list or a
  range.
- A name that two levels share is never used with "this", and never implies a container. Only a dotted
  or parenthesized level may repeat an earlier level's name, in any case of letters.
- Three or more groups, each with its noun, are set apart by commas, or by semicolons if any is a list.
- Even two groups are set apart by a semicolon if an "of" in one could be taken to reach the other:
  "section 1 of article I; and article II". That goes by the levels, so it's the same whether or not
  article II has a section 1.
- A label can't be blank, have space at either end, or hold a parenthesis, a comma or a semicolon.
  Neither a label nor a name can hold a control character, a line separator or a direction mark.
- The words of a phrase are "and", "of", "this", "through", "to", and the first and last word of each
  level's name and plural. ("Or" isn't among them, and has its own rules below.) A label of several
  words can't include one, in any case of letters. Nor can a label spell one exactly as it's printed,
  with its parentheses or with the labels that it's joined to. So "and" and "article 2" are refused, and
  "Schedule TO", "item (to)" and "rule 1.to" can be cited.
- A level's name can't begin with "this" or another name, and then have "and", "of", "through", "to", a
  comma or a semicolon, as "Part 1 of Schedule" does. An "of" straight after the other name is safe, so
  "Schedule" and "Schedule of Fees" can both be levels.
- Nor can such a name go on with an exception, as "Part (other than Part 1)" does. "Other" and "than"
  aren't among the words of a phrase, so a label can have them.
- Labels and names are printed as they're given, but are checked and compared by how they look. So
  invisible characters, the kind and number of spaces, and how an accent was typed don't count, and nor
  does space around a name. "3¹" and "31" are different labels.
- A part has to have a parent, unless its level is the first or is numbered continuously.

### Leaving parts out
- Leaving out always wins, and a left-out part that shares no content with a target changes nothing.
- The targets are collapsed first. A part that then loses everything isn't named, and one that loses
  something is named with an exception. Neither is ever in a range, at an end or in the middle.
- An exception names what its part loses, collapsed, in the order of the document, with ranges as usual.
- What's left of a part is named instead, if that needs no exception and takes no more labels than the
  part and its exception. A range counts as two, any other named part as one, and a container as none.
- An exception is " (other than …)", straight after its part's label or "this section", and before any
  "of". Exceptions never nest, and the rest of the phrase reads as if they weren't there.
- Inside the parentheses, parts are cited as if the place were the part that they follow. That part, and
  any around it, is understood in every style wherever it would have been called "this".
- But an exception's parts are cited in full if a shared name and a label would also fit a part of the
  first level, or one that's around the part or directly in it: "item (a) (other than part A(a)(1) of
  rule (2))", where "rule (1)" is another rule.
- They're also all cited in full, wherever the reader is, if one's citation would begin with a child of the
  part that they follow, and a deeper part in there has that child's level and label: "section 2 (other than
  section 2(1))", where there's a 2(a)(1). A citation after "of" counts too, and a range goes by its start.
- "This" always means the reader's own place. A left-out part is "this subsection", or the like, only if
  it holds the reader, is alone in its parentheses, and has a name that no other level shares. Then it's
  never cited in full.
- Groups in an exception are set apart as those of a phrase are, going by each "of" that's printed. They
  also have a semicolon if an "of" could be taken for an earlier group's, which was understood: "title A
  (other than section 3; and section 2 of article I)".
- The style's range word, shortest range and serial comma apply inside the parentheses too.

### Joining with "or"
- "Or" takes the place of each "and" that joins labels or groups. Commas and semicolons stay where they
  are with "and", and so does the serial comma.
- A noun is singular unless its own list has a range: "section 3 or 6", but "sections 1 or 4 through 6".
  A range in another group, or in an exception, doesn't count.
- An exception keeps "and" and its plural nouns, since every part that it names is left out.
- A phrase that's joined by "or" is refused if it prints the label "or" with no other label attached. So
  "section 1 or or" is refused, and "section 1 or or(a)" is written.
- It's also refused if it has an "or" with the same words on either side as one in a part's full labels,
  in any case of letters. So where "3 or 4" is a section's label, "section 3 or 4" and "section 1 or 3 or
  4" are refused, and "section 3 or 5" isn't. If the label begins or ends with its "or", one side is
  enough.
- The same goes for an "or" in a level's name that begins with "this" or another name, and doesn't go on
  with "of". So "Part 1 or Schedule" counts beside "Part", and "Term or Condition" by itself doesn't.

### Decided by the owner
- A target is a part with all that's inside it. A lead-in alone is asked for by leaving out all of the
  part's children.
- The caller says which parts have text. Unless it says otherwise, a parent has text of its own.
- The phrase is in English and in the order of the document, so "section 1 of article I; and article II"
  keeps its semicolon.
- Ranges go by the rows. If 3A is printed after section 4, then "sections 2 through 4" doesn't take it
  in.
- A label that a person might take for something else is accepted, such as "3–5", "3 or 4", "3（a）" with
  full-width parentheses, or a Cyrillic "А" beside a Latin "A".
- A label with parentheses, such as "1.401(k)-1", is refused.
- A part whose name two levels share supplies no prefix inside its exception: "clause 4.1 (other than
  clause 4.1(b))".
- A level's name that spells an exception is refused, though it was accepted before parts could be left
  out.
- An exception at the end of a list belongs to the last part alone, and its wording stays. "Sections 3
  and 4 (other than subsection (b))" takes out only 4(b).
- A request for "or" is refused if its "or" could belong to a label or a name, even where there's no
  second reading.
- A name such as "Rules and Regulations" beside "Rule", or a label such as "Terms of Use", refuses the
  outline.
- The rows can't show that a chapter has ended, so a closing article falls into the last one. README.md
  gives the way round.
