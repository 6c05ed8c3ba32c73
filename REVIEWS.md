# Reviews

The questions of the first two reviews have since been settled, and NOTES.md has the rules as they are now.

## 2027-01-09, at 7e9ee08: no bug found
Tried through a separate program that adds the package with `stet add`:
- README.md's program, and cases from its tables and from the tickets on "or" and "other than".
- 11.9 million requests on 3,957 made-up outlines, with skipped levels, shared names, and labels such as
  "1 or 2", "2 or" and "1.2". Each was made with "and" and with "or", in varied styles. No two requests
  for different content got the same words at one place, even counting the phrases that have no place.
  Each "or" phrase that was written had the links and punctuation of its "and" phrase, and "or" was never
  refused in an outline without an "or" of its own.
- Labels that look alike or are invisible, labels in other scripts, "§" as a name, and repeated targets.
- Outlines of 50,000 and 200,000 parts, with a phrase for each part, 50,000 groups joined by "or", and
  100,000 parts in one exception. The time grew with the size, and no run took a second.

### For the owner to decide
These look deliberate, but could hurt a user. The worst is first.

1. **Should an exception say when its part skips a level?** Title A has a section 1 directly in it, and
   then article I, with its own sections 1 and 2. From section 2 of article I, title A less its direct
   section 1 is "this title (other than section 1)". But from there, "section 1" by itself is article I's,
   which is in the title too. So a reader could leave out the wrong section, though the link is right.
   Outside an exception, the direct one is "section 1 of this title". The same happens with 2(1) and
   2(a)(1). It follows NOTES.md on exceptions, but strains its rules 4 and 5.
2. **Should a dotted level with its own name be cited by that name?** With a continuous "Article" over a
   dotted "Section", as in many contracts, Section 2.1 is "Article 2.1", and yet is "this Section" from
   inside. Article 2 without it is "Article 2 (other than Article 2.1)". Neither README.md nor NOTES.md
   says so. A caller gets "Section 2.1" by making sections continuous, with the label "2.1".
3. **Should "or" be refused where there's no second reading?** This bears on the open question in NOTES.md.
   - With a policy labeled "Death or Disability", "section 1 or 3 of Policy Death or Disability" is refused.
   - With sections "5 bis", 7 and "6 bis or 7", "section 5 bis or 7" is refused. It neither prints nor
     spells that label, so README.md's "the outline's other phrases are written as usual" promises too much.
   - The other way round, NOTES.md says that a phrase which prints the label "or" is refused, but "section
     1 or or(a)" is written. That one has no second reading, and does no harm.
4. **Should these ordinary names and labels refuse the whole outline?** NOTES.md's rules on words say
   that they do, but its rule 9 says that an outline is refused only for a fault that it has.
   - A level "Rules and Regulations" beside "Rule", or "Schedule to the Lease" beside "Schedule", gets
     `bad_name`.
   - With levels "Heading 1" and "Heading 2", a part labeled "1" or "2" gets `bad_label`.
   - A schedule labeled "Terms of Use" gets `bad_label`.

## 2027-01-09, second review, at 884dc87: no bug found
Tried through separate callers, where the first review didn't look:
- 489,700 requests on 4,897 made-up outlines of up to seven levels, 74,000 of them with an exception.
  - Rules 11 and 13: the words, pieces, links and errors were those of the package before "other than"
    (cb552ef) and before "or" (7410168).
  - The parts, ranges and exceptions were those of a new model, written from the tickets with sets alone.
  - The answer stayed the same when the same content was asked for by other ids, shuffled and repeated,
    with unrelated parts left out.
  - Each container's link held the part before it, and neither "or" nor a capital changed any link.
- 20,000 more outlines. The 483 that were refused were just those with two parts cited alike.
- Phrases read by eye, in schemes like the US Code, federal regulations, an EU regulation, a standard and
  a contract with schedules.
- Capitals on accented and non-Latin names, empty outlines, levels out of range, and 5,000 phrases from
  tasks that share an outline.
- Times for 400 levels, 33,000 groups in one exception, 100,000 repeats of an id, a label of 300 KB, and
  the largest `shortest_range` under a heading over 100,000 parts. No run took half a second.

### For the owner to decide
The first review's four questions are still open. These are new, and the worst is first.

1. **Should a label keep its prefix if the part before it has a child with that label?** As in federal
   regulations, section 1 has paragraphs (h), (i) and (j), and (h)(1) has (i) and (ii). From (j):
   - (h)(1) and (i) are "paragraphs (h)(1) and (i) of this section".
   - Leaving out (h)(1)(ii) makes that "paragraphs (h)(1) (other than paragraph (h)(1)(ii)) and (i) of this
     section".

   A reader could take "(i)" for (h)(1)(i), and miss paragraph (i), though the link is right. Only knowing
   that nothing is named twice rules that out. It strains rules 4 and 5 of NOTES.md. `statute_levels`
   does it too, in "sections 3(h)(1)(A) and (i)", though it writes "sections 3(h)(1)(A)(i) and 3(i)".
2. **Should a part be able to come after a container without being in it?** Chapter II is only a heading
   over Articles 3 and 4, and a closing Article 5 is in no chapter. Given as rows, Article 5 falls into
   Chapter II, as README.md says it will. Articles 3, 4 and 5 are then "Chapter II", or "this Chapter"
   from Article 5, and a reader loses Article 5. A row can't say that a chapter has ended, and README.md
   doesn't name this limit.
3. **Should the package be usable under `must not panic`?** Its own claims that it never panics are
   proved, and `stet prove deps` passes in a caller. But a caller that says `must not panic` is told that
   `Outline.new` and `secref.phrase` may panic, at 3 and 19 places, and that a release would reject it.
   A caller's `claim never panics` around `secref.phrase` isn't proved either. No panic was seen, and this
   may be a limit of the toolchain.
4. **Should NOTES.md say that an "or" in a label counts "at any level"?** With sections 1, 3 and 4, and a
   dotted or parenthesized "3 or 4" in section 1, "section 3 or 4" is written, though NOTES.md says that
   it's refused. It has no second reading, so the note seems to be what's wrong.
