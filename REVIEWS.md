# Reviews

## 2027-01-09, at 7e9ee08: no bug found
Tried through a separate program that adds the package with `stet add`:
- README.md's program, and cases from its tables and from the tickets on "or" and "other than".
- 11.9 million requests on 3,957 made-up outlines, with skipped levels, shared names, and labels such as
  "1 or 2", "2 or" and "1.2". Each was made with "and" and with "or", in varied styles. No two requests
  for different content got the same words at one place, even counting the phrases that have no place.
  Each "or" phrase that was written had the links and punctuation of its "and" phrase, and "or" was never
  refused in an outline without an "or" of its own.
- Labels that look alike or are invisible, labels in other scripts, "§" as a name, and repeated targets.
- Outlines of 50,000 and 200,000 parts, with a phrase for each part, 50,000 groups joined by "or", and
  100,000 parts in one exception. The time grew with the size, and no run took a second.

### For the owner to decide
These look deliberate, but could hurt a user. The worst is first.

1. **Should an exception say when its part skips a level?** Title A has a section 1 directly in it, and
   then article I, with its own sections 1 and 2. From section 2 of article I, title A less its direct
   section 1 is "this title (other than section 1)". But from there, "section 1" by itself is article I's,
   which is in the title too. So a reader could leave out the wrong section, though the link is right.
   Outside an exception, the direct one is "section 1 of this title". The same happens with 2(1) and
   2(a)(1). It follows NOTES.md on exceptions, but strains its rules 4 and 5.
2. **Should a dotted level with its own name be cited by that name?** With a continuous "Article" over a
   dotted "Section", as in many contracts, Section 2.1 is "Article 2.1", and yet is "this Section" from
   inside. Article 2 without it is "Article 2 (other than Article 2.1)". Neither README.md nor NOTES.md
   says so. A caller gets "Section 2.1" by making sections continuous, with the label "2.1".
3. **Should "or" be refused where there's no second reading?** This bears on the open question in NOTES.md.
   - With a policy labeled "Death or Disability", "section 1 or 3 of Policy Death or Disability" is refused.
   - With sections "5 bis", 7 and "6 bis or 7", "section 5 bis or 7" is refused. It neither prints nor
     spells that label, so README.md's "the outline's other phrases are written as usual" promises too much.
   - The other way round, NOTES.md says that a phrase which prints the label "or" is refused, but "section
     1 or or(a)" is written. That one has no second reading, and does no harm.
4. **Should these ordinary names and labels refuse the whole outline?** NOTES.md's rules on words say
   that they do, but its rule 9 says that an outline is refused only for a fault that it has.
   - A level "Rules and Regulations" beside "Rule", or "Schedule to the Lease" beside "Schedule", gets
     `bad_name`.
   - With levels "Heading 1" and "Heading 2", a part labeled "1" or "2" gets `bad_label`.
   - A schedule labeled "Terms of Use" gets `bad_label`.
