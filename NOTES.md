# Notes

## Open questions about the spec
- **Can a target be just a parent's lead-in?** Taken as no: a target is a part with all that's inside
  it. A caller that has to cite a lead-in alone can give it a part of its own.
- **How is it known that a parent has no content but its children?** The caller says so, part by part.
  Unless it does, the parent is taken to have text of its own, and its children never collapse into it.
- **Which language and house style?** English, in the American style of the spec's example.

## Rules that must always hold
1. Read from where it stands, my phrase covers every part that I asked for, and no other.
2. A range never sweeps in a part that I didn't ask for, such as an inserted section 3A.
3. A parent is named for its children only when all of its content is meant.
4. A prefix is dropped only when the reader can put it back in just one way.
5. Each printed label links to the part that a reader would take it for.
6. The phrase is compact: complete groups are collapsed, runs are ranges, and nothing is named twice.
7. An outline in which two parts would be cited alike, or a request for a part that isn't there, is
   refused, and never guessed at.
