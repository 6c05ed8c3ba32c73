// Writes a set of places in a numbered outline as a compact phrase, such as "sections 3(a) through
// (c) and 5".

pub module

import ./src/outline

pub type Level = outline.Level
pub type Numbering = outline.Numbering
pub type Outline = outline.Outline
pub type OutlineError = outline.OutlineError
pub type Part = outline.Part

// The levels of a United States statute, as in "section 3(a)(1)(A)(i)(I)".
pub const statute_levels: List<Level> = [
  Level { name: "section", plural: "sections", numbering: :continuous },
  Level { name: "subsection", plural: "subsections", numbering: :parenthesized },
  Level { name: "paragraph", plural: "paragraphs", numbering: :parenthesized },
  Level { name: "subparagraph", plural: "subparagraphs", numbering: :parenthesized },
  Level { name: "clause", plural: "clauses", numbering: :parenthesized },
  Level { name: "subclause", plural: "subclauses", numbering: :parenthesized },
]
