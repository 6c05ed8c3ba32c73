// Makes up outlines, a level or a part at a time. The model in refusal_model.tests decides what's
// kept, and the package has to agree with it at each step, so it can't pass by refusing too much.

import random { Rng }
import secref { Level, Numbering, Outline, OutlineError, Part }
import ./reader { Document }
import ./refusal_model { level_faults, part_faults }
import ./samples { level }

pub fn pick<T: Copy>(edit rng: Rng, choices: [T]) -> T { choices[rng.below(choices.size)] }

// These are few and in no order, so that they often clash between levels.
const plain_labels: List<Text> = ["1", "2", "3", "3A", "1.1", "a", "b", "i", "v", "A", "B"]

pub const odd_labels: List<Text> = [
  "1 bis", "1 a", "a 1", "A B 1", "band 1", "1 top", "TO", "α", "1 and 2", "1 Through 3", "a of 1",
  "this 1", "1 to", "and", "of", "this", "through", "to", "rule", "items", "item 1", "1 Clause a",
  "order 1", "ruler 1", "", " 1", "1 ", "1, 2", "1;", "1(a)", "a)", "1\t2", "other", "than",
  "other than 1",
]

const odd_names: List<Text> = [
  "part 9 of rule",
  "Rule 9, item",
  "item; rule",
  "this and that",
  "rule of law",
  "party to it",
  "(a) rule",
  "1.1, item",
  "rule 2(b)",
  "rule (other than this item)",
  "rule (other than part 1)",
]

// `refusals` has the package's reason for each level or part that was left out.
type Draft { document: Document, refusals: List<OutlineError> = [] }

pub fn make_document(edit rng: Rng) -> Document { make_draft(edit rng).document }

// Its parts are deep and have few labels between them, so one that's left out has many look-alikes.
pub fn make_dense_document(edit rng: Rng) -> Document {
  var draft = Draft { document: Document { levels: [], parts: [] } }
  for name in ["part", "clause", "item", "point", "note"] {
    numbering = make_numbering(edit rng)
    draft.offer_level(level(if rng.chance(0.5) { "rule" } else { name }, numbering))
  }

  var depth = 0
  for row in 0..40 {
    label = pick(edit rng, ["1", "2", "3", "a", "b"])
    draft.offer_part(Part { id: "p{row}", level: depth, label, has_own_text: rng.chance(0.6) })
    depth += pick(edit rng, [-3, -2, -1, 0, 0, 0, 1, 1, 1, 1, 2])
    depth = depth.clamp(0, draft.document.levels.size - 1)
  }

  draft.document
}

// Its dotted parts hang from several levels, and often have the same number, such as "1.2".
pub fn make_dotted_document(edit rng: Rng) -> Document {
  var draft = Draft { document: Document { levels: [], parts: [] } }
  draft.offer_level(level("part", make_numbering(edit rng)))
  for name in ["clause", "item"] {
    draft.offer_level(level(name, if rng.chance(0.8) { :restarting } else { :continuous }))
  }

  for name in ["point", "rule"] {
    shared = pick(edit rng, ["part", "item", "point", "Point"])
    numbering = pick(edit rng, [Numbering.dotted, :dotted, :dotted, :parenthesized, :restarting])
    draft.offer_level(level(if rng.chance(0.3) { shared } else { name }, numbering))
  }

  for row in 0..30 {
    depth = min(pick(edit rng, [0, 1, 1, 2, 2, 3, 3, 3, 4, 4]), draft.document.levels.size - 1)
    draft.offer_part(Part {
      id: "p{row}",
      level: if row == 0 { 0 } else { depth },
      label: pick(edit rng, ["1", "1", "1", "2", "2", "3", "1.1"]),
      has_own_text: rng.chance(0.8),
    })
  }

  draft.document
}

fn make_draft(edit rng: Rng) -> Draft {
  var draft = Draft { document: Document { levels: [], parts: [] } }
  for name in ["part", "rule", "clause", "item", "point"][..2 + rng.below(4)] {
    draft.offer_level(make_level(edit rng, name))
    if draft.document.levels.is_empty() { draft.offer_level(level(name, :continuous)) }
  }

  var depth = 0
  for row in 0..rng.below(50) + 1 {
    draft.offer_part(Part {
      id: "p{if rng.chance(0.02) { 0 } else { row }}",
      level: if rng.chance(0.02) {
        pick(edit rng, [-1, draft.document.levels.size])
      } else {
        depth
      },
      label: if rng.chance(0.25) {
        pick(edit rng, odd_labels)
      } else {
        pick(edit rng, plain_labels)
      },
      has_own_text: rng.chance(0.5),
    })

    depth += pick(edit rng, [-2, -1, 0, 0, 0, 0, 1, 1, 1, 2])
    depth = depth.clamp(0, draft.document.levels.size - 1)
  }

  if draft.document.parts.is_empty() { draft.offer_part(Part { id: "only", level: 0, label: "1" }) }
  draft
}

fn make_numbering(edit rng: Rng) -> Numbering {
  if rng.chance(0.4) { :parenthesized } else { pick(edit rng, Numbering.all) }
}

fn make_level(edit rng: Rng, name: Str) -> Level {
  numbering = make_numbering(edit rng)
  match rng.below(20) {
    0..=3 => level("rule", numbering)
    4 => level("Rule", numbering)
    5 => Level { name, plural: pick(edit rng, ["rule", "rules", " "]), numbering }
    6 => Level { name, plural: name, numbering }
    7 => level("rule item", numbering)
    8 => Level { name: "point of order", plural: "points of order", numbering }
    9 => level(pick(edit rng, odd_names), numbering)
    else => level(name, numbering)
  }
}

fn Draft.offer_level(edit self, take offered: Level) {
  @document.levels.push(offered)
  if not @is_accepted(level_faults(@document.levels)) { _ = @document.levels.pop() }
}

fn Draft.offer_part(edit self, take offered: Part) {
  @document.parts.push(offered)
  if not @is_accepted(part_faults(@document)) { _ = @document.parts.pop() }
}

// The package and the model disagree about a document. `refusal` is none if the package accepted
// it.
data Disagreement { document: Document, faults: List<OutlineError>, refusal: OutlineError? }

fn Draft.is_accepted(edit self, faults: [OutlineError]) -> Bool {
  _ = Outline.new(@document.levels, @document.parts) catch refusal {
    if not faults.has(refusal) { fail Disagreement { document: @document, faults, refusal } }
    @refusals.push(refusal)
    return false
  }

  if not faults.is_empty() {
    fail Disagreement { document: @document, faults, refusal: none }
  }

  true
}

test "an outline is refused only for a fault that it has, and whenever it has one" (seed: Int) {
  var rng = random.new(seed)
  expect not make_document(edit rng).parts.is_empty()
}

test "the made-up outlines reach every refusal, and keep labels of several words" {
  var rng = random.new(1)
  drafts = List.filled_by(200, _ => make_draft(edit rng))
  refusals = drafts.flat_map(draft => draft.refusals)
  expect refusals.count(it => it is :blank_name(_)) >= 5
  expect refusals.count(it => it is :bad_name(_)) >= 5
  expect refusals.count(it => it is :repeated_name(_)) >= 5
  expect refusals.count(it => it is :unknown_level(_)) >= 5
  expect refusals.count(it => it is :repeated_id(_)) >= 5
  expect refusals.count(it => it is :bad_label(_)) >= 5
  expect refusals.count(it => it is :needs_parent(_)) >= 5
  expect refusals.count(it => it is :cited_alike(_, _)) >= 5
  expect drafts.count(draft => draft.document.parts.any(part => part.label.contains(" "))) >= 50
}
