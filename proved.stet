// Rules that compare two calls. Nothing here runs.

import ./secref { Outline, Style }
import ./src/phrase { cited }

// "Or" changes no link to a part that's named or left out, nor their order or roles.
pub fn or_keeps_the_links(
  outline: Outline,
  targets: [Text],
  place: Str?,
  style: Style,
  left_out: [Text],
) -> ProofOnly<Bool> {
  claim if succeeds { result }

  with_or = secref.phrase(outline, targets, place, Style { ..style, conjunction: :or }, left_out)
  with_and = secref.phrase(outline, targets, place, Style { ..style, conjunction: :and }, left_out)
  proof_only(cited(with_or.pieces) == cited(with_and.pieces))
}
