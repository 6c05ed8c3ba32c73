// Writes the cross-references of a short policy, first as plain text and then with Markdown links.

import secref { Outline, Part, Phrase }

fn policy() -> Outline {
  Outline.new(secref.statute_levels, [
    Part { id: "purpose", level: 0, label: "1" },
    Part { id: "scope", level: 0, label: "2" },
    // This is only a heading, so its four subsections together are all of it.
    Part { id: "leave", level: 0, label: "3", has_own_text: false },
    Part { id: "annual", level: 1, label: "a" },
    Part { id: "sick", level: 1, label: "b" },
    Part { id: "parental", level: 1, label: "c" },
    Part { id: "unpaid", level: 1, label: "d" },
    Part { id: "sabbaticals", level: 0, label: "3A" },
    Part { id: "notice", level: 0, label: "4" },
    Part { id: "appeals", level: 0, label: "5" },
  ])
}

fn markdown(phrase: Phrase) -> Text {
  var text = ""
  for piece in phrase.pieces {
    text.add(if piece.link is some(link) { "[{piece.text}](#{link.id})" } else { piece.text })
  }

  text
}

fn main() {
  outline = policy()
  paid: List<Text> = ["annual", "sick", "parental"]
  Console.print("Paid leave, from section 1: {secref.phrase(outline, paid, place: "purpose")}")
  Console.print("Paid leave, from 3(d): {secref.phrase(outline, paid, place: "unpaid")}")
  Console.print(
    "All leave, from 3(d): {secref.phrase(outline, paid + ["unpaid"], place: "unpaid")}"
  )

  older: List<Text> = ["purpose", "scope", "leave", "notice", "appeals"]
  Console.print("All but the new 3A: {secref.phrase(outline, older)}")
  Console.print("All leave but sick leave: {secref.phrase(outline, ["leave"], left_out: ["sick"])}")
  Console.print("With links: {markdown(secref.phrase(outline, paid + ["appeals"]))}")
}
