// A finished phrase, in pieces that a caller can turn into links.

import unicode
import ./appearance
import ./phrase_words

// Why a label is in the phrase.
pub type Role =
  // It names one of the parts that are meant, or that are left out.
  | single
  | range_start
  | range_end
  // It only says where other parts are, as "II" does in "section 3 of article II".
  | container

pub data Link {
  // The caller's id for the part.
  id: Text,
  role: Role,
  // Whether an exception names the part, as in "(other than subsection (b))". A container is never
  // left out, even in an exception.
  is_left_out: Bool = false,
}

// A printed label with its link, or else all the words between two labels.
pub data Piece { text: Text, link: Link? = none }

pub data Phrase { pieces: List<Piece> = [] }

pub Phrase is Shown {
  fn text(self) -> Text { @pieces.map(piece => piece.text).join("") }
}

// The links to the parts that are named or left out, in order, without those that only say where
// they are.
pub spec fn cited(pieces: [Piece]) -> [Link] {
  last = pieces.last() else return []
  cited(pieces[..pieces.size - 1]) + if last.link is some(link) { cited_link(link) } else { [] }
}

pub spec fn cited_link(link: Link) -> [Link] {
  if link.role == :container { [] } else { [link] }
}

// The same links, as an exception has them.
pub spec fn as_left_out(links: [Link]) -> [Link] {
  links.map(link => Link { ..link, is_left_out: true })
}

internal fn Phrase.add_words(edit self, take words: Text) {
  claim cited(@pieces) == cited(old @pieces)
  claim every at, piece in @pieces {
    piece.link is none or (at < (old @pieces).size and piece == (old @pieces)[at])
  }

  if edit @pieces.last() is some(last) and last.link is none {
    last.text.add(words)
  } else {
    @pieces.push(Piece { text: words })
  }
}

internal fn Phrase.add_label(edit self, take text: Text, take link: Link) {
  claim cited(@pieces) == cited(old @pieces) + cited_link(old link)

  @pieces.push(Piece { text, link })
}

// Adds the words that say which parts are left out of the one that was just named.
internal fn Phrase.add_exception(edit self, lost: Phrase) {
  claim cited(@pieces) == cited(old @pieces) + as_left_out(cited(lost.pieces))
  claim every piece in @pieces {
    piece.link is none or (old @pieces).has(piece) or is_copy(piece, lost.pieces)
  }

  @add_words(phrase_words.exception_start)
  for at, piece in lost.pieces {
    invariant cited(@pieces) == cited(old @pieces) + as_left_out(cited(lost.pieces[..at]))
    invariant every added in @pieces {
      added.link is none or (old @pieces).has(added) or is_copy(added, lost.pieces)
    }

    if piece.link is some(link) {
      @add_label(piece.text, Link { ..link, is_left_out: link.role != :container })
    } else {
      @add_words(piece.text)
    }
  }

  @add_words(phrase_words.exception_end)
}

// Whether one of `pieces` has the same text as `piece`, and links to the same part.
pub spec fn is_copy(piece: Piece, pieces: [Piece]) -> Bool {
  any other in pieces {
    other.text == piece.text and other.link?.id == piece.link?.id
  }
}

internal fn Phrase.capitalize(edit self) {
  claim cited(@pieces) == cited(old @pieces)
  claim @pieces.size == (old @pieces).size
  claim every at in 1..@pieces.size { @pieces[at] == (old @pieces)[at] }

  edit first = @pieces.first() else return
  (unseen, seen) = unicode.split_prefix_where(first.text, appearance.is_unseen)
  var rest = seen
  initial = rest.next_char() else return
  first.text = "{unseen}{unicode.title_char(initial)}{rest}"
}
