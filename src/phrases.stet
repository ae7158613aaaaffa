// The fixed phrases by which a gazette is laid out, such as "Processo" or "Disponibilização".
import ./lower_case
import ./plain
import ./tokens { Tokens }

type PhrasePiece = word(Text) | mark(u8)

// Any one of several phrases, whatever their capitals and accents. A text may leave out a phrase's
// marks, but can't add its own.
pub type Phrases { phrases: List<List<PhrasePiece>> }

pub fn keys_of(text: Str) -> List<Text> {
  Tokens(plain.to_ascii(text)).filter_map(token => token.key())
}

pub fn Phrases.of(texts: [Text]) -> Phrases {
  var phrases = List<List<PhrasePiece>>()
  for text in texts {
    // The capitals around a hyphen decide whether it's a mark, or part of a word.
    ascii = plain.to_ascii(text)
    for written in [ascii, ascii.upper_ascii(), ascii.replace("-", " - ")] {
      phrases.push_unique(pieces_of(written))
    }
  }

  Phrases {
    phrases: phrases.sorted_by(pieces => (-pieces.count(piece => piece is :word(_)), -pieces.size)),
  }
}

fn pieces_of(ascii: Str) -> List<PhrasePiece> {
  Tokens(ascii).map(token => if token.key() is some(key) {
    PhrasePiece.word(key)
  } else {
    :mark(token.text[0])
  })
}

// A capital or a digit tells a title from a sentence that happens to wrap there.
pub fn Phrases.capitalized_ends(self, start: Tokens) -> List<Tokens> {
  from start

  if lower_case.begins(start.rest()) { return [] }  // This only saves looking for the phrases.
  @ends(start).filter(end => not lower_case.begins_after_marks(start.text_to(end)))
}

// The places where a phrase that comes next may end, the longest first. Only the caller can tell
// whether a last mark is the phrase's, or sets it off.
pub fn Phrases.ends(self, start: Tokens) -> List<Tokens> {
  from start

  var ends = List<Tokens>()
  for pieces in @phrases { ends += ends_of(pieces, start) }
  ends
}

fn ends_of(pieces: [PhrasePiece], start: Tokens) -> List<Tokens> {
  from start

  var ahead = start, ends = List<Tokens>()
  for piece in pieces {
    match piece {
      :word(key) => {
        if ahead.next()?.key() != key { return [] }
        ends.clear()
      }
      :mark(mark) => {
        if ahead.peek()?.kind != :mark(mark) { continue }
        _ = ahead.next()
      }
    }

    ends.insert(0, ahead)
  }

  ends
}

pub fn Phrases.is_at(self, start: Tokens) -> Bool { not @ends(start).is_empty() }
