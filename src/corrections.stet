// The kinds of correction, and what an erratum takes back.
import ./tokens { Token }

// An erratum gives only what changes: "onde se lê …, leia-se …".
pub type NoticeKind = original | republication | erratum

// A notice's text, divided by an erratum's changes.
pub data Parts {
  preamble: [Token],           // what comes before the first change
  own: List<Token> = [],       // what isn't struck, and is surely this notice's
  late: List<Token> = [],      // the rest of what isn't struck
  struck: List<[Token]> = [],  // what lies between each "onde se lê" and its "leia-se"
}

pub fn Parts.unchanged(body: [Token], own_size: Size) -> Parts {
  Parts { preamble: body, own: body[..own_size], late: body[own_size..] }
}

// Only the first `own_size` tokens are surely this notice's.
pub fn Parts.amended(body: [Token], own_size: Size) -> Parts {
  claim every token in result.own {
    any at in 0..min(own_size, body.size) { body[at] == token }
  }

  var parts = Parts { preamble: body }, kept_from = 0
  var opening: (Size, Size)? = none  // the position and size of an "onde se lê" that's still open
  for at in 0..body.size {
    rest = body[at..]
    if opening is none and size_of_phrase(rest, "ondesele") is some(size) { opening = (at, size) }
    if opening is some((start, size)) and size_of_phrase(rest, "leiase") is not none {
      if parts.struck.is_empty() { parts.preamble = body[..start] }
      parts.keep(body[kept_from..start], own_size - kept_from)
      parts.struck.push(body[start + size..at])
      (kept_from, opening) = (at, none)
    }
  }

  parts.keep(body[kept_from..], own_size - kept_from)
  parts
}

fn Parts.keep(edit self, tokens: [Token], own_count: Int) {
  from tokens

  split = own_count.clamp(0, tokens.size)
  @own.extend(tokens[..split])
  @late.extend(tokens[split..])
}

// Whether the first "leia-se" is surely this notice's.
pub fn Parts.has_own_change(self) -> Bool { @own.size > @preamble.size }

// How many of the first tokens spell these letters, however spaces and hyphens divide them.
fn size_of_phrase(tokens: [Token], letters: Str) -> Size? {
  var rest = letters
  for at, token in tokens {
    if at > 0 and token.kind is :mark('-') { continue }
    rest = try rest.strip_prefix(try token.key())
    if rest.is_empty() { return at + 1 }
  }

  none
}
