// The fixed phrases by which a gazette is laid out, such as "Processo" or "Disponibilização".
import ./plain
import ./tokens { Tokens }

// Any one of several phrases, whatever their capitals and accents.
pub type Phrases { keys: List<List<Text>> }

pub fn keys_of(text: Str) -> List<Text> {
  Tokens(plain.to_ascii(text)).filter_map(token => token.key())
}

pub fn Phrases.of(texts: [Text]) -> Phrases {
  Phrases { keys: texts.map(text => keys_of(text)).sorted_by(keys => -keys.size) }
}

// A capital tells a title from a sentence that happens to wrap there.
pub fn Phrases.eat_capitalized(self, edit tokens: Tokens) -> Bool {
  tokens.peek() is some(first) and first.is_capitalized() and @eat(edit tokens)
}

// Reads the longest of the phrases that comes next.
pub fn Phrases.eat(self, edit tokens: Tokens) -> Bool {
  for keys in @keys {
    var ahead = tokens
    if keys.all(key => ahead.next()?.key() == key) {
      tokens = ahead
      return true
    }
  }

  false
}
