// Makes text from any of the court's systems comparable.
import unicode

// Reads UTF-8, the Latin-1 that older systems export, or a file that was put together from both.
pub fn decode(bytes: [u8]) -> Text {
  unmarked = bytes.strip_prefix("\u{feff}") else bytes
  if unmarked.utf8() is some(text) { return text }
  if not has_utf8_letter(unmarked) { return Text.from_latin1(unmarked) }
  var mixed = ""
  for run in unmarked.chunks_by(byte => byte < 128) {
    if run.utf8() is some(text) { mixed.add(text) } else { mixed.add(Text.from_latin1(run)) }
  }

  mixed
}

// Latin-1 can pass for UTF-8 where a mark follows an accented capital, as in "IRMÃ»". So this looks
// only for common letters whose second bytes are no such marks.
fn has_utf8_letter(bytes: [u8]) -> Bool {
  ["Ã", "Ç", "É", "á", "ã", "ç", "é", "ê", "ó"].any(letter => bytes.contains(letter))
}

// Drops accents and typography, but keeps capitals and line breaks.
pub fn to_ascii(text: Str) -> Text {
  if text.is_ascii() { return text }
  var ascii = ""
  for (at, char) in unicode.char_indices(text) {
    if Ascii.of(Int(char)) is some(byte) {
      ascii.push(byte)
    } else if char != soft_hyphen {
      add_folded(edit ascii, char)
    } else if is_line_end(text, at + char.utf8_size()) {
      ascii.push('-')
    }
  }

  ascii
}

// It shows only where a word does break.
const soft_hyphen = '\u{ad}'
const blanks = ascii_set(" \t")

fn is_line_end(text: Str, at: Size) -> Bool {
  text.get(text.bytes.skip(at, blanks)) is some('\r' | '\n' | '\u{c}')
}

fn add_folded(edit ascii: Text, char: Char) {
  match char {
    // A space may have no width, and an accent may follow its letter.
    '\u{200b}' | '\u{300}'..='\u{36f}' => {}
    // 93 to 97 are where Windows puts its quotes and dashes in otherwise Latin-1 text.
    '\u{2010}'..='\u{2015}' | '\u{2212}' | '\u{96}' | '\u{97}' => ascii.push('-')
    '“' | '”' | '«' | '»' | '\u{93}' | '\u{94}' => ascii.push('"')
    '°' => ascii.push('o')  // It's often typed for the º of "nº".
    else => {
      size = ascii.size
      for part in unicode.nfkd("{char}").chars {
        if Ascii.of(Int(part)) is some(byte) { ascii.push(byte) }
      }

      if ascii.size == size { ascii.push(' ') }
    }
  }
}

test "accents and typography are dropped" {
  expect to_ascii("AÇÃO nº\u{a0}1 – “ﬁm” §2\ncitac\u{327}a\u{303}o")
    == "ACAO no 1 - \"fim\"  2\ncitacao"
}

test "a file may be UTF-8 or Latin-1" {
  expect decode("\u{feff}não") == "não"
  expect decode(['n', 0xe3, 'o']) == "não"
}

test "each word is read in its own encoding" (pieces: List<(u8, Bool)>) {
  words = ["REPUBLICAÇÃO ", "urgência\n", "à ", "nº ", "Órgão "]
  var text = "ré ", bytes = copy text.bytes
  for (pick, is_utf8) in pieces {
    word = words[Int(pick) % words.size]
    text.add(word)
    if is_utf8 { bytes.extend(word) } else { bytes += word.char_list().map(char => u8(Int(char))) }
  }

  expect decode(bytes) == text
}

test "a Latin-1 capital before a quote or a hard space isn't taken for UTF-8" {
  bytes: List<u8> = [0xe9, ' ', each(0xc3, 0xc9, 0xca), each(0x93, 0x94, 0xa0, 0xbb)]
  expect decode(bytes) == Text.from_latin1(bytes)
}
