// How a ruling's text begins, for a clerk to search the gazette by.
import unicode

const max_words = 12

// Both parts have single spaces between their words.
pub data Excerpt { beginning: Text, rest: Text }

pub fn Excerpt.of(text: Str) -> Excerpt {
  words = unicode.words(text)
  count = min(words.size, max_words)
  Excerpt { beginning: words[..count].join(" "), rest: words[count..].join(" ") }
}

pub fn Excerpt.line(self) -> Text {
  if @rest.is_empty() { @beginning } else { "{@beginning} [...]" }
}

test "an excerpt has twelve words, and says if there are more" {
  twelve = "Fls. 45 - Defiro o prazo de dez dias pedido pelo perito"
  expect Excerpt.of("Cite-se.").line() == "Cite-se."
  expect Excerpt.of("{twelve}{each("", " ", "\u{a0}\n")}").line() == twelve
  expect Excerpt.of("{twelve} {each("judicial.", "-", "e pelo réu.")}").line() == "{twelve} [...]"
}

test "spaces of any kind and line breaks part words, and become single spaces" {
  gap = each("  ", "\t", "\r\n\n", "\u{b}", "\u{c}", "\u{85}", "\u{a0}", "\u{2009}", "\u{2028}")
  expect Excerpt.of("{gap}ANOTE-se{gap}“já”,{gap}–{gap}").line() == "ANOTE-se “já”, –"
  expect Excerpt.of("a{gap}".repeat(13)).line() == "{"a ".repeat(12)}[...]"
}
