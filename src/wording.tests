fn fit(ruling: Str, notice: Str) -> Fit { Wording.of(ruling).fit_in(Wording.of(notice)) }

test "capitals, accents, marks and line breaks don't matter" {
  expect fit("Cite-se a ré, com urgência.", "Vistos. CITE-SE A RE\ncom urgen-\ncia. Int.").percent()
    == 100
}

test "a changed, added or moved word is never a full match" {
  ruling = "Defiro o pedido de tutela de urgência"
  expect fit(ruling, "Indefiro o pedido de tutela de urgência") == Fit { found: 5, total: 7 }
  expect fit(ruling, "Não defiro o pedido de tutela de urgência") == Fit { found: 5, total: 7 }
  expect fit(ruling, "Defiro em parte o pedido de tutela de urgência") == Fit { found: 5, total: 7 }
  expect fit(ruling, "de tutela de urgência. Defiro o pedido de") == Fit { found: 6, total: 7 }
}

test "a ruling of one word is found whole or not at all" {
  expect fit("Defiro.", "Vistos. Defiro. Int.").percent() == 100
  expect fit("Defiro.", "Vistos. Indefiro. Int.").percent() == 0
}

test "a long ruling with a slip beats a short one inside it" {
  notice = "Defiro a gratuidade da justiça ao autr. Cite-se."
  expect fit("Defiro a gratuidade da justiça ao autor. Cite-se.", notice).score()
    > fit("Cite-se.", notice).score()
}

test "words that one ruling used aren't there for another" {
  notice = Wording.of("Defiro a gratuidade ao autor. Cite-se o réu. Junte-se o laudo.")
  ruling = Wording.of(
    each("Defiro a gratuidade ao autor", "Concedo a gratuidade ao autor") + ". Cite-se o réu."
  )
  left = notice.without(ruling, ruling.fit_in(notice))
  expect left.word_count() == notice.word_count()
  expect Wording.of("Cite-se o réu.").fit_in(left).percent() == 0
  expect Wording.of("Junte-se o laudo.").fit_in(left).percent() == 100
}

type Term = defiro | indefiro | o | pedido

test "a match is full just when the words appear in a row" (
  first: Term,
  rest: List<Term>,
  notice: List<Term>,
) {
  ruling = [first] + rest
  var is_in_a_row = false
  for at in 0..notice.size {
    if notice[at..].first_items(ruling.size) == ruling { is_in_a_row = true }
  }

  percent =
    fit(ruling.map(word => word.name).join(" "), notice.map(word => word.name).join(" ")).percent()
  expect (percent == 100) == is_in_a_row
}

type SentenceWord = nao | defiro | pedido

// Each word comes with whether it ends its sentence.
fn sentences(words: [(SentenceWord, Bool)]) -> Text {
  words.map(((word, is_last)) => "{word.name}{if is_last { "." } else { "" }}").join(" ")
}

test "any unbroken part of a text is found in it, unless it leaves out the não that denies it" (
  above: List<(SentenceWord, Bool)>,
  first: (SentenceWord, Bool),
  rest: List<(SentenceWord, Bool)>,
  below: List<(SentenceWord, Bool)>,
) {
  excerpt = [first] + rest
  is_found = fit(sentences(excerpt), sentences(above + excerpt + below)).percent() == 100
  if above.last() != (SentenceWord.nao, false) { expect is_found }
  if first.0 != :nao {
    expect fit(sentences(excerpt), "não {sentences(excerpt)}").percent() < 100
  }
}

test "a não denies the next word across any mark but a sentence's end" {
  expect fit("defiro", "Não{each(" ", ", ", " - ", " \"", "\n", "... ")}defiro").percent() == 0
  expect fit("Defiro", "Não{each(".", "?", "!", ").")} Defiro").percent() == 100
}

type Capitals = lower | upper | initial

fn Capitals.set(self, word: Str) -> Text {
  match self {
    :lower => word
    :upper => word.upper_ascii()
    :initial => word[..1].upper_ascii() + word[1..]
  }
}

table Hyphen | text: Str {
  plain      | "-"
  broken     | "-\n"
  repeated   | "-\n-"
}

type CompoundPart = procurador | geral | ex | lhe | a

test "a hyphenated word counts the same in any capitals, and wherever a line breaks at its hyphens" (
  first: (Capitals, Capitals),
  second: (CompoundPart, Capitals, Capitals, Hyphen),
  rest: List<(CompoundPart, Capitals, Capitals, Hyphen)>,
) {
  head = each("vice", "nao")
  var listed = first.0.set(head), printed = first.1.set(head)
  for (piece, in_list, in_print, hyphen) in [second] + rest {
    listed.add("-{in_list.set(piece.name)}")
    printed.add("{hyphen.text}{in_print.set(piece.name)}")
  }

  text = each("@", "@ ouvido em cinco dias", "Ao @ em cinco dias", "Em cinco dias ao @")
  ruling = text.replace("@", listed)
  expect fit(ruling, text.replace("@", printed)).percent() == 100

  misprint = text.replace("cinco", "dez")
  expect fit(ruling, misprint.replace("@", printed)) == fit(ruling, misprint.replace("@", listed))
}

test "a hyphen parts two words just if the capitals change there" {
  expect fit("Defiro o pedido", "Melo-Defiro o pedido-Int.").percent() == 100
  expect fit("Procurador-Geral", "Procurador Geral").percent() == 100
  expect fit("Procurador Geral", "Procurador-Geral").percent() == 100
  expect fit("Defiro", each("IN-DEFIRO", "In-\ndefiro", "Defiro-o")).percent() == 0
}

table Between  | text: Str | is_comma: Bool | is_slash: Bool {
  comma        | ","       | true           | false
  spaced_comma | ", "      | true           | false
  broken_comma | ",\n"     | true           | false
  slash        | "/"       | false          | true
  spaced_slash | " / "     | false          | true
  broken_slash | "/\n"     | false          | true
  stop         | "."       | false          | false
  dash         | "-"       | false          | false
  space        | " "       | false          | false
}

test "a copy is word for word unless it swaps a comma and a slash between digits" (
  pieces: List<(Between, Between, Bool)>,
) {
  var listed = "Fixo 1", printed = "Fixo 1", follows_digit = true, is_swapped = false
  for (in_list, in_print, is_digit) in pieces {
    next = if is_digit { "5" } else { "(bis)" }
    listed.add("{in_list.text}{next}")
    printed.add("{in_print.text}{next}")
    differ = in_list.is_comma and in_print.is_slash or in_list.is_slash and in_print.is_comma
    if differ and follows_digit and is_digit { is_swapped = true }
    follows_digit = is_digit
  }

  expect (fit(listed, "Vistos. {printed}/2").percent() < 100) == is_swapped
}
