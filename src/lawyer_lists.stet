// Recognizes a list of lawyers, by its label or its last registration.
import ./tokens { Token }

const lawyer_labels = ["adv", "advs", "advogado", "advogada", "advogados", "advogadas"]

// "Advº" and "Advª" in ASCII.
const raised_labels = ["advo", "adva"]

// Whether text starts with a lawyers' label, with or without a colon. In lower case it needs a
// mark, as in "adv. Ivo Reis", since "advogado ausente" only speaks of one.
pub fn starts_with_lawyer_label(text: [Token]) -> Bool {
  word = text.first() else return false
  (word.is_one_of(lawyer_labels) or word.is_one_of(raised_labels))
    and (word.is_capitalized() or text.get(1)?.kind is some(:mark('.' | ':' | '(')))
}

// Whether text ends with a list of lawyers, even an empty one, as in "Advogado(s):".
pub fn ends_with_lawyers(text: [Token]) -> Bool {
  ending = text.last_items(8)
  last_word = ending.last_where(
    token => token.kind is not :mark(_) and not token.is_one_of(["a", "s"])
  ) else return false
  last_word.kind is :lawyer(_)
    or last_word.is_one_of(lawyer_labels)
      and last_word.is_capitalized()
      and text[text.size - 1].kind is :mark(':')
}
