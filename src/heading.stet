// The heading that opens a notice, and how to read one that begins with a word such as "Processo".
// Only the cases in its heading are a notice's own.
import ./case_number { CaseNumber }
import ./phrases { Phrases }
import ./tokens { Token, Tokens }

pub data Heading {
  cases: List<CaseNumber>,
  tokens: List<Token> = [],  // all of them, if it fits a form
  has_lawyers: Bool = false,  // whether that form has them
  title: List<Token>?,  // a correction's title above or before it, less the title's own phrase
  inner_title: List<Token>? = none,  // the same of a title or a note that's set off inside it
  rest: Tokens,  // what follows it
}

// What may stand between a heading's word and its number, as in "Processo digital n.º:".
const fillers = ["n", "no", "nos", "o", "os", "s", "numero", "numeros", "digital", "eletronico"]

// Reads one text's headings by the rules' `headings`, from top to bottom.
pub type Openers {
  phrases: Phrases,
  ruled_out_to: Int = 0,  // the last line of the latest list of cases that was no heading
}

pub fn Openers.new(take phrases: Phrases) -> Openers { Openers { phrases } }

// Reads a heading such as "Processo A" or "Processos A, B e C", and returns its cases.
pub fn Openers.read_at(edit self, edit tokens: Tokens) -> List<CaseNumber>? {
  var ahead = tokens, cases = List<CaseNumber>(), size = 0, last_line = @ruled_out_to
  if not @eat_opener(edit ahead) or ahead.line <= @ruled_out_to { return none }
  while read_case(edit ahead) is some(number) {
    cases.push(number)
    last_line = ahead.line
    if can_follow_heading(ahead.peek()) { (size, tokens) = (cases.size, ahead) }
    skip_separators(edit ahead)
    _ = @eat_opener(edit ahead)
  }

  if size > 0 { return Set.of(cases[..size]).keys() }

  // No later part of this list can be a heading either, so a long one needn't be read again.
  @ruled_out_to = last_line
  none
}

// Reads a word such as "Processo", if a case follows it.
fn Openers.eat_opener(self, edit tokens: Tokens) -> Bool {
  for end in @phrases.capitalized_ends(copy tokens) {
    var ahead = copy end
    if read_case(edit ahead) is none { continue }
    tokens = end
    return true
  }

  false
}

// Skips what parts the cases of a joint notice.
pub fn skip_separators(edit tokens: Tokens) {
  tokens.skip_while(token => token.kind is :mark(',' | ';' | '/') or token.key() == "e")
}

pub fn read_case(edit tokens: Tokens) -> CaseNumber? {
  tokens.skip_while(token => token.kind is :mark('.' | ':') or token.is_one_of(fillers))
  :case(number) = (try tokens.next()).kind else return none
  number
}

// A heading's numbers are set off from what follows. In "Processo A foi extinto", they aren't.
pub fn can_follow_heading(next: Token?) -> Bool {
  token = next else return true
  match token.kind {
    :mark(mark) =>
      mark is '-' | '(' | ':' | '|' or token.starts_line and mark is not ',' | '.' | ')'
    else => token.opens_line()
  }
}
