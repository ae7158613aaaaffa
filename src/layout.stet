// Finds the headings of one text, from top to bottom, as the court's rules lay them out.
import ./case_number { CaseNumber }
import ./corrections { Markers }
import ./fitting { Fit, Fitter }
import ./heading { Headings }
import ./phrases { Phrases }
import ./rules { Rules }
import ./tokens { Token, Tokens }

pub data Heading {
  cases: List<CaseNumber>,
  tokens: List<Token> = [],  // all of them, if it fits a form
  has_lawyers: Bool = false,  // whether that form has them
  title: List<Token>?,  // a correction's title above or before it, less the title's own phrase
  inner_title: List<Token>? = none,  // the same of a title or a note that's set off inside it
  rest: Tokens,  // what follows it
}

pub type Layout {
  markers: Markers,
  openers: Headings,  // These are used only if there are no forms.
  forms: Fitter,
  plain_letters: List<Text>,
}

pub fn Layout.of(rules: Rules) -> Layout {
  Layout {
    markers: Markers.of(rules),
    openers: Headings(Phrases.of(rules.headings)),
    forms: Fitter(rules.heading_forms),
    plain_letters: rules.plain_letters,
  }
}

pub fn Layout.heading_at(edit self, start: Tokens) -> Heading? {
  from start

  if @forms.is_empty() {
    var rest = start
    title = @markers.read_title(edit rest)
    cases = try @openers.read_at(edit rest)
    return Heading { cases, title, rest }
  }

  (title, fit) = try fit_under_title(edit @forms, start, @markers)
  inner_title = title_inside(fit.start, fit.rest.at(), @markers)
  tokens = Tokens(fit.start.text_to(fit.rest)).map(token => token.without(@plain_letters))
  Heading {
    cases: fit.cases,
    tokens,
    has_lawyers: fit.has_lawyers,
    title,
    inner_title,
    rest: fit.rest,
  }
}

// A heading may begin with words that could be its title's, such as the class "SENTENÇA
// ESTRANGEIRA".
fn fit_under_title(edit forms: Fitter, start: Tokens, markers: Markers) -> (List<Token>?, Fit)? {
  from start

  for is_one_line in [false, true] {
    var ahead = start
    title = markers.read_title(edit ahead, is_one_line) else continue
    if forms.fit_at(ahead, markers) is some(fit) { return (title, fit) }
  }

  (none, try forms.fit_at(start, markers))
}

fn title_inside(start: Tokens, end: Size, markers: Markers) -> List<Token>? {
  from start

  var ahead = start, above = List<Token>()
  while ahead.at() < end {
    var here = copy ahead
    token = try ahead.next()
    if markers.begin_at(token, here, above) { return markers.read_title(edit here) else [] }
    above.push(token)
  }

  none
}
