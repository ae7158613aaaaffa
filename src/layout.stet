// Finds the headings of one text, from top to bottom, as the court's rules lay them out.
import ./case_number { CaseNumber }
import ./corrections { Markers }
import ./fitting { Fitter }
import ./heading { Headings }
import ./phrases { Phrases }
import ./rules { Rules }
import ./tokens { Token, Tokens }

pub data Heading {
  cases: List<CaseNumber>,
  title: List<Token>?,  // a correction's title above or before it, less the title's own phrase
  rest: Tokens,         // what follows it
}

pub type Layout {
  markers: Markers,
  openers: Headings,  // These are used only if there are no forms.
  forms: Fitter,
}

pub fn Layout.of(rules: Rules) -> Layout {
  Layout {
    markers: Markers.of(rules),
    openers: Headings(Phrases.of(rules.headings)),
    forms: Fitter(rules.heading_forms),
  }
}

pub fn Layout.heading_at(edit self, start: Tokens) -> Heading? {
  from start

  var tokens = start
  title = @markers.read_title(edit tokens)
  if @forms.is_empty() {
    cases = try @openers.read_at(edit tokens)
    return Heading { cases, title, rest: tokens }
  }

  fit = try @forms.fit_at(tokens)
  Heading { cases: fit.cases, title, rest: fit.rest }
}
