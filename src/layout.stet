// Finds the headings of one text, from top to bottom, as the court's rules lay them out.
import ./fitting { Extent, FittedForm, Fitter }
import ./heading { Heading, Openers }
import ./markers { Markers }
import ./phrases { Phrases }
import ./rules { Rules }
import ./tokens { Token, Tokens }

pub type Layout {
  markers: Markers,
  openers: Openers,  // These are used only if there are no forms.
  forms: Fitter,
  inner_forms: Fitter,
  plain_letters: List<Text>,
  hidden_to: Size = 0,  // the end of the latest heading that was only a citation
  inner_to: Size = 0,   // the end of the latest inner heading
}

pub fn Layout.of(rules: Rules) -> Layout {
  Layout {
    markers: Markers.of(rules),
    openers: Openers(Phrases.of(rules.headings)),
    forms: Fitter(rules.heading_forms),
    inner_forms: Fitter(rules.inner_headings),
    plain_letters: rules.plain_letters,
  }
}

pub fn Layout.heading_at(edit self, start: Tokens) -> Heading? {
  from start

  // Were its later lines to open a notice, a citation would do so or not by where they break.
  is_hidden = not @forms.is_empty() and start.at() < @hidden_to
  if is_hidden and not @markers.may_lead_to_heading(start) { return none }
  if @read_heading(start) is some(found) { return found }

  var below = start
  title = try @markers.read_note_line(edit below)
  found = try @read_heading(below)
  if found.title is none { Heading { ..found, title } } else { none }
}

fn Layout.read_heading(edit self, start: Tokens) -> Heading? {
  from start

  if @forms.is_empty() {
    var rest = start
    title = @markers.read_title(edit rest)
    cases = try @openers.read_at(edit rest)
    return Heading { cases, title, rest }
  }

  (title, fit) = try fit_under_title(edit @forms, start, :longest, @markers)
  inner_title = title_inside(fit.start, fit.rest.at(), @markers)
  tokens = Tokens(fit.start.text_to(fit.rest)).map(token => token.without(@plain_letters))
  Heading {
    cases: fit.cases,
    tokens,
    has_lawyers: fit.has_lawyers,
    title,
    inner_title,
    rest: fit.rest,
  }
}

// Notes a line that opens no notice, but may begin a hidden heading or an inner one.
pub fn Layout.pass_over(edit self, start: Tokens) {
  if @forms.is_empty() and @inner_forms.is_empty() or start.at() < @hidden_to { return }
  if @hidden_end(start) is some(end) {
    @hidden_to = end
  } else if start.at() >= @inner_to
      and fit_under_title(edit @inner_forms, start, :longest, @markers) is some((_, fit)) {
    @inner_to = fit.rest.at()
  }
}

fn Layout.hidden_end(edit self, start: Tokens) -> Size? {
  if @forms.is_empty() { return (try @heading_at(start)).rest.at() }
  (_, fit) = try fit_under_title(edit @forms, start, :shortest, @markers)
  fit.rest.at()
}

// Whether the token that was just read is in an inner heading, and in no hidden one.
pub fn Layout.is_in_inner_heading(self, tokens: Tokens) -> Bool {
  @hidden_to < tokens.at() <= @inner_to
}

// A heading may begin with words that could be its title's, such as the class "SENTENÇA
// ESTRANGEIRA".
fn fit_under_title(
  edit forms: Fitter,
  start: Tokens,
  extent: Extent,
  markers: Markers,
) -> (List<Token>?, FittedForm)? {
  from start

  for is_one_line in [false, true] {
    var ahead = start
    title = markers.read_title(edit ahead, is_one_line) else continue
    if forms.fit_at(ahead, extent, markers) is some(fit) { return (title, fit) }
  }

  (none, try forms.fit_at(start, extent, markers))
}

fn title_inside(start: Tokens, end: Size, markers: Markers) -> List<Token>? {
  from start

  var ahead = start, above = List<Token>()
  while ahead.at() < end {
    var here = copy ahead
    token = try ahead.next()
    if markers.begin_at(token, here, above) { return markers.read_title(edit here) else [] }
    above.push(token)
  }

  none
}
