// Finds the headings of one text, from top to bottom, as the court's rules lay them out.
import ./fitting { Extent, FittedForm, Fitter }
import ./heading { Heading, Openers }
import ./markers { Markers }
import ./phrases { Phrases }
import ./rules { Rules }
import ./tokens { Token, Tokens }

pub type Layout {
  markers: Markers,
  openers: Openers,  // These are used only if there are no forms.
  forms: Fitter,
  inner_forms: Fitter,
  plain_letters: List<Text>,
  hidden_to: Size = 0,  // the end of the latest heading that was only a citation
  inner_to: Size = 0,   // the end of the latest inner heading
}

pub fn Layout.of(rules: Rules) -> Layout {
  Layout {
    markers: Markers.of(rules),
    openers: Openers(Phrases.of(rules.headings)),
    forms: Fitter(rules.heading_forms),
    inner_forms: Fitter(rules.inner_headings),
    plain_letters: rules.plain_letters,
  }
}

pub fn Layout.heading_at(edit self, start: Tokens) -> Heading? {
  from start

  // Were its later lines to open a notice, a citation would do so or not by where they break.
  is_hidden = not @forms.is_empty() and start.at() < @hidden_to
  if is_hidden and not @markers.may_be_before_heading(start) { return none }
  @read_heading(start) else @read_under_note(start)
}

// A note in capitals serves as the title of the heading straight below it, unless that has its own.
fn Layout.read_under_note(edit self, start: Tokens) -> Heading? {
  from start

  note = try @markers.note_before_heading(start)
  found = try @read_heading(note.rest)
  if found.title is none { Heading { ..found, title: note.details } } else { none }
}

// Reads a heading, and any title that comes before it.
fn Layout.read_heading(edit self, start: Tokens) -> Heading? {
  from start

  if @forms.is_empty() { @read_by_openers(start) } else { @read_by_forms(start) }
}

fn Layout.read_by_openers(edit self, start: Tokens) -> Heading? {
  from start

  title = @markers.title_before_opener(start)
  var rest = title?.rest else start
  cases = try @openers.read_at(edit rest)
  Heading { cases, title: title?.details, rest }
}

fn Layout.read_by_forms(edit self, start: Tokens) -> Heading? {
  from start

  (title, fit) = try fit_under_title(edit @forms, start, :longest, @markers)
  inner_title = title_inside(fit.start, fit.rest.at(), @markers)
  tokens = Tokens(fit.start.text_to(fit.rest)).map(token => token.without(@plain_letters))
  Heading {
    cases: fit.cases,
    tokens,
    has_lawyers: fit.has_lawyers,
    title,
    inner_title,
    rest: fit.rest,
  }
}

// Notes a line that opens no notice, but may begin a hidden heading or an inner one.
pub fn Layout.pass_over(edit self, start: Tokens) {
  if @forms.is_empty() and @inner_forms.is_empty() or start.at() < @hidden_to { return }
  if @hidden_end(start) is some(end) {
    @hidden_to = end
  } else if start.at() >= @inner_to
      and fit_under_title(edit @inner_forms, start, :longest, @markers) is some((_, fit)) {
    @inner_to = fit.rest.at()
  }
}

fn Layout.hidden_end(edit self, start: Tokens) -> Size? {
  if @forms.is_empty() { return (try @heading_at(start)).rest.at() }
  (_, fit) = try fit_under_title(edit @forms, start, :shortest, @markers)
  fit.rest.at()
}

// Whether the token that was just read is in an inner heading, and in no hidden one.
pub fn Layout.is_in_inner_heading(self, tokens: Tokens) -> Bool {
  @hidden_to < tokens.at() <= @inner_to
}

// Fits a form after a title, or else with none. It also gives the title's details.
fn fit_under_title(
  edit forms: Fitter,
  start: Tokens,
  extent: Extent,
  markers: Markers,
) -> (List<Token>?, FittedForm)? {
  from start

  for title in markers.titles_before_form(start) {
    if forms.fit_at(title.rest, extent, markers) is some(fit) { return (title.details, fit) }
  }

  (none, try forms.fit_at(start, extent, markers))
}

fn title_inside(start: Tokens, end: Size, markers: Markers) -> List<Token>? {
  from start

  var ahead = start, above = List<Token>()
  while ahead.at() < end {
    here = copy ahead
    token = try ahead.next()
    if markers.inside_text(token, here, above) is some(marker) { return marker.details }
    above.push(token)
  }

  none
}
