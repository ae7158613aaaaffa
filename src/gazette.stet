// Divides an edition of the gazette into notices.
import time { Date }
import ./body { Body }
import ./case_number { CaseNumber }
import ./corrections { NoticeKind, Parts }
import ./heading { Heading }
import ./lawyer_lists { ends_with_lawyers }
import ./layout { Layout }
import ./markers { Markers }
import ./pages { Joined }
import ./registration { Registration }
import ./rules { Rules }
import ./secrecy { FileName }
import ./tokens { Token, Tokens }
import ./wording { Wording }

// These words make any notice a withdrawal, whatever the court's rules say.
pub const voiding_phrase = Wording.of("sem efeito a publicação")

pub data Edition {
  file: FileName,
  available: Date,  // the day it came out
  published: Date,  // the day on which, by the court's rules, it counts as published
}

pub data Notice {
  edition: Edition,
  line: Int,
  cases: List<CaseNumber>,  // those in its heading
  cited: List<CaseNumber>,  // those that only its text mentions
  lawyers: List<Registration>,
  unsure_lawyers: List<Registration>,  // those that may be the next notice's, or are misplaced
  wording: Wording,
  sure_words: Size?,  // how many words are surely its own, if the rest may be the next notice's
  kind: NoticeKind,
  is_marked_late: Bool,     // whether what makes it a correction may be the next notice's
  voids_publication: Bool,  // whether its own words have the voiding phrase
  struck: List<Wording>,    // what an erratum takes back
  amendments: Wording,      // its words from the first "leia-se" on
  dates: List<Date>,        // one of which may say which notice a correction replaces
  sure_dates: List<Date>,   // those of them that can't be the next notice's
}

pub fn Notice.is_correction(self) -> Bool { @kind is not :original }

// Whether all of a ruling follows a "leia-se", beginning among the words that are surely its own.
pub fn Notice.amends_to(self, ruling: Wording) -> Bool {
  own_words = @own_amendment_words() else return false
  @amendments.has(ruling) and not ruling.begins_after(@amendments, own_words)
}

// Whether it does, but only in a sentence that goes on where the ruling's ends.
pub fn Notice.amends_past(self, ruling: Wording) -> Bool {
  @amends_to(ruling) and @amendments.overruns(ruling, @own_amendment_words())
}

fn Notice.own_amendment_words(self) -> Size? {
  late_words = if @sure_words is some(count) { @wording.word_count() - count } else { 0 }
  Size.of(@amendments.word_count() - late_words)
}

// Within a day, corrections and withdrawals come after the other notices.
pub spec fn Notice.is_no_later_than(self, other: Notice) -> Bool {
  @edition.available < other.edition.available
    or @edition.available == other.edition.available
      and (@kind == :original and not @voids_publication
        or other.kind != :original
        or other.voids_publication)
}

// Passes each notice to `found` as it's read, since most of a large edition is about other cases.
pub fn read(file: Str, text: Str, rules: Rules, found: fn(Notice)) -> Edition {
  claim if succeeds {
    rules.counts_as_published(result.available, result.published)
  }

  // Each notice has that date, and keeps its text down to the last line that ends in a full stop.
  claim before Draft.finish(draft, size, edition, _, _) {
    rules.counts_as_published(edition.available, edition.published)
      and draft.body.has_no_stopped_line_from(size)
  }

  // Just where a form has lawyers, only those in a notice's heading count.
  claim before Draft.finish(_, _, _, _, is_strict) {
    is_strict == any form in rules.heading_forms { form.contains(`{lawyers}`) }
  }

  Joined { available, text: body, file_lines } = pages.join(text, rules)
  published = rules.publication_date(available) else fail pages.Problem.date_too_late
  edition = Edition { file: FileName(file), available, published }
  heading_only = rules.has_lawyers_in_headings()
  each_draft(body, rules, (draft, size) => {
    found(draft.finish(size, edition, file_lines[draft.line - 1], heading_only))
  })

  edition
}

// A notice that's still being read.
type Draft {
  line: Int,  // in the joined text
  cases: List<CaseNumber>,
  heading: List<Token>,  // if it fits a form
  has_lawyers: Bool,     // whether that form has them
  listed_size: Size?,    // the body's size after the heading, if that's a list of lawyers
  marked_size: Size?,    // the body's size when it was first called a correction
  body: Body,
  inner: Set<Size> = Set(),  // the positions of the body's tokens that are in inner headings
}

fn Draft.new(take opening: Heading, line: Int) -> Draft {
  title = opening.title else opening.inner_title
  marked_size: Size? = if title is none { none } else { 0 }
  is_list = opening.has_lawyers or ends_with_lawyers(opening.tokens)
  body = Body(title else [], is_list)
  Draft {
    line,
    cases: opening.cases,
    heading: opening.tokens,
    has_lawyers: opening.has_lawyers,
    listed_size: if is_list { body.tokens.size } else { none },
    marked_size,
    body,
  }
}

// Passes on each draft with the size of its text, which leaves out the next section's titles.
fn each_draft(text: Str, rules: Rules, found: fn(Draft, Size)) {
  var layout = Layout.of(rules)
  markers = Markers.of(rules)
  var tokens = Tokens(text), open: Draft? = none
  loop {
    here = copy tokens
    token = tokens.next() else break
    if token.starts_line
        and may_open(open, here, markers)
        and layout.heading_at(here) is some(next)
        and not (open is some(above)
          and above.body.hides_heading(next.title is not none, next.rest)) {
      if open is some(done) { found(done, done.body.size_above_titles()) }
      (open, tokens) = (Draft(next, token.line), copy next.rest)
      continue
    }

    if token.starts_line { layout.pass_over(here) }
    if edit open is some(draft) {
      if layout.is_in_inner_heading(tokens) { draft.inner.add(draft.body.tokens.size) }
      draft.push(token.without(rules.plain_letters), here, markers)
    }

    // The last dash of a title such as "-DESPACHOS-" doesn't join it to the heading below.
    below = tokens.from_break_in(token) else continue
    if (open is none or open is some(above) and above.body.can_end_at_dash())
        and layout.heading_at(below) is not none {
      tokens = copy below
    } else {
      layout.pass_over(below)
    }
  }

  if open is some(done) { found(done, done.body.tokens.size) }
}

// `here` reads on from the token.
fn Draft.push(edit self, take token: Token, here: Tokens, markers: Markers) {
  found = markers.inside_text(token, here, @body.tokens)
  @body.push(token)
  marker = found else return
  if @marked_size is none { @marked_size = @body.tokens.size }
  if marker.is_about_text_above { @body.keep_line() }
}

// Asking this first saves reading a long list of cited cases again from each of its lines.
fn may_open(above: Draft?, here: Tokens, markers: Markers) -> Bool {
  not (above is some(draft) and draft.body.text_ends_in_mid_sentence())
    or markers.may_be_before_heading(here)
}

// With `heading_only`, a lawyer counts only in the heading.
fn Draft.finish(self, text_size: Size, edition: Edition, line: Int, heading_only: Bool) -> Notice {
  // Only the heading gives a notice its cases.
  claim result.edition == edition and result.cases == @cases

  // Where the lawyers belong in the heading, it surely names just those that are there.
  claim if heading_only {
    (every lawyer in result.lawyers {
      any token in @heading { token.kind == :lawyer(lawyer) }
    })
      and every token in @heading {
        if token.kind is :lawyer(lawyer) { result.lawyers.has(lawyer) }
      }
  }

  // Elsewhere, each lawyer that it surely names is in its own text: not in a title below it, nor
  // after a case number that follows a registration.
  claim heading_only or every lawyer in result.lawyers {
    any at in 0..text_size {
      @body.tokens[at].kind == :lawyer(lawyer) and @has_no_late_case(at)
    }
  }

  // Unless it's a correction, which may take words back, a case number after a registration ends
  // what's sure, and a registration before any case number counts, if only for a clerk to check.
  claim if result.kind == :original {
    (result.sure_words is not none or @has_no_late_case(text_size)) and every at in 0..text_size {
      if @body.tokens[at].kind is :lawyer(lawyer)
          and every token in @body.tokens[..at] { token.kind is not :case(_) } {
        if heading_only { result.unsure_lawyers.has(lawyer) } else { result.lawyers.has(lawyer) }
      }
    }
  }

  // So does any case number under a heading with lawyers, except in the brackets that follow it.
  claim if result.kind == :original and result.sure_words is none and @listed_size is some(start) {
    every at in start..text_size {
      if @is_new_case(at) {
        is_in_brackets(@body.tokens[..text_size], start, at, @has_lawyers)
      }
    }
  }

  text = @body.tokens[..text_size]
  titles = @body.tokens[text_size..]
  is_correction = @marked_size is some(size) and size <= text_size
  end = @own_part_size(
    text_size,
    @listed_size.map(size => after_brackets(text, size, @has_lawyers)),
  )
  parts = if is_correction { Parts.amended(text, end) } else { Parts.unchanged(text, end) }
  is_marked_late = is_correction and @marked_size is some(size) and size > end
  kept = parts.own + parts.late
  wording = Wording.of_tokens(kept)
  sure_words: Size? = if parts.late.is_empty() {
    none
  } else {
    Wording.of_tokens(parts.own).word_count()
  }

  Notice {
    edition,
    line,
    cases: @cases,
    cited: Set.of(cases_in(kept) + cases_in(titles)).difference(Set.of(@cases)).keys(),
    lawyers: lawyers_in(if heading_only { @heading } else { parts.own }),
    unsure_lawyers: lawyers_in(if heading_only { kept } else { parts.late }),
    wording,
    sure_words,
    kind: if not is_correction {
      :original
    } else if parts.has_own_change() and not is_marked_late {
      :erratum
    } else {
      :republication
    },
    is_marked_late,
    voids_publication: wording.copies_of(voiding_phrase, sure_words) > 0,
    struck: parts.struck.flat_map(tokens => passages_in(tokens)),
    amendments: Wording.of_tokens(kept[parts.preamble.size..]),
    dates: dates_in(parts.preamble),
    sure_dates: dates_in(parts.preamble.first_items(end)),
  }
}

// A case number after a list of lawyers may open the next notice, under a heading that wasn't
// recognized. That one's lawyers, words and errata mustn't publish this one's rulings. If the
// heading is such a list, it counts from `listed_from` on.
fn Draft.own_part_size(self, text_size: Size, listed_from: Size?) -> Size {
  claim result == text_size or result < text_size and @is_new_case(result)
  claim @has_no_late_case(result)
  claim if listed_from is some(start) {
    every at in start..result { not @is_new_case(at) }
  }

  text = @body.tokens[..text_size]
  own_cases = Set.of(@cases)
  var has_listed_lawyers = false
  for at, token in text {
    invariant has_listed_lawyers or every earlier in 0..at { text[earlier].kind is not :lawyer(_) }

    follows_list = has_listed_lawyers or listed_from is some(start) and at >= start
    if follows_list
        and token.kind is :case(number)
        and not (@inner.has(at) and own_cases.has(number)) {
      return at
    }

    if token.kind is :lawyer(_) | :mark(':') and ends_with_lawyers(text[..at + 1]) {
      has_listed_lawyers = true
    }
  }

  text_size
}

// Whether this is a case number, other than one of the notice's own in an inner heading.
spec fn Draft.is_new_case(self, at: Int) -> Bool {
  0 <= at < @body.tokens.size
    and @body.tokens[at].kind is :case(number)
    and not (@inner.has(at) and @cases.has(number))
}

// Whether no such number follows a registration, among the first `size` tokens.
spec fn Draft.has_no_late_case(self, size: Int) -> Bool {
  every at in 0..size {
    if @is_new_case(at) {
      every earlier in 0..at { @body.tokens[earlier].kind is not :lawyer(_) }
    }
  }
}

// Skips the round brackets that open at `start`, if there are any and they're closed. With
// `whole_row`, it goes on to skip any that open straight after those.
fn after_brackets(text: [Token], start: Size, whole_row: Bool) -> Size {
  claim every at in start..result {
    text[at].kind is :mark('(' | ')') or is_in_brackets(text, start, at, whole_row)
  }

  claim result == start
    or result <= text.size
      and text[start].kind is :mark('(')
      and text[result - 1].kind is :mark(')')

  var depth = 0, end = start
  for at in start..text.size {
    invariant start <= end <= at and depth >= 0 and (depth == 0) == (end == at)
    invariant depth == open_brackets(text, start, at) and open_brackets(text, start, end) == 0
    invariant every last in start..at {
      open_brackets(text, start, last + 1) > 0 or whole_row and open_brackets(text, start, last) > 0
    }

    if depth == 0 and text[at].kind is not :mark('(') { break }
    if text[at].kind is :mark('(') { depth += 1 }
    if text[at].kind is :mark(')') { depth -= 1 }
    if depth > 0 { continue }
    end = at + 1
    if not whole_row { break }
  }

  end
}

// Whether a bracket is open at this token but not to the end, and opens at `start`. With
// `whole_row` it may open later, if nothing before it is outside brackets.
spec fn is_in_brackets(tokens: [Token], start: Int, at: Int, whole_row: Bool) -> Bool {
  0 <= start < at < tokens.size
    and (every last in start..at + 1 {
      open_brackets(tokens, start, last + 1) > 0
        or whole_row and open_brackets(tokens, start, last) > 0
    })
    and any last in at..tokens.size { open_brackets(tokens, start, last + 1) == 0 }
}

spec fn open_brackets(tokens: [Token], start: Int, end: Int) -> Int {
  if start < 0 or end <= start or end > tokens.size { return 0 }
  open_brackets(tokens, start, end - 1) + match tokens[end - 1].kind {
    :mark('(') => 1
    :mark(')') => -1
    else => 0
  }
}

// All of a text, and each part of it that's in quotes, as in `a palavra "Defiro", na linha 2`.
fn passages_in(tokens: [Token]) -> List<Wording> {
  var passages: List<Wording> = [Wording.of_tokens(tokens)]
  for at, part in tokens.split_where(token => token.kind is :mark('"')) {
    if at % 2 == 1 { passages.push(Wording.of_tokens(part)) }
  }

  passages.dedup()
  passages
}

fn cases_in(tokens: [Token]) -> List<CaseNumber> {
  tokens.filter_map(token => if token.kind is :case(number) { number } else { none })
}

fn dates_in(tokens: [Token]) -> List<Date> {
  tokens.filter_map(token => if token.kind is :date(date) { date } else { none })
}

fn lawyers_in(tokens: [Token]) -> List<Registration> {
  claim every lawyer in result {
    any token in tokens { token.kind == :lawyer(lawyer) }
  }

  claim every token in tokens {
    if token.kind is :lawyer(lawyer) { result.has(lawyer) }
  }

  Set.of(tokens.filter_map(token => if token.kind is :lawyer(lawyer) { lawyer } else { none }))
    .keys()
}
