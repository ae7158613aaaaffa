// Follows a correction to the rulings that it concerns.
part of pairing

// A correction is for the rivals that it points at, or else for those that have appeared.
fn corrected_among(
  rivals: [Bid],
  correction: Notice,
  histories: [History],
  rules: Rules,
) -> List<Bid> {
  claim every bid in result { rivals.has(bid) }
  claim result.is_empty() == rivals.is_empty()

  if correction.is_marked_late { return rivals }
  appeared = rivals.filter(bid => histories[bid.ruling].has_surely_appeared())
  named = appeared.filter(bid => surely_points_at(correction, histories[bid.ruling], rules))
  if not named.is_empty() { return named }
  if appeared.is_empty() { rivals } else { appeared }
}

// Whether a correction gives the date of one of this ruling's notices, or takes back its wording.
fn points_at(correction: Notice, history: History, rules: Rules) -> Bool {
  if history.matches.is_empty() { return false }
  is_struck = correction.struck.any(text => {
    history.ruling.wording.fit_in(text).percent() >= rules.match_percent
  })

  is_struck or has_notice_on(history, correction.dates)
}

// The same, without the words that may be the next notice's. An erratum's dates and its first
// change are always its own.
fn surely_points_at(correction: Notice, history: History, rules: Rules) -> Bool {
  if correction.kind is :erratum { return points_at(correction, history, rules) }
  has_notice_on(history, correction.sure_dates)
}

fn has_notice_on(history: History, dates: [Date]) -> Bool {
  last_match_on(history, dates) is not none
}

fn last_match_on(history: History, dates: [Date]) -> Size? {
  history.matches.find_last_where(found => is_on(found.notice, dates))
}

fn is_on(notice: Notice, dates: [Date]) -> Bool {
  dates.has(notice.edition.available) or dates.has(notice.edition.published)
}

// Adds the rulings that a correction affects without printing them to those that it prints.
fn follow(
  correction: Notice,
  printed: [Share],
  candidates: [Size],
  histories: [History],
  has_strays: Bool,
  rules: Rules,
) -> List<Share> {
  claim if every share in printed { candidates.has(share.ruling) } {
    every share in result { candidates.has(share.ruling) }
  }

  claim every share in result {
    if share.is_exact() {
      printed.has(share)
        or share.ruling < histories.size and amends_exact_match(correction, histories[share.ruling])
    }
  }

  claim every share in printed { has_share(result, share.ruling) }

  appeared = candidates.filter(at => not histories[at].matches.is_empty())
  named = appeared.filter(at => points_at(correction, histories[at], rules))
  if not printed.is_empty() {
    changed = printed.map(share => with_changes(correction, share, histories[share.ruling]))

    // A ruling that hadn't appeared may be in place of one that was printed by mistake.
    is_new = not printed.any(share => appeared.has(share.ruling))
    displaced = appeared.filter(at => {
      is_new and named.has(at) or swaps_out(correction, histories[at].ruling, printed, histories)
    })

    return changed + displaced.map(at => unsure(at))
  }

  // It's surely about a ruling if it names that one's notice, or names none and has no other
  // choice.
  names_one = named.any(at => surely_points_at(correction, histories[at], rules))
  issue_dates = possible_issue_dates(correction, named, histories)
  suspects = appeared.filter(at => {
    not names_one or named.has(at) or issue_dates.has(histories[at].ruling.issued)
  })

  is_identified = names_one or correction.dates.is_empty() and not has_strays
  if correction.kind is :erratum and is_identified and suspects is [only] {
    unprinted = Share { ruling: only, bearing: Bearing(percent: none, doubt: none) }
    return [with_changes(correction, unprinted, histories[only])]
  }

  suspects.map(at => unsure(at))
}

// A date by which an erratum names one ruling's notice may be another's date of issue instead.
fn possible_issue_dates(correction: Notice, named: [Size], histories: [History]) -> List<Date> {
  if correction.kind is not :erratum { return [] }
  correction.dates.filter(date => named.any(at => has_notice_on(histories[at], [date])))
}

// Whether an erratum puts the rulings that it prints in place of this one, since the words that it
// takes back are more like this one's than any of theirs.
fn swaps_out(erratum: Notice, ruling: Ruling, printed: [Share], histories: [History]) -> Bool {
  if doubt_from_changes(erratum, ruling) != :altered { return false }
  own = ruling.wording
  erratum.struck.any(text => printed.all(share => {
    other = histories[share.ruling].ruling.wording
    own.overlap(text) > other.overlap(text) or text.has(own) and not other.has(own)
  }))
}

fn unsure(ruling: Size) -> Share {
  Share { ruling, bearing: Bearing(percent: none, doubt: :unsure_target) }
}

// A ruling's share in a correction, once any "onde se lê …, leia-se …" is taken into account.
fn with_changes(correction: Notice, share: Share, history: History) -> Share {
  var bearing = share.bearing
  if doubt_from_changes(correction, history.ruling) is some(doubt) {
    bearing = Bearing(bearing.percent, doubt)
  }

  if correction.kind is :erratum { bearing = carried_over(correction, bearing, history) }
  Share { ..share, bearing }
}

// An erratum needn't repeat the wording of the notice that it amends, but it's no better than that
// notice, or than any since.
fn carried_over(erratum: Notice, own: Bearing, history: History) -> Bearing {
  if own.percent == 100 { return own }
  start = last_match_on(history, erratum.dates) else max(history.matches.size - 1, 0)
  since = history.matches[start..].map(found => found.bearing)
  weakest = since.min_by(each => (each.doubt is none, each.percent else 0)) else return own
  has_more = (weakest.percent else 0) > (own.percent else 0)
  percent = if has_more { weakest.percent } else { own.percent }
  if own.doubt is not none { return Bearing { ..own, percent } }

  doubt: Doubt? = if weakest.doubt == :withdrawn { :amends_void } else { weakest.doubt }
  inherited = Bearing(percent, doubt)

  // The doubt may be about whose some notice in between is. The erratum is still surely this
  // ruling's if it prints the ruling, or if the notice that it amends is surely this ruling's.
  is_tied_to_ruling = own.percent is not none or since[0].is_surely_own
  Bearing { ..inherited, is_surely_own: inherited.is_surely_own or is_tied_to_ruling }
}

// The doubt that an erratum raises by taking back some of a ruling's words. There's none if it then
// gives the ruling in full, and ends where the ruling does.
fn doubt_from_changes(erratum: Notice, ruling: Ruling) -> Doubt? {
  if not erratum.struck.any(text => ruling.wording.overlap(text).exists()) { return none }
  if not erratum.amends_to(ruling.wording) { return :altered }
  if erratum.amends_past(ruling.wording) { :goes_on } else { none }
}
