// Pairs notices with the rulings that they print.
part withdrawals, proofs/pairing

import time { Date }
import ./case_number { CaseNumber }
import ./docket { Ruling }
import ./gazette { Notice, voiding_phrase }
import ./history { Doubt, History, Match, is_backed }
import ./rules { Rules }
import ./wording { Fit, Percent, Wording, leftovers_print_apart, no_overlap }

// A shorter ruling, such as "Intime-se.", may turn up in any other ruling's notice.
const min_distinctive_words = 5

pub fn pair(rulings: [Ruling], notices: [Notice], rules: Rules) -> List<History> {
  // Each ruling has one history, in the order of the list.
  claim are_histories_of(result, rulings)

  // A notice that's one ruling's doesn't pass for another's, unless it prints that one too, in
  // other words.
  claim keep_to_own_words(result, rulings, rules)

  // A ruling's own notice is never overlooked.
  claim every notice in notices { is_heeded(notice, notice.cases, result, rulings, rules) }

  var histories = rulings.map(ruling => History(ruling))
  rulings_by_case = positions_by_case(rulings)
  var has_strays = Set<CaseNumber>()  // the cases with a notice that matched no ruling
  phrases = rules.withdrawal_phrases.map(phrase => Wording.of(phrase))
  order = in_order(notices)
  for done, position in order {
    invariant are_heeded(notices, order[..done], histories, rulings, rules)
    invariant are_histories_of(histories, rulings)

    notice = notices[position]
    prove if done > 0 { notices[order[done - 1]].is_no_later_than(notice) }
    withdraws = is_withdrawal(notice, phrases, rulings_by_case, histories, rules)
    for cases_done, case in notice.cases {
      invariant are_heeded(notices, order[..done], histories, rulings, rules)
      invariant is_heeded(notice, notice.cases[..cases_done], histories, rulings, rules)
      invariant every history in histories { history.ends_by(notice) }
      invariant are_histories_of(histories, rulings)

      in_case = rulings_by_case.get(case) else continue
      var shares = shares_in(notice, in_case, histories, has_strays.has(case), rules)
      if withdraws { shares = withdraw(notice, shares, in_case, histories, rules) }
      prove are_positions_of(in_case, case, rulings)
      prove every share in shares { in_case.has(share.ruling) }
      prove every share in shares {
        if share.is_exact() { borrows_no_words(notice, share.ruling, rulings, rules) }
      }

      if shares.is_empty() { has_strays.add(case) }
      prove every at in 0..rulings.size {
        if is_owed(notice, notice.cases[..cases_done + 1], at, rulings, rules)
            and not is_owed(notice, notice.cases[..cases_done], at, rulings, rules) {
          in_case.has(at) and Contest { notice, in_case, histories, rules }.wins(at)
        }
      }

      for added, share in shares {
        invariant every at, history in histories {
          if is_owed(notice, notice.cases[..cases_done + 1], at, rulings, rules) {
            heeds(history, notice) or any later in added..shares.size { shares[later].ruling == at }
          }
        }

        invariant every history in histories { history.ends_by(notice) }
        invariant are_histories_of(histories, rulings)
        invariant keep_to_own_words(histories, rulings, rules)
        invariant every each in shares {
          is_backed(
            notice,
            each.percent,
            each.doubt,
            rulings[each.ruling],
            histories[each.ruling].matches,
          )
        }

        histories[share.ruling].add(Match {
          notice,
          percent: share.percent,
          doubt: share.doubt,
          only_inherits_doubt: share.only_inherits_doubt,
        })
      }
    }
  }

  prove are_heeded(notices, order, histories, rulings, rules)
  prove every at in 0..notices.size {
    is_heeded(notices[at], notices[at].cases, histories, rulings, rules)
  } by {
    prove order.has(at)
  }

  histories
}

fn positions_by_case(rulings: [Ruling]) -> Map<CaseNumber, List<Size>> {
  claim every case, positions in result { are_positions_of(positions, case, rulings) }
  claim every ruling in rulings { result.has(ruling.case) }

  var by_case = Map<CaseNumber, List<Size>>()
  for at, ruling in rulings {
    invariant every case, positions in by_case { are_positions_of(positions, case, rulings[..at]) }
    invariant every earlier in rulings[..at] { by_case.has(earlier.case) }

    by_case.get_or_insert(ruling.case, []).push(at)
  }

  by_case
}

spec fn keep_to_own_words(histories: [History], rulings: [Ruling], rules: Rules) -> Bool {
  every at, history in histories {
    every found in history.matches {
      if found.percent == 100 and found.doubt is none {
        borrows_no_words(found.notice, at, rulings, rules)
      }
    }
  }
}

spec fn may_be_for(notice: Notice, ruling: Ruling, case: CaseNumber) -> Bool {
  ruling.case == case and ruling.issued <= notice.edition.available
}

// Whether a notice has this ruling word for word, and fits each of the case's other rulings less
// well.
spec fn is_notice_of(notice: Notice, owner: Int, rulings: [Ruling]) -> Bool {
  0 <= owner < rulings.size
    and notice.wording.has(rulings[owner].wording)
    and every at, other in rulings {
      if at != owner and may_be_for(notice, other, rulings[owner].case) {
        other.wording.fit_in(notice.wording).score() < rulings[owner].wording.word_count()
      }
    }
}

// Whether the notice prints this ruling apart from the words of any other whose notice it is.
pub spec fn borrows_no_words(notice: Notice, at: Int, rulings: [Ruling], rules: Rules) -> Bool {
  if notice.kind == :erratum or rules.complete_percent < 100 { return true }
  0 <= at < rulings.size and every owner, other in rulings {
    if owner != at
        and may_be_for(notice, other, rulings[at].case)
        and is_notice_of(notice, owner, rulings) {
      notice.wording.prints_apart(rulings[at].wording, notice.sure_words, other.wording)
    }
  }
}

// Whether a ruling has a match. A correction whose words are all its own has to be one of them.
pub spec fn heeds(history: History, notice: Notice) -> Bool {
  if notice.kind == :original or notice.sure_words is not none {
    return not history.matches.is_empty()
  }

  any found in history.matches { found.notice == notice }
}

// Whether the notice is this ruling's, which is in one of these cases and had been issued.
pub spec fn is_owed(
  notice: Notice,
  cases: [CaseNumber],
  at: Int,
  rulings: [Ruling],
  rules: Rules,
) -> Bool {
  opaque

  rules.complete_percent == 100
    and is_notice_of(notice, at, rulings)
    and rulings[at].issued <= notice.edition.available
    and cases.has(rulings[at].case)
}

spec fn is_heeded(
  notice: Notice,
  cases: [CaseNumber],
  histories: [History],
  rulings: [Ruling],
  rules: Rules,
) -> Bool {
  every at, history in histories {
    if is_owed(notice, cases, at, rulings, rules) { heeds(history, notice) }
  }
}

spec fn are_histories_of(histories: [History], rulings: [Ruling]) -> Bool {
  histories.size == rulings.size
    and every at in 0..rulings.size { histories[at].ruling == rulings[at] }
}

// The notices' positions, oldest first. Within a day, a correction or a withdrawal follows what it
// may undo.
fn in_order(notices: [Notice]) -> List<Size> {
  claim every at in result { at < notices.size }
  claim every at in 0..notices.size { result.has(at) }
  claim every at in 1..result.size {
    notices[result[at - 1]].is_no_later_than(notices[result[at]])
  }

  List.filled_by(notices.size, at => Size(at)).sorted_by(at => {
    notice = notices[at]
    may_undo = notice.is_correction() or notice.voids_publication
    (notice.edition.available, may_undo, notice.edition.file, notice.line)
  })
}

// What a notice does for the ruling at a position in the list.
data Share { ruling: Size, percent: Percent, doubt: Doubt?, only_inherits_doubt: Bool = false }

data Bid {
  ruling: Size,
  fit: Fit,
  is_late: Bool = false,  // whether its words begin where the next notice may have begun
  goes_on: Bool = false,  // whether they go straight on past the ruling's full stop
}

// What a notice does for the rulings of one case.
fn shares_in(
  notice: Notice,
  in_case: [Size],
  histories: [History],
  has_strays: Bool,
  rules: Rules,
) -> List<Share> {
  claim every share in result {
    in_case.has(share.ruling)
      and share.ruling < histories.size
      and histories[share.ruling].can_match(notice)
  }

  spec contest = Contest { notice, in_case, histories, rules }
  claim every share in result {
    if share.is_exact() {
      contest.may_publish(share.ruling) or amends_exact_match(notice, histories[share.ruling])
    }
  }

  claim every owner in in_case {
    if contest.wins(owner) { has_share(result, owner) or heeds(histories[owner], notice) }
  }

  candidates = in_case.filter(at => histories[at].can_match(notice))
  printed = share_out(notice, candidates, histories, rules)
  prove every owner in in_case {
    if contest.wins(owner) {
      candidates.has(owner) and Contest { ..contest, in_case: candidates }.wins(owner)
    }
  }

  prove contest.are_fair(printed)
  prove contest.serves_winner(printed)
  if not notice.is_correction() { return printed }

  // A correction is followed by its own words. Late ones cast no doubt on a notice that stands,
  // unless the correction would do so without them.
  own = printed.filter(share => share.doubt != :late_wording)
  followed = follow(notice, own, candidates, histories, has_strays, rules)
  late = printed.filter(share => share.doubt == :late_wording).filter(share => {
    has_share(followed, share.ruling) or histories[share.ruling].outcome(rules) is not :stands(_)
  })

  prove every share in printed {
    has_share(followed, share.ruling)
      or has_share(late, share.ruling)
      or heeds(histories[share.ruling], notice)
  } by {
    prove if share.doubt != :late_wording { own.has(share) }
  }

  followed.filter(share => not has_share(late, share.ruling)) + late
}

fn has_share(shares: [Share], ruling: Size) -> Bool { shares.any(share => share.ruling == ruling) }

// The ruling that fits best takes its words out of the notice, and the others may then match only
// what's left. So a notice can print two rulings, but the same words never count for both.
fn share_out(
  notice: Notice,
  candidates: [Size],
  histories: [History],
  rules: Rules,
) -> List<Share> {
  proved require every at in candidates { at < histories.size and histories[at].can_match(notice) }
  spec contest = Contest { notice, in_case: candidates, histories, rules }
  claim contest.are_fair(result) and contest.serves_winner(result)

  var shares = List<Share>(), left = notice.wording, is_first = true
  var bids = bids_for(left, notice.sure_words, candidates, histories, rules)
  while bids.max_by(bid => bid.fit.score()) is some(best) {
    invariant contest.are_fair(shares)
    invariant contest.are_bids_on(left, bids)

    // The ruling whose notice this is goes first, and its words are gone from then on.
    invariant if is_first { contest.winner_leads(bids) and left == notice.wording }
    invariant is_first or contest.winner_is_gone(left) and contest.serves_winner(shares)

    proof top_bids_may_publish(contest, left, bids, best)
    left = left.without(histories[best.ruling].ruling.wording, best.fit)
    others = bids.map(bid => bid.ruling).filter(at => at != best.ruling)
    next_bids = bids_for(left, notice.sure_words, others, histories, rules)

    // A rival fits as well as the best does, and by the same words.
    rivals = bids.filter(bid => bid.fit.score() == best.fit.score() and not next_bids.has(bid))
    is_incidental = not is_first and best.fit.total < min_distinctive_words
    settled = settle(rivals, is_incidental, notice, histories, rules)
    prove if is_first { contest.serves_winner(settled) } by {
      winner_is_served(contest, bids, best, rivals, settled)
    }

    // These are longer than the best, and lost their words to it.
    misprints = bids.filter(bid => {
      bid.fit.total > best.fit.total
        and bid.fit.score() < best.fit.score()
        and not next_bids.any(next => next.ruling == bid.ruling)
        and may_be_misprinted(histories[bid.ruling], histories[best.ruling].ruling, notice, rules)
    })

    shares += disputed(settled, misprints)
    bids = next_bids.filter(bid => not rivals.any(rival => rival.ruling == bid.ruling))
    is_first = false
  }

  shares
}

// Whether a notice that seems to be a shorter ruling's may be this one's, with a slip in the words
// that it adds. A slip costs the next word too, so finding a third of them is enough.
fn may_be_misprinted(history: History, shorter: Ruling, notice: Notice, rules: Rules) -> Bool {
  if not notice.is_correction() and history.outcome(rules) is :stands(_) { return false }
  wording = history.ruling.wording
  in_both = wording.fit_in(shorter.wording).found
  fit = wording.fit_in_first(notice.wording, notice.sure_words else notice.wording.word_count())
  added = fit.total - 1 - in_both
  3 * (fit.found - in_both) >= added
}

// A clerk has to choose between the rulings that a notice prints and those that it may misprint.
fn disputed(printed: [Share], misprints: [Bid]) -> List<Share> {
  if misprints.is_empty() { return printed }
  printed.map(share => Share { ..share, doubt: share.doubt else :same_wording })
    + misprints.map(bid => Share {
      ruling: bid.ruling,
      percent: bid.fit.percent(),
      doubt: :same_wording,
    })
}

// Courts repeat their formulas, so a notice goes to the rivals that still await one.
fn settle(
  rivals: [Bid],
  is_incidental: Bool,
  notice: Notice,
  histories: [History],
  rules: Rules,
) -> List<Share> {
  claim every share in result {
    any bid in rivals {
      bid.ruling == share.ruling
        and (share.doubt == :late_wording) == bid.is_late
        and if share.is_exact() { bid.is_exact() }
    }
  }

  claim if result.is_empty() and not is_incidental {
    every bid in rivals {
      notice.kind == :original and not histories[bid.ruling].matches.is_empty()
    }
  }

  claimants = if notice.is_correction() and not is_incidental {
    corrected_among(rivals, notice, histories, rules)
  } else {
    rivals.filter(bid => histories[bid.ruling].outcome(rules) is not :stands(_))
  }

  early_claimants = claimants.count(bid => not bid.is_late)
  claimants.map(bid => {
    doubt = doubt_about(bid.is_late, early_claimants, is_incidental, bid.goes_on)
    Share { ruling: bid.ruling, percent: bid.fit.percent(), doubt }
  })
}

fn bids_for(
  text: Wording,
  sure_words: Size?,
  candidates: [Size],
  histories: [History],
  rules: Rules,
) -> List<Bid> {
  claim every bid in result { candidates.has(bid.ruling) }
  claim every bid in result { not bid.is_late or sure_words is not none }
  claim every bid in result {
    if bid.is_exact() { is_printed(text, sure_words, histories, bid.ruling) }
  }

  claim every bid in result {
    bid.ruling < histories.size
      and if rules.complete_percent == 100 {
        bid.fit == histories[bid.ruling].ruling.wording.fit_in(text)
          and bid.fit.total == histories[bid.ruling].ruling.wording.word_count()
          and (bid.fit.found == bid.fit.total) == text.has(histories[bid.ruling].ruling.wording)
      }
  }

  claim every at in candidates {
    if at < histories.size and text.has(histories[at].ruling.wording) {
      any bid in result { bid.ruling == at }
    }
  }

  candidates.filter_map(ruling => {
    wording = histories[ruling].ruling.wording
    fit = wording.fit_in(text)
    if fit.percent() < rules.match_percent { return none }
    goes_on = fit.percent() == 100 and text.overruns(wording, sure_words)
    count = sure_words else return Bid { ruling, fit, goes_on }
    if not wording.begins_after(text, count) { return Bid { ruling, fit, goes_on } }

    // A better copy further on doesn't spoil one that the court accepts.
    own_fit = wording.fit_in_first(text, count)
    if own_fit.percent() >= rules.complete_percent { return Bid { ruling, fit: own_fit } }
    Bid { ruling, fit, is_late: true }
  })
}

table doubt_about(
  is_late: Bool,
  early_claimants: Int,
  is_incidental: Bool,
  goes_on: Bool,
) -> Doubt? {
  true  | _ | _     | _     => :late_wording
  false | 1 | false | false => none
  false | 1 | false | true  => :goes_on
  false | 1 | true  | _     => :short_wording
  false | _ | _     | _     => :same_wording
}

// A correction is for the rivals that it points at, or else for those that have appeared.
fn corrected_among(
  rivals: [Bid],
  correction: Notice,
  histories: [History],
  rules: Rules,
) -> List<Bid> {
  claim every bid in result { rivals.has(bid) }
  claim result.is_empty() == rivals.is_empty()

  if correction.is_marked_late { return rivals }
  appeared = rivals.filter(bid => histories[bid.ruling].has_surely_appeared())
  named = appeared.filter(bid => surely_points_at(correction, histories[bid.ruling], rules))
  if not named.is_empty() { return named }
  if appeared.is_empty() { rivals } else { appeared }
}

// Whether a correction gives the date of one of this ruling's notices, or takes back its wording.
fn points_at(correction: Notice, history: History, rules: Rules) -> Bool {
  if history.matches.is_empty() { return false }
  is_struck = correction.struck.any(text => {
    history.ruling.wording.fit_in(text).percent() >= rules.match_percent
  })

  is_struck or has_notice_on(history, correction.dates)
}

// The same, without the words that may be the next notice's. An erratum's dates and its first
// change are always its own.
fn surely_points_at(correction: Notice, history: History, rules: Rules) -> Bool {
  if correction.kind is :erratum { return points_at(correction, history, rules) }
  has_notice_on(history, correction.sure_dates)
}

fn has_notice_on(history: History, dates: [Date]) -> Bool {
  last_match_on(history, dates) is not none
}

fn last_match_on(history: History, dates: [Date]) -> Size? {
  history.matches.find_last_where(found => is_on(found.notice, dates))
}

fn is_on(notice: Notice, dates: [Date]) -> Bool {
  dates.has(notice.edition.available) or dates.has(notice.edition.published)
}

// Adds the rulings that a correction affects without printing them to those that it prints.
fn follow(
  correction: Notice,
  printed: [Share],
  candidates: [Size],
  histories: [History],
  has_strays: Bool,
  rules: Rules,
) -> List<Share> {
  claim if every share in printed { candidates.has(share.ruling) } {
    every share in result { candidates.has(share.ruling) }
  }

  claim every share in result {
    if share.is_exact() {
      printed.has(share)
        or share.ruling < histories.size and amends_exact_match(correction, histories[share.ruling])
    }
  }

  claim every share in printed { has_share(result, share.ruling) }

  appeared = candidates.filter(at => not histories[at].matches.is_empty())
  named = appeared.filter(at => points_at(correction, histories[at], rules))
  if not printed.is_empty() {
    carried = printed.map(share => carried_over(correction, share, histories[share.ruling]))

    // A ruling that hadn't appeared may be in place of one that was printed by mistake.
    is_new = not printed.any(share => appeared.has(share.ruling))
    displaced = appeared.filter(at => {
      is_new and named.has(at) or takes_back(correction, histories[at].ruling, printed, histories)
    })

    return carried + displaced.map(at => unsure(at))
  }

  // It's surely about a ruling if it names that one's notice, or names none and has no other
  // choice.
  names_one = named.any(at => surely_points_at(correction, histories[at], rules))
  issue_dates = possible_issue_dates(correction, named, histories)
  suspects = appeared.filter(at => {
    not names_one or named.has(at) or issue_dates.has(histories[at].ruling.issued)
  })

  is_identified = names_one or correction.dates.is_empty() and not has_strays
  if correction.kind is :erratum and is_identified and suspects is [only] {
    return [
      carried_over(correction, Share { ruling: only, percent: 0, doubt: none }, histories[only]),
    ]
  }

  suspects.map(at => unsure(at))
}

// A date by which an erratum names one ruling's notice may be another's date of issue instead.
fn possible_issue_dates(correction: Notice, named: [Size], histories: [History]) -> List<Date> {
  if correction.kind is not :erratum { return [] }
  correction.dates.filter(date => named.any(at => has_notice_on(histories[at], [date])))
}

// Whether an erratum takes back words that are this ruling's, rather than any that it prints.
fn takes_back(erratum: Notice, ruling: Ruling, printed: [Share], histories: [History]) -> Bool {
  own = ruling.wording
  alters(erratum, ruling) and erratum.struck.any(text => printed.all(share => {
    other = histories[share.ruling].ruling.wording
    own.overlap(text) > other.overlap(text) or text.has(own) and not other.has(own)
  }))
}

fn unsure(ruling: Size) -> Share { Share { ruling, percent: 0, doubt: :unsure_target } }

// An erratum needn't repeat the wording of the notice that it amends, but it's no better than that
// notice, or than any since.
fn carried_over(correction: Notice, share: Share, history: History) -> Share {
  ruling = history.ruling
  doubt: Doubt? = if alters(correction, ruling) {
    :altered
  } else if strikes(correction, ruling) and correction.amends_past(ruling.wording) {
    :goes_on
  } else {
    share.doubt
  }

  if correction.kind is not :erratum { return Share { ..share, doubt } }
  start = last_match_on(history, correction.dates) else max(history.matches.size - 1, 0)
  weakest = history.matches[start..].min_by(found => (found.doubt is none, found.percent))
  inherited: Doubt? = if share.percent == 100 {
    none
  } else if weakest?.doubt == :withdrawn {
    :amends_void
  } else {
    weakest?.doubt
  }

  percent = max(share.percent, weakest?.percent else 0)
  if doubt is not none or inherited is none { return Share { ..share, percent, doubt } }
  is_own = share.percent > 0 or history.matches.get(start)?.is_surely_own() == true
  Share { ruling: share.ruling, percent, doubt: inherited, only_inherits_doubt: is_own }
}

// Whether an erratum takes back some of a ruling's words, other than to give the ruling in full.
fn alters(erratum: Notice, ruling: Ruling) -> Bool {
  strikes(erratum, ruling) and not erratum.amends_to(ruling.wording)
}

fn strikes(erratum: Notice, ruling: Ruling) -> Bool {
  erratum.struck.any(text => ruling.wording.overlap(text) > no_overlap)
}
