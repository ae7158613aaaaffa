// Pairs notices with the rulings that they print.
part sharing, following, withdrawals, proofs/pairing

import time { Date }
import ./case_number { CaseNumber }
import ./docket { Ruling }
import ./gazette { Notice, voiding_phrase }
import ./history { Bearing, Doubt, History, Match, is_backed }
import ./rules { Rules }
import ./wording { Fit, Wording, leftovers_print_apart }

pub fn pair(rulings: [Ruling], notices: [Notice], rules: Rules) -> List<History> {
  // Each ruling has one history, in the order of the list.
  claim are_histories_of(result, rulings)

  // A notice that's one ruling's doesn't pass for another's, unless it prints that one too, in
  // other words.
  claim keep_to_own_words(result, rulings, rules)

  // A ruling's own notice is never overlooked.
  claim every notice in notices { is_heeded(notice, notice.cases, result, rulings, rules) }

  var histories = rulings.map(ruling => History(ruling))
  rulings_by_case = positions_by_case(rulings)
  var has_strays = Set<CaseNumber>()  // the cases with a notice that matched no ruling
  phrases = rules.withdrawal_phrases.map(phrase => Wording.of(phrase))
  order = in_order(notices)
  for done, position in order {
    invariant are_heeded(notices, order[..done], histories, rulings, rules)
    invariant are_histories_of(histories, rulings)

    notice = notices[position]
    prove if done > 0 { notices[order[done - 1]].is_no_later_than(notice) }
    withdraws = is_withdrawal(notice, phrases, rulings_by_case, histories, rules)
    for cases_done, case in notice.cases {
      invariant are_heeded(notices, order[..done], histories, rulings, rules)
      invariant is_heeded(notice, notice.cases[..cases_done], histories, rulings, rules)
      invariant every history in histories { history.ends_by(notice) }
      invariant are_histories_of(histories, rulings)

      in_case = rulings_by_case.get(case) else continue
      var shares = shares_in(notice, in_case, histories, has_strays.has(case), rules)
      if withdraws { shares = withdraw(notice, shares, in_case, histories, rules) }
      prove are_positions_of(in_case, case, rulings)
      prove every share in shares { in_case.has(share.ruling) }
      prove every share in shares {
        if share.is_exact() { borrows_no_words(notice, share.ruling, rulings, rules) }
      }

      if shares.is_empty() { has_strays.add(case) }
      prove every at in 0..rulings.size {
        if is_owed(notice, notice.cases[..cases_done + 1], at, rulings, rules)
            and not is_owed(notice, notice.cases[..cases_done], at, rulings, rules) {
          in_case.has(at) and Contest { notice, in_case, histories, rules }.wins(at)
        }
      }

      for added, share in shares {
        invariant every at, history in histories {
          if is_owed(notice, notice.cases[..cases_done + 1], at, rulings, rules) {
            heeds(history, notice) or any later in added..shares.size { shares[later].ruling == at }
          }
        }

        invariant every history in histories { history.ends_by(notice) }
        invariant are_histories_of(histories, rulings)
        invariant keep_to_own_words(histories, rulings, rules)
        invariant every each in shares {
          is_backed(
            notice,
            each.bearing.percent,
            each.bearing.doubt,
            rulings[each.ruling],
            histories[each.ruling].matches,
          )
        }

        histories[share.ruling].add(Match { notice, bearing: share.bearing })
      }
    }
  }

  prove are_heeded(notices, order, histories, rulings, rules)
  prove every at in 0..notices.size {
    is_heeded(notices[at], notices[at].cases, histories, rulings, rules)
  } by {
    prove order.has(at)
  }

  histories
}

fn positions_by_case(rulings: [Ruling]) -> Map<CaseNumber, List<Size>> {
  claim every case, positions in result { are_positions_of(positions, case, rulings) }
  claim every ruling in rulings { result.has(ruling.case) }

  var by_case = Map<CaseNumber, List<Size>>()
  for at, ruling in rulings {
    invariant every case, positions in by_case { are_positions_of(positions, case, rulings[..at]) }
    invariant every earlier in rulings[..at] { by_case.has(earlier.case) }

    by_case.get_or_insert(ruling.case, []).push(at)
  }

  by_case
}

spec fn keep_to_own_words(histories: [History], rulings: [Ruling], rules: Rules) -> Bool {
  every at, history in histories {
    every found in history.matches {
      if found.bearing.percent == 100 and found.bearing.doubt is none {
        borrows_no_words(found.notice, at, rulings, rules)
      }
    }
  }
}

spec fn may_be_for(notice: Notice, ruling: Ruling, case: CaseNumber) -> Bool {
  ruling.case == case and ruling.issued <= notice.edition.available
}

// Whether a notice has this ruling word for word, and fits each of the case's other rulings less
// well.
spec fn is_notice_of(notice: Notice, owner: Int, rulings: [Ruling]) -> Bool {
  0 <= owner < rulings.size
    and notice.wording.has(rulings[owner].wording)
    and every at, other in rulings {
      if at != owner and may_be_for(notice, other, rulings[owner].case) {
        other.wording.fit_in(notice.wording).score() < rulings[owner].wording.word_count()
      }
    }
}

// Whether the notice prints this ruling apart from the words of any other whose notice it is.
pub spec fn borrows_no_words(notice: Notice, at: Int, rulings: [Ruling], rules: Rules) -> Bool {
  if notice.kind == :erratum or rules.complete_percent < 100 { return true }
  0 <= at < rulings.size and every owner, other in rulings {
    if owner != at
        and may_be_for(notice, other, rulings[at].case)
        and is_notice_of(notice, owner, rulings) {
      notice.wording.prints_apart(rulings[at].wording, notice.sure_words, other.wording)
    }
  }
}

// Whether a ruling has a match. A correction whose words are all its own has to be one of them.
pub spec fn heeds(history: History, notice: Notice) -> Bool {
  if notice.kind == :original or notice.sure_words is not none {
    return not history.matches.is_empty()
  }

  any found in history.matches { found.notice == notice }
}

// Whether the notice is this ruling's, which is in one of these cases and had been issued.
pub spec fn is_owed(
  notice: Notice,
  cases: [CaseNumber],
  at: Int,
  rulings: [Ruling],
  rules: Rules,
) -> Bool {
  opaque

  rules.complete_percent == 100
    and is_notice_of(notice, at, rulings)
    and rulings[at].issued <= notice.edition.available
    and cases.has(rulings[at].case)
}

spec fn is_heeded(
  notice: Notice,
  cases: [CaseNumber],
  histories: [History],
  rulings: [Ruling],
  rules: Rules,
) -> Bool {
  every at, history in histories {
    if is_owed(notice, cases, at, rulings, rules) { heeds(history, notice) }
  }
}

spec fn are_histories_of(histories: [History], rulings: [Ruling]) -> Bool {
  histories.size == rulings.size
    and every at in 0..rulings.size { histories[at].ruling == rulings[at] }
}

// The notices' positions, oldest first. Within a day, a correction or a withdrawal follows what it
// may undo.
fn in_order(notices: [Notice]) -> List<Size> {
  claim every at in result { at < notices.size }
  claim every at in 0..notices.size { result.has(at) }
  claim every at in 1..result.size {
    notices[result[at - 1]].is_no_later_than(notices[result[at]])
  }

  List.filled_by(notices.size, at => Size(at)).sorted_by(at => {
    notice = notices[at]
    may_undo = notice.is_correction() or notice.voids_publication
    (notice.edition.available, may_undo, notice.edition.file, notice.line)
  })
}

// What a notice does for the ruling at a position in the list.
data Share { ruling: Size, bearing: Bearing }

// What a notice does for the rulings of one case.
fn shares_in(
  notice: Notice,
  in_case: [Size],
  histories: [History],
  has_strays: Bool,
  rules: Rules,
) -> List<Share> {
  claim every share in result {
    in_case.has(share.ruling)
      and share.ruling < histories.size
      and histories[share.ruling].can_match(notice)
  }

  spec contest = Contest { notice, in_case, histories, rules }
  claim every share in result {
    if share.is_exact() {
      contest.may_publish(share.ruling) or amends_exact_match(notice, histories[share.ruling])
    }
  }

  claim every owner in in_case {
    if contest.wins(owner) { has_share(result, owner) or heeds(histories[owner], notice) }
  }

  candidates = in_case.filter(at => histories[at].can_match(notice))
  printed = share_out(notice, candidates, histories, rules)
  prove every owner in in_case {
    if contest.wins(owner) {
      candidates.has(owner) and Contest { ..contest, in_case: candidates }.wins(owner)
    }
  }

  prove contest.are_fair(printed)
  prove contest.serves_winner(printed)
  if not notice.is_correction() { return printed }

  // A correction is followed by its own words. Late ones cast no doubt on a notice that stands,
  // unless the correction would do so without them.
  own = printed.filter(share => share.bearing.doubt != :late_wording)
  followed = follow(notice, own, candidates, histories, has_strays, rules)
  late = printed.filter(share => share.bearing.doubt == :late_wording).filter(share => {
    has_share(followed, share.ruling) or histories[share.ruling].outcome(rules) is not :stands(_)
  })

  prove every share in printed {
    has_share(followed, share.ruling)
      or has_share(late, share.ruling)
      or heeds(histories[share.ruling], notice)
  } by {
    prove if share.bearing.doubt != :late_wording { own.has(share) }
  }

  followed.filter(share => not has_share(late, share.ruling)) + late
}

fn has_share(shares: [Share], ruling: Size) -> Bool { shares.any(share => share.ruling == ruling) }
