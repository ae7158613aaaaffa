// Pairs notices with the rulings that they print.
import time { Date }
import ./case_number { CaseNumber }
import ./docket { Ruling }
import ./gazette { Notice }
import ./history { Doubt, History, Match, is_backed, prints }
import ./rules { Rules }
import ./wording { Fit, Percent, Wording, leftovers_print_nothing_new }

// A shorter ruling, such as "Intime-se.", may turn up in any other ruling's notice.
const min_distinctive_words = 5

pub fn pair(rulings: [Ruling], notices: [Notice], rules: Rules) -> List<History> {
  // Each ruling has one history, in the order of the list.
  claim are_histories_of(result, rulings)

  var histories = rulings.map(ruling => History(ruling))
  var rulings_by_case = Map<CaseNumber, List<Size>>()
  for at, ruling in rulings { rulings_by_case.get_or_insert(ruling.case, []).push(at) }

  var has_strays = Set<CaseNumber>()  // the cases with a notice that matched no ruling
  for position in in_order(notices) {
    invariant are_histories_of(histories, rulings)

    notice = notices[position]
    for case in notice.cases {
      invariant are_histories_of(histories, rulings)

      in_case = rulings_by_case.get(case) else continue
      shares = shares_in(notice, in_case, histories, has_strays.has(case), rules)
      if shares.is_empty() { has_strays.add(case) }
      for share in shares {
        invariant are_histories_of(histories, rulings)
        invariant every each in shares {
          is_backed(
            notice,
            each.percent,
            each.doubt,
            rulings[each.ruling],
            histories[each.ruling].matches,
          )
        }

        histories[share.ruling].add(Match { notice, percent: share.percent, doubt: share.doubt })
      }
    }
  }

  histories
}

spec fn are_histories_of(histories: [History], rulings: [Ruling]) -> Bool {
  histories.size == rulings.size
    and every at in 0..rulings.size { histories[at].ruling == rulings[at] }
}

// The notices' positions, oldest first. Within a day, a correction follows what it may correct.
fn in_order(notices: [Notice]) -> List<Size> {
  List.filled_by(notices.size, at => Size(at)).sorted_by(at => {
    notice = notices[at]
    (notice.edition.available, notice.is_correction(), notice.edition.file, notice.line)
  })
}

// What a notice does for the ruling at a position in the list.
data Share { ruling: Size, percent: Percent, doubt: Doubt? }

spec fn Share.is_exact(self) -> Bool { @percent == 100 and @doubt is none }

// Whether an erratum amends a match that's sure and word for word.
spec fn amends_exact_match(notice: Notice, history: History) -> Bool {
  notice.kind == :erratum
    and history.matches.last() is some(last)
    and last.percent == 100
    and last.doubt is none
}

// A late bid's words begin where the next notice may have begun.
data Bid { ruling: Size, fit: Fit, is_late: Bool = false }

spec fn Bid.is_exact(self) -> Bool { @fit.found == @fit.total and not @is_late }

spec fn is_printed(text: Wording, limit: Size?, histories: [History], at: Size) -> Bool {
  at < histories.size and text.prints(histories[at].ruling.wording, limit)
}

// What a notice does for the rulings of one case.
fn shares_in(
  notice: Notice,
  in_case: [Size],
  histories: [History],
  has_strays: Bool,
  rules: Rules,
) -> List<Share> {
  claim every share in result {
    share.ruling < histories.size and histories[share.ruling].can_match(notice)
  }

  claim every share in result {
    if share.is_exact() {
      is_printed(notice.wording, notice.sure_words, histories, share.ruling)
        or amends_exact_match(notice, histories[share.ruling])
    }
  }

  candidates = in_case.filter(at => histories[at].can_match(notice))
  printed = share_out(notice, candidates, histories, rules)
  if not notice.is_correction() { return printed }

  // A correction is followed by its own words. Late ones cast no doubt on a notice that stands,
  // unless the correction would do so without them.
  own = printed.filter(share => share.doubt != :late_wording)
  followed = follow(notice, own, candidates, histories, has_strays, rules)
  late = printed.filter(share => share.doubt == :late_wording).filter(share => {
    has_share(followed, share.ruling) or histories[share.ruling].outcome(rules) is not :stands(_)
  })

  followed.filter(share => not has_share(late, share.ruling)) + late
}

fn has_share(shares: [Share], ruling: Size) -> Bool { shares.any(share => share.ruling == ruling) }

// The ruling that fits best takes its words out of the notice, and the others may then match only
// what's left. So a notice can print two rulings, but the same words never count for both.
fn share_out(
  notice: Notice,
  candidates: [Size],
  histories: [History],
  rules: Rules,
) -> List<Share> {
  claim every share in result { candidates.has(share.ruling) }
  claim every share in result {
    if share.is_exact() {
      is_printed(notice.wording, notice.sure_words, histories, share.ruling)
    }
  }

  var shares = List<Share>(), left = notice.wording, is_first = true
  var bids = bids_for(left, notice.sure_words, candidates, histories, rules)
  while bids.max_by(bid => bid.fit.score()) is some(best) {
    invariant every share in shares { candidates.has(share.ruling) }
    invariant every bid in bids { candidates.has(bid.ruling) }
    invariant left.is_left_of(notice.wording)
    invariant every bid in bids {
      if bid.is_exact() { is_printed(left, notice.sure_words, histories, bid.ruling) }
    }

    invariant every share in shares {
      if share.is_exact() {
        is_printed(notice.wording, notice.sure_words, histories, share.ruling)
      }
    }

    prove every bid in bids {
      if bid.is_exact() {
        is_printed(notice.wording, notice.sure_words, histories, bid.ruling)
      }
    } by {
      leftovers_print_nothing_new(
        left,
        notice.wording,
        histories[bid.ruling].ruling.wording,
        notice.sure_words,
      )
    }

    left = left.without(histories[best.ruling].ruling.wording, best.fit)
    others = bids.map(bid => bid.ruling).filter(at => at != best.ruling)
    next_bids = bids_for(left, notice.sure_words, others, histories, rules)

    // A rival fits as well as the best does, and by the same words. Courts repeat their formulas,
    // so a notice goes to the rivals that still await one.
    rivals = bids.filter(bid => bid.fit.score() == best.fit.score() and not next_bids.has(bid))
    is_incidental = not is_first and best.fit.total < min_distinctive_words
    claimants = if notice.is_correction() and not is_incidental {
      corrected_among(rivals, notice, histories, rules)
    } else {
      rivals.filter(bid => histories[bid.ruling].outcome(rules) is not :stands(_))
    }

    early_claimants = claimants.count(bid => not bid.is_late)
    shares += claimants.map(bid => {
      doubt = doubt_about(bid.is_late, early_claimants, is_incidental)
      Share { ruling: bid.ruling, percent: bid.fit.percent(), doubt }
    })

    bids = next_bids.filter(bid => not rivals.any(rival => rival.ruling == bid.ruling))
    is_first = false
  }

  shares
}

fn bids_for(
  text: Wording,
  sure_words: Size?,
  candidates: [Size],
  histories: [History],
  rules: Rules,
) -> List<Bid> {
  claim every bid in result { candidates.has(bid.ruling) }
  claim every bid in result {
    if bid.is_exact() { is_printed(text, sure_words, histories, bid.ruling) }
  }

  candidates.filter_map(ruling => {
    wording = histories[ruling].ruling.wording
    fit = wording.fit_in(text)
    if fit.percent() < rules.match_percent { return none }
    count = sure_words else return Bid { ruling, fit }
    if not wording.begins_after(text, count) { return Bid { ruling, fit } }

    // A better copy further on doesn't spoil one that the court accepts.
    own_fit = wording.fit_in_first(text, count)
    if own_fit.percent() >= rules.complete_percent { return Bid { ruling, fit: own_fit } }
    Bid { ruling, fit, is_late: true }
  })
}

table doubt_about(is_late: Bool, early_claimants: Int, is_incidental: Bool) -> Doubt? {
  true  | _ | _     => :late_wording
  false | 1 | false => none
  false | 1 | true  => :short_wording
  false | _ | _     => :same_wording
}

// A correction is for the rivals that it points at, or else for those that have appeared.
fn corrected_among(
  rivals: [Bid],
  correction: Notice,
  histories: [History],
  rules: Rules,
) -> List<Bid> {
  claim every bid in result { rivals.has(bid) }

  appeared = rivals.filter(bid => histories[bid.ruling].has_surely_appeared())
  named = appeared.filter(bid => surely_points_at(correction, histories[bid.ruling], rules))
  if not named.is_empty() { return named }
  if appeared.is_empty() { rivals } else { appeared }
}

// Whether a correction gives the date of one of this ruling's notices, or takes back its wording.
fn points_at(correction: Notice, history: History, rules: Rules) -> Bool {
  if history.matches.is_empty() { return false }
  is_struck = correction.struck.any(text => {
    history.ruling.wording.fit_in(text).percent() >= rules.match_percent
  })

  is_struck or has_notice_on(history, correction.dates)
}

// The same, without the words that may be the next notice's. An erratum's dates and its first
// change are always its own.
fn surely_points_at(correction: Notice, history: History, rules: Rules) -> Bool {
  if correction.kind is :erratum { return points_at(correction, history, rules) }
  has_notice_on(history, correction.sure_dates)
}

fn has_notice_on(history: History, dates: [Date]) -> Bool {
  history.matches.any(found => {
    dates.has(found.notice.edition.available) or dates.has(found.notice.edition.published)
  })
}

// Adds the rulings that a correction affects without printing them to those that it prints.
fn follow(
  correction: Notice,
  printed: [Share],
  candidates: [Size],
  histories: [History],
  has_strays: Bool,
  rules: Rules,
) -> List<Share> {
  claim if every share in printed { candidates.has(share.ruling) } {
    every share in result { candidates.has(share.ruling) }
  }

  claim every share in result {
    if share.is_exact() {
      printed.has(share)
        or share.ruling < histories.size and amends_exact_match(correction, histories[share.ruling])
    }
  }

  appeared = candidates.filter(at => not histories[at].matches.is_empty())
  named = appeared.filter(at => points_at(correction, histories[at], rules))
  carried = printed.map(share => carried_over(correction, share, histories[share.ruling]))
  if printed.any(share => appeared.has(share.ruling)) { return carried }

  // It prints a ruling that hadn't appeared, perhaps in place of one that was printed by mistake.
  if not printed.is_empty() { return carried + named.map(at => unsure(at)) }

  // It's surely about a ruling if it names that one's notice, or names none and has no other
  // choice.
  names_one = named.any(at => surely_points_at(correction, histories[at], rules))
  suspects = if names_one { named } else { appeared }
  is_identified = names_one or correction.dates.is_empty() and not has_strays
  if correction.kind is :erratum and is_identified and suspects is [only] {
    return [
      carried_over(correction, Share { ruling: only, percent: 0, doubt: none }, histories[only]),
    ]
  }

  suspects.map(at => unsure(at))
}

fn unsure(ruling: Size) -> Share { Share { ruling, percent: 0, doubt: :unsure_target } }

// An erratum needn't repeat the wording of the notice that it amends, but it inherits any doubt.
fn carried_over(correction: Notice, share: Share, history: History) -> Share {
  if correction.kind is not :erratum { return share }
  amended = history.matches.last()
  inherited: Doubt? = if share.percent == 100 { none } else { amended?.doubt }
  Share {
    ruling: share.ruling,
    percent: max(share.percent, amended?.percent else 0),
    doubt: if alters(correction, history.ruling) { :altered } else { share.doubt else inherited },
  }
}

// Whether an erratum takes back some of a ruling's words, other than to give the ruling in full.
fn alters(erratum: Notice, ruling: Ruling) -> Bool {
  erratum.struck.any(text => ruling.wording.has(text))
    and not erratum.amendments.has(ruling.wording)
}
