// Shares out a notice's words among the rulings of one case.
part of pairing

// A shorter ruling, such as "Intime-se.", may turn up in any other ruling's notice.
const min_distinctive_words = 5

data Bid {
  ruling: Size,
  fit: Fit,
  is_late: Bool = false,  // whether its words begin where the next notice may have begun
  goes_on: Bool = false,  // whether they go straight on past the ruling's full stop
}

fn Bid.share(self, doubt: Doubt?) -> Share {
  Share { ruling: @ruling, bearing: Bearing(@fit.percent(), doubt) }
}

// The ruling that fits best takes its words out of the notice, and the others may then match only
// what's left. So a notice can print two rulings, but the same words never count for both.
fn share_out(
  notice: Notice,
  candidates: [Size],
  histories: [History],
  rules: Rules,
) -> List<Share> {
  proved require every at in candidates { at < histories.size and histories[at].can_match(notice) }
  spec contest = Contest { notice, in_case: candidates, histories, rules }
  claim contest.are_fair(result) and contest.serves_winner(result)

  var shares = List<Share>(), left = notice.wording, is_first = true
  var bids = bids_for(left, notice.sure_words, candidates, histories, rules)
  while bids.max_by(bid => bid.fit.score()) is some(best) {
    invariant contest.are_fair(shares)
    invariant contest.are_bids_on(left, bids)

    // The ruling whose notice this is goes first, and its words are gone from then on.
    invariant if is_first { contest.winner_leads(bids) and left == notice.wording }
    invariant is_first or contest.winner_is_gone(left) and contest.serves_winner(shares)

    proof top_bids_may_publish(contest, left, bids, best)
    left = left.without(histories[best.ruling].ruling.wording, best.fit)
    others = bids.map(bid => bid.ruling).filter(at => at != best.ruling)
    next_bids = bids_for(left, notice.sure_words, others, histories, rules)

    // A rival fits as well as the best does, and by the same words.
    rivals = bids.filter(bid => bid.fit.score() == best.fit.score() and not next_bids.has(bid))
    is_incidental = not is_first and best.fit.total < min_distinctive_words
    settled = settle(rivals, is_incidental, notice, histories, rules)
    prove if is_first { contest.serves_winner(settled) } by {
      winner_is_served(contest, bids, best, rivals, settled)
    }

    // These are longer than the best, and lost their words to it.
    misprints = bids.filter(bid => {
      bid.fit.total > best.fit.total
        and bid.fit.score() < best.fit.score()
        and not next_bids.any(next => next.ruling == bid.ruling)
        and may_be_misprinted(histories[bid.ruling], histories[best.ruling].ruling, notice, rules)
    })

    shares += disputed(settled, misprints)
    bids = next_bids.filter(bid => not rivals.any(rival => rival.ruling == bid.ruling))
    is_first = false
  }

  shares
}

// Whether a notice that seems to be a shorter ruling's may be this one's, with a slip in the words
// that it adds. A slip costs the next word too, so finding a third of them is enough.
fn may_be_misprinted(history: History, shorter: Ruling, notice: Notice, rules: Rules) -> Bool {
  if not notice.is_correction() and history.outcome(rules) is :stands(_) { return false }
  wording = history.ruling.wording
  in_both = wording.fit_in(shorter.wording).found
  fit = wording.fit_in_first(notice.wording, notice.sure_words else notice.wording.word_count())
  added = fit.total - 1 - in_both
  3 * (fit.found - in_both) >= added
}

// A clerk has to choose between the rulings that a notice prints and those that it may misprint.
fn disputed(printed: [Share], misprints: [Bid]) -> List<Share> {
  if misprints.is_empty() { return printed }
  printed.map(share => Share {
    ..share,
    bearing: Bearing(share.bearing.percent, share.bearing.doubt else :same_wording),
  }) + misprints.map(bid => bid.share(:same_wording))
}

// Courts repeat their formulas, so a notice goes to the rivals that still await one.
fn settle(
  rivals: [Bid],
  is_incidental: Bool,
  notice: Notice,
  histories: [History],
  rules: Rules,
) -> List<Share> {
  claim every share in result {
    any bid in rivals {
      bid.ruling == share.ruling
        and (share.bearing.doubt == :late_wording) == bid.is_late
        and if share.is_exact() { bid.is_exact() }
    }
  }

  claim if result.is_empty() and not is_incidental {
    every bid in rivals {
      notice.kind == :original and not histories[bid.ruling].matches.is_empty()
    }
  }

  claimants = if notice.is_correction() and not is_incidental {
    corrected_among(rivals, notice, histories, rules)
  } else {
    rivals.filter(bid => histories[bid.ruling].outcome(rules) is not :stands(_))
  }

  early_claimants = claimants.count(bid => not bid.is_late)
  claimants.map(
    bid => bid.share(doubt_about(bid.is_late, early_claimants, is_incidental, bid.goes_on))
  )
}

fn bids_for(
  text: Wording,
  sure_words: Size?,
  candidates: [Size],
  histories: [History],
  rules: Rules,
) -> List<Bid> {
  claim every bid in result { candidates.has(bid.ruling) }
  claim every bid in result { not bid.is_late or sure_words is not none }
  claim every bid in result {
    if bid.is_exact() { is_printed(text, sure_words, histories, bid.ruling) }
  }

  claim every bid in result {
    bid.ruling < histories.size
      and if rules.complete_percent == 100 {
        bid.fit == histories[bid.ruling].ruling.wording.fit_in(text)
          and bid.fit.total == histories[bid.ruling].ruling.wording.word_count()
          and (bid.fit.found == bid.fit.total) == text.has(histories[bid.ruling].ruling.wording)
      }
  }

  claim every at in candidates {
    if at < histories.size and text.has(histories[at].ruling.wording) {
      any bid in result { bid.ruling == at }
    }
  }

  candidates.filter_map(ruling => {
    wording = histories[ruling].ruling.wording
    fit = wording.fit_in(text)
    if fit.percent() < rules.match_percent { return none }
    goes_on = fit.percent() == 100 and text.overruns(wording, sure_words)
    count = sure_words else return Bid { ruling, fit, goes_on }
    if not wording.begins_after(text, count) { return Bid { ruling, fit, goes_on } }

    // A better copy further on doesn't spoil one that the court accepts.
    own_fit = wording.fit_in_first(text, count)
    if own_fit.percent() >= rules.complete_percent { return Bid { ruling, fit: own_fit } }
    Bid { ruling, fit, is_late: true }
  })
}

table doubt_about(
  is_late: Bool,
  early_claimants: Int,
  is_incidental: Bool,
  goes_on: Bool,
) -> Doubt? {
  true  | _ | _     | _     => :late_wording
  false | 1 | false | false => none
  false | 1 | false | true  => :goes_on
  false | 1 | true  | _     => :short_wording
  false | _ | _     | _     => :same_wording
}
