// Pairs notices with the rulings that they print.
import ./case_number { CaseNumber }
import ./docket { Ruling }
import ./gazette { Notice }
import ./history { Doubt, History, Match }
import ./rules { Rules }
import ./wording { Fit, Percent, Wording }

// A shorter ruling, such as "Intime-se.", may turn up in any other ruling's notice.
const min_distinctive_words = 5

pub fn pair(rulings: [Ruling], notices: [Notice], rules: Rules) -> List<History> {
  var histories = rulings.map(ruling => History(ruling))
  var rulings_by_case = Map<CaseNumber, List<Size>>()
  for at, ruling in rulings { rulings_by_case.get_or_insert(ruling.case, []).push(at) }

  for position in in_order(notices) {
    notice = notices[position]
    for case in notice.cases {
      in_case = rulings_by_case.get(case) else continue
      candidates = in_case.filter(at => histories[at].can_match(notice))
      for share in share_out(notice, candidates, histories, rules) {
        histories[share.ruling].add(Match { notice, percent: share.percent, doubt: share.doubt })
      }
    }
  }

  histories
}

// The notices' positions, oldest first.
fn in_order(notices: [Notice]) -> List<Size> {
  List.filled_by(notices.size, at => Size(at)).sorted_by(at => {
    (notices[at].edition.available, notices[at].edition.file[..], notices[at].line)
  })
}

// What a notice does for the ruling at a position in the list.
data Share { ruling: Size, percent: Percent, doubt: Doubt? }

data Bid { ruling: Size, fit: Fit }

// The ruling that fits best takes its words out of the notice, and the others may then match only
// what's left. So a notice can print two rulings, but the same words never count for both.
fn share_out(
  notice: Notice,
  candidates: [Size],
  histories: [History],
  rules: Rules,
) -> List<Share> {
  var shares = List<Share>(), left = notice.wording, is_first = true
  var bids = bids_for(left, candidates, histories, rules)
  while bids.max_by(bid => bid.fit.score()) is some(best) {
    left = left.without(histories[best.ruling].ruling.wording)
    others = bids.map(bid => bid.ruling).filter(at => at != best.ruling)
    next_bids = bids_for(left, others, histories, rules)

    // A rival fits as well as the best does, and by the same words.
    rivals = bids.filter(bid => bid.fit.score() == best.fit.score() and not next_bids.has(bid))
    shares.append(settle(rivals, is_first, histories, rules))
    bids = next_bids.filter(bid => not rivals.any(rival => rival.ruling == bid.ruling))
    is_first = false
  }

  shares
}

fn bids_for(text: Wording, candidates: [Size], histories: [History], rules: Rules) -> List<Bid> {
  candidates
    .map(at => Bid { ruling: at, fit: histories[at].ruling.wording.fit_in(text) })
    .filter(bid => bid.fit.percent() >= rules.match_percent)
}

// Courts repeat their formulas, so among rivals a notice goes to the one that still awaits it. If
// several do, nothing says which.
fn settle(rivals: [Bid], is_first: Bool, histories: [History], rules: Rules) -> List<Share> {
  awaiting = rivals.filter(bid => histories[bid.ruling].outcome(rules) is not :stands(_))
  awaiting.map(bid => {
    is_incidental = not is_first and bid.fit.total < min_distinctive_words
    doubt: Doubt? = if awaiting.size > 1 {
      :same_wording
    } else if is_incidental {
      :short_wording
    } else {
      none
    }

    Share { ruling: bid.ruling, percent: bid.fit.percent(), doubt }
  })
}
