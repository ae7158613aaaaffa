// Follows the notices that undo a publication.
part of pairing

// A correction's `phrases` count only outside the rulings that it prints, in any of its cases.
fn is_withdrawal(
  notice: Notice,
  phrases: [Wording],
  rulings_by_case: Map<CaseNumber, List<Size>>,
  histories: [History],
  rules: Rules,
) -> Bool {
  claim if notice.voids_publication { result }

  if notice.voids_publication { return true }
  if not notice.is_correction() or not phrases.any(phrase => notice.wording.has(phrase)) {
    return false
  }

  printed = notice.cases.flat_map(case => {
    in_case = rulings_by_case.get(case) else return List<Share>()
    all_printed(notice, in_case, histories, rules)
  })

  // The longest go first, since one case's ruling may be a part of another's.
  var left = notice.wording
  for share in printed.sorted_by(each => -histories[each.ruling].ruling.wording.word_count()) {
    left = left.without_copies(histories[share.ruling].ruling.wording)
  }

  // A close match has no clear bounds, so it accounts for as many copies as its ruling has.
  close = printed.filter(share => share.bearing.percent != 100)
  phrases.any(phrase => {
    copies = left.copies_of(phrase, notice.sure_words)
    copies > 0
      and close.all(share => copies > histories[share.ruling].ruling.wording.copies_of(phrase))
  })
}

// The rulings that a notice's own words print. It's shared out as if none of them had appeared, so
// that those already published aren't passed over.
fn all_printed(notice: Notice, in_case: [Size], histories: [History], rules: Rules) -> List<Share> {
  candidates = in_case.filter(at => histories[at].can_match(notice))
  blank = candidates.map(at => History(histories[at].ruling))
  positions = List.filled_by(blank.size, at => Size(at))
  var shares = share_out(notice, positions, blank, rules)

  // A better copy in the next notice mustn't hide one of this notice's own.
  if notice.sure_words is some(count) {
    own_part = Notice { ..notice, wording: notice.wording.split_at(count).0, sure_words: none }
    shares += share_out(own_part, positions, blank, rules)
  }

  shares
    .filter(share => share.bearing.doubt != :late_wording)
    .map(share => Share { ..share, ruling: candidates[share.ruling] })
}

// What a withdrawal does for the rulings of one case, given the `usual` shares of such a notice.
fn withdraw(
  notice: Notice,
  usual: [Share],
  in_case: [Size],
  histories: [History],
  rules: Rules,
) -> List<Share> {
  // It only adds doubts, and publishes no ruling but one that voids a publication itself.
  claim every share in result {
    usual.has(share)
      or share.bearing.doubt == :withdrawn
        and in_case.has(share.ruling)
        and share.ruling < histories.size
        and histories[share.ruling].can_match(notice)
  }

  claim every share in result {
    if share.bearing.doubt is none
        and in_case.has(share.ruling)
        and share.ruling < histories.size
        and histories[share.ruling].can_match(notice) {
      histories[share.ruling].ruling.wording.has(voiding_phrase)
    }
  }

  claim every share in usual { has_share(result, share.ruling) }

  printed = all_printed(notice, in_case, histories, rules)

  // The ruling that orders it is paired as usual. One that's published, and only resembles it, may
  // be the very one that it withdraws.
  orders = printed.filter(share => {
    histories[share.ruling].ruling.wording.has(voiding_phrase)
      and (share.bearing.has_enough_wording(rules) or has_share(usual, share.ruling))
  })

  others = in_case.filter(at => histories[at].can_match(notice) and not has_share(orders, at))
  names_any = others.any(at => {
    has_share(printed, at) or histories[at].matches.any(found => {
      found.bearing.doubt != :late_wording and is_on(found.notice, notice.sure_dates)
    })
  })

  // The last condition makes sure that it publishes none of the others.
  sent = others.filter(at => {
    has_share(printed, at)
      or has_notice_on(histories[at], notice.dates)
      or not names_any and not histories[at].matches.is_empty()
      or usual.any(share => share.ruling == at and share.bearing.doubt is none)
  })

  usual.filter(share => not sent.has(share.ruling)) + sent.map(ruling => {
    percent = printed.first_where(share => share.ruling == ruling)?.bearing.percent
    Share { ruling, bearing: Bearing(percent, :withdrawn) }
  })
}
