// How the claims on `pair` are carried through its helpers.
part of pairing

spec fn are_positions_of(positions: [Size], case: CaseNumber, rulings: [Ruling]) -> Bool {
  (every at in positions { at < rulings.size and rulings[at].case == case })
    and every at, ruling in rulings {
      if ruling.case == case {
        any position in positions { position == at }
      }
    }
}

spec fn are_heeded(
  notices: [Notice],
  positions: [Size],
  histories: [History],
  rulings: [Ruling],
  rules: Rules,
) -> Bool {
  every at in positions {
    at < notices.size and is_heeded(notices[at], notices[at].cases, histories, rulings, rules)
  }
}

spec fn Share.is_exact(self) -> Bool { @bearing.percent == 100 and @bearing.doubt is none }

spec fn Bid.is_exact(self) -> Bool { @fit.found == @fit.total and not @is_late and not @goes_on }

// Whether an erratum amends a match that's sure and word for word.
spec fn amends_exact_match(notice: Notice, history: History) -> Bool {
  notice.kind == :erratum
    and history.matches.last() is some(last)
    and last.bearing.percent == 100
    and last.bearing.doubt is none
}

spec fn is_printed(text: Wording, limit: Size?, histories: [History], at: Size) -> Bool {
  at < histories.size and text.prints(histories[at].ruling.wording, limit)
}

// A notice, and the rulings of one case that compete for its words.
data Contest { notice: read Notice, in_case: [Size], histories: [History], rules: read Rules }

// The same as is_notice_of, among those rulings.
spec fn Contest.wins(self, owner: Size) -> Bool {
  @rules.complete_percent == 100
    and owner < @histories.size
    and @histories[owner].can_match(@notice)
    and @notice.wording.has(@histories[owner].ruling.wording)
    and every at in @in_case {
      if at != owner and at < @histories.size and @histories[at].can_match(@notice) {
        @histories[at].ruling.wording.fit_in(@notice.wording).score()
          < @histories[owner].ruling.wording.word_count()
      }
    }
}

// Whether the notice prints this ruling, apart from any other that wins it.
spec fn Contest.may_publish(self, at: Size) -> Bool {
  is_printed(@notice.wording, @notice.sure_words, @histories, at) and every owner in @in_case {
    if owner != at and @wins(owner) {
      @notice.wording.prints_apart(
        @histories[at].ruling.wording,
        @notice.sure_words,
        @histories[owner].ruling.wording,
      )
    }
  }
}

spec fn Contest.are_fair(self, shares: [Share]) -> Bool {
  every share in shares {
    @in_case.has(share.ruling)
      and (share.bearing.doubt != :late_wording or @notice.sure_words is not none)
      and if share.is_exact() { @may_publish(share.ruling) }
  }
}

spec fn Contest.are_bids_on(self, left: Wording, bids: [Bid]) -> Bool {
  left.is_left_of(@notice.wording) and every bid in bids {
    @in_case.has(bid.ruling)
      and (not bid.is_late or @notice.sure_words is not none)
      and if bid.is_exact() { is_printed(left, @notice.sure_words, @histories, bid.ruling) }
  }
}

spec fn Contest.winner_leads(self, bids: [Bid]) -> Bool {
  every owner in @in_case {
    if @wins(owner) {
      outbids_all(owner, @histories[owner].ruling.wording.word_count(), bids)
    }
  }
}

spec fn Contest.serves_winner(self, shares: [Share]) -> Bool {
  every owner in @in_case {
    if @wins(owner) {
      (any share in shares { share.ruling == owner })
        or @notice.kind == :original and not @histories[owner].matches.is_empty()
    }
  }
}

spec fn outbids_all(owner: Size, total: Int, bids: [Bid]) -> Bool {
  (any bid in bids { bid.ruling == owner }) and every bid in bids {
    if bid.ruling == owner {
      bid.fit.found == total and bid.fit.total == total
    } else {
      bid.fit.score() < total
    }
  }
}

spec fn Contest.winner_is_gone(self, left: Wording) -> Bool {
  every owner in @in_case {
    if @wins(owner) {
      left.is_rid_of(@histories[owner].ruling.wording, @notice.wording)
    }
  }
}

// Nothing ties with the winner while it leads, and nothing can use its words once they're gone.
proof fn top_bids_may_publish(contest: Contest, left: Wording, bids: [Bid], best: Bid) {
  require contest.are_bids_on(left, bids)
  require contest.winner_leads(bids) or contest.winner_is_gone(left)
  require every bid in bids { bid.fit.score() <= best.fit.score() }
  claim every bid in bids {
    if bid.is_exact() and bid.fit.score() == best.fit.score() { contest.may_publish(bid.ruling) }
  }

  prove every bid in bids {
    if bid.is_exact() and bid.fit.score() == best.fit.score() { contest.may_publish(bid.ruling) }
  } by {
    spec notice = contest.notice
    spec words = contest.histories[bid.ruling].ruling.wording
    prove every owner in contest.in_case {
      if contest.winner_is_gone(left) and contest.wins(owner) {
        notice.wording.prints_apart(
          words,
          notice.sure_words,
          contest.histories[owner].ruling.wording,
        )
      }
    } by {
      spec other = contest.histories[owner].ruling.wording
      leftovers_print_apart(left, notice.wording, words, notice.sure_words, other)
    }
  }
}

// While the winner leads, it's the only rival.
proof fn winner_is_served(
  contest: Contest,
  bids: [Bid],
  best: Bid,
  rivals: [Bid],
  settled: [Share],
) {
  require contest.winner_leads(bids), rivals.has(best)
  require every bid in bids { bid.fit.score() <= best.fit.score() }
  require every bid in rivals { bids.has(bid) and bid.fit.score() == best.fit.score() }
  require every share in settled {
    any bid in rivals { bid.ruling == share.ruling }
  }

  require if settled.is_empty() {
    contest.notice.kind == :original
      and best.ruling < contest.histories.size
      and not contest.histories[best.ruling].matches.is_empty()
  }

  claim contest.serves_winner(settled)
}
