// One ruling's notices, and which of them stands.
import time { Date }
import ./docket { Ruling }
import ./gazette { Notice, voiding_phrase }
import ./registration { Registration }
import ./rules { Rules }
import ./wording { Percent }

// Why a notice may not count for this ruling.
pub table Doubt | explanation: Str {
  same_wording  | "it fits another ruling in this case just as well"
  short_wording | "it prints another ruling, and this one's few words may be part of that"
  unsure_target | "it's a correction in this case, but doesn't print this ruling"
  altered       | "it's an erratum that takes back some of the ruling's own words"
  late_wording  | "its wording comes after a later case number, where the next notice may have begun"
  goes_on       | "its sentence goes on where the ruling's ends"
  withdrawn     | "it withdraws or changes a publication"
  amends_void   | "it withdraws or changes a publication"  // It's an erratum to what was withdrawn.
}

// Whether the notice may be about another ruling altogether.
table may_be_anothers(doubt: Doubt) -> Bool {
  :same_wording or :short_wording or :unsure_target or :late_wording => true
  :altered or :goes_on or :withdrawn or :amends_void                 => false
}

// How a notice bears on one ruling.
pub data Bearing {
  percent: Percent?,  // of the ruling's wording, or none if it neither prints nor carries over any
  doubt: Doubt?,
  is_surely_own: Bool,  // whether it's surely about this ruling, even if it may not count for it
}

pub fn Bearing.new(percent: Percent?, doubt: Doubt?) -> Bearing {
  Bearing { percent, doubt, is_surely_own: not (doubt is some(reason) and may_be_anothers(reason)) }
}

// Whether it has as much of the wording as the court asks for.
pub fn Bearing.has_enough_wording(self, rules: Rules) -> Bool {
  @percent is some(percent) and percent >= rules.complete_percent
}

pub data Match { notice: read Notice, bearing: Bearing }

fn Match.may_undo(self) -> Bool { @notice.is_correction() or @bearing.doubt == :withdrawn }

// Whether it's neither a correction, nor a withdrawal of this ruling.
spec fn Match.undoes_nothing(self) -> Bool {
  @notice.kind == :original and @bearing.doubt != :withdrawn
}

pub type History { pub readonly ruling: read Ruling, pub readonly matches: List<Match> = [] }
  // A notice never matches a ruling issued after it, or one whose case isn't in its heading.
  claim every found in @matches { @ruling.issued <= found.notice.edition.available }
  claim every found in @matches { found.notice.cases.has(@ruling.case) }

  // The matches are in the order in which they count.
  claim every at, found in @matches {
    every later in at..@matches.size { found.notice.is_no_later_than(@matches[later].notice) }
  }

  // A match is sure and word for word only if its notice prints the ruling, or amends one that
  // does.
  claim every found in @matches {
    is_backed(found.notice, found.bearing.percent, found.bearing.doubt, @ruling, @matches)
  }

  // A notice that voids a publication is a sure match only for a ruling that does so itself.
  claim every found in @matches {
    found.bearing.doubt is not none or may_stand_for(found.notice, @ruling)
  }

pub spec fn may_stand_for(notice: Notice, ruling: Ruling) -> Bool {
  not notice.voids_publication or ruling.wording.has(voiding_phrase)
}

// Whether a notice has the ruling word for word, beginning before any later case number, and not
// going straight on past its full stop.
pub spec fn prints(notice: Notice, ruling: Ruling) -> Bool {
  notice.wording.prints(ruling.wording, notice.sure_words)
}

pub spec fn is_backed(
  notice: Notice,
  percent: Percent?,
  doubt: Doubt?,
  ruling: Ruling,
  matches: [Match],
) -> Bool {
  percent != 100
    or doubt is not none
    or prints(notice, ruling)
    or notice.kind == :erratum and any amended in matches { prints(amended.notice, ruling) }
}

pub fn History.new(ruling: Ruling) -> History { History { ruling } }

pub fn History.can_match(self, notice: Notice) -> Bool {
  notice.cases.has(@ruling.case) and @ruling.issued <= notice.edition.available
}

pub spec fn History.ends_by(self, notice: Notice) -> Bool {
  every found in @matches { found.notice.is_no_later_than(notice) }
}

pub fn History.add(edit self, take found: Match) {
  proved require @can_match(found.notice)
  proved require @ends_by(found.notice)
  proved require is_backed(
    found.notice, found.bearing.percent, found.bearing.doubt, @ruling, @matches,
  )
  proved require found.bearing.doubt is not none or may_stand_for(found.notice, @ruling)

  @matches.push(found)
}

// Words that may be the next notice's don't count as an appearance.
pub fn History.has_surely_appeared(self) -> Bool {
  @matches.any(found => found.bearing.doubt != :late_wording)
}

pub fn History.missing_lawyers(self, notice: Notice) -> List<Registration> {
  @ruling.lawyers.filter(lawyer => not notice.lawyers.has(lawyer))
}

fn History.names_all_lawyers(self, notice: Notice) -> Bool {
  @ruling.lawyers.all(lawyer => notice.lawyers.has(lawyer))
}

fn History.is_complete(self, found: Match, rules: Rules) -> Bool {
  found.bearing.doubt is none
    and found.bearing.has_enough_wording(rules)
    and @names_all_lawyers(found.notice)
}

spec fn names_everyone(notice: Notice, ruling: Ruling) -> Bool {
  every required in ruling.lawyers {
    any named in notice.lawyers { named == required }
  }
}

// Whether a match is sure, has as much of the wording as the court asks for, and names every
// lawyer.
pub spec fn is_good(found: Match, ruling: Ruling, rules: Rules) -> Bool {
  found.bearing.doubt is none
    and found.bearing.percent is some(percent)
    and percent >= rules.complete_percent
    and names_everyone(found.notice, ruling)
}

// A case holds the position of the match that decides it.
pub type Outcome = stands(Size) | lacks_lawyers(Size) | unclear(Size) | unmatched

// How many of the matches, from the first on, a later correction or withdrawal replaced.
fn History.replaced_count(self) -> Size {
  @matches.find_last_where(found => found.may_undo()) else 0
}

pub data Replaced { notice: read Notice, is_sure: Bool }

// The notices that a later correction or withdrawal replaced, or may have. It's sure only if that
// one is surely about this ruling, and no doubt still keeps the ruling with a clerk.
pub fn History.replaced(self, outcome: Outcome) -> List<Replaced> {
  is_in_doubt = outcome is :unclear(at) and @matches[at].bearing.doubt is not none
  last_sure = @matches.find_last_where(found => found.may_undo() and found.bearing.is_surely_own)
  List.filled_by(@replaced_count(), at => Replaced {
    notice: @matches[at].notice,
    is_sure: not is_in_doubt and last_sure is some(undoing) and at < undoing,
  })
}

// Of the notices that weren't replaced, the first complete one stands. Printing it again changes
// nothing.
pub fn History.outcome(self, rules: Rules) -> Outcome {
  // The notice that stands names every required lawyer, and no correction or withdrawal came after
  // it.
  claim if result is :stands(at) {
    at < @matches.size
      and names_everyone(@matches[at].notice, @ruling)
      and every later in @matches[at + 1..] { later.undoes_nothing() }
  }

  // A notice that may not count never stands.
  claim if result is :stands(at) { is_good(@matches[at], @ruling, rules) }

  // A reprint never moves the date: a good notice gives way only to a correction or a withdrawal.
  claim every at, found in @matches {
    if is_good(found, @ruling, rules)
        and every later in @matches[at + 1..] { later.undoes_nothing() } {
      result is :stands(standing) and standing <= at
    }
  }

  // Nobody is asked to republish while a notice that names every lawyer is in force.
  claim if result is :lacks_lawyers(_) {
    every at, found in @matches {
      not names_everyone(found.notice, @ruling)
        or any later in @matches[at + 1..] { not later.undoes_nothing() }
    }
  }

  // A ruling whose latest notice is surely its own, word for word and with every lawyer, is
  // published.
  claim if @matches.last() is some(last)
      and last.bearing.doubt is none
      and last.bearing.percent == 100
      and names_everyone(last.notice, @ruling) {
    result is :stands(_)
  }

  claim (result is :unmatched) == @matches.is_empty()

  if @matches.is_empty() { return :unmatched }
  start = @replaced_count()
  for at in start..@matches.size {
    if @is_complete(@matches[at], rules) { return :stands(at) }
  }

  // A notice that may yet prove good goes to a clerk, before anyone orders another.
  for at in reverse start..@matches.size {
    found = @matches[at]
    may_name_all =
      @missing_lawyers(found.notice).all(lawyer => found.notice.unsure_lawyers.has(lawyer))
    if found.bearing.doubt is not none or may_name_all { return :unclear(at) }
  }

  :lacks_lawyers(@matches.size - 1)
}

// The date of publication, given the match that stands. Where corrections don't restart it, it's
// still never that of an incomplete notice, or of one that was withdrawn.
pub fn History.effective_date(self, standing: Size, rules: Rules) -> Date {
  require standing < @matches.size
  claim if rules.correction_restarts { result == @matches[standing].notice.edition.published }
  claim if names_everyone(@matches[standing].notice, @ruling) {
    any found in @matches {
      result == found.notice.edition.published and names_everyone(found.notice, @ruling)
    }
  }

  // It's the date of a notice that came after each of the ruling's withdrawals.
  claim if @outcome(rules) == :stands(standing) {
    any at, found in @matches {
      result == found.notice.edition.published and @is_unwithdrawn(at, @matches.size)
    }
  }

  // Without a restart, it's the date of the first complete notice since the last withdrawal.
  claim if not rules.correction_restarts {
    every at in 0..=standing {
      if is_good(@matches[at], @ruling, rules)
          and @is_unwithdrawn(at, standing)
          and every earlier in 0..at {
            not (is_good(@matches[earlier], @ruling, rules) and @is_unwithdrawn(earlier, standing))
          } {
        result == @matches[at].notice.edition.published
      }
    }
  }

  if rules.correction_restarts { return @matches[standing].notice.edition.published }
  start = @matches[..standing].find_last_where(found => found.bearing.doubt == :withdrawn) else 0
  first_complete = @matches[start..standing].first_where(found => @is_complete(found, rules))
  (first_complete else @matches[standing]).notice.edition.published
}

// Whether no match from `start` up to `end` is a withdrawal that sent the ruling to a clerk.
pub spec fn History.is_unwithdrawn(self, start: Int, end: Int) -> Bool {
  every at, found in @matches {
    if start <= at < end { found.bearing.doubt != :withdrawn }
  }
}
