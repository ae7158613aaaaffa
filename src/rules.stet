// The rules that a court supplies. README.md describes each one.
import json { Json }
import time { Date }
import ./calendar { Calendar, Period }
import ./forms
import ./phrases
import ./plain

type Days = Int where 0 <= it <= 365
type Threshold = Int where 1 <= it <= 100
type Phrase = Text where not phrases.keys_of(it).is_empty(), "must have a word in it"

type Braced = Text
  where forms.pieces_of(it) is not none,
    "has a lone brace, or an unknown or repeated word in braces"

type FormText = Braced where it.contains(`{case}`), "must have \{case} in it"

type HeadingForm = FormText
  where not forms.has_misplaced_lawyers(it), "can't begin with \{lawyers}, or have it after \{case}"

type InnerForm = FormText where not it.contains(`{lawyers}`), "can't have \{lawyers} in it"
type Capital = Text where it.size == 1 and it[0] is 'A'..='Z', "must be one capital, from A to Z"

pub data Rules {
  holidays: List<Date> = [],
  recesses: List<Period> = [],
  publication_lag: Days = 1,  // Law 11.419 of 2006, article 4
  days_to_publish: Days = 5,
  date_labels: List<Phrase> = ["Disponibilização", "Data de disponibilização"],
  ignored_lines: List<Phrase> = [],
  headings: List<Phrase> = ["Processo", "Processos", "Proc.", "Autos"],
  heading_forms: List<HeadingForm> = [],
  inner_headings: List<InnerForm> = [],
  correction_titles: List<Phrase> = ["Republicação", "Retificação", "Errata"],
  correction_notes: List<Phrase> = ["Republicado por", "Republicada por", "Republicação por"],
  withdrawal_phrases: List<Phrase> = [
    "sem efeito", "onde se lia", "onde consta", "onde constou", "passa a constar",
  ],
  plain_letters: List<Capital> = [],
  correction_restarts: Bool = true,
  match_percent: Threshold = 70,
  complete_percent: Threshold = 100,
} where match_percent <= complete_percent, "match_percent is above complete_percent"

pub Rules is Json

// Whether only the lawyers in a notice's heading count for it.
pub fn Rules.has_lawyers_in_headings(self) -> Bool {
  @heading_forms.any(form => form.contains(`{lawyers}`))
}

pub fn Rules.has_in_a_form(self, marks: Str) -> Bool {
  not marks.is_blank()
    and (@heading_forms.any(form => plain.to_ascii(form).contains(marks.trim()))
      or @inner_headings.any(form => plain.to_ascii(form).contains(marks.trim())))
}

pub fn Rules.calendar(self) -> Calendar { Calendar { holidays: @holidays, recesses: @recesses } }

// The claims have their own copy, so that they'd notice if the code's left something out.
pub spec fn Rules.closed_days(self) -> Calendar {
  Calendar { holidays: @holidays, recesses: @recesses }
}

pub spec fn Rules.counts_as_published(self, available: Date, day: Date) -> Bool {
  @closed_days().counts_to(available, @publication_lag, day)
}

pub spec fn Rules.has_run_out(self, issued: Date, today: Date) -> Bool {
  @closed_days().have_passed(issued, @days_to_publish, today)
}

// The day on which an edition counts as published, or none if the dates run out.
pub fn Rules.publication_date(self, available: Date) -> Date? {
  @calendar().add_business_days(available, @publication_lag)
}

// Whether a ruling should have appeared by the edition of this day.
pub fn Rules.is_due(self, issued: Date, latest_edition: Date) -> Bool {
  @calendar().is_time_up(issued, @days_to_publish, latest_edition)
}
