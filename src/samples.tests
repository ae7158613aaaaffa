// Values that several modules' tests share.
import time { Date }
import ./case_number { CaseNumber }
import ./docket { Ruling }
import ./gazette { Notice }
import ./registration
import ./rules { Rules }
import ./secrecy { Identity }
import ./wording { Wording }

// A day in March 2026, which began on a Sunday.
pub fn march(day: Int) -> Date { Date.of(2026, 3, day) else panic("March has no such day") }

pub fn april(day: Int) -> Date { Date.of(2026, 4, day) else panic("April has no such day") }

pub const case_a = "1000001-51.2026.8.26.0100"
pub const case_b = "1000002-36.2026.8.26.0100"
pub const case_c = "1000003-21.2026.8.26.0100"
pub const case_d = "1000004-06.2026.8.26.0100"

pub const grant = "Defiro o pedido de tutela de urgência."
pub const reply = "Manifeste-se a parte autora sobre a contestação em quinze dias."
pub const summons = "Cite-se o réu."

pub fn cases(texts: [Str]) -> List<CaseNumber> {
  texts.map(text => case_number.parse(text) else panic("that isn't a case number"))
}

pub fn ruling(day: Int, text: Str, lawyers: Str = "1/SP", case: Str = case_a) -> Ruling {
  Ruling {
    identity: Identity("1", "", false, text),
    line: 2,
    case: cases([case])[0],
    issued: march(day),
    lawyers: registration.parse_list(lawyers) else panic("those aren't registrations"),
    wording: Wording.of(text),
  }
}

// The notices in a run of editions, each given as its day in March and its text.
pub fn notices(editions: [(Int, Text)], rules: Rules = Rules {}) -> List<Notice> {
  var all = List<Notice>()
  for (day, body) in editions {
    text = "Disponibilização: {day}/03/2026\n{body}"
    _ = gazette.read("{day}.txt", text, rules, notice => all.push(notice))
  }

  all
}

// The notices in the edition of Friday 6 March.
pub fn notices_in(text: Str, rules: Rules = Rules {}) -> List<Notice> {
  notices([(6, text)], rules)
}

pub type Width = Int where 1 <= it <= 100

pub fn wrapped(text: Str, width: Width) -> Text {
  var out = "", column = 0
  for word in text.words() {
    if column >= width {
      out.push('\n')
      column = 0
    }

    out.add("{word} ")
    column += word.size + 1
  }

  out + "\n"
}
