// The facts about a made-up court, and the list and gazette that it would write.
import ./rules { Rules }
import ./samples { Width, wrapped }

pub table Case | number: Str                 | party: Str   | sealed: Str {
  open         | "1000001-51.2026.8.26.0100" | "Rui Melo"   | "não"
  secret       | "1000002-36.2026.8.26.0100" | "Zoé Sigilo" | "sim"
}

pub fn Case.other(self) -> Case {
  if self is :open { :secret } else { :open }
}

// The last has all of the first's words in it.
pub table Order | verb: Str | text: Str {
  grant         | "Defiro"  | "Defiro a tutela de urgência pedida na inicial."
  hearing       | "Designo" | "Designo audiência de conciliação, e intimem-se as partes."
  voiding       | "Torno"   | "Torno sem efeito a publicação retro, por erro da serventia."
  longer        | "Defiro"  | "Defiro a tutela de urgência pedida na inicial. Cite-se logo o réu."
}

pub type Day = Int where 5 <= it <= 10  // Thursday to Tuesday
pub data Lawyers { ana: Bool, eva: Bool }
pub data Issued { case: Case, order: Order, day: Day, lawyers: Lawyers }

// A correction may give the day of the notice that it corrects. An erratum takes back an order's
// verb, or else only a name. A remark is a correction that prints nothing, and a withdrawal may
// quote an order.
pub type Content =
  | original(Order)
  | republication(Order, Day?)
  | erratum(Order?, Day?)
  | remark(Day?)
  | withdrawal(Order?, Day?, is_correction: Bool)

pub type Arrangement = lawyers_last | lawyers_first | bracketed

pub data Printed {
  case: Case,
  is_joint: Bool,
  cites_other: Bool,
  content: Content,
  day: Day,
  lawyers: Lawyers,
  arrangement: Arrangement,
}

pub fn Printed.is_correction(self) -> Bool {
  @content is not :original(_) | :withdrawal(_, _, false)
}

pub fn Printed.is_withdrawal(self) -> Bool {
  @content is :withdrawal(_, _, _) or @order() == :voiding
}

pub fn Printed.order(self) -> Order? {
  match @content {
    :original(order) | :republication(order, _) => order
    :withdrawal(quoted, _, _) => quoted
    :erratum(_, _) | :remark(_) => none
  }
}

pub fn Printed.given_day(self) -> Day? {
  match @content {
    :original(_) => none
    :republication(_, day) | :erratum(_, day) | :remark(day) | :withdrawal(_, day, _) => day
  }
}

pub fn Lawyers.as_listed(self) -> Text {
  "{if @ana { "1234/SP" } else { "" }} {if @eva { "1234-A/SP" } else { "" }}"
}

pub fn list_text(rulings: [Issued]) -> Text {
  var list = "id;processo;data;advogados;texto;segredo;partes\n"
  for id, Issued { case, order, day, lawyers } in rulings {
    list.add("{id};{case.number};{day}/3/2026;{lawyers.as_listed()};")
    list.add("{order.text};{case.sealed};{case.party}\n")
  }

  list
}

fn Printed.words(self) -> Text {
  date = if @given_day() is some(day) { "Edição de {day} de março de 2026. " } else { "" }
  words: Text = match @content {
    :original(order) | :republication(order, _) => order.text
    :erratum(order, _) => "Onde se lê {order?.verb else "Lina"}, leia-se Lima."
    :remark(_) => "Saiu com erro."
    :withdrawal(quoted, _, true) => "Sem efeito. {quoted?.text else ""}"
    :withdrawal(quoted, _, false) => "Fica SEM EFEITO a publicacao. {quoted?.text else ""}"
  }

  citation = if @cites_other { " Como no Processo {@case.other().number} - Rel. Lima." } else { "" }
  "Vistos. {date}{words}{citation}"
}

// How a court heads its notices. All but the first need forms.
pub type Style = usual | labour | federal | national | lawyers_in_heading

pub fn Style.add_to(self, rules: Rules) -> Rules {
  match self {
    :usual => rules
    :labour => Rules { ..rules, heading_forms: [`Processo Nº {class}-{case}`] }
    :federal => Rules { ..rules, heading_forms: [`{class} Nº {case} /`] }
    :national => Rules {
      ..rules,
      heading_forms: [`Feito {case} Órgão:`],
      inner_headings: [`Autos: {case} -`],
    }
    :lawyers_in_heading => Rules { ..rules, heading_forms: [`ADV: {lawyers} - Processo {case}`] }
  }
}

// Whether the lawyers are at the end of a notice that should have them in its heading.
pub fn Printed.misplaces_lawyers(self, style: Style) -> Bool {
  style is :lawyers_in_heading and @arrangement is :lawyers_last
}

// A line always ends at "|".
fn Printed.text(self, style: Style) -> Text {
  title = if @is_correction() { "REPUBLICAÇÃO - " } else { "" }
  cases = @case.number + if @is_joint { " e {@case.other().number}" } else { "" }
  ana = if @lawyers.ana { " ANA (OAB 1234/SP)," } else { "" }
  eva = if @lawyers.eva { " EVA (OAB/SP nº 1.234-A)" } else { "" }
  related = if @cites_other { " (digital) (apensado ao {@case.other().number})" } else { "" }
  heading: Text = match style {
    :usual => match @arrangement {
      :lawyers_last => "Processo {cases} -"
      :lawyers_first => "Processo nº {cases} -"
      :bracketed => "Proc. {cases} -"
    }
    :labour => "Processo Nº ATOrd-{cases} -"
    :federal => "AGRAVO(7) Nº {cases} /"
    :national => "Feito {cases} Órgão:"
    :lawyers_in_heading if @misplaces_lawyers(style) => "ADV: - Processo {cases}{related} -"
    :lawyers_in_heading => "ADV:{ana}{eva} - Processo {cases}{related} -"
  }

  inner = if style is :national { "|Autos: {@case.number} - " } else { "" }
  label = if style is :lawyers_in_heading { "Advs" } else { "ADV" }
  match @arrangement {
    :lawyers_last => "{title}{heading} {@case.party} - {inner}{@words()} - {label}:{ana}{eva}"
    _ if style is :lawyers_in_heading => "{title}{heading} {@case.party} - {@words()}"
    :lawyers_first => "{heading} {@case.party}. Advogados:{ana}{eva}. {inner}{title}{@words()}"
    :bracketed => "{heading} {title}{@case.party} (Adv(s).{ana}{eva} {inner}Despacho: {@words()}"
  }
}

pub table LineEnd | text: Str {
  unix            | "\n"
  windows         | "\r\n"
  page            | "\n\u{c}Disponibilização: DAY/03/2026\n"
}

pub data Typesetting { width: Width, line_end: LineEnd, breaks_at_hyphens: Bool }

pub fn edition_text(
  day: Day,
  printed: [Printed],
  setting: Typesetting,
  style: Style = :usual,
) -> Text {
  var body = ""
  for notice in printed {
    if notice.day != day { continue }
    for lines in notice.text(style).split('|') { body.add(wrapped(lines, setting.width)) }
  }

  if setting.breaks_at_hyphens { body = body.replace("-", "-\n") }
  line_end = setting.line_end.text.replace("DAY", "{day}")
  "Disponibilização: {day}/03/2026\n{body.replace("\n", line_end)}"
}
