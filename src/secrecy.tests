import ./samples { case_a, case_b, ruling }

fn listed(case: Str, id: Str, parties: Str, is_sealed: Bool) -> Ruling {
  Ruling {
    ..ruling(2, "Cite-se.", case: case),
    identity: Identity(id, parties, is_sealed, "Cite-se."),
  }
}

fn captions(rulings: [Ruling]) -> List<Caption> {
  seal = Seal.of(rulings)
  rulings.map(each => seal.caption(each))
}

test "one sealed ruling seals its case, and no other" {
  expect captions([
    listed(case_a, "2026/7", "Ana Lima", false),
    listed(case_a, "ana-8", "", true),
    listed(case_b, "s-9", " Rui Melo ;; Eva Sá", false),
  ])
    == [
      Caption { id: "2026/7", parties: none, is_sealed: true },
      Caption { id: none, parties: none, is_sealed: true },
      Caption { id: "s-9", parties: "Rui Melo; Eva Sá", is_sealed: false },
    ]
}

test "a sealed name is left out of open cases too, however it's written" {
  sealed = each(
    "João Lima",
    "Eva Sá; JOAO LIMA",
    "Autor: João Lima (menor)",
    "Eva Sá x João Lima",
    "João Lima – menor",
    "João Lima [incapaz]",
    "João Lima “Jota”",
    "Espólio de João Lima",
    "Eva Sá representada por João Lima",
    "Réu João Lima",
  )
  open = each("João Lima", "Espólio de JOAO  LIMA", "joao_lima2", "JoãoLima")
  expect captions([
    listed(case_a, "1", sealed, true),
    listed(case_b, open, "{open}; João Melo", false),
  ])[1] == Caption { id: none, parties: "João Melo", is_sealed: false }
}

test "a sealed name is left out though it has a title, or runs into other words" {
  rulings = [
    listed(case_a, "1", "Sra. Ana Lima & Rui Lima", true),
    listed(case_b, "despachoAnaLima", "Ana Lima; Rui Lima", false),
  ]
  expect captions(rulings)[1] == Caption { id: none, parties: none, is_sealed: false }
  expect Seal.of(rulings).file_name(FileName("intimaçãoRuiLima.txt")) is none
}

test "a name is no open case's party, whatever stands beside it in a sealed entry" (
  left: Text,
  right: Text,
) {
  open = each("Ana Lima", "ANA LIMA (autora)", "Espólio de Ana Lima")
  padding = "z".repeat(left.size + right.size)  // It makes a word too long to be drawn.
  stranger = "M{padding}ariana Lima{padding}"
  expect captions([
    listed(case_a, "1", "{left} Ana Lima {right}", true),
    listed(case_b, open, "{open}; {stranger}", false),
  ])[1] == Caption { id: none, parties: stranger, is_sealed: false }
}

test "a sealed party of one word is left out of a longer name" {
  rulings = [
    listed(case_a, "1", "Mariana; Ana Lima", true),
    listed(case_b, "2", "Mariana Reis", false),
  ]
  expect captions(rulings)[1].parties is none
}

test "a file's name is left out, whatever sets a sealed name off in it" {
  seal = Seal.of([listed(case_a, "1", "Álvaro Sá", true)])
  joint = each("", " ", "_", "-", ".", "/", "2", "%20")
  words = [each("", "intimação", "DJE"), "Álvaro", "Sá", each("", "Cópia", "DJE")]
  expect seal.file_name(FileName(words.join(joint))) is none
  expect seal.file_name(FileName("Álvaro{joint}Santos")) is not none
}

test "a sealed name may have one word, or be in another script" {
  (sealed, open) = each(
    ("Ré: Petrobras", "PETROBRAS"),
    ("Petrobras (ré)", "Petrobras"),
    ("李明", "李明公司"),
    ("Иван Петров", "ИВАН ПЕТРОВ"),
    ("Νίκος Παππάς", "ΝΙΚΟΣ ΠΑΠΠΑΣ"),
  )
  expect captions([
    listed(case_a, "1", sealed, true),
    listed(case_b, open, "{open}; 王芳; Ré: Eva Sá", false),
  ])[1] == Caption { id: none, parties: "王芳; Ré: Eva Sá", is_sealed: false }
}

test "a sealed name isn't put together from an open case's parties" {
  rulings = [listed(case_a, "1", "João Lima", true), listed(case_b, "2", "João\nLima", false)]
  expect captions(rulings)[1] == Caption { id: "2", parties: none, is_sealed: false }
}

test "the list's text can't add a line to the report, or control the terminal" {
  expect captions([listed(case_a, "1\n2", "Eva\u{1b}Sá", false)])
    == [Caption { id: "1\u{fffd}2", parties: "Eva\u{fffd}Sá", is_sealed: false }]
}

// The excerpt of an open case's text, in a list where another case has these sealed parties.
fn excerpt_beside(sealed: Str, text: Str) -> Text? {
  open = ruling(2, text, case: case_b)
  Seal.of([listed(case_a, "1", sealed, true), open]).excerpt(open)
}

test "a sealed case has no excerpt, whichever row seals it and whoever it lists" {
  rulings = [listed(case_a, "1", each("", "Ana Lima"), true), ruling(2, "Ouça-se a menor Bia.")]
  expect rulings.all(each => Seal.of(rulings).excerpt(each) is none)
}

test "an excerpt is left out if a sealed name begins in it, wherever it ends" {
  (sealed, name) = each(
    ("João Lima", "João Lima"),
    ("João Lima", "JOAO\nLIMA,"),
    ("João Lima", "joão\u{a0}li-\nma"),
    ("João Lima", "João\u{1b}Lima"),
    ("Autor: João da Silva Lima (menor)", "João da Silva Lima"),
    ("Espólio de João Lima", "João Lima"),
    ("João Lima brasileiro casado", "João Lima"),
    ("João Lima da Silva", "João Lima"),
    ("Maria João da Silva", "João da Silva"),
    ("J. P. Lima", "J. P. Lima"),
    ("Petrobras", "PETROBRAS"),
    ("Иван Петров", "ИВАН ПЕТРОВ"),
  )
  before = each(0..=13)
  excerpt = excerpt_beside(sealed, "{"ouça ".repeat(before)}{name} amanhã")
  expect excerpt == if before < 12 { none } else { "{"ouça ".repeat(12)}[...]" }
}

test "an excerpt may share a word with a sealed name, and the words around one" {
  text = each(
    "Intime-se Ana Souza.",
    "Intime-se Rui da Silva hoje.",
    "Intime-se Mariana Limas.",
    "Cite-se o espólio de Rui Melo, representado por Eva.",
  )
  expect excerpt_beside("Espólio de Ana Lima da Silva representado por Ivo Reis", text) == text
}

test "an excerpt shows a control character as a party's name does" {
  text = "Eva{each("\u{0}", "\u{1b}", "\u{1c}", "\u{7f}", "\u{9b}", "\u{202e}")}Sá"
  expect excerpt_beside("", text) == "Eva\u{fffd}Sá"
  expect captions([listed(case_a, "1", text, false)])[0].parties == "Eva\u{fffd}Sá"
}

// Whether a text is shown as an open case's id, party and excerpt, and as a file's name.
fn shown_beside(sealed: Str, text: Str) -> List<Bool> {
  open = Ruling {
    ..ruling(2, "Cite-se.", case: case_b),
    identity: Identity(text, text, false, text),
  }

  seal = Seal.of([listed(case_a, "1", sealed, true), open])
  caption = seal.caption(open)
  [caption.id, caption.parties, seal.excerpt(open), seal.file_name(FileName(text))].map(
    shown => shown is not none
  )
}

const nowhere = [false, false, false, false]
const everywhere = [true, true, true, true]

table Link | text: Str {
  absent   | " "
  de       | " de "
  da       | " da "
  do       | " DO "
  das      | " das "
  dos      | " Dos "
}

// The words of a name, with whatever links are drawn between them.
fn linked(words: [Str], drawn: [Link]) -> Text {
  var name = "{words[0]}"
  for at, word in words[1..] { name.add("{(drawn.get(at) else :absent).text}{word}") }
  name
}

type Neighbor = apelante | tia | curadora | menor | por | e | x | ltda

fn among(name: Str, neighbors: (List<Neighbor>, List<Neighbor>)) -> Text {
  (left, right) = neighbors
  "{left.map(word => word.name).join(" ")} {name} {right.map(word => word.name).join(" ")}".trim()
}

test "three words in a row of a sealed name are shown nowhere, whatever is around or between them" (
  listed_links: List<Link>,
  shown_links: List<Link>,
  in_entry: (List<Neighbor>, List<Neighbor>),
  in_text: (List<Neighbor>, List<Neighbor>),
) {
  name = each(
    ["Clara", "Nunes", "Prado", "Sá", "Reis"],
    ["Clara", "N.", "P.", "S.", "Reis"],
    ["Анна", "Мария", "Ивановна", "Петрова", "Ким"],
  )
  start = each(0..3)
  text = among(linked(name[start..start + 3], shown_links), (in_text.0.first_items(5), in_text.1))
  expect shown_beside(among(linked(name, listed_links), in_entry), text) == nowhere
}

test "three words of a sealed name are shown nowhere if run together, with its links or none" (
  links: List<Link>,
) {
  name = linked(["Lia", "Torres", "Reis"], links)
  text = each(name, "Lia Torres Reis").replace(" ", "").lower_ascii()
  expect shown_beside("Davi, criado pela tia {name} Melo", "dje-{text}.txt") == nowhere
}

test "a name is the same with any links or none, and they aren't among its three words" (
  listed_links: List<Link>,
  shown_links: List<Link>,
) {
  sealed = linked(["Maria", "Silva"], listed_links)
  expect shown_beside(sealed, "Ouça {linked(["Maria", "Silva"], shown_links)} hoje") == nowhere
  expect shown_beside(sealed, linked(["Eva", "Silva"], listed_links)) == everywhere

  // Two words are enough to leave out an excerpt.
  longer = linked(["Clara", "Nunes", "Prado"], listed_links)
  expect shown_beside(longer, linked(["Eva", "Nunes", "Prado"], shown_links))
    == [true, true, false, true]
}

test "a role sets off a name of two words" {
  role = each(
    "Mãe",
    "Pai",
    "Apelante",
    "Apelado",
    "Apelada",
    "Agravante",
    "Agravado",
    "Agravada",
    "Recorrente",
    "Recorrido",
    "Recorrida",
    "Reclamante",
    "Reclamado",
    "Reclamada",
    "Embargante",
    "Embargado",
    "Embargada",
  )
  sealed = each("{role} Ivo Rocha", "Ivo Rocha {role}", "{role} dos Ivo da Rocha")
  expect shown_beside(sealed, "Ivo Rocha ME") == nowhere
  expect shown_beside(sealed, "{role} Ivo Melo") == everywhere
}

test "less than three words of a sealed name hide no stranger" {
  (sealed, open) = each(("De Paula", "Paula Reis"), ("A. N. A. P.", "Ana Reis"))
  expect shown_beside(sealed, open) == everywhere
  expect shown_beside("Иван Петров", "Мария Сидорова") == [true, true, false, true]
}

test "three words that are mostly roles leave out a party, but not an excerpt" {
  expect shown_beside("Davi, menor representado por sua mãe Lia", "Ivo representado por sua mãe")
    == [false, false, true, false]
}
