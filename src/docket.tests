import ./samples { case_a, cases, march }

const header = "sealed,parties,id,case,issued,lawyers,text\n"

fn complaint(text: Str) -> Text {
  _ = read(text) catch problem { return "{problem}" }
  "none"
}

test "a list may be in English or Portuguese, with any other columns" {
  (words, text) = each(
    (
      "Vistos.\nCite-se.",
      "{header}no,,7,{case_a},2026-03-02,OAB/SP 1; 2/RJ,\"Vistos.\nCite-se.\"\n",
    ),
    (
      "Vistos. Cite-se.",
      "Segredo;Partes;Texto;Juiz;ID;Processo;Data;Advogados\r\nNÃO;;Vistos. Cite-se.;Eva; 7 ;{case_a};2/3/2026;OAB/SP nº 1, RJ 2\r\n;;;;;;;\r\n",
    ),
  )
  [ruling] = read(text) else panic("one")
  expect (ruling.identity, ruling.line, ruling.issued)
    == (Identity("7", "", false, words), 2, march(2))
  expect [ruling.case] == cases([case_a])
  expect ruling.lawyers == registration.parse_list("1/SP 2/RJ")
  expect ruling.wording.has(Wording.of("vistos cite-se"))
}

test "the lines of a ruling in quotes don't change the list's separator" {
  words = each(
    "Item0 \t a\r\n\r\nb \t –\r\n\r\nc \t réu\r\n\r\nCITE-se, \t –",
    "Determino: a) cite-se;\nb) intime-se;\nc) oficie-se;\nd) anote-se; e arquive-se.",
    "Cite-se, já\nIntime-se, já\nOficie-se, já\nAnote-se, já",
  )
  list = "{header}no,,7,{case_a},2026-03-02,,WORDS\n".replace(",", each(",", ";"))
  expect read(list.replace("WORDS", "\"{words}\"")).map(ruling => ruling.identity)
    == [Identity("7", "", false, words)]
}

test "a mistake in the list is refused, with its line and column" {
  expect read("") fails :missing_column(:id)
  expect read("id,case,issued,text\n") fails :missing_column(:lawyers)
  expect read("{header}no,,,{case_a},2026-03-02,,Cite-se") fails :bad_cell(2, :id)
  expect read("{header}{each("", "talvez")},,7,{case_a},2026-03-02,,Cite-se") fails :bad_cell(
    2,
    :sealed,
  )
  expect read("{header}no,,7,123,2026-03-02,,Cite-se") fails :bad_cell(2, :case)
  expect read("{header}no,,7,{case_a},30/02/2026,,Cite-se") fails :bad_cell(2, :issued)
  expect read("{header}no,,7,{case_a},2026-03-02,123,Cite-se") fails :bad_cell(2, :lawyers)
  expect read("{header}no,,7,{case_a},2026-03-02,,...") fails :bad_cell(2, :text)
  expect read("{header}no,,7,{case_a}") fails :not_csv(_)
  expect read(header + "no,,7,{case_a},2026-03-02,,Cite-se\n".repeat(2)) fails :repeated_id(3, 2)
}

test "a complaint never quotes the list" {
  expect complaint("7,{case_a},Maria Sigilo") == "there's no column \"id\""
  expect complaint("{header}no,,7,{case_a},Maria Sigilo,,Cite-se")
    == "line 2: \"issued\" must be a date, like 05/03/2026 or 2026-03-05"
}
