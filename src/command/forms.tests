// Courts whose headings are described by forms.
import server/scenarios { CommandResult }
import ../main { run_audit }
import ../samples { case_a, case_b, case_c, grant, reply }
import ./court { ana, ana_and_ivo, daily, lawyers_in_headings, list_of, row, two_parties }

test "a labour court's notices are read by their form" with scenarios {
  rules = `{"days_to_publish": 1, "heading_forms": ["Processo Nº {class}-{case}"]}`
  list = list_of([
    row("1000001-48.2026.5.03.0001", grant, ana_and_ivo),
    row("1000002-33.2026.5.03.0001", reply, ana_and_ivo, parties: "Eva Rocha"),
    row("1000003-18.2026.5.03.0001", reply, parties: "Caio Mota"),
  ])
  edition = """
    1ª Vara do Trabalho
    Processo Nº ATOrd-1000001-48.2026.5.03.0001
    RECLAMANTE RUI MELO
    ADVOGADO ANA LIMA(OAB: 111111/SP)
    RECLAMADO BANCO AZUL S.A.
    ADVOGADO IVO REIS(OAB: 22222/RJ)
    {grant} Assim já decidiu este juízo.
    Processo 1000003-18.2026.5.03.0001 - "{reply}"
    PROCESSO Nº CumSen-
    1000002-33.2026.5.03.0001
    RECLAMANTE EVA ROCHA
    ADVOGADO ANA LIMA(OAB: 111111/SP)
    {reply}
    """
  result = run_audit(list, daily([edition]), rules)
  expect result == CommandResult {
    exit_code: 1,
    stdout: """
      Checked 3 rulings against 1 edition (2026-03-03). Needing action: 2.

      Never published: needs publication (1)
        1000003-18.2026.5.03.0001, ruling 3, issued 2026-03-02
          Parties: Caio Mota
          No match: the notice of 2026-03-03 (2026-03-03.txt:3) only cites this case.

      Published incompletely: needs republication (1)
        1000002-33.2026.5.03.0001, ruling 2, issued 2026-03-02
          Parties: Eva Rocha
          See the notice of 2026-03-03 (2026-03-03.txt:10).
          It doesn't name OAB/RJ 22222.

      Published (1)
        1000001-48.2026.5.03.0001, ruling 1, issued 2026-03-02
          Parties: Rui Melo
          Effective 2026-03-04, by the notice of 2026-03-03 (2026-03-03.txt:3).

      """,
  }
}

test "a federal court's notices are read by their form" with scenarios {
  rules = `{"days_to_publish": 1, "heading_forms": ["{class} Nº {case} /"]}`
  list = list_of([
    row("1000001-68.2026.4.03.6100", grant, ana_and_ivo),
    row("1000002-53.2026.4.03.6100", reply, parties: "Eva Rocha"),
    row("1000003-38.2026.4.03.6100", reply, parties: "Caio Mota"),
  ])
  first = """
    PROCEDIMENTO COMUM CÍVEL (7) Nº 1000001-68.2026.4.03.6100 / 1ª Vara Federal
    Advogado do(a) AUTOR: ANA LIMA - SP111111
    {grant}
    Nesse sentido decidiu a APELAÇÃO CÍVEL (198) Nº 1000003-38.2026.4.03.6100 / SP: "{reply}"
    RETIFICAÇÃO DE REGISTRO CIVIL (1682) Nº
    1000002-53.2026.4.03.6100 / 1ª Vara Federal
    Advogado do(a) REQUERENTE: ANA LIMA - SP111111
    {reply}
    """
  second = """
    REPUBLICAÇÃO - PROCEDIMENTO COMUM CÍVEL (7) Nº 1000001-68.2026.4.03.6100 / 1ª Vara Federal
    Advogados do(a) AUTOR: ANA LIMA - SP111111, IVO REIS - RJ22222
    {grant} Há um precedente neste sentido:
    APELAÇÃO CÍVEL (198) Nº 1000003-38.2026.4.03.6100 / SP - "{reply}"
    """
  result = run_audit(list, daily([first, second]), rules)
  expect result == CommandResult {
    exit_code: 1,
    stdout: """
      Checked 3 rulings against 2 editions (2026-03-03 to 2026-03-04). Needing action: 1.

      Never published: needs publication (1)
        1000003-38.2026.4.03.6100, ruling 3, issued 2026-03-02
          Parties: Caio Mota
          No match: the notice of 2026-03-03 (2026-03-03.txt:2) only cites this case.

      Published by a correction (1)
        1000001-68.2026.4.03.6100, ruling 1, issued 2026-03-02
          Parties: Rui Melo
          Effective 2026-03-05, by the notice of 2026-03-04 (2026-03-04.txt:2).
          A correction replaced the notice of 2026-03-03 (2026-03-03.txt:2).

      Published (1)
        1000002-53.2026.4.03.6100, ruling 2, issued 2026-03-02
          Parties: Eva Rocha
          Effective 2026-03-04, by the notice of 2026-03-03 (2026-03-03.txt:6).

      """,
  }
}

test "an inner heading may repeat its notice's number, but not give another" with scenarios {
  rules = `{"days_to_publish": 1, "heading_forms": ["Processo {case} Órgão:"], "inner_headings": ["Processo: {case}"]}`
  list = list_of([row(case_a, grant), row(case_b, reply, parties: "Eva Rocha")])
  edition = """
    Processo 1000001-51.2026.8.26.0100
    Órgão: 1ª Vara Cível
    Data de disponibilização: 03/03/2026
    Advogado(s): ANA LIMA - OAB SP-111111
    PODER JUDICIÁRIO
    Processo: 1000001-51.2026.8.26.0100
    DECISÃO
    {grant}
    Processo 1000002-36.2026.8.26.0100
    Órgão: 1ª Vara Cível
    Data de disponibilização: 03/03/2026
    Advogado(s): ANA LIMA - OAB SP-111111
    PODER JUDICIÁRIO
    Processo: 1000003-21.2026.8.26.0100
    DECISÃO
    {reply}
    """
  result = run_audit(list, daily([edition]), rules)
  expect result == CommandResult {
    exit_code: 1,
    stdout: """
      Checked 2 rulings against 1 edition (2026-03-03). Needing action: 1.

      To check by hand (1)
        1000002-36.2026.8.26.0100, ruling 2, issued 2026-03-02
          Parties: Eva Rocha
          See the notice of 2026-03-03 (2026-03-03.txt:10).
          It may not count: its wording comes after a later case number, where the next notice may have begun.

      Published (1)
        1000001-51.2026.8.26.0100, ruling 1, issued 2026-03-02
          Parties: Rui Melo
          Effective 2026-03-04, by the notice of 2026-03-03 (2026-03-03.txt:2).

      """,
  }
}

test "notices that begin with their lawyers are read by their form" with scenarios {
  list = list_of([
    row("1000001-15.2026.8.06.0001", grant, ana_and_ivo),
    row("1000002-97.2026.8.06.0001", reply, parties: "Eva Rocha"),
    row("1000003-82.2026.8.06.0001", reply, parties: "Caio Mota"),
    row("1000004-67.2026.8.06.0001", reply, parties: "Lia Braga"),
    row("1000005-52.2026.8.06.0001", grant),
  ])
  edition = """
    RELAÇÃO Nº 0123/2026
    ADV: ANA LIMA (OAB 111111/SP),
    ADV: IVO REIS (OAB 22222/RJ) -
    Processo 1000001-15.2026.8.06.0001 (processo principal 1000005-52.2026.8.06.0001) - Cumprimento de sentença - {grant}
    ADV: IVO REIS (OAB 22222/RJ) - Processo 1000002-97.2026.8.06.0001 - Monitória - {reply}
    ADV: ANA LIMA (OAB 111111/SP) - Processo 1000003-82.2026.8.06.0001 e 1000004-67.2026.8.06.0001 - Monitória - {reply}
    """
  result = run_audit(list, daily([edition]), lawyers_in_headings)
  expect result == CommandResult {
    exit_code: 1,
    stdout: """
      Checked 5 rulings against 1 edition (2026-03-03). Needing action: 2.

      Never published: needs publication (1)
        1000005-52.2026.8.06.0001, ruling 5, issued 2026-03-02
          Parties: Rui Melo
          No match: the notice of 2026-03-03 (2026-03-03.txt:3) only cites this case.

      Published incompletely: needs republication (1)
        1000002-97.2026.8.06.0001, ruling 2, issued 2026-03-02
          Parties: Eva Rocha
          See the notice of 2026-03-03 (2026-03-03.txt:6).
          It doesn't name OAB/SP 111111.

      Published (3)
        1000001-15.2026.8.06.0001, ruling 1, issued 2026-03-02
          Parties: Rui Melo
          Effective 2026-03-04, by the notice of 2026-03-03 (2026-03-03.txt:3).
        1000003-82.2026.8.06.0001, ruling 3, issued 2026-03-02
          Parties: Caio Mota
          Effective 2026-03-04, by the notice of 2026-03-03 (2026-03-03.txt:7).
        1000004-67.2026.8.06.0001, ruling 4, issued 2026-03-02
          Parties: Lia Braga
          Effective 2026-03-04, by the notice of 2026-03-03 (2026-03-03.txt:7).

      """,
  }
}

test "a heading with lawyers lends none, and is a list of lawyers" with scenarios {
  list = list_of([
    row("1000001-15.2026.8.06.0001", grant, ana_and_ivo),
    row("1000002-97.2026.8.06.0001", reply, "22222/RJ", parties: "Eva Rocha"),
    row("1000003-82.2026.8.06.0001", grant, parties: "Caio Mota"),
  ])
  edition = """
    ADV: ANA LIMA (OAB 111111/SP) - Processo 1000001-15.2026.8.06.0001 - Monitória - {grant}
    ADV: IVO REIS (OAB 22222/RJ) - Processo 583.00.2005.123456 - Diga o réu.
    ADV: ANA LIMA (OAB 111111/SP) - Processo 1000002-97.2026.8.06.0001 - Monitória - {reply}
    ADV: ANA LIMA (OAB 111111/SP) - Processo 1000003-82.2026.8.06.0001 - Monitória - Reunido ao processo 1000004-67.2026.8.06.0001. {grant}
    """
  result = run_audit(list, daily([edition]), lawyers_in_headings)
  expect result == CommandResult {
    exit_code: 1,
    stdout: """
      Checked 3 rulings against 1 edition (2026-03-03). Needing action: 3.

      Published incompletely: needs republication (1)
        1000002-97.2026.8.06.0001, ruling 2, issued 2026-03-02
          Parties: Eva Rocha
          See the notice of 2026-03-03 (2026-03-03.txt:4).
          It doesn't name OAB/RJ 22222.

      To check by hand (2)
        1000001-15.2026.8.06.0001, ruling 1, issued 2026-03-02
          Parties: Rui Melo
          See the notice of 2026-03-03 (2026-03-03.txt:2).
          It names OAB/RJ 22222 only outside its heading.
        1000003-82.2026.8.06.0001, ruling 3, issued 2026-03-02
          Parties: Caio Mota
          See the notice of 2026-03-03 (2026-03-03.txt:5).
          It may not count: its wording comes after a later case number, where the next notice may have begun.

      """,
  }
}

test "cases in a row of brackets after a heading with lawyers are only cited" with scenarios {
  list =
    list_of([row(case_a, grant, parties: two_parties), row(case_b, grant, parties: two_parties)])
  edition = """
    ADV: {ana} - Processo {case_a} (583.00.2009.123456) (apensado ao processo {case_c})
    (processo principal {case_b}) - Cumprimento de sentença - Vistos. {grant}
    """
  result = run_audit(list, daily([edition]), lawyers_in_headings)
  expect result == CommandResult {
    exit_code: 1,
    stdout: """
      Checked 2 rulings against 1 edition (2026-03-03). Needing action: 1.

      Never published: needs publication (1)
        {case_b}, ruling 2, issued 2026-03-02
          Parties: {two_parties}
          No match: the notice of 2026-03-03 (2026-03-03.txt:2) only cites this case.

      Published (1)
        {case_a}, ruling 1, issued 2026-03-02
          Parties: {two_parties}
          Effective 2026-03-04, by the notice of 2026-03-03 (2026-03-03.txt:2).

      """,
  }
}

test "corrections, withdrawals and sealing work where the lawyers come first" with scenarios {
  rules = `{"days_to_publish": 1, "heading_forms": ["ADV: {lawyers} Processo {case}"]}`
  list = list_of([
    row("1000001-15.2026.8.06.0001", grant, ana_and_ivo, parties: "Clara Prado", sealed: "yes"),
    row("1000002-97.2026.8.06.0001", reply, parties: "Eva Rocha"),
  ])
  first = """
    ADV: ANA LIMA (OAB 111111/SP)
    Processo 1000001-15.2026.8.06.0001 - Alimentos - Clara Prado - {grant}

    ADV: ANA LIMA (OAB 111111/SP), IVO REIS (OAB 22222/RJ)
    Processo 1000002-97.2026.8.06.0001 - Monitória - {reply}
    """
  second = """
    ADV: ANA LIMA (OAB 111111/SP)
    Processo 1000002-97.2026.8.06.0001 - Monitória - Torno sem efeito a publicação retro.

    REPUBLICAÇÃO
    ADV: ANA LIMA (OAB 111111/SP), IVO REIS (OAB 22222/RJ)
    Processo 1000001-15.2026.8.06.0001 - Alimentos - Clara Prado - {grant}
    """
  result = run_audit(list, daily([first, second]), rules)
  expect result == CommandResult {
    exit_code: 1,
    stdout: """
      Checked 2 rulings against 2 editions (2026-03-03 to 2026-03-04). Needing action: 1.

      To check by hand (1)
        1000002-97.2026.8.06.0001, ruling 2, issued 2026-03-02
          Parties: Eva Rocha
          See the notice of 2026-03-04 (2026-03-04.txt:2).
          It may not count: it withdraws or changes a publication.
          A correction may have replaced the notice of 2026-03-03 (2026-03-03.txt:5).

      Published by a correction (1)
        1000001-15.2026.8.06.0001, ruling 1, issued 2026-03-02
          Sealed case.
          Effective 2026-03-05, by the notice of 2026-03-04 (2026-03-04.txt:5).
          A correction replaced the notice of 2026-03-03 (2026-03-03.txt:2).

      """,
  }
}
