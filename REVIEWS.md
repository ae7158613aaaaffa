# Reviews
Bugs 1, 3, 8 and 9 are fixed. The others are open, and bugs 6 and 15 can print a sealed name or a
part of one. Of the gaps, `REPUBLICADO POR INCORREÇÃO` and `REPUBLICAÇÃO POR TER SAÍDO COM INCORREÇÃO`
above a heading, `Oab/SP 111111` and `1º/06/2026` are now read.

## 2027-01-08, of ee9a34b
I read the code, and ran the built program on about 75 small courts: rulings that share a formula,
errata, withdrawals, citations, repeated and cut-off notices, malformed lists, mixed encodings, far
dates, sealed names and `--excerpts`. The 30,000-ruling month took 6.5 s, with the right answers.
Nothing panicked. There are six bugs.

Unless an input says otherwise, the rules are `{"days_to_publish": 1}`, the year is 2026, and each
ruling is in the open case 1000001-51.2026.8.26.0100, was issued on 27/03 and requires OAB/SP 111111.
An edition is like this, with any `ERRATA` or `REPUBLICAÇÃO` on a line above the heading:

    Disponibilização: 30/03/2026
    Processo 1000001-51.2026.8.26.0100 - TEXT - ADV: ANA LIMA (OAB 111111/SP)

### Bugs, worst first
**1. A sealed party's full name is printed, if the list gives her a role such as "Apelante".**

    id,case,issued,sealed,parties,lawyers,text
    1,1000002-36.2026.8.26.0100,27/03/2026,sim,Apelante Clara Nunes Prado,OAB/SP 111111,Cite-se.
    2,1000001-51.2026.8.26.0100,27/03/2026,não,Apelada Clara Nunes Prado,OAB/SP 111111,Cite-se.

- Input: that list, with ruling 1's notice in a file named `Clara Nunes Prado.txt`.
- Right: her name appears nowhere, by SPEC.md and rule 6. NOTES.md counts a name that a role sets
  off, and with `Autora` for `Apelante` it is hidden.
- Seen: `Parties: Apelada Clara Nunes Prado`, and under the sealed case itself,
  `by the notice of 2026-03-30 (Clara Nunes Prado.txt:2)`. Likewise a sealed
  `Davi Prado, representado por sua mãe Clara Nunes Prado` lets an open `Clara Nunes Prado ME` through.

**2. A ruling that's printed word for word loses its notice, or its correction, to another ruling that
only shares the court's closing formula.** Let F be `Com a resposta, manifeste-se o exequente no prazo
de cinco dias. No silêncio, aguarde-se provocação no arquivo. Intime-se.` Ruling S is listed as
`Defiro a pesquisa de bens pelo Sisbajud. F`. Ruling R is listed by its first sentence, as README.md
allows: `Defiro a pesquisa de veículos pelo Renajud.` R's notice has that sentence and then F.
- Input: R's notice is on 30/03. On 31/03 a `REPUBLICAÇÃO` repeats it, but names only OAB 22222/RJ.
  S is issued on 31/03, and has its notice on 01/04.
- Right: R is published incompletely, by rule 5, as it is when S isn't listed.
- Seen: R is "Published" by the replaced notice of 30/03. The correction isn't mentioned. Exit 0.
- Another input: S's notice is on 30/03. R is issued on 31/03, and has its notice on 01/04.
- Right: R is published, or at worst to check by hand. Its notice has every word and its lawyer.
- Seen: R is "Never published", and that notice "is for this case, but has other wording".

**3. An erratum that changes part of a ruling's date, or the word after its "não", is called its
publication.**
- Input: `Designo audiência de conciliação para o dia 12 de maio de 2026, às 14 horas.` is printed on
  30/03. On 31/03 an `ERRATA` says `Onde se lê "dia 12 de maio", leia-se "dia 19 de maio".`
- Right: to check by hand, since what's taken back overlaps the ruling (NOTES.md, Corrections). The
  parties were told another day than the judge set. Taking back `12 de maio de 2026` does give that.
- Seen: "Published by a correction", effective 2026-04-01, and exit 0. It's the same for `"12/05"` out
  of `12/05/2026`, and for `Onde se lê "pagou", leia-se "contestou".` on `O réu não pagou a dívida.`
  Without the `não`, that one goes to a clerk.

**4. An erratum that reverses a ruling publishes it, if its formula is in another order.**
- Input: `Defiro o pedido de tutela de urgência.` is printed on 30/03. On 31/03 an `ERRATA` says
  `Leia-se "Indefiro o pedido." onde se lê "Defiro o pedido de tutela de urgência."`
- Right: to check by hand. By NOTES.md, a correction that quotes a ruling doesn't stand for it if it
  "takes the ruling's words back".
- Seen: "Published by a correction", and exit 0. It's the same for `Onde lê-se "…", leia-se "…"` and
  `Onde se lê "…", passa-se a ler "…"`, though those two are near README.md's gap on a withdrawal in
  other words.

**5. An erratum to another notice completes this ruling, if it writes its date as 10.03.2026.**
- Input: `Defiro o pedido de tutela de urgência.` is printed on 30/03, naming only OAB 22222/RJ. On 31/03
  an `ERRATA` says `Na publicação de 10.03.2026, onde se lê "Rui Mello", leia-se "Rui Melo".`
- Right: it still needs action. An erratum amends the notice whose date it gives (NOTES.md), and that
  one came out before the ruling was issued. With `10/03/2026` the ruling goes to a clerk.
- Seen: "Published by a correction", and exit 0. It's the same for `10/03/26`, `10-03-2026`,
  `2026-03-10` and `10 de março`.

**6. A sealed name is printed from a list in both encodings.**
- Input: a sealed row in UTF-8 has the party `Antônio Luís Prado`, and no other accent. An open case's
  row in Latin-1 has the same party.
- Right: the name is left out, as it is when the list is all in either one. README.md allows a mix.
- Seen: `Parties: Antônio Luís Prado` under the open case.

### Gaps for the owner to decide
README.md or NOTES.md names these. I saw each, and each could hurt a user.
- With `--excerpts` and a sealed `Clara Nunes Prado`, an open case shows `Clara Prado`, `Clara N. Prado`
  or `Clara`. An error gives a file's name even if it's hers.
- A ruling is called published, with exit 0, by a notice that says something else:
  - `JULGO O PEDIDO PROCEDENTE EM PARTE.` for `Julgo o pedido procedente.`
  - `Julgo parcialmente procedente o pedido.` for `Procedente o pedido.`
  - a joint notice that denies this case's request and grants the other's
  - `Indefiro …` for `Defiro …`, with `complete_percent` at 70.
- So it is by text that isn't its notice's: a citation that's set out like a heading after a full stop
  or under `{class} {case}`, an unlisted notice below one with no lawyers, a line under the lawyers that
  ends in a full stop, or the `ADV:` line of the notice above a heading with `{lawyers}`.
- `OAB/SP 123/A` passes for the lawyer OAB/SP 123.
- `Anulo a publicação de 30/03/2026.` leaves the ruling published, and `Torno sem efeito o despacho "…"`
  publishes the ruling that it quotes.
- An incomplete republication is missed if `1ª Vara Cível` parts its title from its heading. A reprint
  with the subject `Republicação por Edital` moves the effective date.
- An erratum stands though it revokes the ruling and quotes it after `leia-se`, or though it gives
  another notice's date after `onde se lê`.
- Where the lawyers come first, `DESPACHOS:` hides the next notice, whose ruling is "Never published".

These aren't written down, but an owner could have wanted them:
- One `REPUBLICAÇÃO` above several notices marks only the first. If the second lacks a lawyer, the
  notice that it replaced still stands.
- No warning is given if the missing edition is that of the day when the list's earliest ruling was
  issued, though the ruling could be in it. It's called never published.
- A ruling is "Never published" if it's `Cite-se o réu.` and the line above ends in
  `Justiça gratuita: Não`, or if it's listed as `Designo audiência para 12 de maio` and the notice adds
  `de 2026`.
- `Torno a penhora sem efeito. A publicação do edital fica a cargo do autor.` is read as a withdrawal,
  and sends the case's other ruling to a clerk.
- An erratum that changes the case's number to another case's counts as this ruling's publication.
- Windows' curly quotes and dashes in a Latin-1 list are shown as `�` in parties and excerpts.
- Time grows with the square of one case's rulings. With a shared formula of 100 words, 500 rulings
  took 7 s and 2,000 took 93 s.

## 2027-01-08, a second review, of 57aa543
The code is the same, so bugs 1 to 6 stand. I looked where the first review didn't: phrases in the
rules, editions' date lines, corrections' titles, errata in blocks, recesses, and files that are
linked, piped or out of order. I broke a line at about 3,000 places in notices under five layouts.
10,000 runs on scrambled text, under 12 forms and none, gave no panic. A joint notice of 10,000 cases
took under 3 s, and a 60 MB edition under 8 s. There are nine more bugs.

The defaults are those of the first review. T is `Defiro o pedido de tutela de urgência.`, and is the
ruling unless another is given. Case B is 1000002-36.2026.8.26.0100. A *bad reprint* means that T has
a complete notice on 30/03, and is printed again on 31/03 naming only OAB 22222/RJ.

### Bugs, worst first
**7. An erratum that sets out the old notice and the new one publishes the ruling by the old one.**

    ERRATA
    Processo 1000001-51.2026.8.26.0100 - Onde se lê:
    Processo 1000001-51.2026.8.26.0100 - T - ADV: ANA LIMA (OAB 111111/SP)
    Leia-se:
    Processo 1000001-51.2026.8.26.0100 - Indefiro o pedido. - ADV: ANA LIMA (OAB 111111/SP)

- Input: T is printed on 30/03, and that on 31/03.
- Right: to check by hand. "What an erratum takes back doesn't count" (NOTES.md). It does go to a
  clerk if no line breaks after the two colons.
- Seen: "Published by a correction", effective 2026-04-01, and exit 0. It's the same if the last line
  keeps T but names only another lawyer.

**8. A phrase in the rules is accepted but does nothing, if it has a mark between its words.**
- Input: `"correction_notes": ["Rep. por incorreção"]`, and a bad reprint with `(Rep. por incorreção)`
  after T.
- Right: published incompletely, by rule 5, as it is with no full stop in either. Or the rule is refused.
- Seen: "Published" by the replaced notice, and exit 0. It's the same for the `correction_titles`
  `REPUBLICAÇÃO/RETIFICAÇÃO`, and for `2ª PUBLICAÇÃO`, which has no mark.
- Another input: `"ignored_lines": ["Diário da Justiça - Caderno 3"]`, with T listed in case B. That
  footer falls inside another case's notice, between the lines `… Cumpra-se o decidido no` and
  `Processo B - T - ADV: …`.
- Right: never published, by rule 3, as it is with no dash in the rule or the footer.
- Seen: the citation publishes it, with exit 0. Likewise for the footer `www.dje.jus.br`.
- In example/rules.json, giving more of the footer, `… Tribunal de Justiça - Lei Federal`, makes
  rulings 104 and 105 need republication. And `"headings": ["Proc. nº"]` finds no notice.

**9. An edition is given the wrong day, so a notice matches a ruling that was issued after it.**
- Input: T is issued on 02/04. Its words are in an edition that begins
  `Disponibilização: 1º/04/2026 - Publicação: 02/04/2026`.
- Right: no match, by SPEC.md, as with `01/04/2026`. Or the file is refused, as it is without the
  second date.
- Seen: `Effective 2026-04-03, by the notice of 2026-04-02`, with no warning and exit 0. The edition's
  other rulings are effective a day late. It's the same for `1.º de abril de 2026`, `01.04.2026` and
  `01/04/26`.
- Another input: one file has the edition of 30/03, and then `Disponibilização: 1º/04/2026` above T's
  notice. It should be refused, as with `01/04/2026`. T is "Effective 2026-03-31", before it came out.

**10. A line that breaks at a hyphen can hide a correction, or turn a citation into a notice.**
- Input: a bad reprint, under the two lines `REPUBLICAÇÃO POR INCOR-` and `REÇÃO`.
- Right: published incompletely, as it is unbroken. README.md lets lines break at a hyphen.
- Seen: "Published" by the replaced notice, and exit 0. It's the same inside a notice, for
  `Republicação da deci-` / `são de 27/03/2026` and `Retificação de publi-` / `cação`.
- Another input: T is listed in case B. Another case's notice has the lines `… Decido confor-`, `me`
  and `Processo B - T - ADV: …`. That publishes T, with exit 0. Unbroken, it's never published.

**11. An erratum to a notice that matched no ruling completes a different ruling.**
- Input: T is printed on 30/03, naming only OAB 22222/RJ. A second ruling, `Cite-se o réu.`, is issued
  on 31/03 and misprinted that day as `Cite-se o autor.` On 01/04 an `ERRATA` says
  `Na edição disponibilizada em 31/03/2026, onde se lê "o autor", leia-se "o réu".`
- Right: T still needs action, by rules 2 and 4. The erratum gives the other notice's date and words,
  and T's lawyer was never told of T.
- Seen: T is "Published by a correction", and the second ruling is "Never published". With
  `days_to_publish` at 5, the exit code is 0. T is completed too if an unlisted notice shares its
  edition, and the erratum gives that day and that notice's words. This is near README.md's gap on a
  notice that happens to fall on a date, but here the date is the corrected notice's own.

**12. A short ruling keeps the notice that an incomplete correction replaced.**
- Input: T requires only OAB/RJ 22222, and `Cite-se o réu.` requires OAB/SP 111111. Each has a complete
  notice on 30/03. On 31/03 one `REPUBLICAÇÃO` prints both, naming only OAB 22222/RJ.
- Right: the second needs action. By NOTES.md, one of under five words that matches what's left "goes
  to a clerk". `Cite-se o réu por edital.` is called published incompletely.
- Seen: it's "Published" by the notice of 30/03, with no word of the correction, and exit 0.

**13. An erratum's change to a ruling is missed if it's in single quotes.**
- Input: `Concedo ao autor o prazo de cinco dias para emendar a inicial.` is printed on 30/03. On 31/03
  an `ERRATA` says `Onde se lê a palavra 'cinco', leia-se 'quinze'.`
- Right: to check by hand, since "a part of it in quotes" overlaps the ruling (NOTES.md). Double
  quotes do give that, and so does leaving out `a palavra`.
- Seen: "Published by a correction", and exit 0. It's the same for `‘cinco’`.

**14. A ruling that corrects a slip is called never published, though it's printed word for word.**
- Input: the ruling and its notice of 30/03 both say `Retificação de erro material. Onde se lê "condeno
  o autor ao pagamento das custas", leia-se "condeno o réu ao pagamento das custas".`
- Right: published, as it is if it begins `Corrijo o erro material.`, or at worst to check by hand.
- Seen: "Never published", and the notice "is for this case, but has other wording".

**15. Part of a sealed name is printed, if a line breaks in it in an open case's parties.**
- Input: a sealed case has `Clara Nunes Prado`. An open case's cell has `Rui Melo; Clara`, a line
  break, and `Nunes Prado`.
- Right: no parties, since "neighboring parties together spell a sealed name" (NOTES.md).
- Seen: `Parties: Rui Melo; Clara`, or `Rui Melo; Prado` if the break is a word later.

### Gaps for the owner to decide
README.md or NOTES.md covers these. I saw each, and each could hurt a user.
- A bad reprint isn't seen as a correction, so the replaced notice stands with exit 0, under:
  - `REPUBLICADO POR INCORREÇÃO`, `REPUBLICAÇÃO POR TER SAÍDO COM INCORREÇÃO`, `(*) REPUBLICAÇÃO` or
    `REPUBLICAÇÃO - DESPACHO`. Each marks the notice above instead, which can move another case's date.
  - `ERRATA Nº 1`, or `REPUBLICAÇÃO` between two rows of `=` or `*`. Rows of dashes are fine.
  - `REPUBLICAÇÃO`, if the form is `{class} Nº {case} /` and a line breaks in the class.
- Without its first heading, the erratum of bug 7 is missed, and the ruling stays "Published".
- `REPUBLICAÇÃO DA PUBLICAÇÃO DE 10/03/2026` publishes a ruling of 27/03 that has the same words.
- An erratum that says `Exclua-se ANA LIMA (OAB 111111/SP)` counts as naming her.

These aren't written down, but an owner could have wanted them:
- A bare page number counts as text. Inside a ruling it sends that to a clerk. Between `… de urgência`
  and `apenas em parte.`, it lets the notice publish T.
- A bad reprint is also missed with `(republicação)` in lower case, or `Republicação, por incorreção`.
- Two editions in one file are both given the first one's date, if that one lacks its last line break.
- Republication is asked for if the lawyer is `OAB/SP sob o nº 111.111`, `OAB/SP, nº 111.111` or
  `Oab/SP 111111`.
- A ruling is "Never published" if the line of lawyers above its heading ends in `ana@lima.com`, or if
  it's B's under `Processos A (principal) e B (apenso) -`. So is a short one that's listed with
  `1º/06/2026` or `½`, and printed with `01/06/2026` or `1/2`.
- A ruling whose year is mistyped as 2062 is "Not due yet", with no warning and exit 0.
- Long lists of parties are slow if commas part them. A sealed and an open case with 1,000 names each
  took 8 s, and with 2,000 each, 65 s.
