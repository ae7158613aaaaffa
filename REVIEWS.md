# Reviews

## 2027-01-08, of ee9a34b
I read the code, and ran the built program on about 75 small courts: rulings that share a formula,
errata, withdrawals, citations, repeated and cut-off notices, malformed lists, mixed encodings, far
dates, sealed names and `--excerpts`. The 30,000-ruling month took 6.5 s, with the right answers.
Nothing panicked. There are six bugs.

Unless an input says otherwise, the rules are `{"days_to_publish": 1}`, the year is 2026, and each
ruling is in the open case 1000001-51.2026.8.26.0100, was issued on 27/03 and requires OAB/SP 111111.
An edition is like this, with any `ERRATA` or `REPUBLICAÇÃO` on a line above the heading:

    Disponibilização: 30/03/2026
    Processo 1000001-51.2026.8.26.0100 - TEXT - ADV: ANA LIMA (OAB 111111/SP)

### Bugs, worst first
**1. A sealed party's full name is printed, if the list gives her a role such as "Apelante".**

    id,case,issued,sealed,parties,lawyers,text
    1,1000002-36.2026.8.26.0100,27/03/2026,sim,Apelante Clara Nunes Prado,OAB/SP 111111,Cite-se.
    2,1000001-51.2026.8.26.0100,27/03/2026,não,Apelada Clara Nunes Prado,OAB/SP 111111,Cite-se.

- Input: that list, with ruling 1's notice in a file named `Clara Nunes Prado.txt`.
- Right: her name appears nowhere, by SPEC.md and rule 6. NOTES.md counts a name that a role sets
  off, and with `Autora` for `Apelante` it is hidden.
- Seen: `Parties: Apelada Clara Nunes Prado`, and under the sealed case itself,
  `by the notice of 2026-03-30 (Clara Nunes Prado.txt:2)`. Likewise a sealed
  `Davi Prado, representado por sua mãe Clara Nunes Prado` lets an open `Clara Nunes Prado ME` through.

**2. A ruling that's printed word for word loses its notice, or its correction, to another ruling that
only shares the court's closing formula.** Let F be `Com a resposta, manifeste-se o exequente no prazo
de cinco dias. No silêncio, aguarde-se provocação no arquivo. Intime-se.` Ruling S is listed as
`Defiro a pesquisa de bens pelo Sisbajud. F`. Ruling R is listed by its first sentence, as README.md
allows: `Defiro a pesquisa de veículos pelo Renajud.` R's notice has that sentence and then F.
- Input: R's notice is on 30/03. On 31/03 a `REPUBLICAÇÃO` repeats it, but names only OAB 22222/RJ.
  S is issued on 31/03, and has its notice on 01/04.
- Right: R is published incompletely, by rule 5, as it is when S isn't listed.
- Seen: R is "Published" by the replaced notice of 30/03. The correction isn't mentioned. Exit 0.
- Another input: S's notice is on 30/03. R is issued on 31/03, and has its notice on 01/04.
- Right: R is published, or at worst to check by hand. Its notice has every word and its lawyer.
- Seen: R is "Never published", and that notice "is for this case, but has other wording".

**3. An erratum that changes part of a ruling's date, or the word after its "não", is called its
publication.**
- Input: `Designo audiência de conciliação para o dia 12 de maio de 2026, às 14 horas.` is printed on
  30/03. On 31/03 an `ERRATA` says `Onde se lê "dia 12 de maio", leia-se "dia 19 de maio".`
- Right: to check by hand, since what's taken back overlaps the ruling (NOTES.md, Corrections). The
  parties were told another day than the judge set. Taking back `12 de maio de 2026` does give that.
- Seen: "Published by a correction", effective 2026-04-01, and exit 0. It's the same for `"12/05"` out
  of `12/05/2026`, and for `Onde se lê "pagou", leia-se "contestou".` on `O réu não pagou a dívida.`
  Without the `não`, that one goes to a clerk.

**4. An erratum that reverses a ruling publishes it, if its formula is in another order.**
- Input: `Defiro o pedido de tutela de urgência.` is printed on 30/03. On 31/03 an `ERRATA` says
  `Leia-se "Indefiro o pedido." onde se lê "Defiro o pedido de tutela de urgência."`
- Right: to check by hand. By NOTES.md, a correction that quotes a ruling doesn't stand for it if it
  "takes the ruling's words back".
- Seen: "Published by a correction", and exit 0. It's the same for `Onde lê-se "…", leia-se "…"` and
  `Onde se lê "…", passa-se a ler "…"`, though those two are near README.md's gap on a withdrawal in
  other words.

**5. An erratum to another notice completes this ruling, if it writes its date as 10.03.2026.**
- Input: `Defiro o pedido de tutela de urgência.` is printed on 30/03, naming only OAB 22222/RJ. On 31/03
  an `ERRATA` says `Na publicação de 10.03.2026, onde se lê "Rui Mello", leia-se "Rui Melo".`
- Right: it still needs action. An erratum amends the notice whose date it gives (NOTES.md), and that
  one came out before the ruling was issued. With `10/03/2026` the ruling goes to a clerk.
- Seen: "Published by a correction", and exit 0. It's the same for `10/03/26`, `10-03-2026`,
  `2026-03-10` and `10 de março`.

**6. A sealed name is printed from a list in both encodings.**
- Input: a sealed row in UTF-8 has the party `Antônio Luís Prado`, and no other accent. An open case's
  row in Latin-1 has the same party.
- Right: the name is left out, as it is when the list is all in either one. README.md allows a mix.
- Seen: `Parties: Antônio Luís Prado` under the open case.

### Gaps for the owner to decide
README.md or NOTES.md names these. I saw each, and each could hurt a user.
- With `--excerpts` and a sealed `Clara Nunes Prado`, an open case shows `Clara Prado`, `Clara N. Prado`
  or `Clara`. An error gives a file's name even if it's hers.
- A ruling is called published, with exit 0, by a notice that says something else:
  - `JULGO O PEDIDO PROCEDENTE EM PARTE.` for `Julgo o pedido procedente.`
  - `Julgo parcialmente procedente o pedido.` for `Procedente o pedido.`
  - a joint notice that denies this case's request and grants the other's
  - `Indefiro …` for `Defiro …`, with `complete_percent` at 70.
- So it is by text that isn't its notice's: a citation that's set out like a heading after a full stop
  or under `{class} {case}`, an unlisted notice below one with no lawyers, a line under the lawyers that
  ends in a full stop, or the `ADV:` line of the notice above a heading with `{lawyers}`.
- `OAB/SP 123/A` passes for the lawyer OAB/SP 123.
- `Anulo a publicação de 30/03/2026.` leaves the ruling published, and `Torno sem efeito o despacho "…"`
  publishes the ruling that it quotes.
- An incomplete republication is missed if `1ª Vara Cível` parts its title from its heading. A reprint
  with the subject `Republicação por Edital` moves the effective date.
- An erratum stands though it revokes the ruling and quotes it after `leia-se`, or though it gives
  another notice's date after `onde se lê`.
- Where the lawyers come first, `DESPACHOS:` hides the next notice, whose ruling is "Never published".

These aren't written down, but an owner could have wanted them:
- One `REPUBLICAÇÃO` above several notices marks only the first. If the second lacks a lawyer, the
  notice that it replaced still stands.
- No warning is given if the missing edition is that of the day when the list's earliest ruling was
  issued, though the ruling could be in it. It's called never published.
- A ruling is "Never published" if it's `Cite-se o réu.` and the line above ends in
  `Justiça gratuita: Não`, or if it's listed as `Designo audiência para 12 de maio` and the notice adds
  `de 2026`.
- `Torno a penhora sem efeito. A publicação do edital fica a cargo do autor.` is read as a withdrawal,
  and sends the case's other ruling to a clerk.
- An erratum that changes the case's number to another case's counts as this ruling's publication.
- Windows' curly quotes and dashes in a Latin-1 list are shown as `�` in parties and excerpts.
- Time grows with the square of one case's rulings. With a shared formula of 100 words, 500 rulings
  took 7 s and 2,000 took 93 s.
