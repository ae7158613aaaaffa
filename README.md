# Rulings Against the Gazette

A clerk in a Brazilian court has to confirm that each ruling appeared in the official gazette. This
command does that check. It reads the court's list of rulings and the gazette's plain text, and gives
each ruling's effective date of publication. It also finds the rulings that were never published, were
published incompletely or were replaced by a correction.

**Don't rely on it alone.** Some of its [known limits](#known-limits) make it call a ruling
"Published" when it wasn't. Two known bugs can show a sealed party's name, or a part of one. One is
in a list that mixes encodings, and the other where a line breaks inside a name. The tests' gazettes
are made up, so try it on a real edition first.

## Running it
Build the program, and give it the court's rules, its list of rulings and the gazette's editions:

```sh
stet build
tmp/main --rules example/rules.json example/rulings.csv example/gazette/*.txt
```

It prints this report, with the rulings that need action first:

```text
Checked 6 rulings against 4 editions (2026-03-30 to 2026-04-02). Needing action: 2.

Never published: needs publication (1)
  1000005-88.2026.8.26.0100, ruling 106, issued 2026-03-30
    Parties: Eva Rocha
    No match: the notice of 2026-03-31 (example/gazette/2026-03-31.txt:8) only cites this case.

Published incompletely: needs republication (1)
  1000001-51.2026.8.26.0100, ruling 102, issued 2026-03-30
    Parties: Rui Melo; Banco Azul S/A
    See the notice of 2026-03-31 (example/gazette/2026-03-31.txt:5).
    It doesn't name OAB/RJ 22222.

Published by a correction (1)
  1000002-36.2026.8.26.0100, ruling 103, issued 2026-03-30
    Sealed case.
    Effective 2026-04-06, by the notice of 2026-04-02 (example/gazette/2026-04-02.txt:5).
    A correction replaced the notice of 2026-04-01 (example/gazette/2026-04-01.txt:5).

Published (3)
  1000001-51.2026.8.26.0100, ruling 101, issued 2026-03-27
    Parties: Rui Melo; Banco Azul S/A
    Effective 2026-03-31, by the notice of 2026-03-30 (example/gazette/2026-03-30.txt:5).
  1000003-21.2026.8.26.0100, ruling 104, issued 2026-03-30
    Parties: Padaria Sol Ltda.
    Effective 2026-04-01, by the notice of 2026-03-31 (example/gazette/2026-03-31.txt:8).
  1000004-06.2026.8.26.0100, ruling 105, issued 2026-03-30
    Parties: Mercado Lua Ltda.
    Effective 2026-04-01, by the notice of 2026-03-31 (example/gazette/2026-03-31.txt:8).
```

| A ruling is | When |
|-|-|
| Never published | No notice matches it, and its time is up. |
| Published incompletely | Its notice, or the correction that replaced it, lacks a required lawyer. |
| To check by hand | A notice's wording is only close or goes on, it isn't sure whose notice it is, or it was withdrawn. |
| Not due yet | No notice matches it, but the last edition supplied is too early to tell. |
| Published by a correction | A complete correction stands. |
| Published | A complete notice stands. |

The exit code is 0 if nothing needs action, and 1 if something does. It's 2 if an input was refused,
3 if the report couldn't be written, and 141 for a closed pipe.

With `--excerpts`, an entry also has a `Text:` line after its parties. That gives the first twelve
words of the list's text, with single spaces between them, and `[...]` if there are more.

## Your own files
Each file may be in UTF-8 or Latin-1. A mix of the two is read as well, but not always rightly, so
save the list in just one.

**The list** is CSV, separated by commas or semicolons. It needs these columns, under either name.
List all of a case's rulings for the period, so that one's notice can't pass for another's.

| Column | What it holds |
|-|-|
| `id` | anything that's unique in the list |
| `case`, `processo` | the national (CNJ) number, with or without its punctuation |
| `issued`, `data` | 27/03/2026 or 2026-03-27 |
| `sealed`, `segredo` | yes, no, sim or não |
| `parties`, `partes` | names, separated by `;`, or nothing |
| `lawyers`, `advogados` | the registrations that the notice must name, as in `OAB/SP 12345; 678-A/RJ` |
| `text`, `texto` | the ruling, or an unbroken part of it. A final full stop means that the sentence ends there |

**The gazette** has one edition to a file, with a line such as `Disponibilização: 30/03/2026`. Each
notice begins with a heading such as `Processo NUMBER - …`. If your court's headings look different,
see [Other courts' layouts](#other-courts-layouts).

**The rules** are JSON, as in [example/rules.json](example/rules.json), and each may be left out.

| Rule | Default | Meaning |
|-|-|-|
| `holidays`, `recesses` | none | the closed days, other than weekends |
| `publication_lag` | 1 | business days from an edition's coming out to its counting as published |
| `days_to_publish` | 5 | business days from a ruling's issue to the edition that it's due in |
| `correction_restarts` | true | if false, a corrected ruling keeps the date of its first complete notice since any withdrawal |
| `match_percent` | 70 | how much of a ruling's wording a notice needs, to be paired with it |
| `complete_percent` | 100 | how much it needs to stand without a clerk's check. 100 is word for word |
| `date_labels` | Disponibilização, Data de disponibilização | what begins the line with the date |
| `ignored_lines` | none | what begins the page headers and footers to skip |
| `headings` | Processo, Processos, Proc., Autos | the words that open a notice |
| `heading_forms` | none | the forms that open a notice. If there are any, `headings` isn't used |
| `inner_headings` | none | the forms of lines that repeat a notice's own number inside it |
| `plain_letters` | none | the capitals that the court puts on ordinary registrations |
| `correction_titles` | Republicação, Retificação, Errata | the titles that mark a correction |
| `correction_notes` | Republicado por, Republicada por, Republicação por | what begins a note that marks one |
| `withdrawal_phrases` | sem efeito, onde se lia, onde consta, onde constou, passa a constar | what makes a correction a withdrawal |

## What's proved, and what's only tested
The compiler proves the statements below for every input, but only of the rulings and notices *as they
were read*. Reading them is mostly only tested.

**Pairing rulings with notices**
- Each ruling gets exactly one finding.
- A notice never matches a ruling issued after it, or one whose case isn't in its heading.
- A ruling is called published only if a notice that names every required lawyer stands, and none of
  the corrections paired with it came out later.
- A match that's marked as doubtful never stands. One that's sure, has enough of the wording and
  names every lawyer publishes its ruling, unless a correction or a withdrawal follows.
- Once a withdrawal has sent a ruling to a clerk, neither it nor an earlier notice stands for it.
- A notice that was read as having `sem efeito a publicação` stands only for a ruling with those words.

Choosing among rulings with the same wording, telling a longer ruling's misprint from a shorter
ruling, and finding what a withdrawal or an erratum concerns or changes are only tested.

**Wording**, if `complete_percent` is 100
- The notice that stands has the ruling word for word, beginning in what was read as surely that
  notice's text. If the ruling ends in a full stop, the notice's sentence doesn't go straight on. An
  erratum needn't repeat the ruling, if another of the ruling's notices has it that way.
- A notice that belongs to one ruling publishes a second only if it prints the two without overlap.
  This isn't proved of errata.
- A ruling that a notice belongs to isn't called "Never published" or "Not due yet". If that notice is
  a correction, with no case number after its lawyers, it's always paired with the ruling. That it
  then stands is only tested.

A notice *belongs* to a ruling if it has the case in its heading, came out once the ruling was issued,
has it word for word, and scores higher for it than for the case's other rulings. A score is the words
found less the words missing. Lower percentages, close matches, what counts as the same word and where
a sentence ends are only tested.

**Dates**
- A business day is any but a weekend, a holiday or a day in a recess, and they're counted exactly.
- An edition counts as published `publication_lag` business days after it came out.
- A ruling with no match is "Never published" if `days_to_publish` business days had passed by the
  latest edition, and otherwise "Not due yet".
- The effective date is that of the notice that stands or, if corrections don't restart it, of the
  first complete one since the ruling's last withdrawal.

**Sealed names**
- An id, a party, a ruling's words or a file's name reaches the report only through one filter, which
  knows every sealed case and each entry under its `parties`. A notice's words never reach it.
- A run with no error prints only the report.
- A sealed case is shown with no parties, no excerpt, and no id with a letter in it.
- A sealed party's whole entry is never spelled out in a file's name, or in an open case's id,
  parties or excerpt. Nor are three of its words in a row, except in an excerpt if two are roles.
- No excerpt is made without `--excerpts`. The filter makes each from its own ruling's text alone,
  with no line break or other control character.

Reading the list's encoding, finding a text's words and runs of three, and hiding a name that's
shortened, cut off or run together are only tested. So are an excerpt's choice of words and its place
in the report, and that the option changes nothing else.

**Everything else is only tested,** apart from a [few rules of reading](#whats-proved-about-reading).
That includes recognizing headings, lawyers, dates, corrections and withdrawals, passing on only the
notices of listed cases, the warnings, the exit code, and the report's text. The tests compare the
report with a plain model on generated courts, in five layouts, and break notices across lines and
pages. They also run the built program on 30,000 rulings, which takes it a few seconds, and on a notice
that lists 150,000 cases or lawyers.

## Known limits
Those marked **Bug** break the program's own rules, and aren't fixed yet.

### A sealed name can be shown
- **Bug.** If a sealed row is in UTF-8 and an open one in Latin-1, a name that they share, such as
  `Antônio Luís Prado`, can be shown whole.
- **Bug.** If a line breaks inside a sealed name in an open case's `parties`, a part of the name can be
  shown, such as `Clara` of `Clara Nunes Prado`.
- A name that's shortened or spelled differently, as in `Clara N. Prado` or `Clara`, may be shown.
- An error gives its file's name as it was typed, even if that has a sealed name.

### A ruling can wrongly be called published
These bugs leave a ruling published when it needs action:
- **Bug.** A short ruling can lose its correction to a longer ruling that only shares the court's
  closing formula. It can lose its notice that way too, and be called never published.
- **Bug.** A ruling of under five words keeps its old notice if an incomplete correction prints it
  along with another ruling.
- **Bug.** A word that's broken across lines can hide a correction's title (`POR INCOR-`, `REÇÃO`), or
  turn a citation into a notice (`confor-`, `me`).
- **Bug.** An erratum that reverses a ruling stands for it if it's worded `Leia-se … onde se lê …`,
  `onde lê-se` or `passa-se a ler`.
- **Bug.** An erratum publishes a ruling by the old notice if it sets out the old and the new, each with
  its heading, on the lines after `Onde se lê:` and `Leia-se:`.
- **Bug.** An erratum's change can be missed in single quotes, as in `onde se lê a palavra 'cinco'`.
- **Bug.** An erratum to another notice can complete this ruling if it writes that notice's date as
  `10.03.2026`, `10/03/26`, `10-03-2026`, `2026-03-10` or `10 de março`.
- **Bug.** An erratum to a notice that matched no ruling can complete another ruling, whose own notice
  came out or counted as published on the date that it gives.

A citation that starts a line, and looks like a heading, opens a notice. It publishes the cited case's
ruling if the wording and lawyers follow. That happens when:
- The line above doesn't [run on](#how-the-gazette-is-read), as after a full stop.
- It follows a list of lawyers with no sentence ended since, so that `Nesse sentido:` or the ruling's
  first lines pass for a section's title.
- A correction's title comes just before it, outside brackets.

Text that isn't a notice's own can count for it:
- A notice with no lawyers and no `ADV:` label takes the words and lawyers of a notice after it whose
  heading isn't in the rules. Any notice takes what comes before such a notice's case number, or all
  of it if the number isn't in the national form. The last notice takes the rest of the edition.
- A section's title can count for the notice above, as `Juiz: Dr. Caio Mota.` does by its full stop.
  Its words can then publish a ruling, and an `Errata` in it marks that notice. NOTES.md says when.
- If the notice above a heading with `{lawyers}` ends with an `ADV:` line of its own, and no sentence
  ends after it, those lawyers count for the notice below.
- Under a form that ends in `{case}`, a heading with no text is joint with one straight below it.
- An inner heading's form may fit the next notice of the same case, if no heading's form does.

The wording or a registration can mislead:
- A short ruling, such as `Cite-se.`, matches the notice of a ruling that's missing from the list.
- A notice may quote a precedent, or an earlier ruling, with the words of another of its case's rulings.
- A ruling may add only a word or two to another, and its notice misprint them. With more added words
  it takes several slips, or a notice that falls below `match_percent`.
- A notice may add words or digits just before the list's text, or after one with no final full stop.
- Its sentence may go on in a way that isn't seen, as in `PROCEDENTE EM PARTE`, `procedente (em parte)`,
  `procedente; salvo …` or `Procurador-Geral`, or after a bare page number. Or it does go straight on,
  but another copy in the notice ends there.
- All of a joint notice's words count for each of its cases, even if it says different things of them.
- With `complete_percent` under 100, a close match may say the opposite, or make up its percentage with
  words from an unlisted notice after it.
- `OAB/SP 123/A`, `OAB 123/SP-A` and `OAB/SP 123 456` all pass for the lawyer OAB/SP 123.

A correction can be missed, so that the notice it replaced still stands:
- Its heading or title may not be in the rules, or another line may part them, even a row of `=` or `*`.
- Its title may not be read as one, as with `(*) REPUBLICAÇÃO`, `REPUBLICAÇÃO - DESPACHO`,
  `ERRATA Nº 1`, `Republicação, por incorreção` or `(republicação)`.
- One title above several notices marks only the first.
- An `ERRATA` under its lawyers passes for a section's title if none of its lines ends in a full stop.
  A short ruling can be lost that way too, and called never published.
- An erratum with no heading of its own above `Onde se lê:` is missed.
- A title or a note may mark the wrong neighbor, whose reprint then moves its effective date. A last
  line such as `Republicação.`, or a note in bare capitals, marks the notice below. Any other note
  marks the one above, even if it's meant for the next, or that one's heading is hidden or unlisted.
- A subject can pass for a title in the same way, as `Republicação por Edital` does. So does
  `Retificação de Erro Médico` broken after `Erro`, or `Ação de Retificação` broken after `de`.

A correction can be misunderstood:
- An erratum stands though it changes the ruling, if all of the old words come after `leia-se`. It also
  stands if it changes the notice's case number, and `Exclua-se ANA (OAB …)` counts as naming her.
- A date that it gives, such as a hearing's, may happen to be that of another ruling's notice. Or it
  may give its own notice's date only after `onde se lê`.
- A republication of an older notice publishes a later ruling with the same words, whatever its date.

A withdrawal can be missed, or miss its ruling:
- It may have other words, such as `Anulo a publicação`, or a listed phrase but no mark of a
  correction, as in `Torno sem efeito o despacho`. If it quotes the ruling, it can even publish it.
- Its phrase may follow its lawyers and a later case number, or be only inside a ruling that it prints.
  Or its heading may lack the ruling's case.
- It may print or date only another ruling, even one as short as `Intime-se.` That can be the ruling
  that orders it, if the list leaves out `sem efeito a publicação`.
- It may quote, in order to undo it, a ruling that has `sem efeito a publicação` itself.

### A good notice can be missed
- **Bug.** A ruling that begins `Retificação de erro material.` and has its own `onde se lê …, leia-se …`
  is called never published.
- A heading is hidden under a line that seems to run on. That may be `DESPACHOS:` where the lawyers come
  before the ruling, or a list of lawyers that ends in `ana@lima.com`.
- `Processos A (principal) e B (apenso) -` opens a notice only for A.
- A short ruling isn't matched if the line above it ends in `Não`, if it's listed with `12 de maio` and
  printed with the year too, or if it's listed with `½` and printed with `1/2`.
- A bare page number inside a ruling sends it to a clerk. So does a later notice in its case with
  `… sem efeito. A publicação …`, which is read as a withdrawal.
- `OAB/SP sob o nº 111.111` and `OAB/SP, nº 111.111` aren't read as registrations.
- A layout in which one text precedes a list of separate entries isn't understood.

### Dates, characters and speed
- There's no warning if the edition of the day when the earliest ruling was issued is missing.
- A ruling whose year is mistyped as 2062 is "Not due yet", with no warning.
- Two editions in one file both get the first one's date, if that one lacks its last line break.
- Windows' curly quotes and dashes in a Latin-1 list are shown as `�`.
- Time grows with the square of one case's rulings. With a shared formula of 100 words, 500 rulings
  take about 7 seconds, and 2,000 take nearly two minutes.
- Long lists of parties are slow if commas part them. A sealed and an open case with 1,000 names each
  take about 10 seconds, and with 2,000 each, over a minute.
- An erratum with 1,000 changes to a ruling of 5,000 words takes about 3 seconds.

## Fine points
[NOTES.md](NOTES.md) has the rules that must always hold, and finer ones than these.

### How the gazette is read
- The first number after a date's label has to begin a date such as `30/03/2026`, `1º/04/2026` or
  `1º de abril de 2026`, all on that line, or the file is refused.
- Elsewhere, lines and pages may break between words or after a date's slash. They may break at a
  hyphen too, apart from the bug above in a title or a word such as `conforme`.
- A notice opens at a line such as `Processo NUMBER - …`, or `Processos NUMBER e NUMBER - …` for a
  joint one. A dash, a colon, a bracket or the end of the line follows the numbers. Any other
  mention of a case is a citation, and so is such a line if the line above *runs on* into it.
- A line runs on if it ends in a comma, a colon or a word such as `no`, or if it opens a round
  bracket and leaves it open. A line that ends with a list of lawyers never does, and a bracket around
  such a list doesn't count.
- A correction has a title such as `REPUBLICAÇÃO`, above its heading or set off inside it, or a note
  such as `(republicado por incorreção)`. With `onde se lê …, leia-se …`, it's an *erratum*.
- A *withdrawal* is any notice whose own words have `sem efeito a publicação`, or a correction whose
  own words have one of `withdrawal_phrases` outside the rulings that it prints. The rulings that it
  concerns are to check by hand, until a later complete notice.

### Phrases in the rules
A phrase may have marks, or begin with a digit, as `Rep. por incorreção` and `2ª PUBLICAÇÃO` do. The
gazette may leave its marks out, but not add others. A heading, a title or a date's label can't be
printed with a lower-case first letter.

A line in lower case is ignored only if its phrase begins in lower case too, as `www.dje.jus.br` does,
or fills the line. So give an ignored phrase the capitals that it's printed with. `Publicação Oficial`
keeps a ruling's line that wraps at `publicação oficial do edital.`, but `publicação oficial` drops it.

### Sealed names and roles
A party, an id or a file's name is left out if it has a sealed name, or shares three words in a row
with an entry under a sealed case's `parties`. `De`, `da`, `do`, `das` and `dos` are ignored. So
`Apelante Clara Nunes Prado` hides `Apelada Clara Nunes do Prado`, but not `Eva Nunes Prado`. An open
case's excerpt is left out, with no mark, if a sealed name begins in it, even one that ends after it.

A shorter name inside an entry is found if marks or a role set it off. The roles are `autor`,
`autora`, `réu`, `ré`, `mãe`, `pai`, `menor`, `espólio`, `herdeiros`, `por`, `Sr`, `Sra`, `Dr`, `Dra`,
`CPF`, `CNPJ`, `requerente`, `exequente`, `apelante`, `agravante`, `recorrente`, `reclamante` and
`embargante`, those seven's opponents in either gender, `representado` and `assistido` and their
feminines. Text can't settle every role, so it's best to list bare names:
- Any other role, such as `tia`, `curador` or the plural `apelantes`, is taken for part of the name.
  So `Curador Ivo Rocha` hides an open `Ivo Rocha`, but not `Ivo Rocha ME` or `Ivo Rocha.txt`.
- A name of one word isn't set off by a role alone, as in `Apelante Petrobras`.
- A word of a name that's also a role, such as the surname `Pai`, is taken for the role.
- Three words needn't be a name. A stranger who's also listed as `menor representado por …` is left
  out too.

### Other courts' layouts
A *form* describes a court's headings.

| The gazette has | Rules |
|-|-|
| `Processo Nº ATOrd-NUMBER`, as in a labour court | `{"heading_forms": ["Processo Nº {class}-{case}"]}` |
| `PROCEDIMENTO COMUM CÍVEL (7) Nº NUMBER / 1ª Vara`, as in a federal court | `{"heading_forms": ["{class} Nº {case} /"]}` |
| `ADV: ANA (OAB 111111/SP) - Processo NUMBER - …` | `{"heading_forms": ["ADV: {lawyers} - Processo {case}"]}` |
| The same with no dash, as when the lawyers have their own lines | `{"heading_forms": ["ADV: {lawyers} Processo {case}"]}` |
| `Processo NUMBER`, then `Órgão:`, and `Processo: NUMBER` under the lawyers, as in the national gazette | `{"heading_forms": ["Processo {case} Órgão:"], "inner_headings": ["Processo: {case}"]}` |
| `OAB 111111N-SP` for OAB/SP 111111 | `{"plain_letters": ["N"]}` |

A heading needs all of its form's own words and marks. Capitals, accents, spacing and breaks don't
matter, but it starts a line, and not in lower case. The first form that fits wins. Lines that run on
and corrections' titles work as with any other heading.

| In a form | What it stands for |
|-|-|
| `{case}` | a case number, or a joint notice's list. If it ends the form, it's set off as in any heading |
| `{class}` | text on one line that begins with a capital or a digit, with no case number, no lower-case word of over three letters, and no marks but dashes, slashes and paired round brackets |
| `{lawyers}` | text on any number of lines, with no case number, no sentence's end and none of the form's later words |

- Each form needs `{case}`, and may have each of the others once. `{lawyers}` can't begin a form,
  follow `{case}` or be in `inner_headings`.
- If any form has `{lawyers}`, a ruling whose lawyer is named only outside the heading is to check by
  hand, even under a form that has none.
- A line that fits a heading is never an inner heading, even if it's hidden. The default `headings` fit
  `Processo: NUMBER`, so give `heading_forms` along with `inner_headings`.
- A class that's broken across lines isn't read whole, so its heading or its title may be missed.

Give a form every word and mark that the court's headings always have, on both sides of the number,
because a loose form turns citations into headings. `{class} {case}` fits
`Vide Apelação NUMBER - Rel. Lima`, which cuts the real notice short. `Nº` reads as `no`, so
`{class} Nº {case}` fits `Como no NUMBER (TJSP)`. Even `{class} Nº {case} /` fits a precedent that's
cited as `APELAÇÃO Nº NUMBER / SP`, if a line begins with it or inside its class.

### What's proved about reading
These hold once the text has been divided into words, marks and numbers, which is only tested.
- When a notice is ended, it keeps its text down to its last line that ends in a full stop, whatever
  quotes or brackets close after it.
- A line that ends in a full stop, or is taken for a title, runs on only if it has a bracket with no
  lawyers' label or registration after it.
- A line that's taken for a notice's text runs on if it ends in a comma or a colon, or has such a
  bracket and none closes after it, unless it ends with lawyers or a correction's title follows.
  That a heading under such a line is then just a citation is only tested.
- If any form has `{lawyers}`, a notice counts just the registrations in what was read as its heading.
- Otherwise a notice counts only the registrations in its own text, and stops at the first case number
  that follows one. Unless it's a correction, it counts all those before any case number.
- Under a heading that lists lawyers, a case number marks the notice as having words that may be the
  next notice's, unless it's in the brackets straight after the heading. That such a number is
  spared is only tested, and so is this whole rule for corrections.
- The last two rules leave out the notice's own number, in what was read as an inner heading.
