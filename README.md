# Rulings Against the Gazette

`gazette` pairs a Brazilian court's rulings with the notices in its official gazette. It gives each
ruling's effective date of publication, and finds those that were never published, were published
incompletely or were replaced by a correction.

    stet build
    tmp/main --rules example/rules.json example/rulings.csv example/gazette/*.txt

That prints [example/report.txt](example/report.txt). The exit code is 0 if nothing needs action,
1 if something does, 2 if an input was refused and 3 if the report couldn't be written. A closed
pipe gives 141, as with other commands.

| A ruling is | When |
|-|-|
| Never published | no notice matches it, and its time is up |
| Published incompletely | its notice, or the correction that replaced it, lacks a required lawyer |
| To check by hand | a notice's wording is only close or goes on, it isn't sure whose notice it is, or it was withdrawn |
| Not due yet | no notice matches it, but the last edition supplied is too early to tell |
| Published by a correction | a complete correction stands |
| Published | a complete notice stands |

With `--excerpts`, a ruling's entry also shows how it begins, straight after its parties:

    Text: Manifeste-se a parte autora sobre a contestação e os documentos juntados, no [...]

That's the first twelve words of the list's text, with single spaces between them, and `[...]` if
there are more. The gazette is never quoted. A sealed case has no such line, and nor has any other
ruling if a sealed party's name begins in those words. A name that's spelled differently from the
list, or a first name alone, isn't recognized there.

## Inputs
Files may be in UTF-8, Latin-1 or a mix of the two.

**The list** is CSV, separated by commas or semicolons. It needs these columns, under either name.
List all of a case's rulings for the period, so that one's notice can't pass for another's.

| Column | Holds |
|-|-|
| `id` | anything that's unique in the list |
| `case`, `processo` | the national (CNJ) number, with or without its punctuation |
| `issued`, `data` | 27/03/2026 or 2026-03-27 |
| `sealed`, `segredo` | yes, no, sim or não |
| `parties`, `partes` | names, separated by `;`. It may be blank |
| `lawyers`, `advogados` | the registrations that the notice must name, as in `OAB/SP 12345; 678-A/RJ` |
| `text`, `texto` | the words that the gazette should print: the ruling, or an unbroken part of it. A final full stop means that the sentence ends there |

**The gazette** is plain text, with one edition to a file and a line such as
`Disponibilização: 30/03/2026`. The first number after that colon has to begin a date like that one,
`1º/04/2026` or `1º de abril de 2026`, all on that line, or the file is refused. Elsewhere, lines and
pages may break between words, at a hyphen, or after a date's slash. For headings of another shape,
see [Other courts' layouts](#other-courts-layouts).
- A notice opens at a line such as `Processo NUMBER - …`, or `Processos NUMBER e NUMBER - …` for a
  joint one. A dash, a colon, a bracket or the end of the line follows the numbers. Any other
  mention of a case is a citation, and so is such a line if the line above runs on into it.
- A line runs on if it ends in a comma, a colon or a word such as `no`, or if it opens a round
  bracket and leaves it open. A bracket reaches only the next line, and a line that ends with a list
  of lawyers never runs on.
- A bracket never makes its line run on if it begins with a lawyers' label, such as `Adv` or
  `Advogada:`, or if a registration follows it on that line. Any other on the same line still does.
- Lines that follow a notice's list of lawyers may be a section's titles, so long as no sentence has
  ended since that list. A heading under them opens a notice, even after a colon. Here a sentence
  ends at a full stop after a word of five letters or more, so `Dr.` ends none.
- Once a sentence has ended, a title's colon runs on like any other. So where the lawyers come before
  the ruling, `DESPACHOS:` can hide the next heading, whose ruling is then called never published.
- Of those lines, all down to the last one that ends in a full stop are the notice's own text, however
  short its last word is. Plain text can't tell a title with such a line from a ruling, so only a
  title with none is left out. A correction's title that leads straight to the next heading belongs
  to that heading.
- A line ends in a full stop even if quotes or brackets close after it, as in `"Cite-se o réu."`.
- A case number after a list of lawyers may begin a notice whose heading the rules don't list. A
  ruling whose words begin only after that number is to check by hand, unless another notice stands
  for it. One that begins before the number may run past it.
- A correction has a title such as `REPUBLICAÇÃO`, above its heading or set off inside it, or a note
  such as `(republicado por incorreção)`. With `onde se lê …, leia-se …`, it's an erratum. Words that
  stop at `de`, `da`, `do`, `em` or `por` aren't a correction's title. Asterisks, dashes, `=`, `|` or
  square brackets may frame a title or a note.
- A line such as `REPUBLICADO POR INCORREÇÃO` is the title of the heading straight below it, and
  doesn't mark the notice above. It has to be in capitals, begin with a note, and have no bracket and
  no final full stop. Text can't settle whose line it is, so its looks alone decide.
- A withdrawal is any notice whose own words have `sem efeito a publicação`, or a correction whose
  own words have one of `withdrawal_phrases` outside the rulings that it prints. The rulings that it
  concerns are to check by hand, until a later complete notice.

**The rules** are JSON, and each may be left out. Weekends are never business days.

| Rule | Default | Meaning |
|-|-|-|
| `holidays`, `recesses` | none | other closed days, as in [example/rules.json](example/rules.json) |
| `publication_lag` | 1 | business days from an edition's coming out to its counting as published |
| `days_to_publish` | 5 | business days from a ruling's issue to the edition that it's due in |
| `correction_restarts` | true | if false, a corrected ruling keeps the date of its first complete notice since any withdrawal |
| `match_percent` | 70 | how much of a ruling's wording a notice needs, to be paired with it |
| `complete_percent` | 100 | how much it needs to stand without a clerk's check. 100 is word for word |
| `headings` | Processo, Processos, Proc., Autos | the words that open a notice |
| `heading_forms` | none | the forms that open a notice. If there are any, `headings` isn't used |
| `inner_headings` | none | the forms of lines that repeat a notice's own number inside it |
| `plain_letters` | none | the capitals that the court puts on ordinary registrations |
| `correction_titles` | Republicação, Retificação, Errata | see above |
| `correction_notes` | Republicado por, Republicada por, Republicação por | see above |
| `withdrawal_phrases` | sem efeito, onde se lia, onde consta, onde constou, passa a constar | see above |
| `date_labels` | Disponibilização, Data de disponibilização | what begins the line with the date |
| `ignored_lines` | none | what begins the page headers and footers to skip |

A phrase may have marks, or begin with a digit, as `Rep. por incorreção` and `2ª PUBLICAÇÃO` do. The
gazette may leave its marks out, but not add others. A heading, a title or a date's label can't be
printed with a lower-case first letter. An ignored line can, if its phrase has one too, as
`www.dje.jus.br` does, or fills the line. So **give an ignored phrase the capitals that it's printed
with**: `publicação oficial` would also drop any line of a ruling that wraps at those words.

[NOTES.md](NOTES.md) has the finer rules, and the open questions.

## Sealed names
A party, an id or a file's name is left out if it has a sealed name, or shares three words in a row
with an entry under a sealed case's `parties`. `De`, `da`, `do`, `das` and `dos` are ignored. So
`Apelante Clara Nunes Prado` hides `Apelada Clara Nunes do Prado`, but not `Eva Nunes Prado`.

A shorter name inside an entry is found if marks or a role set it off. The roles are `autor`,
`autora`, `réu`, `ré`, `mãe`, `pai`, `menor`, `espólio`, `herdeiros`, `por`, `Sr`, `Sra`, `Dr`, `Dra`,
`CPF`, `CNPJ`, `requerente`, `exequente`, `apelante`, `agravante`, `recorrente`, `reclamante` and
`embargante`, those seven's opponents in either gender, `representado` and `assistido` and their
feminines. Text can't settle every role, so **list bare names**:
- Any other role, such as `tia`, `curador` or the plural `apelantes`, is taken for part of the name.
  So `Curador Ivo Rocha` hides an open `Ivo Rocha`, but not `Ivo Rocha ME` or `Ivo Rocha.txt`.
- A name of one word isn't set off by a role alone, as in `Apelante Petrobras`.
- A word of a name that's also a role, such as the surname `Pai`, is taken for the role. An excerpt
  may show three words of an entry if two are roles, as in `representado por sua`.
- Three words needn't be a name. A stranger who's also listed as `menor representado por …` is left
  out too.

## Other courts' layouts
| The gazette has | Rules |
|-|-|
| `Processo Nº ATOrd-NUMBER`, as in a labour court | `{"heading_forms": ["Processo Nº {class}-{case}"]}` |
| `PROCEDIMENTO COMUM CÍVEL (7) Nº NUMBER / 1ª Vara`, as in a federal court | `{"heading_forms": ["{class} Nº {case} /"]}` |
| `ADV: ANA (OAB 111111/SP) - Processo NUMBER - …` | `{"heading_forms": ["ADV: {lawyers} - Processo {case}"]}` |
| The same with no dash, as when the lawyers have their own lines | `{"heading_forms": ["ADV: {lawyers} Processo {case}"]}` |
| `Processo NUMBER`, then `Órgão:`, and `Processo: NUMBER` under the lawyers, as in the national gazette | `{"heading_forms": ["Processo {case} Órgão:"], "inner_headings": ["Processo: {case}"]}` |
| `OAB 111111N-SP` for OAB/SP 111111 | `{"plain_letters": ["N"]}` |

A heading needs all of its form's own words and marks. Capitals, accents, spacing and breaks don't
matter, but it starts a line, and not in lower case. The first form that fits wins. Lines that run on
and corrections' titles work as with any other heading.

| In a form | Stands for |
|-|-|
| `{case}` | a case number, or a joint notice's list. If it ends the form, a dash, a colon, a bracket or the end of the line follows |
| `{class}` | text on one line that begins with a capital or a digit, with no case number, no lower-case word of over three letters, and no marks but dashes, slashes and paired round brackets |
| `{lawyers}` | text on any number of lines, with no case number, no sentence's end and none of the form's later words |

- Each form needs `{case}`, and may have each of the others once. `{lawyers}` can't begin a form,
  follow `{case}` or be in `inner_headings`.
- If any form has `{lawyers}`, only the registrations in a notice's own heading count for it. A
  ruling whose lawyer is named only elsewhere in the notice is to check by hand.
- Such a heading is a list of lawyers, so a ruling whose words begin after a later case number is to
  check by hand. A case in the round brackets that directly follow the heading is only cited. There
  may be several in a row, as in `(apensado ao …) (processo principal …)`, with only spaces or breaks
  between them.
- Nor is the notice's own number a later one in an inner heading, unless a heading fits there too,
  even a hidden one. The default `headings` fit `Processo: NUMBER`, so give `heading_forms` as well.
- A class that's broken across lines isn't read whole, so its heading may be missed.

**A loose form can turn a citation into a heading.** Under `{class} {case}`, any line such as
`Vide Apelação NUMBER - Rel. Lima` opens a notice, unless the line above runs on. That cuts the real
notice short, and publishes the cited case's ruling if its wording and lawyers follow. `Nº` is little
help by itself, since it reads as `no`: `{class} Nº {case}` fits `Como no NUMBER (TJSP)`. So give a
form every word and mark that the court's headings always have, on both sides of the number. Even
`{class} Nº {case} /` fits a precedent that's cited as `APELAÇÃO Nº NUMBER / SP`, if a line begins
with it or inside its class.

## How a ruling can still be wrongly called published
Plain text can't always show where a notice begins. These are the known ways.

A citation that's set out like a heading, or fits a form, at the start of a line, opens a notice. It publishes the
cited case's ruling if that ruling's wording and lawyers follow. That happens when:
- The line above doesn't run on, as after a full stop, in a bracket opened two lines up, or in one
  that begins with a lawyers' label or has a registration after it on its line.
- It follows a list of lawyers with no sentence ended since, so that the ruling's first lines, or
  `Nesse sentido:`, pass for a title. Any line that ends with a registration counts as such a list,
  and so does a heading with `{lawyers}`.
- A correction's title comes just before it, outside brackets.

Text that isn't a notice's own is counted for it:
- A notice with no lawyers and no `ADV:` label takes the words and lawyers of a notice after it
  whose heading isn't listed.
- Any notice takes what comes before such a notice's case number, including a section's title, or
  all of it if the number isn't in the national form. The last notice takes the rest of the edition.
- A title counts for the notice above down to its last line that ends in a full stop, such as
  `Juiz: Dr. Caio Mota.` Its words can publish a ruling, and an `Errata` in it marks that notice.
- A title's words also count if a sentence has ended since the lawyers, if it names a lawyer or
  starts in lower case, or if nothing above the lawyers looks like a ruling (see NOTES.md).
- A heading with `{lawyers}` begins at the first line that fits. If the notice above ends with an
  `ADV:` line of its own, and no sentence ends after it, those lawyers count for the notice below.
- Under a form that ends in `{case}`, a heading with no text is joint with one straight below it.
- An inner heading's form may fit the next notice of the same case, if no heading's form does.

The wording misleads:
- A short ruling, such as `Cite-se.`, matches the notice of a ruling that's missing from the list.
- A notice quotes a precedent, or an earlier ruling, with the words of another of its case's rulings.
- A ruling adds only a word or two to another of its case's, and its notice misprints them. With
  more added words it takes several slips, or a notice that falls below `match_percent`.
- A notice adds words or digits just before the list's text, or after one with no final full stop.
- A notice's sentence goes on past that full stop in another way than by a comma, a lower-case word
  or more of the number: `PROCEDENTE EM PARTE`, `procedente (em parte)`, `procedente; salvo …`, or
  `Procurador-Geral` for `Procurador.` Or it does go straight on, but another copy in it ends there.
- A joint notice says different things of its cases. All of its words count for each of them.
- With `complete_percent` under 100, a close match may say the opposite. If it begins in the notice,
  words from an unlisted notice after it may make up its percentage.

A lawyer passes for another whose number lacks its end: `OAB/SP 123/A`, `OAB 123/SP-A` and
`OAB/SP 123 456` are all read as OAB/SP 123.

A correction is misunderstood:
- An erratum changes the ruling, but has all of its old words somewhere after `leia-se`.
- Another ruling's notice happens to fall on a date that it gives, such as a hearing's. A date of
  issue is allowed for only in an erratum that prints no ruling, and only if the ruling of that day
  is in the list and has appeared.
- An erratum gives its notice's date only after `onde se lê`.

A withdrawal is missed, or misses its ruling:
- It has other words, such as `Anulo a publicação`, or has a listed phrase but isn't marked as a
  correction, as in `Torno sem efeito o despacho`. If it quotes the ruling, it can even publish it.
- Its phrase follows its lawyers and a later case number, or its heading lacks the ruling's case.
- A correction has a listed phrase only inside a ruling that it prints.
- It neither prints the ruling nor dates its notice, but does so for another, even one as short as
  `Intime-se.` That may be the ruling that orders it, if the list leaves out `sem efeito a publicação`.
- It quotes, in order to undo it, a ruling that has `sem efeito a publicação` itself.

A correction is missed, so that the notice it replaced still stands, or one is seen where there's
none, so that a reprint gives the effective date:
- Its heading or its title isn't in the rules, its title stops at a word such as `do`, or another
  line parts its title from its heading.
- A subject passes for a title or a note: `Republicação por Edital`, `Retificação de Erro Médico`
  broken after `Erro`, or `Ação de Retificação` broken after `de`.
- The note of a notice under an unlisted or hidden heading marks the notice before it.
- An `ERRATA` under its lawyers passes for a section's title if none of its lines ends in a full
  stop. A short ruling can be lost that way too, and called never published.
- A notice's last line is only a correction's title, such as `Republicação.`, so it marks the next.
- A notice's own note is in capitals on its last line, with no bracket or final full stop, so it marks
  the next notice instead. That notice takes the line's words too, and neither has its lawyers.
- A note that's meant for the heading below marks the notice above if it isn't in capitals, has a
  bracket, a final full stop or a frame before it, runs on, or is broken across lines.

## What's proved, and what's only tested
**Pairing** is proved of the rulings and notices as they were read.
- A notice never matches a ruling issued after it, or one whose case isn't in its heading.
- Each ruling gets exactly one finding. It's called published only if a notice that names every
  required lawyer stands, and none of the corrections paired with it came out later.
- A match that's marked as doubtful never stands. One that's sure, has enough of the wording and
  names every lawyer publishes its ruling, unless a correction or a withdrawal follows.
- Once a withdrawal has sent a ruling to a clerk, neither it nor an earlier notice stands for it.
- A notice that was read as having `sem efeito a publicação` stands only for a ruling with those words.

**Wording** is proved for `complete_percent` of 100, the default, and only tested below that. What
counts as the same word (capitals, hyphens, dates, `1,5` and `não`), where a sentence ends, and
measuring a close match are only tested.
- The notice that stands has the ruling word for word, beginning in what was read as surely that
  notice's text. If the ruling ends in a full stop, the notice's sentence doesn't go straight on.
  An erratum needn't repeat the ruling, if another of the ruling's notices has it that way.
- A notice that belongs to one ruling publishes a second only if it prints the two separately,
  without overlap. This isn't proved of errata.
- If a notice belongs to a ruling, that ruling isn't called "Never published" or "Not due yet". If
  it's a correction, with no case number after its lawyers, it's always paired with that ruling.
  That it then stands, and doesn't go to a clerk, is only tested.

A notice *belongs* to a ruling if it has the case in its heading, came out once the ruling was issued,
has it word for word, and scores higher for it than for the case's other rulings. A ruling's score is
its words found less its words missing. So being printed word for word isn't enough: a short ruling
can lose its notice, or its correction, to a longer one that's only a close match.

**Dates** are proved, given the dates that were read.
- A business day is any but a weekend, a holiday or a day in a recess, and counting them counts
  exactly the number asked for.
- An edition counts as published `publication_lag` business days after it came out.
- A ruling with no match is called "Never published" if `days_to_publish` business days had passed
  by the latest edition, and otherwise "Not due yet".
- The effective date is that of the notice that stands or, if corrections don't restart it, of the
  first complete one since the ruling's last withdrawal.

**Sealed names.** The compiler lets an id, a party, a ruling's words or a file's name into the report
only through one filter, the seal, and a notice's words not at all. Of the list as it was read, it's
proved that:
- The seal knows every sealed case, and each entry under its `parties`.
- A run with no error prints only the report. An error gives its file's name unfiltered.
- A sealed case is shown with no parties, no excerpt, and no id with a letter in it.
- A sealed party's *whole entry* is never spelled out in a file's name, or in an open case's id,
  parties or excerpt.
- No file's name, id or line of parties has three words in a row of a sealed entry. Nor has an
  excerpt, unless two of them are roles.

Finding a text's words and its runs of three, with no accents or capitals and without `de`, `da`,
`do`, `das` and `dos`, is only tested. So are hiding two words of an entry, or three that are run
together, reading the list's encoding, and finding a name that an excerpt shortens or cuts off.

**Excerpts.** It's proved that none is made without `--excerpts`, and that any that the seal gives for
a ruling is made from that ruling's text alone, with no line break or other control character. It's
only tested that it has the right words, that it's shown under its ruling unless a sealed name is in
the way, and that the option changes nothing else.

**Reading** is proved only in part, and only once the text is divided into words, marks and numbers.
- When a notice is ended, it keeps its text down to its last line that ends in a full stop, whatever
  quotes or brackets close after it.
- A line that ends in a full stop, or is taken for a title, runs on only if it has a bracket with no
  lawyers' label or registration after it.
- A line that's taken for a notice's text runs on if it ends in a comma or a colon, or has such a
  bracket and none closes after it, unless it ends with lawyers or a correction's title follows.
  That a heading under such a line is then just a citation is only tested.
- If any form has `{lawyers}`, a notice counts just the registrations in what was read as its
  heading. So a ruling is published only if that names every lawyer that it requires.
- Otherwise a notice counts only the registrations in its own text, and stops at the first case number
  that follows one. Unless it's a correction, it counts all those before any case number.
- Under a heading that lists lawyers, a case number marks the notice as having words that may be the
  next notice's, unless it's in the brackets straight after the heading. That such a number is
  spared is only tested, and so is this whole rule for corrections.
- The last two rules leave out the notice's own number, in what was read as an inner heading.

**Only tested** are the rest of the reading (the list, numbers, plain letters, dates, phrases,
headings, fitting forms and refusing bad ones, lawyers' labels, sentences' ends, titles,
corrections, and how many words come before a later case number), passing on only the notices of
listed cases, choosing among rulings with the same wording, telling a longer ruling's misprint from
a shorter ruling, recognizing a withdrawal, finding which rulings it or an erratum concerns, whether
an erratum changes the ruling, the warnings of missing editions, the exit code, and the report's
text, including that it gives each finding once with its status and date, and whether it says
`replaced`.
- The printed report is compared with a plain model on drawn courts, with errata, withdrawals,
  equal wordings, holidays, recesses and either rule on restarts, with no forms and under four.
- A heading has to give the same cases and lawyers wherever its lines or pages break, under six forms.
- Drawn notices have to read back as they were written, in three layouts. Other tests draw titles,
  text under the lawyers, brackets, quotes, hyphens, unlisted headings, and line and page breaks.
- Drawn phrases with marks have to match their own text in each rule. A drawn date line has to give
  its first date, or be refused. A note in capitals above a heading has to do what a title does.
- An erratum that takes back a drawn stretch of a ruling has to send it to a clerk.
- The report has to be the same whatever a sealed party is called, with excerpts or without.
- The built program is run on 30,000 rulings, which takes it a few seconds, and on a notice that
  lists 150,000 cases or lawyers, both with forms and without.

The tests' gazettes are made up, so try a real edition before relying on it. Layouts in which
one text precedes a list of separate entries aren't understood. [REVIEWS.md](REVIEWS.md) has the
bugs that reviews found in the parts that are only tested, and says which are still open.
