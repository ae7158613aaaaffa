# Notes

These say what the program has to do. The known limits in README.md say where it falls short.

## Rules that must always hold
1. A notice never matches a ruling that was issued after it.
2. A ruling is reported as published only if one notice names every lawyer that it requires. Where a form has `{lawyers}`, that notice's own heading has to name them.
3. A case that's merely cited inside another case's notice isn't published by it. README.md says what's read as a citation.
4. The notice of one ruling doesn't pass for another ruling in the same case.
5. A notice that a correction replaced never stands. Once a withdrawal has sent a ruling to a clerk, neither it nor any earlier notice stands for that ruling, or gives its effective date.
6. The name of a sealed case's party never appears in the report, and nor do three words in a row of it. "De", "da", "do", "das" and "dos" aren't counted. README.md says when a word is taken for a role instead.
7. Every ruling in the list is in the report, once.
8. Words that begin after a notice's list of lawyers and a later case number never make a ruling published. A heading with `{lawyers}` is such a list. A case in the round brackets that directly follow it, one or several in a row, isn't a later case number, and nor is the notice's own in an inner heading.
9. Putting a section's title between two notices changes no ruling's status or effective date, if none of its lines ends in a full stop.
10. A notice whose last line ends in a full stop keeps all of its text, whether it ends the edition or another notice follows it, and wherever its lines break. Closing quotes or brackets after that full stop never cost it any.
11. A bracket around a list of lawyers, closed or not, never hides the next notice's heading.
12. A ruling that ends in a full stop is never published by a copy that goes straight on with a comma, a lower-case word or more of its last number.
13. A heading that fits a form gives the same cases and lawyers wherever its lines or pages break, outside its class.
14. An edition never takes its day from a later date on its line.
15. Marks inside a phrase in the rules never stop it from matching its own text.
16. `--excerpts` adds at most one line to a ruling's entry, which comes only from that ruling's text. It changes nothing else in the report, nor the exit code.

## Other rules
Dates
- A ruling can appear in the edition of the day it's issued. "Issued after" is judged against the day the edition came out, and not the later day on which it counts as published.
- Under rule 14, a date's line also refuses its file if a month's name or a second colon comes before its first number, as in "Disponibilização: - Publicação: 02/04/2026". A label with no number after it is ordinary text.
- "1º/04/2026" is a date in a ruling's text and a notice's too, but not in the list's `issued` column.

Phrases
- Of a rule's phrases, the longest wins that the rest of its heading, title or label can follow.
- A title that's listed in round brackets, as "(Republicação)", is the same as without them.

Forms
- A form's words match only whole words, so "Nº" isn't found in "INTERNO". A capital after a lower-case letter begins a new word, as in "NºATOrd". A symbol such as "§" or "•" counts as a space.
- Nothing that a form lacks may come before its first number, not even "nº" or a colon.
- A joint list is the longest that lets the form fit. Between its numbers it may repeat what leads to `{case}`, from the form's first word or the first after `{lawyers}`, as in "Processo A e Processo B". It may not if that begins with `{class}`. If the form goes on after `{case}`, a comma, a semicolon, a slash or "e" has to come first.
- `{class}` and `{lawyers}` are the shortest that fit, and `{lawyers}` may be empty. A heading's words are no part of its notice's wording, except for a class that ends the form.
- A word in a class is in lower case if its first letter is. "Pré-executividade" is one word.
- A correction's title or note also marks a heading if it's set off inside it, as among its lawyers. A class that begins a heading is never a title, nor begins with one that's set off.
- A heading that's only a citation is so down to the first place where it could end. None of those lines opens a notice, unless it begins with a correction's title.
- A heading with `{lawyers}` begins at the first line that fits. That's no line of the notice above, even if it ends in a full stop, so rule 10 doesn't keep it there.
- An inner heading counts even under a line that runs on, or after a correction's title.
- A brace with no partner refuses its form.

Lines that run on
- A list of lawyers is a line with a label such as "ADV:", one that ends with a registration, or a heading with `{lawyers}`. A heading whose form ends in such a label is one too.
- An open bracket reaches only the next line.
- A bracket is around a list of lawyers if it begins with their label, or if a registration follows it on its line. Any other on the same line still runs on.
- The label that begins a lawyers' bracket is "Adv", "Advs", "Advº", "Advª" or a form of "Advogado". In lower case it needs a full stop, a colon or a bracket after it, so "(advogado ausente" still runs on.

Sections' titles
- Lines that follow a notice's list of lawyers may be a section's titles, so long as no sentence has ended since that list. A heading under them opens a notice, even after a colon. Here a sentence ends at a full stop after a word of five letters or more, so "Dr." ends none.
- Of those lines, all down to the last one that ends in a full stop are the notice's own text, however short its last word is (rule 10). But a correction's title that leads straight to the next heading belongs to that heading.
- A title's words and dates don't count for the notice above, even as a match to check by hand.
- Despite rule 9, lines count if they name a lawyer, or carry on from the lawyers or a correction's note, as by starting in lower case. All the lines under the lawyers count once a sentence has ended among them.
- Despite rule 9, a title can hide the next notice's heading. That happens if its last line runs on, and either a sentence has ended since the lawyers or the notice above has none. A heading under a correction's title isn't hidden this way.
- Despite rule 9, if nothing above the lawyers looks like a ruling, by a sentence's end or a full stop after a lower-case word, the notice keeps its text down to the last line with a full stop anywhere in it, and the lines that carry on from that one. With no full stop, it keeps everything.
- A title that leaves a bracket open runs on only if the bracket is closed after the heading, before a sentence ends, a lawyer is named or another line leaves a bracket open.

Corrections' titles and notes
- Words that stop at "de", "da", "do", "em" or "por" aren't a correction's title.
- Asterisks, dashes, "=", "|" or square brackets may frame a title or a note.
- A line such as "REPUBLICADO POR INCORREÇÃO" is the title of the heading straight below it, and doesn't mark the notice above. It has to be one line in capitals, begin with a note and no frame, and have no bracket and no final full stop. "Nº" and "2ª" count as capitals.
- Such a line isn't a title if it ends in a comma or a word such as "NO", since that may make the heading a citation (rule 3). Nor is it if another line comes between, even a row of dashes.
- The notice below has that line's words, but neither notice has its lawyers, or its words after a case number (rules 2 and 8).
- Any other correction's note under the lawyers, or "(Republicação)" straight after them, is the notice's own. "Errata" or the like in a section's title, below the notice's own text, marks neither neighbor, unless it starts a line and leads straight to the heading.

Wording
- Capitals, accents, punctuation and line breaks don't matter, except between digits (below) and at a hyphen. A hyphen joins two words into one, unless the case changes there and the second isn't a pronoun. So "CITE-se" is "Cite-se", and "Melo-Defiro" sets off a ruling that begins "Defiro".
- A word that the list hyphenates matches that word in any capitals, even if a line breaks at its hyphen. If one of a case's rulings parts it, as "Procurador-Geral" does, it counts as two words in all of them.
- Between digits, a slash and a comma differ, even with spaces or a break beside them. So "1/5" is only a close match for "1,5", but "1.5" is word for word for either.
- A word that follows "não" in its sentence differs from the same word elsewhere.
- A copy may begin inside a sentence.
- If each of a notice's own copies of a ruling goes straight on (rule 12), the ruling goes to a clerk, unless another notice stands. So it does if an erratum takes back some of its words for such a copy.
- Quotes or brackets may close after a ruling's final full stop, and a row of dots isn't one. If marks come before it, as in "10%.", a copy also goes on after "%" or a closing quote or bracket.
- A full stop ends a copy's sentence, unless a comma or more of the number follows, or it's that of "Ltda.", "S.A.", "Cia.", "Jr." or "etc." before a lower-case word.
- More of a number is digits that ".", ":", "/" or "-" joins to it, a lone letter as in "475-J", or three digits after a space or a line break.
- Of a case's rulings, the one that fits a notice best takes its words, however often they're printed, and the others can match only what's left. One of under five words that matches that way goes to a clerk.
- If a longer ruling loses its words that way, but the notice has a third of those that it adds, both go to a clerk. That's unless the longer one is already published and the notice isn't a correction.
- Among rulings with the same wording, a notice goes to the one that was already issued and is still unpublished. Rulings that wording can't tell apart go to a clerk.
- A ruling whose words rule 8 covers goes to a clerk, unless another notice stands for it. One that begins before the later case number may run past it.
- That number may be the notice's own, outside an inner heading. A close match begins before it if at least as much of the match is there as after it, or if its words lead up to the number.
- Printing a published ruling again changes nothing, unless it's marked as a correction. The reprint goes to no ruling, so a later erratum with no date goes to a clerk.

Lawyers
- A lawyer is known by state, number and any letter but a plain one, and not by name. That goes for a registration in a ruling's text too. In the gazette, the number needs "OAB" before it, in any capitals, unless it's written like SP123456. The state has to be in capitals there.
- Only a capital that's joined to the number, follows its hyphen, or stands between slashes before the state, as in "8184/A/MT", is its letter. So "OAB/SP 123-a" has none.
- A joint notice is judged for each ruling by that ruling's lawyers, wherever in the notice they are, or in its heading if any form has `{lawyers}`.
- A lawyer who's named after both a list of lawyers and a later case number may belong to the next notice. A ruling that needs that lawyer goes to a clerk.
- Under rule 8, brackets are in a row if only spaces or breaks come between them. Each spares a case only if it's closed, and no list of lawyers comes before that case anywhere in the row. After a form that only ends in a lawyers' label, just the first does.
- A ruling with no lawyers in the list needs none, and the report says so.

Corrections
- A correction replaces a notice only for the rulings that it concerns. So the report may give one notice as replaced for one ruling and standing for another.
- The report says that a correction "replaced" a notice only if a later correction surely concerns the ruling, or a withdrawal sent it to a clerk. It says "may have replaced" otherwise, and while a doubt keeps the ruling with a clerk. A correction surely concerns a ruling if it prints it and fits no other as well, or if it's an erratum that takes back its words or amends a notice that's surely its own.
- A correction's note counts even after a later case number, since it may be the notice's own.
- A correction that only quotes a ruling stands for it, unless it's a withdrawal or takes the ruling's words back.
- An incomplete correction undoes a complete notice, so a correction has to name every lawyer itself.
- Within one day, corrections and withdrawals count as coming after the other notices.
- An erratum needn't repeat the ruling. It amends the notice whose date it gives, or, if it gives no date and each of the case's earlier notices went to a ruling, the only ruling to have appeared. It has only as much of the wording as that notice and each one since, and any doubt about them.
- Any of a correction's dates before its first "onde se lê" may name a notice, and none after it does. If it prints a ruling that has already appeared, its dates leave the other rulings alone.
- If an erratum prints no ruling, and a date that names one ruling's notice is also the date of issue of another that has appeared, both go to a clerk.
- What an erratum takes back doesn't count. If that, or a part of it in quotes, overlaps the ruling or shares two words in a row with it, the ruling goes to a clerk, unless all of it follows the "leia-se". An erratum that prints one ruling sends another to a clerk if what it takes back is more like that one.
- What's taken back may be part of a date in any of its spellings, or of a hyphenated word, a case number or a registration, and a "não" before it doesn't matter. But two whole dates or numbers that differ share no words, even in the same month.
- Any other correction that prints none of the listed rulings sends those that it may concern to a clerk. Words that rule 8 covers count neither as printing a ruling nor as an erratum, and a date, a change or a correction's note among them can raise a doubt but never settles which notice is corrected.

Withdrawals
- A ruling that a withdrawal prints, and whose own text has "sem efeito a publicação", is paired as with any other notice. But one that's already published, and is only a close match short of `complete_percent`, is among the others unless the notice is a correction.
- Of its case's other rulings, it sends to a clerk those that it prints, and those whose notice's date it gives. If there are none, it sends all that have appeared. A joint notice does so for each case.
- Here a close match counts as printed, and so does a short ruling, a copy that goes on, and each of several rulings with the same wording.
- A date among the words that rule 8 covers sends its ruling too, but spares no other. Nor does the date of a notice that had a ruling only among such words.
- A phrase that an erratum takes back makes no withdrawal.
- An incomplete notice doesn't end the doubt, and nor does an erratum to the withdrawn notice that doesn't print the ruling.

Sealed cases
- The list alone says what's sealed, and one sealed ruling seals its case.
- A sealed ruling whose id has letters is shown by its line in the list.
- An open case's parties show no sign that a sealed name was left out. If neighboring parties together spell a sealed name, none of that ruling's parties is shown.
- A sealed name is a party as the list gives it, the same without a label ("Ré:") or a bracket, or two or more words in it that marks or a role ("Espólio de") set off. It may be in any script, and capitals alone may set it off, as in "despachoAnaLima".
- A name is the same with or without "de", "da", "do", "das" and "dos", if two words are left. So a sealed "Maria da Silva" hides "Maria Silva", but "De Paula" doesn't hide "Paula Reis".
- Of three words in a row, each initial is one, and so is each part of "D'Ávila" or "McDonald". They're found where they're run together too, as in "liatorresreis.txt", unless two of them are initials or roles.
- An open case's party is also left out if its name is two to ten words in a row of a sealed entry, whatever stands around them. So a sealed "Ana Lima Souza" hides an open "Ana Lima".
- A sealed name that begins after the twelfth word doesn't cost a ruling its excerpt.
- In an excerpt, two to ten words in a row of a sealed entry count as a name too, unless they begin or end with a role or a word such as "da". So a sealed "Ana Lima da Silva" hides "Intime-se Ana Lima hoje", but not "Intime-se Rui da Silva".
- Ordinary words can spell a sealed name, so a party listed as "D. O. S." hides each excerpt that has "dos".
- The report quotes a ruling only in its excerpt. An error quotes neither a ruling nor the gazette.

Excerpts
- Words are parted by what Unicode calls white space, such as a tab or a no-break space. A space of no width parts none, as in the gazette.

Inputs
- One unreadable row, rule or edition refuses the whole run. Wrong check digits in the list only get a remark.
- A file with the same text as an earlier one is skipped. Different files with one date are all read.
- "Today" is the day of the latest edition supplied. Missing editions get a warning, and change no status.
