#!/usr/bin/env python3
# Runs the built program on a notice with a very long list of cases, one to a line.
import json, os, subprocess

CASE = "1000001-51.2026.8.26.0100"
MAX_SECONDS = 20  # A run takes under a second, or minutes if it's quadratic.

with open("list.csv", "w") as rows:
    rows.write(f"id,case,issued,sealed,parties,lawyers,text\n1,{CASE},2/3/2026,no,,1/SP,Cite-se.\n")


def check(above, line, below, forms={}, heading=f"Processo {CASE} -"):
    with open("rules.json", "w") as rules:
        json.dump(forms, rules)
    with open("day.txt", "w", encoding="utf-8") as edition:
        edition.write(f"Disponibilização: 03/03/2026\n{heading} {above}\n")
        edition.writelines(line.format(f"{n:07}-00.2026.8.26.0100") + "\n" for n in range(150_000))
        edition.write(f"{below}\n{heading} Cite-se. - ADV: ANA (OAB 1/SP)\n")

    command = [os.environ["PROGRAM"], "--rules", "rules.json", "list.csv", "day.txt"]
    run = subprocess.run(command, capture_output=True, text=True, timeout=MAX_SECONDS)
    assert "\nPublished (1)\n" in run.stdout, (above, line, below, forms, run.stderr)


# The list may be a heading, be hidden by the line above, or turn out to be part of a sentence.
for above in ["Suspendo os seguintes:", "Nego. - ADV: IVO (OAB 2/RJ)"]:
    for line in ["Processo {};", "Processo {},", "Processo {} e", "Processo {}"]:
        for below in ["Intime-se.", f"Processo {CASE} - Intime-se."]:
            check(above, line, below)

# So it may under forms, where it may also be an inner heading, or be of lawyers and not cases.
for above in ["Suspendo os seguintes:", "Nego. - ADV: IVO (OAB 2/RJ)"]:
    for below in ["Intime-se.", f"ADV: IVO - Processo {CASE} - Intime-se."]:
        for line in ["Processo {},", "Feito {}"]:
            check(above, line, below, {"inner_headings": ["Feito {case}", "Processo {case},"]})
            check(above, line, below, {"heading_forms": ["Processo {case}", "Feito {case} /"]})
        for line in ["ADV: IVO (OAB 2/RJ),", "ADV: IVO"]:
            forms = {"heading_forms": ["ADV: {lawyers} - Processo {case}"]}
            check(above, line, below, forms, f"ADV: ANA (OAB 1/SP) - Processo {CASE} -")
