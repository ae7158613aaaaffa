#!/usr/bin/env python3
# Runs the built program on a large court's month, where each ruling's fate is known.
# Usage: large.py [RULINGS [LAYOUT]]
import json, os, random, re, subprocess, sys, textwrap

RULINGS = int(sys.argv[1]) if len(sys.argv) > 1 else 30_000
LAYOUT = sys.argv[2] if len(sys.argv) > 2 else "usual"
DAYS = [day for day in range(2, 28) if day % 7 not in (0, 1)]  # the weekdays of March 2026
FATES = ["Never published", "Published incompletely", "Published by a correction", "Published"]

# Each layout's rules, and its notice. A line always ends at "|".
RULES, NOTICE = {
    "usual": ({}, "Processo {case} - Monitória - Vistos. {text}. - ADV: {names}"),
    "forms": (
        {
            "heading_forms": ["{class} Nº {case} /", "ADV: {lawyers} - Processo {case}"],
            "inner_headings": ["Processo: {case}"],
            "plain_letters": ["N"],
        },
        "ADV: {names} - Processo {case} - Monitória|Processo: {case}|Vistos. {text}.",
    ),
}[LAYOUT]

rng = random.Random(1)
words = ["".join(rng.choices("abcdefgilmnoprstuçãé", k=rng.randint(3, 9))) for _ in range(5000)]
editions = {day: [f"Disponibilização: {day}/03/2026"] for day in DAYS}


def case_number(n):
    return f"{n:07}-{98 - int(f'{n}2026826010000') % 97:02}.2026.8.26.0100"


def publish(day, case, text, lawyers, title=""):
    names = ", ".join(f"NOME (OAB {lawyer}/SP)" for lawyer in lawyers)
    notice = title + NOTICE.format(case=case, text=text, names=names)
    editions[day] += [textwrap.fill(lines, 100) for lines in notice.split("|")]


expected, excerpts = {}, {}
with open("list.csv", "w", encoding="utf-8") as rows:
    rows.write("id,case,issued,sealed,parties,lawyers,text\n")
    for n in range(RULINGS):
        # The first case has 500 rulings, and each of the others has three.
        number = 0 if n < 500 else n // 3
        case, at = case_number(number), rng.randrange(len(DAYS) - 6)
        text = " ".join(rng.choices(words, k=5000 if n % 1000 == 999 else rng.randint(8, 150)))
        lawyers = rng.sample(range(1000, 500_000), 2)
        sealed, party = ("sim", "Maria Sigilo") if number % 10 == 1 else ("não", "Rui Melo")
        rows.write(f"{n},{case},{DAYS[at]}/03/2026,{sealed},{party},")
        rows.write(f"{lawyers[0]}/SP;{lawyers[1]}/SP,{text}\n")
        if sealed == "não":
            excerpts[n] = re.sub(r"^((\w+ ){12}).+", r"\1[...]", text)

        fate = expected[n] = rng.choice(FATES)
        if fate != "Never published":
            publish(DAYS[at + 1], case, text, lawyers if fate == "Published" else lawyers[:1])
        if fate == "Published by a correction":
            publish(DAYS[at + 3], case, text, lawyers, "REPUBLICAÇÃO - ")
        publish(DAYS[at + 2], case_number(5_000_000 + n), f"Como no {case}, {text}", lawyers)

for day, notices in editions.items():
    with open(f"{day}.txt", "w", encoding="utf-8") as edition:
        edition.write("\n".join(notices))
with open("rules.json", "w") as rules:
    json.dump(RULES, rules)

command = [os.environ["PROGRAM"], "--rules", "rules.json", "list.csv"]
command += [f"{day}.txt" for day in DAYS]
run = subprocess.run(command, capture_output=True, text=True)
assert (run.returncode, run.stderr) == (1, ""), run.stderr
assert "Sigilo" not in run.stdout

found = {}
for section in run.stdout.split("\n\n")[1:]:
    title = re.match(r"[\w ]+\w", section).group()
    found.update((int(n), title) for n in re.findall(r", ruling (\d+),", section))
wrong = [(n, fate, found.get(n)) for n, fate in expected.items() if found.get(n) != fate]
assert not wrong, wrong[:5]

quoted = subprocess.run(command + ["--excerpts"], capture_output=True, text=True)
assert (quoted.returncode, quoted.stderr) == (1, ""), quoted.stderr
assert re.sub(r"    Text: .*\n", "", quoted.stdout) == run.stdout
shown = re.findall(r", ruling (\d+),.*\n.*\n    Text: (.*)", quoted.stdout)
assert {int(n): text for n, text in shown} == excerpts
