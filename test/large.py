#!/usr/bin/env python3
"""Runs the built program on 900 packets of full-length files, with a known fault in half of them,
and again with optional documents, and with a decision on every file."""
import hashlib
import itertools
import json
import os
import pathlib
import random
import subprocess

FIRST = """Ana Ben Chen Dara Eva Femi Gita Hugo Ines Jon Kai Lena Mei Nils Omar Pia Quinn Rosa Sam Tara
  Uma Vik Wei Xena Yuki Zoe Abel Bo Cleo Dev""".split()
LAST = """Abara Brown Cruz Diaz Eze Fox Gupta Hall Ito Jones Kim Li Mora Ng Okafor Perez Qi Rossi Silva
  Tran Ueda Vega Wang Xu Young Zhao Adler Bell Cohen Dorn""".split()
TITLES = ["Cover letter", "Curriculum vitae", "Research statement", "Teaching statement"]
VOCABULARY = "the of rock layer we measured Andes in and NASA model. Results show a fault".split()
rng = random.Random(1)


def prose():
    return "\n".join(" ".join(rng.choices(VOCABULARY, k=12)) for _ in range(125))


def letter(subject, referee):
    return f"Dear Committee,\n\nI recommend {subject}.\n{prose()}\n\nSincerely,\n{referee}\n"


names = [f"{first} {last}" for first, last in itertools.product(FIRST, LAST)]
expected = {}
decisions = []
for at, name in enumerate(names):
    texts = [f"{title}\n{name}\n\n{prose()}" for title in TITLES]
    texts += [letter(name, "Jane Smith"), letter(name, "Thomas Lee")]
    third, topics = [
        (letter(name, "Raj Rao"), []),
        (letter(name, "Prof. J. Smith"), ["Missing", "Same referee"]),
        (letter(name, "Raj Rao"), ["Filed elsewhere"]),
        (letter(names[at - 1], "Raj Rao"), ["Missing", "Wrong applicant"]),
    ][at % 4]
    texts.append(third)
    rng.shuffle(texts)

    folder = pathlib.Path("in", name.lower().replace(" ", "_"))
    folder.mkdir(parents=True)
    expected[folder.name] = topics
    for number, text in enumerate(texts):
        (folder / f"{number}.txt").write_text(text)
        first, *_, last = text.splitlines()
        said = {"as": first} if first in TITLES else {"from": last}
        digest = hashlib.sha256(text.encode()).hexdigest()
        decisions.append({"file": f"{folder.name}/{number}.txt", "sha256": digest, **said})

search = {"documents": [{"name": title} for title in TITLES], "letters": {"count": 3}}
pathlib.Path("search.json").write_text(json.dumps(search))
run = subprocess.run([os.environ["PROGRAM"], "search.json", "in"], capture_output=True, text=True)
assert run.returncode == 1, run.stderr

*sections, totals = run.stdout.split("\n\n")
for section in sections:
    heading, *lines = section.split("\n")
    assert [line.split(":")[0].strip() for line in lines] == expected[heading.split(":")[0]], section
assert totals == "900 packets: 225 complete, 225 to look at, 450 incomplete\n", totals

# Everybody sent one of these optional documents, and nobody sent the other.
search["documents"][-1]["optional"] = True
search["documents"].append({"name": "Diversity statement", "optional": True})
pathlib.Path("optional.json").write_text(json.dumps(search))
again = subprocess.run([os.environ["PROGRAM"], "optional.json", "in"], capture_output=True, text=True)
assert (again.returncode, again.stdout) == (1, run.stdout), again.stderr

# Only the packets that repeat a referee still have a fault.
pathlib.Path("decisions.jsonl").write_text("".join(json.dumps(line) + "\n" for line in decisions))
run = subprocess.run(run.args + ["--decisions", "decisions.jsonl"], capture_output=True, text=True)
assert run.returncode == 1, run.stderr
assert run.stdout.count("  Same referee: ") == 225
assert run.stdout.endswith("900 packets: 675 complete, 0 to look at, 225 incomplete\n")
