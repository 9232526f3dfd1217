#!/usr/bin/env python3
"""Simulates a fleet of terminals, which knows what each vendor really heard, and checks the
program's report of their logs against that. The logs have about a million lines."""
import collections
import datetime
import json
import os
import random
import re
import subprocess

TERMINALS, SALES = 50, 1400
OPENING = datetime.datetime.fromisoformat("2027-01-05T20:00:00+01:00")
PROMPTS = {
    "prize": ("Cupón premiado con veinte euros", {"amount": [4, 5]}),
    "total": ("Dos cupones, total cuatro euros", {"count": [1], "amount": [4, 5]}),
    "change": ("Seis euros de cambio", {"amount": [1, 2]}),
    "draw": ("Sorteo del martes", {"day": [3]}),
    "battery": ("Batería baja", {}),
}
TERMINAL, VENDOR = "cut off by the terminal", "cut off by the vendor's skip"
DROPPED, CLEARED = "dropped by the terminal", "dropped by the vendor's skip"
SKIP_KEYS = ["skip", "next", "mute"]
OUTCOMES = ["completed", TERMINAL, VENDOR, DROPPED, CLEARED, "unknown"]

rng = random.Random(2027)
events = []
truth = {}  # Maps an id to its prompt, its outcome, the words that were heard and its lateness.
episodes = 0


def leave_unknown(id):
    """The log never says how this announcement ended."""
    if id:
        prompt, _, heard, is_late = truth[id]
        truth[id] = (prompt, "unknown", heard, is_late)


def sale(terminal, now):
    """Queues a few announcements and speaks them until something goes wrong. Returns the time."""

    def log(at, event, **fields):
        stamp = (OPENING + datetime.timedelta(milliseconds=at)).isoformat(timespec="milliseconds")
        events.append((at, {"at": stamp, "terminal": terminal, "event": event, **fields}))

    skip_key = SKIP_KEYS[len(truth) % len(SKIP_KEYS)]
    queued, ids = now, []
    for prompt in rng.choices(list(PROMPTS), k=rng.randint(1, 4)):
        ids.append(f"n{len(truth)}")
        text, important = PROMPTS[prompt]
        log(now, "queued", id=ids[-1], prompt=prompt, text=text, important=important)
        truth[ids[-1]] = (prompt, DROPPED, [], False)

    overtaken = None  # The next announcement takes the voice from this one.
    for position, id in enumerate(ids):
        prompt = truth[id][0]
        words = PROMPTS[prompt][0].split()
        now += rng.randint(1, 100)
        log(now, "started", id=id)
        if overtaken:  # The engine still reports the word that was talked over.
            log(now + 5, "word", id=overtaken, number=len(truth[overtaken][2]) + 1)
        is_late = now - queued > 2000
        outcome = rng.choices(["completed", TERMINAL, VENDOR, "unknown"], [75, 13, 10, 2])[0]
        heard = len(words) if outcome == "completed" else rng.randrange(len(words))
        truth[id] = (prompt, outcome, words[:heard], is_late)
        for number in range(1, heard + 1):
            now += rng.randint(200, 500)
            log(now, "word", id=id, number=number)

        if outcome == "completed":
            log(now, "finished", id=id)
        elif outcome != "unknown" and position + 1 < len(ids) and not overtaken and rng.random() < 0.5:
            now += 10
            log(now, "key", key=skip_key if outcome == VENDOR else "scan")
            overtaken = id
        elif outcome == "unknown":
            log(now + 5000, "restarted")
            for lost in ids[position + 1 :]:
                truth[lost] = (truth[lost][0], "unknown", [], False)
            leave_unknown(overtaken)
            return now + 5000
        else:
            log(now + 10, "key", key=skip_key if outcome == VENDOR else "scan")
            now += rng.randint(10, 150)
            stop = rng.choice(["flushed", "interrupted"])
            log(now, stop, **({"id": id} if stop == "interrupted" else {}))
            # The engine still reports the word that it was in the middle of.
            log(now + rng.randint(0, 1), "word", id=id, number=heard + 1)
            # Only now, if ever, does the terminal log that it stopped the earlier one.
            if overtaken and (stop == "interrupted" or rng.random() < 0.5):
                log(now, "interrupted", id=overtaken)
                overtaken = None
            if stop == "flushed":
                if outcome == VENDOR:
                    for waiting in ids[position + 1 :]:
                        truth[waiting] = (truth[waiting][0], CLEARED, [], False)
                leave_unknown(overtaken)
                return now + 1

    # Some terminals flush at the instant that a sale's last announcement finishes.
    if outcome == "completed" and rng.random() < 0.5:
        log(now, "flushed")
    leave_unknown(overtaken)
    return now


def shift(terminal):
    global episodes
    now = 0
    for _ in range(SALES):
        now = sale(terminal, now)
        presses = rng.choice([0, 0, 0, 1, 3])
        episodes += presses > 0
        for _ in range(presses):
            now += rng.randint(1, 20_000)
            stamp = (OPENING + datetime.timedelta(milliseconds=now)).isoformat()
            key = rng.choice(["repeat", "correct"])
            events.append((now, {"at": stamp, "terminal": terminal, "event": "key", "key": key}))
        now += rng.randint(20_001, 60_000)


def show(section, copies=()):
    options = ["--show", section, "--skip-key", "next", "--skip-key", "mute"]
    command = [os.environ["PROGRAM"], *options, *copies, "late.jsonl", "early.jsonl"]
    return subprocess.run(command, check=True, stdout=subprocess.PIPE, encoding="utf-8").stdout


def number(text):
    return int(text.replace(",", ""))


for n in range(TERMINALS):
    shift(f"stall-{n}")

# The two files overlap by an hour, and are given in the wrong order.
events.sort(key=lambda event: event[0])
hour = 3_600_000
with open("early.jsonl", "w") as early, open("late.jsonl", "w") as late:
    for at, event in events:
        line = json.dumps(event) + "\n"
        if at < 9 * hour:
            early.write(line)
        if at >= 8 * hour:
            late.write(line)

outcomes = collections.Counter(outcome for _, outcome, _, _ in truth.values())
summary = show("summary")
counted = [(name, number(n)) for name, n in re.findall(r"^  (.+): (.+)$", summary, re.M)]
assert counted == [(name, outcomes[name]) for name in OUTCOMES]
assert f"Of these, {sum(is_late for *_, is_late in truth.values()):,} started late." in summary

transcripts = show("transcripts")
told = re.findall(
    r'^  \S+ (?:"(.*)"|nothing \w+) \((\w+) (\w+), ([^,]+?)(, late .*)?\)$', transcripts, re.M
)
assert len(told) == len(truth)
assert {id: (prompt, end, said.split(), bool(late)) for said, prompt, id, end, late in told} == truth

with open("early.jsonl") as early, open("extract.jsonl", "w") as extract:
    extract.writelines(line for line in early if rng.random() < 0.5)
assert show("transcripts", ["extract.jsonl"]) == transcripts

totals, losses = collections.Counter(), collections.Counter()
for prompt, outcome, heard, _ in truth.values():
    important = [word for words in PROMPTS[prompt][1].values() for word in words]
    if important:
        totals[prompt] += 1
        losses[prompt] += outcome in (TERMINAL, DROPPED) and max(important) > len(heard)
ranked = re.findall(r"^\d+\. (\w+): unspoken in (\S+) of (\S+)", show("ranking"), re.M)
assert [(prompt, number(lost), number(total)) for prompt, lost, total in ranked] == [
    (prompt, lost, totals[prompt]) for prompt, lost in losses.most_common()
]

explained = collections.Counter()
for prompt, counts in re.findall(r"^  (\w+): (.+)$", show("causes"), re.M):
    explained[prompt] += sum(number(n) for n in re.findall(r"\((.+?)\)", counts))
assert explained == losses

assert len(re.findall(r"^\d+\. ", show("episodes"), re.M)) == episodes
print(f"{len(events):,} events, {len(truth):,} announcements and {episodes:,} episodes agree")
